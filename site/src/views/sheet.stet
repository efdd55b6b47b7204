// The measurement sheet, to read, print or download.
import browser
import csv
import fields
import icons { Icon }
import extra/data_table
import widgets/dialog { Dialog }
import ../rules/distance { exact }
import ../rules/marks { Mark, riding_for }
import ../rules/offer { Offer }
import ../rules/sheet_lines { Line, lines_for }
import ../state/results
import ./street_plan { CoursePlan }
import ./wording

fn download(lines: [Line]) {
  var writer = csv.Writer.for_people(',')
  writer.write_header<Line>()
  for line in lines { writer.write_record(line) }
  Files.download(File([writer.take_text()], "measurement-sheet.csv"))
}

const columns = [
  data_table.column("number", "No.", sortable: false, width: 48),
  data_table.column("street", "Street", sortable: false, width: 166),
  data_table.column("from", "From", sortable: false, width: 138),
  data_table.column("to", "To", sortable: false, width: 186),
  data_table.column("cm", "Length", sortable: false, width: 96),
  data_table.column("total_cm", "So far", sortable: false, width: 112),
  data_table.column("needs_measuring", "Status", sortable: false, width: 160),
]

pub view Sheet(made: Offer, on.close) {
  live lines = lines_for(results.ground, made.course)

  <Dialog class="course-sheet" aria-label="Measurement sheet" on.close={on.close()}>
    <hgroup>
      <h2>
        "Measurement sheet: {exact(made.course.cm)}"
        if @lines.any(line => line.needs_measuring) { " is an estimate" }
      </h2>
      <p>"Made from {made.source.name} · {wording.summary(made)}"</p>
    </hgroup>
    <div class="pages" tabindex="0" role="group" aria-label="The sheet's contents">
      <CoursePlan made={made}/>
      <Stretches made={made}/>
      <MarkTable made={made}/>
      <Pieces lines={@lines}/>
    </div>
    <footer>
      <button on.click={download(@lines)}>
        <Icon name={icons.download}/>"Download CSV"
      </button>
      <button on.click={Window.print()}><Icon name={icons.printer}/>"Print"</button>
      <button class="primary" autofocus on.click={on.close()}>"Close"</button>
    </footer>
  </Dialog>
}

view Stretches(made: Offer) {
  <section class="stretches">
    <h3>"Fresh measuring: {wording.total_text(made.fresh_cm)}"</h3>
    <ul>
      for i, ride in made.rides_in_order() key i {
        <li>
          <b>"{results.ground.town.street(ride.way)}, {wording.ride_length(ride)}. "</b>
          {wording.directions(results.ground, ride)}
          if wording.reason_to_wait(made, ride) is some(reason) { " {reason}" }
        </li>
      }
    </ul>
  </section>
}

data MarkRow { name: Text, run_cm: Int, lap: Int, street: Text, directions: Text, status: Text }
MarkRow is fields.Fields

fn mark_row(made: Offer, mark: Mark) -> MarkRow {
  MarkRow {
    name: mark.stone.name(),
    run_cm: mark.stone.run_cm,
    lap: mark.lap,
    street: results.ground.town.street(mark.at.way),
    directions: wording.mark_directions(results.ground, made, mark),
    status: mark.status.label,
  }
}

view MarkTable(made: Offer) {
  live all = results.marks_of(made)
  live rows = @all.map(mark => mark_row(made, mark))
  live mark_columns = [
    data_table.column("name", "Mark", sortable: false, width: 76),
    data_table.column("run_cm", "So far", sortable: false, width: 112),
    data_table.column("lap", "Lap", sortable: false, hidden: made.outline.laps == 1, width: 56),
    data_table.column("street", "Street", sortable: false, width: 166),
    data_table.column("directions", "Ride", sortable: false, width: 356, cell_class: "directions"),
    data_table.column("status", "Status", sortable: false, width: 130),
  ]

  live table = data_table.table(@rows, row => row.name, @mark_columns, is_paged: false)

  if @all.is_empty() { return }
  <section>
    <h3>"Marks' riding: {wording.riding_text(riding_for(results.ground, @all))}"</h3>
    <data_table.Table table={@table} label="Marks" class="sheet-marks" cards={false}>
      view cell(row, field) {
        if field == "run_cm" { "{exact(row.run_cm)}" } else { "{@table.cell_text(row, field)}" }
      }
    </data_table.Table>
  </section>
}

view Pieces(lines: List<Line>) {
  live table = data_table.table(lines, line => "{line.number}", columns, is_paged: false)

  <section class="all-pieces">
    <h3>"Pieces"</h3>
    <data_table.Table table={@table} label="Pieces" class="pieces" cards={false}>
      view cell(line, field) {
        match field {
          "cm" => "{exact(line.cm)}"
          "total_cm" => "{exact(line.total_cm)}"
          "needs_measuring" if line.needs_measuring => <span class="badge warning">
            "Needs measuring"
          </span>
          "needs_measuring" => <span class="muted">"Measured"</span>
          else => "{@table.cell_text(line, field)}"
        }
      }
    </data_table.Table>
  </section>
}
