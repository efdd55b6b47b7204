// The measurement sheet, to read, print or download.
import browser
import csv
import icons { Icon }
import extra/data_table
import widgets/dialog { Dialog }
import ../rules/distance { exact }
import ../rules/offer { Offer }
import ../rules/sheet_lines { Line, lines_for }
import ../state/results
import ./wording

fn download(lines: [Line]) {
  var writer = csv.Writer.for_people(',')
  writer.write_header<Line>()
  for line in lines { writer.write_record(line) }
  Files.download(File([writer.take_text()], "measurement-sheet.csv"))
}

const columns = [
  data_table.column("number", "No.", sortable: false, width: 48),
  data_table.column("street", "Street", sortable: false, width: 166),
  data_table.column("from", "From", sortable: false, width: 138),
  data_table.column("to", "To", sortable: false, width: 186),
  data_table.column("cm", "Length", sortable: false, width: 96),
  data_table.column("total_cm", "So far", sortable: false, width: 112),
  data_table.column("needs_measuring", "Status", sortable: false, width: 160),
]

pub view Sheet(made: Offer, on.close) {
  live lines = lines_for(results.streets, made.course)
  live table = data_table.table(@lines, line => "{line.number}", columns, is_paged: false)

  <Dialog class="course-sheet" aria-label="Measurement sheet" on.close={on.close()}>
    <hgroup>
      <h2>"Measurement sheet: {exact(made.course.cm)}"</h2>
      <p>"Made from {made.source.name} · {wording.summary(made)}"</p>
    </hgroup>
    <data_table.Table table={@table} label="Pieces" class="pieces" cards={false}>
      view cell(line, field) {
        match field {
          "cm" => "{exact(line.cm)}"
          "total_cm" => "{exact(line.total_cm)}"
          "needs_measuring" if line.needs_measuring => <span class="badge warning">
            "Needs measuring"
          </span>
          "needs_measuring" => <span class="muted">"Measured"</span>
          else => "{@table.cell_text(line, field)}"
        }
      }
    </data_table.Table>
    <footer>
      <button on.click={download(@lines)}>
        <Icon name={icons.download}/>"Download CSV"
      </button>
      <button on.click={Window.print()}><Icon name={icons.printer}/>"Print"</button>
      <button class="primary" autofocus on.click={on.close()}>"Close"</button>
    </footer>
  </Dialog>
}
