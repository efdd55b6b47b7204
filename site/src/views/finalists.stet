// The finalists side by side, and why the other old courses aren't among them.
import fields
import extra/data_table
import ../rules/distance { exact }
import ../rules/marks { riding_for }
import ../rules/offer { Offer }
import ../rules/shortlist { whole_meters }
import ../state/race
import ../state/results
import ./wording

data Row {
  name: Text,
  summary: Text,
  cm: Int,
  fresh_cm: Int,
  climb_m: Int,
  turns: Int,
  marshals: Int,
  riding_cm: Int,
  is_provisional: Bool,
}

Row is fields.Fields

fn row_for(made: Offer) -> Row {
  riding = riding_for(results.ground, results.marks_of(made))
  Row {
    name: made.source.name,
    summary: wording.summary(made),
    cm: made.course.cm,
    fresh_cm: made.fresh_cm,
    climb_m: whole_meters(made.climb_cm),
    turns: made.sharp_turns.size,
    marshals: made.marshals.size,
    riding_cm: riding.cm,
    is_provisional: riding.is_provisional,
  }
}

const columns = [
  data_table.column("name", "Made from", cell_class: "wrap"),
  data_table.column("fresh_cm", "To measure", cell_class: "card-top"),
  data_table.column("cm", "Length", sortable: false, cell_class: "wide-only"),
  data_table.column("climb_m", "Climb"),
  data_table.column("turns", "Sharp turns"),
  data_table.column("marshals", "Marshals"),
  data_table.column("riding_cm", "Marks' riding"),
]

pub view Finalists() {
  live rows = results.verdicts.finalists.map(made => row_for(made))
  live table = data_table.table(@rows, row => row.name, columns, default_sort: "fresh_cm")

  if race.request is none {
    <p class="empty">"Give a distance, and your files will be searched."</p>
  } else if @rows.is_empty() {
    <p class="empty">"No course fits. Try a wider start area, looser limits or fewer closures."</p>
  } else {
    <data_table.Table table={@table} label="Finalists" class="finalists">
      view cell(row, field) {
        match field {
          "name" => <Name row={row}/>
          "fresh_cm" => <FreshBadge cm={row.fresh_cm}/>
          "cm" => "{exact(row.cm)}"
          "climb_m" => "{row.climb_m} m"
          // The line may break after "about", but not within the figure.
          "riding_cm" if row.is_provisional => <span>
            "about " <span class="figure">{exact(row.riding_cm)}</span>
          </span>
          "riding_cm" => <span class="figure">{wording.total_text(row.riding_cm)}</span>
          else => "{@table.cell_text(row, field)}"
        }
      }
    </data_table.Table>
    if @table.page_count > 1 { <data_table.Footer table={@table}/> }
  }
}

view Name(row: Row) {
  <button
    class="plain row-link"
    aria-current={if results.chosen?.source.name == row.name { "true" } else { none }}
    on.click={results.choose(row.name)}
  >
    {row.name}
  </button>
  <small class="row-note">{row.summary}</small>
}

view FreshBadge(cm: Int) {
  if cm == 0 {
    <span class="badge success">"Nothing"</span>
  } else {
    <span class="badge warning">{exact(cm)}</span>
  }
}

pub view RuledOut() {
  if results.verdicts.rejects.is_empty() { return }
  <section class="ruled-out">
    <h2>"Ruled out"</h2>
    <ul>
      for reject in results.verdicts.rejects {
        <li><b>"{reject.name} "</b>{wording.reason_text(reject.reason, race.limits)}</li>
      }
    </ul>
  </section>
}
