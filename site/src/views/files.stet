// The measurer's files, as a table and on the plan.
import fields
import extra/data_table
import ../rules/distance { exact }
import ../rules/ground { Ground }
import ../rules/offer { OldCourse }
import ../rules/terrain { point_at }
import ../rules/town { Way }
import ../state/cabinet
import ../state/results
import ../wrenmouth/archive { Detour, detours }
import ../wrenmouth/plan { wrenmouth }
import ./drawing { path_through }
import ./route { Ends }

data Row { name: Text, kind: Text, year: Int, cm: Int, is_estimate: Bool = false, closures: Int }
Row is fields.Fields

fn closures_on(ground: Ground, ways: [Way]) -> Int {
  ground.closed.count(id => ways.any(way => way.block == id))
}

fn course_row(ground: Ground, filed: OldCourse) -> Row {
  shape = filed.outline
  Row {
    name: filed.name,
    kind: "Course",
    year: filed.year,
    cm: shape.lap_cm(ground) * shape.laps,
    is_estimate: shape.spans(ground).any(span => not span.is_fixed_at(ground, span.to_cm)),
    closures: closures_on(ground, shape.ways()),
  }
}

fn detour_row(ground: Ground, filed: Detour) -> Row {
  (cm, closures) = (ground.total_length(filed.ways), closures_on(ground, filed.ways))
  Row { name: filed.name, kind: "Detour", year: filed.year, cm, closures }
}

live rows = cabinet.courses.map(filed => course_row(results.ground, filed))
  + detours.map(filed => detour_row(results.ground, filed))

var picked = ""
live open_name = if @rows.any(row => row.name == @picked) { @picked } else { @rows[0].name }

const columns = [
  data_table.column("name", "Name", cell_class: "wrap"),
  data_table.column("kind", "Kind"),
  data_table.column("year", "Measured"),
  data_table.column("cm", "Length"),
  data_table.column("closures", "Today"),
]

pub view FileTable() {
  live table = data_table.table(@rows, row => row.name, columns)

  <data_table.Table table={@table} label="Files" class="files">
    view cell(row, field) {
      match field {
        "name" => <button
          class="plain row-link"
          aria-current={if row.name == @open_name { "true" } else { none }}
          on.click={@picked = row.name}
        >
          {row.name}
        </button>
        "year" => "{row.year}"
        "cm" if row.is_estimate => <span class="badge warning">"about {exact(row.cm)}"</span>
        "cm" => "{exact(row.cm)}"
        "closures" if row.closures == 0 => <span class="badge success">"Open"</span>
        "closures" => <span class="badge danger">
          {row.closures.with_noun("closure", "closures")}
        </span>
        else => "{@table.cell_text(row, field)}"
      }
    }
  </data_table.Table>
  if @table.page_count > 1 { <data_table.Footer table={@table}/> }
}

// This goes in the plan's <svg>. It shows every measured block, and the open file over them.
pub view FileLines() {
  for id in cabinet.survey.block_cm.keys() {
    <path class="on-file" d={path_through(wrenmouth.blocks[id].line)}/>
  }
  if cabinet.courses.first_where(filed => filed.name == @open_name) is some(filed) {
    <OpenLines ways={filed.outline.out + filed.outline.back}/>
    if filed.outline.turn is some(turn) {
      ends = [0, turn.cm].map(cm => point_at(results.ground, turn.way, cm))
      <path class="open-file" d={path_through(ends)}/>
    }
    <Ends shape={filed.outline}/>
  }
  if detours.first_where(filed => filed.name == @open_name) is some(filed) {
    <OpenLines ways={filed.ways}/>
  }
}

view OpenLines(ways: [Way]) {
  for i, way in ways key i {
    <path class="open-file" d={path_through(wrenmouth.blocks[way.block].line)}/>
  }
}
