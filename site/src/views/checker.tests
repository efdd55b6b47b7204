// Reads a measurement sheet as a stranger would, with the street plan and the measurer's figures,
// and holds it to the rules in SPEC.md. It uses none of the code that lays out or marks a course.
import ../rules/ground { Mark }
import ../rules/sheet_lines { Line }
import ../rules/town { BlockId, JunctionId, Way }
import ../wrenmouth/archive
import ../wrenmouth/plan { wrenmouth }
import ../wrenmouth/races { Race, draw_race }

// Only the turnaround's block has places inside it.
type Place = junction(JunctionId) | inside(way: Way, cm: Int)

// Such as 5000_02 for "5,000.02 m".
pub fn shown_cm(text: Str) -> Int {
  digits = text.strip_suffix(" m") else panic("{text} isn't in meters")
  digits.replace(",", "").replace(".", "").to_int() else panic("{text} isn't a length")
}

fn measured_cm(race: Race, block: BlockId) -> Int? {
  if race.notes.readings.last_where(it => it.block == block) is some(reading) { return reading.cm }
  archive.survey.block_cm.get(block)
}

fn has_nail(race: Race, way: Way, cm: Int) -> Bool {
  (archive.survey.nails + race.notes.nails).any(nail => {
    if nail.way.block != way.block { return false }
    if nail.way.from == way.from {
      nail.cm == cm
    } else {
      measured_cm(race, way.block) == nail.cm + cm
    }
  })
}

fn is_inside_a_block(name: Str) -> Bool { name == "new turnaround" or name.starts_with("nail at ") }

fn name_of(way: Way, end: JunctionId) -> Text { wrenmouth.name_from(end, wrenmouth.street(way)) }

// A line that leaves a junction has to name the next one along its street, even if it stops short.
fn way_of(line: Line, at: Place) -> Way {
  match at {
    :inside(way, _) => way
    :junction(id) => {
      goal = line.to.cut_text(" toward ").1 else line.to
      [way] = wrenmouth.exits[id].filter(
        exit => wrenmouth.street(exit) == line.street and name_of(exit, exit.to) == goal
      ) else panic("line {line.number} can't be followed")
      way
    }
  }
}

// Where a name is, how far along the way that is, and whether the distance is known by measuring.
data Sighting { place: Place, cm: Int, is_known: Bool }

fn find(race: Race, way: Way, name: Str, turn: Mark?) -> Sighting {
  measured = measured_cm(race, way.block)
  length = measured else wrenmouth.blocks[way.block].plan_cm
  if name == name_of(way, way.from) {
    return Sighting { place: :junction(way.from), cm: 0, is_known: true }
  }

  if name == name_of(way, way.to) {
    return Sighting { place: :junction(way.to), cm: length, is_known: measured is not none }
  }

  cm = if name.strip_prefix("nail at ") is some(text) { shown_cm(text) } else { turn?.cm else 0 }
  is_known = has_nail(race, way, cm)
  expect way == turn?.way
  expect is_inside_a_block(name) and (name != "new turnaround") == is_known
  expect 0 < cm < length or (cm == length and is_known and measured is none)
  Sighting { place: :inside(way, cm), cm, is_known }
}

// The sheet has to lead from the start to the same turnaround as the card gives.
pub fn check_sheet(race: Race, lines: [Line], start: JunctionId, turn: Mark?, length_cm: Int) {
  var at = Place.junction(start), total_cm = 0
  for i, line in lines {
    way = way_of(line, at)
    from = find(race, way, line.from, turn)
    to = find(race, way, line.to.cut_text(" toward ").0, turn)
    expect (line.number, line.street) == (i + 1, wrenmouth.street(way))
    expect from.place == at
    expect not race.closed.has(way.block)
    expect line.cm == (to.cm - from.cm).abs() and line.cm > 0
    expect line.needs_measuring == not (from.is_known and to.is_known)
    total_cm += line.cm
    expect line.total_cm == total_cm
    at = to.place
  }

  expect at == :junction(start)
  expect total_cm == length_cm
  expect race.wanted_cm <= total_cm <= race.wanted_cm * 101 / 100
  center = wrenmouth.junctions[wrenmouth.junction(race.landmark.code)].at
  expect center.distance_to(wrenmouth.junctions[start].at) <= F64(race.radius_m)
}

test "every finalist's sheet can be followed on the plan, and keeps the rules" (seed: u32) {
  race = draw_race(seed)
  for made in race.verdicts().finalists {
    lines = sheet_lines.lines_for(race.ground(), made.course)
    check_sheet(race, lines, made.outline.start, made.outline.turn, made.course.cm)
  }
}

// A search that gave up would keep every claim, and pass the test above.
test "drawn races have plenty of finalists, of every kind" {
  offers =
    List.filled_by(100, seed => draw_race(u32(seed))).flat_map(race => race.verdicts().finalists)
  expect offers.size >= 450
  expect offers.count(made => made.outline.laps > 1) >= 200
  expect offers.count(made => made.rides.is_empty()) >= 100
  expect offers.count(made => made.rides.any(ride => ride.is_whole_block)) >= 20
  expect offers.any(made => made.outline.turn is none)
}
