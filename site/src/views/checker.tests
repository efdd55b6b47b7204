// Reads a measurement sheet as a stranger would, with the street plan and the measurer's figures,
// and holds it to the rules in SPEC.md. It uses none of the code that lays out or marks a course.
import ../rules/distance { exact }
import ../rules/ground { BlockPoint }
import ../rules/marks { riding_for }
import ../rules/sheet_lines { Line }
import ../rules/town { BlockId, JunctionId, Way }
import ../wrenmouth/archive
import ../wrenmouth/plan { wrenmouth }
import ../wrenmouth/races { draw_race, draw_race_with_leeway }
import ../wrenmouth/sessions { Session }
import ./wording { mark_directions, riding_text }

// Only the turnaround's block has places inside it.
type Place = junction(JunctionId) | inside(way: Way, cm: Int)

// Such as 5000_02 for "5,000.02 m".
pub fn shown_cm(text: Str) -> Int {
  digits = text.strip_suffix(" m") else panic("{text} isn't in meters")
  digits.replace(",", "").replace(".", "").to_int() else panic("{text} isn't a length")
}

fn measured_cm(race: Session, block: BlockId) -> Int? {
  if race.notes.readings.last_where(it => it.block == block) is some(reading) { return reading.cm }
  archive.survey.block_cm.get(block)
}

fn has_nail(race: Session, way: Way, cm: Int) -> Bool {
  (archive.survey.nails + race.notes.nails).any(nail => {
    if nail.way.block != way.block { return false }
    if nail.way.from == way.from {
      nail.cm == cm
    } else {
      measured_cm(race, way.block) == nail.cm + cm
    }
  })
}

fn is_inside_a_block(name: Str) -> Bool { name == "new turnaround" or name.starts_with("nail at ") }

fn name_of(way: Way, end: JunctionId) -> Text { wrenmouth.name_from(end, wrenmouth.street(way)) }

// A line that leaves a junction has to name the next one along its street, even if it stops short.
fn way_of(line: Line, at: Place) -> Way {
  match at {
    :inside(way, _) => way
    :junction(id) => {
      goal = line.to.cut_text(" toward ").1 else line.to
      [way] = wrenmouth.exits[id].filter(
        exit => wrenmouth.street(exit) == line.street and name_of(exit, exit.to) == goal
      ) else panic("line {line.number} can't be followed")
      way
    }
  }
}

// Where a name is, how far along the way that is, and whether the distance is known by measuring.
data Sighting { place: Place, cm: Int, is_known: Bool }

fn find(race: Session, way: Way, name: Str, turn: BlockPoint?) -> Sighting {
  measured = measured_cm(race, way.block)
  length = measured else wrenmouth.blocks[way.block].plan_cm
  if name == name_of(way, way.from) {
    return Sighting { place: :junction(way.from), cm: 0, is_known: true }
  }

  if name == name_of(way, way.to) {
    return Sighting { place: :junction(way.to), cm: length, is_known: measured is not none }
  }

  cm = if name.strip_prefix("nail at ") is some(text) { shown_cm(text) } else { turn?.cm else 0 }
  is_known = has_nail(race, way, cm)
  expect way == turn?.way
  expect is_inside_a_block(name) and (name != "new turnaround") == is_known
  expect 0 < cm < length or (cm == length and is_known and measured is none)
  Sighting { place: :inside(way, cm), cm, is_known }
}

// The sheet has to lead from the start to the same turnaround as the card gives.
pub fn check_sheet(
  race: Session,
  lines: [Line],
  start: JunctionId,
  turn: BlockPoint?,
  length_cm: Int,
) {
  var at = Place.junction(start), total_cm = 0
  for i, line in lines {
    way = way_of(line, at)
    from = find(race, way, line.from, turn)
    to = find(race, way, line.to.cut_text(" toward ").0, turn)
    expect (line.number, line.street) == (i + 1, wrenmouth.street(way))
    expect from.place == at
    expect not race.closed.has(way.block)
    expect line.cm == (to.cm - from.cm).abs() and line.cm > 0
    expect line.needs_measuring == not (from.is_known and to.is_known)
    total_cm += line.cm
    expect line.total_cm == total_cm
    at = to.place
  }

  expect at == :junction(start)
  expect total_cm == length_cm
  expect race.request.wanted_cm <= total_cm <= race.request.wanted_cm * 101 / 100
  area = race.request.area
  center = wrenmouth.junctions[area.center].at
  expect center.distance_to(wrenmouth.junctions[start].at) <= F64(area.radius_m)
}

test "every finalist's sheet can be followed on the plan, and keeps the rules" (seed: u32) {
  race = draw_race(seed)
  for made in race.finalists() {
    lines = sheet_lines.lines_for(race.ground(), made.course)
    check_sheet(race, lines, made.outline.start, made.outline.turn, made.course.cm)
  }
}

// A line of the sheet, as distances along its block.
data Leg { way: Way, from_cm: Int, to_cm: Int, is_whole_estimate: Bool }

fn legs_of(race: Session, lines: [Line], start: JunctionId, turn: BlockPoint?) -> List<Leg> {
  var at = Place.junction(start), legs = List<Leg>()
  for line in lines {
    way = way_of(line, at)
    from = find(race, way, line.from, turn)
    to = find(race, way, line.to.cut_text(" toward ").0, turn)
    is_whole = from.place is :junction(_) and to.place is :junction(_)
    legs.push(Leg {
      way,
      from_cm: from.cm,
      to_cm: to.cm,
      is_whole_estimate: is_whole and line.needs_measuring,
    })

    at = to.place
  }

  legs
}

// The known points on a leg's block with their names, in the order that its runners would pass
// them.
fn known_points(race: Session, leg: Leg) -> List<(Int, Text)> {
  (way, measured) = (leg.way, measured_cm(race, leg.way.block))
  var points: List<(Int, Text)> = [(0, name_of(way, way.from))]
  if measured is some(length) { points.push((length, name_of(way, way.to))) }
  for nail in archive.survey.nails + race.notes.nails {
    for cm in [nail.cm, (measured else 0) - nail.cm] {
      if has_nail(race, way, cm) {
        points.push((cm, "the nail ({exact(cm)} from {name_of(way, way.from)})"))
      }
    }
  }

  points.sorted_by(((cm, _)) => if leg.from_cm < leg.to_cm { cm } else { -cm })
}

// The block, and how far it is from the lower numbered of its junctions.
fn spot_of(race: Session, way: Way, cm: Int) -> (BlockId, Int) {
  length = measured_cm(race, way.block) else wrenmouth.blocks[way.block].plan_cm
  (way.block, if way.from < way.to { cm } else { length - cm })
}

pub data ShownMark { name: Text, street: Text, lap: Int, directions: Text, status: Text }

// The kilometer and mile marks and their riding, found by following the sheet from the start.
pub fn marks_by_sheet(
  race: Session,
  lines: [Line],
  start: JunctionId,
  turn: BlockPoint?,
  laps: Int,
) -> (List<ShownMark>, Text) {
  legs = legs_of(race, lines, start, turn)
  is_provisional = legs.any(leg => leg.is_whole_estimate)
  stones = (
    List.filled_by(100, i => ((i + 1) * 1000_00, "Km {i + 1}"))
      + List.filled_by(100, i => (((i + 1) * 1609_344 + 9) / 10, "Mile {i + 1}"))
  )
    .filter(((run_cm, _)) => run_cm < race.request.wanted_cm)
    .sorted()
  var shown = List<ShownMark>(), rides = Map<(BlockId, Int), Int>()
  for (run_cm, name) in stones {
    at = lines.find_where(line => line.total_cm >= run_cm) else panic("{name} is past the finish")
    (leg, way, short_by) = (legs[at], legs[at].way, lines[at].total_cm - run_cm)
    cm = if leg.from_cm < leg.to_cm { leg.to_cm - short_by } else { leg.to_cm + short_by }
    (from_cm, from) = known_points(race, leg).min_by(((point, _)) => (point - cm).abs())
      else panic("nothing is known")
    is_on_turn = turn.map(it => spot_of(race, it.way, it.cm)) == spot_of(race, way, cm)
    ride_cm = if is_on_turn { 0 } else { (cm - from_cm).abs() }
    _ = rides.get_or_insert(spot_of(race, way, cm), ride_cm)

    directions: Text = if ride_cm > 0 {
      "{exact(ride_cm)} from {from} toward {name_of(way, if from_cm < cm { way.to } else { way.from })}."
    } else if is_on_turn {
      "At the turnaround."
    } else if not from.starts_with("the nail")
        and (if cm == 0 { way.from } else { way.to }) == start {
      "At the start."
    } else {
      "At {from}."
    }

    status = match (is_provisional, from_cm == cm, is_on_turn) {
      (true, _, _) => "Provisional"
      (_, true, _) => "Set"
      (_, _, true) => "Awaits its nail"
      else => "Not set"
    }

    lap = at / (lines.size / laps) + 1
    shown.push(ShownMark { name, street: lines[at].street, lap, directions, status })
  }

  total_cm = rides.values().sum()
  if is_provisional and not shown.is_empty() { return (shown, "about {exact(total_cm)}") }
  (shown, if total_cm == 0 { "None" } else { exact(total_cm) })
}

// Some marks are set along the way, so that the second look has their nails.
fn check_marks(take race: Session) {
  for _ in 0..2 {
    (looked_at, ground) = (copy race, race.ground())
    for made in looked_at.finalists() {
      found = looked_at.marks(made)
      shown = found.map(mark => ShownMark {
        name: mark.stone.name(),
        street: wrenmouth.street(mark.at.way),
        lap: mark.lap,
        directions: mark_directions(ground, made, mark),
        status: mark.status.label,
      })

      (lines, shape) = (sheet_lines.lines_for(ground, made.course), made.outline)
      expect (shown, riding_text(riding_for(ground, found)))
        == marks_by_sheet(looked_at, lines, shape.start, shape.turn, shape.laps)
      for mark in found {
        if mark.status == :ready and mark.stone.number % 3 == 1 { race.notes.add_nail(mark.at) }
      }
    }
  }
}

// At a whole number of kilometers, marks often fall on the start, the turnaround and each other.
test "every mark is where the sheet leads, and is ridden to from the nearest known point" (
  seed: u32,
) {
  race = draw_race(seed)
  check_marks(race)
  check_marks(race.at_distance(race.request.wanted_cm.ceil_div(2000_00) * 2000_00))
}

test "with a leeway, the sheet and the marks are those of the course as it's run" (seed: u32) {
  race = draw_race_with_leeway(seed)
  for made in race.finalists() {
    lines = sheet_lines.lines_for(race.ground(), made.course)
    check_sheet(race, lines, made.outline.start, made.outline.turn, made.course.cm)
  }

  check_marks(race)
}

test "drawn races with a leeway have plenty of finalists that use it" {
  offers =
    List.filled_by(40, seed => draw_race_with_leeway(u32(seed))).flat_map(race => race.finalists())
  expect offers.count(made => made.past_exact_cm > 0) >= 80
}

// A search that gave up would keep every claim, and pass the tests above.
test "drawn races have plenty of finalists, of every kind" {
  offers = List.filled_by(100, seed => draw_race(u32(seed))).flat_map(race => race.finalists())
  expect offers.size >= 450
  expect offers.count(made => made.outline.laps > 1) >= 200
  expect offers.count(made => made.rides.is_empty()) >= 100
  expect offers.count(made => made.rides.any(ride => ride.is_whole_block)) >= 20
  expect offers.any(made => made.outline.turn is none)
}
