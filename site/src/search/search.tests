import random
import ../rules/course { lay_out }
import ../rules/grid { circuit, grid_ground, grid_town, with_turn }
import ../rules/town { Way }
import ../wrenmouth/archive
import ../wrenmouth/plan { wrenmouth }
import ../wrenmouth/sessions { draw_closures }

const kite = with_turn("A2 A1 B1 C1 D1", 30_00, "C1 B1 B2 A2")
const square = circuit("A1 B1 B2 A2 A1")

fn find(ground: Ground, outline: Outline, wanted_cm: Int, near: Str, radius_m: Int = 0) -> Finding {
  area = StartArea { center: grid_town.junction(near), radius_m }
  reuse(
    ground,
    ground,
    OldCourse { name: "Old", year: 2020, outline },
    Request { wanted_cm, area },
    Limits {},
  )
}

fn outlines_in(finding: Finding) -> List<Outline> {
  if finding is :offers(offers) { offers.map(made => made.outline) } else { [] }
}

test "a course that still works is offered as it is" {
  expect outlines_in(find(grid_ground(), kite, 660_00, "A1", radius_m: 100)) == [kite]
}

test "the start moves along the course to be in the start area" {
  expect outlines_in(find(grid_ground(), kite, 660_00, "B3", radius_m: 100))
    == [with_turn("B2 A2 A1 B1 C1 D1", 30_00, "C1 B1 B2")]
}

test "from a start at the foot of the spur, the turnaround comes last" {
  short_spur = with_turn("A2 A1 B1 C1", 30_00, "B1 B2 A2")
  expect outlines_in(find(grid_ground(), short_spur, 460_00, "B1"))
    == [with_turn("B1 B2 A2 A1 B1 C1", 30_00, "")]
}

test "the turnaround gives back what a detour adds" {
  :offers(offers) = find(grid_ground(closed: ["A2 B2"]), kite, 700_00, "A2") else panic("blocked")
  expect offers.map(made => made.outline) == [with_turn("A2 A1 B1 C1", 79_29, "B1 B2 A3 A2")]
  expect (offers[0].course.cm, offers[0].move) == (700_00, :nearer(50_71))
}

test "a closure on the spur is both gone round and turned away from" {
  found =
    find(grid_ground(closed: ["B1 C1"]), with_turn("A1 B1 C1 D1", 30_00, "C1 B1 A1"), 500_00, "A1")
  expect outlines_in(found).has(with_turn("A1 B1 B2 C2", 50_00, "B2 B1 A1"))
  expect outlines_in(found).has(Outline { ..with_turn("A1 B1 B2", 25_00, "B1 A1"), laps: 2 })
}

test "a short loop is run several times" {
  expect outlines_in(find(grid_ground(), square, 1200_00, "A1")) == [Outline { ..square, laps: 3 }]
}

test "what ten laps leave over is made up by a turnaround" {
  found = outlines_in(find(grid_ground(), square, 5000_00, "A1"))
  expect Set.of(found.map(shape => (shape.laps, shape.turn?.cm else 0))).into_list()
    == [(10, 50_00)]
}

test "a loop may be 1% over, and no more" {
  expect outlines_in(find(grid_ground(), square, 396_04, "A1")) == [square]
  expect find(grid_ground(), square, 396_03, "A1") == :blocked(:too_long(400_00))
}

test "each other obstacle is told apart" {
  expect find(grid_ground(), square, 400_00, "E3") == :blocked(:misses_start_area)
  expect find(grid_ground(closed: ["A1 B1", "A1 A2"]), square, 400_00, "A1") == :blocked(:cut_off)
  expect find(grid_ground(), square, 50_000_00, "A1") == :blocked(:too_short)
}

// `reuse` would quietly drop a faulty proposal, so this looks at them before they're checked.
fn checked_proposals(edit rng: random.Rng, filed: Outline) -> List<Outline> {
  ways = filed.ways()
  var closed = draw_closures(edit rng, 25)
  if rng.below(2) == 0 { closed.add(ways[rng.below(ways.size)].block) }
  ground = Ground { town: wrenmouth, survey: archive.survey, closed }
  wanted_cm = 100_00 + rng.below(22_000_00)
  start = if rng.below(2) == 0 { filed.start } else { ways[rng.below(ways.size)].from }
  restarted = filed.starting_at(start) else panic("the course passes there")
  found = variations(ground, restarted, wanted_cm) else []
  for proposed in found {
    laid = lay_out(ground, proposed.spans(ground), wanted_cm) else panic("it was refused")
    expect laid.pieces[0].start == :junction(start) and proposed.is_on(wrenmouth)
    if proposed.turn is not none { expect laid.cm < wanted_cm + 2 * proposed.laps }

    // The runners only double back at the turnaround.
    legs: List<List<Way>> = match proposed.turn {
      some(turn) => [proposed.out + [turn.way], [turn.way.reversed()].list() + proposed.back]
      none => [proposed.ways()]
    }

    for leg in legs { expect outline.straighten(leg) == leg }
  }

  found
}

// Any proposal may be filed and searched in its turn, also once it has lost its turnaround.
test "in Wrenmouth, every proposal is a course, and a turnaround makes it exact" (seed: u32) {
  var rng = random.new(seed)
  for source in archive.courses {
    var filed = copy source.outline
    for _ in 0..3 {
      found = checked_proposals(edit rng, filed)
      if not found.is_empty() { filed = found[rng.below(found.size)] }
      rest = filed.without_spur()
      if rng.below(2) == 0 and rest.is_on(wrenmouth) { filed = rest }
    }
  }
}

// Tries every number of laps, where the search tries only the likely ones.
fn fits_in_some_laps(ground: Ground, shape: Outline, wanted_cm: Int) -> Bool {
  for aim in Aim.all {
    open = around_closures(ground, aim, shape) else continue
    for laps in 1..=10 {
      fitted = fit_to(ground, aim, Outline { ..open, laps }, wanted_cm) else continue
      if 100 * laps * fitted.lap_cm(ground) <= 101 * wanted_cm { return true }
    }
  }

  false
}

test "a course isn't ruled out if some number of laps would fit" (seed: u32) {
  var rng = random.new(seed)
  closed = draw_closures(edit rng, 40)
  ground = Ground { town: wrenmouth, survey: archive.survey, closed }
  wanted_cm = 100_00 + rng.below(if rng.below(2) == 0 { 15_000_00 } else { 99_900_00 })
  for source in archive.courses {
    area = StartArea { center: source.outline.start, radius_m: 0 }
    if reuse(ground, ground, source, Request { wanted_cm, area }, Limits {}) is :blocked(_) {
      expect not fits_in_some_laps(ground, source.outline, wanted_cm)
    }
  }
}

// Whether the runners pass the point just `by_cm` before they turn.
fn is_before_turn(ground: Ground, shape: Outline, point: BlockPoint, by_cm: Int) -> Bool {
  turn = shape.turn else return false
  var left_cm = ground.total_length(shape.out) + turn.cm
  for way in shape.out + [turn.way] {
    if way == point.way and left_cm - point.cm == by_cm { return true }
    left_cm -= ground.length(way)
  }

  false
}

test "a turnaround has moved as far along the street as it's said to have" (seed: u32) {
  var rng = random.new(seed)
  closed = draw_closures(edit rng, 6)
  ground = Ground { town: wrenmouth, survey: archive.survey, closed }
  source = archive.courses[rng.below(archive.courses.size)]
  was = source.outline.turn else return
  wanted_cm = source.outline.lap_cm(ground) * (1 + rng.below(2)) - 1500_00 + rng.below(3000_00)
  area = StartArea { center: source.outline.start, radius_m: 500 }
  :offers(offers) =
    reuse(ground, ground, source, Request { wanted_cm, area }, Limits {}) else return
  for made in offers {
    now = made.outline.turn else continue
    match made.move {
      :farther(cm) => expect cm > 0 and is_before_turn(ground, made.outline, was, cm)
      :nearer(cm) => expect cm > 0 and is_before_turn(ground, source.outline, now, cm)
      else => expect now == was or now.way != was.way
    }
  }
}
