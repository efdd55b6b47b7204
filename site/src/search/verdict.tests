import random
import ../rules/grid { grid_ground, grid_town, with_turn }
import ../rules/ground { Ground, Survey }
import ../rules/notebook { Notebook }
import ../rules/offer { Request, StartArea }
import ../rules/outline { Outline }
import ../wrenmouth/archive
import ../wrenmouth/plan { wrenmouth }
import ../wrenmouth/sessions { Session, draw_closures }
import ../wrenmouth/trials { tightest_limits }

const on_file = with_turn("A1 B1 C1", 50_00, "B1 A1")

const half_measured = Underway {
  source: "Old",
  outline: with_turn("A1 B1 B2", 50_00, "B1 A1"),
  wanted_cm: 300_00,
  closed: [],
}

fn winner(ground: Ground, wanted_cm: Int) -> Outline {
  request = Request { wanted_cm, area: StartArea { center: grid_town.junction("A1"), radius_m: 0 } }
  files = [OldCourse { name: "Old", year: 2020, outline: on_file }]
  notes = Notebook { underway: [half_measured] }
  judge(Inquiry(ground, Survey {}, notes, request), files).finalists[0].outline
}

test "a route that's being measured stays the finalist, and its turnaround follows each reading" {
  expect winner(grid_ground(measured: "A1 B1"), 300_00) == with_turn("A1 B1 B2", 49_00, "B1 A1")
}

test "another distance, or a closure on the route, starts the search afresh" {
  expect winner(grid_ground(), 290_00) == with_turn("A1 B1 C1", 45_00, "B1 A1")
  expect winner(grid_ground(closed: ["B1 B2"]), 300_00) == on_file
}

test "a closure elsewhere leaves the route alone" {
  expect winner(grid_ground(closed: ["D1 E1"]), 300_00) == half_measured.outline
}

test "a measurer who does each ride that's asked of him ends with a measured course" (seed: u32) {
  var rng = random.new(seed)
  closed = draw_closures(edit rng, 12)
  source = archive.courses[rng.below(archive.courses.size)]
  area = StartArea { center: rng.below(wrenmouth.junctions.size), radius_m: 800 }
  request = Request { wanted_cm: 3000_00 + rng.below(9000_00), area }
  var session = Session { request, closed, archived: [source] }
  for _ in 0..30 {
    made = session.first_finalist() else return
    expect area.has(wrenmouth, made.outline.start) and made.outline.is_on(wrenmouth)
    if made.rides.is_empty() { return }
    session.ride(made, error_cm: rng.below(2_00) - 1_00)
    expect session.notes.is_on(wrenmouth)
  }

  panic("the rides never end")
}

// The limits are the very figures of a finalist from one junction, so there's little to spare.
test "a finalist isn't lost by making the start area larger" (seed: u32) {
  var rng = random.new(seed)
  closed = draw_closures(edit rng, 12)
  wanted_cm = 1000_00 + rng.below(11_000_00)
  for source in archive.courses {
    ways = source.outline.ways()
    area = StartArea { center: ways[rng.below(ways.size)].from, radius_m: 0 }
    var session = Session { request: Request { wanted_cm, area }, closed, archived: [source] }
    session.limits = tightest_limits(session.first_finalist() else continue)
    session.request.area.radius_m = rng.below(1501)
    expect session.finalists().size == 1
  }
}
