import ../rules/grid { grid_ground, grid_town, with_turn }
import ../rules/offer { StartArea }
import ../rules/outline { Outline }

const on_file = with_turn("A1 B1 C1", 50_00, "B1 A1")

const half_measured = Underway {
  source: "Old",
  outline: with_turn("A1 B1 B2", 50_00, "B1 A1"),
  wanted_cm: 300_00,
  closed: [],
}

fn winner(ground: Ground, wanted_cm: Int) -> Outline {
  request = Request { wanted_cm, area: StartArea { center: grid_town.junction("A1"), radius_m: 0 } }
  files = [OldCourse { name: "Old", year: 2020, outline: on_file }]
  judge(ground, files, request, Limits {}, half_measured).finalists[0].outline
}

test "a route that's being measured stays the finalist, and its turnaround follows each reading" {
  expect winner(grid_ground(measured: "A1 B1"), 300_00) == with_turn("A1 B1 B2", 49_00, "B1 A1")
}

test "another distance or closure starts the search afresh" {
  expect winner(grid_ground(), 290_00) == with_turn("A1 B1 C1", 45_00, "B1 A1")
  expect winner(grid_ground(closed: ["D1 E1"]), 300_00) == on_file
}
