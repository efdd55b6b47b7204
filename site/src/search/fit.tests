import ../rules/grid { circuit, grid_ground, grid_town, with_turn }

// This is a 400 m square, with a spur of 130 m.
const kite = with_turn("A2 A1 B1 C1 D1", 30_00, "C1 B1 B2 A2")

test "the turnaround moves by half of what's to be gained or lost" {
  expect fit_to(grid_ground(), :direct, kite, 660_00) == kite
  expect fit_to(grid_ground(), :direct, kite, 700_00)
    == with_turn("A2 A1 B1 C1 D1", 50_00, "C1 B1 B2 A2")
  expect fit_to(grid_ground(), :direct, kite, 500_01) == with_turn("A2 A1 B1 C1", 50_01, "B1 B2 A2")
}

test "over two laps it moves by a quarter" {
  expect fit_to(grid_ground(), :direct, Outline { ..kite, laps: 2 }, 1360_00)?.turn?.cm == 40_00
}

test "past the end of its block, it carries on along a measured street" {
  expect fit_to(grid_ground(measured: "D1 D2"), :measured, kite, 900_00)
    == with_turn("A2 A1 B1 C1 D1 D2", 50_00, "D1 C1 B1 B2 A2")
}

test "it turns off before a closure" {
  expect fit_to(grid_ground(closed: ["C1 D1"]), :direct, kite, 660_00)
    == with_turn("A2 A1 B1 C1 C2", 30_00, "C1 B1 B2 A2")
}

test "a loop that's too short is given a spur" {
  expect fit_to(grid_ground(measured: "B2 B3"), :measured, circuit("A1 B1 B2 A2 A1"), 500_00)
    == with_turn("A1 B1 B2 B3", 50_00, "B2 A2 A1")
}

test "a lap that's long enough loses its spur" {
  fitted = fit_to(grid_ground(), :direct, kite, 400_00) else panic("no fit")
  expect fitted.turn is none and fitted.ways() == grid_town.ways("A2 A1 B1 B2 A2")
}

test "there's no fit when the open streets run out" {
  expect fit_to(grid_ground(closed: ["B1 C1", "B2 C2", "B3 C3"]), :direct, kite, 2000_00) is none
}

test "an outline that still fits is left alone, even if its spur sets out along its lap" {
  shape = with_turn("A1 B1 B2 A2 A1 B1 C1", 30_00, "B1 A1")
  expect adjust(grid_ground(measured: "D1 E1"), shape, 660_00) == shape
}

test "an outline that no longer fits has its turnaround moved" {
  shape = with_turn("A1 B1 C1", 30_00, "B1 A1")
  expect adjust(grid_ground(measured: "A1 B1"), shape, 260_00)
    == with_turn("A1 B1 C1", 29_00, "B1 A1")
}
