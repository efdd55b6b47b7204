import ../rules/grid { circuit, grid_ground, grid_town, with_turn }

test "an open course is left alone" {
  square = circuit("A1 B1 B2 A2 A1")
  expect around_closures(grid_ground(closed: ["C1 D1"]), :direct, square) == square
}

test "a measured detour is preferred to a shorter one that isn't measured" {
  ground = grid_ground(measured: "C1 C2 C3 D3 D2 D1", closed: ["C1 D1"])
  first_street = grid_town.ways("B1 C1 D1 E1")
  expect reroute(ground, :measured, first_street) == grid_town.ways("B1 C1 C2 C3 D3 D2 D1 E1")
  expect reroute(ground, :direct, first_street) == grid_town.ways("B1 C1 C2 D2 D1 E1")
}

test "a quiet detour keeps off the main road" {
  ground = grid_ground(measured: "C2 D2 D1 C1", closed: ["C2 C1"])
  path = best_path(ground, :quiet, grid_town.junction("C2"), grid_town.junction("E3"))
  expect path == grid_town.ways("C2 C3 D3 E3")
}

test "a detour leaves before a dead end, and doesn't run up to the barrier" {
  ground = grid_ground(closed: ["C1 D1", "C1 C2"])
  expect reroute(ground, :direct, grid_town.ways("A1 B1 C1 D1 D2"))
    == grid_town.ways("A1 B1 B2 C2 D2")
}

test "an out-and-back takes its detour both ways" {
  ground = grid_ground(closed: ["B1 C1"])
  expect around_closures(ground, :direct, with_turn("B1 C1 D1", 30_00, "C1 B1"))
    == with_turn("B1 B2 C2 C1 D1", 30_00, "C1 C2 B2 B1")
}

test "there's no detour through a wall of closures" {
  ground = grid_ground(closed: ["B1 C1", "B2 C2", "B3 C3"])
  expect around_closures(ground, :direct, with_turn("B1 C1 D1", 30_00, "C1 B1")) is none
}

test "a loop that a detour sends up a street and back has a turnaround there" {
  ring = Outline { ..circuit("A1 B1 C1"), back: grid_town.ways("C1 C2 B2 A2 A1") }

  expect around_closures(grid_ground(closed: ["C1 C2", "C1 D1"]), :direct, ring)
    == with_turn("A1 B1 C1", 100_00, "B1 B2 A2 A1")
}

test "a saved course that doubles back is straightened, though nothing is closed" {
  expect around_closures(grid_ground(), :direct, circuit("A1 B1 C1 B1 B2 A2 A1"))
    == circuit("A1 B1 B2 A2 A1")
}
