import ./grid { circuit, grid_ground, with_turn }

expect reach_for(5000_00, 4800_00, 1) == 100_00
expect reach_for(5000_00, 4799_99, 1) == 100_01
expect reach_for(10_000_00, 4800_00, 2) == 100_00
expect reach_for(5000_00, 5100_00, 1) == 0

expect place([101_00, 100_00], 150_00) == some((1, 49_00))
expect place([101_00, 100_00], 101_00) == some((0, 101_00))
expect place([101_00, 100_00], 201_01) is none

const on_file = with_turn("A1 B1 C1", 30_00, "B1 A1")

fn move_to(after: Outline) -> Move { move_between(grid_ground(), on_file, after) }

test "a move is measured along the street, even past a junction" {
  expect move_to(on_file) == :stays
  expect move_to(with_turn("A1 B1 C1", 42_50, "B1 A1")) == :farther(12_50)
  expect move_to(with_turn("A1 B1 C1", 20_00, "B1 A1")) == :nearer(10_00)
  expect move_to(with_turn("A1 B1 C1 C2", 5_00, "C1 B1 A1")) == :farther(75_00)
  expect move_to(with_turn("A1 B1", 60_00, "")) == :nearer(70_00)
}

test "a turnaround that leaves its old street has no distance to report" {
  square = circuit("A1 B1 B2 A2 A1")
  expect move_to(with_turn("A1 B1 B2", 30_00, "B1 A1")) == :elsewhere
  expect move_to(square) == :dropped
  expect move_between(grid_ground(), square, on_file) == :added
  expect move_between(grid_ground(), square, square) == :never_had
}
