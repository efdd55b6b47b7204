import ./grid { grid_ground, grid_town, laid, way, with_turn }

const square = "A1 B1 B2 A2 A1"

fn along(ground: Ground, codes: Str, wanted_cm: Int = 0) -> Course? {
  lay_out(ground, whole_blocks(ground, grid_town.ways(codes)), wanted_cm)
}

test "measured blocks have their measured lengths, and the rest are marked" {
  course = along(grid_ground(measured: "B2 B1 A1"), square) else panic("refused")
  expect course.pieces.map(piece => piece.cm) == [101_00, 101_00, 100_00, 100_00]
  expect course.pieces.map(piece => piece.needs_measuring) == [false, false, true, true]
  expect course.cm == 402_00
}

test "a course that's one centimeter short is refused" {
  expect along(grid_ground(), square, wanted_cm: 400_00) is not none
  expect along(grid_ground(), square, wanted_cm: 400_01) is none
}

test "a closure stops runners in both directions" {
  expect along(grid_ground(closed: [each("B1 B2", "B2 B1")]), square) is none
  expect along(grid_ground(closed: ["B1 C1"]), square) is not none
}

test "a gap, an open end and an empty route are refused" {
  ground = grid_ground()
  with_gap = grid_town.ways("A1 B1") + grid_town.ways("B2 A2 A1")
  expect lay_out(ground, whole_blocks(ground, with_gap), 0) is none
  expect along(ground, "A1 B1 B2") is none
  expect along(ground, "") is none
}

fn there_and_back(ground: Ground, cm: Int) -> Course? {
  street = way("A1 B1")
  spans = [Span { way: street, from_cm: 0, to_cm: cm }, Span { way: street, from_cm: cm, to_cm: 0 }]
  lay_out(ground, spans, 0)
}

test "part of a measured block needs measuring, unless it ends at a nail" {
  ground = grid_ground(measured: "A1 B1", nails: [BlockPoint { way: way("A1 B1"), cm: 40_00 }])
  cm = each(40_00, 40_01, 101_00)
  course = there_and_back(ground, cm) else panic("refused")
  expect course.cm == 2 * cm
  expect course.pieces.all(piece => piece.needs_measuring == (cm == 40_01))
}

test "a turnaround can't be outside its block" {
  expect there_and_back(grid_ground(), each(-1, 0, 100_01)) is none
}

test "a nail where the plan puts a block's far end doesn't measure the block" {
  ground = grid_ground(nails: [BlockPoint { way: way("A1 B1"), cm: 100_00 }])
  course = along(ground, square) else panic("refused")
  expect course.pieces[0].needs_measuring
}

test "a turnaround at a block's estimated end is at the junction, unless a nail counts there" {
  at_end = BlockPoint { way: way("A1 B1"), cm: 100_00 }
  nail =
    each(at_end, BlockPoint { ..at_end, cm: 99_99 }, BlockPoint { ..at_end, way: way("B1 A1") })
  pieces = laid(grid_ground(nails: [nail]), with_turn("A1 B1", 100_00, "")).pieces
  turn = pieces[pieces.size / 2].start
  expect turn == if nail == at_end { :mid_block(at_end) } else { :junction(at_end.way.to) }
}
