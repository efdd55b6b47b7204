import ./grid { circuit, grid_ground, way, with_turn }
import ./offer { OldCourse, make_offer }
import ./outline { Outline }

// Each measured block is 101 m, and the others are 100 m on the plan.
const square = "A1 B1 B2 A2 A1"

fn offer_on(ground: Ground, outline: Outline) -> Offer {
  make_offer(ground, OldCourse { name: "Old", year: 2020, outline }, outline, 0)
    else panic("the outline isn't a course")
}

// The grid is small, so these marks are at any distance that's asked for.
fn mark_at(ground: Ground, outline: Outline, run_cm: Int) -> Mark {
  mark_for(ground, offer_on(ground, outline), Milestone { unit: :kilometer, number: 1, run_cm })
}

fn stretch(mark: Mark) -> (Int, Int)? { mark.ride.map(ride => (ride.from_cm, ride.to_cm)) }

test "marks count through the laps" {
  ground = grid_ground(measured: square)
  made = offer_on(ground, Outline { ..circuit(square), laps: 6 })
  marks = marks_for(ground, made, :both, 2400_00)
  expect marks.map(mark => (mark.stone.name(), mark.lap, mark.at, stretch(mark))) == [
    ("Km 1", 3, BlockPoint { way: way("B1 B2"), cm: 91_00 }, (101_00, 91_00)),
    ("Mile 1", 4, BlockPoint { way: way("A2 A1"), cm: 94_35 }, (101_00, 94_35)),
    ("Km 2", 5, BlockPoint { way: way("A2 A1"), cm: 81_00 }, (101_00, 81_00)),
  ]

  expect riding_cm(ground, marks) == 10_00 + 6_65 + 20_00
}

test "a mark at a lap's end belongs to that lap, and is set" {
  (run_cm, lap, status) = each((403_99, 1, Status.ready), (404_00, 1, :set), (404_01, 2, :ready))
  mark = mark_at(grid_ground(measured: square), Outline { ..circuit(square), laps: 2 }, run_cm)
  expect (mark.lap, mark.status) == (lap, status)
}

// On the way out and on the way back, the mark is 20 m from a nail on each side.
test "of two points that are equally near, the ride is from the one that the runners come from" {
  (first, second) = each((20_00, 60_00), (60_00, 20_00))
  ground = grid_ground(nails: [first, second].map(cm => BlockPoint { way: way("A1 B1"), cm }))
  shape = with_turn("A1 B1", 90_00, "")
  expect stretch(mark_at(ground, shape, 40_00)) == (20_00, 40_00)
  expect stretch(mark_at(ground, shape, 140_00)) == (60_00, 40_00)
}

test "neither a turnaround with no nail nor an unmeasured far end is ridden from" {
  shape = with_turn("A1 B1", 90_00, "")
  expect stretch(mark_at(grid_ground(), shape, 91_00)) == (0, 89_00)
  nailed = grid_ground(nails: [BlockPoint { way: way("A1 B1"), cm: 90_00 }])
  expect stretch(mark_at(nailed, shape, 91_00)) == (90_00, 89_00)
}

test "a mark on the turnaround has no ride, and is set by its nail" {
  shape = with_turn("A1 B1", 90_00, "")
  (nails, status) = each((0, Status.awaiting_turn), (1, :set))
  ground = grid_ground(nails: List.filled(nails, BlockPoint { way: way("A1 B1"), cm: 90_00 }))
  mark = mark_at(ground, shape, 90_00)
  expect (mark.is_on_turn, mark.ride, mark.status) == (true, none, status)
}

test "with a whole block to measure, even a mark on a known point is provisional" {
  ground = grid_ground(measured: "A1 B1 B2 A2")
  (run_cm, ride) = each((101_00, none), (110_00, some((0, 9_00))), (403_00, some((0, 100_00))))
  mark = mark_at(ground, circuit(square), run_cm)
  expect (mark.status, stretch(mark)) == (:provisional, ride)
}

test "a spot is counted once, whichever way the runners pass it" {
  (measured, length) = each(("A1 B1", 101_00), ("", 100_00))
  ground = grid_ground(measured: measured)
  shape = Outline { ..with_turn("A1 B1 C1", 50_00, "B1 A1"), laps: 2 }
  lap_cm = 2 * length + 100_00
  marks = [30_00, lap_cm - 30_00, lap_cm + 30_00].map(run_cm => mark_at(ground, shape, run_cm))
  expect riding_cm(ground, marks) == 30_00
  expect riding_cm(ground, marks + [mark_at(ground, shape, lap_cm + 30_01)]) == 60_01
}
