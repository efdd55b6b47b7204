import ./grid { circuit, grid_ground, laid, way, with_turn }
import ./ground { BlockPoint, Ground }
import ./outline { Outline }
import ../wrenmouth/plan { wrenmouth }

fn stretches(ground: Ground, outline: Outline) -> List<(Int, Int)> {
  rides_for(ground, laid(ground, outline)).map(ride => (ride.from_cm, ride.to_cm))
}

test "a course on measured streets needs no riding" {
  expect stretches(grid_ground(measured: "A1 B1 B2 A2 A1"), circuit("A1 A2 B2 B1 A1")).is_empty()
}

test "a stretch is ridden once, however many laps and directions use it" {
  twice = Outline { ..with_turn("A1 B1 C1 D1", 30_00, "C1 B1 A1"), laps: 2 }
  expect stretches(grid_ground(measured: "A1 B1"), twice) == [(0, 100_00), (0, 30_00)]
}

test "a new turnaround is measured from the nearest nail or measured junction" {
  nailed = grid_ground(measured: "A1 B1", nails: [BlockPoint { way: way("B1 A1"), cm: 30_00 }])
  (from, to) = each((0, 10_00), (30_00, 25_00), (30_00, 42_50), (101_00, 90_00))
  expect stretches(nailed, with_turn("B1 A1", to, "")) == [(from, to)]
}

test "the far end of a block that's only estimated is no place to measure from" {
  expect stretches(grid_ground(), with_turn("B1 A1", 90_00, "")) == [(0, 90_00)]
}

// The plan puts this block of Drovers Way at 417.27 m, and so the nail at 357.27 m.
test "a nail from the other end counts only once its block has been read" {
  from_high_street = wrenmouth.ways("B4 C3")[0]
  var survey = Survey { nails: [BlockPoint { way: from_high_street, cm: 60_00 }] }
  (reading, from, to) = each((none, 0, 350_00), (none, 0, 357_27), (some(419_28), 359_28, 350_00))
  if reading is some(cm) { survey.block_cm[from_high_street.block] = cm }
  from_park_avenue = Outline.with_turn(wrenmouth, "C3 B4", to, "")
  expect stretches(Ground { town: wrenmouth, survey }, from_park_avenue) == [(from, to)]
}

// Every pair is tried, since a drawn place would seldom be just on a nail or at the block's end.
test "doing the ride to a turnaround leaves nothing to measure, wherever it is on its block" {
  var ground = grid_ground(measured: each("", "A1 B1"))
  length = ground.length(way("A1 B1"))
  places = [1, 30_00, length - 30_00, length - 1, length]
  ground.survey.nails.push(BlockPoint { way: way(each("A1 B1", "B1 A1")), cm: places[each(0..5)] })
  there_and_back = with_turn("A1 B1", places[each(0..5)], "")
  for ride in rides_for(ground, laid(ground, there_and_back)) {
    if ride.is_whole_block {
      ground.survey.block_cm[ride.way.block] = ride.to_cm
    } else {
      ground.survey.nails.push(BlockPoint { way: ride.way, cm: ride.to_cm })
    }
  }

  expect stretches(ground, there_and_back).is_empty()
}
