import random
import ./fieldwork { rides_for }
import ./grid { block, circuit, grid_ground, grid_town, laid, way, with_turn }

test "a second reading replaces the first, and a nail is noted once" {
  var notes = Notebook {}
  for cm in [99_00, 99_50] {
    notes.add_reading(Reading { block: block("B1 C1"), cm })
    notes.add_nail(BlockPoint { way: way("B1 C1"), cm: 30_00 })
  }

  survey = notes.added_to(grid_ground(measured: "A1 B1").survey)
  expect survey.block_cm.values() == [101_00, 99_50]
  expect notes.readings.size == 1 and survey.nails.size == 1
}

test "a reading has to be near the plan's length, and past the block's nails" {
  reading = Reading { block: block("A1 B1"), cm: each(89_99, 90_00, 110_00, 110_01) }
  expect reading.is_near_plan(grid_town) == (reading.cm is 90_00 | 110_00)
  nailed = grid_ground(nails: [BlockPoint { way: way("B1 A1"), cm: 90_00 }])
  expect reading.reaches_nails(nailed) == (reading.cm > 100_00)
}

test "a saved course has to follow the town's streets" {
  kite = with_turn("A2 A1 B1 C1", 30_00, "B1 B2 A2")
  expect kite.is_on(grid_town)
  broken = each(
    circuit("A1 B1 B2"),
    Outline { ..kite, laps: 0 },
    Outline { ..kite, start: 99 },
    Outline { ..kite, turn: BlockPoint { way: way("D1 E1"), cm: 30_00 } },
    Outline { ..kite, turn: BlockPoint { way: way("B1 C1"), cm: 500_00 } },
  )

  notes = Notebook { courses: [OldCourse { name: "Old", year: 2020, outline: broken }] }
  expect not notes.is_on(grid_town)
}

test "a block's nails are forgotten with it" {
  var notes = Notebook {}
  for codes in ["A1 B1", "B1 C1"] {
    notes.add_reading(Reading { block: block(codes), cm: 99_00 })
    notes.add_nail(BlockPoint { way: way(codes), cm: 90_00 })
  }

  notes.forget_block(block("A1 B1"))
  expect notes.readings.map(reading => reading.block) == [block("B1 C1")]
  expect notes.nails.map(nail => nail.way) == [way("B1 C1")]
}

// The measurer sets nails by the rides that he's given, from either end of two blocks. One of them
// is in the wrong place, and so is any that he measures from a wrong one.
test "once a mistaken nail is removed, no nail that rests on it passes for measured" (seed: u32) {
  var rng = random.new(seed), notes = Notebook {}, wrong = List<BlockPoint>()
  mistake = rng.below(8)
  for step in 0..8 {
    ground = Ground {
      town: grid_town,
      survey: notes.added_to(grid_ground(measured: "A1 B1").survey),
    }

    shape = with_turn(["A1 B1", "B1 A1", "B1 C1", "C1 B1"][rng.below(4)], 1 + rng.below(99_00), "")
    [ride] = rides_for(ground, laid(ground, shape)) else continue
    nail = BlockPoint { way: ride.way, cm: ride.to_cm }
    if step == mistake
        or Survey { ..ground.survey, nails: wrong }.nails_along(ride.way).has(ride.from_cm) {
      wrong.push(nail)
    }

    notes.add_nail(nail)
  }

  notes.forget_nail(wrong.first() else return)
  expect notes.nails.filter(nail => wrong.has(nail)) == []
}

fn underway_for(source: Str, wanted_cm: Int) -> Underway {
  Underway { source, outline: circuit("A1 B1 B2 A2 A1"), wanted_cm, closed: [] }
}

test "each old course has one route underway for each distance, until the course is removed" {
  again = Underway { ..underway_for("A", 1), closed: [block("D1 E1")] }
  var notes = Notebook {}
  for begun in [underway_for("A", 1), underway_for("B", 1), underway_for("A", 3), again] {
    notes.put_underway(begun)
  }

  expect notes.underway == [again, underway_for("A", 3), underway_for("B", 1)]
  notes.forget_course("A")
  expect notes.underway == [underway_for("B", 1)]
}

test "a route stays underway until the last of its measurements is removed" {
  kite = Underway { ..underway_for("A", 1), outline: with_turn("A2 A1 B1 C1", 30_00, "B1 B2 A2") }
  (nail, elsewhere) =
    (BlockPoint { way: way("B1 C1"), cm: 30_00 }, BlockPoint { way: way("D1 E1"), cm: 30_00 })
  var notes = Notebook { nails: [nail, elsewhere], underway: [kite] }
  for codes in ["B2 A2", "D3 E3"] {
    notes.add_reading(Reading { block: block(codes), cm: 99_00 })
  }

  is_nail_first = each(true, false)
  if is_nail_first { notes.forget_nail(nail) } else { notes.forget_block(block("B2 A2")) }
  expect notes.underway == [kite]
  if is_nail_first { notes.forget_block(block("B2 A2")) } else { notes.forget_nail(nail) }
  expect notes.underway == []
}

test "a nail on any of a route's blocks keeps it underway, from either end" {
  kite = Underway { ..underway_for("A", 1), outline: with_turn("A2 A1 B1 C1", 30_00, "B1 B2 A2") }
  [kept, other] = [each("A2 A1", "B1 A1", "B2 A2"), "D1 E1"].map(codes => BlockPoint {
    way: way(codes),
    cm: 30_00,
  }) else panic("there are two")

  var notes = Notebook { nails: [kept, other], underway: [kite] }
  notes.forget_nail(other)
  expect notes.underway == [kite]
  notes.forget_nail(kept)
  expect notes.underway == []
}

test "a notebook that was saved with a single route still has it" {
  saved =
    `{"readings":[],"nails":[],"courses":[],"underway":` + json.encode(underway_for("A", 1)) + "}"
  expect json.decode<Notebook>(saved).underway == [underway_for("A", 1)]
}
