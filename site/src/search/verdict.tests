import random
import ../rules/grid { grid_ground, grid_town, with_turn }
import ../rules/ground { Mark }
import ../rules/notebook { Notebook, Reading }
import ../rules/offer { StartArea }
import ../rules/outline { Outline }
import ../wrenmouth/archive
import ../wrenmouth/plan { wrenmouth }

const on_file = with_turn("A1 B1 C1", 50_00, "B1 A1")

const half_measured = Underway {
  source: "Old",
  outline: with_turn("A1 B1 B2", 50_00, "B1 A1"),
  wanted_cm: 300_00,
  closed: [],
}

fn winner(ground: Ground, wanted_cm: Int) -> Outline {
  request = Request { wanted_cm, area: StartArea { center: grid_town.junction("A1"), radius_m: 0 } }
  files = [OldCourse { name: "Old", year: 2020, outline: on_file }]
  judge(ground, files, request, Limits {}, half_measured).finalists[0].outline
}

test "a route that's being measured stays the finalist, and its turnaround follows each reading" {
  expect winner(grid_ground(measured: "A1 B1"), 300_00) == with_turn("A1 B1 B2", 49_00, "B1 A1")
}

test "another distance or closure starts the search afresh" {
  expect winner(grid_ground(), 290_00) == with_turn("A1 B1 C1", 45_00, "B1 A1")
  expect winner(grid_ground(closed: ["D1 E1"]), 300_00) == on_file
}

test "a measurer who does each ride that's asked of him ends with a measured course" (seed: u32) {
  var rng = random.new(seed), notes = Notebook {}
  closed = Set.of(List.filled_by(rng.below(12), _ => rng.below(wrenmouth.blocks.size)))
  files = [archive.courses[rng.below(archive.courses.size)]]
  area = StartArea { center: rng.below(wrenmouth.junctions.size), radius_m: 800 }
  request = Request { wanted_cm: 3000_00 + rng.below(9000_00), area }
  for _ in 0..30 {
    today = Ground { town: wrenmouth, survey: notes.added_to(archive.survey), closed }
    found = judge(today, files, request, Limits {}, notes.underway)
    made = found.finalists.first() else return
    expect area.has(wrenmouth, made.outline.start) and made.outline.is_on(wrenmouth)
    ride = made.rides.min_by(next => not next.is_whole_block) else return
    if ride.is_whole_block {
      notes.add_reading(Reading { block: ride.way.block, cm: ride.to_cm - 1_00 + rng.below(2_00) })
    } else {
      notes.add_nail(Mark { way: ride.way, cm: ride.to_cm })
    }

    notes.underway = Underway {
      source: made.source.name,
      outline: made.outline,
      wanted_cm: request.wanted_cm,
      closed: closed.keys(),
    }

    expect notes.is_on(wrenmouth)
  }

  panic("the rides never end")
}
