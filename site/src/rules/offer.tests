import ./grid { circuit, grid_ground, grid_town, with_turn }
import ../wrenmouth/plan { wrenmouth }

const square = circuit("A1 B1 B2 A2 A1")

fn offer_for(shape: Outline) -> Offer? {
  make_offer(grid_ground(), OldCourse { name: "Old", year: 2020, outline: square }, shape, 0)
}

test "an outline may have ten laps, and no more" {
  expect offer_for(Outline { ..square, laps: 10 })?.course.cm == 4000_00
  expect offer_for(Outline { ..square, laps: each(0, 11) }) is none
}

test "an outline whose start isn't where its streets begin is refused" {
  expect offer_for(Outline { ..square, start: grid_town.junction("B1") }) is none
}

test "an outline that doubles back is refused, unless that's at its turnaround or between laps" {
  hidden = each(
    circuit("A1 B1 C1 B1 B2 A2 A1"),
    Outline { ..circuit("A1 B1 C1"), back: grid_town.ways("C1 B1 B2 A2 A1") },
    with_turn("A1 B1 C1 B1", 30_00, "C1 C2 B2 A2 A1"),
    with_turn("A1 B1 C1", 30_00, "B1 C1 C2 B2 A2 A1"),
    with_turn("A1 B1 C1", 30_00, "B1 B2 B3 B2 A2 A1"),
  )

  expect hidden.is_on(grid_town) and offer_for(hidden) is none
  named = each(with_turn("A1 B1 C1", 100_00, "B1 A1"), circuit("A1 B1 C1 C2 B2 B1 A1"))
  expect offer_for(Outline { ..named, laps: 2 }) is not none
}

// The claims take `has` on trust. The plan is in whole meters, so this can do without square roots.
test "a junction is in the start area just when it's within the radius, or on the edge" {
  places = wrenmouth.junctions.map(junction => (whole(junction.at.x), whole(junction.at.y)))
  for radius_m in 0..=1500 by 50 {
    for center, (x, y) in places {
      for id, (other_x, other_y) in places {
        is_within = (other_x - x).pow(2) + (other_y - y).pow(2) <= radius_m.pow(2)
        expect StartArea { center, radius_m }.has(wrenmouth, id) == is_within
      }
    }
  }
}

fn whole(meters: F64) -> Int { meters.to_int() else panic("a plan is finite") }
