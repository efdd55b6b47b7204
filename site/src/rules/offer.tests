import ./grid { circuit, grid_ground, grid_town }
import ../wrenmouth/plan { wrenmouth }

const square = circuit("A1 B1 B2 A2 A1")

fn offer_for(shape: Outline) -> Offer? {
  make_offer(grid_ground(), OldCourse { name: "Old", year: 2020, outline: square }, shape, 0)
}

test "an outline may have ten laps, and no more" {
  expect offer_for(Outline { ..square, laps: 10 })?.course.cm == 4000_00
  expect offer_for(Outline { ..square, laps: each(0, 11) }) is none
}

test "an outline whose start isn't where its streets begin is refused" {
  expect offer_for(Outline { ..square, start: grid_town.junction("B1") }) is none
}

// The claims take `has` on trust. The plan is in whole meters, so this can do without square roots.
test "a junction is in the start area just when it's within the radius, or on the edge" {
  places = wrenmouth.junctions.map(junction => (whole(junction.at.x), whole(junction.at.y)))
  for radius_m in 0..=1500 by 50 {
    for center, (x, y) in places {
      for id, (other_x, other_y) in places {
        is_within = (other_x - x).pow(2) + (other_y - y).pow(2) <= radius_m.pow(2)
        expect StartArea { center, radius_m }.has(wrenmouth, id) == is_within
      }
    }
  }
}

fn whole(meters: F64) -> Int { meters.to_int() else panic("a plan is finite") }
