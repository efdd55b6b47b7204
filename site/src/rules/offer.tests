import ./grid { circuit, grid_ground, grid_town }

const square = circuit("A1 B1 B2 A2 A1")

fn offer_for(shape: Outline) -> Offer? {
  make_offer(grid_ground(), OldCourse { name: "Old", year: 2020, outline: square }, shape, 0)
}

test "an outline may have ten laps, and no more" {
  expect offer_for(Outline { ..square, laps: 10 })?.course.cm == 4000_00
  expect offer_for(Outline { ..square, laps: each(0, 11) }) is none
}

test "an outline whose start isn't where its streets begin is refused" {
  expect offer_for(Outline { ..square, start: grid_town.junction("B1") }) is none
}
