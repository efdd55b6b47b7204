fn names(marking: Marking, wanted_cm: Int) -> Text {
  milestones_for(marking, wanted_cm).map(stone => stone.name()).join(", ")
}

test "kilometers and miles come in running order" {
  expect names(:kilometers, 5000_00) == "Km 1, Km 2, Km 3, Km 4"
  expect names(:miles, 5000_00) == "Mile 1, Mile 2, Mile 3"
  expect names(:both, 5000_00) == "Km 1, Mile 1, Km 2, Km 3, Mile 2, Km 4, Mile 3"
}

test "a mile mark is rounded up once, and not for each mile" {
  expect milestones_for(:miles, 9000_00).map(stone => stone.run_cm)
    == [1609_35, 3218_69, 4828_04, 6437_38, 8046_72]
}

test "there's no mark at the finish, but there is a centimeter before it" {
  expect names(:both, 100_00) == ""
  expect (names(:both, 1000_00), names(:both, 1000_01)) == ("", "Km 1")
  expect (names(:miles, 1609_35), names(:miles, 1609_36)) == ("", "Mile 1")
  expect milestones_for(:both, 100_000_00).size == 99 + 62
}
