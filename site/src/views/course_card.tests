import test_tabs { css, open_tab }

with test_tabs

expect margin_text(1) == "1 cm over"
expect margin_text(1_00) == "1.00 m over"

test "the card says what changes, and what to measure" {
  tab = open_tab("/")
  expect tab.texts(css(".length > *")) == ["5,000.00 m", "Exactly the distance"]
  expect tab.texts(css(".estimates")) == ["An estimate, until 2 of its 18 pieces are measured"]
  expect tab.texts(css(".course dd")) == ["1", "11 m", "1", "4"]
  expect tab.texts(css(".changes li")) == [
    "Start and finish as before At High Street & Station Road.",
    "Avoids closed River Walk Takes Cooper Street and Rope Walk, already measured.",
    "Turnaround pulled back 5.93 m On The Pier, 121.01 m from Stadium Way toward its end.",
  ]

  expect tab.texts(css(".ride b")) == ["The Pier", "5.93 m"]
  expect tab.texts(css(".ride p"))
    == ["From the nail at 126.94 m toward Stadium Way, to the new turnaround."]
}

test "a start that has had to move is pointed out" {
  tab = open_tab("/")
  tab.click("Harbor 5K")
  tab.type("Start near", "The Harbor")
  expect tab.texts(css(".changes li"))[0] == "Start and finish move At Esplanade & Fish Lane."
}

// The first block drops from 9 m to 6 m in 287.46 m. The Quay is run from 2,277.05 to 2,826.23 m.
test "the profile follows the course's heights, and pointing at it finds the runner" {
  tab = open_tab("/")
  expect tab.count(css(".slope[d='M0 121L57 154']")) == 1
  expect tab.count(css(".slope.estimated")) == 2
  tab.hover(css(".profile"))
  expect tab.texts(css(".pointed")) == ["2.5 km · The Quay · 3 m"]
  expect tab.count(css(".runner[cx^='247']")) == 1
  tab.hover(css("h1"))
  expect tab.count(css(".runner")) == 0
}

test "the arrow keys move the runner along the profile, as far as its ends" {
  tab = open_tab("/")
  tab.focus(css(".profile"))
  tab.press("left")
  expect tab.texts(css(".pointed")) == ["0.0 km · High Street · 9 m"]
  for _ in 0..25 { tab.press("right") }
  expect tab.texts(css(".pointed")) == ["2.5 km · The Quay · 3 m"]
  expect tab.count(css(".runner[cx^='247']")) == 1
  for _ in 0..26 { tab.press("right") }
  expect tab.texts(css(".pointed")) == ["5.0 km · High Street · 9 m"]
  tab.focus("Race distance")
  expect tab.count(css(".runner")) == 0
}
