import test_tabs { css, open_tab }

with test_tabs

expect kilometer_signs(5000_01) == [1, 2, 3, 4]
expect kilometer_signs(21_097_50) == [5, 10, 15, 20]

// The first block drops from 9 m to 6 m in 287.46 m. The Quay is run from 2,277.05 to 2,826.23 m.
test "the profile follows the course's heights, and pointing at it finds the runner" {
  tab = open_tab("/")
  expect tab.count(css(".slope[d='M0 121L57 154']")) == 1
  expect tab.count(css(".slope.estimated")) == 2
  tab.hover(css(".profile"))
  expect tab.texts(css(".pointed")) == ["2.5 km · The Quay · 3 m"]
  expect tab.count(css(".runner[cx^='247']")) == 1
  tab.hover(css("h1"))
  expect tab.count(css(".runner")) == 0
}

test "the arrow keys move the runner along the profile, as far as its ends" {
  tab = open_tab("/")
  tab.focus(css(".profile"))
  tab.press("left")
  expect tab.texts(css(".pointed")) == ["0.0 km · High Street · 9 m"]
  for _ in 0..25 { tab.press("right") }
  expect tab.texts(css(".pointed")) == ["2.5 km · The Quay · 3 m"]
  expect tab.count(css(".runner[cx^='247']")) == 1
  for _ in 0..26 { tab.press("right") }
  expect tab.texts(css(".pointed")) == ["5.0 km · High Street · 9 m"]
  tab.focus("Race distance")
  expect tab.count(css(".runner")) == 0
}
