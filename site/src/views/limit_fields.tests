import test_tabs { css, open_tab }
import ./steps { chosen_row, ruled_out }

with test_tabs

test "a course at a limit stays, and one that's over it is ruled out" {
  tab = open_tab("/")
  tab.type("Marshals limit", "4")
  tab.type("Sharp turns limit", "1")
  tab.type("Climb limit", "15")
  row = chosen_row(tab)
  expect (row.climb, row.sharp_turns, row.marshals) == ("11 m", "1", "4")
  expect ruled_out(tab).has("Heron Park 5K Over your limits, with 26 m of climb and 5 marshals.")

  tab.type("Sharp turns limit", "0")
  expect ruled_out(tab).has("Harbor 5K Over your limits, with 1 sharp turn.")
}

// By Drovers Way, the course misses the marshals at C4 and D4, but that block isn't measured.
test "a limit brings out another variation of a course" {
  tab = open_tab("/")
  tab.click("Heron Park 5K")
  expect chosen_row(tab).marshals == "5"
  tab.type("Marshals limit", "3")
  expect chosen_row(tab).course.starts_with("Heron Park 5K") and chosen_row(tab).marshals == "3"
}

test "the last notch lifts a limit, and so does Clear limits" {
  tab = open_tab("/")
  everything = tab.texts(css(".finalists .row-link"))
  tab.type("Climb limit", "0")
  expect tab.count(css(".finalists .row-link")) == 0
  if each(true, false) { tab.type("Climb limit", "205") } else { tab.click("Clear limits") }
  expect tab.texts(css(".finalists .row-link")) == everything
  expect not tab.is_visible("Clear limits")
}

// From where it starts in the smaller area, the circuit has one sharp turn. From its old start,
// which the larger area takes in, it has more.
test "a course that's within the limits stays when the start area grows" {
  tab = open_tab("/")
  tab.type("Start near", "Heron Park")
  tab.type("Sharp turns limit", "1")
  for radius in ["350", "700"] {
    tab.type("Start radius", radius)
    expect tab.texts(css(".finalists .row-link")).has("Old Town Circuit")
  }
}
