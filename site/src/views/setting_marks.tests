// Setting a mark makes a nail like any other.
import test_tabs { css, open_tab }
import ./steps {
  choose_at, chosen_row, figures, headline, mark_items, remove_last_note, remove_note, riding,
  set_mark, set_marks, set_nail, start_place,
}

with test_tabs

test "marks stay set until they move, and are then ridden to from their old nails" {
  tab = open_tab("/")
  set_marks(tab, 4)
  tab.reload()
  row = chosen_row(tab)
  expect figures(tab) == ["5.93 m", "5,000.00 m"]
  expect (row.climb, row.sharp_turns, row.marshals, row.riding) == ("11 m", "1", "4", "None")
  expect (riding(tab), tab.texts(css(".marks .badge"))) == ("None", List.filled(4, "Set"))

  tab.click("Reopen all")
  tab.click("Harbor 5K")
  expect headline(tab) == ["Harbor 5K Turnaround stays put", "Nothing", "5,000.00 m"]
  expect riding(tab) == "23.72 m"
  expect mark_items(tab) == [
    "Km 1 · River Walk 11.86 m from the nail (129.00 m from Rope Walk) toward Esplanade. I've set it",
    "Km 2 · The Quay 11.86 m from the nail (245.95 m from Foundry Street) toward Stadium Way. I've set it",
    "Km 3 · Harbor Bridge At the nail (173.77 m from The Quay). Set",
    "Km 4 · Esplanade At the nail (209.54 m from Station Road). Set",
  ]
}

test "a mark can be set after the turnaround" {
  tab = open_tab("/")
  set_nail(tab)
  set_mark(tab, "Km 3")
  expect (chosen_row(tab).to_measure, riding(tab)) == ("Nothing", "253.91 m")
}

test "a mark's nail counts for another course's turnaround, until it's removed" {
  tab = open_tab("/")
  set_mark(tab, "Km 2")
  choose_at(tab, "6", "Beacon Hill 8K")
  expect tab.texts(css(".ride > b")) == ["The Quay", "13.23 m"]
  expect tab.texts(css(".ride p"))[0].starts_with("From the nail at ")

  tab.click("Your files")
  expect tab.texts(css(".notes li")) == ["Nail on The Quay 245.95 m from Foundry Street"]
  remove_note(tab, "Nail on The Quay")
  expect tab.texts(css(".ride > b")) == ["The Quay", "21.80 m"]
}

test "a mark that's near one on another lap is ridden to from its nail" {
  tab = open_tab("/")
  tab.click("Riverside 5K")
  expect mark_items(tab) == [
    "Km 1 · Mill Bridge · lap 1 87.34 m from Park Avenue toward Abbey Rise. I've set it",
    "Km 2 · River Walk · lap 2 55.62 m from High Street toward Park Avenue. I've set it",
    "Km 3 · River Walk · lap 2 55.66 m from High Street toward Park Avenue. I've set it",
    "Km 4 · Mill Bridge · lap 3 87.30 m from Park Avenue toward Abbey Rise. I've set it",
  ]

  set_mark(tab, "Km 1")
  expect tab.texts(css(".marks li p"))[3]
    == "0.04 m from the nail (87.34 m from Park Avenue) toward Park Avenue."
  expect riding(tab) == "111.32 m"
  expect figures(tab) == ["24.25 m", "5,000.04 m"]
}

test "marks on one spot are counted once, and set together" {
  tab = open_tab("/")
  tab.click("Reopen all")
  tab.click("Harbor 5K")
  tab.click("10K")
  directions = tab.texts(css(".marks li p"))
  expect (directions[5..], directions[4], riding(tab))
    == (directions[..4], "At the start.", "403.41 m")

  set_mark(tab, "Km 1")
  expect tab.texts(css(".marks li:has(.success) b")) == ["Km 1", "Km 5", "Km 6"]
}

// In the larger start area, the search would go back to the course's old start.
test "a mark puts its route underway, and keeps it so when another nail is removed" {
  tab = open_tab("/")
  tab.type("Start near", "The Harbor")
  tab.click("Harbor 5K")
  for km in [2, 3] { set_mark(tab, "Km {km}") }
  tab.type("Start radius", "1500")
  for start in ["At Esplanade & Fish Lane.", "At High Street & Station Road."] {
    remove_last_note(tab)
    expect start_place(tab) == start
  }
}
