import test_tabs { css, open_tab }
import ./steps { file_as, headline, read_drovers_way, remove_note, set_nail }

with test_tabs

test "a course is filed once it's measured, and later searches reuse it" {
  tab = open_tab("/")
  expect not tab.is_visible("Add to files")
  set_nail(tab)
  file_as(tab, " Cooper 5K ")
  expect headline(tab) == ["Cooper 5K Turnaround stays put", "Nothing", "5,000.00 m"]
  expect not tab.is_visible("Add to files")

  tab.reload()
  tab.click("Cooper 5K")
  tab.type("Race distance", "4.99")
  expect headline(tab) == ["Cooper 5K Turnaround pulled back 5.00 m", "5.00 m", "4,990.00 m"]
}

test "a course needs a name of its own" {
  tab = open_tab("/")
  set_nail(tab)
  tab.click("Add to files")
  expect tab.is_visible("Give the course a name.")
  file_as(tab, each("harbor 5k", "Rope Walk link"))
  expect tab.is_visible("There's already a file with that name.")
}

test "a filed course is an estimate again without its nail, and can be removed" {
  tab = open_tab("/")
  set_nail(tab)
  file_as(tab, "Cooper 5K")
  remove_note(tab, "Nail on The Pier")
  tab.click("Your files")
  expect tab.texts(css(".files .warning")) == ["about 5,000.00 m"]

  remove_note(tab, "Cooper 5K")
  expect not tab.texts(css(".finalists .row-link")).has("Cooper 5K")
}

test "a filed course's length counts all its laps" {
  tab = open_tab("/")
  tab.click("Reopen all")
  tab.click("Harbor 5K")
  tab.click("10K")
  file_as(tab, "Harbor Double")
  tab.click("Your files")
  row = tab.texts(css(".files tbody tr"))[0]
  expect row.starts_with("Harbor Double") and row.ends_with(" 10,000.00 m Open")
}

test "the notebook lists a filed course, then its reading and then its nail" {
  tab = open_tab("/")
  read_drovers_way(tab)
  set_nail(tab)
  file_as(tab, "Park run")
  expect tab.is_visible("Park run is in your files.")
  tab.click("Your files")
  expect tab.texts(css(".coverage b")) == ["84 of the town's 107 blocks"]
  expect tab.texts(css(".notes li")) == [
    "Park run Filed in 2027",
    "Drovers Way, High Street to Park Avenue Measured at 419.27 m",
    "Nail on Willow Gate 19.41 m from Lake Path",
  ]
}
