// What closing and reopening streets does to a route that's been measured for.
import test_tabs { BrowserTab, css, open_tab }
import ./steps {
  choose_at, chosen_row, click_block, ranking, read_drovers_way, record_reading, riding, set_marks,
  set_nail,
}

with test_tabs

const pier = "G6 P1"

// The course's length, its fresh measuring and where it turns.
fn figures(tab: BrowserTab, course: Str) -> List<Text> {
  tab.click(course)
  row = chosen_row(tab)
  [row[2], row[1]] + tab.texts(css(".changes li:last-child p"))
}

test "a closure elsewhere leaves a measured route alone" {
  tab = open_tab("/")
  choose_at(tab, "2.7", "Old Town Circuit")
  set_nail(tab)
  measured = figures(tab, "Old Town Circuit")
  expect measured[..2] == ["2,700.01 m", "Nothing"]

  read_drovers_way(tab)
  click_block(tab, pier)
  expect figures(tab, "Old Town Circuit") == measured
  tab.reload()
  expect figures(tab, "Old Town Circuit") == measured
}

test "a closure elsewhere leaves a half measured route alone" {
  tab = open_tab("/")
  tab.click("Heron Park 5K")
  tab.type("Marshals limit", "3")
  record_reading(tab, "Drovers Way", "415.27")
  tab.click("Clear limits")
  click_block(tab, pier)
  expect ranking(tab).has("Heron Park 5K: 44.15 m")
}

test "when the roadwork ends, a measured route gives way only to one with nothing to measure" {
  tab = open_tab("/")
  tab.click("Harbor 5K")
  set_nail(tab)
  tab.click("Old Town Circuit")
  set_nail(tab)
  expect tab.is_visible("Avoids closed Chapel Street")

  tab.click("Reopen all")
  expect figures(tab, "Harbor 5K")
    == ["5,000.00 m", "Nothing", "On The Pier, 126.94 m from Stadium Way toward its end."]
  kept: List<Text> = [
    "5,000.02 m",
    "Nothing",
    "On Mill Lane, 356.98 m from High Street toward Park Avenue.",
  ]
  expect figures(tab, "Old Town Circuit") == kept
  expect tab.texts(css(".course dd"))[0] == "2"
  expect not tab.has_text(css(".course"), "closed")

  click_block(tab, pier)
  expect figures(tab, "Old Town Circuit") == kept
}

test "a route comes back when its own block reopens" {
  tab = open_tab("/")
  tab.click("Harbor 5K")
  set_nail(tab)
  click_block(tab, pier)
  expect figures(tab, "Harbor 5K")[1..]
    == ["121.01 m", "On Cliff Road, 121.01 m from Stadium Way toward Tannery Row."]

  click_block(tab, pier)
  expect figures(tab, "Harbor 5K")[1..]
    == ["Nothing", "On The Pier, 121.01 m from Stadium Way toward its end."]
}

// The route by Mill Lane is measured first, and then another while Mill Lane is closed.
fn open_with_two_circuits() -> BrowserTab {
  tab = open_tab("/")
  tab.click("Old Town Circuit")
  set_nail(tab)
  click_block(tab, "D4 E3")
  tab.click("Old Town Circuit")
  set_nail(tab)
  tab
}

test "a route doesn't come back once another of its course has been measured for" {
  tab = open_with_two_circuits()
  second = figures(tab, "Old Town Circuit")
  expect not second[2].starts_with("On Mill Lane")
  tab.click("Reopen all")
  expect figures(tab, "Old Town Circuit") == second
}

// The second route doesn't use Chapel Street, but the owner has chosen to be offered the first.
test "after a reopening, a closure can bring out a finalist with nothing to measure" {
  tab = open_with_two_circuits()
  tab.click("Reopen all")
  click_block(tab, "C3 C4")
  expect figures(tab, "Old Town Circuit")[1..]
    == ["Nothing", "On Mill Lane, 356.98 m from High Street toward Park Avenue."]
}

test "an old course keeps a route for each race distance" {
  tab = open_tab("/")
  tab.click("Riverside 5K")
  set_nail(tab)
  set_marks(tab, 4)
  tab.click("10K")
  tab.click("Riverside 5K")
  set_nail(tab)
  for _ in 0..2 {
    tab.click("5K")
    expect figures(tab, "Riverside 5K")
      == ["5,000.04 m", "Nothing", "On Mill Bridge, 254.00 m from Park Avenue toward Abbey Rise."]

    expect (tab.texts(css(".course dd"))[0], riding(tab)) == ("3", "None")
    expect tab.count(css(".marks .badge.success")) == 4

    tab.click("10K")
    ten = figures(tab, "Riverside 5K")
    expect ten[..2] == ["10,000.00 m", "Nothing"] and ten[2].starts_with("On North Road, ")
    expect tab.texts(css(".course dd"))[0] == "4"
    tab.reload()
  }
}
