// What closing and reopening streets does to a route that's been measured for.
import test_tabs { BrowserTab, css, open_tab }
import ./steps {
  Row, choose_at, chosen_row, click_block, figures, on_card, ranking, read_drovers_way,
  record_reading, riding, set_marks, set_nail, turn_place,
}

with test_tabs

const pier = "G6 P1"

// What tells one of a course's routes from another.
data Shown { to_measure: Text, length: Text, turn: Text }

fn look_at(tab: BrowserTab, course: Str) -> Shown {
  tab.click(course)
  row = chosen_row(tab)
  Shown { to_measure: row.to_measure, length: row.length, turn: turn_place(tab) }
}

const by_mill_lane = Shown {
  to_measure: "Nothing",
  length: "5,000.02 m",
  turn: "On Mill Lane, 356.98 m from High Street toward Park Avenue.",
}

test "a closure elsewhere leaves a measured route alone" {
  tab = open_tab("/")
  choose_at(tab, "2.7", "Old Town Circuit")
  set_nail(tab)
  measured = look_at(tab, "Old Town Circuit")
  expect (measured.to_measure, measured.length) == ("Nothing", "2,700.01 m")

  read_drovers_way(tab)
  click_block(tab, pier)
  expect look_at(tab, "Old Town Circuit") == measured
  tab.reload()
  expect look_at(tab, "Old Town Circuit") == measured
}

test "a closure elsewhere leaves a half measured route alone" {
  tab = open_tab("/")
  tab.click("Heron Park 5K")
  tab.type("Marshals limit", "3")
  record_reading(tab, "Drovers Way", "415.27")
  tab.click("Clear limits")
  click_block(tab, pier)
  expect ranking(tab).has("Heron Park 5K: 44.15 m")
}

test "when the roadwork ends, a measured route gives way only to one with nothing to measure" {
  tab = open_tab("/")
  tab.click("Harbor 5K")
  set_nail(tab)
  tab.click("Old Town Circuit")
  set_nail(tab)
  expect tab.is_visible("Avoids closed Chapel Street")

  tab.click("Reopen all")
  expect look_at(tab, "Harbor 5K") == Shown {
    to_measure: "Nothing",
    length: "5,000.00 m",
    turn: "On The Pier, 126.94 m from Stadium Way toward its end.",
  }

  expect look_at(tab, "Old Town Circuit") == by_mill_lane
  expect on_card(tab, "Laps") == "2"
  expect not tab.has_text(css(".course"), "closed")

  click_block(tab, pier)
  expect look_at(tab, "Old Town Circuit") == by_mill_lane
}

test "a route comes back when its own block reopens" {
  tab = open_tab("/")
  tab.click("Harbor 5K")
  set_nail(tab)
  click_block(tab, pier)
  expect look_at(tab, "Harbor 5K") == Shown {
    to_measure: "121.01 m",
    length: "5,000.00 m",
    turn: "On Cliff Road, 121.01 m from Stadium Way toward Tannery Row.",
  }

  click_block(tab, pier)
  expect look_at(tab, "Harbor 5K") == Shown {
    to_measure: "Nothing",
    length: "5,000.00 m",
    turn: "On The Pier, 121.01 m from Stadium Way toward its end.",
  }
}

// The route by Mill Lane is measured first, and then another while Mill Lane is closed.
fn open_with_two_circuits() -> BrowserTab {
  tab = open_tab("/")
  tab.click("Old Town Circuit")
  set_nail(tab)
  click_block(tab, "D4 E3")
  tab.click("Old Town Circuit")
  set_nail(tab)
  tab
}

test "a route doesn't come back once another of its course has been measured for" {
  tab = open_with_two_circuits()
  second = look_at(tab, "Old Town Circuit")
  expect not second.turn.starts_with("On Mill Lane")
  tab.click("Reopen all")
  expect look_at(tab, "Old Town Circuit") == second
}

// The second route doesn't use Chapel Street, but the owner has chosen to be offered the first.
test "after a reopening, a closure can bring out a finalist with nothing to measure" {
  tab = open_with_two_circuits()
  tab.click("Reopen all")
  click_block(tab, "C3 C4")
  expect look_at(tab, "Old Town Circuit") == by_mill_lane
}

test "an old course keeps a route for each race distance" {
  tab = open_tab("/")
  tab.click("Riverside 5K")
  set_nail(tab)
  set_marks(tab, 4)
  tab.click("10K")
  tab.click("Riverside 5K")
  set_nail(tab)
  for _ in 0..2 {
    tab.click("5K")
    expect look_at(tab, "Riverside 5K") == Shown {
      to_measure: "Nothing",
      length: "5,000.04 m",
      turn: "On Mill Bridge, 254.00 m from Park Avenue toward Abbey Rise.",
    }

    expect (on_card(tab, "Laps"), riding(tab)) == ("3", "None")
    expect tab.count(css(".marks .badge.success")) == 4

    tab.click("10K")
    ten = look_at(tab, "Riverside 5K")
    expect (ten.to_measure, ten.length) == ("Nothing", "10,000.00 m")
    expect ten.turn.starts_with("On North Road, ")
    expect on_card(tab, "Laps") == "4"
    tab.reload()
  }
}

test "a measured finalist keeps its route when another is measured" {
  tab = open_tab("/")
  choose_at(tab, "2.7", "Old Town Circuit")
  set_nail(tab)
  tab.click("Heron Park 5K")
  record_reading(tab, "Drovers Way", "419.27")
  tab.reload()
  tab.click("Old Town Circuit")
  expect figures(tab) == ["Nothing", "2,700.01 m"]
}

test "a route belongs to its distance, in whichever unit that's typed" {
  tab = open_tab("/")
  tab.click("Riverside 5K")
  set_nail(tab)
  set_marks(tab, 4)
  tab.click("10K")
  set_nail(tab)
  tab.type("Unit", "m")
  tab.type("Race distance", "5000")
  expect tab.texts(css("[aria-label='Usual distances'] [aria-pressed=true]")) == ["5K"]
  expect (on_card(tab, "Laps"), figures(tab)) == ("3", ["Nothing", "5,000.04 m"])
  expect riding(tab) == "None"
}
