// A nail on a measured block counts from either end, wherever the page uses it.
import json
import test_tabs { BrowserTab, css, open_blank_tab, open_tab }
import ../rules/ground { BlockPoint }
import ../rules/notebook { Notebook }
import ../wrenmouth/plan { wrenmouth }
import ./steps {
  Row, choose_at, chosen_row, close_by_name, figures, file_as, headline, on_card, ranking, set_nail,
  sheet_rows,
}

with test_tabs

// Its runners enter Cliff Road from East Road. That block is 323.42 m, and the Two Bridges 10K's
// nail is 213.41 m from its other end.
fn open_beacon_hill(kilometers: Str) -> BrowserTab {
  tab = open_tab("/")
  tab.click("Beacon Hill 8K")
  tab.type("Race distance", kilometers)
  tab
}

test "a turnaround past a nail from the other end is measured from that nail" {
  tab = open_beacon_hill("5")
  expect figures(tab) == ["89.59 m", "5,000.00 m"]
  expect tab.texts(css(".ride p"))
    == ["From the nail at 110.01 m toward Tannery Row, to the new turnaround."]
  expect ranking(tab) == [
    "Harbor 5K: 5.93 m",
    "Heron Park 5K: 15.40 m",
    "Riverside 5K: 24.25 m",
    "Old Town Circuit: 71.73 m",
    "Beacon Hill 8K: 89.59 m",
    "Esplanade 4 Miler: 94.89 m",
  ]

  expect sheet_rows(tab)[9..13] == [
    "10 Cliff Road East Road nail at 110.01 m toward Tannery Row 110.01 m 2,973.82 m Measured",
    "11 Cliff Road nail at 110.01 m new turnaround 89.59 m 3,063.41 m Needs measuring",
    "12 Cliff Road new turnaround nail at 110.01 m 89.59 m 3,153.00 m Needs measuring",
    "13 Cliff Road nail at 110.01 m East Road 110.01 m 3,263.01 m Measured",
  ]
}

test "a turnaround on a nail from the other end needs no measuring, and can be filed" {
  tab = open_beacon_hill("4.82082")
  expect ranking(tab)[0] == "Beacon Hill 8K: Nothing"
  expect chosen_row(tab).length == "4,820.82 m"
  expect tab.count(css(".route .estimated, .estimates")) == 0
  expect sheet_rows(tab).all(row => row.ends_with("Measured"))

  file_as(tab, "Cliff 3 Miler")
  tab.click("Your files")
  expect tab.texts(css(".files tbody tr"))[0] == "Cliff 3 Miler Course 2027 4,820.82 m Open"
}

test "a turnaround short of a nail from the other end is measured back from it" {
  tab = open_beacon_hill("4.8")
  expect tab.is_visible("On Cliff Road, 99.60 m from East Road toward Tannery Row.")
  expect tab.texts(css(".ride > b")) == ["Cliff Road", "10.41 m"]
  expect tab.texts(css(".ride p"))
    == ["From the nail at 110.01 m toward East Road, to the new turnaround."]
  expect sheet_rows(tab).filter(row => row.ends_with("Needs measuring")) == [
    "10 Cliff Road East Road new turnaround toward Tannery Row 99.60 m 2,963.41 m Needs measuring",
    "11 Cliff Road new turnaround East Road 99.60 m 3,063.01 m Needs measuring",
  ]
}

test "the finalists for a half marathon are ranked by their rides from the nearest nails" {
  tab = open_tab("/")
  tab.click("Reopen all")
  tab.click("Half")
  tab.click("Riverside 5K")
  expect on_card(tab, "Laps") == "5"
  expect tab.is_visible("On Towpath, 276.00 m from Kiln Rise toward Mill Bridge.")
  expect tab.texts(css(".ride p"))
    == ["From the nail at 287.57 m toward Kiln Rise, to the new turnaround."]
  expect ranking(tab)[1..4]
    == ["Beacon Hill 8K: 11.13 m", "Riverside 5K: 11.57 m", "Harbor 5K: 17.67 m"]
}

// All that's said of the Beacon Hill 8K, which turns 199.60 m into Cliff Road, given one more nail.
fn all_shown_with(codes: Str, cm: Int) -> List<Text> {
  tab = open_blank_tab(browser: codes)
  notes = Notebook { nails: [BlockPoint { way: wrenmouth.ways(codes)[0], cm }] }
  tab.store(:local, "notebook", json.encode(notes))
  tab.visit("/")
  tab.click("Beacon Hill 8K")
  [tab.screen()] + sheet_rows(tab)
}

// The nail is before the one on file, on it, short of the turnaround, at it, or past it.
// The page is slow to open, so wording.tests draws the other places without it.
test "it makes no difference which end a nail was measured from" {
  cm = each(50_00, 110_01, 150_00, 199_60, 210_00)
  expect all_shown_with("K4 K5", cm) == all_shown_with("K5 K4", 323_42 - cm)
}

// The Pier isn't measured, and the plan puts it at 278.57 m.
test "a nail is good where the plan puts the far end of an unmeasured block" {
  tab = open_tab("/")
  tab.click("Harbor 5K")
  tab.type("Race distance", "5.31512")
  expect tab.texts(css(".ride > b")) == ["The Pier", "151.63 m"]

  set_nail(tab)
  expect tab.is_visible("Every piece of this course is measured.")
  expect sheet_rows(tab)[7]
    == "8 The Pier Stadium Way nail at 278.57 m toward its end 278.57 m 2,313.60 m Measured"

  file_as(tab, "Pier Head")
  tab.click("Your files")
  expect tab.texts(css(".files tbody tr"))[0] == "Pier Head Course 2027 5,315.12 m Open"
}

// The nail is 258.77 m from North Road, on a block of 295.12 m.
test "a turnaround on its old nail stays put, though the runners come from the other side" {
  tab = open_tab("/")
  close_by_name(tab, "North Road, West Road to The Water Tower")
  choose_at(tab, "4.83792", "Heron Park 5K")
  expect tab.is_visible("On West Road, 36.35 m from Heron Gate toward North Road.")
  expect headline(tab) == ["Heron Park 5K Turnaround stays put", "Nothing", "4,837.92 m"]
}

// The closures leave only Station Road, whose block to Esplanade the plan puts at 281.60 m.
test "a turnaround where the plan puts a main road's junction keeps its marshal once it's nailed" {
  tab = open_tab("/")
  for codes in ["A5 B5", "C5 D5", "D5 E5", "B6 C6", "E6 R6", "D4 D5", "B4 B5"] {
    close_by_name(tab, wrenmouth.block_name(wrenmouth.ways(codes)[0].block))
  }

  choose_at(tab, "0.5", "Esplanade 4 Miler")
  set_nail(tab)
  tab.type("Race distance", "0.5632")
  expect tab.is_visible("On Station Road, 281.60 m from Rope Walk toward Esplanade.")
  expect (chosen_row(tab).to_measure, chosen_row(tab).marshals) == ("31.60 m", "2")
  set_nail(tab)
  expect (chosen_row(tab).to_measure, chosen_row(tab).marshals) == ("Nothing", "2")
  expect (on_card(tab, "Marshals"), tab.count(css(".marshal-sign"))) == ("2", 2)
}
