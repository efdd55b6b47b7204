// Turning at a nail that's already there.
import json
import test_tabs { BrowserTab, css, open_tab }
import ../rules/ground { BlockPoint }
import ../rules/notebook { Notebook }
import ../wrenmouth/plan { wrenmouth }
import ./steps {
  choose_at, chosen_row, figures, file_as, finalist_rows, headline, mark_items, ranking,
  record_reading, riding, set_mark, set_marks, set_nail, sheet_rows, turn_place, turnaround,
}

with test_tabs

fn open_with(leeway_m: Int, course: Str = "Harbor 5K") -> BrowserTab {
  tab = open_tab("/")
  tab.click(course)
  tab.type("Leeway", "{leeway_m}")
  tab
}

test "the leeway begins at 0, and one that reaches no nail changes nothing" {
  tab = open_tab("/")
  expect tab.value("Leeway") == "0"
  expect (tab.attribute("Leeway", "min"), tab.attribute("Leeway", "max")) == ("0", "20")
  before = finalist_rows(tab)
  tab.type("Leeway", "5")
  expect finalist_rows(tab) == before
  expect ranking(tab)[0] == "Harbor 5K: 5.93 m"
  expect tab.count(css(".leeway")) == 0
}

test "at 6 m the Harbor 5K turns at its old nail, also after a reload" {
  tab = open_tab("/")
  before = finalist_rows(tab)
  tab.type("Leeway", "6")
  if each(false, true) { tab.reload() }
  expect (tab.value("Leeway"), tab.value("Race distance")) == ("6", "5")
  expect headline(tab) == ["Harbor 5K Turnaround stays put", "Nothing", "5,011.86 m"]
  expect (finalist_rows(tab).size, finalist_rows(tab)[1..]) == (6, before[1..])
  expect tab.texts(css(".length > *")) == ["5,011.86 m", "11.86 m over"]
  expect turnaround(tab) == [
    "Turnaround stays put",
    "On The Pier, 126.94 m from Stadium Way toward its end.",
    "The nail is 5.93 m from the exact spot.",
  ]

  expect tab.count(css(".route .estimated, .estimates, .ride")) == 0
  pieces = sheet_rows(tab)
  expect pieces.size == 18 and pieces.all(row => row.ends_with(" Measured"))
  tab.click("Measurement sheet")
  expect tab.texts(css(".course-sheet h2")) == ["Measurement sheet: 5,011.86 m"]
}

test "a course that turns at a nail is filed as it's run" {
  tab = open_with(6)
  file_as(tab, "Club 5K")
  expect headline(tab) == ["Club 5K Turnaround stays put", "Nothing", "5,011.86 m"]
  expect not tab.is_visible("Add to files")

  tab.type("Leeway", "0")
  expect headline(tab) == ["Club 5K Turnaround pulled back 5.93 m", "5.93 m", "5,000.00 m"]
  tab.click("Your files")
  expect tab.texts(css(".files tbody tr"))[0].ends_with(" 5,011.86 m Open")
}

test "the marks are those of the course as it's run, and move back with the leeway" {
  tab = open_with(6)
  expect riding(tab) == "427.13 m"
  expect mark_items(tab) == [
    "Km 1 · River Walk 129.00 m from Rope Walk toward Esplanade. I've set it",
    "Km 2 · The Quay 35.03 m from Stadium Way toward Foundry Street. I've set it",
    "Km 3 · Harbor Bridge 161.36 m from Esplanade toward The Quay. I've set it",
    "Km 4 · Esplanade 101.74 m from Chapel Street toward Station Road. I've set it",
  ]

  set_mark(tab, "Km 3")
  expect figures(tab) == ["Nothing", "5,011.86 m"]
  tab.type("Leeway", "0")
  expect figures(tab) == ["5.93 m", "5,000.00 m"]
  expect mark_items(tab)[2].starts_with("Km 3 · Harbor Bridge 11.86 m from the nail")
}

test "the Heron Park 5K needs a leeway of 16 m" {
  tab = open_with(15, course: "Heron Park 5K")
  expect figures(tab) == ["15.40 m", "5,000.00 m"]
  tab.type("Leeway", "16")
  expect (figures(tab), riding(tab)) == (["Nothing", "5,030.80 m"], "331.66 m")
}

test "a nail at exactly the leeway counts" {
  tab = open_with(5)
  tab.click("Reopen all")
  tab.type("Race distance", "4.99")
  expect figures(tab) == ["Nothing", "5,000.00 m"]
  expect tab.is_visible("The nail is 5.00 m from the exact spot.")
  tab.type("Race distance", "4.98998")
  expect figures(tab) == ["5.01 m", "4,989.98 m"]
}

test "each lap turns at the nail, and the race distance decides which marks there are" {
  tab = open_with(6)
  tab.click("10K")
  expect headline(tab) == ["Harbor 5K 2 laps · Turnaround stays put", "Nothing", "10,023.72 m"]
  expect mark_items(tab).size == 9
  expect mark_items(tab)[4].starts_with("Km 5 · High Street · lap 1 11.86 m from Station Road ")
}

test "of two nails, the course turns at the one that's nearer its exact spot" {
  tab = open_with(0)
  set_nail(tab)
  tab.type("Leeway", "20")
  on_new_nail = "On The Pier, 121.01 m from Stadium Way toward its end."
  expect (figures(tab), turn_place(tab)) == (["Nothing", "5,000.00 m"], on_new_nail)
  tab.type("Race distance", "4.99")
  expect turn_place(tab) == "{on_new_nail} The nail is 5.00 m from the exact spot."
}

// The old nail is 4.07 m before the exact spot.
test "a nail that would leave the course short isn't used" {
  tab = open_with(20)
  tab.type("Race distance", "5.02")
  expect figures(tab) == ["4.07 m", "5,020.00 m"]
}

// The exact spot is 20.41 m into Willow Gate by the plan, and the reading pulls it back a meter.
test "the nail's distance is an estimate while a reading may move the exact spot" {
  tab = open_with(5, course: "Heron Park 5K")
  nail = BlockPoint { way: wrenmouth.ways("L3 C1")[0], cm: 24_00 }
  tab.store(:local, "notebook", json.encode(Notebook { nails: [nail] }))
  tab.reload()
  choose_at(tab, "2.7", "Heron Park 5K")
  expect figures(tab) == ["417.27 m", "2,707.19 m"]
  expect tab.texts(css(".leeway")) == ["The nail is about 3.59 m from the exact spot."]

  record_reading(tab, "Drovers Way", "419.27")
  expect figures(tab) == ["Nothing", "2,709.19 m"]
  expect tab.texts(css(".leeway")) == ["The nail is 4.59 m from the exact spot."]
}

// At 8K, the Riverside 5K's km 1 is on its exact spot, 2.50 m short of the nail.
test "a mark that's set short of the turnaround leaves it there, also once it's filed" {
  tab = open_with(5, course: "Riverside 5K")
  tab.type("Race distance", "8.02")
  set_nail(tab)
  tab.click("8K")
  as_run: List<Text> = ["Nothing", "8,020.00 m"]
  expect figures(tab) == as_run
  set_marks(tab, 7)
  tab.reload()
  tab.click("Riverside 5K")
  expect (figures(tab), riding(tab)) == (as_run, "None")

  file_as(tab, "River 8K")
  expect chosen_row(tab).course == "River 8K 4 laps · Turnaround stays put"
  expect (figures(tab), riding(tab)) == (as_run, "None")
  tab.type("Leeway", "2")
  expect figures(tab) == ["Nothing", "8,000.00 m"]
}

test "after a reopening, a leeway can bring out a finalist with nothing to measure" {
  tab = open_with(0)
  tab.type("Race distance", "4.99")
  set_nail(tab)
  tab.click("Reopen all")
  for (leeway, length) in [("4", "4,990.00 m"), ("5", "5,000.00 m"), ("0", "4,990.00 m")] {
    tab.type("Leeway", leeway)
    expect figures(tab) == ["Nothing", length]
  }
}
