// A course that the measurer has filed is its own finalist whenever it suits the race.
import test_tabs { BrowserTab, css, open_tab }
import ./steps {
  choose_at, chosen_row, click_block, figures, file_as, headline, remove_last_note, riding,
  ruled_out, set_mark, set_marks, set_nail, turn_place,
}

with test_tabs

fn marks_set(tab: BrowserTab) -> Int { tab.count(css(".marks .badge.success")) }

test "work on another race leaves a filed course's turnaround and marks alone" {
  tab = open_tab("/")
  tab.type("Leeway", "20")
  choose_at(tab, "9.5", "Riverside 5K")
  set_marks(tab, 9)
  file_as(tab, "Club race")
  tab.click("5K")
  tab.click("Riverside 5K")
  set_mark(tab, "Km 1")
  tab.type("Race distance", "9.5")
  for _ in 0..2 {
    tab.click("Club race")
    expect headline(tab) == ["Club race 4 laps · Turnaround stays put", "Nothing", "9,590.16 m"]
    expect turn_place(tab).starts_with("On Towpath, 41.36 m from Town Bridge ")
    expect (marks_set(tab), riding(tab)) == (9, "None")
    tab.reload()
  }
}

const three_laps: List<Text> = ["Town 6K 3 laps · Turnaround stays put", "Nothing", "6,000.03 m"]

const two_laps: List<Text> = [
  "Town 6K 2 laps · Turnaround 500.00 m farther out",
  "Nothing",
  "6,000.02 m",
]

// The nail at 3 km gives the search a variation of two laps with nothing to measure.
fn open_with_town_6k() -> BrowserTab {
  tab = open_tab("/")
  choose_at(tab, "3", "Old Town Circuit")
  set_nail(tab)
  tab.type("Race distance", "6")
  set_nail(tab)
  set_marks(tab, 5)
  file_as(tab, "Town 6K")
  tab
}

test "a filed course beats its other variations, while it's within the limits" {
  tab = open_with_town_6k()
  expect headline(tab) == three_laps
  expect (marks_set(tab), riding(tab)) == (5, "None")
  expect not tab.is_visible("Add to files")
  tab.click("Measurement sheet")
  expect tab.texts(css(".course-sheet h2")) == ["Measurement sheet: 6,000.03 m"]
  tab.click("Close")

  tab.type("Sharp turns limit", "2")
  expect headline(tab) == two_laps
  tab.click("Clear limits")
  expect headline(tab) == three_laps
}

// The Harbor 5K gets a nail on its exact spot after it's been filed with its old one.
fn open_with_club_5k(marks: Int) -> BrowserTab {
  tab = open_tab("/")
  tab.type("Leeway", "6")
  tab.click("Harbor 5K")
  set_marks(tab, marks)
  file_as(tab, "Club 5K")
  tab.type("Leeway", "0")
  tab.click("Harbor 5K")
  set_nail(tab)
  tab.type("Leeway", "6")
  tab
}

fn lengths(tab: BrowserTab) -> List<Text> {
  ["Harbor 5K", "Club 5K"].map(course => {
    tab.click(course)
    chosen_row(tab).length
  })
}

test "a filed course beats a nearer nail, while it's within the leeway" {
  tab = open_with_club_5k(4)
  expect lengths(tab) == ["5,000.00 m", "5,011.86 m"]
  expect (marks_set(tab), riding(tab)) == (4, "None")
  tab.type("Leeway", "5")
  expect lengths(tab) == ["5,000.00 m", "5,000.00 m"]
}

test "marking a filed course changes neither it nor the course that it was made from" {
  tab = open_with_club_5k(0)
  tab.click("Club 5K")
  set_marks(tab, 4)
  expect lengths(tab) == ["5,000.00 m", "5,011.86 m"]
  expect marks_set(tab) == 4
}

test "a different route that's begun for a filed course stays, until a block reopens" {
  tab = open_with_town_6k()
  tab.type("Sharp turns limit", "2")
  set_mark(tab, "Km 2")
  tab.click("Clear limits")
  expect headline(tab) == two_laps
  click_block(tab, "R1 T1")
  expect headline(tab) == three_laps
}

// At 8K, the Riverside 5K's km 1 is on its exact spot, 2.50 m short of the nail for 8.02 km.
test "a mark that's set where a filed course's nail was doesn't draw the turnaround there" {
  tab = open_tab("/")
  for km in ["8.02", "8"] {
    choose_at(tab, km, "Riverside 5K")
    set_nail(tab)
  }

  file_as(tab, "River 8K")
  remove_last_note(tab)
  tab.type("Leeway", "5")
  tab.click("River 8K")
  expect figures(tab) == ["Nothing", "8,020.00 m"]
  set_marks(tab, 2)
  expect figures(tab) == ["Nothing", "8,020.00 m"]
}

test "a filed loop is offered while it's at most 1% over, and ruled out a centimeter later" {
  tab = open_tab("/")
  choose_at(tab, "2.84", "Heron Park 5K")
  file_as(tab, "Lake loop")
  tab.type("Race distance", "2.82078")
  expect headline(tab) == ["Lake loop No turnaround", "Nothing", "2,848.98 m"]
  tab.type("Race distance", "2.82077")
  expect ruled_out(tab).has("Lake loop Still 2,848.98 m with no turnaround left to pull back.")
}

test "a filed course's start moves into the start area, and comes back with it" {
  tab = open_tab("/")
  set_nail(tab)
  file_as(tab, "Club 5K")
  for (landmark, start) in [
    ("The Harbor", "Start and finish move At Esplanade & Fish Lane."),
    ("Market Square", "Start and finish as before At High Street & Station Road."),
  ] {
    tab.type("Start near", landmark)
    expect headline(tab) == ["Club 5K Turnaround stays put", "Nothing", "5,000.00 m"]
    expect tab.texts(css(".changes li:first-child")) == [start]
  }
}
