import test_tabs { BrowserTab, css, open_tab }
import ./steps {
  choose_at, chosen_row, click_block, close_by_name, figures, finalist_rows, headline, on_card,
  ranking, ruled_out,
}

with test_tabs

// The detour is 293.19 + 290.35 m in place of 277.70 + 293.98 m. It adds 11.86 m, so the turnaround
// comes back by half of that. The climb is 10.43 m, and marshals stand at D4, E4, D6 and C4.
test "the Harbor 5K is mended with a measured detour" {
  tab = open_tab("/")
  expect chosen_row(tab) == steps.Row {
    course: "Harbor 5K Turnaround pulled back 5.93 m",
    to_measure: "5.93 m",
    length: "5,000.00 m",
    climb: "11 m",
    sharp_turns: "1",
    marshals: "4",
    riding: "403.41 m",
  }

  expect ruled_out(tab).last() == "Stadium 3K Doesn't pass through the start area."
  expect tab.count(css(".finalists .row-link")) + tab.count(css(".ruled-out li")) == 8
}

test "the chosen course stays chosen when its street reopens" {
  tab = open_tab("/")
  tab.click("Heron Park 5K")
  expect headline(tab) == ["Heron Park 5K Turnaround pulled back 15.40 m", "15.40 m", "5,000.00 m"]
  click_block(tab, "C3 C4")
  expect headline(tab) == ["Heron Park 5K Turnaround stays put", "Nothing", "5,000.01 m"]
}

// With River Walk open, the course needs a fifth marshal at R4.
test "two laps of a 5K make a 10K, and a turnaround makes a little more" {
  tab = open_tab("/")
  tab.click("Reopen all")
  tab.click("Harbor 5K")
  tab.type("Race distance", "10.1")
  expect chosen_row(tab) == steps.Row {
    course: "Harbor 5K 2 laps · Turnaround 25.00 m farther out",
    to_measure: "25.00 m",
    length: "10,100.00 m",
    climb: "22 m",
    sharp_turns: "2",
    marshals: "5",
    riding: "925.02 m",
  }
}

test "the table says why it's empty" {
  tab = open_tab("/")
  tab.type("Start near", "Beacon Hill")
  tab.type("Start radius", "50")
  expect tab.is_visible("No course fits. Try a wider start area, looser limits or fewer closures.")
  expect tab.count(css(".ruled-out li")) == 8
  tab.type("Race distance", "")
  expect tab.is_visible("Give a distance, and your files will be searched.")
  expect tab.count(css(".ruled-out li")) == 0
}

// The circuit is 2,376.26 m, so ten laps leave 243.74 m a lap for an out-and-back.
test "a course that would need over ten laps as it is gets a longer out-and-back" {
  tab = open_tab("/")
  tab.click("Reopen all")
  tab.type("Race distance", "26.2")
  expect not tab.texts(css(".ruled-out b")).has("Old Town Circuit")
  tab.click("Old Town Circuit")
  expect headline(tab) == ["Old Town Circuit 10 laps · New turnaround", "121.87 m", "26,200.00 m"]
}

fn ridings(tab: BrowserTab) -> List<Text> { finalist_rows(tab).map(row => row.riding) }

test "the marks' riding is a column to sort by, and has no say in the usual order" {
  tab = open_tab("/")
  expect ridings(tab) == ["403.41 m", "300.86 m", "285.92 m", "408.45 m", "298.30 m", "254.62 m"]
  usual = ranking(tab)
  tab.click("Both")
  expect (ridings(tab)[0], ranking(tab)) == ("732.41 m", usual)

  tab.click("Kilometers")
  tab.click(css(".finalists th button", text: "Marks' riding"))
  expect ridings(tab) == ["254.62 m", "285.92 m", "298.30 m", "300.86 m", "403.41 m", "408.45 m"]
}

test "the marks' riding is a rough figure while they're provisional" {
  tab = open_tab("/")
  choose_at(tab, "2.7", "Heron Park 5K")
  expect chosen_row(tab).riding == "about 86.09 m"
}

// The start area has just that spot, and North Road is closed to the east of it.
fn open_at_water_tower() -> BrowserTab {
  tab = open_tab("/")
  tab.type("Start near", "The Water Tower")
  tab.type("Start radius", "50")
  close_by_name(tab, "North Road, The Water Tower to Willow Gate")
  tab
}

test "a course whose start has no open street is cut off" {
  tab = open_at_water_tower()
  close_by_name(tab, "North Road, West Road to The Water Tower")
  expect ranking(tab) == []
  expect ruled_out(tab).filter(line => not line.ends_with("Doesn't pass through the start area."))
    == ["Heron Park 5K Cut off by the closures.", "Two Bridges 10K Cut off by the closures."]
}

// The block is 305.63 m, so ten laps of it come to 6,112.60 m.
test "one open block has room for a 5K, but not for a 10K" {
  tab = open_at_water_tower()
  close_by_name(tab, "West Road, North Road to Heron Gate")
  tab.click("Heron Park 5K")
  expect (on_card(tab, "Laps"), figures(tab)) == ("9", ["27.85 m", "5,000.04 m"])
  tab.click("10K")
  expect ruled_out(tab)
    .has("Heron Park 5K No room found to reach the distance in 10 laps or fewer.")
}
