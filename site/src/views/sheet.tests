import test_tabs { css, open_tab, wait }
import ./steps { sheet_rows }

with test_tabs

test "the sheet lists each piece, and marks the estimated ones" {
  tab = open_tab("/")
  tab.click("Measurement sheet")
  rows = tab.texts(css(".pieces tbody tr")).filter(row => not row.is_empty())
  expect rows.size == 18
  expect rows[0] == "1 High Street Station Road Cooper Street 287.46 m 287.46 m Measured"
  expect rows.filter(row => row.ends_with("Needs measuring")) == [
    "8 The Pier Stadium Way new turnaround toward its end 121.01 m 2,156.04 m Needs measuring",
    "9 The Pier new turnaround Stadium Way 121.01 m 2,277.05 m Needs measuring",
  ]

  expect rows[17] == "18 High Street Chapel Street Station Road 308.27 m 5,000.00 m Measured"
  tab.click("Close")
  expect tab.count(css(".pieces")) == 0
}

test "the downloaded sheet adds up to the course's length" {
  tab = open_tab("/")
  tab.click("Measurement sheet")
  tab.click("Download CSV")
  lines = csv.decode<Line>(tab.downloads()[0].body.utf8_lossy(), ',')
  expect lines.sum(line => line.cm) == 5000_00
  expect lines.filter(line => line.needs_measuring).map(line => line.number) == [8, 9]
}

// Foundry Street crosses Tannery Row, so the runners could turn north or south there.
test "the sheet and its download say which way the turnaround lies" {
  tab = open_tab("/")
  tab.type("Race distance", "4")
  tab.click("Riverside 5K")
  expect sheet_rows(tab)[6]
    .starts_with("7 Foundry Street Tannery Row new turnaround toward East Road ")
  tab.click("Measurement sheet")
  tab.click("Download CSV")
  expect tab.downloads()[0]
    .text()
    .contains("7,Foundry Street,Tannery Row,new turnaround toward East Road,")
}

// Between them, these have the longest names, the longest directions and the longest distance.
test "nothing on the sheet is cut short, down to its last line" {
  (kilometers, name, total) = each(
    ("4", "Riverside 5K", "4,000.00 m"),
    ("3.5", "Heron Park 5K", "3,500.00 m"),
    ("100", "Two Bridges 10K", "100,000.00 m"),
  )

  tab = open_tab("/")
  tab.resize(1440, 900)
  tab.type("Race distance", kilometers)
  tab.click(name)
  tab.click("Measurement sheet")
  for down in [0.0, 50_000.0] {
    tab.scroll_by(css(".pieces"), 0.0, down)
    wait(1s)
    expect not tab.overflows_horizontally(css(".pieces, .pieces tbody tr > *"))
  }

  expect tab.texts(css(".pieces tbody tr:has(span)")).last()?.ends_with("{total} Measured") == true

  // This is as wide as Letter paper, less its margins.
  tab.resize(740, 900)
  tab.set_printing(true)
  expect not tab.overflows_horizontally(css(".course-sheet, .pieces"))
}
