import test_tabs { css, open_tab }
import ./steps { sheet_rows }

with test_tabs

test "the sheet lists each piece, and marks the estimated ones" {
  tab = open_tab("/")
  tab.click("Measurement sheet")
  rows = tab.texts(css(".pieces tbody tr")).filter(row => not row.is_empty())
  expect rows.size == 18
  expect rows[0] == "1 High Street Station Road Cooper Street 287.46 m 287.46 m Measured"
  expect rows.filter(row => row.ends_with("Needs measuring")) == [
    "8 The Pier Stadium Way new turnaround toward its end 121.01 m 2,156.04 m Needs measuring",
    "9 The Pier new turnaround Stadium Way 121.01 m 2,277.05 m Needs measuring",
  ]

  expect rows[17] == "18 High Street Chapel Street Station Road 308.27 m 5,000.00 m Measured"
  tab.click("Close")
  expect tab.count(css(".pieces")) == 0
}

test "the downloaded sheet adds up to the course's length" {
  tab = open_tab("/")
  tab.click("Measurement sheet")
  tab.click("Download CSV")
  lines = csv.decode<Line>(tab.downloads()[0].body.utf8_lossy(), ',')
  expect lines.sum(line => line.cm) == 5000_00
  expect lines.filter(line => line.needs_measuring).map(line => line.number) == [8, 9]
}

// Foundry Street crosses Tannery Row, so the runners could turn north or south there.
test "the sheet and its download say which way the turnaround lies" {
  tab = open_tab("/")
  tab.type("Race distance", "4")
  tab.click("Riverside 5K")
  expect sheet_rows(tab)[6]
    .starts_with("7 Foundry Street Tannery Row new turnaround toward East Road ")
  tab.click("Measurement sheet")
  tab.click("Download CSV")
  expect tab.downloads()[0]
    .text()
    .contains("7,Foundry Street,Tannery Row,new turnaround toward East Road,")
}
