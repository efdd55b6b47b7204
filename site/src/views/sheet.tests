import test_tabs { css, open_tab, wait }
import ./steps { Row, choose_at, set_mark, set_nail, sheet_marks, sheet_rows }

with test_tabs

test "the sheet lists each piece, and marks the estimated ones" {
  tab = open_tab("/")
  tab.click("Measurement sheet")
  rows = tab.texts(css(".pieces tbody tr")).filter(row => not row.is_empty())
  expect rows.size == 18
  expect rows[0] == "1 High Street Station Road Cooper Street 287.46 m 287.46 m Measured"
  expect rows.filter(row => row.ends_with("Needs measuring")) == [
    "8 The Pier Stadium Way new turnaround toward its end 121.01 m 2,156.04 m Needs measuring",
    "9 The Pier new turnaround Stadium Way 121.01 m 2,277.05 m Needs measuring",
  ]

  expect rows[17] == "18 High Street Chapel Street Station Road 308.27 m 5,000.00 m Measured"
  tab.click("Close")
  expect tab.count(css(".pieces")) == 0
}

test "the sheet has the plan, the stretches to measure and the marks" {
  tab = open_tab("/")
  set_mark(tab, "Km 3")
  tab.click("Measurement sheet")
  expect tab.count(css(".course-sheet .route .piece")) == 18
  expect tab.count(css(".course-sheet .route .piece.estimated")) == 2
  expect tab.texts(css(".course-sheet .mark-sign")) == ["1", "2", "3", "4"]
  expect tab.texts(css(".course-sheet h3"))
    == ["Fresh measuring: 5.93 m", "Marks' riding: 253.91 m", "Pieces"]
  expect tab.texts(css(".stretches li"))
    == ["The Pier, 5.93 m. From the nail at 126.94 m toward Stadium Way, to the new turnaround."]
  expect sheet_marks(tab) == [
    "Km 1 1,000.00 m River Walk 129.00 m from Rope Walk toward Esplanade. Not set",
    "Km 2 2,000.00 m The Quay 35.03 m from Stadium Way toward Foundry Street. Not set",
    "Km 3 3,000.00 m Harbor Bridge At the nail (173.77 m from The Quay). Set",
    "Km 4 4,000.00 m Esplanade 89.88 m from Chapel Street toward Station Road. Not set",
  ]
}

test "the sheet's heading calls the length an estimate until the turnaround's nail is set" {
  tab = open_tab("/")
  tab.click("Measurement sheet")
  expect tab.texts(css(".course-sheet h2")) == ["Measurement sheet: 5,000.00 m is an estimate"]
  tab.click("Close")
  set_nail(tab)
  tab.click("Measurement sheet")
  expect tab.texts(css(".course-sheet h2")) == ["Measurement sheet: 5,000.00 m"]
  expect tab.texts(css(".stretches")) == ["Fresh measuring: None"]
}

test "the sheet says what a reading will move" {
  tab = open_tab("/")
  choose_at(tab, "2.7", "Heron Park 5K")
  tab.click("Measurement sheet")
  [block, turn] = tab.texts(css(".stretches li")) else panic("there are two stretches")
  expect block == "Drovers Way, about 417.27 m. The whole block, from High Street to Park Avenue."
  expect turn.ends_with(
    "turnaround. Leave this until last, since each block's reading will move it."
  )
  expect tab.texts(css(".course-sheet h3"))[1] == "Marks' riding: about 86.09 m"
  expect sheet_marks(tab).map(row => row.cut_last(' ').1 else "") == ["Provisional", "Provisional"]
  expect tab.count(css(".course-sheet .tag.provisional")) == 2
}

test "the downloaded sheet adds up to the course's length" {
  tab = open_tab("/")
  tab.click("Measurement sheet")
  tab.click("Download CSV")
  lines = csv.decode<Line>(tab.downloads()[0].body.utf8_lossy(), ',')
  expect lines.sum(line => line.cm) == 5000_00
  expect lines.filter(line => line.needs_measuring).map(line => line.number) == [8, 9]
}

// Foundry Street crosses Tannery Row, so the runners could turn north or south there.
test "the sheet and its download say which way the turnaround lies" {
  tab = open_tab("/")
  choose_at(tab, "4", "Riverside 5K")
  expect sheet_rows(tab)[6]
    .starts_with("7 Foundry Street Tannery Row new turnaround toward East Road ")
  tab.click("Measurement sheet")
  tab.click("Download CSV")
  expect tab.downloads()[0]
    .text()
    .contains("7,Foundry Street,Tannery Row,new turnaround toward East Road,")
}

// Between them, these have the longest names, the longest directions and the longest distance.
test "nothing on the sheet is cut short, down to its last line" {
  set_time_limit(120s)
  (kilometers, name, total, last_mark) = each(
    ("4", "Riverside 5K", "4,000.00 m", "Mile 2 "),
    ("3.5", "Heron Park 5K", "3,500.00 m", "Mile 2 "),
    ("100", "Two Bridges 10K", "100,000.00 m", "Mile 62 "),
  )

  tab = open_tab("/")
  tab.resize(1440, 900)
  choose_at(tab, kilometers, name)
  tab.click("Both")
  tab.click("Measurement sheet")
  for list in [".sheet-marks", ".pieces"] {
    for down in [0.0, 50_000.0] {
      tab.scroll_by(css(list), 0.0, down)
      wait(1s)
      expect not tab.overflows_horizontally(css(".pages, {list}, {list} tbody tr > *"))
    }
  }

  expect sheet_marks(tab).last()?.starts_with(last_mark) == true
  expect tab.texts(css(".pieces tbody tr:has(span)")).last()?.ends_with("{total} Measured") == true

  // This is as wide as Letter paper, less its margins.
  tab.resize(740, 900)
  tab.set_printing(true)
  expect not tab.overflows_horizontally(css(".course-sheet, .sheet-marks, .pieces"))
}
