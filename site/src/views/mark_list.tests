import test_tabs { css, open_tab }
import ./steps { choose_at, chosen_row, mark_items, on_card, record_reading, riding, set_nail }

with test_tabs

test "the card lists the kilometer marks, each with its ride" {
  tab = open_tab("/")
  expect riding(tab) == "403.41 m"
  expect mark_items(tab) == [
    "Km 1 · River Walk 129.00 m from Rope Walk toward Esplanade. I've set it",
    "Km 2 · The Quay 35.03 m from Stadium Way toward Foundry Street. I've set it",
    "Km 3 · Harbor Bridge 149.50 m from Esplanade toward The Quay. I've set it",
    "Km 4 · Esplanade 89.88 m from Chapel Street toward Station Road. I've set it",
  ]
}

test "miles can be chosen, or both, and the choice is saved" {
  tab = open_tab("/")
  tab.click("Miles")
  expect riding(tab) == "329.00 m"
  expect mark_items(tab) == [
    "Mile 1 (1,609.35 m) · The Quay 123.50 m from Harbor Bridge toward Foundry Street. I've set it",
    "Mile 2 (3,218.69 m) · Esplanade 69.19 m from Fish Lane toward Cooper Street. I've set it",
    "Mile 3 (4,828.04 m) · High Street 136.31 m from Chapel Street toward Station Road. I've set it",
  ]

  tab.click("Both")
  tab.reload()
  expect tab.texts(css(".marks li b"))
    == ["Km 1", "Mile 1", "Km 2", "Km 3", "Mile 2", "Km 4", "Mile 3"]
  expect riding(tab) == "732.41 m"
}

test "the marks stop short of the race distance, and not of the course's length" {
  tab = open_tab("/")
  choose_at(tab, "3", "Harbor 5K")
  expect chosen_row(tab).length == "3,013.08 m"
  expect tab.texts(css(".marks li b")) == ["Km 1", "Km 2"]

  tab.type("Race distance", "1")
  expect (mark_items(tab), riding(tab)) == ([], "None")
  expect tab.is_visible("This race finishes before its first mark.")
}

test "marks are provisional until a whole block is read" {
  tab = open_tab("/")
  choose_at(tab, "2.7", "Heron Park 5K")
  expect riding(tab) == "about 86.09 m"
  expect mark_items(tab) == [
    "Km 1 · Lake Path 59.54 m from The Boathouse toward Willow Gate. Provisional",
    "Km 2 · Drovers Way 26.55 m from High Street toward Park Avenue. Provisional",
  ]

  expect tab.count(css(".marks button")) == 0
  record_reading(tab, "Drovers Way", "419.27")
  expect riding(tab) == "86.09 m"
  expect mark_items(tab) == [
    "Km 1 · Lake Path 57.54 m from The Boathouse toward Willow Gate. I've set it",
    "Km 2 · Drovers Way 28.55 m from High Street toward Park Avenue. I've set it",
  ]
}

test "marks at the start are set, and those on the turnaround are once its nail is" {
  tab = open_tab("/")
  tab.click("Riverside 5K")
  tab.click("8K")
  expect (on_card(tab, "Laps"), riding(tab)) == ("4", "None")
  expect tab.texts(css(".mark-name")).map(name => name.cut_last(' ').1 else "")
    == ["1", "1", "2", "2", "3", "3", "4"]
  (turn, start) = ("At the turnaround.", "At the start.")
  expect tab.texts(css(".marks li p")) == [turn, start, turn, start, turn, start, turn]
  waits = "Awaits its nail"
  expect tab.texts(css(".marks .badge")) == [waits, "Set", waits, "Set", waits, "Set", waits]

  set_nail(tab)
  expect tab.texts(css(".marks .badge")) == List.filled(7, "Set")
}
