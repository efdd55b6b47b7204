import test_tabs { BrowserTab, css, open_tab, role, wait }
import ./steps { click_block, close_by_name, ranking }

with test_tabs

test "a distance in miles is rounded up to the centimeter" {
  tab = open_tab("/")
  tab.click("Mile")
  expect tab.texts(css(".wanted")) == ["Never less than 1,609.35 m"]
  tab.type("Race distance", "2.5")
  tab.type("Unit", "km")
  expect tab.texts(css(".wanted")) == ["Never less than 2,500.00 m"]
}

test "a distance that can't be used is explained" {
  tab = open_tab("/")
  tab.type("Race distance", each("", "five", "5,000", "0.09", "100.001"))
  expect tab.is_visible("Give a distance from 100 m to 100 km, such as 7.5.")
  expect tab.count(css(".wanted")) == 0
}

test "a click closes a block, and another reopens it" {
  tab = open_tab("/")
  click_block(tab, "R4 T4")
  expect tab.count(css(".closure")) == 4
  expect tab.has_text(css(".multi-select"), "Town Bridge")
  click_block(tab, "R4 T4")
  expect tab.count(css(".closure")) == 3
}

test "a block can be closed by its name" {
  tab = open_tab("/")
  tab.type("Close a block", "pier")
  tab.click(role(:option, "The Pier, Stadium Way to its end"))
  expect tab.count(css(".closure path[d^='M2700 1620'][d$='2800 1880']")) == 1
}

test "Escape goes back to marking closures, and Reopen all has one notice with an undo" {
  tab = open_tab("/")
  tab.click("Move start area")
  expect tab.texts(css(".tools small")) == ["Click a junction to center the start area there."]
  tab.press("escape")
  expect tab.texts(css(".tools small")) == ["Click a block to close it, and again to reopen it."]

  tab.click("Reopen all")
  expect tab.count(css(".toast")) == 1 and tab.is_visible("Reopened 3 blocks")
  tab.click(css(".toast button", text: "Undo"))
  expect tab.count(css(".closure")) == 3
}

test "undoing Reopen all keeps what's been closed since" {
  tab = open_tab("/")
  tab.click("Reopen all")
  expect tab.count(css(".closure")) == 0
  click_block(tab, "R4 T4")
  click_block(tab, "R4 R5")
  tab.click("Undo")
  expect tab.count(css(".closure")) == 4
}

test "a Backspace too many names the block that it reopens, and can be undone" {
  tab = open_tab("/")
  first_screen = ranking(tab)
  tab.type("Close a block", "Hi")
  for _ in 0..3 { tab.press("backspace") }
  expect tab.is_visible("Reopened North Bridge, North Road to Quarry Road")
  expect tab.count(css(".closure")) == 2
  tab.click("Undo")
  for _ in 0..2 {
    expect (tab.count(css(".closure")), ranking(tab)) == (3, first_screen)
    tab.reload()
  }
}

type Removal = backspace | cross | arrow_and_delete

const first_closures: List<Text> = [
  "River Walk, High Street to Rope Walk",
  "Chapel Street, Park Avenue to High Street",
  "North Bridge, North Road to Quarry Road",
]

fn remove_last(tab: BrowserTab, name: Str, how: Removal) {
  match how {
    :backspace => tab.press_in("Close a block", "backspace")
    :cross => tab.click("Remove: {name}")
    :arrow_and_delete => {
      tab.press_in("Close a block", "left")
      tab.press("delete")
    }
  }
}

fn closed_of(tab: BrowserTab, names: [Text]) -> List<Text> {
  names.filter(name => tab.count("Remove: {name}") == 1)
}

test "however a block is reopened from the field, it has its own notice and its own undo" {
  tab = open_tab("/")
  how = each(Removal.all)
  for at in [2, 1] { remove_last(tab, first_closures[at], how) }
  pier = "The Pier, Stadium Way to its end"
  close_by_name(tab, pier)
  expect tab.count("Undo") == 2

  names = first_closures + [pier]
  first = each(1, 2)
  notice = ":nth-child({first} of .toast)"  // The newest is on top.
  expect tab.has_text(css(notice), "Reopened {names[first]}")
  tab.click(css("{notice} button", text: "Undo"))
  expect closed_of(tab, names) == [names[0], names[first], pier]
  tab.click("Undo")
  tab.reload()
  expect closed_of(tab, names) == names
}

test "on a small screen, the list of streets doesn't hide the notices" {
  tab = open_tab("/")
  tab.resize(each(360, 390, 1100), 800)
  tab.type("Close a block", "Hi")
  for _ in 0..4 { tab.press("backspace") }
  wait(1s)
  list = tab.bounding_box(css(".floating-panel"))
  notice = tab.bounding_box(css(":nth-child(1 of .toast)"))
  expect list.height > 100.0 and list.y + list.height <= notice.y
}

test "the start area moves to a landmark or a junction, and is there after a reload" {
  tab = open_tab("/")
  tab.type("Start near", "Beacon Hill")
  expect tab.attribute(css(".start-area"), "cx") == "2490"
  tab.click("Move start area")
  tab.click(css("[data-junction='{wrenmouth.junction("B5")}']"))
  tab.type("Start radius", "600")
  tab.reload()
  expect tab.count(css(".start-area[cx='550'][cy='1410'][r='600']")) == 1
  expect tab.texts(css("option[value='{tab.value("Start near")}']"))
    == ["Rope Walk & Orchard Street"]
}

test "the start area can be centered on any junction without a mouse" {
  tab = open_tab("/")
  tab.type("Start radius", "50")
  for id, junction in wrenmouth.junctions {
    landmark = Landmark.all.first_where(place => place.code == junction.code)
    tab.type("Start near", landmark?.label else wrenmouth.junction_name(id))
    expect tab.count(
      css(".start-area[cx='{junction.at.x.to_fixed(0)}'][cy='{junction.at.y.to_fixed(0)}']")
    ) == 1
  }
}

test "of the blocks that can be closed, only The Pier's has an end" {
  names = every_block.map(option => option.label)
  expect names.size == 107
  expect names.filter(name => name.contains("its end")) == ["The Pier, Stadium Way to its end"]
}

test "the shortest and the longest races are taken" {
  (typed, wanted) = each(("0.1", "100.00 m"), ("100", "100,000.00 m"))
  tab = open_tab("/")
  tab.type("Race distance", typed)
  expect tab.texts(css(".wanted")) == ["Never less than {wanted}"]
  expect tab.count(css(".finalists .row-link")) > 0
}
