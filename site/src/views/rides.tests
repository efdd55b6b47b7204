import json
import test_tabs { BrowserTab, css, open_tab, role }
import ../rules/notebook { Notebook }
import ../wrenmouth/plan { wrenmouth }
import ./steps { headline, nail_button, record_reading, remove_note, set_nail }

with test_tabs

// With three marshals, the Heron Park 5K has to take Drovers Way, which the plan puts at 417.27 m.
fn open_by_drovers_way() -> BrowserTab {
  tab = open_tab("/")
  tab.click("Heron Park 5K")
  tab.type("Marshals limit", "3")
  tab
}

test "a block that's 2 m shorter than the plan moves the turnaround out by 1 m" {
  tab = open_by_drovers_way()
  expect tab.texts(css(".ride > b")) == ["Drovers Way", "about 417.27 m", "West Road", "43.15 m"]
  expect tab.texts(css(".fresh-total")) == ["460.42 m"]
  expect tab.is_visible("Takes Drovers Way, not on file.")
  expect not tab.is_visible(nail_button)

  record_reading(tab, "Drovers Way", "415.27")
  expect tab.texts(css(".ride > b")) == ["West Road", "44.15 m"]

  set_nail(tab)
  tab.reload()
  expect headline(tab) == ["Heron Park 5K Turnaround 80.50 m farther out", "Nothing", "5,000.01 m"]
  expect tab.is_visible("Every piece of this course is measured.")
  expect tab.count(css(".route .estimated, .estimates")) == 0
}

test "a reading that can't be right isn't recorded" {
  tab = open_by_drovers_way()
  (typed, problem) = each(
    ("", "Give the length in meters, to the centimeter."),
    ("415.275", "Give the length in meters, to the centimeter."),
    ("4152.7", "That's over 10% from the plan's length. Check it for a slip."),
  )

  record_reading(tab, "Drovers Way", typed)
  expect tab.texts(css(".ride [role=alert]")) == [problem]
  expect tab.texts(css(".fresh-total")) == ["460.42 m"]
}

test "a reading has to get past a nail that's on its block" {
  tab = open_by_drovers_way()
  nail = BlockPoint { way: wrenmouth.ways("B4 C3")[0], cm: 415_27 }
  tab.store(:local, "notebook", json.encode(Notebook { nails: [nail] }))
  record_reading(tab, "Drovers Way", "415.27")
  expect tab.texts(css(".ride [role=alert]"))
    == ["That doesn't get past a nail that's on this block."]

  record_reading(tab, "Drovers Way", "415.28")
  expect tab.texts(css(".ride > b"))[0] == "West Road"
}

test "a reading that's removed is an estimate again" {
  tab = open_by_drovers_way()
  record_reading(tab, "Drovers Way", "415.27")
  remove_note(tab, "Drovers Way, High Street to Park Avenue")
  expect tab.texts(css(".ride > b")) == ["Drovers Way", "about 417.27 m", "West Road", "43.15 m"]
}

test "a finalist isn't held to its route by a reading that's been removed" {
  tab = open_by_drovers_way()
  record_reading(tab, "Drovers Way", "415.27")
  remove_note(tab, "Drovers Way, High Street to Park Avenue")
  tab.click("Clear limits")
  expect headline(tab) == ["Heron Park 5K Turnaround pulled back 15.40 m", "15.40 m", "5,000.00 m"]
}

test "two tabs add to the same notebook" {
  (first, second) = (open_by_drovers_way(), open_tab("/"))
  first.type("Measured length of Drovers Way", "415.27")
  set_nail(second)
  first.click("Record")
  second.reload()
  expect second.texts(css(".finalists .badge")) == ["Nothing", "44.15 m"]
}
