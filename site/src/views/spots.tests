// Where two blocks of one street meet with no cross street, the spot has a name of its own.
import test_tabs { css, open_tab }
import ../wrenmouth/plan { wrenmouth }
import ./steps { choose_at, set_nail, sheet_rows }
import ./wording { end_name }

with test_tabs

test "a turnaround on North Road is found from a spot that's named on the plan" {
  tab = open_tab("/")
  choose_at(tab, "4.1", "Heron Park 5K")
  expect tab.is_visible("On North Road, 99.00 m from The Water Tower toward West Road.")
  expect tab.texts(css(".ride p"))
    == ["From The Water Tower toward West Road, to the new turnaround."]
  expect tab.texts(css(".spot[transform^='translate(500 130)']")) == ["The Water Tower"]
  rows = sheet_rows(tab)
  expect rows[4] == "5 North Road Willow Gate The Water Tower 331.48 m 1,282.13 m Measured"
  expect rows[9] == "10 Lake Path Willow Gate The Boathouse 263.10 m 2,269.74 m Measured"

  tab.click("Measurement sheet")
  tab.click("Download CSV")
  download = tab.downloads()[0].text()
  expect download.contains("6,North Road,The Water Tower,new turnaround toward West Road,")
  for text in tab.texts(css(".course")) + rows + [download] { expect not text.contains(" end") }

  tab.click("Close")
  set_nail(tab)
  tab.click("Your files")
  expect tab.texts(css(".notes small")) == ["99.00 m from The Water Tower"]
}

test "every place is called by a name that's on the plan, unless its street stops there" {
  labels = open_tab("/").texts(css(".names text"))
  for id, exits in wrenmouth.exits {
    for way in exits {
      (street, name) = (wrenmouth.street(way), end_name(way, id))
      if exits.size == 1 {
        expect (name, wrenmouth.junction_name(id)) == ("its end", "the end of {street}")
      } else {
        expect labels.count(label => label == name) == 1 and name != street
        expect wrenmouth.junction_name(id).split_text(" & ").list().all(part => labels.has(part))
      }
    }
  }
}

test "a start and a closure at such a spot are called by its name" {
  tab = open_tab("/")
  tab.click("Heron Park 5K")
  tab.click("Move start area")
  tab.click(css("[data-junction='{wrenmouth.junction("L2")}']"))
  tab.type("Start radius", "50")
  expect tab.texts(css("option[value='{tab.value("Start near")}']")) == ["The Boathouse"]
  expect tab.texts(css(".changes li"))[0] == "Start and finish move At The Boathouse."

  tab.type("Close a block", "obelisk")
  expect tab.texts(css(".closures [role=option]")).filter(name => name.contains("Obelisk"))
    == ["The Crescent, Quarry Road to The Obelisk", "The Crescent, The Obelisk to Cliff Road"]
}
