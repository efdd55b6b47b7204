import json
import test_tabs { css, open_blank_tab, open_tab, role }
import ../rules/ground { Mark }
import ../rules/notebook { Notebook, Reading, Underway }
import ../rules/outline { Outline }
import ./steps { remove_first_note, remove_note, set_nail }

with test_tabs

test "the files say which courses the closures spoil, and each is shown on the plan" {
  tab = open_tab("/")
  tab.click("Your files")
  listed = tab.texts(css(".files tbody tr"))
  expect listed.size == 14
  expect listed.has("Riverside 5K Course 2019 5,000.00 m 1 closure")
  expect listed.has("School Lane link Detour 2019 480.90 m Open")
  expect tab.count(css(".on-file")) == 83

  tab.click("Rope Walk link")
  expect tab.count(css(".open-file")) == 1
  expect tab.count(css(".open-file[d^='M1460 1400']")) == 1
}

test "a nail that's removed has to be measured again" {
  tab = open_tab("/")
  set_nail(tab)
  tab.click("Your files")
  tab.click("Remove Nail on The Pier")
  tab.click("Cancel")
  expect tab.texts(css(".notes small")) == ["121.01 m from Stadium Way"]

  remove_note(tab, "Nail on The Pier")
  expect tab.texts(css(".fresh-total")) == ["5.93 m"]
}

test "a nail that was measured from a mistaken one has to be measured again too" {
  tab = open_tab("/")
  set_nail(tab)
  tab.type("Race distance", "4.99")
  expect tab.texts(css(".ride p"))
    == ["From the nail at 121.01 m toward Stadium Way, to the new turnaround."]
  set_nail(tab)

  remove_first_note(tab)
  expect tab.texts(css(".fresh-total")) == ["10.93 m"]
}

// How many blocks pass for measured, given a saved notebook that has a good reading for The Pier.
fn coverage_with(take notes: Notebook) -> Text {
  notes.readings.push(Reading { block: wrenmouth.ways("G6 P1")[0].block, cm: 280_00 })
  tab = open_blank_tab()
  tab.store(:local, "notebook", json.encode(notes))
  tab.visit("/")
  tab.click("Your files")
  tab.texts(css(".coverage b"))[0]
}

test "a saved notebook is used" {
  expect coverage_with(Notebook {}) == "84 of the town's 107 blocks"
}

test "a saved notebook with anything that isn't on the plan is set aside" {
  way = wrenmouth.ways("B4 C3")[0]
  one_way = Underway {
    source: "Old",
    outline: Outline { start: way.from, out: [way] },
    wanted_cm: 1,
    closed: [],
  }

  notes = each(
    Notebook { readings: [Reading { block: way.block, cm: 4172_70 }] },
    Notebook { nails: [Mark { way, cm: 0 }] },
    Notebook { underway: one_way },
    Notebook { also_underway: [one_way] },
  )

  expect coverage_with(notes) == "83 of the town's 107 blocks"
}

test "the page says so when it can't read the notebook, and keeps a copy at the next save" {
  saved = each(`{"readings":[{"block":1,"cm":5}]}`, `{"readings":[{"blo`)
  tab = open_tab("/")
  expect tab.texts(role(:alert)) == []
  tab.store(:local, "notebook", saved)
  tab.reload()
  [warning] = tab.texts(role(:alert)) else panic("there's no warning")
  expect warning.starts_with("Your saved notebook couldn't be read")

  set_nail(tab)
  expect tab.stored(:local, "notebook.unread") == saved
}
