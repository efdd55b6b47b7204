// What was saved, by any version of the page or by hand, either opens as it did or is set aside.
import json
import test_tabs { css, open_tab, role }
import ../rules/ground { BlockPoint }
import ../rules/notebook { Notebook, Reading, Underway }
import ../rules/outline { Outline }
import ../wrenmouth/plan { wrenmouth }
import ../views/steps {
  choose_at, figures, on_card, open_with_notebook, open_with_saved, saved_notebook, set_nail,
  turn_place, turnaround,
}

with test_tabs

const first_form_of_race = `{"amount":"2","unit":"miles","center":19,"radius_m":350,"closed":[]}`

test "a race that was saved before there were marks has kilometers, whatever its unit" {
  tab = open_with_saved("race", first_form_of_race)
  expect tab.value("Race distance") == "2"
  expect tab.texts(css("[aria-label=Marks] [aria-pressed=true]")) == ["Kilometers"]
  expect tab.texts(css(".marks li b")) == ["Km 1", "Km 2", "Km 3"]
}

test "a race that was saved before there was a leeway opens with none" {
  tab = open_with_saved("race", first_form_of_race)
  expect (tab.value("Race distance"), tab.value("Leeway")) == ("2", "0")
}

test "a saved race with a leeway that's out of range is set aside" {
  start = `{"amount":"2","unit":"miles","center":19,"radius_m":350,"closed":[],"leeway_m":`
  tab = open_with_saved("race", start + each("-1}", "21}"))
  expect (tab.value("Race distance"), tab.value("Leeway")) == ("5", "0")
}

test "a saved race that isn't on the plan is set aside" {
  tab = open_with_saved(
    "race",
    `{"amount":"8","unit":"miles","center":0,"radius_m":50,"closed":[999]}`,
  )
  expect tab.value("Race distance") == "5"
}

// The page saved this once nails were set for the Riverside 5K at 5K and at 10K, and then for the
// Old Town Circuit at 5K. It has the latest route apart from the others.
const three_routes = [
  `{"readings":[],"nails":[{"way":{"block":57,"from":52,"to":58},"cm":25400},{"way":{"block":17,`,
  `"from":50,"to":16},"cm":2625},{"way":{"block":50,"from":19,"to":23},"cm":35698}],"courses":[],`,
  `"underway":{"source":"Old Town Circuit","outline":{"start":19,"out":[{"block":2,"from":19,`,
  `"to":13},{"block":42,"from":13,"to":14},{"block":25,"from":14,"to":20},{"block":26,"from":20,`,
  `"to":25},{"block":46,"from":25,"to":24},{"block":3,"from":24,"to":19}],`,
  `"turn":{"way":{"block":50,"from":19,"to":23},"cm":35698},"back":[],"laps":2},`,
  `"wanted_cm":500000,"closed":[86,41,56],"passed_nails":[]},`,
  `"also_underway":[{"source":"Riverside 5K","outline":{"start":24,"out":[{"block":4,"from":24,`,
  `"to":53},{"block":85,"from":53,"to":52},{"block":84,"from":52,"to":51},{"block":83,"from":51,`,
  `"to":50}],"turn":{"way":{"block":17,"from":50,"to":16},"cm":2625},"back":[{"block":83,`,
  `"from":50,"to":51},{"block":84,"from":51,"to":52},{"block":85,"from":52,"to":53},{"block":4,`,
  `"from":53,"to":24}],"laps":4},"wanted_cm":1000000,"closed":[86,41,56],"passed_nails":[]},`,
  `{"source":"Riverside 5K","outline":{"start":24,"out":[{"block":4,"from":24,"to":53},`,
  `{"block":85,"from":53,"to":52}],"turn":{"way":{"block":57,"from":52,"to":58},"cm":25400},`,
  `"back":[{"block":85,"from":52,"to":53},{"block":4,"from":53,"to":24}],"laps":3},`,
  `"wanted_cm":500000,"closed":[86,41,56],"passed_nails":[]}]}`,
].join("")

// Routes had no "passed_nails" before there was a leeway.
test "a notebook that was saved with three routes underway still has them" {
  before_leeway = three_routes.replace(`,"passed_nails":[]`, "")
  tab = open_with_saved("notebook", if each(false, true) { before_leeway } else { three_routes })
  tab.click("Riverside 5K")
  expect (on_card(tab, "Laps"), figures(tab)) == ("3", ["Nothing", "5,000.04 m"])
  expect turn_place(tab) == "On Mill Bridge, 254.00 m from Park Avenue toward Abbey Rise."

  // Only a route that's underway keeps to its detour once all is reopened.
  tab.click("Reopen all")
  tab.click("Old Town Circuit")
  expect (on_card(tab, "Laps"), figures(tab)) == ("2", ["Nothing", "5,000.02 m"])
  expect turnaround(tab)
    == ["New turnaround", "On Mill Lane, 356.98 m from High Street toward Park Avenue."]
  expect tab.is_visible("New streets")
}

test "a notebook is still saved in that form, so an older page can read it" {
  saved = each(three_routes, marked_route)
  expect json.encode(json.decode<Notebook>(saved)) == saved
}

test "saving an old notebook again loses none of its routes" {
  tab = open_with_saved("notebook", three_routes)
  tab.click("Harbor 5K")
  set_nail(tab)
  expect saved_notebook(tab).underway.map(begun => (begun.source, begun.wanted_cm)) == [
    ("Harbor 5K", 5000_00),
    ("Old Town Circuit", 5000_00),
    ("Riverside 5K", 10_000_00),
    ("Riverside 5K", 5000_00),
  ]
}

// The Riverside 5K's nail was set at 8.02 km. Then, at 8K with a leeway of 5 m, its km 1 was set on
// the exact spot.
const marked_route = [
  `{"readings":[],"nails":[{"way":{"block":83,"from":51,"to":50},"cm":10168},{"way":{"block":83,`,
  `"from":51,"to":50},"cm":9918}],"courses":[],"underway":{"source":"Riverside 5K",`,
  `"outline":{"start":24,"out":[{"block":4,"from":24,"to":53},{"block":85,"from":53,"to":52},`,
  `{"block":84,"from":52,"to":51}],"turn":{"way":{"block":83,"from":51,"to":50},"cm":9918},`,
  `"back":[{"block":84,"from":51,"to":52},{"block":85,"from":52,"to":53},{"block":4,"from":53,`,
  `"to":24}],"laps":4},"wanted_cm":800000,"closed":[86,41,56],"passed_nails":[{"way":{"block":83,`,
  `"from":51,"to":50},"cm":9918}]},"also_underway":[{"source":"Riverside 5K",`,
  `"outline":{"start":24,"out":[{"block":4,"from":24,"to":53},{"block":85,"from":53,"to":52},`,
  `{"block":84,"from":52,"to":51}],"turn":{"way":{"block":83,"from":51,"to":50},"cm":10168},`,
  `"back":[{"block":84,"from":51,"to":52},{"block":85,"from":52,"to":53},{"block":4,"from":53,`,
  `"to":24}],"laps":4},"wanted_cm":802000,"closed":[86,41,56],"passed_nails":[]}]}`,
].join("")

test "a saved route still runs past the mark that was set for it" {
  tab = open_with_saved("notebook", marked_route)
  tab.type("Leeway", "5")
  choose_at(tab, "8", "Riverside 5K")
  expect figures(tab) == ["Nothing", "8,020.00 m"]
}

// How many blocks pass for measured, given a saved notebook that has a good reading for The Pier.
fn coverage_with(take notes: Notebook) -> Text {
  notes.readings.push(Reading { block: wrenmouth.ways("G6 P1")[0].block, cm: 280_00 })
  tab = open_with_notebook(notes)
  tab.click("Your files")
  tab.texts(css(".coverage b"))[0]
}

test "a saved notebook is used" {
  expect coverage_with(Notebook {}) == "84 of the town's 107 blocks"
}

test "a saved notebook with anything that isn't on the plan is set aside" {
  way = wrenmouth.ways("B4 C3")[0]
  one_way = Underway {
    source: "Old",
    outline: Outline { start: way.from, out: [way] },
    wanted_cm: 1,
    closed: [],
  }

  round_trip = Underway { ..one_way, outline: Outline.circuit(wrenmouth, "B4 C3 C4 B4") }
  notes = each(
    Notebook { readings: [Reading { block: way.block, cm: 4172_70 }] },
    Notebook { nails: [BlockPoint { way, cm: 0 }] },
    Notebook { underway: [one_way] },
    Notebook { underway: [round_trip, one_way] },
  )

  expect coverage_with(notes) == "83 of the town's 107 blocks"
}

test "the page says so when it can't read the notebook, and keeps a copy at the next save" {
  saved = each(`{"readings":[{"block":1,"cm":5}]}`, `{"readings":[{"blo`)
  tab = open_tab("/")
  expect tab.texts(role(:alert)) == []
  tab.store(:local, "notebook", saved)
  tab.reload()
  [warning] = tab.texts(role(:alert)) else panic("there's no warning")
  expect warning.starts_with("Your saved notebook couldn't be read")

  set_nail(tab)
  expect tab.stored(:local, "notebook.unread") == saved
}
