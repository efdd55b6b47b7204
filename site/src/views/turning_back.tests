// The runners go straight back the way they came only at the start, or at the named turnaround.
import test_tabs { BrowserTab, css, open_tab }
import ../rules/ground { BlockPoint }
import ../rules/notebook { Notebook, Underway }
import ../rules/offer { OldCourse }
import ../rules/outline { Outline }
import ../wrenmouth/plan { wrenmouth }
import ./steps {
  choose_at, chosen_row, close_by_name, file_as, headline, open_with_notebook, sheet_pieces,
  turn_place, turnaround,
}

with test_tabs

// Each street and place where the chosen course's sheet goes back to where it's just come from.
fn turns_on_sheet(tab: BrowserTab) -> List<Text> {
  tab.click("Measurement sheet")
  lines = sheet_pieces(tab)
  tab.click("Close")
  var turns = List<Text>()
  for i in 1..lines.size {
    (before, after) = (lines[i - 1], lines[i])
    if before.street == after.street and before.from == after.to {
      turns.push("{after.street}, {after.from}")
    }
  }

  turns
}

test "a detour that takes a filed loop up a street and back has its turnaround named" {
  tab = open_tab("/")
  choose_at(tab, "2.84", "Heron Park 5K")
  file_as(tab, "Lake loop")
  close_by_name(tab, "Lake Path, The Boathouse to Willow Gate")
  expect headline(tab) == ["Lake loop New turnaround", "11.46 m", "2,840.00 m"]
  expect turnaround(tab)
    == ["New turnaround", "On Lake Path, 214.94 m from Lodge Gate toward Willow Gate."]
  expect turns_on_sheet(tab) == ["Lake Path, new turnaround"]
  expect tab.count(css("g.turn")) == 1
}

test "a filed loop doesn't get a second turnaround beside the one that's named" {
  tab = open_tab("/")
  choose_at(tab, "4.6", "Beacon Hill 8K")
  file_as(tab, "Hill loop")
  close_by_name(tab, "The Crescent, Kiln Rise to Quarry Road")
  expect chosen_row(tab).course == "Hill loop New turnaround"
  [turn] = turns_on_sheet(tab) else panic("it should turn back just once")
  expect turn_place(tab).starts_with("On {turn.cut(',').0}, ")
}

// These are the two courses above as they used to be offered, and so may have been saved.
const lake = Outline {
  start: wrenmouth.junction("D3"),
  out: wrenmouth.ways("D3 D2 L4 L3"),
  back: wrenmouth.ways("L3 L4 L5 L6 B3 B4 C4 D4 D3"),
}

const hill =
  Outline.with_turn(wrenmouth, "D4 E3 E4", 319_76, "E3 R3 T3 H6 F4 G4 K4 G4 F4 T4 R4 E4 D4")

test "a saved course or route that doubles back still opens, and turns only where it says" {
  (shape, km, wanted_cm) = each((lake, "2.84", 2840_00), (hill, "4.6", 4600_00))
  var notes = Notebook {
    nails: [BlockPoint { way: wrenmouth.ways("E3 E4")[0], cm: 319_76 }],
    courses: [OldCourse { name: "Saved", year: 2026, outline: shape }],
  }

  if each(false, true) {
    notes.put_underway(Underway { source: "Saved", outline: shape, wanted_cm, closed: [] })
  }

  tab = open_with_notebook(notes)
  choose_at(tab, km, "Saved")
  [turn] = turns_on_sheet(tab) else panic("it should turn back just once")
  expect turn_place(tab).starts_with("On {turn.cut(',').0}, ")
}
