// Steps that the page tests share.
import json
import test_tabs { BrowserTab, css, open_blank_tab, role }
import ../rules/notebook { Notebook }
import ../rules/sheet_lines { Line }
import ../wrenmouth/plan { wrenmouth }
import ./checker { shown_cm }

// A first visit, with this text already in the browser's storage.
pub fn open_with_saved(key: Str, text: Str) -> BrowserTab {
  tab = open_blank_tab()
  tab.store(:local, key, text)
  tab.visit("/")
  tab
}

pub fn open_with_notebook(notes: Notebook) -> BrowserTab {
  open_with_saved("notebook", json.encode(notes))
}

pub fn saved_notebook(tab: BrowserTab) -> Notebook {
  json.decode<Notebook>(tab.stored(:local, "notebook") else panic("nothing was saved"))
}

pub fn block_target(codes: Str) -> Text { css("[data-block='{wrenmouth.ways(codes)[0].block}']") }

pub fn click_block(tab: BrowserTab, codes: Str) { tab.click(block_target(codes)) }

pub fn close_by_name(tab: BrowserTab, name: Str) {
  tab.type("Close a block", name)
  tab.click(role(:option, name))
}

pub fn choose_at(tab: BrowserTab, km: Str, course: Str) {
  tab.type("Race distance", km)
  tab.click(course)
}

pub const nail_button = "I've measured it and set the nail"

// Sets the chosen course's turnaround.
pub fn set_nail(tab: BrowserTab) { tab.click(nail_button) }

pub fn set_mark(tab: BrowserTab, name: Str) { tab.click("I've set it: {name}") }

// Sets the chosen course's first kilometer marks.
pub fn set_marks(tab: BrowserTab, count: Int) {
  for km in 1..=count { set_mark(tab, "Km {km}") }
}

pub fn record_reading(tab: BrowserTab, street: Str, meters: Str) {
  tab.type("Measured length of {street}", meters)
  tab.click("Record")
}

// At 2.7 km, the Heron Park 5K takes Drovers Way. This reading is entered from the keyboard.
pub fn read_drovers_way(tab: BrowserTab) {
  choose_at(tab, "2.7", "Heron Park 5K")
  tab.type("Measured length of Drovers Way", "419.27")
  tab.press("enter")
}

pub fn file_as(tab: BrowserTab, name: Str) {
  tab.type("Name for the new course", name)
  tab.click("Add to files")
}

// Goes to the notebook, removes a note, and comes back to the finalists.
fn remove_by(tab: BrowserTab, button: Str) {
  tab.click("Your files")
  tab.click(button)
  tab.click("Remove")
  tab.click(role(:tab, "Finalists"))
}

pub fn remove_note(tab: BrowserTab, title: Str) { remove_by(tab, "Remove {title}") }

// Nails on one street have the same title, so these go by their place in the list.
pub fn remove_first_note(tab: BrowserTab) { remove_by(tab, css(".notes li:first-child button")) }
pub fn remove_last_note(tab: BrowserTab) { remove_by(tab, css(".notes li:last-child button")) }

// What the chosen course's card says of its turnaround.
pub fn turnaround(tab: BrowserTab) -> List<Text> {
  tab.texts(css(".changes li:last-child :is(b, p)"))
}

// Where its start and finish are.
pub fn start_place(tab: BrowserTab) -> Text {
  tab.texts(css(".changes li:first-child p")).join(" ")
}

// Where it turns, and how far that is from the exact spot if it's not on it.
pub fn turn_place(tab: BrowserTab) -> Text { tab.texts(css(".changes li:last-child p")).join(" ") }

// One of the card's figures, such as its "Laps".
pub fn on_card(tab: BrowserTab, label: Str) -> Text {
  at = tab.texts(css(".course dt")).find(label) else panic("the card has no {label}")
  tab.texts(css(".course dd"))[at]
}

// A row of the finalists' table. `course` has the old course's name, and the summary below it.
pub data Row {
  course: Text,
  to_measure: Text,
  length: Text,
  climb: Text,
  sharp_turns: Text,
  marshals: Text,
  riding: Text,
}

fn row_of(cells: [Text]) -> Row {
  [course, to_measure, length, climb, sharp_turns, marshals, riding] =
    cells else panic("that isn't one finalist's row")
  Row { course, to_measure, length, climb, sharp_turns, marshals, riding }
}

pub fn finalist_rows(tab: BrowserTab) -> List<Row> {
  tab.texts(css(".finalists tr:has(.row-link) > *")).chunks(7).map(row_of)
}

pub fn chosen_row(tab: BrowserTab) -> Row {
  row_of(tab.texts(css(".finalists tr:has([aria-current]) > *")))
}

// The chosen course's fresh measuring and its length.
pub fn figures(tab: BrowserTab) -> List<Text> {
  row = chosen_row(tab)
  [row.to_measure, row.length]
}

// The same, after its name and its summary.
pub fn headline(tab: BrowserTab) -> List<Text> { [chosen_row(tab).course] + figures(tab) }

// Each finalist, with what it has to measure.
pub fn ranking(tab: BrowserTab) -> List<Text> {
  amounts = tab.texts(css(".finalists .badge"))
  names = tab.texts(css(".finalists .row-link"))
  List.filled_by(names.size, i => "{names[i]}: {amounts[i]}")
}

// Each old course that isn't a finalist, with the reason.
pub fn ruled_out(tab: BrowserTab) -> List<Text> { tab.texts(css(".ruled-out li")) }

// Opens the chosen course's sheet, reads it and closes it.
pub fn sheet_rows(tab: BrowserTab) -> List<Text> {
  tab.click("Measurement sheet")
  rows = tab.texts(css(".pieces tbody tr")).filter(row => not row.is_empty())
  tab.click("Close")
  rows
}

fn line_of(cells: [Text]) -> Line {
  [number, street, from, to, length, so_far, status] =
    cells else panic("that isn't one piece's row")
  expect status is "Measured" | "Needs measuring"
  Line {
    number: number.to_int() else panic("{number} isn't a number"),
    street,
    from,
    to,
    cm: shown_cm(length),
    total_cm: shown_cm(so_far),
    needs_measuring: status == "Needs measuring",
  }
}

// The pieces on a sheet that's open.
pub fn sheet_pieces(tab: BrowserTab) -> List<Line> {
  tab.texts(css(".pieces tbody tr:has(span) > *")).chunks(7).map(line_of)
}

// The chosen course's marks, as its card lists them.
pub fn mark_items(tab: BrowserTab) -> List<Text> { tab.texts(css(".marks li")) }

pub fn riding(tab: BrowserTab) -> Text { tab.texts(css(".riding-total")).join("") }

// The marks on a sheet that's open.
pub fn sheet_marks(tab: BrowserTab) -> List<Text> {
  tab.texts(css(".sheet-marks tbody tr")).filter(row => not row.is_empty())
}
