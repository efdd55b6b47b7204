// Steps that the page tests share.
import test_tabs { BrowserTab, css, role }
import ../wrenmouth/plan { wrenmouth }

pub fn block_target(route: Str) -> Text { css("[data-block='{wrenmouth.ways(route)[0].block}']") }

pub fn click_block(tab: BrowserTab, route: Str) { tab.click(block_target(route)) }

pub fn close_by_name(tab: BrowserTab, name: Str) {
  tab.type("Close a block", name)
  tab.click(role(:option, name))
}

pub fn choose_at(tab: BrowserTab, km: Str, course: Str) {
  tab.type("Race distance", km)
  tab.click(course)
}

pub const nail_button = "I've measured it and set the nail"

// Sets the chosen course's turnaround.
pub fn set_nail(tab: BrowserTab) { tab.click(nail_button) }

pub fn set_mark(tab: BrowserTab, name: Str) { tab.click("I've set it: {name}") }

// Sets the chosen course's first kilometer marks.
pub fn set_marks(tab: BrowserTab, count: Int) {
  for km in 1..=count { set_mark(tab, "Km {km}") }
}

pub fn record_reading(tab: BrowserTab, street: Str, meters: Str) {
  tab.type("Measured length of {street}", meters)
  tab.click("Record")
}

// At 2.7 km, the Heron Park 5K takes Drovers Way. This reading is entered from the keyboard.
pub fn read_drovers_way(tab: BrowserTab) {
  choose_at(tab, "2.7", "Heron Park 5K")
  tab.type("Measured length of Drovers Way", "419.27")
  tab.press("enter")
}

pub fn file_as(tab: BrowserTab, name: Str) {
  tab.type("Name for the new course", name)
  tab.click("Add to files")
}

// Goes to the notebook, removes a note, and comes back to the finalists.
fn remove_by(tab: BrowserTab, button: Str) {
  tab.click("Your files")
  tab.click(button)
  tab.click("Remove")
  tab.click(role(:tab, "Finalists"))
}

pub fn remove_note(tab: BrowserTab, title: Str) { remove_by(tab, "Remove {title}") }

// Nails on one street have the same title, so these go by their place in the list.
pub fn remove_first_note(tab: BrowserTab) { remove_by(tab, css(".notes li:first-child button")) }
pub fn remove_last_note(tab: BrowserTab) { remove_by(tab, css(".notes li:last-child button")) }

// What the chosen course's card says of its turnaround.
pub fn turnaround(tab: BrowserTab) -> List<Text> {
  tab.texts(css(".changes li:last-child :is(b, p)"))
}

// The cells of the finalist that's chosen.
pub fn chosen_row(tab: BrowserTab) -> List<Text> {
  tab.texts(css(".finalists tr:has([aria-current]) > *"))
}

// Each finalist, with what it has to measure.
pub fn ranking(tab: BrowserTab) -> List<Text> {
  figures = tab.texts(css(".finalists .badge"))
  names = tab.texts(css(".finalists .row-link"))
  List.filled_by(names.size, i => "{names[i]}: {figures[i]}")
}

// Opens the chosen course's sheet, reads it and closes it.
pub fn sheet_rows(tab: BrowserTab) -> List<Text> {
  tab.click("Measurement sheet")
  rows = tab.texts(css(".pieces tbody tr")).filter(row => not row.is_empty())
  tab.click("Close")
  rows
}

// The chosen course's marks, as its card lists them.
pub fn mark_items(tab: BrowserTab) -> List<Text> { tab.texts(css(".marks li")) }

pub fn riding(tab: BrowserTab) -> Text { tab.texts(css(".riding-total")).join("") }

// The marks on a sheet that's open.
pub fn sheet_marks(tab: BrowserTab) -> List<Text> {
  tab.texts(css(".sheet-marks tbody tr")).filter(row => not row.is_empty())
}
