// Steps that the page tests share.
import test_tabs { BrowserTab, css }
import ../wrenmouth/plan { wrenmouth }

pub fn block_target(route: Str) -> Text { css("[data-block='{wrenmouth.ways(route)[0].block}']") }

pub fn click_block(tab: BrowserTab, route: Str) { tab.click(block_target(route)) }

// The cells of the finalist that's chosen.
pub fn chosen_row(tab: BrowserTab) -> List<Text> {
  tab.texts(css(".finalists tr:has([aria-current]) > *"))
}

// Opens the chosen course's sheet, reads it and closes it.
pub fn sheet_rows(tab: BrowserTab) -> List<Text> {
  tab.click("Measurement sheet")
  rows = tab.texts(css(".pieces tbody tr")).filter(row => not row.is_empty())
  tab.click("Close")
  rows
}
