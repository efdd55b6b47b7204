// The whole of a turnaround's block can be read, if it isn't measured.
import test_tabs { BrowserTab, css, open_tab, role }
import ./steps {
  Row, chosen_row, click_block, figures, file_as, headline, record_reading, remove_note,
  saved_notebook, set_nail,
}

with test_tabs

// It turns 278.57 m along The Pier, just where the plan puts its end.
fn open_at_pier_head() -> BrowserTab {
  tab = open_tab("/")
  tab.click("Harbor 5K")
  tab.type("Race distance", "5.31512")
  expect figures(tab) == ["151.63 m", "5,315.12 m"]
  tab
}

test "a slip in the reading of a turnaround's block is refused" {
  tab = open_at_pier_head()
  record_reading(tab, "The Pier", "250.00")
  expect tab.texts(css(".ride [role=alert]"))
    == ["That's over 10% from the plan's length. Check it for a slip."]
  expect chosen_row(tab).to_measure == "151.63 m"
}

test "a block that's too short for the turnaround sends it elsewhere, until that's removed" {
  tab = open_at_pier_head()
  record_reading(tab, "The Pier", "275.00")
  tab.reload()
  tab.click("Harbor 5K")
  expect figures(tab) == ["75.81 m", "5,315.12 m"]
  expect tab.is_visible("On Cliff Road, 278.57 m from Stadium Way toward Tannery Row.")
  expect tab.texts(css(".ride p"))
    == ["From Tannery Row toward Stadium Way, to the new turnaround."]
  expect tab.count(css(".ride input")) == 0

  remove_note(tab, "The Pier, Stadium Way to its end")
  expect tab.texts(css(".ride > b")) == ["The Pier", "151.63 m"]
  expect tab.count(css(".ride input")) == 1
}

test "a block that's long enough lets the turnaround be measured from its far end" {
  tab = open_at_pier_head()
  record_reading(tab, "The Pier", "280.00")
  expect tab.is_visible("On The Pier, 278.57 m from Stadium Way toward its end.")
  expect figures(tab) == ["1.43 m", "5,315.12 m"]
  expect tab.texts(css(".ride p")) == ["From its end toward Stadium Way, to the new turnaround."]
}

test "the reading is marked as optional, and the nail can be set without it" {
  tab = open_at_pier_head()
  expect tab.texts(css(".optional > small"))
    == ["Optional: record the whole block, which the plan puts at 278.57 m."]
  expect tab.texts(css(".fresh-total")) == ["151.63 m"]
  set_nail(tab)
  expect chosen_row(tab).to_measure == "Nothing" and tab.count(css(".optional")) == 0
}

test "the reading puts the route underway" {
  tab = open_at_pier_head()
  record_reading(tab, "The Pier", "275.00")
  expect saved_notebook(tab).underway.map(begun => (begun.source, begun.wanted_cm))
    == [("Harbor 5K", 5315_12)]

  click_block(tab, "G6 P1")
  expect tab.is_visible("On Cliff Road, 278.57 m from Stadium Way toward Tannery Row.")
}

test "a filed course whose turnaround proves to be past the end of its block is mended" {
  tab = open_at_pier_head()
  set_nail(tab)
  file_as(tab, "Pier Head")
  remove_note(tab, "Nail on The Pier")

  record_reading(tab, "The Pier", "275.00")
  expect headline(tab) == ["Pier Head Turnaround relocated", "75.81 m", "5,315.12 m"]
  tab.click("Your files")
  expect tab.texts(css(".files .warning")) == ["about 5,315.12 m"]
}
