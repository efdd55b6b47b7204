// A reading that's taken for one course makes no other worse.
import test_tabs { open_tab }
import ./steps { chosen_row, figures, on_card, ranking, read_drovers_way }

with test_tabs

test "a reading doesn't rule out a course that never touched its block" {
  tab = open_tab("/")
  read_drovers_way(tab)
  expect ranking(tab)
    == ["Heron Park 5K: 19.41 m", "Riverside 5K: 93.89 m", "Old Town Circuit: 146.48 m"]
  tab.click("Old Town Circuit")
  expect figures(tab) == ["146.48 m", "2,700.01 m"]

  tab.type("Race distance", "3")
  expect ranking(tab).has("Old Town Circuit: 15.04 m")
}

test "a reading adds nothing to a course's measuring, and may take some off" {
  tab = open_tab("/")
  tab.click("Old Town Circuit")
  expect (on_card(tab, "Laps"), chosen_row(tab).to_measure) == ("2", "71.73 m")

  read_drovers_way(tab)
  tab.click("5K")
  expect ranking(tab).has("Heron Park 5K: 15.40 m")
  tab.click("Old Town Circuit")
  expect (on_card(tab, "Laps"), chosen_row(tab).to_measure) == ("1", "22.31 m")
}
