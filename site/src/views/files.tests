import test_tabs { css, open_tab }
import ./steps { remove_first_note, remove_note, set_nail }

with test_tabs

test "the files say which courses the closures spoil, and each is shown on the plan" {
  tab = open_tab("/")
  tab.click("Your files")
  listed = tab.texts(css(".files tbody tr"))
  expect listed.size == 14
  expect listed.has("Riverside 5K Course 2019 5,000.00 m 1 closure")
  expect listed.has("School Lane link Detour 2019 480.90 m Open")
  expect tab.count(css(".on-file")) == 83

  tab.click("Rope Walk link")
  expect tab.count(css(".open-file")) == 1
  expect tab.count(css(".open-file[d^='M1460 1400']")) == 1
}

test "a nail that's removed has to be measured again" {
  tab = open_tab("/")
  set_nail(tab)
  tab.click("Your files")
  tab.click("Remove Nail on The Pier")
  tab.click("Cancel")
  expect tab.texts(css(".notes small")) == ["121.01 m from Stadium Way"]

  remove_note(tab, "Nail on The Pier")
  expect tab.texts(css(".fresh-total")) == ["5.93 m"]
}

test "a nail that was measured from a mistaken one has to be measured again too" {
  tab = open_tab("/")
  set_nail(tab)
  tab.type("Race distance", "4.99")
  expect tab.texts(css(".ride p"))
    == ["From the nail at 121.01 m toward Stadium Way, to the new turnaround."]
  set_nail(tab)

  remove_first_note(tab)
  expect tab.texts(css(".fresh-total")) == ["10.93 m"]
}
