import test_tabs { css, open_tab }

with test_tabs

expect margin_text(1) == "1 cm over"
expect margin_text(1_00) == "1.00 m over"

test "the card says what changes, and what to measure" {
  tab = open_tab("/")
  expect tab.texts(css(".length > *")) == ["5,000.00 m", "Exactly the distance"]
  expect tab.texts(css(".estimates")) == ["An estimate, until 2 of its 18 pieces are measured"]
  expect tab.texts(css(".course dd")) == ["1", "11 m", "1", "4"]
  expect tab.texts(css(".changes li")) == [
    "Start and finish as before At High Street & Station Road.",
    "Avoids closed River Walk Takes Cooper Street and Rope Walk, already measured.",
    "Turnaround pulled back 5.93 m On The Pier, 121.01 m from Stadium Way toward its end.",
  ]

  expect tab.texts(css(".ride b")) == ["The Pier", "5.93 m"]
  expect tab.texts(css(".ride p"))
    == ["From the nail at 126.94 m toward Stadium Way, to the new turnaround."]
}

test "a start that has had to move is pointed out" {
  tab = open_tab("/")
  tab.click("Harbor 5K")
  tab.type("Start near", "The Harbor")
  expect tab.texts(css(".changes li"))[0] == "Start and finish move At Esplanade & Fish Lane."
}
