import test_tabs { css, open_tab }
import ./steps { click_block }

with test_tabs

expect kilometer_signs(5000_01) == [1, 2, 3, 4]
expect kilometer_signs(21_097_50) == [5, 10, 15, 20]

// The pier runs 278.57 m from (2700, 1620) to (2800, 1880). The old nail is 126.94 m along it, and
// the new turnaround 121.01 m.
test "the plan shows the chosen course, and where its turnaround was and is" {
  tab = open_tab("/")
  expect tab.count(css(".route .piece")) == 18
  expect tab.count(css(".route .piece.estimated")) == 2
  expect tab.count(css(".route .old-route")) == 2
  expect tab.count(css(".marshal-sign")) == 4
  expect tab.attribute(css(".start"), "transform") == "translate(1130 1100) rotate(0)"
  expect tab.attribute(css(".turn"), "transform") == "translate(2743 1733) rotate(0)"
  expect tab.attribute(css(".old-turn"), "transform") == "translate(2746 1738) rotate(0)"

  click_block(tab, "R4 R5")
  expect tab.count(css(".route .piece.estimated")) == 0
  expect tab.count(css(".old-turn")) == 0
}

test "choosing another finalist draws that one" {
  tab = open_tab("/")
  tab.click("Heron Park 5K")
  expect tab.attribute(css(".start"), "transform") == "translate(1120 790) rotate(0)"
  tab.type("Race distance", "")
  expect tab.count(css(".route")) == 0
}

// That's 245.95 m into a block of 280.98 m, which runs east from (2420, 1620) to (2700, 1620).
test "the 2 km sign stands in the eastbound lane of The Quay" {
  tab = open_tab("/")
  expect tab.texts(css(".kilometer[transform^='translate(2665 1632)']")) == ["2"]
}
