import test_tabs { BrowserTab, css, open_tab }
import ../wrenmouth/races { draw_race }
import ./steps { click_block, set_mark }

with test_tabs

// The pier runs 278.57 m from (2700, 1620) to (2800, 1880). The old nail is 126.94 m along it, and
// the new turnaround 121.01 m.
test "the plan shows the chosen course, and where its turnaround was and is" {
  tab = open_tab("/")
  expect tab.count(css(".route .piece")) == 18
  expect tab.count(css(".route .piece.estimated")) == 2
  expect tab.count(css(".route .old-route")) == 2
  expect tab.count(css(".marshal-sign")) == 4
  expect tab.attribute(css(".start"), "transform") == "translate(1130 1100) rotate(0)"
  expect tab.attribute(css(".turn"), "transform") == "translate(2743 1733) rotate(0)"
  expect tab.attribute(css(".old-turn"), "transform") == "translate(2746 1738) rotate(0)"

  click_block(tab, "R4 R5")
  expect tab.count(css(".route .piece.estimated")) == 0
  expect tab.count(css(".old-turn")) == 0
}

test "choosing another finalist draws that one" {
  tab = open_tab("/")
  tab.click("Heron Park 5K")
  expect tab.attribute(css(".start"), "transform") == "translate(1120 790) rotate(0)"
  tab.type("Race distance", "")
  expect tab.count(css(".route")) == 0
}

// That's 245.95 m into a block of 280.98 m, which runs east from (2420, 1620) to (2700, 1620).
test "the 2 km sign stands in the eastbound lane of The Quay" {
  tab = open_tab("/")
  expect tab.texts(css(".mark-sign[transform^='translate(2665 1632)']")) == ["2"]
}

// Each sign's tags, sorted.
fn signs(tab: BrowserTab) -> List<Text> {
  List
    .filled_by(tab.count(css(".mark-sign")), i => {
      tab.texts(css("{nth_sign(i)} .tag")).join(", ")
    })
    .sorted()
}

fn nth_sign(i: Int) -> Text { ".zoomable-frame :nth-child({i + 1} of .mark-sign)" }

test "the plan tells miles from kilometers, and set marks from the rest" {
  tab = open_tab("/")
  expect signs(tab) == ["1", "2", "3", "4"]
  tab.click("Miles")
  expect signs(tab) == ["1 mi", "2 mi", "3 mi"]

  tab.click("Both")
  for name in ["Km 3", "Mile 1"] { set_mark(tab, name) }
  expect tab.texts(css(".mark-sign .tag:has(circle)")).sorted() == ["1", "2", "3", "4"]
  expect tab.texts(css(".mark-sign .tag:has(rect)")).sorted() == ["1 mi", "2 mi", "3 mi"]
  expect tab.texts(css(".mark-sign .set")).sorted() == ["1 mi", "3"]
}

test "marks that are close together share a sign, on which each is set or not" {
  tab = open_tab("/")
  tab.click("Riverside 5K")
  set_mark(tab, "Km 1")
  expect signs(tab) == ["1, 4", "2, 3"]
  expect tab.texts(css(".mark-sign .set")) == ["1"]
}

test "over 12 km, only every fifth kilometer and mile has a sign" {
  tab = open_tab("/")
  tab.click("Both")
  tab.click("Harbor 5K")
  tab.type("Race distance", "12")
  expect tab.texts(css(".length > b")) == ["12,000.00 m"]
  expect tab.count(css(".mark-sign .tag")) == 11 + 7
  tab.click("Half")
  expect tab.texts(css(".mark-sign .tag")).sorted() == ["10", "10 mi", "15", "20", "5", "5 mi"]
}

// Km 5 is by a marshal in the first. The others have marks on the start and the turnaround.
test "no mark's sign hides a marshal, the start, the turnaround or another sign" {
  set_time_limit(120s)
  (name, kilometers) =
    each(("Harbor 5K", "5.31512"), ("Riverside 5K", "8"), ("Riverside 5K", "100"))
  tab = open_tab("/")
  tab.click(name)
  tab.click("Both")
  tab.type("Race distance", kilometers)
  expect tab.texts(css(".mark-sign .tag")).has("5")
  marshals =
    List.filled_by(tab.count(css(".marshal-sign")), i => ":nth-child({i + 1} of .marshal-sign)")
  var boxes = (marshals + [".start", ".turn"]).map(sign => tab.bounding_box(css(sign)))
  for i in 0..tab.count(css(".mark-sign")) {
    box = tab.bounding_box(css(nth_sign(i)))
    expect not boxes.any(
      other => max(box.x, other.x) <= min(box.x + box.width, other.x + other.width)
        and max(box.y, other.y) <= min(box.y + box.height, other.y + other.height)
    )
    boxes.push(box)
  }
}

test "in any race, there's room for the signs near their marks" (seed: u32) {
  drawn = draw_race(seed)
  for wanted_cm in [drawn.request.wanted_cm, 12_000_00, 6 * drawn.request.wanted_cm] {
    race = drawn.at_distance(wanted_cm)
    for made in race.finalists() {
      for post in mark_signs(race.ground(), made, race.marks(made)) {
        middle = Point { x: F64(post.plot.x), y: F64(post.plot.y) }
        expect post.pins.all(pin => pin.at.distance_to(middle) < 500.0)
      }
    }
  }
}
