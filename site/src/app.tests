import test_tabs { BrowserTab, css, open_blank_tab, open_tab, role, wait }
import ./views/steps {
  Row, block_target, chosen_row, click_block, file_as, headline, ranking, set_mark, set_nail,
}

with test_tabs

test "the plan shows the town's streets and landmarks" {
  tab = open_tab("/")
  expect tab.count(css(".street")) == 107
  expect tab.texts(css(".street-name")).has("High Street")
  expect tab.texts(css(".landmark")).has("Beacon Hill")
}

test "README.md's example runs as it's shown" {
  tab = open_tab("/")
  expect tab.value("Race distance") == "5" and tab.count(css(".closure")) == 3
  expect tab.texts(css("option[value='{tab.value("Start near")}']")) == ["Market Square"]
  expect (ranking(tab).size, ranking(tab)[0]) == (6, "Harbor 5K: 5.93 m")

  tab.type("Close a block", "pier")
  tab.click(role(:option, "The Pier, Stadium Way to its end"))
  tab.click("Harbor 5K")
  expect tab.texts(css(".length > b")) == ["5,000.00 m"]
  expect tab.texts(css(".ride > :is(b, p)"))
    == ["Cliff Road", "121.01 m", "From Stadium Way toward Tannery Row, to the new turnaround."]

  set_nail(tab)
  expect tab.is_visible("Every piece of this course is measured.")
  set_mark(tab, "Km 1")
  expect tab.attribute("Name for the new course", "placeholder") == "Name it to keep it"
  file_as(tab, "Cliff 5K")
  expect headline(tab) == ["Cliff 5K Turnaround stays put", "Nothing", "5,000.00 m"]
  tab.click("Your files")
  expect tab.texts(css(".files tbody tr"))[0] == "Cliff 5K Course 2027 5,000.00 m Open"
}

test "the page fits a phone, a tablet and a small laptop" {
  tab = open_tab("/")

  // The longest race has the widest figures.
  if each(false, true) {
    tab.type("Race distance", "100")
    tab.click("Both")
  }

  for width in [360, 700, 920, 1061, 1260, 1280] {
    tab.resize(width, 800)
    expect not tab.overflows_horizontally(css("html"))
    expect not tab.overflows_horizontally(css(".finalists"))
  }
}

fn is_under_zoom_buttons(tab: BrowserTab, target: Text) -> Bool {
  (buttons, box) = (tab.bounding_box(css(".zoomable-buttons")), tab.bounding_box(target))
  max(buttons.x, box.x) < min(buttons.x + buttons.width, box.x + box.width)
    and max(buttons.y, box.y) < min(buttons.y + buttons.height, box.y + box.height)
}

test "on a phone, the top of Beacon Hill is clear of the zoom buttons" {
  tab = open_tab("/")
  tab.resize(390, 844)
  names = ["The Obelisk", "The Weighbridge"].map(name => css(".spot text", text: name))
  streets = ["T1 F1", "F1 H2", "H2 H3", "H3 H4"].map(block_target)
  expect (names + streets).filter(target => is_under_zoom_buttons(tab, target)) == []
}

// Zooming can bring a street to any part of the frame.
test "the zoom buttons cover none of the plan or its tools, on any screen" {
  tab = open_blank_tab()
  if each(false, true) { tab.add_touch_screen() }
  tab.visit("/")
  for width in [320, 390, 480, 600, 768, 1061, 1280, 1920] {
    tab.resize(width, 844)
    parts =
      [".zoomable-frame", ".tools .segmented", ".tools small", ".legend"].map(part => css(part))
    expect parts.filter(target => is_under_zoom_buttons(tab, target)) == []

    (buttons, card) = (tab.bounding_box(css(".zoomable-buttons")), tab.bounding_box(css(".plan")))
    expect card.y <= buttons.y and buttons.x + buttons.width <= card.x + card.width
  }
}

test "closing a block of the course on the plan mends that course" {
  tab = open_tab("/")
  tab.click("Measurement sheet")
  expect tab.texts(css(".pieces tr")).any(row => row.contains("Harbor Bridge Esplanade The Quay"))
  tab.click("Close")

  click_block(tab, "R6 T6")
  expect chosen_row(tab).course.starts_with("Harbor 5K")
  expect tab.texts(css(".finalists .row-link"))[0] != "Harbor 5K"
  tab.click("Measurement sheet")
  expect not tab.texts(css(".pieces tr"))
    .any(row => row.contains("Harbor Bridge Esplanade The Quay"))
}

test "dragging the zoomed plan doesn't close the block under the pointer" {
  tab = open_tab("/")
  tab.resize(1440, 900)
  tab.click("Zoom in")
  wait(1s)
  street = block_target("E4 R4")
  box = tab.bounding_box(street)
  tab.point_at(street, box.width / 2.0, box.height / 2.0)
  tab.pointer_down()
  tab.point_at(street, box.width / 2.0 + 40.0, box.height / 2.0)
  tab.pointer_up()
  expect tab.bounding_box(street).x > box.x
  expect tab.count(css(".closure")) == 3

  wait(1s)
  tab.click(street)
  expect tab.count(css(".closure")) == 4
}

test "nothing that's clicked or typed at random breaks the page" {
  set_time_limit(120s)
  open_tab("/").run_random_steps(80)
}
