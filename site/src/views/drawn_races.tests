// Drawn races are given to the page as a measurer would give them, and what it shows is read back.
import json
import random
import test_tabs { BrowserTab, css, open_blank_tab }
import ../rules/distance { exact }
import ../rules/ground { BlockPoint }
import ../rules/notebook { Reading, Underway }
import ../rules/offer { Offer }
import ../rules/sheet_lines { Line }
import ../rules/town { BlockId, JunctionId }
import ../wrenmouth/plan { Landmark, wrenmouth }
import ../wrenmouth/races { TypedDistance, draw_race, draw_race_with_leeway, typed_distance }
import ../wrenmouth/sessions { Session, next_ride }
import ./checker { check_sheet, marks_by_sheet, shown_cm }
import ./steps {
  chosen_row, close_by_name, finalist_rows, mark_items, on_card, riding, set_nail, sheet_marks,
  sheet_pieces, start_place,
}
import ./wording { end_name }

with test_tabs

// This goes by name, since a test clicks the middle of a shape's box, which may miss a curved
// block.
fn close(tab: BrowserTab, block: BlockId) { close_by_name(tab, wrenmouth.block_name(block)) }

// Closing a block is slow, so all but the last were closed on an earlier visit.
fn open_race(race: Session, typed: TypedDistance) -> BrowserTab {
  (blocks, area) = (race.closed.keys(), race.request.area)
  earlier = max(blocks.size - 1, 0)
  closed = json.encode(blocks[..earlier].list())
  tab = open_blank_tab()
  tab.store(:local, "notebook", json.encode(race.notes))
  tab.store(
    :local,
    "race",
    `{"amount":"","unit":"miles","center":0,"radius_m":50,"closed":` + closed + "}",
  )
  tab.visit("/")
  for block in blocks[earlier..] { close(tab, block) }
  landmark = Landmark.all.first_where(place => wrenmouth.junction(place.code) == area.center)
    else panic("a drawn race starts near a landmark")
  tab.type("Start near", landmark.label)
  tab.type("Start radius", "{area.radius_m}")
  tab.type("Unit", typed.unit.label)
  tab.type("Race distance", typed.amount)
  tab.click("Both")
  if race.leeway_cm > 0 { tab.type("Leeway", "{race.leeway_cm / 100}") }
  tab
}

fn number(text: Str) -> Int { text.to_int() else panic("{text} isn't a number") }

fn to_measure_cm(text: Str) -> Int {
  if text is "Nothing" | "None" { 0 } else { shown_cm(text) }
}

// The table has what `judge` makes of this race, in its order.
fn check_table(tab: BrowserTab, race: Session) {
  verdicts = race.verdicts()
  expect tab.texts(css(".ruled-out b")) == verdicts.rejects.map(reject => reject.name)
  expect tab.texts(css(".finalists .row-link")) == verdicts.finalists.map(made => made.source.name)
  rows = finalist_rows(tab)
  for i, made in verdicts.finalists {
    row = rows[i]
    expect (to_measure_cm(row.to_measure), shown_cm(row.length)) == (made.fresh_cm, made.course.cm)
    expect (row.climb, row.sharp_turns, row.marshals)
      == ("{made.climb_cm.ceil_div(100)} m", "{made.sharp_turns.size}", "{made.marshals.size}")
  }
}

// No name in Wrenmouth has a comma, so the file can be compared as plain text.
fn as_csv_row(line: Line) -> Text {
  "{line.number},{line.street},{line.from},{line.to},{line.cm},{line.total_cm},{line.needs_measuring}"
}

fn start_on_card(tab: BrowserTab) -> JunctionId {
  said = start_place(tab)
  [start] = List
      .filled_by(wrenmouth.junctions.size, id => id)
      .filter(id => said == "At {wrenmouth.junction_name(id)}.")
    else panic("{said} isn't one place")
  start
}

fn turn_on_card(tab: BrowserTab) -> BlockPoint? {
  said = try tab.texts(css(".changes li:last-child p")).first()
  (street, some(rest)) = said.cut_text(", ") else panic("{said} has no distance")
  (length, some(ends)) = rest.cut_text(" from ") else panic("{said} has no direction")
  [way] = wrenmouth.exits.flat_map(ways => ways).filter(exit => {
    street == "On {wrenmouth.street(exit)}"
      and ends == "{end_name(exit, exit.from)} toward {end_name(exit, exit.to)}."
  }) else panic("{said} isn't one place")

  BlockPoint { way, cm: shown_cm(length) }
}

// A figure that comes from the plan can always be put right, and one that's measured isn't asked
// for.
fn check_reading_fields(tab: BrowserTab, race: Session) {
  [name] = tab.texts(css(".course h2")) else panic("no course is chosen")
  made = race.finalist(name) else panic("{name} isn't a finalist")
  measured = race.ground().survey.block_cm
  blocks =
    made.course.pieces.filter(piece => piece.needs_measuring).map(piece => piece.span.way.block)
  streets = Set.of(blocks)
    .into_list()
    .filter(id => not measured.has(id))
    .map(id => wrenmouth.blocks[id].street)
  expect tab.count(css(".ride input")) == streets.size
  for street in streets {
    expect tab.count("Measured length of {street}") == streets.count(other => other == street)
  }
}

// Each centimeter past the exact spot adds two to a lap.
fn check_leeway(tab: BrowserTab, race: Session, length_cm: Int, laps: Int) {
  past_cm = if turn_on_card(tab) is none {
    0
  } else {
    (length_cm - race.request.wanted_cm) / (2 * laps)
  }

  said = tab.texts(css(".leeway")).map(text => text.replace("about ", ""))
  expect past_cm <= race.leeway_cm
  expect said
    == if past_cm == 0 { [] } else { ["The nail is {exact(past_cm)} from the exact spot."] }
}

// Reads the chosen course's card, its sheet, its download and its line on the plan.
fn check_chosen(tab: BrowserTab, race: Session) {
  length = chosen_row(tab).length
  expect tab.texts(css(".length > b")) == [length]
  tab.click("Measurement sheet")
  lines = sheet_pieces(tab)
  caveat = if lines.any(line => line.needs_measuring) { " is an estimate" } else { "" }
  expect tab.texts(css(".course-sheet h2")) == ["Measurement sheet: {length}{caveat}"]
  on_sheet = sheet_marks(tab)
  tab.click("Download CSV")
  tab.click("Close")
  check_sheet(race, lines, start_on_card(tab), turn_on_card(tab), shown_cm(length))

  file = tab.downloads().last() else panic("nothing was downloaded")
  rows = ["number,street,from,to,cm,total_cm,needs_measuring"] + lines.map(as_csv_row)
  expect file.text() == rows.join("\r\n") + "\r\n"

  laps = number(on_card(tab, "Laps"))
  estimates = lines.count(line => line.needs_measuring)
  expect laps * tab.count(css(".route .piece")) == lines.size
  check_leeway(tab, race, shown_cm(length), laps)
  expect laps * tab.count(css(".route .piece.estimated")) == estimates
  expect tab.count(css(".slope.estimated")) == estimates
  expect (tab.count(css(".estimates")) == 0) == (estimates == 0)

  fresh_cm = to_measure_cm(tab.texts(css(".fresh-total"))[0])
  rides = tab.texts(css(".ride > b:nth-child(2)")).map(text => shown_cm(text.replace("about ", "")))
  expect fresh_cm == rides.sum() and (fresh_cm == 0) == (estimates == 0)
  check_reading_fields(tab, race)

  (marks, total) = marks_by_sheet(race, lines, start_on_card(tab), turn_on_card(tab), laps)
  expect (riding(tab), chosen_row(tab).riding) == (total, total)
  items = mark_items(tab)
  expect (items.size, on_sheet.size) == (marks.size, marks.size)
  for i, mark in marks {
    lap = if laps > 1 { " · lap {mark.lap}" } else { "" }
    status = mark.status.replace("Not set", "I've set it")
    expect items[i].starts_with("{mark.name} ")
      and items[i].ends_with(" · {mark.street}{lap} {mark.directions} {status}")
    lap_cell = if laps > 1 { " {mark.lap}" } else { "" }
    expect on_sheet[i].starts_with("{mark.name} ")
      and on_sheet[i].ends_with(" m{lap_cell} {mark.street} {mark.directions} {mark.status}")
  }
}

// Records the finalist's first ride on the page, and in the race's own notebook. That's spelled
// out here, and not left to `Session.ride`, which builds its route with the page's own code.
fn record_a_ride(tab: BrowserTab, edit race: Session, made: Offer) {
  ride = next_ride(made) else return
  if ride.is_whole_block {
    cm = ride.to_cm + 1_23
    tab.type(css(".ride:first-of-type input"), "{cm / 100}.{(cm % 100).zero_pad(2)}")
    tab.click(css(".ride:first-of-type button"))
    race.notes.add_reading(Reading { block: ride.way.block, cm })
  } else {
    set_nail(tab)
    race.notes.add_nail(BlockPoint { way: ride.way, cm: ride.to_cm })
  }

  race.notes.put_underway(Underway {
    source: made.source.name,
    outline: made.exact_outline(),
    wanted_cm: race.request.wanted_cm,
    closed: race.closed.keys(),
  })
}

fn try_race(take race: Session, seed: u32) {
  var rng = random.new(seed)
  tab = open_race(race, typed_distance(seed))
  check_table(tab, race)
  finalists = race.finalists()
  if finalists.is_empty() { return }

  // Half the time it's the one with the most to measure.
  made = finalists[min(rng.below(2 * finalists.size), finalists.size - 1)]
  tab.click(made.source.name)
  expect chosen_row(tab).course.starts_with(made.source.name)
  check_chosen(tab, race)

  record_a_ride(tab, edit race, made)
  check_table(tab, race)
  check_chosen(tab, race)

  roadwork = made.course.pieces[rng.below(made.course.pieces.size)].span.way.block
  close(tab, roadwork)
  race.closed.add(roadwork)
  check_table(tab, race)
  if not race.finalists().is_empty() { check_chosen(tab, race) }
}

// Each race takes some seconds in Chromium. checker.tests draws many more, without the page.
test "the sheet and its download keep the rules, after a measurement and after a closure" {
  set_time_limit(120s)
  seed = u32(each(0..20))
  try_race(draw_race(seed), seed)
}

test "so do those of a race with a leeway" {
  set_time_limit(120s)
  seed = u32(each(0..5))
  try_race(draw_race_with_leeway(seed), seed)
}
