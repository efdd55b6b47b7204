import random
import ../rules/grid { grid_ground, grid_town, with_turn }
import ../rules/ground { Mark }
import ../rules/marks { riding_cm }
import ../rules/notebook { Notebook, Reading }
import ../rules/offer { StartArea, make_offer }
import ../rules/outline { Outline }
import ../rules/town { BlockId }
import ../wrenmouth/archive
import ../wrenmouth/plan { wrenmouth }
import ../wrenmouth/races { from_other_end }
import ../wrenmouth/sessions { Session, draw_closures, draw_session, next_ride }

const on_file = with_turn("A1 B1 C1", 50_00, "B1 A1")

const half_measured = Underway {
  source: "Old",
  outline: with_turn("A1 B1 B2", 50_00, "B1 A1"),
  wanted_cm: 300_00,
  closed: [],
}

fn winner(ground: Ground, wanted_cm: Int) -> Outline {
  request = Request { wanted_cm, area: StartArea { center: grid_town.junction("A1"), radius_m: 0 } }
  files = [OldCourse { name: "Old", year: 2020, outline: on_file }]
  judge(ground, Survey {}, files, request, Limits {}, [half_measured]).finalists[0].outline
}

test "a route that's being measured stays the finalist, and its turnaround follows each reading" {
  expect winner(grid_ground(measured: "A1 B1"), 300_00) == with_turn("A1 B1 B2", 49_00, "B1 A1")
}

test "another distance, or a closure on the route, starts the search afresh" {
  expect winner(grid_ground(), 290_00) == with_turn("A1 B1 C1", 45_00, "B1 A1")
  expect winner(grid_ground(closed: ["B1 B2"]), 300_00) == on_file
}

test "a closure elsewhere leaves the route alone" {
  expect winner(grid_ground(closed: ["D1 E1"]), 300_00) == half_measured.outline
}

test "a measurer who does each ride that's asked of him ends with a measured course" (seed: u32) {
  var rng = random.new(seed)
  closed = draw_closures(edit rng, 12)
  source = archive.courses[rng.below(archive.courses.size)]
  area = StartArea { center: rng.below(wrenmouth.junctions.size), radius_m: 800 }
  request = Request { wanted_cm: 3000_00 + rng.below(9000_00), area }
  var session = Session { request, closed, archived: [source] }
  for _ in 0..30 {
    made = session.first_finalist() else return
    expect area.has(wrenmouth, made.outline.start) and made.outline.is_on(wrenmouth)
    if made.rides.is_empty() { return }
    session.ride(made, error_cm: rng.below(2_00) - 1_00)
    expect session.notes.is_on(wrenmouth)
  }

  panic("the rides never end")
}

// The start area is wide enough for most of the old courses.
fn draw_wide_race(edit rng: random.Rng) -> Session {
  closed = draw_closures(edit rng, 12)
  area = StartArea { center: rng.below(wrenmouth.junctions.size), radius_m: 1200 }
  Session { request: Request { wanted_cm: 3000_00 + rng.below(9000_00), area }, closed }
}

fn draw_unfinished(finalists: [Offer], edit rng: random.Rng) -> Offer? {
  unfinished = finalists.filter(made => not made.rides.is_empty())
  if unfinished.is_empty() { none } else { unfinished[rng.below(unfinished.size)] }
}

// The turnaround would have to go past its block's end, where the course is or nothing is open.
fn has_run_out_of_street(ground: Ground, shape: Outline, wanted_cm: Int) -> Bool {
  way = shape.turn?.way else return false
  longest = Outline { ..shape, turn: Mark { way, cm: ground.length(way) } }
  is_blocked = shape.ways().any(other => other.from == way.to)
    or wrenmouth.exits[way.to].all(
      onward => onward.block == way.block or not ground.is_open(onward)
    )
  is_blocked and longest.lap_cm(ground) * shape.laps < wanted_cm
}

// What came up in a run of `measure_in_turns`, so that a fixed seed can be held to its purpose.
data Met { has_kept_despite_another: Bool = false, has_turned_off_sooner: Bool = false }

// Goes from one finalist to another, doing a ride for each, and watches the routes of those begun.
fn measure_in_turns(seed: u32) -> Met {
  var rng = random.new(seed), met = Met {}
  var session = draw_wide_race(edit rng), begun = Map<Text, Outline>()
  var unheld = List<Text>(), latest = ""
  for _ in 0..8 {
    (finalists, afresh) = (session.finalists(), session.afresh().finalists())
    for made in finalists {
      (name, now) = (made.source.name, made.outline)
      was = begun.get(name) else continue
      expect (now.start, now.laps) == (was.start, was.laps)
      expect now.without_spur().ways() == was.without_spur().ways()
      if not now.spur().starts_with(was.spur()) and not was.spur().starts_with(now.spur()) {
        expect has_run_out_of_street(session.ground(), was, session.request.wanted_cm)
        met.has_turned_off_sooner = true
      }

      // The search itself gave this route, until a ride for another course drew it elsewhere.
      if name != latest and unheld.has(name) and not afresh.has(made) {
        met.has_kept_despite_another = true
      }
    }

    unheld = finalists.filter(made => afresh.has(made)).map(made => made.source.name)
    made = draw_unfinished(finalists, edit rng) else break
    session.ride(made, error_cm: rng.below(6_00) - 3_00)
    latest = made.source.name
    begun[latest] = made.outline
  }

  met
}

test "each finalist that's been begun keeps its route" (seed: u32) { _ = measure_in_turns(seed) }

// Few seeds come to this. Seed 16 did before the search changed, and is kept for the bug it found.
test "a finalist keeps its route after a measurement for another" {
  _ = measure_in_turns(16)
  expect measure_in_turns(2348).has_kept_despite_another
}

test "a begun spur that has to grow, and meets its own lap, turns off sooner" {
  expect measure_in_turns(2155608903).has_turned_off_sooner
}

// He measures under a limit, which brings out routes that wouldn't be finalists without it.
test "removing all that was measured leaves the finalists as they were" (seed: u32) {
  var rng = random.new(seed)
  untouched = draw_wide_race(edit rng)
  var session = Session { ..untouched, limits: Limits { marshals: 2 + rng.below(4) } }
  for _ in 0..4 {
    session.ride(draw_unfinished(session.finalists(), edit rng) else break)
  }

  var notes = copy session.notes
  while notes.readings.size + notes.nails.size > 0 {
    at = rng.below(notes.readings.size + notes.nails.size)
    if at < notes.nails.size {
      notes.forget_nail(copy notes.nails[at])
    } else {
      notes.forget_block(notes.readings[at - notes.nails.size].block)
    }
  }

  expect Session { ..untouched, notes }.verdicts() == untouched.verdicts()
}

// The limits are the very figures of a finalist from one junction, so there's little to spare.
test "a finalist isn't lost by making the start area larger" (seed: u32) {
  var rng = random.new(seed)
  closed = draw_closures(edit rng, 12)
  wanted_cm = 1000_00 + rng.below(11_000_00)
  for source in archive.courses {
    ways = source.outline.ways()
    area = StartArea { center: ways[rng.below(ways.size)].from, radius_m: 0 }
    var session = Session { request: Request { wanted_cm, area }, closed, archived: [source] }
    session.limits = tightest_limits(session.first_finalist() else continue)
    session.request.area.radius_m = rng.below(1501)
    expect session.finalists().size == 1
  }
}

// The limits that the offer only just keeps.
fn tightest_limits(made: Offer) -> Limits {
  Limits {
    climb_m: made.climb_cm.ceil_div(100),
    sharp_turns: made.sharp_turns.size,
    marshals: made.marshals.size,
  }
}

// A session with just this old course, and a race that starts near it.
fn draw_trial(edit rng: random.Rng, source: OldCourse, is_filed: Bool) -> Session {
  ways = source.outline.ways()
  area = StartArea { center: ways[rng.below(ways.size)].from, radius_m: rng.below(800) }
  Session {
    archived: if is_filed { [] } else { [source] },
    notes: Notebook { courses: if is_filed { [source] } else { [] } },
    request: Request { wanted_cm: 1000_00 + rng.below(11_000_00), area },
    limits: if rng.below(3) == 0 { Limits { marshals: 2 + rng.below(4) } } else { Limits {} },
    closed: draw_closures(edit rng, 25),
  }
}

// A trial for each course that came with the page, and for one that the measurer has made from it.
// He has filed that one, unless `may_file` is false.
fn draw_trials(edit rng: random.Rng, may_file: Bool = true) -> List<Session> {
  var trials = List<Session>()
  for source in archive.courses {
    trial = draw_trial(edit rng, source, false)
    if trial.first_finalist() is some(made) {
      trials.push(draw_trial(edit rng, OldCourse { ..source, outline: made.outline }, may_file))
    }

    trials.push(trial)
  }

  trials
}

// Any length that the page would accept.
fn draw_reading(edit rng: random.Rng, block: BlockId) -> Reading {
  plan_cm = wrenmouth.blocks[block].plan_cm
  Reading { block, cm: plan_cm - plan_cm / 10 + rng.below(2 * (plan_cm / 10) + 1) }
}

fn uses(made: Offer, block: BlockId) -> Bool {
  made.course.pieces.any(piece => piece.span.way.block == block)
}

test "readings off a finalist's route neither rule it out nor add to its measuring" (seed: u32) {
  var rng = random.new(seed), trials = draw_trials(edit rng)
  for edit trial in trials {
    before = trial.first_finalist() else continue
    for block in 0..wrenmouth.blocks.size {
      if archive.survey.block_cm.has(block) or uses(before, block) or rng.below(2) == 0 { continue }
      trial.notes.add_reading(draw_reading(edit rng, block))
    }

    after = trial.first_finalist() else panic("the readings ruled out {before.source.name}")
    if after.outline.start == before.outline.start { expect after.fresh_cm <= before.fresh_cm }
  }
}

test "the finalist with no readings still competes when its own blocks are read" (seed: u32) {
  var rng = random.new(seed), trials = draw_trials(edit rng)
  for edit trial in trials {
    before = trial.first_finalist() else continue
    for block in 0..wrenmouth.blocks.size {
      if archive.survey.block_cm.has(block) or rng.below(2) == 0 { continue }
      trial.notes.add_reading(draw_reading(edit rng, block))
    }

    ground = trial.ground()
    as_it_was = Underway(before, ground, trial.request.wanted_cm, [])
    rival = refit(ground, before.source, as_it_was, trial.request) else continue
    if not trial.limits.allow(rival) { continue }
    after = trial.first_finalist() else panic("the readings ruled out {before.source.name}")
    if after.outline.start == rival.outline.start { expect after.fresh_cm <= rival.fresh_cm }
  }
}

// Does a ride, or reads its block at any length, which may push the turnaround on to another.
fn ride_or_read(edit trial: Session, edit rng: random.Rng) {
  made = trial.first_finalist() else return
  way = next_ride(made)?.way else return
  (ground, reading) = (trial.ground(), draw_reading(edit rng, way.block))
  if not ground.is_measured(way) and reading.reaches_nails(ground) and rng.below(3) > 0 {
    trial.record_reading(made, reading)
  } else {
    trial.ride(made)
  }
}

// The closures change a block at a time, often where it could matter to the route.
test "a route that's underway gives way only as the roadwork requires" (seed: u32) {
  var rng = random.new(seed), trials = draw_trials(edit rng)
  for edit trial in trials {
    for _ in 0..=rng.below(2) { ride_or_read(edit trial, edit rng) }
    begun = trial.notes.routes().first() else continue
    source = (trial.notes.courses + trial.archived)[0]
    kept = refit(trial.ground(), source, begun, trial.request) else continue
    if not trial.limits.allow(kept) { continue }

    nearby = (kept.outline.ways() + begun.outline.spur()).flat_map(
      way => wrenmouth.exits[way.to].map(exit => exit.block)
    )
    var later = copy trial
    for _ in 0..6 {
      if rng.below(2) == 0 {
        later.closed.add(nearby[rng.below(nearby.size)])
      } else {
        later.closed.retain(_ => rng.below(3) == 0)
      }

      searched = later.afresh().first_finalist()
      is_spoiled = later.closed.any(block => uses(kept, block))
      has_reopened = trial.closed.any(block => not later.closed.has(block))
      gives_way = is_spoiled or (has_reopened and searched?.fresh_cm == 0)
      expect later.first_finalist()?.outline
        == if gives_way { searched?.outline } else { kept.outline }
    }
  }
}

// Sets three marks. If the course runs past its exact spot, those on that block come first.
fn watch_marks_set(edit trial: Session, first: Offer, edit rng: random.Rng) {
  var made = copy first
  for _ in 0..3 {
    before = trial.marks(made)
    ready = before.filter(mark => mark.status == :ready)
    if ready.is_empty() { break }
    by_turn = ready.filter(mark => mark.at.way == made.outline.turn?.way)
    pool = if made.past_exact_cm > 0 and not by_turn.is_empty() { by_turn } else { ready }
    chosen = pool[rng.below(pool.size)]
    riding_before = riding_cm(trial.ground(), before)
    trial.set_nail(made, chosen.at)
    expect trial.notes.is_on(wrenmouth)

    made = trial.first_finalist() else panic("the nail ruled out {first.source.name}")
    after = trial.marks(made)
    expect (made.outline, made.course.cm) == (first.outline, first.course.cm)
    expect after.map(mark => (mark.stone, mark.lap, mark.at))
      == before.map(mark => (mark.stone, mark.lap, mark.at))
    expect after.any(mark => mark.stone == chosen.stone and mark.status == :set)
    expect riding_cm(trial.ground(), after) < riding_before
  }
}

// The route may be underway already, from before some roadwork ended. Its limits are then made the
// route's very figures, so that a nail that added to one of them would lose it.
test "setting a mark never changes its course's route or length, or moves a mark" (seed: u32) {
  var rng = random.new(seed), trials = draw_trials(edit rng)
  for edit trial in trials {
    for _ in 0..rng.below(4) { ride_or_read(edit trial, edit rng) }
    if rng.below(2) == 0 { trial.closed.retain(_ => rng.below(2) == 0) }
    first = trial.first_finalist() else continue
    trial.limits = tightest_limits(first)
    watch_marks_set(edit trial, first, edit rng)
  }
}

// In a race of an even number of kilometers, a mark is often on or just past the exact spot.
test "setting a mark doesn't draw the turnaround off the nail that a leeway gave it" (seed: u32) {
  var rng = random.new(seed), trials = draw_trials(edit rng)
  for edit trial in trials {
    trial.leeway_cm = 20_00
    trial.request.wanted_cm =
      trial.request.wanted_cm.ceil_div(2000_00) * 2000_00 - rng.below(2) * 6_00
    scatter_nails(edit trial, edit rng)
    if trial.first_finalist() is some(first) { watch_marks_set(edit trial, first, edit rng) }
  }
}

// Nails are set on both sides of the finalist's exact spot, from either end of the block. Half the
// time the limit on climb has nothing to spare.
fn scatter_nails(edit trial: Session, edit rng: random.Rng) {
  made = trial.first_finalist() else return
  exact = made.exact_outline().turn else return
  length = trial.ground().length(exact.way)
  for _ in 0..=rng.below(3) {
    nail = Mark { way: exact.way, cm: exact.cm - 8_00 + rng.below(30_00) }
    if not 0 < nail.cm < length { continue }
    trial.notes.add_nail(if rng.below(3) == 0 { from_other_end(nail, length) } else { nail })
  }

  if rng.below(2) == 0 { trial.limits.climb_m = made.climb_cm.ceil_div(100) }
}

// Walks out from the exact spot a centimeter at a time, to the first nail that will do. A filed
// course may run on past that, so the trials that are held to this have none.
fn turn_by_walking(trial: Session, exact: Outline) -> Mark? {
  (spot, ground, wanted_cm) = (try exact.turn, trial.ground(), trial.request.wanted_cm)
  measured = ground.survey.block_cm.get(spot.way.block)
  nails = ground.survey.nails.filter(nail => nail.way.block == spot.way.block)
  for cm in spot.cm - trial.leeway_cm..=spot.cm + trial.leeway_cm {
    turn = Mark { way: spot.way, cm }
    if not nails.any(nail => nail == turn or (nail.way != turn.way and measured == nail.cm + cm)) {
      continue
    }

    made = make_offer(ground, trial.archived[0], Outline { ..exact, turn }, wanted_cm) else continue
    if 100 * made.course.cm <= 101 * wanted_cm and trial.limits.allow(made) { return turn }
  }

  spot
}

test "a finalist turns at the nearest nail that will do, and none is lost to a leeway" (seed: u32) {
  var rng = random.new(seed), trials = draw_trials(edit rng, may_file: false)
  for edit trial in trials {
    for _ in 0..rng.below(3) { ride_or_read(edit trial, edit rng) }
    scatter_nails(edit trial, edit rng)
    without = trial.first_finalist()
    trial.leeway_cm = 1_00 * rng.below(21)
    found = trial.first_finalist()
    expect (found is none) == (without is none)
    (some(made), some(before)) = (found, without) else continue

    exact = made.exact_outline()
    over_cm = exact.laps * exact.lap_cm(trial.ground()) - trial.request.wanted_cm
    expect over_cm >= 0 and (exact.turn is none or over_cm < 2 * exact.laps)
    expect made.outline.turn == turn_by_walking(trial, exact)
    expect made == before or made.fresh_cm < before.fresh_cm
  }
}

test "a route that's underway keeps its streets, whatever the leeway was or becomes" (seed: u32) {
  var rng = random.new(seed), trials = draw_trials(edit rng, may_file: false)
  for edit trial in trials {
    trial.leeway_cm = 1_00 * rng.below(21)
    scatter_nails(edit trial, edit rng)
    first = trial.first_finalist() else continue
    trial.put_underway(first)
    for leeway_cm in [0, 1_00 * rng.below(21), 20_00] {
      trial.leeway_cm = leeway_cm
      made = trial.first_finalist() else panic("the leeway ruled out {first.source.name}")
      turn = turn_by_walking(trial, first.exact_outline())
      expect made.outline == Outline { ..first.outline, turn }
    }
  }
}

// Each race is compared with a notebook that has the same measurements, and only its own routes.
test "a race's finalist doesn't depend on the routes that were begun for other distances" (
  seed: u32,
) {
  var rng = random.new(seed), begun = List<Underway>()
  var session = draw_session(edit rng)
  for _ in 0..30 {
    (finalists, wanted_cm) = (session.finalists(), session.request.wanted_cm)
    var alone = session.afresh()
    for route in begun {
      if route.wanted_cm == wanted_cm { alone.notes.keep_route(route) }
    }

    expect finalists.map(made => made.outline) == alone.finalists().map(made => made.outline)

    if finalists.is_empty() or rng.below(2) == 0 {
      session.change_race(edit rng)
      continue
    }

    made = finalists[rng.below(finalists.size)]
    if rng.below(4) == 0 { session.file(made) }
    if session.measure(made, edit rng) { begun.push(session.notes.routes()[0]) }
  }
}

test "setting a nail or a mark never changes its own course's marshals" (seed: u32) {
  var rng = random.new(seed)
  var session = draw_session(edit rng)
  for _ in 0..30 {
    finalists = session.finalists()
    if finalists.is_empty() or rng.below(4) == 0 {
      session.change_race(edit rng)
      continue
    }

    made = finalists[rng.below(finalists.size)]
    if rng.below(4) == 0 { session.file(made) }
    _ = session.measure(made, edit rng)
    if made.rides.any(ride => ride.is_whole_block) { continue }
    expect session.finalist(made.source.name)?.marshals == made.marshals
  }
}
