import random
import ../rules/grid { grid_ground, grid_town, with_turn }
import ../rules/ground { Mark }
import ../rules/fieldwork { Ride }
import ../rules/marks { RaceMark, marks_for, riding_cm }
import ../rules/notebook { Notebook, Reading }
import ../rules/offer { StartArea, make_offer }
import ../rules/outline { Outline }
import ../rules/town { BlockId }
import ../wrenmouth/archive
import ../wrenmouth/plan { wrenmouth }
import ../wrenmouth/races { from_other_end }
import ../wrenmouth/sessions { draw_session }

const on_file = with_turn("A1 B1 C1", 50_00, "B1 A1")

const half_measured = Underway {
  source: "Old",
  outline: with_turn("A1 B1 B2", 50_00, "B1 A1"),
  wanted_cm: 300_00,
  closed: [],
}

fn winner(ground: Ground, wanted_cm: Int) -> Outline {
  request = Request { wanted_cm, area: StartArea { center: grid_town.junction("A1"), radius_m: 0 } }
  files = [OldCourse { name: "Old", year: 2020, outline: on_file }]
  judge(ground, Survey {}, files, request, Limits {}, [half_measured]).finalists[0].outline
}

test "a route that's being measured stays the finalist, and its turnaround follows each reading" {
  expect winner(grid_ground(measured: "A1 B1"), 300_00) == with_turn("A1 B1 B2", 49_00, "B1 A1")
}

test "another distance, or a closure on the route, starts the search afresh" {
  expect winner(grid_ground(), 290_00) == with_turn("A1 B1 C1", 45_00, "B1 A1")
  expect winner(grid_ground(closed: ["B1 B2"]), 300_00) == on_file
}

test "a closure elsewhere leaves the route alone" {
  expect winner(grid_ground(closed: ["D1 E1"]), 300_00) == half_measured.outline
}

// A whole block turns out `error_cm` longer than the plan says.
fn do_ride(edit notes: Notebook, ride: Ride, error_cm: Int = 0) {
  if ride.is_whole_block {
    notes.add_reading(Reading { block: ride.way.block, cm: ride.to_cm + error_cm })
  } else {
    notes.add_nail(Mark { way: ride.way, cm: ride.to_cm })
  }
}

fn route_of(made: Offer, ground: Ground, request: Request) -> Underway {
  Underway(made, ground, request.wanted_cm, [])
}

test "a measurer who does each ride that's asked of him ends with a measured course" (seed: u32) {
  var rng = random.new(seed), notes = Notebook {}
  closed = Set.of(List.filled_by(rng.below(12), _ => rng.below(wrenmouth.blocks.size)))
  files = [archive.courses[rng.below(archive.courses.size)]]
  area = StartArea { center: rng.below(wrenmouth.junctions.size), radius_m: 800 }
  request = Request { wanted_cm: 3000_00 + rng.below(9000_00), area }
  for _ in 0..30 {
    today = Ground { town: wrenmouth, survey: notes.added_to(archive.survey), closed }
    found = judge(today, archive.survey, files, request, Limits {}, notes.routes())
    made = found.finalists.first() else return
    expect area.has(wrenmouth, made.outline.start) and made.outline.is_on(wrenmouth)
    ride = made.rides.min_by(next => not next.is_whole_block) else return
    do_ride(edit notes, ride, error_cm: rng.below(2_00) - 1_00)
    notes.keep_route(route_of(made, today, request))
    expect notes.is_on(wrenmouth)
  }

  panic("the rides never end")
}

// The turnaround would have to go past its block's end, where the course is or nothing is open.
fn has_run_out_of_street(ground: Ground, shape: Outline, wanted_cm: Int) -> Bool {
  way = shape.turn?.way else return false
  longest = Outline { ..shape, turn: Mark { way, cm: ground.length(way) } }
  is_blocked = shape.ways().any(other => other.from == way.to)
    or wrenmouth.exits[way.to].all(
      onward => onward.block == way.block or not ground.is_open(onward)
    )
  is_blocked and longest.lap_cm(ground) * shape.laps < wanted_cm
}

// Goes from one finalist to another, doing a ride for each, and watches the routes of those begun.
fn measure_in_turns(seed: u32) {
  var rng = random.new(seed), notes = Notebook {}, begun = Map<Text, Outline>()
  closed = Set.of(List.filled_by(rng.below(12), _ => rng.below(wrenmouth.blocks.size)))
  area = StartArea { center: rng.below(wrenmouth.junctions.size), radius_m: 1200 }
  request = Request { wanted_cm: 3000_00 + rng.below(9000_00), area }
  for _ in 0..8 {
    today = Ground { town: wrenmouth, survey: notes.added_to(archive.survey), closed }
    finalists =
      judge(today, archive.survey, archive.courses, request, Limits {}, notes.routes()).finalists
    for made in finalists {
      was = begun.get(made.source.name) else continue
      now = made.outline
      expect (now.start, now.laps) == (was.start, was.laps)
      expect now.without_spur().ways() == was.without_spur().ways()
      expect now.spur().starts_with(was.spur())
        or was.spur().starts_with(now.spur())
        or has_run_out_of_street(today, was, request.wanted_cm)
    }

    unfinished = finalists.filter(made => not made.rides.is_empty())
    if unfinished.is_empty() { return }
    made = unfinished[rng.below(unfinished.size)]
    ride = made.rides.min_by(next => not next.is_whole_block) else panic("it has a ride")
    do_ride(edit notes, ride, error_cm: rng.below(6_00) - 3_00)
    notes.keep_route(route_of(made, today, request))
    begun[made.source.name] = made.outline
  }
}

test "each finalist that's been begun keeps its route" (seed: u32) { measure_in_turns(seed) }

test "a finalist keeps its route after a measurement for another" { measure_in_turns(16) }

test "a begun spur that has to grow, and meets its own lap, turns off sooner" {
  measure_in_turns(2155608903)
}

// He measures under a limit, which brings out routes that wouldn't be finalists without it.
test "removing all that was measured leaves the finalists as they were" (seed: u32) {
  var rng = random.new(seed), notes = Notebook {}
  closed = Set.of(List.filled_by(rng.below(12), _ => rng.below(wrenmouth.blocks.size)))
  area = StartArea { center: rng.below(wrenmouth.junctions.size), radius_m: 1200 }
  request = Request { wanted_cm: 3000_00 + rng.below(9000_00), area }
  limits = Limits { marshals: 2 + rng.below(4) }
  for _ in 0..4 {
    today = Ground { town: wrenmouth, survey: notes.added_to(archive.survey), closed }
    unfinished = judge(
      today,
      archive.survey,
      archive.courses,
      request,
      limits,
      notes.routes(),
    ).finalists.filter(made => not made.rides.is_empty())
    if unfinished.is_empty() { break }
    made = unfinished[rng.below(unfinished.size)]
    do_ride(
      edit notes,
      made.rides.min_by(next => not next.is_whole_block) else panic("it has a ride"),
    )
    notes.keep_route(route_of(made, today, request))
  }

  while notes.readings.size + notes.nails.size > 0 {
    at = rng.below(notes.readings.size + notes.nails.size)
    if at < notes.nails.size {
      notes.forget_nail(copy notes.nails[at])
    } else {
      notes.forget_block(notes.readings[at - notes.nails.size].block)
    }
  }

  untouched = Ground { town: wrenmouth, survey: archive.survey, closed }
  expect judge(untouched, archive.survey, archive.courses, request, Limits {}, notes.routes())
    == judge(untouched, archive.survey, archive.courses, request, Limits {}, [])
}

// The limits are the very figures of a finalist from one junction, so there's little to spare.
test "a finalist isn't lost by making the start area larger" (seed: u32) {
  var rng = random.new(seed)
  closed = Set.of(List.filled_by(rng.below(12), _ => rng.below(wrenmouth.blocks.size)))
  today = Ground { town: wrenmouth, survey: archive.survey, closed }
  wanted_cm = 1000_00 + rng.below(11_000_00)
  for source in archive.courses {
    ways = source.outline.ways()
    spot = StartArea { center: ways[rng.below(ways.size)].from, radius_m: 0 }
    made = judge(
      today,
      archive.survey,
      [source],
      Request { wanted_cm, area: spot },
      Limits {},
      [],
    ).finalists.first() else continue
    limits = Limits {
      climb_m: made.climb_cm.ceil_div(100),
      sharp_turns: made.sharp_turns.size,
      marshals: made.marshals.size,
    }

    area = StartArea { ..spot, radius_m: rng.below(1501) }
    expect judge(
      today,
      archive.survey,
      [source],
      Request { wanted_cm, area },
      limits,
      [],
    ).finalists.size == 1
  }
}

// One old course, and a race to reuse it for.
data Trial {
  source: OldCourse,
  request: Request,
  limits: Limits,
  closed: Set<BlockId>,
  leeway_cm: Int = 0,
}

fn Trial.ground(self, notes: Notebook) -> Ground {
  Ground { town: wrenmouth, survey: notes.added_to(archive.survey), closed: @closed }
}

fn Trial.finalist(self, notes: Notebook) -> Offer? {
  judge(
    @ground(notes),
    archive.survey,
    [@source],
    @request,
    @limits,
    notes.routes(),
    leeway_cm: @leeway_cm,
  ).finalists.first()
}

fn draw_trial(edit rng: random.Rng, source: OldCourse) -> Trial {
  ways = source.outline.ways()
  area = StartArea { center: ways[rng.below(ways.size)].from, radius_m: rng.below(800) }
  Trial {
    source,
    request: Request { wanted_cm: 1000_00 + rng.below(11_000_00), area },
    limits: if rng.below(3) == 0 { Limits { marshals: 2 + rng.below(4) } } else { Limits {} },
    closed: Set.of(List.filled_by(rng.below(25), _ => rng.below(wrenmouth.blocks.size))),
  }
}

// A trial for each course on file, and for one that the measurer has made from it and filed.
fn draw_trials(edit rng: random.Rng) -> List<Trial> {
  var trials = List<Trial>()
  for source in archive.courses {
    trial = draw_trial(edit rng, source)
    if trial.finalist(Notebook {}) is some(made) {
      trials.push(draw_trial(edit rng, OldCourse { ..source, outline: made.outline }))
    }

    trials.push(trial)
  }

  trials
}

// Any length that the page would accept.
fn draw_reading(edit rng: random.Rng, block: BlockId) -> Reading {
  plan_cm = wrenmouth.blocks[block].plan_cm
  Reading { block, cm: plan_cm - plan_cm / 10 + rng.below(2 * (plan_cm / 10) + 1) }
}

fn uses(made: Offer, block: BlockId) -> Bool {
  made.course.pieces.any(piece => piece.span.way.block == block)
}

fn read_elsewhere(seed: u32) {
  var rng = random.new(seed)
  for trial in draw_trials(edit rng) {
    before = trial.finalist(Notebook {}) else continue
    var notes = Notebook {}
    for block in 0..wrenmouth.blocks.size {
      if archive.survey.block_cm.has(block) or uses(before, block) or rng.below(2) == 0 { continue }
      notes.add_reading(draw_reading(edit rng, block))
    }

    after = trial.finalist(notes) else panic("the readings ruled out {trial.source.name}")
    if after.outline.start == before.outline.start { expect after.fresh_cm <= before.fresh_cm }
  }
}

test "readings off a finalist's route neither rule it out nor add to its measuring" (seed: u32) {
  read_elsewhere(seed)
}

test "the finalist with no readings still competes when its own blocks are read" (seed: u32) {
  var rng = random.new(seed)
  for trial in draw_trials(edit rng) {
    before = trial.finalist(Notebook {}) else continue
    var notes = Notebook {}
    for block in 0..wrenmouth.blocks.size {
      if archive.survey.block_cm.has(block) or rng.below(2) == 0 { continue }
      notes.add_reading(draw_reading(edit rng, block))
    }

    today = trial.ground(notes)
    rival = refit(today, trial.source, route_of(before, today, trial.request), trial.request)
      else continue
    if not trial.limits.allow(rival) { continue }
    after = trial.finalist(notes) else panic("the readings ruled out {trial.source.name}")
    if after.outline.start == rival.outline.start { expect after.fresh_cm <= rival.fresh_cm }
  }
}

// Does a ride, or reads the turnaround's block, which may push the turnaround on to another.
fn Trial.measure(self, edit notes: Notebook, edit rng: random.Rng) {
  made = @finalist(notes) else return
  ride = made.rides.min_by(next => not next.is_whole_block) else return
  today = @ground(notes)
  reading = draw_reading(edit rng, ride.way.block)
  if not today.is_measured(ride.way) and reading.reaches_nails(today) and rng.below(3) > 0 {
    notes.add_reading(reading)
  } else {
    do_ride(edit notes, ride)
  }

  notes.keep_route(route_of(made, today, @request))
}

// The closures change a block at a time, often where it could matter to the route.
fn change_roadwork(seed: u32) {
  var rng = random.new(seed)
  for trial in draw_trials(edit rng) {
    var notes = Notebook {}, later = copy trial
    for _ in 0..=rng.below(2) { trial.measure(edit notes, edit rng) }
    begun = resumed(trial.ground(notes), trial.source, trial.request, notes.routes()) else continue
    if not trial.limits.allow(begun) { continue }

    nearby = (begun.outline.ways() + notes.routes()[0].outline.spur()).flat_map(
      way => wrenmouth.exits[way.to].map(exit => exit.block)
    )
    for _ in 0..6 {
      if rng.below(2) == 0 {
        later.closed.add(nearby[rng.below(nearby.size)])
      } else {
        later.closed.retain(_ => rng.below(3) == 0)
      }

      searched = later.finalist(Notebook { ..notes, underway: none })
      is_spoiled = later.closed.any(block => uses(begun, block))
      has_reopened = trial.closed.any(block => not later.closed.has(block))
      gives_way = is_spoiled or (has_reopened and searched?.fresh_cm == 0)
      expect later.finalist(notes)?.outline
        == if gives_way { searched?.outline } else { begun.outline }
    }
  }
}

test "a route that's underway gives way only as the roadwork requires" (seed: u32) {
  change_roadwork(seed)
}

fn Trial.marks(self, notes: Notebook, made: Offer) -> List<RaceMark> {
  marks_for(@ground(notes), made, :both, @request.wanted_cm)
}

// Sets three marks. If the course runs past its exact spot, those on that block come first.
fn Trial.set_marks(self, edit notes: Notebook, first: Offer, edit rng: random.Rng) {
  var made = copy first
  for _ in 0..3 {
    before = @marks(notes, made)
    ready = before.filter(mark => mark.status == :ready)
    if ready.is_empty() { break }
    by_turn = ready.filter(mark => mark.at.way == made.outline.turn?.way)
    pool = if made.past_exact_cm > 0 and not by_turn.is_empty() { by_turn } else { ready }
    chosen = pool[rng.below(pool.size)]
    riding_before = riding_cm(@ground(notes), before)
    notes.keep_route(
      Underway(made, @ground(notes), @request.wanted_cm, notes.routes(), new_nail: chosen.at)
    )
    notes.add_nail(chosen.at)
    expect notes.is_on(wrenmouth)

    made = @finalist(notes) else panic("the nail ruled out {@source.name}")
    after = @marks(notes, made)
    expect (made.outline, made.course.cm) == (first.outline, first.course.cm)
    expect after.map(mark => (mark.stone, mark.lap, mark.at))
      == before.map(mark => (mark.stone, mark.lap, mark.at))
    expect after.any(mark => mark.stone == chosen.stone and mark.status == :set)
    expect riding_cm(@ground(notes), after) < riding_before
  }
}

// The route may be underway already, from before some roadwork ended. Its limits are then made the
// route's very figures, so that a nail that added to one of them would lose it.
test "setting a mark never changes its course's route or length, or moves a mark" (seed: u32) {
  var rng = random.new(seed)
  for drawn in draw_trials(edit rng) {
    var notes = Notebook {}, trial = copy drawn
    for _ in 0..rng.below(4) { trial.measure(edit notes, edit rng) }
    if rng.below(2) == 0 { trial.closed.retain(_ => rng.below(2) == 0) }
    first = trial.finalist(notes) else continue
    trial.limits = Limits {
      climb_m: first.climb_cm.ceil_div(100),
      sharp_turns: first.sharp_turns.size,
      marshals: first.marshals.size,
    }

    trial.set_marks(edit notes, first, edit rng)
  }
}

// In a race of an even number of kilometers, a mark is often on or just past the exact spot.
test "setting a mark doesn't draw the turnaround off the nail that a leeway gave it" (seed: u32) {
  var rng = random.new(seed)
  for drawn in draw_trials(edit rng) {
    var notes = Notebook {}, trial = Trial { ..drawn, leeway_cm: 20_00 }
    trial.request.wanted_cm =
      trial.request.wanted_cm.ceil_div(2000_00) * 2000_00 - rng.below(2) * 6_00
    trial.scatter_nails(edit notes, edit rng)
    if trial.finalist(notes) is some(first) { trial.set_marks(edit notes, first, edit rng) }
  }
}

// Nails are set on both sides of the finalist's exact spot, from either end of the block. Half the
// time the limit on climb has nothing to spare.
fn Trial.scatter_nails(edit self, edit notes: Notebook, edit rng: random.Rng) {
  made = @finalist(notes) else return
  exact = made.exact_outline().turn else return
  length = @ground(notes).length(exact.way)
  for _ in 0..=rng.below(3) {
    nail = Mark { way: exact.way, cm: exact.cm - 8_00 + rng.below(30_00) }
    if not 0 < nail.cm < length { continue }
    notes.add_nail(if rng.below(3) == 0 { from_other_end(nail, length) } else { nail })
  }

  if rng.below(2) == 0 { @limits.climb_m = made.climb_cm.ceil_div(100) }
}

// Walks out from the exact spot a centimeter at a time, to the first nail that will do.
fn Trial.turn_by_walking(self, notes: Notebook, exact: Outline) -> Mark? {
  (spot, today, wanted_cm) = (try exact.turn, @ground(notes), @request.wanted_cm)
  measured = today.survey.block_cm.get(spot.way.block)
  nails = today.survey.nails.filter(nail => nail.way.block == spot.way.block)
  for cm in spot.cm - @leeway_cm..=spot.cm + @leeway_cm {
    turn = Mark { way: spot.way, cm }
    if not nails.any(nail => nail == turn or (nail.way != turn.way and measured == nail.cm + cm)) {
      continue
    }

    made = make_offer(today, @source, Outline { ..exact, turn }, wanted_cm) else continue
    if 100 * made.course.cm <= 101 * wanted_cm and @limits.allow(made) { return turn }
  }

  spot
}

test "a finalist turns at the nearest nail that will do, and none is lost to a leeway" (seed: u32) {
  var rng = random.new(seed)
  for drawn in draw_trials(edit rng) {
    var notes = Notebook {}, trial = copy drawn
    for _ in 0..rng.below(3) { trial.measure(edit notes, edit rng) }
    trial.scatter_nails(edit notes, edit rng)
    without = trial.finalist(notes)
    trial.leeway_cm = 1_00 * rng.below(21)
    found = trial.finalist(notes)
    expect (found is none) == (without is none)
    (some(made), some(before)) = (found, without) else continue

    exact = made.exact_outline()
    over_cm = exact.laps * exact.lap_cm(trial.ground(notes)) - trial.request.wanted_cm
    expect over_cm >= 0 and (exact.turn is none or over_cm < 2 * exact.laps)
    expect made.outline.turn == trial.turn_by_walking(notes, exact)
    expect made == before or made.fresh_cm < before.fresh_cm
  }
}

test "a route that's underway keeps its streets, whatever the leeway was or becomes" (seed: u32) {
  var rng = random.new(seed)
  for drawn in draw_trials(edit rng) {
    var notes = Notebook {}, trial = Trial { ..drawn, leeway_cm: 1_00 * rng.below(21) }
    trial.scatter_nails(edit notes, edit rng)
    begun = trial.finalist(notes) else continue
    notes.keep_route(route_of(begun, trial.ground(notes), trial.request))
    for leeway_cm in [0, 1_00 * rng.below(21), 20_00] {
      trial.leeway_cm = leeway_cm
      made = trial.finalist(notes) else panic("the leeway ruled out {trial.source.name}")
      turn = trial.turn_by_walking(notes, begun.exact_outline())
      expect made.outline == Outline { ..begun.outline, turn }
    }
  }
}

// Each race is compared with a notebook that has the same measurements, and only its own routes.
test "a race's finalist doesn't depend on the routes that were begun for other distances" (
  seed: u32,
) {
  var rng = random.new(seed), begun = List<Underway>()
  var session = draw_session(edit rng)
  for _ in 0..30 {
    (finalists, wanted_cm) = (session.finalists(), session.request.wanted_cm)
    var alone = copy session
    alone.notes = Notebook { ..alone.notes, underway: none, also_underway: [] }
    for route in begun {
      if route.wanted_cm == wanted_cm { alone.notes.keep_route(route) }
    }

    expect finalists.map(made => made.outline) == alone.finalists().map(made => made.outline)

    if finalists.is_empty() or rng.below(2) == 0 {
      session.change_race(edit rng)
      continue
    }

    made = finalists[rng.below(finalists.size)]
    if rng.below(4) == 0 { session.file(made) }
    if session.measure(made, edit rng) { begun.push(session.notes.routes()[0]) }
  }
}

test "setting a nail or a mark never changes its own course's marshals" (seed: u32) {
  var rng = random.new(seed)
  var session = draw_session(edit rng)
  for _ in 0..30 {
    finalists = session.finalists()
    if finalists.is_empty() or rng.below(4) == 0 {
      session.change_race(edit rng)
      continue
    }

    made = finalists[rng.below(finalists.size)]
    if rng.below(4) == 0 { session.file(made) }
    _ = session.measure(made, edit rng)
    if made.rides.any(ride => ride.is_whole_block) { continue }
    expect session.finalist(made.source.name)?.marshals == made.marshals
  }
}
