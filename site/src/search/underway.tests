// When a route that's underway stays its course's finalist, and when it's let go.
import random
import ../rules/ground { BlockPoint, Ground }
import ../rules/notebook { Underway }
import ../rules/offer { Offer, Request, StartArea }
import ../rules/outline { Outline }
import ../rules/shortlist { Limits }
import ../wrenmouth/plan { wrenmouth }
import ../wrenmouth/sessions { Session, draw_closures, draw_session }
import ../wrenmouth/trials { draw_trials, ride_or_read, uses }
import ./search { refit }

// The start area is wide enough for most of the old courses.
fn draw_wide_race(edit rng: random.Rng) -> Session {
  closed = draw_closures(edit rng, 12)
  area = StartArea { center: rng.below(wrenmouth.junctions.size), radius_m: 1200 }
  Session { request: Request { wanted_cm: 3000_00 + rng.below(9000_00), area }, closed }
}

fn draw_unfinished(finalists: [Offer], edit rng: random.Rng) -> Offer? {
  unfinished = finalists.filter(made => not made.rides.is_empty())
  if unfinished.is_empty() { none } else { unfinished[rng.below(unfinished.size)] }
}

// The turnaround would have to go past its block's end, where the course is or nothing is open.
fn has_run_out_of_street(ground: Ground, shape: Outline, wanted_cm: Int) -> Bool {
  way = shape.turn?.way else return false
  longest = Outline { ..shape, turn: BlockPoint { way, cm: ground.length(way) } }
  is_blocked = shape.ways().any(other => other.from == way.to)
    or wrenmouth.exits[way.to].all(
      onward => onward.block == way.block or not ground.is_open(onward)
    )
  is_blocked and longest.lap_cm(ground) * shape.laps < wanted_cm
}

// What came up in a run of `measure_in_turns`, so that a fixed seed can be held to its purpose.
data Met { has_kept_despite_another: Bool = false, has_turned_off_sooner: Bool = false }

// Goes from one finalist to another, doing a ride for each, and watches the routes of those begun.
fn measure_in_turns(seed: u32) -> Met {
  var rng = random.new(seed), met = Met {}
  var session = draw_wide_race(edit rng), begun = Map<Text, Outline>()
  var unheld = List<Text>(), latest = ""
  for _ in 0..8 {
    (finalists, afresh) = (session.finalists(), session.afresh().finalists())
    for made in finalists {
      (name, now) = (made.source.name, made.outline)
      was = begun.get(name) else continue
      expect (now.start, now.laps) == (was.start, was.laps)
      expect now.without_spur().ways() == was.without_spur().ways()
      if not now.spur().starts_with(was.spur()) and not was.spur().starts_with(now.spur()) {
        expect has_run_out_of_street(session.ground(), was, session.request.wanted_cm)
        met.has_turned_off_sooner = true
      }

      // The search itself gave this route, until a ride for another course drew it elsewhere.
      if name != latest and unheld.has(name) and not afresh.has(made) {
        met.has_kept_despite_another = true
      }
    }

    unheld = finalists.filter(made => afresh.has(made)).map(made => made.source.name)
    made = draw_unfinished(finalists, edit rng) else break
    session.ride(made, error_cm: rng.below(6_00) - 3_00)
    latest = made.source.name
    begun[latest] = made.outline
  }

  met
}

test "each finalist that's been begun keeps its route" (seed: u32) { _ = measure_in_turns(seed) }

// Few seeds come to this. Seed 16 did before the search changed, and is kept for the bug it found.
test "a finalist keeps its route after a measurement for another" {
  _ = measure_in_turns(16)
  expect measure_in_turns(2348).has_kept_despite_another
}

test "a begun spur that has to grow, and meets its own lap, turns off sooner" {
  expect measure_in_turns(2155608903).has_turned_off_sooner
}

// He measures under a limit, which brings out routes that wouldn't be finalists without it.
test "removing all that was measured leaves the finalists as they were" (seed: u32) {
  var rng = random.new(seed)
  untouched = draw_wide_race(edit rng)
  var session = Session { ..untouched, limits: Limits { marshals: 2 + rng.below(4) } }
  for _ in 0..4 {
    session.ride(draw_unfinished(session.finalists(), edit rng) else break)
  }

  var notes = copy session.notes
  while notes.readings.size + notes.nails.size > 0 {
    at = rng.below(notes.readings.size + notes.nails.size)
    if at < notes.nails.size {
      notes.forget_nail(copy notes.nails[at])
    } else {
      notes.forget_block(notes.readings[at - notes.nails.size].block)
    }
  }

  expect Session { ..untouched, notes }.verdicts() == untouched.verdicts()
}

// The closures change a block at a time, often where it could matter to the route.
test "a route that's underway gives way only as the roadwork requires" (seed: u32) {
  var rng = random.new(seed), trials = draw_trials(edit rng)
  for edit trial in trials {
    for _ in 0..=rng.below(2) { ride_or_read(edit trial, edit rng) }
    begun = trial.notes.underway.first() else continue
    source = (trial.notes.courses + trial.archived)[0]
    kept = refit(trial.ground(), source, begun, trial.request) else continue
    if not trial.limits.allow(kept) { continue }

    nearby = (kept.outline.ways() + begun.outline.spur()).flat_map(
      way => wrenmouth.exits[way.to].map(exit => exit.block)
    )
    var later = copy trial
    for _ in 0..6 {
      if rng.below(2) == 0 {
        later.closed.add(nearby[rng.below(nearby.size)])
      } else {
        later.closed.retain(_ => rng.below(3) == 0)
      }

      searched = later.afresh().first_finalist()
      is_spoiled = later.closed.any(block => uses(kept, block))
      has_reopened = trial.closed.any(block => not later.closed.has(block))
      gives_way = is_spoiled or (has_reopened and searched?.fresh_cm == 0)
      expect later.first_finalist()?.outline
        == if gives_way { searched?.outline } else { kept.outline }
    }
  }
}

// Each race is compared with a notebook that has the same measurements, and only its own routes.
test "a race's finalist doesn't depend on the routes that were begun for other distances" (
  seed: u32,
) {
  var rng = random.new(seed), all_begun = List<Underway>()
  var session = draw_session(edit rng)
  for _ in 0..30 {
    (finalists, wanted_cm) = (session.finalists(), session.request.wanted_cm)
    var alone = session.afresh()
    for begun in all_begun {
      if begun.wanted_cm == wanted_cm { alone.notes.put_underway(begun) }
    }

    expect finalists.map(made => made.outline) == alone.finalists().map(made => made.outline)

    if finalists.is_empty() or rng.below(2) == 0 {
      session.change_race(edit rng)
      continue
    }

    made = finalists[rng.below(finalists.size)]
    if rng.below(4) == 0 { session.file(made) }
    if session.measure(made, edit rng) { all_begun.push(session.notes.underway[0]) }
  }
}
