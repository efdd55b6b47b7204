// Setting a mark or a nail leaves its own course alone.
import random
import ../rules/marks { riding_cm }
import ../rules/offer { Offer }
import ../wrenmouth/plan { wrenmouth }
import ../wrenmouth/sessions { Session, draw_session }
import ../wrenmouth/trials { draw_trials, ride_or_read, scatter_nails, tightest_limits }

// Sets three marks. If the course runs past its exact spot, those on that block come first.
fn watch_marks_set(edit trial: Session, first: Offer, edit rng: random.Rng) {
  var made = copy first
  for _ in 0..3 {
    before = trial.marks(made)
    ready = before.filter(mark => mark.status == :ready)
    if ready.is_empty() { break }
    by_turn = ready.filter(mark => mark.at.way == made.outline.turn?.way)
    pool = if made.past_exact_cm > 0 and not by_turn.is_empty() { by_turn } else { ready }
    chosen = pool[rng.below(pool.size)]
    riding_before = riding_cm(trial.ground(), before)
    trial.set_nail(made, chosen.at)
    expect trial.notes.is_on(wrenmouth)

    made = trial.first_finalist() else panic("the nail ruled out {first.source.name}")
    after = trial.marks(made)
    expect (made.outline, made.course.cm) == (first.outline, first.course.cm)
    expect after.map(mark => (mark.stone, mark.lap, mark.at))
      == before.map(mark => (mark.stone, mark.lap, mark.at))
    expect after.any(mark => mark.stone == chosen.stone and mark.status == :set)
    expect riding_cm(trial.ground(), after) < riding_before
  }
}

// The route may be underway already, from before some roadwork ended. Its limits are then made the
// route's very figures, so that a nail that added to one of them would lose it.
test "setting a mark never changes its course's route or length, or moves a mark" (seed: u32) {
  var rng = random.new(seed), trials = draw_trials(edit rng)
  for edit trial in trials {
    for _ in 0..rng.below(4) { ride_or_read(edit trial, edit rng) }
    if rng.below(2) == 0 { trial.closed.retain(_ => rng.below(2) == 0) }
    first = trial.first_finalist() else continue
    trial.limits = tightest_limits(first)
    watch_marks_set(edit trial, first, edit rng)
  }
}

// In a race of an even number of kilometers, a mark is often on or just past the exact spot.
test "setting a mark doesn't draw the turnaround off the nail that a leeway gave it" (seed: u32) {
  var rng = random.new(seed), trials = draw_trials(edit rng)
  for edit trial in trials {
    trial.leeway_cm = 20_00
    trial.request.wanted_cm =
      trial.request.wanted_cm.ceil_div(2000_00) * 2000_00 - rng.below(2) * 6_00
    scatter_nails(edit trial, edit rng)
    if trial.first_finalist() is some(first) { watch_marks_set(edit trial, first, edit rng) }
  }
}

test "setting a nail or a mark never changes its own course's marshals" (seed: u32) {
  var rng = random.new(seed)
  var session = draw_session(edit rng)
  for _ in 0..30 {
    finalists = session.finalists()
    if finalists.is_empty() or rng.below(4) == 0 {
      session.change_race(edit rng)
      continue
    }

    made = finalists[rng.below(finalists.size)]
    if rng.below(4) == 0 { session.file(made) }
    _ = session.measure(made, edit rng)
    if made.rides.any(ride => ride.is_whole_block) { continue }
    expect session.finalist(made.source.name)?.marshals == made.marshals
  }
}
