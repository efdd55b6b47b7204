// Sessions that try every old course in turn, each in a drawn race of its own.
import random
import ../rules/ground { BlockPoint }
import ../rules/notebook { Notebook, Reading }
import ../rules/offer { Offer, OldCourse, Request, StartArea }
import ../rules/shortlist { Limits }
import ../rules/town { BlockId }
import ./archive
import ./plan { wrenmouth }
import ./races { from_other_end }
import ./sessions { Session, draw_closures, next_ride }

// A session with just this old course, and a race that starts near it.
fn draw_trial(edit rng: random.Rng, source: OldCourse, is_filed: Bool) -> Session {
  ways = source.outline.ways()
  area = StartArea { center: ways[rng.below(ways.size)].from, radius_m: rng.below(800) }
  Session {
    archived: if is_filed { [] } else { [source] },
    notes: Notebook { courses: if is_filed { [source] } else { [] } },
    request: Request { wanted_cm: 1000_00 + rng.below(11_000_00), area },
    limits: if rng.below(3) == 0 { Limits { marshals: 2 + rng.below(4) } } else { Limits {} },
    closed: draw_closures(edit rng, 25),
  }
}

// A trial for each course that came with the page, and for one that the measurer has made from it.
// He has filed that one, unless `may_file` is false.
pub fn draw_trials(edit rng: random.Rng, may_file: Bool = true) -> List<Session> {
  var trials = List<Session>()
  for source in archive.courses {
    trial = draw_trial(edit rng, source, false)
    if trial.first_finalist() is some(made) {
      trials.push(draw_trial(edit rng, OldCourse { ..source, outline: made.outline }, may_file))
    }

    trials.push(trial)
  }

  trials
}

// Any length that the page would accept.
pub fn draw_reading(edit rng: random.Rng, block: BlockId) -> Reading {
  plan_cm = wrenmouth.blocks[block].plan_cm
  Reading { block, cm: plan_cm - plan_cm / 10 + rng.below(2 * (plan_cm / 10) + 1) }
}

// Does a ride, or reads its block at any length, which may push the turnaround on to another.
pub fn ride_or_read(edit trial: Session, edit rng: random.Rng) {
  made = trial.first_finalist() else return
  way = next_ride(made)?.way else return
  (ground, reading) = (trial.ground(), draw_reading(edit rng, way.block))
  if not ground.is_measured(way) and reading.reaches_nails(ground) and rng.below(3) > 0 {
    trial.record_reading(made, reading)
  } else {
    trial.ride(made)
  }
}

// Nails are set on both sides of the finalist's exact spot, from either end of the block. Half the
// time the limit on climb has nothing to spare.
pub fn scatter_nails(edit trial: Session, edit rng: random.Rng) {
  made = trial.first_finalist() else return
  exact = made.exact_outline().turn else return
  length = trial.ground().length(exact.way)
  for _ in 0..=rng.below(3) {
    nail = BlockPoint { way: exact.way, cm: exact.cm - 8_00 + rng.below(30_00) }
    if not 0 < nail.cm < length { continue }
    trial.notes.add_nail(if rng.below(3) == 0 { from_other_end(nail, length) } else { nail })
  }

  if rng.below(2) == 0 { trial.limits.climb_m = made.climb_cm.ceil_div(100) }
}

// The limits that the offer only just keeps.
pub fn tightest_limits(made: Offer) -> Limits {
  Limits {
    climb_m: made.climb_cm.ceil_div(100),
    sharp_turns: made.sharp_turns.size,
    marshals: made.marshals.size,
  }
}

pub fn uses(made: Offer, block: BlockId) -> Bool {
  made.course.pieces.any(piece => piece.span.way.block == block)
}
