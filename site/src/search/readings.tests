// A reading that's taken for one course makes no other worse.
import random
import ../rules/notebook { Underway }
import ../wrenmouth/archive
import ../wrenmouth/plan { wrenmouth }
import ../wrenmouth/trials { draw_reading, draw_trials, uses }
import ./search { refit }

test "readings off a finalist's route neither rule it out nor add to its measuring" (seed: u32) {
  var rng = random.new(seed), trials = draw_trials(edit rng)
  for edit trial in trials {
    before = trial.first_finalist() else continue
    for block in 0..wrenmouth.blocks.size {
      if archive.survey.block_cm.has(block) or uses(before, block) or rng.below(2) == 0 { continue }
      trial.notes.add_reading(draw_reading(edit rng, block))
    }

    after = trial.first_finalist() else panic("the readings ruled out {before.source.name}")
    if after.outline.start == before.outline.start { expect after.fresh_cm <= before.fresh_cm }
  }
}

test "the finalist with no readings still competes when its own blocks are read" (seed: u32) {
  var rng = random.new(seed), trials = draw_trials(edit rng)
  for edit trial in trials {
    before = trial.first_finalist() else continue
    for block in 0..wrenmouth.blocks.size {
      if archive.survey.block_cm.has(block) or rng.below(2) == 0 { continue }
      trial.notes.add_reading(draw_reading(edit rng, block))
    }

    ground = trial.ground()
    as_it_was = Underway(before, ground, trial.request.wanted_cm, [])
    rival = refit(ground, before.source, as_it_was, trial.request) else continue
    if not trial.limits.allow(rival) { continue }
    after = trial.first_finalist() else panic("the readings ruled out {before.source.name}")
    if after.outline.start == rival.outline.start { expect after.fresh_cm <= rival.fresh_cm }
  }
}
