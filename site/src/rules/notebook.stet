// What the measurer has added to his files.
import json { Json }
import ./ground { BlockPoint, Ground, Survey }
import ./offer { Offer, OldCourse }
import ./outline { Outline }
import ./town { BlockId, Town }

pub data Reading { block: BlockId, cm: Int }
pub Reading is Json

// A route that he has begun to measure, with its distance and what was closed when he last did.
pub data Underway {
  source: Text,
  // This turns on the exact spot, so that it's the same route whatever the leeway.
  outline: Outline,
  wanted_cm: Int,
  closed: List<BlockId>,
  // With a leeway, a course runs past its exact spot to a nail. A mark that's set on that stretch
  // makes a nearer nail, which would draw the turnaround back to it. Setting a mark must never
  // change its course, so the route remembers those nails, and turns at one only when no other will
  // do.
  own_marks: List<BlockPoint> = [],
}

pub Underway is Json { own_marks as "passed_nails" }

// A route is found by its outline and not by its old course, so that its own marks still count once
// it's been filed.
pub fn marks_set_for(exact: Outline, underway: [Underway]) -> List<BlockPoint> {
  underway.first_where(begun => begun.outline == exact)?.own_marks else []
}

// `new_nail` is one that's being set, and isn't on the ground yet.
pub fn Underway.new(
  made: Offer,
  ground: Ground,
  wanted_cm: Int,
  underway: [Underway],
  new_nail: BlockPoint? = none,
) -> Underway {
  // A filed course may run past other nails too, which aren't its marks.
  earlier = marks_set_for(made.exact_outline(), underway)
  var nails = ground.survey.nails.filter(nail => earlier.has(nail))
  if new_nail is some(nail) { nails.push(nail) }
  Underway {
    source: made.source.name,
    outline: made.exact_outline(),
    wanted_cm,
    closed: ground.closed.keys(),
    own_marks: nails.filter(nail => made.runs_past(nail)),
  }
}

pub fn Underway.is_for(self, course: Str, wanted_cm: Int) -> Bool {
  @source == course and @wanted_cm == wanted_cm
}

pub data Notebook {
  readings: List<Reading> = [],
  nails: List<BlockPoint> = [],
  courses: List<OldCourse> = [],
  // The route that he measured for last comes first.
  underway: List<Underway> = [],
}

pub Notebook is Json

// A notebook once held a single route. It's still saved with the latest apart from the others, so
// that old notebooks open, and a tab with an older page can read a new one.
data SavedNotebook {
  readings: List<Reading> = [],
  nails: List<BlockPoint> = [],
  courses: List<OldCourse> = [],
  underway: Underway? = none,
  also_underway: List<Underway> = [],
}

pub SavedNotebook is Json

pub Notebook is StandIn {
  fn stand_in(self) -> SavedNotebook {
    SavedNotebook {
      readings: @readings,
      nails: @nails,
      courses: @courses,
      underway: @underway.first(),
      also_underway: @underway[min(@underway.size, 1)..],
    }
  }

  fn from_stand_in(take saved: SavedNotebook) -> Notebook? {
    var underway = saved.also_underway
    if saved.underway is some(latest) { underway.insert(0, latest) }
    Notebook { readings: saved.readings, nails: saved.nails, courses: saved.courses, underway }
  }
}

// Saving a notebook and opening it again loses nothing, and leaves its routes in their order.
pub proof fn opens_as_saved(notes: Notebook) {
  claim Notebook.from_stand_in(notes.stand_in()) == notes
}

// An old course has one route underway for each race distance.
pub fn Notebook.put_underway(edit self, begun: Underway) {
  claim @underway
    == [begun] + (old @underway).filter(
      other => other.source != begun.source or other.wanted_cm != begun.wanted_cm
    )
  claim identical(self, Notebook { ..old self, underway: @underway })

  // Measuring for one race never throws away what was begun for another.
  claim every other in old @underway {
    if other.wanted_cm != begun.wanted_cm { @underway.has(other) }
  }

  @underway.retain(other => not other.is_for(begun.source, begun.wanted_cm))
  @underway.insert(0, begun)
}

// Its routes go with it, or a course that's filed later under that name would be held to them.
pub fn Notebook.forget_course(edit self, name: Str) {
  claim @courses == (old @courses).filter(filed => filed.name != name)
  claim @underway == (old @underway).filter(begun => begun.source != name)
  claim @readings == old @readings and @nails == old @nails

  @courses.retain(filed => filed.name != name)
  @underway.retain(begun => begun.source != name)
}

pub fn Notebook.add_reading(edit self, reading: Reading) {
  claim @readings == (old @readings).filter(other => other.block != reading.block) + [reading]
  claim identical(self, Notebook { ..old self, readings: @readings })

  @readings.retain(other => other.block != reading.block)
  @readings.push(reading)
}

pub fn Notebook.add_nail(edit self, nail: BlockPoint) {
  claim @nails == if (old @nails).has(nail) { old @nails } else { old @nails + [nail] }
  claim identical(self, Notebook { ..old self, nails: @nails })

  if not @nails.has(nail) { @nails.push(nail) }
}

// Whether the notebook has a reading or a nail on one of the route's blocks.
fn Notebook.has_notes_on(self, begun: Underway) -> Bool {
  ways = begun.outline.ways()
  @readings.any(reading => ways.any(way => way.block == reading.block))
    or @nails.any(nail => ways.any(way => way.block == nail.way.block))
}

// The routes aren't shown, so one that outlasted its measurements could never be undone.
fn Notebook.release_routes(edit self) {
  claim @underway == (old @underway).filter(begun => (old self).has_notes_on(begun))
  claim @readings == old @readings and @nails == old @nails and @courses == old @courses

  @underway = @underway.filter(begun => @has_notes_on(begun))
}

// A nail may have been set by measuring back from the block's far end, so it goes with the reading.
pub fn Notebook.forget_block(edit self, block: BlockId) {
  claim every reading: Reading {
    @readings.has(reading) == ((old @readings).has(reading) and reading.block != block)
  }

  claim every nail: BlockPoint {
    @nails.has(nail) == ((old @nails).has(nail) and nail.way.block != block)
  }

  claim @courses == old @courses
  claim @underway == (old @underway).filter(begun => @has_notes_on(begun))

  @readings.retain(reading => reading.block != block)
  @nails.retain(nail => nail.way.block != block)
  @release_routes()
}

// Any nail that was set on its block afterward may have been measured from it, and so goes too.
pub fn Notebook.forget_nail(edit self, nail: BlockPoint) {
  spec earlier = (old @nails)[..(old @nails).find(nail) else (old @nails).size]
  claim every other: BlockPoint {
    @nails.has(other)
      == if other.way.block == nail.way.block {
        earlier.has(other)
      } else {
        (old @nails).has(other)
      }
  }

  claim @readings == old @readings and @courses == old @courses
  claim @underway == (old @underway).filter(begun => @has_notes_on(begun))

  at = @nails.find(nail) else @nails.size
  @nails = @nails[..at] + @nails[at..].filter(later => later.way.block != nail.way.block)
  @release_routes()
}

spec fn latest_cm(on_file: Survey, readings: [Reading], block: BlockId) -> Int? {
  latest = readings.last() else return on_file.block_cm.get(block)
  if latest.block == block {
    latest.cm
  } else {
    latest_cm(on_file, readings[..readings.size - 1], block)
  }
}

// Each block has its latest reading, or else the figure on file. No other passes for measured.
spec fn has_readings(survey: Survey, on_file: Survey, readings: [Reading]) -> Bool {
  every block: BlockId {
    survey.block_cm.get(block) == latest_cm(on_file, readings, block)
  }
}

pub fn Notebook.added_to(self, take survey: Survey) -> Survey {
  claim has_readings(result, old survey, @readings)
  claim result.nails == (old survey).nails + @nails

  for at, reading in @readings {
    invariant has_readings(survey, old survey, @readings[..at])
      and survey.nails == (old survey).nails

    survey.block_cm[reading.block] = reading.cm
  }

  survey.nails.extend(@nails)
  survey
}

// The plan is never a tenth out, so such a reading is a slip of the finger.
pub fn Reading.is_near_plan(self, town: Town) -> Bool {
  claim if town.blocks.get(@block) is some(block) and block.plan_cm >= 0 {
    result == (90 * block.plan_cm <= 100 * @cm <= 110 * block.plan_cm)
  }

  plan_cm = town.blocks.get(@block)?.plan_cm else return false
  plan_cm - plan_cm / 10 <= @cm <= plan_cm + plan_cm / 10
}

pub fn Reading.reaches_nails(self, ground: Ground) -> Bool {
  ground.survey.nails.all(nail => nail.way.block != @block or nail.cm < @cm)
}

// Saved text may have been written by hand, so it's checked against the town before it's used.
pub fn Notebook.is_on(self, town: Town) -> Bool {
  @readings.all(reading => reading.is_near_plan(town))
    and @nails.all(nail => nail.is_on(town))
    and @courses.all(filed => filed.outline.is_on(town))
    and @underway.all(begun => begun.outline.is_on(town))
}
