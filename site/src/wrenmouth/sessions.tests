// The measurer of the drawn tests. He asks `judge` and keeps his notebook as the page does, but
// without the page, so that many sessions can be drawn.
import random
import ../rules/fieldwork { Ride }
import ../rules/ground { BlockPoint, Ground }
import ../rules/marks { Mark, marks_for }
import ../rules/notebook { Notebook, Reading, Underway }
import ../rules/offer { Offer, OldCourse, Request, StartArea }
import ../rules/shortlist { Limits }
import ../rules/town { BlockId }
import ../search/inquiry { Inquiry }
import ../search/verdict { Verdicts, judge }
import ./archive
import ./plan { wrenmouth }

pub data Session {
  request: Request,
  closed: Set<BlockId>,
  // The old courses that he began with. Those that he files are in his notebook.
  archived: List<OldCourse> = archive.courses,
  limits: Limits = Limits {},
  leeway_cm: Int = 0,
  notes: Notebook = Notebook {},
  // The races that `change_race` goes back and forth between.
  distances: List<Int> = [],
}

pub fn draw_closures(edit rng: random.Rng, fewer_than: Int) -> Set<BlockId> {
  Set.of(List.filled_by(rng.below(fewer_than), _ => rng.below(wrenmouth.blocks.size)))
}

// He works from just one old course, so that his steps bear on each other. The first two distances
// are near enough for a leeway to reach from one's nail to the other's.
pub fn draw_session(edit rng: random.Rng) -> Session {
  source = archive.courses[rng.below(archive.courses.size)]
  wanted_cm = 1000_00 * (2 + rng.below(9))
  Session {
    archived: [source],
    distances: [wanted_cm, wanted_cm + 1_00 * rng.below(30), wanted_cm / 2, wanted_cm * 2],
    request: Request { wanted_cm, area: StartArea { center: source.outline.start, radius_m: 500 } },
    closed: draw_closures(edit rng, 8),
  }
}

pub fn Session.at_distance(self, wanted_cm: Int) -> Session {
  Session { ..self, request: Request { ..@request, wanted_cm } }
}

// The same measurements, with no route underway.
pub fn Session.afresh(self) -> Session {
  Session { ..self, notes: Notebook { ..@notes, underway: [] } }
}

pub fn Session.ground(self) -> Ground {
  Ground { town: wrenmouth, survey: @notes.added_to(archive.survey), closed: @closed }
}

pub fn Session.verdicts_on(self, ground: Ground) -> Verdicts {
  inquiry =
    Inquiry(ground, archive.survey, @notes, @request, limits: @limits, leeway_cm: @leeway_cm)
  judge(inquiry, @archived)
}

pub fn Session.verdicts(self) -> Verdicts { @verdicts_on(@ground()) }
pub fn Session.finalists(self) -> List<Offer> { @verdicts().finalists }
pub fn Session.first_finalist(self) -> Offer? { @finalists().first() }

pub fn Session.finalist(self, name: Str) -> Offer? {
  @finalists().first_where(made => made.source.name == name)
}

pub fn Session.marks(self, made: Offer) -> List<Mark> {
  marks_for(@ground(), made, :both, @request.wanted_cm)
}

pub fn Session.put_underway(edit self, made: Offer, new_nail: BlockPoint? = none) {
  @notes.put_underway(
    Underway(made, @ground(), @request.wanted_cm, @notes.underway, new_nail: new_nail)
  )
}

pub fn Session.record_reading(edit self, made: Offer, reading: Reading) {
  @put_underway(made)
  @notes.add_reading(reading)
}

pub fn Session.set_nail(edit self, made: Offer, nail: BlockPoint) {
  @put_underway(made, new_nail: nail)
  @notes.add_nail(nail)
}

// Whole blocks come first, since their readings move the turnaround.
pub fn next_ride(made: Offer) -> Ride? { made.rides.min_by(ride => not ride.is_whole_block) }

// Does the finalist's next ride. A whole block turns out `error_cm` longer than the plan says.
pub fn Session.ride(edit self, made: Offer, error_cm: Int = 0) {
  next = next_ride(made) else panic("{made.source.name} has nothing to measure")
  if next.is_whole_block {
    @record_reading(made, Reading { block: next.way.block, cm: next.to_cm + error_cm })
  } else {
    @set_nail(made, BlockPoint { way: next.way, cm: next.to_cm })
  }
}

// Does the finalist's next ride, or else sets a mark. Returns false if there's neither to do.
pub fn Session.measure(edit self, made: Offer, edit rng: random.Rng) -> Bool {
  if next_ride(made) is some(next) {
    @ride(made, error_cm: if next.is_whole_block { rng.below(3_00) } else { 0 })
    return true
  }

  ready = @marks(made).filter(mark => mark.status == :ready)
  if ready.is_empty() { return false }
  @set_nail(made, ready[rng.below(ready.size)].at)
  true
}

pub fn Session.file(edit self, made: Offer) {
  if made.rides.is_empty() and not @notes.courses.any(filed => filed.outline == made.outline) {
    name = "Filed {@notes.courses.size}"
    @notes.courses.insert(0, OldCourse { name, year: 2027, outline: made.outline })
  }
}

pub fn Session.change_race(edit self, edit rng: random.Rng) {
  ways = @archived[0].outline.ways()
  match rng.below(8) {
    0..=2 => @request.wanted_cm = @distances[rng.below(@distances.size)]
    3 | 4 => @leeway_cm = [0, 1_00 * rng.below(21), 20_00][rng.below(3)]
    5 => @closed.add(ways[rng.below(ways.size)].block)
    6 => @closed.retain(_ => rng.below(2) == 0)
    else => @limits.sharp_turns = if @limits == Limits {} { 1 + rng.below(4) } else { none }
  }
}
