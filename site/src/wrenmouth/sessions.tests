// A measurer's sessions, drawn at random. He goes back and forth between a few races, measures,
// sets marks and files courses, while the roadwork, the limits and the leeway change.
import random
import ../rules/ground { Ground, Mark }
import ../rules/marks { marks_for }
import ../rules/notebook { Notebook, Reading, Underway }
import ../rules/offer { Offer, OldCourse, Request, StartArea }
import ../rules/shortlist { Limits }
import ../rules/town { BlockId }
import ../search/verdict { judge }
import ./archive
import ./plan { wrenmouth }

// He works from just one of the courses on file, so that his steps bear on each other.
pub data Session {
  source: OldCourse,
  distances: List<Int>,
  request: Request,
  closed: Set<BlockId>,
  limits: Limits = Limits {},
  leeway_cm: Int = 0,
  notes: Notebook = Notebook {},
}

// The first two distances are near enough for a leeway to reach from one's nail to the other's.
pub fn draw_session(edit rng: random.Rng) -> Session {
  source = archive.courses[rng.below(archive.courses.size)]
  wanted_cm = 1000_00 * (2 + rng.below(9))
  Session {
    source,
    distances: [wanted_cm, wanted_cm + 1_00 * rng.below(30), wanted_cm / 2, wanted_cm * 2],
    request: Request { wanted_cm, area: StartArea { center: source.outline.start, radius_m: 500 } },
    closed: Set.of(List.filled_by(rng.below(8), _ => rng.below(wrenmouth.blocks.size))),
  }
}

pub fn Session.ground(self) -> Ground {
  Ground { town: wrenmouth, survey: @notes.added_to(archive.survey), closed: @closed }
}

pub fn Session.finalists(self) -> List<Offer> {
  judge(
    @ground(),
    archive.survey,
    @notes.courses + [@source],
    @request,
    @limits,
    @notes.routes(),
    leeway_cm: @leeway_cm,
    filed: @notes.courses,
  ).finalists
}

pub fn Session.finalist(self, name: Str) -> Offer? {
  @finalists().first_where(made => made.source.name == name)
}

pub fn Session.set_nail(edit self, made: Offer, nail: Mark) {
  @notes.keep_route(Underway(made, @ground(), @request.wanted_cm, @notes.routes(), new_nail: nail))
  @notes.add_nail(nail)
}

// Does the finalist's next ride, or else sets a mark. Returns false if there's neither to do.
pub fn Session.measure(edit self, made: Offer, edit rng: random.Rng) -> Bool {
  ready = marks_for(@ground(), made, :both, @request.wanted_cm).filter(it => it.status == :ready)
  match made.rides.min_by(next => not next.is_whole_block) {
    some(ride) if ride.is_whole_block => {
      @notes.keep_route(Underway(made, @ground(), @request.wanted_cm, @notes.routes()))
      @notes.add_reading(Reading { block: ride.way.block, cm: ride.to_cm + rng.below(3_00) })
    }
    some(ride) => @set_nail(made, Mark { way: ride.way, cm: ride.to_cm })
    none if ready.is_empty() => return false
    none => @set_nail(made, ready[rng.below(ready.size)].at)
  }

  true
}

pub fn Session.file(edit self, made: Offer) {
  if made.rides.is_empty() and not @notes.courses.any(filed => filed.outline == made.outline) {
    name = "Filed {@notes.courses.size}"
    @notes.courses.insert(0, OldCourse { name, year: 2027, outline: made.outline })
  }
}

pub fn Session.change_race(edit self, edit rng: random.Rng) {
  ways = @source.outline.ways()
  match rng.below(8) {
    0..=2 => @request.wanted_cm = @distances[rng.below(@distances.size)]
    3 | 4 => @leeway_cm = [0, 1_00 * rng.below(21), 20_00][rng.below(3)]
    5 => @closed.add(ways[rng.below(ways.size)].block)
    6 => @closed.retain(_ => rng.below(2) == 0)
    else => @limits.sharp_turns = if @limits == Limits {} { 1 + rng.below(4) } else { none }
  }
}
