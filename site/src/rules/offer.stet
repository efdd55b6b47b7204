// What the measurer asks for, and what he's offered.
import json { Json }
import ./course { Course, Piece, lay_out, may_be_offered }
import ./fieldwork { Ride, are_rides_for }
import ./geometry { Point }
import ./ground { BlockPoint, Ground, Survey, length_of }
import ./outline {
  Outline, hides_no_turn, is_lap_of, laps_add_up, length_of_lap, length_of_spans,
  turns_only_where_named,
}
import ./terrain
import ./town { JunctionId, Town }
import ./turnaround { Move }

pub data OldCourse { name: Text, year: Int, outline: Outline }
pub OldCourse is Json

pub data StartArea { center: JunctionId, radius_m: Int }

pub fn StartArea.meters_to(self, town: Town, junction: JunctionId) -> F64 {
  town.junctions[@center].at.distance_to(town.junctions[junction].at)
}

pub fn StartArea.has(self, town: Town, junction: JunctionId) -> Bool {
  @meters_to(town, junction) <= F64(@radius_m)
}

pub data Request { wanted_cm: Int, area: StartArea }

// A course that's been made from an old one, with the figures that it's judged by. Its
// route's exact spot is the nearest that the turnaround could be without leaving it short.
pub data Offer {
  source: OldCourse,
  outline: Outline,
  course: Course,
  move: Move,
  past_exact_cm: Int,
  rides: List<Ride>,
  fresh_cm: Int,
  climb_cm: Int,
  sharp_turns: List<Point>,
  marshals: List<JunctionId>,
}

pub fn Offer.first_lap(self) -> [Piece] {
  require @outline.laps >= 1

  // The claims below call this, and would say nothing of an offer for which it panicked.
  claim never panics

  @course.pieces[..@course.pieces.size / @outline.laps]
}

// While it has, a reading may move its exact spot and its marks.
pub fn Offer.has_block_to_measure(self) -> Bool { @rides.any(ride => ride.is_whole_block) }

// Whole blocks come first, since their readings move the turnaround.
pub fn Offer.rides_in_order(self) -> List<Ride> {
  @rides.sorted_by(ride => not ride.is_whole_block)
}

// Its route, turning on the exact spot.
pub fn Offer.exact_outline(self) -> Outline {
  turn = @outline.turn else return @outline
  Outline { ..@outline, turn: BlockPoint { way: turn.way, cm: turn.cm - @past_exact_cm } }
}

// Whether the point is on the exact spot or beyond it, and short of the turnaround.
pub fn Offer.runs_past(self, point: BlockPoint) -> Bool {
  @outline.turn is some(turn) and point.way == turn.way and 0 < turn.cm - point.cm <= @past_exact_cm
}

// Pulling the turnaround back by `past_exact_cm` leaves the course long enough, and a centimeter
// more leaves it short.
pub spec fn has_true_exact_spot(made: Offer, ground: Ground, wanted_cm: Int) -> Bool {
  opaque

  laps = made.outline.laps
  if made.outline.turn is none { return made.past_exact_cm == 0 }
  laps >= 1
    and made.past_exact_cm >= 0
    and made.course.cm == laps * length_of_lap(ground, made.outline)
    and wanted_cm <= made.course.cm - 2 * laps * made.past_exact_cm < wanted_cm + 2 * laps
}

// Each centimeter at the turnaround adds two to every lap.
fn past_exact_spot(outline: Outline, over_cm: Int) -> Int {
  proved require outline.laps >= 1 and over_cm >= 0
  claim (result == 0) == (outline.turn is none or over_cm < 2 * outline.laps)
  claim if outline.turn is not none {
    result >= 0 and 0 <= over_cm - 2 * outline.laps * result < 2 * outline.laps
  }

  if outline.turn is none { 0 } else { over_cm / (2 * outline.laps) }
}

// A route has one exact spot, wherever on that block it turns.
pub proof fn shares_exact_spot(
  ground: Ground,
  made: Offer,
  moved: Offer,
  exact: BlockPoint,
  nail: BlockPoint,
  wanted_cm: Int,
) {
  require has_true_exact_spot(made, ground, wanted_cm)
    and has_true_exact_spot(moved, ground, wanted_cm)
  require made.outline.turn == exact and made.past_exact_cm == 0
  require moved.outline == Outline { ..made.outline, turn: nail }
  claim moved.past_exact_cm == nail.cm - exact.cm
}

// The outline is what's drawn, filed and saved as the route. The course starts where it does, and
// runs just its streets, to its turnaround, for as many laps as it says.
spec fn follows(course: Course, shape: Outline, ground: Ground) -> Bool {
  opaque

  spans = course.pieces.map(piece => piece.span)
  shape.is_on(ground.town) and 1 <= shape.laps <= 10 and {
    lap = spans[..spans.size / shape.laps]
    course.pieces[0].start == :junction(shape.start)
      and is_lap_of(ground, lap, shape)
      and spans == lap.repeat(shape.laps)
  }
}

// The plan draws only the first lap, so the others have to be the same.
spec fn is_drawn_whole(made: Offer) -> Bool {
  made.outline.laps >= 1
    and made.first_lap().map(piece => piece.span).repeat(made.outline.laps)
      == made.course.pieces.map(piece => piece.span)
}

spec fn has_true_fieldwork(made: Offer, ground: Ground) -> Bool {
  are_rides_for(made.rides, ground.survey, made.course.pieces)
    and made.fresh_cm == made.rides.sum(ride => (ride.to_cm - ride.from_cm).abs())
}

// The page says "Nothing" when there's no fresh measuring, and lets a course with no rides be
// filed. Neither happens while a piece is an estimate. Nor is there a ride of no length, which
// could be done for ever without settling anything.
spec fn hides_no_estimate(made: Offer) -> Bool {
  is_measured = every piece in made.course.pieces { not piece.needs_measuring }
  (made.fresh_cm == 0) == is_measured
    and made.rides.is_empty() == is_measured
    and every ride in made.rides { ride.from_cm != ride.to_cm }
}

spec fn has_true_terrain(made: Offer, ground: Ground) -> Bool {
  made.climb_cm == terrain.total_rise(ground, made.course)
    and made.sharp_turns.size == terrain.count_of_sharp_turns(ground, made.course)
    and terrain.are_posts_for(made.marshals, ground, made.course)
}

// The course keeps the rules in SPEC.md, and the offer's outline and figures are that course's.
pub spec fn is_honest(made: Offer, ground: Ground, wanted_cm: Int) -> Bool {
  opaque

  may_be_offered(made.course, ground, wanted_cm)
    and follows(made.course, made.outline, ground)
    and is_drawn_whole(made)
    and turns_only_where_named(made.course.pieces.map(piece => piece.span), made.outline)
    and turnaround.is_kind_of_move(ground, made.move, made.source.outline.turn, made.outline.turn)
    and has_true_fieldwork(made, ground)
    and hides_no_estimate(made)
    and has_true_terrain(made, ground)
}

// Nails don't move the runners, so a route has the same marshals whichever of them are set.
pub proof fn nails_leave_marshals_alone(
  ground: Ground,
  nails: List<BlockPoint>,
  before: Offer,
  after: Offer,
  wanted_cm: Int,
) {
  spec nailed = Ground { ..ground, survey: Survey { ..ground.survey, nails } }

  require is_honest(before, ground, wanted_cm) and is_honest(after, nailed, wanted_cm)
  require before.outline == after.outline

  claim every id: JunctionId { before.marshals.has(id) == after.marshals.has(id) }

  // Both have the marshals of the route itself.
  prove every id: JunctionId { before.marshals.has(id) == after.marshals.has(id) } by {
    marshals_follow_route(ground, before, wanted_cm, id)
    marshals_follow_route(nailed, after, wanted_cm, id)
  }
}

proof fn marshals_follow_route(ground: Ground, made: Offer, wanted_cm: Int, id: JunctionId) {
  require is_honest(made, ground, wanted_cm)
  claim made.marshals.has(id)
    == (terrain.is_on_route(ground, made.outline, id) and town.is_on_main_road(ground.town, id))

  spec spans = made.course.pieces.map(piece => piece.span)
  prove every i, span in spans {
    span == made.course.pieces[i].span and 0 <= span.to_cm <= length_of(ground, span.way.block)
  }

  terrain.laps_keep_to_route(
    ground,
    made.course.pieces,
    spans[..spans.size / made.outline.laps],
    made.outline,
    id,
  )
}

fn course_along(ground: Ground, shape: Outline, wanted_cm: Int) -> Course? {
  claim if result is some(laid) { may_be_offered(laid, ground, wanted_cm) }
  claim if result is some(laid) { follows(laid, shape, ground) }
  claim if result is some(laid) {
    turns_only_where_named(laid.pieces.map(piece => piece.span), shape)
  }

  claim if result is some(laid) { laid.cm == shape.laps * length_of_lap(ground, shape) }
  claim if result is some(laid) {
    every piece in laid.pieces { fieldwork.has_known_near_end(ground.survey, piece.span) }
  }

  if not shape.is_on(ground.town) or shape.has_hidden_turn() { return none }
  spans = shape.spans(ground)
  laid = try lay_out(ground, spans, wanted_cm)
  spec lap = spans[..spans.size / shape.laps]
  prove every i, span in spans { span == laid.pieces[i].span and span.to_cm >= 0 }
  prove laid.cm == length_of_spans(spans)
  proof laps_add_up(ground, lap, shape)
  proof hides_no_turn(ground, spans, shape)
  laid
}

// Returns none if the outline breaks any of a course's rules.
pub fn make_offer(ground: Ground, source: OldCourse, outline: Outline, wanted_cm: Int) -> Offer? {
  claim if result is some(offer) { is_honest(offer, ground, wanted_cm) }
  claim if result is some(offer) { has_true_exact_spot(offer, ground, wanted_cm) }
  claim if result is some(offer) {
    (offer.past_exact_cm == 0)
      == (outline.turn is none or offer.course.cm - 2 * outline.laps < wanted_cm)
  }

  claim if result is some(offer) { offer.source == source and offer.outline == outline }
  claim if result is some(offer) {
    offer.course.cm == outline.laps * length_of_lap(ground, outline)
  }

  laid = try course_along(ground, outline, wanted_cm)
  rides = fieldwork.rides_for(ground, laid)
  proof fieldwork.rides_have_length(ground, laid, rides)
  Offer {
    source,
    outline,
    course: laid,
    move: turnaround.move_between(ground, source.outline, outline),
    past_exact_cm: past_exact_spot(outline, laid.cm - wanted_cm),
    rides,
    fresh_cm: rides.sum(ride => ride.cm()),
    climb_cm: terrain.climb_cm(ground, laid),
    sharp_turns: terrain.sharp_turns(ground, laid),
    marshals: terrain.marshal_posts(ground, laid),
  }
}
