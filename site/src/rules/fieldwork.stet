// The fresh measuring that a course needs.
import ./course { Course, Piece, Span, may_be_offered }
import ./ground { Ground, Survey, is_nailed }
import ./town { Way }

// A stretch to ride: a whole block, or from a measured point to a new turnaround at `to_cm`.
pub data Ride { way: Way, from_cm: Int, to_cm: Int, is_whole_block: Bool }

pub fn Ride.cm(self) -> Int { (@to_cm - @from_cm).abs() }

// How far along the way each of its block's nails and measured ends is.
pub fn fixed_points(survey: Survey, way: Way) -> List<Int> {
  claim every cm: Int { result.has(cm) == is_known(survey, way, cm) }

  var points = survey.nails_along(way)
  if survey.block_cm.get(way.block) is some(length) { points.push(length) }
  points.push(0)
  points
}

// The one that's nearest to `cm`, on either side of it.
fn nearest_fixed_point(survey: Survey, way: Way, cm: Int) -> Int {
  fixed_points(survey, way).min_by(point => (i128(point) - i128(cm)).abs()) else 0
}

// A stretch is the same ride whichever way the runners take it.
fn ride_for(survey: Survey, piece: Piece) -> Ride {
  claim settles(result, piece)
  claim result.is_whole_block or begins_at_nearest_known_point(survey, result)

  (way, to_cm) = (piece.span.way, max(piece.span.from_cm, piece.span.to_cm))
  if piece.is_whole_block() {
    forward = if way.from < way.to { way } else { way.reversed() }
    return Ride { way: forward, from_cm: 0, to_cm, is_whole_block: true }
  }

  Ride { way, from_cm: nearest_fixed_point(survey, way, to_cm), to_cm, is_whole_block: false }
}

// The ride is on the piece's block, and finds the distance to its far end. For part of a block, its
// distances are from the end that the runners enter by.
spec fn settles(ride: Ride, piece: Piece) -> Bool {
  span = piece.span
  ride.to_cm == max(span.from_cm, span.to_cm) and match (piece.start, piece.end) {
    (:junction(_), :junction(_)) => ride.is_whole_block
      and ride.from_cm == 0
      and (ride.way == span.way or ride.way == span.way.reversed())
    else => not ride.is_whole_block and ride.way == span.way
  }
}

// Whether the distance to the point that's `cm` along the way is known by measuring.
pub spec fn is_known(survey: Survey, way: Way, cm: Int) -> Bool {
  cm == 0 or survey.block_cm.get(way.block) == cm or is_nailed(survey, way, cm)
}

pub spec fn begins_at_nearest_known_point(survey: Survey, ride: Ride) -> Bool {
  is_known(survey, ride.way, ride.from_cm) and every cm: Int {
    if is_known(survey, ride.way, cm) {
      (ride.to_cm - ride.from_cm).abs() <= (ride.to_cm - cm).abs()
    }
  }
}

// A whole block is the same stretch from either end.
spec fn are_same_stretch(one: Ride, other: Ride) -> Bool {
  if one.is_whole_block and other.is_whole_block { return one.way.block == other.way.block }
  one.way == other.way and one.to_cm == other.to_cm and one.is_whole_block == other.is_whole_block
}

spec fn leaves_none_out(rides: [Ride], pieces: [Piece]) -> Bool {
  every piece in pieces {
    if piece.needs_measuring {
      any ride in rides { settles(ride, piece) }
    }
  }
}

spec fn is_needed(ride: Ride, pieces: [Piece]) -> Bool {
  any piece in pieces { piece.needs_measuring and settles(ride, piece) }
}

spec fn has_no_repeats(rides: [Ride]) -> Bool {
  every later in 0..rides.size {
    every earlier in 0..later { not are_same_stretch(rides[earlier], rides[later]) }
  }
}

// No estimated piece is left out, and the measurer isn't sent out for nothing or sent twice. He
// never starts from a guess, and never rides farther to a turnaround than he has to.
pub spec fn are_rides_for(rides: [Ride], survey: Survey, pieces: [Piece]) -> Bool {
  leaves_none_out(rides, pieces) and has_no_repeats(rides) and every ride in rides {
    is_needed(ride, pieces) and (ride.is_whole_block or begins_at_nearest_known_point(survey, ride))
  }
}

pub fn rides_for(ground: Ground, course: Course) -> List<Ride> {
  proved require may_be_offered(course, ground, course.cm)
  claim are_rides_for(result, ground.survey, course.pieces)

  var rides = List<Ride>()
  for at, piece in course.pieces {
    invariant every ride in rides { is_usual_ride(ground, ride) }
    invariant are_rides_for(rides, ground.survey, course.pieces[..at])

    ride = ride_for(ground.survey, piece)
    if piece.needs_measuring and not rides.has(ride) { rides.push(ride) }
  }

  rides
}

// A stretch has only one such ride, so that `has` finds it.
spec fn is_usual_ride(ground: Ground, ride: Ride) -> Bool {
  way = ride.way
  if not ride.is_whole_block {
    return ride.from_cm == nearest_fixed_point(ground.survey, way, ride.to_cm)
  }

  ground.town.has_way(way)
    and way.from <= way.to
    and (ride.from_cm, ride.to_cm) == (0, ground.length(way))
}

// If an estimated piece's near end is known, its far end isn't, so there's some way to ride to it.
pub proof fn rides_have_length(ground: Ground, course: Course, rides: [Ride]) {
  require may_be_offered(course, ground, course.cm)
    and are_rides_for(rides, ground.survey, course.pieces)
  require every piece in course.pieces { has_known_near_end(ground.survey, piece.span) }
  claim every ride in rides { ride.from_cm != ride.to_cm }
  claim (rides.sum(ride => (ride.to_cm - ride.from_cm).abs()) == 0) == rides.is_empty()
  claim rides.is_empty() == every piece in course.pieces { not piece.needs_measuring }
}

pub spec fn has_known_near_end(survey: Survey, span: Span) -> Bool {
  near = min(span.from_cm, span.to_cm)
  near == 0 or (span.is_turn and is_nailed(survey, span.way, near))
}
