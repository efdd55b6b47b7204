// The fresh measuring that a course needs.
import ./course { Course, Piece }
import ./ground { Survey, is_nailed }
import ./town { Way }

// A stretch to ride: a whole block, or from a measured point to a new turnaround at `to_cm`.
pub data Ride { way: Way, from_cm: Int, to_cm: Int, is_whole_block: Bool }

pub fn Ride.cm(self) -> Int { (@to_cm - @from_cm).abs() }

// The nail or measured end of a block that's nearest to `cm`, on either side of it.
fn nearest_fixed_point(survey: Survey, way: Way, cm: Int) -> Int {
  var points = survey.nails_along(way)
  if survey.block_cm.get(way.block) is some(length) { points.push(length) }
  points.push(0)
  points.min_by(point => (i128(point) - i128(cm)).abs()) else 0
}

// A stretch is the same ride whichever way the runners take it.
fn ride_for(survey: Survey, piece: Piece) -> Ride {
  (way, to_cm) = (piece.span.way, max(piece.span.from_cm, piece.span.to_cm))
  if piece.is_whole_block() {
    forward = if way.from < way.to { way } else { way.reversed() }
    return Ride { way: forward, from_cm: 0, to_cm, is_whole_block: true }
  }

  Ride { way, from_cm: nearest_fixed_point(survey, way, to_cm), to_cm, is_whole_block: false }
}

// The ride is on the piece's block, and finds the distance to its far end. For part of a block, its
// distances are from the end that the runners enter by.
spec fn settles(ride: Ride, piece: Piece) -> Bool {
  span = piece.span
  ride.way.block == span.way.block
    and ride.to_cm == max(span.from_cm, span.to_cm)
    and (piece.is_whole_block() or (ride.way == span.way and not ride.is_whole_block))
}

// Whether the distance to the point that's `cm` along the way is known by measuring.
spec fn is_known(survey: Survey, way: Way, cm: Int) -> Bool {
  cm == 0 or survey.block_cm.get(way.block) == cm or is_nailed(survey, way, cm)
}

spec fn begins_at_nearest_known_point(survey: Survey, ride: Ride) -> Bool {
  is_known(survey, ride.way, ride.from_cm) and every cm: Int {
    if is_known(survey, ride.way, cm) {
      (ride.to_cm - ride.from_cm).abs() <= (ride.to_cm - cm).abs()
    }
  }
}

pub fn rides_for(survey: Survey, course: Course) -> List<Ride> {
  // No estimated piece is left out, and the measurer isn't sent out for nothing or sent twice.
  claim every piece in course.pieces {
    if piece.needs_measuring {
      any ride in result { settles(ride, piece) }
    }
  }

  claim every ride in result {
    any piece in course.pieces { piece.needs_measuring and ride == ride_for(survey, piece) }
  }

  claim every later in 0..result.size {
    every earlier in 0..later { result[earlier] != result[later] }
  }

  // He never starts from a guess, and never rides farther to a turnaround than he has to.
  claim every ride in result {
    if not ride.is_whole_block { begins_at_nearest_known_point(survey, ride) }
  }

  var rides = List<Ride>()
  for piece in course.pieces {
    ride = ride_for(survey, piece)
    if piece.needs_measuring and not rides.has(ride) { rides.push(ride) }
  }

  rides
}
