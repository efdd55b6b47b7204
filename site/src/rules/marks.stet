// Where a course's kilometer and mile marks go, and the riding that it takes to set them.
import ./course { Course, Span, may_be_offered }
import ./fieldwork { Ride, are_rides_for, begins_at_nearest_known_point, fixed_points, is_known }
import ./ground { BlockPoint, Ground, Survey, length_of }
import ./milestones { Marking, Milestone, milestones_for }
import ./offer { Offer, is_honest }
import ./terrain

// Only a mark that's `ready` can be set. One that's `awaiting_turn` is set by the turnaround's
// nail.
pub table Status | label: Str {
  provisional    | "Provisional"
  ready          | "Not set"
  awaiting_turn  | "Awaits its nail"
  set            | "Set"
}

// A kilometer or mile mark. `piece` is the index of the piece that it's on. It has no ride if it's
// on a known point or the turnaround.
pub data Mark {
  stone: Milestone,
  lap: Int,
  piece: Int,
  at: BlockPoint,
  is_on_turn: Bool,
  ride: Ride?,
  status: Status,
}

// Following the pieces from the start to the mark gives its distance. Where two pieces or two laps
// meet, it's on the one that ends there.
spec fn is_at_its_distance(mark: Mark, course: Course, laps: Int) -> Bool {
  course.pieces.get(mark.piece) is some(piece) and {
    (span, cm, run_cm) = (piece.span, mark.at.cm, mark.stone.run_cm)
    mark.at.way == span.way
      and (span.from_cm < cm <= span.to_cm or span.to_cm <= cm < span.from_cm)
      and course.pieces[..mark.piece].sum(done => done.cm) + (cm - span.from_cm).abs() == run_cm
      and (mark.lap - 1) * course.cm < laps * run_cm <= mark.lap * course.cm
  }
}

// A spot can be given from either end of its block.
spec fn are_same_spot(ground: Ground, one: BlockPoint, other: BlockPoint) -> Bool {
  one == other
    or (other.way == one.way.reversed() and one.cm + other.cm == length_of(ground, one.way.block))
}

// No known point is nearer, and if one is as near, the runners have still to get there.
spec fn is_ride_to(ride: Ride, at: BlockPoint, survey: Survey, span: Span) -> Bool {
  (ride.way, ride.to_cm, ride.is_whole_block) == (at.way, at.cm, false)
    and begins_at_nearest_known_point(survey, ride)
    and if is_known(survey, at.way, 2 * at.cm - ride.from_cm) {
      (ride.from_cm < at.cm) == (span.from_cm < span.to_cm)
    }
}

spec fn has_true_ride(mark: Mark, ground: Ground, made: Offer) -> Bool {
  needs_none = mark.is_on_turn or is_known(ground.survey, mark.at.way, mark.at.cm)
  mark.is_on_turn == (made.outline.turn is some(turn) and are_same_spot(ground, mark.at, turn))
    and match mark.ride {
      none => needs_none
      some(ride) => not needs_none
        and made.course.pieces.get(mark.piece) is some(piece)
        and is_ride_to(ride, mark.at, ground.survey, piece.span)
    }
}

spec fn has_true_status(mark: Mark, survey: Survey, course: Course) -> Bool {
  may_move = any piece in course.pieces { piece.needs_measuring and piece.is_whole_block() }
  is_fixed = is_known(survey, mark.at.way, mark.at.cm)
  match mark.status {
    :provisional => may_move
    :set => not may_move and is_fixed
    :awaiting_turn => not may_move and not is_fixed and mark.is_on_turn
    :ready => not may_move and not is_fixed and not mark.is_on_turn
  }
}

spec fn is_true_mark(mark: Mark, ground: Ground, made: Offer) -> Bool {
  is_at_its_distance(mark, made.course, made.outline.laps)
    and has_true_ride(mark, ground, made)
    and has_true_status(mark, ground.survey, made.course)
}

fn is_same_spot(ground: Ground, one: BlockPoint, other: BlockPoint) -> Bool {
  claim result == are_same_spot(ground, one, other)

  one == other or (other.way == one.way.reversed() and other.cm == ground.length(one.way) - one.cm)
}

// Of two points that are equally near, it begins at the one that the runners come from.
fn ride_to(survey: Survey, span: Span, cm: Int) -> Ride {
  claim if not is_known(survey, span.way, cm) {
    is_ride_to(result, BlockPoint { way: span.way, cm }, survey, span)
  }

  (points, is_outward) = (fixed_points(survey, span.way), span.from_cm < span.to_cm)
  nearest = points.min_by(point => (point - cm).abs()) else panic("a block's near end is known")
  opposite = 2 * cm - nearest
  from_cm = if points.has(opposite) and (opposite < cm) == is_outward { opposite } else { nearest }
  Ride { way: span.way, from_cm, to_cm: cm, is_whole_block: false }
}

table status_of(is_provisional: Bool, is_fixed: Bool, is_on_turn: Bool) -> Status {
  true  | _     | _     => :provisional
  false | true  | _     => :set
  false | false | true  => :awaiting_turn
  false | false | false => :ready
}

fn mark_for(ground: Ground, made: Offer, stone: Milestone) -> Mark {
  claim result.stone == stone
  claim if may_be_offered(made.course, ground, 0)
      and are_rides_for(made.rides, ground.survey, made.course.pieces) {
    is_true_mark(result, ground, made)
  }

  (piece, cm) = terrain.find_piece(made.course, stone.run_cm)
  span = made.course.pieces[piece].span
  at = BlockPoint { way: span.way, cm }
  is_on_turn = made.outline.turn is some(turn) and is_same_spot(ground, at, turn)
  is_fixed = ground.is_fixed(at.way, cm)
  Mark {
    stone,
    lap: (made.outline.laps * stone.run_cm).ceil_div(made.course.cm),
    piece,
    at,
    is_on_turn,
    ride: if is_fixed or is_on_turn { none } else { ride_to(ground.survey, span, cm) },
    status: status_of(made.has_block_to_measure(), is_fixed, is_on_turn),
  }
}

pub fn marks_for(ground: Ground, made: Offer, marking: Marking, wanted_cm: Int) -> List<Mark> {
  claim result.map(mark => mark.stone) == milestones_for(marking, wanted_cm)

  // Each of `judge`'s finalists is honest.
  claim if is_honest(made, ground, wanted_cm) {
    every mark in result { is_true_mark(mark, ground, made) }
  }

  // The measurer is never sent out from a guess, or told that a mark is set on one.
  claim every mark in result {
    (if mark.ride is some(ride) { is_known(ground.survey, ride.way, ride.from_cm) })
      and (if mark.status == :set { is_known(ground.survey, mark.at.way, mark.at.cm) })
  }

  milestones_for(marking, wanted_cm).map(stone => mark_for(ground, made, stone))
}

// What the mark at `index` adds to the riding: nothing if an earlier one is on its spot.
spec fn share_of_riding(ground: Ground, marks: [Mark], index: Int) -> Int {
  mark = marks.get(index) else return 0
  ride = mark.ride else return 0
  is_repeat = any earlier in marks[..index] { are_same_spot(ground, earlier.at, mark.at) }
  if is_repeat { 0 } else { (ride.to_cm - ride.from_cm).abs() }
}

pub fn riding_cm(ground: Ground, marks: [Mark]) -> Int {
  claim result == range_list(0, marks.size).sum(index => share_of_riding(ground, marks, index))

  var total_cm = 0
  for index, mark in marks {
    is_repeat = marks[..index].any(earlier => is_same_spot(ground, earlier.at, mark.at))
    if mark.ride is some(ride) and not is_repeat { total_cm += ride.cm() }
  }

  total_cm
}

// What it takes to set a course's marks, and whether a reading may yet change that.
pub data Riding { cm: Int, is_provisional: Bool }

pub fn riding_for(ground: Ground, marks: [Mark]) -> Riding {
  Riding {
    cm: riding_cm(ground, marks),
    is_provisional: marks.any(mark => mark.status == :provisional),
  }
}
