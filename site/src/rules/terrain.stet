// What a course is like to run and to staff: its climb, its sharp turns and its marshals.
import ./course { Course, Piece, Span, Spot, may_be_offered }
import ./geometry { Point }
import ./ground { Ground, length_of }
import ./outline { Outline, is_lap_of }
import ./town { JunctionId, Way, is_on_main_road }
import ./turnaround

// An ordinary street corner isn't sharp, but a turnaround is.
pub const sharp_degrees = 110

pub fn point_at(ground: Ground, way: Way, cm: Int) -> Point {
  ground.town.point_on(way, F64(cm) / F64(ground.length(way)))
}

// The index of the piece that a runner is on after `run_cm`, and how far along its way.
pub fn find_piece(course: Course, run_cm: Int) -> (Int, Int) {
  (at, cm) = turnaround.place(course.pieces.map(piece => piece.cm), run_cm)
    else panic("that's past the finish")
  span = course.pieces[at].span
  (at, if span.from_cm < span.to_cm { span.from_cm + cm } else { span.from_cm - cm })
}

// The same, with the piece's span.
pub fn locate(course: Course, run_cm: Int) -> (Span, Int) {
  (at, cm) = find_piece(course, run_cm)
  (course.pieces[at].span, cm)
}

// A block rises evenly from one junction to the next.
pub fn height_at(ground: Ground, way: Way, cm: Int) -> Int {
  from = ground.town.junctions[way.from].height_cm
  to = ground.town.junctions[way.to].height_cm
  from + (to - from) * cm / ground.length(way)
}

spec fn junction_height(ground: Ground, id: JunctionId) -> Int {
  ground.town.junctions.get(id)?.height_cm else 0
}

spec fn height_of(ground: Ground, spot: Spot) -> Int {
  match spot {
    :junction(id) => junction_height(ground, id)
    :mid_block(point) => {
      (from, to) = (junction_height(ground, point.way.from), junction_height(ground, point.way.to))
      from + (to - from) * point.cm / max(ground.length(point.way), 1)
    }
  }
}

// All that the runners go up, on every lap, with nothing taken off for coming down.
pub spec fn total_rise(ground: Ground, course: Course) -> Int {
  course.pieces.sum(piece => max(height_of(ground, piece.end) - height_of(ground, piece.start), 0))
}

pub fn climb_cm(ground: Ground, course: Course) -> Int {
  proved require may_be_offered(course, ground, course.cm)
  claim result == total_rise(ground, course)

  course.pieces.sum(piece => {
    span = piece.span
    rise = height_at(ground, span.way, span.to_cm) - height_at(ground, span.way, span.from_cm)
    max(rise, 0)
  })
}

// The direction that a runner on the span faces, at `cm` along its way.
pub fn heading_at(ground: Ground, span: Span, cm: Int) -> F64 {
  behind = point_at(ground, span.way, max(cm - 1_00, 0))
  ahead = point_at(ground, span.way, cm + 1_00)
  if span.from_cm < span.to_cm { behind.heading_to(ahead) } else { ahead.heading_to(behind) }
}

spec fn is_sharp(ground: Ground, before: Span, after: Span) -> Bool {
  arriving = heading_at(ground, before, before.to_cm)
  geometry.turn_between(arriving, heading_at(ground, after, after.from_cm)) > 110.0
}

// Every place where one piece leads into the next is looked at. The finish isn't a turn.
pub spec fn count_of_sharp_turns(ground: Ground, course: Course) -> Int {
  pieces = course.pieces
  range_list(1, pieces.size).count(i => is_sharp(ground, pieces[i - 1].span, pieces[i].span))
}

// A corner is listed each time that it's run, so once for each lap.
pub fn sharp_turns(ground: Ground, course: Course) -> List<Point> {
  claim result.size == count_of_sharp_turns(ground, course)

  var corners = List<Point>()
  for i in 1..course.pieces.size {
    (before, after) = (course.pieces[i - 1].span, course.pieces[i].span)
    arriving = heading_at(ground, before, before.to_cm)
    leaving = heading_at(ground, after, after.from_cm)
    if geometry.turn_between(arriving, leaving) > F64(sharp_degrees) {
      corners.push(point_at(ground, after.way, after.from_cm))
    }
  }

  corners
}

// This goes by distance, since a nail where the plan puts a junction is a spot of its own.
spec fn reaches(ground: Ground, span: Span, id: JunctionId) -> Bool {
  (id == span.way.from and (span.from_cm == 0 or span.to_cm == 0))
    or (id == span.way.to and {
      length = length_of(ground, span.way.block)
      span.from_cm == length or span.to_cm == length
    })
}

pub spec fn passes(ground: Ground, pieces: [Piece], id: JunctionId) -> Bool {
  any piece in pieces { reaches(ground, piece.span, id) }
}

pub spec fn are_posts_for(posts: [JunctionId], ground: Ground, course: Course) -> Bool {
  (every id: JunctionId {
    posts.has(id) == (passes(ground, course.pieces, id) and is_on_main_road(ground.town, id))
  })
    and every later in 0..posts.size {
      every earlier in 0..later { posts[earlier] != posts[later] }
    }
}

// A junction is listed once, since its marshal stays there however often the runners pass.
pub fn marshal_posts(ground: Ground, course: Course) -> List<JunctionId> {
  claim are_posts_for(result, ground, course)

  var passed = Set<JunctionId>()
  for at, piece in course.pieces {
    invariant every id: JunctionId { passed.has(id) == passes(ground, course.pieces[..at], id) }

    span = piece.span
    for cm in [span.from_cm, span.to_cm] {
      if cm == 0 { passed.add(span.way.from) }
      if cm == ground.length(span.way) { passed.add(span.way.to) }
    }
  }

  passed.into_list().filter(id => ground.town.needs_marshal(id))
}

// The junctions that a route gets to, which don't depend on any nail.
pub spec fn is_on_route(ground: Ground, shape: Outline, id: JunctionId) -> Bool {
  (any way in shape.out { id == way.from or id == way.to })
    or (any way in shape.back { id == way.from or id == way.to })
    or (shape.turn is some(turn)
      and (id == turn.way.from
        or (id == turn.way.to and turn.cm == length_of(ground, turn.way.block))))
}

proof fn lap_keeps_to_route(ground: Ground, lap: [Span], shape: Outline, id: JunctionId) {
  require is_lap_of(ground, lap, shape)
  require every span in lap { 0 <= span.to_cm <= length_of(ground, span.way.block) }
  claim (any span in lap { reaches(ground, span, id) }) == is_on_route(ground, shape, id)
}

pub proof fn laps_keep_to_route(
  ground: Ground,
  pieces: [Piece],
  lap: [Span],
  shape: Outline,
  id: JunctionId,
) {
  require is_lap_of(ground, lap, shape) and shape.laps >= 1
  require pieces.map(piece => piece.span) == lap.repeat(shape.laps)
  require every span in lap { 0 <= span.to_cm <= length_of(ground, span.way.block) }
  claim passes(ground, pieces, id) == is_on_route(ground, shape, id)

  lap_keeps_to_route(ground, lap, shape, id)
}
