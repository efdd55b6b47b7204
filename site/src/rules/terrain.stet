// What a course is like to run and to staff: its climb, its sharp turns and its marshals.
import ./course { Course, Span }
import ./geometry { Point }
import ./ground { Ground }
import ./town { JunctionId, Way }
import ./turnaround

// An ordinary street corner isn't sharp, but a turnaround is.
pub const sharp_degrees = 110

pub fn point_at(ground: Ground, way: Way, cm: Int) -> Point {
  ground.town.point_on(way, F64(cm) / F64(ground.length(way)))
}

// The span that a runner is on after `run_cm`, and how far along its way.
pub fn locate(course: Course, run_cm: Int) -> (Span, Int) {
  (at, cm) = turnaround.place(course.pieces.map(piece => piece.cm), run_cm)
    else panic("that's past the finish")
  span = course.pieces[at].span
  (span, if span.from_cm < span.to_cm { span.from_cm + cm } else { span.from_cm - cm })
}

// A block rises evenly from one junction to the next.
pub fn height_at(ground: Ground, way: Way, cm: Int) -> Int {
  from = ground.town.junctions[way.from].height_cm
  to = ground.town.junctions[way.to].height_cm
  from + (to - from) * cm / ground.length(way)
}

pub fn climb_cm(ground: Ground, course: Course) -> Int {
  course.pieces.sum(piece => {
    span = piece.span
    rise = height_at(ground, span.way, span.to_cm) - height_at(ground, span.way, span.from_cm)
    max(rise, 0)
  })
}

// The direction that a runner on the span faces, at `cm` along its way.
pub fn heading_at(ground: Ground, span: Span, cm: Int) -> F64 {
  behind = point_at(ground, span.way, max(cm - 1_00, 0))
  ahead = point_at(ground, span.way, cm + 1_00)
  if span.from_cm < span.to_cm { behind.heading_to(ahead) } else { ahead.heading_to(behind) }
}

// A corner is listed each time that it's run, so once for each lap.
pub fn sharp_turns(ground: Ground, course: Course) -> List<Point> {
  var corners = List<Point>()
  for i in 1..course.pieces.size {
    (before, after) = (course.pieces[i - 1].span, course.pieces[i].span)
    arriving = heading_at(ground, before, before.to_cm)
    leaving = heading_at(ground, after, after.from_cm)
    if geometry.turn_between(arriving, leaving) > F64(sharp_degrees) {
      corners.push(point_at(ground, after.way, after.from_cm))
    }
  }

  corners
}

// A junction is listed once, since its marshal stays there however often the runners pass.
pub fn marshal_posts(ground: Ground, course: Course) -> List<JunctionId> {
  var posts = Set<JunctionId>()
  for piece in course.pieces {
    if piece.start is :junction(id) and ground.town.needs_marshal(id) { posts.add(id) }
  }

  posts.into_list()
}
