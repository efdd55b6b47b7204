// Points and lines on the street plan, in meters. X grows to the east, and y to the south.

pub const degrees_per_radian = 57.29577951308232

pub data Point { x: F64, y: F64 }

pub fn Point.distance_to(self, other: Point) -> F64 {
  (dx, dy) = (other.x - @x, other.y - @y)
  (dx * dx + dy * dy).sqrt()
}

// The direction in degrees, where east is 0 and south is 90.
pub fn Point.heading_to(self, other: Point) -> F64 {
  (other.y - @y).atan2(other.x - @x) * degrees_per_radian
}

fn Point.toward(self, other: Point, share: F64) -> Point {
  Point { x: @x + (other.x - @x) * share, y: @y + (other.y - @y) * share }
}

// How far a runner turns between two headings, from 0 degrees for straight on to 180.
pub fn turn_between(before: F64, after: F64) -> F64 {
  change = (after - before).abs()
  if change > 180.0 { 360.0 - change } else { change }
}

pub fn length_of(line: [Point]) -> F64 {
  var total = 0.0
  for i in 1..line.size { total += line[i - 1].distance_to(line[i]) }
  total
}

// The point that is `share` of the way along a line, from 0 at its start to 1 at its end.
pub fn point_along(line: [Point], share: F64) -> Point {
  var left = length_of(line) * share
  for i in 1..line.size {
    step = line[i - 1].distance_to(line[i])
    if left < step { return line[i - 1].toward(line[i], left / step) }
    left -= step
  }

  line[line.size - 1]
}

// A smooth line from `from` to `to`, on a street that comes from `before` and goes on to `after`.
pub fn curve(before: Point, from: Point, to: Point, after: Point) -> List<Point> {
  steps = 8
  leave = Point { x: from.x + (to.x - before.x) / 6.0, y: from.y + (to.y - before.y) / 6.0 }
  arrive = Point { x: to.x - (after.x - from.x) / 6.0, y: to.y - (after.y - from.y) / 6.0 }
  List.filled_by(steps + 1, step => {
    share = F64(step) / F64(steps)
    middle = leave.toward(arrive, share)
    early = from.toward(leave, share).toward(middle, share)
    late = middle.toward(arrive.toward(to, share), share)
    early.toward(late, share)
  })
}

expect turn_between(170.0, -170.0) == 20.0
expect turn_between(90.0, -90.0) == 180.0

test "a point is found along a line with a corner" {
  line = [Point { x: 0.0, y: 0.0 }, Point { x: 30.0, y: 0.0 }, Point { x: 30.0, y: 10.0 }]
  expect length_of(line) == 40.0
  expect point_along(line, 0.875) == Point { x: 30.0, y: 5.0 }
  expect point_along(line, 1.0) == line[2]
}
