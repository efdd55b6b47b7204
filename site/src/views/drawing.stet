// Shapes for the plan, as SVG wants them.
import ../rules/geometry { Point }

pub fn path_through(points: [Point]) -> Text {
  "M" + points.map(point => "{point.x.to_fixed(0)} {point.y.to_fixed(0)}").join("L")
}

// Where something stands, and the direction that it faces.
pub data Pose { at: Point, degrees: F64 = 0.0 }

pub fn pose_along(line: [Point], share: F64) -> Pose {
  behind = geometry.point_along(line, share - 0.02)
  ahead = geometry.point_along(line, share + 0.02)
  Pose { at: geometry.point_along(line, share), degrees: behind.heading_to(ahead) }
}

pub fn Pose.level(self) -> Pose { Pose { at: @at } }

// Turned so that text isn't upside down.
pub fn Pose.upright(self) -> Pose {
  Pose { at: @at, degrees: if -110.0 < @degrees < 70.0 { @degrees } else { @degrees + 180.0 } }
}

pub fn Pose.offset(self, ahead: F64, right: F64) -> Point {
  radians = @degrees / geometry.degrees_per_radian
  (cos, sin) = (radians.cos(), radians.sin())
  Point { x: @at.x + ahead * cos - right * sin, y: @at.y + ahead * sin + right * cos }
}

pub fn Pose.transform(self) -> Text {
  "translate({@at.x.to_fixed(0)} {@at.y.to_fixed(0)}) rotate({@degrees.to_fixed(0)})"
}
