// Points and boxes in the picture. Distances are in the picture's own units, and y points down.

pub const picture_width = 1000.0
pub const picture_height = 760.0

pub data Point { x: F64 = 0.0, y: F64 = 0.0 }
pub Point is vector

pub const picture_center = Point { x: picture_width / 2.0, y: picture_height / 2.0 }

pub fn Point.dot(self, other: Point) -> F64 { @x * other.x + @y * other.y }
pub fn Point.cross(self, other: Point) -> F64 { @x * other.y - @y * other.x }
pub fn Point.length(self) -> F64 { @dot(self).sqrt() }

// The point turned clockwise about the origin.
pub fn Point.rotated(self, angle: F64) -> Point { @turned_to(direction(angle)) }

// The same, for an angle that's given as a `direction`.
pub fn Point.turned_to(self, heading: Point) -> Point {
  Point { x: @x * heading.x - @y * heading.y, y: @x * heading.y + @y * heading.x }
}

pub fn direction(angle: F64) -> Point { Point { x: angle.cos(), y: angle.sin() } }

pub fn Point.toward(self, other: Point, share: F64) -> Point { self + (other - self) * share }

pub fn Point.distance_to_segment(self, start: Point, end: Point) -> F64 {
  along = end - start
  if along.dot(along) == 0.0 { return (self - start).length() }
  share = ((self - start).dot(along) / along.dot(along)).clamp(0.0, 1.0)
  (self - start.toward(end, share)).length()
}

// The point that's `share` of the way along a cubic Bézier curve.
pub fn on_curve(start: Point, pull: Point, push: Point, end: Point, share: F64) -> Point {
  middle = pull.toward(push, share)
  early = start.toward(pull, share).toward(middle, share)
  late = middle.toward(push.toward(end, share), share)
  early.toward(late, share)
}

pub data Bounds { left: F64, top: F64, right: F64, bottom: F64 }

pub fn Bounds.width(self) -> F64 { @right - @left }
pub fn Bounds.height(self) -> F64 { @bottom - @top }

pub fn Bounds.center(self) -> Point {
  Point { x: (@left + @right) / 2.0, y: (@top + @bottom) / 2.0 }
}

pub fn Bounds.contains(self, point: Point) -> Bool {
  @left <= point.x <= @right and @top <= point.y <= @bottom
}

pub fn Bounds.joined(self, other: Bounds) -> Bounds {
  Bounds {
    left: min(@left, other.left),
    top: min(@top, other.top),
    right: max(@right, other.right),
    bottom: max(@bottom, other.bottom),
  }
}
