// Slow and obvious geometry, which the tests of the grid and the packing are checked against.
import math { pi }
import ./geometry { Point }
import ./silhouette { Silhouette, Stroke, line_width }

// Adds up the angles that the edges take up as seen from the point.
fn winds_around(stroke: Stroke, point: Point) -> Bool {
  var angle = 0.0
  for i, corner in stroke.points {
    (a, b) = (corner - point, stroke.points[(i + 1) % stroke.points.size] - point)
    angle += (a.x * b.y - a.y * b.x).atan2(a.x * b.x + a.y * b.y)
  }

  angle.abs() > pi
}

fn distance_to_edge(point: Point, start: Point, end: Point) -> F64 {
  (edge, from_start, from_end) = (end - start, point - start, point - end)
  if edge.dot(from_start) <= 0.0 { return from_start.length() }
  if edge.dot(from_end) >= 0.0 { return from_end.length() }
  (edge.x * from_start.y - edge.y * from_start.x).abs() / edge.length()
}

// Whether the point shows the silhouette's fill, with no line painted within `margin` of it.
pub fn is_clear_inside(silhouette: Silhouette, point: Point, margin: F64 = 0.0) -> Bool {
  for _, stroke in reverse silhouette.strokes {
    for (start, end) in stroke.segments() {
      if distance_to_edge(point, start, end) <= line_width / 2.0 + margin { return false }
    }

    if stroke.is_closed and winds_around(stroke, point) { return true }
  }

  false
}
