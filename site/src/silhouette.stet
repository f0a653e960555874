// The drawing of a container.
import ./geometry { Point, on_curve }

pub const line_width = 4.0

// A closed stroke is filled, and holds words. An open one is a line that they keep clear of.
pub data Stroke { points: List<Point>, is_closed: Bool }

// Later strokes lie on top of earlier ones, as the cat's head does on its body.
pub data Silhouette { strokes: List<Stroke> }

pub fn Stroke.segments(self) -> List<(Point, Point)> {
  count = if @is_closed { @points.size } else { max(@points.size - 1, 0) }
  List.filled_by(count, i => (@points[i], @points[(i + 1) % @points.size]))
}

const points_per_curve = 24

// Reads an SVG path that has one M, any number of Ls and Cs, and perhaps a Z, with spaces between.
pub fn Stroke.from_path(path: Str) -> Stroke {
  parts = path.words().list()
  var points = List<Point>()
  for at, part in parts {
    if part is "M" | "L" { points.push(point_at(parts, at + 1)) }
    if part == "C" {
      start = points.last() else panic("a path begins with M")
      (pull, push) = (point_at(parts, at + 1), point_at(parts, at + 3))
      for step in 1..=points_per_curve {
        share = F64(step) / F64(points_per_curve)
        points.push(on_curve(start, pull, push, point_at(parts, at + 5), share))
      }
    }
  }

  Stroke { points, is_closed: parts.last() == "Z" }
}

fn point_at(parts: [Str], at: Size) -> Point {
  Point {
    x: parts[at].to_float() else panic("a path has a number here"),
    y: parts[at + 1].to_float() else panic("a path has a number here"),
  }
}

pub fn Silhouette.from_paths(paths: [Str]) -> Silhouette {
  Silhouette { strokes: paths.map(path => Stroke.from_path(path)) }
}
