// A container that someone has drawn by hand.
import json { Json }
import ./geometry { Point }
import ./silhouette { Silhouette, Stroke }

// A point of a stroke. It keeps far enough inside the picture for the whole line to show.
pub data Dot { x: Int, y: Int } where 4 <= x <= 996 and 4 <= y <= 756
pub Dot is Json

pub data Sketch { strokes: List<List<Dot>> = [] }
pub Sketch is Json

const least_step = 6.0
const least_area = 2500.0

pub fn Dot.point(self) -> Point { Point { x: F64(@x), y: F64(@y) } }

pub fn Dot.nearest(point: Point) -> Dot {
  Dot { x: point.x.round().to_int_clamped(4, 996), y: point.y.round().to_int_clamped(4, 756) }
}

// Adds the pointer's position to a stroke, unless it has hardly moved.
pub fn extend_stroke(edit dots: List<Dot>, point: Point) {
  dot = Dot.nearest(point)
  if dots.last() is some(last) and (dot.point() - last.point()).length() < least_step { return }
  dots.push(dot)
}

pub fn Sketch.silhouette(self) -> Silhouette {
  Silhouette { strokes: @strokes.map(dots => finished_stroke(dots)) }
}

pub fn Sketch.can_hold_words(self) -> Bool { @silhouette().strokes.any(stroke => stroke.is_closed) }

// A stroke that's still being drawn.
pub fn open_stroke(dots: [Dot]) -> Stroke {
  Stroke { points: dots.map(dot => dot.point()), is_closed: false }
}

fn finished_stroke(dots: [Dot]) -> Stroke {
  line = open_stroke(dots)
  Stroke { points: smoothed(line), is_closed: is_loop(line) }
}

// A stroke is closed if it bends at least as far as a bowl does, around a space that's worth
// filling. Anything else is a detail, such as a whisker or a smile.
fn is_loop(line: Stroke) -> Bool {
  [first, .., last] = line.points else return false
  segments = line.segments()
  length = segments.sum(((start, end)) => (end - start).length())
  swept_area = segments.sum(((start, end)) => (start - first).cross(end - first).abs() / 2.0)
  (last - first).length() <= 0.72 * length and swept_area >= least_area
}

// Shaves each corner a little, which steadies a shaky hand.
fn smoothed(line: Stroke) -> List<Point> {
  [first, .., last] = line.points else return line.points
  var points: List<Point> = [first]
  for (start, end) in line.segments() {
    cut = 5.0 / max((end - start).length(), 20.0)
    points.extend([start.toward(end, cut), end.toward(start, cut)])
  }

  points + [last]
}
