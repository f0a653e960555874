// A container that someone has drawn by hand.
import json { Json }
import ./geometry { Point }
import ./loops { is_loop, join_rings }
import ./silhouette { Silhouette, Stroke }

// A point of a stroke. It keeps far enough inside the picture for the whole line to show.
pub data Dot { x: Int, y: Int } where 4 <= x <= 996 and 4 <= y <= 756
pub Dot is Json

pub data Sketch { strokes: List<List<Dot>> = [] }
pub Sketch is Json

const least_step = 6.0

pub fn Dot.point(self) -> Point { Point { x: F64(@x), y: F64(@y) } }

pub fn Dot.nearest(point: Point) -> Dot {
  Dot { x: point.x.round().to_int_clamped(4, 996), y: point.y.round().to_int_clamped(4, 756) }
}

// Adds the pointer's position to a stroke, unless it has hardly moved.
pub fn extend_stroke(edit dots: List<Dot>, point: Point) {
  dot = Dot.nearest(point)
  if dots.last() is some(last) and (dot.point() - last.point()).length() < least_step { return }
  dots.push(dot)
}

pub fn Sketch.silhouette(self) -> Silhouette {
  Silhouette { strokes: join_rings(@strokes.map(dots => finished_stroke(dots))) }
}

pub fn Sketch.can_hold_words(self) -> Bool { @silhouette().strokes.any(stroke => stroke.is_closed) }

// A stroke that's still being drawn.
pub fn open_stroke(dots: [Dot]) -> Stroke {
  Stroke { points: dots.map(dot => dot.point()), is_closed: false }
}

fn finished_stroke(dots: [Dot]) -> Stroke {
  line = open_stroke(dots)
  Stroke { points: smoothed(line), is_closed: is_loop(line) }
}

// Shaves each corner a little, which steadies a shaky hand.
fn smoothed(line: Stroke) -> List<Point> {
  [first, .., last] = line.points else return line.points
  var points: List<Point> = [first]
  for (start, end) in line.segments() {
    cut = 5.0 / max((end - start).length(), 20.0)
    points.extend([start.toward(end, cut), end.toward(start, cut)])
  }

  points + [last]
}
