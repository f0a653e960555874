// Decides which of a drawing's strokes go around a space for words, alone or in a ring.
import ./geometry { Point, picture_width }
import ./silhouette { Stroke }

const least_area = 2500.0

// Two ends meet when they're no further apart than this.
const widest_gap = 0.03 * picture_width

// A stroke is closed if it bends at least as far as a bowl does, around a space that's worth
// filling. Anything else is a detail, such as a whisker or a smile.
pub fn is_loop(line: Stroke) -> Bool {
  [first, .., last] = line.points else return false
  segments = line.segments()
  length = segments.sum(((start, end)) => (end - start).length())
  swept_area = segments.sum(((start, end)) => (start - first).cross(end - first).abs() / 2.0)
  (last - first).length() <= 0.72 * length and swept_area >= least_area
}

// One of the two ways along a stroke, which is given by its place in the drawing.
data Leg { stroke: Int, points: List<Point> } where points.size >= 2

fn Leg.gap_to(self, next: Leg) -> F64 { (next.points[0] - @points[@points.size - 1]).length() }

// Makes one outline of each ring of strokes that meet end to end. A stroke goes to the first ring
// that's finished. The outline lies where its earliest stroke did, so it covers nothing drawn
// since.
pub fn join_rings(strokes: [Stroke]) -> List<Stroke> {
  legs = legs_of(strokes)
  onward = legs.map(leg => legs_after(leg, legs))
  var layers: List<Stroke?> = strokes.map(stroke => some(stroke))
  var is_loose = List.filled(strokes.size, false)
  for latest in 0..legs.size by 2 {
    is_loose[legs[latest].stroke] = true
    ring = ring_from(latest, legs, onward, is_loose) else continue
    members = ring.map(leg => legs[leg].stroke).sorted()
    for member in members { (layers[member], is_loose[member]) = (none, false) }
    layers[members[0]] = Stroke { ..line_along(ring, legs), is_closed: true }
  }

  layers.filter_map(layer => layer)
}

// Each stroke forward and then backward, but for the loops whose own ends meet.
fn legs_of(strokes: [Stroke]) -> List<Leg> {
  var legs = List<Leg>()
  for i, stroke in strokes {
    if stroke.points.size < 2 { continue }
    forward = Leg { stroke: i, points: stroke.points }
    if stroke.is_closed and forward.gap_to(forward) <= widest_gap { continue }
    legs.extend([forward, Leg { stroke: i, points: stroke.points.reversed() }])
  }

  legs
}

// The legs that begin where this one ends, the nearest first.
fn legs_after(leg: Leg, legs: [Leg]) -> List<Int> {
  List
    .filled_by(legs.size, next => next)
    .filter(next => leg.gap_to(legs[next]) <= widest_gap)
    .sorted_by(next => leg.gap_to(legs[next]).ordered_bits())
}

// Follows the loose strokes from the leg `first` until they come back to it around a space, and
// backs out of any dead end, such as a whisker. No leg is tried twice, so a scribble can't stall
// it.
fn ring_from(first: Int, legs: [Leg], onward: [List<Int>], is_loose: [Bool]) -> List<Int>? {
  var path: List<Int> = [first], is_tried = List.filled(legs.size, false)
  var is_on_path = List.filled_by(is_loose.size, stroke => stroke == legs[first].stroke)
  while path.last() is some(tip) {
    untried = onward[tip].first_where(
      leg => not is_tried[leg] and is_loose[legs[leg].stroke] and not is_on_path[legs[leg].stroke]
    )
    if untried is some(next) {
      (is_tried[next], is_on_path[legs[next].stroke]) = (true, true)
      path.push(next)
      if legs[next].gap_to(legs[first]) <= widest_gap and is_loop(line_along(path, legs)) {
        return path
      }
    } else {
      is_on_path[legs[tip].stroke] = false
      path.truncate(path.size - 1)
    }
  }

  none
}

fn line_along(path: [Int], legs: [Leg]) -> Stroke {
  Stroke { points: path.flat_map(leg => legs[leg].points), is_closed: false }
}
