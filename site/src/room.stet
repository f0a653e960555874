// Turns a silhouette into a grid of the cells that words may cover.
import math { pi }
import ./geometry { Point }
import ./silhouette { Silhouette, Stroke, line_width }

pub const cell_size = 2.0
pub const columns = 500
pub const rows = 380

// A word can be turned by a whole number of these steps, up to a quarter turn either way.
pub const turn_angle = pi / 24.0
pub type Turn = Int where -12 <= it <= 12

// The middle of an open cell is at least this far from the middle of any line. That allows for the
// line's own width, the cell's corners and a little air.
const clearance = line_width / 2.0 + cell_size * 1.5

// A loose line, such as an eye or a whisker, needs more air than that to be seen among the words.
const loose_line_clearance = clearance + 4.0

// Words this near to an outline run along it, which is how they follow the curl of a tail.
const reach_of_a_line = 40.0

// `is_open` and `grain` have an item for each cell, row by row. The grain is the way that a word
// would lie there.
pub data Room { is_open: List<Bool>, grain: List<Turn> }
  where is_open.size == columns * rows and grain.size == columns * rows

// What's known of a cell while the strokes are being laid down.
data Cell { is_open: Bool = false, distance: F64 = reach_of_a_line, grain: Turn = 0 }

// This follows the steps of painting the silhouette, so a line that's painted over is no obstacle.
pub fn Room.inside(silhouette: Silhouette) -> Room {
  var cells = List.filled(columns * rows, Cell {})
  for stroke in silhouette.strokes {
    segments = stroke.segments()
    if stroke.is_closed {
      for row in 0..rows { fill_row(edit cells, row, segments) }
    }

    for (start, end) in segments { mark_line(edit cells, start, end, stroke.is_closed) }
  }

  Room { is_open: cells.map(cell => cell.is_open), grain: cells.map(cell => cell.grain) }
}

pub fn Room.area(self) -> F64 {
  F64(@is_open.count(is_open => is_open)) * cell_size * cell_size
}

pub fn cell_center(column: Int, row: Int) -> Point {
  Point { x: (F64(column) + 0.5) * cell_size, y: (F64(row) + 0.5) * cell_size }
}

// The first of `count` columns or rows whose middle is at or past `position`.
fn first_cell_from(position: F64, count: Size) -> Int {
  (position / cell_size - 0.5).ceil().to_int_clamped(0, count)
}

// Fills by the nonzero winding rule, as a canvas does, so a stroke may cross itself.
fn fill_row(edit cells: List<Cell>, row: Int, segments: [(Point, Point)]) {
  y = cell_center(0, row).y
  var crossings = List<(Int, Int)>()
  for (start, end) in segments {
    if (start.y <= y) == (end.y <= y) { continue }
    x = start.toward(end, (y - start.y) / (end.y - start.y)).x
    crossings.push((first_cell_from(x, columns), if start.y < end.y { 1 } else { -1 }))
  }

  crossings.sort()
  var winding = 0, from = 0
  for (to, change) in crossings {
    if winding != 0 {
      for column in from..to { cells[row * columns + column] = Cell { is_open: true } }
    }

    winding += change
    from = to
  }
}

fn mark_line(edit cells: List<Cell>, start: Point, end: Point, is_outline: Bool) {
  grain = turn_along(end - start)
  left = first_cell_from(min(start.x, end.x) - reach_of_a_line, columns)
  right = first_cell_from(max(start.x, end.x) + reach_of_a_line, columns)
  top = first_cell_from(min(start.y, end.y) - reach_of_a_line, rows)
  bottom = first_cell_from(max(start.y, end.y) + reach_of_a_line, rows)
  for row in top..bottom {
    for column in left..right {
      edit cell = cells[row * columns + column]
      if not cell.is_open { continue }
      distance = cell_center(column, row).distance_to_segment(start, end)
      cell.is_open = distance >= if is_outline { clearance } else { loose_line_clearance }
      if is_outline and distance < cell.distance { (cell.distance, cell.grain) = (distance, grain) }
    }
  }
}

// Of the two ways along a line, this picks the one that leaves a word right side up.
fn turn_along(line: Point) -> Turn {
  rightward = if line.x < 0.0 { line * -1.0 } else { line }
  (rightward.y.atan2(rightward.x) / turn_angle).round().to_int_clamped(-12, 12)
}
