// The shape of a written word, and the cells that it covers at a given size and angle.
import ./board { Run }
import ./geometry { Bounds, Point, direction }
import ./room { Turn, cell_size, turn_angle }

// The boxes hold all of a word's ink, and follow the rise and fall of its letters so that small
// words can tuck in between. `start` is where the pen begins the baseline. Everything is measured
// from the middle of the ink, for a font size of 1.
pub data Ink { boxes: List<Bounds>, bounds: Bounds, start: Point }

// A picture of a word, with four bytes to a pixel, of which the last is its opacity.
pub data Raster { pixels: List<u8>, width: Size, height: Size }
  where pixels.size == 4 * width * height

const slice_width = 4
const faintest_ink = 16

// Takes boxes in pixels, for a word that was written from `start` in a font of `font_size`.
pub fn Ink.from_boxes(boxes: [Bounds], start: Point, font_size: F64) -> Ink {
  require not boxes.is_empty()

  var bounds = boxes[0]
  for box in boxes { bounds = bounds.joined(box) }
  middle = bounds.center()
  Ink {
    boxes: boxes.map(box => relative(box, middle, font_size)),
    bounds: relative(bounds, middle, font_size),
    start: (start - middle) / font_size,
  }
}

fn relative(box: Bounds, origin: Point, unit: F64) -> Bounds {
  Bounds {
    left: (box.left - origin.x) / unit,
    top: (box.top - origin.y) / unit,
    right: (box.right - origin.x) / unit,
    bottom: (box.bottom - origin.y) / unit,
  }
}

// Whether the pixel can be seen, which is from a sixteenth of full opacity.
spec fn Raster.is_inked(self, x: Int, y: Int) -> Bool { @pixels[4 * (y * @width + x) + 3] >= 16 }

spec fn holds_pixel(box: Bounds, x: Int, y: Int) -> Bool {
  box.left <= F64(x) and F64(x + 1) <= box.right and box.top <= F64(y) and F64(y + 1) <= box.bottom
}

// This rules out a NaN, which would spoil any box that it was joined to.
spec fn is_proper(box: Bounds) -> Bool { box.left <= box.right and box.top <= box.bottom }

// Whether all the ink in this many columns, from the left, is in the boxes.
spec fn Raster.is_boxed(self, boxes: [Bounds], columns: Int) -> Bool {
  every x in 0..columns {
    every y in 0..@height {
      if @is_inked(x, y) {
        any box in boxes { holds_pixel(box, x, y) }
      }
    }
  }
}

// Cuts the picture into upright slices, and joins neighbors whose ink is about as tall.
pub fn Raster.inked_boxes(self) -> List<Bounds> {
  claim @is_boxed(result, @width)

  var boxes = List<Bounds>()
  for left in 0..@width by slice_width {
    invariant @is_boxed(boxes, min(left, @width)) and every box in boxes { is_proper(box) }

    right = min(left + slice_width, @width)
    slice = @ink_between(left, right) else continue
    spec earlier = boxes
    if boxes.last() is some(last) and is_level_with(last, slice) {
      boxes[boxes.size - 1] = last.joined(slice)
    } else {
      boxes.push(slice)
    }

    prove every x in 0..right {
      every y in 0..@height {
        (if holds_pixel(slice, x, y) { holds_pixel(boxes[boxes.size - 1], x, y) })
          and every i, box in earlier {
            if holds_pixel(box, x, y) { holds_pixel(boxes[i], x, y) }
          }
      }
    }
  }

  boxes
}

fn Raster.ink_between(self, left: Int, right: Int) -> Bounds? {
  require 0 <= left <= right <= @width
  claim if result is some(box) { is_proper(box) }
  claim every x in left..right {
    every y in 0..@height {
      if @is_inked(x, y) { result is some(box) and holds_pixel(box, x, y) }
    }
  }

  var top = @height, bottom = 0
  for y in 0..@height {
    invariant 0 <= top <= @height and 0 <= bottom <= y and (bottom == 0 or top < bottom)
    invariant every column in left..right {
      every row in 0..y {
        if @is_inked(column, row) { top <= row < bottom }
      }
    }

    for x in left..right {
      invariant every column in left..x {
        if @is_inked(column, y) { top <= y < bottom }
      }

      if @pixels[4 * (y * @width + x) + 3] >= faintest_ink { (top, bottom) = (min(top, y), y + 1) }
    }
  }

  if bottom == 0 { return none }
  Bounds { left: F64(left), top: F64(top), right: F64(right), bottom: F64(bottom) }
}

fn is_level_with(a: Bounds, b: Bounds) -> Bool {
  (a.top - b.top).abs() <= 3.0 and (a.bottom - b.bottom).abs() <= 3.0
}

// The air around a word, as a share of its size. There's more at its ends, so that two words on
// one line don't read as one.
pub const air_beside = 0.07
const air_above = 0.012

// A browser moves a level word up or down to a whole pixel. On the coarsest canvas that's as much
// as a third of a unit, which is more than a small word's air.
const least_air = 0.4

// Every cell that the word touches, measured from the cell that its middle is in the middle of.
pub fn Ink.footprint(self, size: F64, turn: Turn) -> List<Run> {
  heading = direction(F64(turn) * turn_angle)
  backward = Point { x: heading.x, y: -heading.y }

  // A cell touches a box only if its middle is this near, along both of the word's axes.
  slack = (heading.x.abs() + heading.y.abs()) * cell_size / 2.0
  boxes = @boxes.map(box => enlarged(box, size, slack))
  whole = enlarged(@bounds, size, slack)
  across = cells_in(whole.right * heading.x.abs() + whole.bottom * heading.y.abs())
  down = cells_in(whole.right * heading.y.abs() + whole.bottom * heading.x.abs())

  var runs = List<Run>()
  for row in -down..=down {
    for column in -across..=across {
      point = (Point { x: F64(column), y: F64(row) } * cell_size).turned_to(backward)
      if whole.contains(point) and boxes.any(box => box.contains(point)) {
        add_cell(edit runs, column, row)
      }
    }
  }

  runs
}

fn enlarged(box: Bounds, size: F64, slack: F64) -> Bounds {
  air = max(air_above * size, least_air)
  Bounds {
    left: (box.left - air_beside) * size - slack,
    top: box.top * size - air - slack,
    right: (box.right + air_beside) * size + slack,
    bottom: box.bottom * size + air + slack,
  }
}

fn cells_in(length: F64) -> Int { (length / cell_size).ceil().to_int_clamped() }

fn add_cell(edit runs: List<Run>, column: Int, row: Int) {
  if runs.last() is some(last) and last.row == row and last.to == column {
    runs[runs.size - 1].to += 1
  } else {
    runs.push(Run { row, from: column, to: column + 1 })
  }
}
