fn raster_of(lines: [Str]) -> Raster {
  pixels = lines.flat_map(line => line.bytes.flat_map(pixel => pixel_for(pixel)))
  Raster { pixels, width: lines[0].size, height: lines.size }
}

fn pixel_for(mark: u8) -> List<u8> {
  [0, 0, 0, if mark == '#' { 255 } else { 0 }]
}

test "the boxes follow tall and short letters" {
  raster = raster_of([
    ".#...............",
    ".#...............",
    ".#...............",
    ".#...............",
    ".#...##..##......",
    ".#...##..##.....#",
    ".................",
  ])
  expect raster.inked_boxes() == [
    Bounds { left: 0.0, top: 0.0, right: 4.0, bottom: 6.0 },
    Bounds { left: 4.0, top: 4.0, right: 17.0, bottom: 6.0 },
  ]
  expect raster_of(["....", "...."]).inked_boxes().is_empty()
}

// A word like "hum", written from (10, 100) in a font of 100.
fn hum() -> Ink {
  boxes = [
    Bounds { left: 10.0, top: 20.0, right: 30.0, bottom: 100.0 },
    Bounds { left: 30.0, top: 55.0, right: 210.0, bottom: 100.0 },
  ]
  Ink.from_boxes(boxes, Point { x: 10.0, y: 100.0 }, 100.0)
}

test "ink is measured from its middle, in font sizes" {
  expect hum().bounds == Bounds { left: -1.0, top: -0.4, right: 1.0, bottom: 0.4 }
  expect hum().start == Point { x: -1.0, y: 0.4 }
}

fn is_covered(footprint: [Run], point: Point) -> Bool {
  (column, row) = ((point.x / cell_size).round(), (point.y / cell_size).round())
  footprint.any(run => F64(run.row) == row and F64(run.from) <= column < F64(run.to))
}

test "the footprint leaves the space above short letters free" {
  footprint = hum().footprint(100.0, 0)
  expect is_covered(footprint, Point { x: -90.0, y: -30.0 })
  expect not is_covered(footprint, Point { x: 0.0, y: -30.0 })
}

test "the footprint covers the ink at any size and turn" (size: u8, turn: Turn, x: u8, y: u8) {
  footprint = hum().footprint(F64(size), turn)
  for box in hum().boxes {
    point = Point {
      x: box.left + box.width() * F64(x) / 255.0,
      y: box.top + box.height() * F64(y) / 255.0,
    }

    expect is_covered(footprint, (point * F64(size)).rotated(F64(turn) * turn_angle))
  }
}

// A letter's width, and how far it reaches above and below the baseline, in pixels.
type Letter = (u8, u8, u8)

// Letters side by side, written from (24, 78) in a font of 48.
fn boxes_of(letters: [Letter]) -> List<Bounds> {
  var boxes = List<Bounds>(), left = 24.0
  for (width, above, below) in letters {
    right = left + F64(width)
    boxes.push(Bounds { left, top: 78.0 - F64(above), right, bottom: 78.0 + F64(below) })
    left = right
  }

  boxes
}

// This finds the ink as painting does, from where the pen starts.
fn expect_ink_covered(letters: [Letter], size: F64, turn: Turn) {
  (boxes, pen) = (boxes_of(letters), Point { x: 24.0, y: 78.0 })
  ink = Ink.from_boxes(boxes, pen, 48.0)
  footprint = ink.footprint(size, turn)
  for box in boxes {
    for x in [box.left, box.center().x, box.right] {
      for y in [box.top, box.center().y, box.bottom] {
        point = (ink.start + (Point { x, y } - pen) / 48.0) * size
        expect is_covered(footprint, point.rotated(F64(turn) * turn_angle))
      }
    }
  }
}

test "the footprint covers a word of any shape" (first: Letter, rest: List<Letter>, turn: Turn) {
  expect_ink_covered([first] + rest, 10.0, turn)
}

test "the footprint covers a word that's as long as the picture, at every turn" {
  set_time_limit(120s)
  (count, size) = each((5, 300.0), (160, 10.0))
  letters: List<Letter> = List.filled_by(count, i => (30, u8(20 + i % 3 * 15), u8(i % 2 * 12)))
  for turn in -12..=12 { expect_ink_covered(letters, size, turn) }
}

test "the footprint still covers a small word that the browser has moved to a whole pixel" {
  for tenths in 100..300 {
    size = F64(tenths) / 10.0
    for y in [-0.4 * size - 1.0 / 3.0, 0.4 * size + 1.0 / 3.0] {
      expect is_covered(hum().footprint(size, 0), Point { x: -0.9 * size, y })
    }
  }
}
