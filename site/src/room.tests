import ./geometry { picture_height, picture_width }
import ./plain_geometry { is_clear_inside }
import ./shapes

fn index_at(x: Int, y: Int) -> Int { y / 2 * columns + x / 2 }

fn room_of(paths: [Str]) -> Room { Room.inside(Silhouette.from_paths(paths)) }

const square = "M 100 100 L 300 100 L 300 300 L 100 300 Z"

test "the grid covers the picture" {
  expect F64(columns) * cell_size == picture_width and F64(rows) * cell_size == picture_height
}

test "a square has room up to a narrow margin" { expect room_of([square]).area() == 192.0 * 192.0 }

test "a line holds nothing, and is kept clear when it's drawn across a shape" {
  line = "M 50 200 L 350 200"
  expect room_of([line]).area() == 0.0 and room_of([]).area() == 0.0
  expect not room_of([square, line]).is_open[index_at(200, 200)]
  expect room_of([line, square]).is_open[index_at(200, 200)]
}

test "a loose line has more air around it than an outline" {
  room = room_of([square, "M 50 200 L 350 200"])
  expect room.is_open[index_at(200, 106)]
  expect not room.is_open[index_at(200, 206)] and room.is_open[index_at(200, 210)]
}

test "words lie along a nearby outline, and level elsewhere, even by a loose line" {
  room = room_of(["M 500 100 L 800 400 L 500 700 L 200 400 Z", "M 520 300 L 520 500"])
  expect room.grain[index_at(640, 260)] == 6 and room.grain[index_at(360, 260)] == -6
  expect room.grain[index_at(360, 540)] == 6 and room.grain[index_at(500, 400)] == 0
}

// An open cell is clear to its corners, and a cell that's well clear is open.
fn expect_agreement(silhouette: Silhouette, every_nth: Int) {
  room = Room.inside(silhouette)
  for index in 0..columns * rows by every_nth {
    center = cell_center(index % columns, index / columns)
    if room.is_open[index] {
      expect is_clear_inside(silhouette, center, margin: cell_size * 0.71)
    } else {
      expect not is_clear_inside(silhouette, center, margin: 8.0)
    }
  }
}

test "the grid agrees with plain geometry for each ready-made container" {
  expect_agreement(each(shapes.cat, shapes.teapot, shapes.heart, shapes.whale), every_nth: 23)
}

test "the grid agrees with plain geometry for scribbles" (scribbles: List<(List<(u8, u8)>, Bool)>) {
  strokes = scribbles.map(((corners, is_closed)) => Stroke {
    points: corners.map(((x, y)) => Point { x: F64(x) * 3.9, y: F64(y) * 2.9 }),
    is_closed,
  })

  expect_agreement(Silhouette { strokes }, every_nth: 211)
}
