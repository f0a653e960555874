import ./fixtures { Letters, box_of, ink_of }
import ./geometry { Point }
import ./plain_geometry { is_clear_inside }
import ./room { cell_center, turn_angle }
import ./shapes
import ./silhouette { Silhouette, Stroke }

// A word with one tall letter and then some short ones.
fn piece_of(rank: Int, letters: Int, bias: F64) -> Piece {
  ink = ink_of([Letters { count: 1 }, Letters { count: letters, top: 25.0 }])
  Piece { word: "{rank}", share: 1.0 / F64(rank + 1).pow(0.6), bias, ink }
}

fn pieces_of(count: Size) -> List<Piece> {
  List.filled_by(count, rank => piece_of(rank, 2 + rank * 7 % 6, F64(rank % 3) / 2.0))
}

// The corners of each of a word's boxes, where they're drawn.
fn outlines(placed: Placed, pieces: [Piece]) -> List<List<Point>> {
  piece = pieces.first_where(it => it.word == placed.word) else panic("a word was made up")
  piece.ink.boxes.map(box => {
    corners = [
      (box.left, box.top),
      (box.right, box.top),
      (box.right, box.bottom),
      (box.left, box.bottom),
    ]
    corners.map(
      ((x, y)) => cell_center(placed.column, placed.row)
        + (Point { x, y } * placed.size).rotated(F64(placed.turn) * turn_angle)
    )
  })
}

// Two rectangles are apart if one lies wholly beyond a side of the other.
fn lies_beyond_a_side(a: [Point], b: [Point]) -> Bool {
  [0, 1, 2, 3].any(i => b.all(corner => (corner - a[i]).dot(a[i] - a[(i + 1) % 4]) > 0.0))
}

// Checks the rules by geometry alone, without the grid that the packing and its proofs use.
fn expect_rules_kept(silhouette: Silhouette, pieces: [Piece]) -> List<Placed> {
  placed = pack(Room.inside(silhouette), pieces)
  expect Set.of(placed.map(word => word.word)).size == placed.size
  for i in 1..placed.size { expect placed[i - 1].size >= placed[i].size >= smallest_size }

  var earlier = List<List<Point>>()
  for word in placed {
    boxes = outlines(word, pieces)
    for box in boxes {
      for step in 0..16 {
        point = box[step / 4].toward(box[(step / 4 + 1) % 4], F64(step % 4) / 4.0)
        expect is_clear_inside(silhouette, point)
      }

      expect earlier.all(other => lies_beyond_a_side(box, other) or lies_beyond_a_side(other, box))
    }

    earlier.append(boxes)
  }

  placed
}

test "each ready-made container holds hundreds of words, and keeps the rules" {
  set_time_limit(120s)
  silhouette = each(shapes.cat, shapes.teapot, shapes.heart, shapes.whale)
  expect expect_rules_kept(silhouette, pieces_of(400)).size >= 250
}

test "words reach the tip of the cat's tail and its ears, and follow the curl" {
  placed = pack(Room.inside(shapes.cat), pieces_of(400))
  for landmark in [
    Point { x: 85.0, y: 585.0 },
    Point { x: 130.0, y: 220.0 },
    Point { x: 400.0, y: 200.0 },
  ] {
    expect placed.any(word => (cell_center(word.column, word.row) - landmark).length() < 30.0)
  }

  in_curl = placed.filter(word => word.column < 80 and word.row > 280)
  expect in_curl.count(word => word.turn >= 3) > in_curl.size / 2
}

test "the first writer's words gather on the left, and the second's on the right" {
  placed = pack(Room.inside(shapes.heart), pieces_of(30))
  expect placed.size == 30
  expect placed[0].column < 200 and 200 < placed[1].column < 300 and placed[2].column > 300
}

test "a few words grow to fill the container, and all of them fit" {
  count = each(1, 2, 12)
  placed = expect_rules_kept(shapes.cat, pieces_of(count))
  expect placed.size == count and placed[0].size > 100.0
}

test "a word that's too long to fit gets no place, and doesn't shrink the rest" {
  var pieces = pieces_of(60)
  pieces[3] = piece_of(3, 500, 0.5)
  placed = expect_rules_kept(shapes.heart, pieces)
  expect placed.all(word => word.word != "3") and placed[0].size > 100.0
}

test "in a small container, an ordinary word that can't fit doesn't make the rest all one size" {
  pieces = [piece_of(0, 2, 0.5), piece_of(1, 18, 0.5), piece_of(2, 2, 0.5)]
  placed = expect_rules_kept(box_of(90, 90), pieces)
  expect placed.map(word => word.word) == ["0", "2"] and placed[0].size > 1.5 * placed[1].size
}

// The misfit is longer than the box from corner to corner, even at the smallest size.
test "a word that could never fit changes nothing for the others" (
  width: u8,
  height: u8,
  lengths: List<u8>,
  place: u8,
) {
  set_time_limit(120s)
  (across, down) = (30 + Int(width) / 2, 30 + Int(height) / 2)
  letters = (F64(across * across + down * down).sqrt() / 5.0).to_int_clamped()
  pieces = List.filled_by(lengths.size, rank => piece_of(rank, Int(lengths[rank]) % 6 + 1, 0.5))
  rank = Int(place) % (pieces.size + 1)
  var with_misfit = copy pieces
  with_misfit.insert(rank, Piece { ..piece_of(rank, letters, 0.5), word: "misfit" })
  room = Room.inside(box_of(across, down))
  expect pack(room, with_misfit) == pack(room, pieces)
}

test "nothing is placed without words or without room" {
  expect pack(Room.inside(shapes.cat), []).is_empty()
  expect pack(Room.inside(Silhouette { strokes: [] }), pieces_of(5)).is_empty()
}

test "any scribble keeps the rules" (corners: List<(u8, u8)>, lengths: List<u8>) {
  set_time_limit(120s)
  points = corners.map(((x, y)) => Point { x: F64(x) * 2.0, y: F64(y) * 2.0 })
  pieces = List.filled_by(lengths.size, rank => piece_of(rank, Int(lengths[rank]) % 20 + 1, 0.5))
  _ = expect_rules_kept(Silhouette { strokes: [Stroke { points, is_closed: true }] }, pieces)
}
