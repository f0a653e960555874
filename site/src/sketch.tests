import math { pi }
import random
import ./geometry { direction, picture_center }
import ./plain_geometry { is_clear_inside }

fn dots_through(corners: [(Int, Int)]) -> List<Dot> {
  var dots = List<Dot>()
  for (x, y) in corners { extend_stroke(edit dots, Point { x: F64(x), y: F64(y) }) }
  dots
}

fn closes(corners: [(Int, Int)]) -> Bool {
  Sketch { strokes: [dots_through(corners)] }.can_hold_words()
}

test "a loop, a cup and a figure of eight all close" {
  expect closes([(100, 100), (300, 100), (300, 300), (100, 300), (100, 110)])
  expect closes([(100, 100), (120, 300), (280, 300), (300, 100)])
  expect closes([(100, 100), (300, 300), (300, 100), (100, 300), (100, 110)])
}

test "a dot, a whisker, a smile and a tiny ring stay as lines" {
  expect not closes([]) and not closes([(100, 100)])
  expect not closes([(100, 100), (300, 80), (500, 100)])
  expect not closes([(100, 100), (150, 140), (250, 140), (300, 100)])
  expect not closes([(100, 100), (130, 100), (130, 130), (100, 130), (100, 100)])
}

test "a stroke stays in the picture, and ignores a tremble" {
  expect dots_through([(-50, 900), (5, 755), (2000, 300)])
    == [Dot { x: 4, y: 756 }, Dot { x: 996, y: 300 }]
}

test "any saved sketch gives a silhouette with real points" (sketch: Sketch) {
  for stroke in sketch.silhouette().strokes {
    expect stroke.points.all(point => 0.0 < point.x < 1000.0 and 0.0 < point.y < 760.0)
  }
}

const corner_count = 24

// A dot on the way from the picture's middle to one of the corners of a near circle.
fn toward_corner(corner: Int, distance: Int) -> Dot {
  angle = 2.0 * pi * F64(corner) / F64(corner_count)
  Dot.nearest(picture_center + direction(angle) * F64(distance))
}

// The pen is lifted at a corner, and put down again up to 28 units further out.
data Lift { corner: u8, gap: u8, has_whisker: Bool }

test "an outline is one loop however it's cut up, ordered and turned, and whiskers stay lines" (
  lifts: List<Lift>,
  seed: Int,
) {
  var pieces: List<List<Dot>> = [[toward_corner(0, 280)]], whiskers = List<List<Dot>>()
  for corner in 1..=corner_count {
    pieces[pieces.size - 1].push(toward_corner(corner, 280))
    lift = lifts.first_where(it => Int(it.corner) % corner_count == corner) else continue
    pieces.push([toward_corner(corner, 280 + Int(lift.gap) % 29)])
    if lift.has_whisker {
      whiskers.push([toward_corner(corner, 280), toward_corner(corner, 370)])
    }
  }

  var strokes = pieces + whiskers, generator = random.new(seed)
  generator.shuffle(edit strokes)
  for edit dots in strokes {
    if generator.below(2) == 0 { dots.reverse() }
  }

  silhouette = Sketch { strokes }.silhouette()
  expect silhouette.strokes.count(stroke => stroke.is_closed) == 1
  expect silhouette.strokes.size == 1 + whiskers.size
  for corner in 0..corner_count {
    for distance in 0..=270 by 30 {
      expect is_clear_inside(silhouette, toward_corner(corner, distance).point())
    }

    expect not is_clear_inside(silhouette, toward_corner(corner, 315).point())
  }
}
