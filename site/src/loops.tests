import math { pi }
import random
import ./geometry { direction, picture_center }
import ./plain_geometry { is_clear_inside }
import ./silhouette { Silhouette }

fn joined(paths: [Str]) -> List<Stroke> { join_rings(Silhouette.from_paths(paths).strokes) }
fn are_closed(paths: [Str]) -> List<Bool> { joined(paths).map(stroke => stroke.is_closed) }
fn are_left_alone(paths: [Str]) -> Bool { joined(paths) == Silhouette.from_paths(paths).strokes }

const floor = "M 100 500 L 500 500"
const left_side = "M 100 500 L 300 100"
const right_side = "M 300 100 L 500 500"

test "two ends meet at 3% of the picture's width, and no further" {
  expect are_closed([floor, left_side, "M 300 100 L 518 524"]) == [true]
  expect are_left_alone([floor, left_side, "M 300 100 L 519 524"])
}

test "a loop whose own ends meet is in no ring, but one that only closes itself can be" {
  tail = "M 300 400 L 200 700 L 400 700 L 340 400 Z"
  expect are_left_alone(["M 300 400 L 200 100 L 400 100 L 330 400 Z", tail])
  expect are_closed(["M 300 400 L 200 100 L 400 100 L 331 400 Z", tail]) == [true]
}

test "a ring that's too small to be a loop stays as lines, and uses up no stroke" {
  expect are_left_alone(["M 0 0 L 50 0", "M 50 0 L 50 50", "M 50 50 L 0 0"])
  outline = joined([floor, floor, left_side, right_side])
  expect is_clear_inside(Silhouette { strokes: outline }, Point { x: 300.0, y: 400.0 })
}

test "a short stroke can mend a gap, whichever way it's drawn" {
  patch = each("M 290 500 L 315 500", "M 315 500 L 290 500")
  sides = ["M 100 500 L 300 500", "M 340 500 L 500 500", left_side, right_side]
  expect are_left_alone(sides)
  expect are_closed([sides[0], sides[1], sides[2], sides[3], patch]) == [true]
}

test "where more than two ends meet, a stroke goes to the first ring that's finished" {
  keel = "M 100 500 L 300 600 L 500 500"
  expect joined([left_side, right_side, floor, keel])[1..] == [Stroke.from_path(keel)]
  expect joined([left_side, right_side, keel, floor])[1..] == [Stroke.from_path(floor)]
}

test "a stroke that could finish two rings goes on by the nearest end" {
  (near, far) = ("M 100 500 L 500 500", "M 100 500 L 500 505")
  expect joined([far, near, left_side, right_side])[0] == Stroke.from_path(far)
  expect joined([near, far, left_side, right_side])[1] == Stroke.from_path(far)
}

test "two rings can share a corner" {
  expect are_closed([
    floor,
    "M 500 500 L 900 500",
    left_side,
    "M 900 500 L 700 100",
    "M 700 100 L 500 500",
    right_side,
  ]) == [true, true]
}

test "a ring lies over what was drawn before it was begun, and under the rest" {
  eye = "M 280 300 L 320 300"
  expect are_closed([floor, eye, left_side, right_side]) == [true, false]
  expect are_closed([eye, floor, left_side, right_side]) == [false, true]
}

test "an outline can be made of dashes that are shorter than the widest gap" (seed: Int) {
  points = List.filled_by(161, i => picture_center + direction(F64(i) * pi / 80.0) * 300.0)
  var dashes =
    List.filled_by(80, i => Stroke { points: points[2 * i..2 * i + 2], is_closed: false })
  var generator = random.new(seed)
  generator.shuffle(edit dashes)
  expect is_clear_inside(Silhouette { strokes: join_rings(dashes) }, picture_center, margin: 280.0)
}

test "whatever is drawn, no line is lost or doubled, and only narrow gaps are bridged" (
  lines: List<(u8, u8, u8, u8)>,
) {
  strokes = lines.map(((x, y, to_x, to_y)) => Stroke.from_path("M {x} {y} L {to_x} {to_y}"))
  result = join_rings(strokes)
  expect result.sum(stroke => stroke.points.size) == 2 * strokes.size
  (drawn, shown) = (strokes.flat_map(it => it.segments()), result.flat_map(it => it.segments()))
  for (start, end) in drawn { expect shown.has((start, end)) or shown.has((end, start)) }
  for (start, end) in shown {
    expect drawn.has((start, end)) or drawn.has((end, start)) or (end - start).length() <= 30.0
  }
}
