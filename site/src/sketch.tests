fn dots_through(corners: [(Int, Int)]) -> List<Dot> {
  var dots = List<Dot>()
  for (x, y) in corners { extend_stroke(edit dots, Point { x: F64(x), y: F64(y) }) }
  dots
}

fn closes(corners: [(Int, Int)]) -> Bool {
  Sketch { strokes: [dots_through(corners)] }.can_hold_words()
}

test "a loop, a cup and a figure of eight all close" {
  expect closes([(100, 100), (300, 100), (300, 300), (100, 300), (100, 110)])
  expect closes([(100, 100), (120, 300), (280, 300), (300, 100)])
  expect closes([(100, 100), (300, 300), (300, 100), (100, 300), (100, 110)])
}

test "a dot, a whisker, a smile and a tiny ring stay as lines" {
  expect not closes([]) and not closes([(100, 100)])
  expect not closes([(100, 100), (300, 80), (500, 100)])
  expect not closes([(100, 100), (150, 140), (250, 140), (300, 100)])
  expect not closes([(100, 100), (130, 100), (130, 130), (100, 130), (100, 100)])
}

test "a stroke stays in the picture, and ignores a tremble" {
  expect dots_through([(-50, 900), (5, 755), (2000, 300)])
    == [Dot { x: 4, y: 756 }, Dot { x: 996, y: 300 }]
}

test "any saved sketch gives a silhouette with real points" (sketch: Sketch) {
  for stroke in sketch.silhouette().strokes {
    expect stroke.points.all(point => 0.0 < point.x < 1000.0 and 0.0 < point.y < 760.0)
  }
}
