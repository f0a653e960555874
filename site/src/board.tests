import ./fixtures { box_of }

// Its open cells are in columns and rows 52 to 147.
fn square_board() -> Board { Board(Room.inside(box_of(200, 200, margin: 100))) }

// Ten cells wide, with one more standing on its first.
fn hook_at(column: Int, row: Int) -> Placed {
  footprint: List<Run> = [Run { row: -1, from: 0, to: 1 }, Run { row: 0, from: 0, to: 10 }]
  Placed { word: "hook", size: 10.0, turn: 0, column, row, footprint }
}

test "a word may come right up to the outline, and no further" {
  var board = square_board()
  expect not board.place(hook_at(51, 60)) and not board.place(hook_at(139, 60))
  expect not board.place(hook_at(60, 52)) and not board.place(hook_at(60, 148))
  expect not board.place(hook_at(-440, 61)) and not board.place(hook_at(60, 9000))
  expect board.words.is_empty()
  expect board.place(hook_at(52, 53)) and board.place(hook_at(138, 147))
}

test "a word may tuck into another's hollow, but can't share a cell with it" {
  var board = square_board()
  expect board.place(hook_at(60, 60))
  expect not board.place(hook_at(69, 60)) and not board.place(hook_at(69, 61))
  expect board.place(hook_at(61, 59))
  expect board.words.size == 2
}

test "a word with no cells is refused, since nothing could keep others off it" {
  var board = square_board()
  expect not board.place(Placed { ..hook_at(60, 60), footprint: [] })
  expect board.words.is_empty()
}
