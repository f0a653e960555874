// Holds the words that have settled, and is the only judge of whether another fits. The search in
// packing.stet can propose anything, and still can't make words overlap or cross the outline.
import ./room { Room, Turn, columns, rows }

// Some cells side by side, from the column `from` up to but not including `to`.
pub data Run { row: Int, from: Int, to: Int } where from < to

// A word whose middle is at a cell. Its footprint is measured from that cell.
pub data Placed { word: Text, size: F64, turn: Turn, column: Int, row: Int, footprint: List<Run> }

pub spec fn covers(placed: Placed, column: Int, row: Int) -> Bool {
  any run in placed.footprint { run_covers(placed, run, column, row) }
}

spec fn run_covers(placed: Placed, run: Run, column: Int, row: Int) -> Bool {
  placed.row + run.row == row and placed.column + run.from <= column < placed.column + run.to
}

// Whether the cell is on the grid, and marked in `cells`.
spec fn is_marked(cells: [Bool], column: Int, row: Int) -> Bool {
  0 <= column < columns and 0 <= row < rows and cells.get(row * columns + column) == true
}

pub spec fn is_inside(placed: Placed, cells: [Bool]) -> Bool {
  every column: Int, row: Int {
    if covers(placed, column, row) { is_marked(cells, column, row) }
  }
}

pub spec fn are_apart(a: Placed, b: Placed) -> Bool {
  every column: Int, row: Int { not (covers(a, column, row) and covers(b, column, row)) }
}

pub spec fn takes_room(placed: Placed) -> Bool {
  any run in placed.footprint { run.from < run.to }
}

pub type Board {
  pub readonly is_open: List<Bool>,
  pub readonly is_free: List<Bool>,
  pub readonly words: List<Placed>,
}
  // No word crosses the outline, and no two words overlap.
  claim every word in @words { is_inside(word, @is_open) }
  claim every later in 0..@words.size {
    every earlier in 0..later { are_apart(@words[earlier], @words[later]) }
  }
  // Every word takes up room, since one with no cells would keep those rules anywhere.
  claim every word in @words { takes_room(word) }
  // A free cell is open, and has no word on it.
  claim @is_free.size == columns * rows
  claim every column: Int, row: Int {
    if is_marked(@is_free, column, row) {
      is_marked(@is_open, column, row) and every word in @words { not covers(word, column, row) }
    }
  }

pub fn Board.new(room: Room) -> Board {
  claim result.is_open == room.is_open and result.is_free == room.is_open
  claim result.words.is_empty()

  Board { is_open: room.is_open, is_free: room.is_open, words: [] }
}

// Whether the footprint has cells, and all would be free with its middle at this cell.
pub fn Board.has_room(self, footprint: [Run], column: Int, row: Int) -> Bool {
  spec is_clear = every run in footprint {
    every x in column + run.from..column + run.to { is_marked(@is_free, x, row + run.row) }
  }

  claim result == (is_clear and footprint.size > 0)

  for run in footprint {
    y = row + run.row
    for x in column + run.from..column + run.to {
      if not (0 <= x < columns and 0 <= y < rows and @is_free[y * columns + x]) { return false }
    }
  }

  not footprint.is_empty()
}

// Returns false, and changes nothing, if the word doesn't fit there.
pub fn Board.place(edit self, word: Placed) -> Bool {
  claim result == old @has_room(word.footprint, word.column, word.row)
  claim if result { identical(@words, old @words + [word]) } else { identical(self, old self) }
  claim @is_open == old @is_open

  if not @has_room(word.footprint, word.column, word.row) { return false }
  take_cells(edit @is_free, word)
  @words.push(word)
  true
}

fn take_cells(edit is_free: List<Bool>, word: Placed) {
  claim is_free.size == old is_free.size
  claim every column: Int, row: Int {
    if is_marked(is_free, column, row) {
      is_marked(old is_free, column, row) and not covers(word, column, row)
    }
  }

  for done, run in word.footprint {
    invariant every column: Int, row: Int {
      if is_marked(is_free, column, row) {
        is_marked(old is_free, column, row)
          and every earlier in word.footprint[..done] { not run_covers(word, earlier, column, row) }
      }
    }

    start = (word.row + run.row) * columns + word.column
    is_free[start + run.from..start + run.to].fill(false)
  }
}
