// Where in a room each word would like to be, and the search for the nearest place where it fits.
import random
import ./board { Board, Placed, Run }
import ./geometry { Point, picture_height, picture_width }
import ./ink { Ink }
import ./room { Room, Turn, cell_size, columns, rows, turn_angle }
import ./sizing { Piece }

// A cell that a word's middle might go in.
pub data Spot { column: Int, row: Int, grain: Turn }

// How a word lies: level, along the room's grain, or reading upward.
pub type Posture = level | along_grain | upward

// Every other open cell of every other row, from left to right.
pub fn spots_in(room: Room) -> List<Spot> {
  var spots = List<Spot>()
  for column in 0..columns by 2 {
    for row in column / 2 % 2..rows by 2 {
      cell = row * columns + column
      if room.is_open[cell] { spots.push(Spot { column, row, grain: room.grain[cell] }) }
    }
  }

  spots
}

// Lines the words up from the first writer's to the second's, and gives each as much of the room
// as it needs. So every part gets its share, tail included, and a word keeps to the same side and
// about the same height in every container. A word with no say moves no other word's home.
pub fn homes_for(pieces: [Piece], scale: F64, spots: [Spot]) -> List<Spot> {
  require not spots.is_empty()

  var order = List.filled_by(pieces.size, i => i)
  order.sort_by(i => (pieces[i].bias + 0.1 * scatter(pieces[i].word, 1)).ordered_bits())
  areas = pieces.map(piece => if piece.has_say { piece.area(scale) } else { 0.0 })
  whole = areas.sum()
  var homes = List.filled(pieces.size, spots[0]), passed = 0.0
  for i in order {
    area = areas[i]
    column = item_at(spots, (passed + area / 2.0) / whole).column
    top = spots.partition_point(spot => spot.column < column)
    bottom = spots.partition_point(spot => spot.column <= column)

    // The heaviest words keep near the middle, where there's most room for them.
    spread = 1.0 - 0.6 * min(pieces[i].share, 1.0)
    homes[i] = item_at(spots[top..bottom], 0.5 + (scatter(pieces[i].word, 2) - 0.5) * spread)
    passed += area
  }

  homes
}

fn item_at(spots: [Spot], share: F64) -> Spot {
  spots[(share * F64(spots.size)).to_int_clamped(0, spots.size - 1)]
}

// A number from 0 to 1 that looks random, but is always the same for a word.
fn scatter(word: Str, purpose: Int) -> F64 {
  var seed = purpose
  for byte in word.bytes { seed = (seed * 257 + byte) % 1_000_000_007 }
  var generator = random.new(seed)
  generator.float()
}

pub spec fn is_laid_as(placed: Placed, piece: Piece, size: F64) -> Bool {
  placed.word == piece.word
    and identical(placed.size, size)
    and placed.footprint == piece.ink.footprint(size, placed.turn)
}

// The place nearest to `home` where the piece fits, if there's one among `spots`.
pub fn nearest_fit(
  board: Board,
  spots: [Spot],
  home: Spot,
  piece: Piece,
  size: F64,
  posture: Posture,
) -> Placed? {
  claim if result is some(placed) { is_laid_as(placed, piece, size) }

  // A word with no say can be of any size, and its cells could then be too many to work out.
  length = max(piece.ink.bounds.width(), piece.ink.bounds.height()) * size
  if length > picture_width + picture_height { return none }

  var probes = Map<Turn, List<Int>>(), footprints = Map<Turn, List<Run>>()
  var best: (Spot, Turn)? = none, best_distance = columns * columns + rows * rows
  for spot in spots {
    invariant every known, cells in footprints { cells == piece.ink.footprint(size, known) }

    (across, down) = (spot.column - home.column, spot.row - home.row)
    distance = across * across + down * down
    if distance >= best_distance { continue }
    turn = turn_at(spot, posture)
    if not probes.has(turn) { probes[turn] = probes_of(piece.ink, size, turn) }
    cell = spot.row * columns + spot.column
    if not probes[turn].all(offset => board.is_free.get(cell + offset) == true) { continue }
    if not footprints.has(turn) { footprints[turn] = piece.ink.footprint(size, turn) }
    if board.has_room(footprints[turn], spot.column, spot.row) {
      (best, best_distance) = ((spot, turn), distance)
    }
  }

  (found, lie) = try best
  Placed {
    word: piece.word,
    size,
    turn: lie,
    column: found.column,
    row: found.row,
    footprint: footprints[lie],
  }
}

fn turn_at(spot: Spot, posture: Posture) -> Turn {
  match posture {
    :level => 0
    :along_grain => spot.grain
    :upward => -12
  }
}

// A few of a footprint's cells, as offsets in the grid. They rule out nearly every spot, and are
// far cheaper to work out than the footprint.
fn probes_of(ink: Ink, size: F64, turn: Turn) -> List<Int> {
  (first, middle, last) =
    (ink.boxes[0], ink.boxes[ink.boxes.size / 2], ink.boxes[ink.boxes.size - 1])
  corners = [
    Point { x: first.left, y: first.top },
    Point { x: last.right, y: last.bottom },
    Point { x: middle.left, y: middle.top },
    Point { x: middle.right, y: middle.bottom },
    Point { x: first.left, y: first.bottom },
    Point { x: last.right, y: last.top },
  ]
  corners.map(corner => {
    cell = (corner * (size / cell_size)).rotated(F64(turn) * turn_angle)
    cell.y.round().to_int_clamped() * columns + cell.x.round().to_int_clamped()
  })
}
