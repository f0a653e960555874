// Packs words into a room, the heaviest first. The same words and room always pack the same way.
import random
import ./board { Board, Placed, are_apart, is_inside }
import ./room { Room, columns }
import ./sizing { Piece, scale_to_fill, size_for, smallest_size }
import ./spots { Posture, Spot, homes_for, nearest_fit, spots_in }

// The scale comes down until this many of the heaviest words fit, or can't come down any further.
const leading_words = 40

// Words over this size stay level if they can, since they're the ones that people read.
const headline_size = 30.0

// In font sizes. It's about twenty letters.
const ordinary_width = 10.0

pub fn pack(room: Room, pieces: [Piece]) -> List<Placed> {
  claim every word in result { is_inside(word, room.is_open) }
  claim every later in 0..result.size {
    every earlier in 0..later { are_apart(result[earlier], result[later]) }
  }

  spots = spots_in(room)
  if spots.is_empty() { return [] }
  hopeful = pieces.filter(piece => not is_hopeless(room, spots, piece))
  var scale = scale_to_fill(hopeful, room.area())
  loop {
    if pack_at(scale, room, spots, hopeful) is some(board) { return board.words }
    scale *= 0.92
  }
}

// Gives up, and returns none, if a leading word would do better at a smaller scale.
fn pack_at(scale: F64, room: Room, spots: [Spot], pieces: [Piece]) -> Board? {
  claim if result is some(board) { board.is_open == room.is_open }

  homes = homes_for(pieces, scale, spots)
  var board = Board(room), free_spots = shuffled(spots)
  for rank, piece in pieces {
    size = size_for(piece.share, scale)
    if find_place(board, free_spots, homes[rank], piece, size) is some(placed) {
      if not board.place(placed) { panic("the search found that there was room") }
      free_spots.retain(spot => board.is_free[spot.row * columns + spot.column])
    } else if rank < leading_words and size > smallest_size {
      return none
    }
  }

  board
}

fn find_place(board: Board, spots: [Spot], home: Spot, piece: Piece, size: F64) -> Placed? {
  postures: List<Posture> = if size > headline_size {
    [:level, :along_grain]
  } else {
    [:along_grain, :level, :upward]
  }

  for posture in postures {
    if nearest_fit(board, spots, home, piece, size, posture) is some(placed) { return placed }
  }

  none
}

// A word that's too long for the empty room at any size shouldn't shrink all the others.
fn is_hopeless(room: Room, spots: [Spot], piece: Piece) -> Bool {
  piece.ink.bounds.width() > ordinary_width
    and find_place(Board(room), spots, spots[0], piece, smallest_size) is none
}

// In a random order, the search soon finds a spot that's near enough to rule out most others.
fn shuffled(spots: [Spot]) -> List<Spot> {
  var mixed: List<Spot> = spots, generator = random.new(1)
  generator.shuffle(edit mixed)
  mixed
}
