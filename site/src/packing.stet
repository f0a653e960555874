// Packs words into a room, the heaviest first. The same words and room always pack the same way.
import random
import ./board { Board, Placed, are_apart, is_inside, takes_room }
import ./room { Room, columns }
import ./sizing { Piece, scale_to_fill, size_for, smallest_size }
import ./spots { Posture, Spot, homes_for, is_laid_as, nearest_fit, spots_in }

// The scale comes down until this many of the heaviest words that have a say fit, or can't come
// down any further.
const leading_words = 40

// Words over this size stay level if they can, since they're the ones that people read.
const headline_size = 30.0

// Nearly every word fits an empty room at one of this many spots, which spares a full search.
const sampled_spots = 8

// Whether the word is one of the pieces, at the size for its weight, and has the cells that its own
// ink covers at that size and turn.
spec fn is_laid_from(placed: Placed, pieces: [Piece], scale: F64) -> Bool {
  any piece in pieces { is_laid_as(placed, piece, size_for(piece.share, scale)) }
}

spec fn is_among(word: Placed, placed: [Placed]) -> Bool {
  any other in placed { identical(other, word) }
}

pub spec fn times_packed(placed: [Placed], word: Text) -> Int {
  placed.count(settled => settled.word == word)
}

pub spec fn times_asked(pieces: [Piece], word: Text) -> Int {
  pieces.count(piece => piece.word == word)
}

pub fn pack(room: Room, pieces: [Piece]) -> List<Placed> {
  claim every word in result { takes_room(word) and is_inside(word, room.is_open) }
  claim every later in 0..result.size {
    every earlier in 0..later { are_apart(result[earlier], result[later]) }
  }

  // No word is made up or packed twice, and one scale serves for them all.
  claim every word: Text { times_packed(result, word) <= times_asked(pieces, word) }
  claim any one_scale: F64 {
    every word in result { is_laid_from(word, pieces, one_scale) }
  }

  // The words that have a say settle that scale and the leading words' places by themselves.
  claim if spots_in(room) returns all_spots
      and not all_spots.is_empty()
      and hopeful_among(pieces.filter(piece => piece.has_say), room, all_spots) returns alone
      and start_for(room, all_spots, alone) returns theirs {
    (every word in result { is_laid_from(word, pieces, theirs.scale) })
      and every word in theirs.board.words { is_among(word, result) }
  }

  spots = spots_in(room)
  if spots.is_empty() { return [] }
  hopeful = hopeful_among(pieces, room, spots)
  var layout = start_for(room, spots, hopeful.filter(piece => piece.has_say))
  spec start = layout
  layout.add(hopeful, spots, :last)
  placed = largest_first(layout.board)

  // The rest is proof. It makes no difference whether the hopeless words are dropped first or last.
  proof filters_commute(
    pieces,
    piece => piece.has_say,
    piece => not is_hopeless(Board(room), shuffled(spots), piece),
  )
  prove if hopeful_among(pieces.filter(piece => piece.has_say), room, spots) returns alone {
    identical(alone, hopeful.filter(piece => piece.has_say))
  }

  // The last round skips what the leading one placed, so no word is packed twice.
  prove every word: Text {
    times_packed(start.board.words, word) <= times_asked(hopeful, word)
  }

  // Each word is at the scale that the leading ones began with, and those are all still there.
  prove every word in layout.board.words { is_laid_from(word, hopeful, start.scale) }
  prove every word in layout.board.words { is_laid_from(word, pieces, start.scale) }
  prove every word in placed { is_laid_from(word, pieces, start.scale) }
  prove every word in start.board.words { is_among(word, placed) }
  placed
}

// The words that have been placed so far, and the scale that sizes them all.
data Layout { scale: F64, board: Board }

// Chooses the scale, and places just the leading words.
fn start_for(room: Room, spots: [Spot], pieces: [Piece]) -> Layout {
  claim result.board.is_open == room.is_open
  claim every word in result.board.words { is_laid_from(word, pieces, result.scale) }
  claim every word: Text {
    times_packed(result.board.words, word) <= times_asked(pieces, word)
  }

  var scale = scale_to_fill(pieces, room.area())
  loop {
    var layout = Layout { scale, board: Board(room) }
    if layout.add(pieces, spots, :leading) { return layout }
    scale *= 0.92
  }
}

// The leading round tries a scale on the heaviest words, and the last tries every word.
type Round = leading | last

// Adds each of the round's pieces that isn't on the board yet, if there's room for it. The leading
// round gives up, and returns false, at a word that would do better at a smaller scale.
fn Layout.add(edit self, pieces: [Piece], spots: [Spot], round: Round) -> ignorable Bool {
  claim identical(@scale, old @scale) and @board.is_open == old @board.is_open
  claim every word in old @board.words { is_among(word, @board.words) }
  claim every word in @board.words {
    is_among(word, old @board.words) or is_laid_from(word, pieces, @scale)
  }

  claim every word: Text {
    times_packed(@board.words, word)
      <= max(times_packed(old @board.words, word), times_asked(pieces, word))
  }

  homes = homes_for(pieces, @scale, spots)
  earlier = @board.words.map(placed => placed.word)
  count = if round == :leading { min(pieces.size, leading_words) } else { pieces.size }
  var free_spots = shuffled(spots).filter(spot => is_free(@board, spot))
  for rank, piece in pieces[..count] {
    invariant every word: Text {
      times_packed(@board.words, word)
        <= max(times_packed(old @board.words, word), times_asked(pieces[..rank], word))
    }

    if earlier.has(piece.word) { continue }
    size = size_for(piece.share, @scale)
    if find_place(@board, free_spots, homes[rank], piece, size) is some(placed) {
      settle(edit @board, edit free_spots, placed)
    } else if round == :leading and size > smallest_size {
      return false
    }
  }

  true
}

// A word with no say is placed after the leading ones, even if it's larger.
fn largest_first(board: Board) -> List<Placed> {
  claim every word: Text {
    times_packed(result, word) == times_packed(board.words, word)
  }

  claim every word in board.words { is_among(word, result) }
  claim every later in 0..result.size {
    every earlier in 0..later { are_apart(result[earlier], result[later]) }
  }

  board.words.sorted_by(word => (-word.size).ordered_bits())
}

fn settle(edit board: Board, edit free_spots: List<Spot>, placed: Placed) {
  if not board.place(placed) { panic("the search found that there was room") }
  free_spots.retain(spot => is_free(board, spot))
}

fn is_free(board: Board, spot: Spot) -> Bool { board.is_free[spot.row * columns + spot.column] }

fn find_place(board: Board, spots: [Spot], home: Spot, piece: Piece, size: F64) -> Placed? {
  claim if result is some(placed) { is_laid_as(placed, piece, size) }

  postures: List<Posture> = if size > headline_size {
    [:level, :along_grain]
  } else {
    [:along_grain, :level, :upward]
  }

  for posture in postures {
    if nearest_fit(board, spots, home, piece, size, posture) is some(placed) { return placed }
  }

  none
}

fn hopeful_among(pieces: [Piece], room: Room, spots: [Spot]) -> List<Piece> {
  claim every word: Text { times_asked(result, word) <= times_asked(pieces, word) }

  (empty, mixed) = (Board(room), shuffled(spots))
  pieces.filter(piece => not is_hopeless(empty, mixed, piece))
}

proof fn filters_commute(pieces: [Piece], first: fn(Piece) -> Bool, second: fn(Piece) -> Bool) {
  claim identical(pieces.filter(first).filter(second), pieces.filter(second).filter(first))

  if pieces.size > 0 { filters_commute(pieces[1..], first, second) }
}

// A word that's too large for the empty room at any size shouldn't shrink all the others.
fn is_hopeless(empty: Board, spots: [Spot], piece: Piece) -> Bool {
  sample = spots[..min(spots.size, sampled_spots)]
  find_place(empty, sample, spots[0], piece, smallest_size) is none
    and find_place(empty, spots, spots[0], piece, smallest_size) is none
}

// In a random order, the search soon finds a spot that's near enough to rule out most others.
fn shuffled(spots: [Spot]) -> List<Spot> {
  var mixed: List<Spot> = spots, generator = random.new(1)
  generator.shuffle(edit mixed)
  mixed
}
