// How large each word is written.
import ./ink { Ink, air_beside }
import ./room { cell_size }

// A word that's ready to be packed. Only those that have a say decide how large the words are.
// `share` is its weight over that of the heaviest of them, so it can be over 1 for any other.
// `bias` runs from 0 for a word that only the first writer uses to 1 for one that only the second
// does.
pub data Piece { word: Text, share: F64, bias: F64, ink: Ink, has_say: Bool = true }

pub const smallest_size = 10.0
const largest_size = 300.0

// The words that set the scale would cover this much of the room. The rest fill what gaps remain.
const fullness = 0.79
const room_per_word = 1100.0

// One scale serves for the whole picture. A word is never shrunk to make it fit, since it would
// then look rarer than it is.
pub fn size_for(share: F64, scale: F64) -> F64 {
  max(scale * (0.045 + 0.955 * share.pow(0.92)), smallest_size)
}

// Other words tuck in around the short letters, so a word takes only about this much of its height.
const height_taken = 0.88

// About how much room the word takes, with the air at its ends, and rounded out to whole cells.
pub fn Piece.area(self, scale: F64) -> F64 {
  size = size_for(@share, scale)
  width = @ink.bounds.width() * size + 2.0 * air_beside * size
  height = height_taken * @ink.bounds.height() * size
  (width + cell_size) * (height + cell_size)
}

// The scale at which the heaviest words about fill a room of this area.
pub fn scale_to_fill(pieces: [Piece], room_area: F64) -> F64 {
  counted = pieces[..(room_area / room_per_word).ceil().to_int_clamped(0, pieces.size)]
  var scale = largest_size
  while scale > smallest_size and counted.sum(piece => piece.area(scale)) > fullness * room_area {
    scale *= 0.98
  }

  scale
}
