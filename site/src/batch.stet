// Which words one packing tries, and which of them have a say in the sizes. Very long words are
// sorted out here, so that they can't make any other word smaller.
import ./ink { Ink }
import ./ranking { Ranked, times_among }
import ./sizing { Piece }
import ./spelling { is_very_long }

pub type Batch {
  // The heaviest come first.
  pub readonly words: List<Ranked>,
  // The very long ones have no say, unless they're all that long.
  without_say: Set<Text>,
  // Whether the ordinary words used all their tries, so that a larger batch could have more.
  is_full: Bool,
}

// The heaviest words, down to where the ordinary ones have used their tries. The very long ones
// among those have as many tries of their own, so that they take none from the others.
pub fn Batch.of(words: [Ranked], tries: Int) -> Batch {
  claim every word: Text { times_among(result.words, word) <= times_among(words, word) }

  var tried = List<Ranked>(), very_long = Set<Text>(), ordinary_count = 0
  for ranked in words {
    if is_very_long(ranked.spelling) {
      if very_long.size == tries { continue }
      very_long.add(ranked.word)
    } else {
      if ordinary_count == tries { break }
      ordinary_count += 1
    }

    tried.push(ranked)
  }

  Batch {
    words: tried,
    without_say: if ordinary_count > 0 { very_long } else { Set<Text>() },
    is_full: ordinary_count == tries,
  }
}

fn Batch.has_say(self, ranked: Ranked) -> Bool { not @without_say.has(ranked.word) }

// Trying more ordinary words can change the scale, so the room that very long ones take up mustn't
// decide whether more are tried. Where it could, this is the batch without them, to judge that by.
pub fn Batch.stand_in(self) -> Batch? {
  if @without_say.is_empty() or not @is_full { return none }
  Batch { words: @words.filter(ranked => @has_say(ranked)), without_say: Set(), is_full: true }
}

// `inks` has the ink of each word.
pub fn pieces_for(batch: Batch, inks: [Ink]) -> List<Piece> {
  require inks.size == batch.words.size
  claim result.size == inks.size
  claim every i, piece in result {
    piece.word == batch.words[i].word and identical(piece.ink, inks[i])
  }

  words = batch.words
  heaviest = F64(max(words.first_where(ranked => batch.has_say(ranked))?.weight else 0, 1))
  List.filled_by(inks.size, i => Piece {
    word: words[i].word,
    share: F64(words[i].weight) / heaviest,
    bias: F64(words[i].rates.second) / F64(words[i].rates.combined()),
    ink: inks[i],
    has_say: batch.has_say(words[i]),
  })
}
