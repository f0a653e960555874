// Follows each word from the vocabulary to the finished picture, by the steps that the page takes.
import ./batch { Batch, pieces_for }
import ./board { Placed }
import ./ink { Ink }
import ./keeping { is_in_play, keep, most_used }
import ./packing { pack, times_asked, times_packed }
import ./picture { Picture, Sprite }
import ./ranking { Ranked, unplaced, rank, times_among }
import ./rates { Emphasis }
import ./room { Room }
import ./silhouette { Silhouette }
import ./vocabulary { Vocabulary }

// With no limit, that's every word of the texts that isn't skipped. Neither the slider nor the
// container has a say.
spec fn is_kept(word: Text, vocabulary: Vocabulary, skipped: Set<Text>, kept: Set<Text>?) -> Bool {
  if kept is some(only) { only.has(word) } else { is_in_play(word, vocabulary, skipped) }
}

// A kept word is in the picture or in the list, and never in both or in either twice. Nothing else
// is in either. That holds however many words were tried.
pub proof fn every_word_is_shown_once(
  vocabulary: Vocabulary,
  emphasis: Emphasis,
  skipped: Set<Text>,
  limit: Size?,
  silhouette: Silhouette,
  room: Room,
  tries: Int,
  inks: [Ink],
  word: Text,
) {
  claim if rank(vocabulary, emphasis, skipped) returns all_words
      and most_used(vocabulary, skipped, limit) returns kept
      and keep(all_words, kept) returns words
      and Batch.of(words, tries) returns batch
      and inks.size == batch.words.size
      and pieces_for(batch, inks) returns pieces
      and pack(room, pieces) returns placed
      and Picture.of(silhouette, words, batch.words, inks, placed) returns picture {
    picture.sprites.count(sprite => sprite.word == word) + times_among(picture.unplaced, word)
      == if is_kept(word, vocabulary, skipped, kept) { 1 } else { 0 }
  }

  if rank(vocabulary, emphasis, skipped) returns all_words
      and most_used(vocabulary, skipped, limit) returns kept
      and keep(all_words, kept) returns words
      and Batch.of(words, tries) returns batch
      and inks.size == batch.words.size
      and pieces_for(batch, inks) returns pieces
      and pack(room, pieces) returns placed
      and Picture.of(silhouette, words, batch.words, inks, placed) returns picture {
    prove times_among(all_words, word) <= 1
    prove (times_among(all_words, word) == 1) == is_in_play(word, vocabulary, skipped)
    prove times_among(words, word)
      == if kept is some(only) and not only.has(word) { 0 } else { times_among(all_words, word) }
    prove times_asked(pieces, word) <= times_among(batch.words, word)
    sprites_count_as_packed(picture.sprites, placed, word)
    unplaced_unless_packed(words, placed, word)
  }
}

proof fn sprites_count_as_packed(sprites: [Sprite], placed: [Placed], word: Text) {
  require sprites.size == placed.size, every i, sprite in sprites { sprite.word == placed[i].word }
  claim sprites.count(sprite => sprite.word == word) == times_packed(placed, word)

  if sprites.size > 0 { sprites_count_as_packed(sprites[1..], placed[1..], word) }
}

proof fn unplaced_unless_packed(words: [Ranked], placed: [Placed], word: Text) {
  claim times_among(unplaced(words, placed), word)
    == if times_packed(placed, word) == 0 { times_among(words, word) } else { 0 }

  prove (times_packed(placed, word) > 0) == placed.map(settled => settled.word).has(word)
}
