// Which words a picture keeps, when it's to have only so many.
import json { Json }
import ./ranking { Ranked, rank }
import ./rates { Emphasis }
import ./vocabulary { Vocabulary }

pub table WordLimit | label: Str | count: Size? {
  unlimited         | "All"      | none
  two_hundred       | "200"      | 200
  one_hundred       | "100"      | 100
  fifty             | "50"       | 50
  twenty_five       | "25"       | 25
}

pub WordLimit is Json

// Here a word's weight is the sum of its two rates.
const slider_middle: Emphasis = 50

// Whether the word is in the texts, and isn't skipped or set aside.
pub spec fn is_in_play(word: Text, vocabulary: Vocabulary, skipped: Set<Text>) -> Bool {
  vocabulary.terms.has(word) and not skipped.has(word)
}

// The sum of a word's two rates, times the product of the texts' lengths.
spec fn usage(word: Text, vocabulary: Vocabulary) -> Int {
  term = vocabulary.terms.get(word) else return 0
  term.counts.first * max(vocabulary.totals.second, 1)
    + term.counts.second * max(vocabulary.totals.first, 1)
}

spec fn is_ahead(word: Text, other: Text, vocabulary: Vocabulary) -> Bool {
  usage(word, vocabulary) > usage(other, vocabulary)
    or (usage(word, vocabulary) == usage(other, vocabulary) and word < other)
}

// The words that the two writers use most, or none if there's no limit. That goes by rates, since
// counts would let the longer text choose the words.
pub fn most_used(vocabulary: Vocabulary, skipped: Set<Text>, limit: Size?) -> Set<Text>? {
  claim (result is none) == (limit is none)
  claim if result is some(kept) and limit is some(places) {
    kept.size <= places and every word in kept { is_in_play(word, vocabulary, skipped) }
  }

  // A word is only left off if every place is taken, each by a word that's ahead of it.
  claim if result is some(kept) and limit is some(places) {
    every other: Text {
      if is_in_play(other, vocabulary, skipped) and not kept.has(other) {
        kept.size == places and every word in kept { is_ahead(word, other, vocabulary) }
      }
    }
  }

  count = try limit
  words = rank(vocabulary, slider_middle, skipped)
  prove every ranked in words {
    ranked.rates.combined() == usage(ranked.word, vocabulary)
      and ranked.weight == 50 * usage(ranked.word, vocabulary)
  }

  // So the ranking's order is the order of use, and the kept words are the start of it.
  prove every later in 0..words.size {
    every earlier in 0..later { is_ahead(words[earlier].word, words[later].word, vocabulary) }
  }

  Set.of(words[..min(count, words.size)].map(ranked => ranked.word))
}

// The kept words stay in the order that the slider gave them.
pub fn keep(words: [Ranked], kept: Set<Text>?) -> List<Ranked> {
  claim if kept is none { identical(result, words) }
  claim if kept is some(only) {
    identical(result, words.filter(ranked => only.has(ranked.word)))
  }

  if kept is some(only) { words.filter(ranked => only.has(ranked.word)) } else { words }
}
