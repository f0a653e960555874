// Which words a picture keeps, when it's to have only so many.
import json { Json }
import ./ranking { Ranked, rank }
import ./rates { Emphasis }
import ./vocabulary { Vocabulary }

pub table WordLimit | label: Str | count: Size? {
  unlimited         | "All"      | none
  two_hundred       | "200"      | 200
  one_hundred       | "100"      | 100
  fifty             | "50"       | 50
  twenty_five       | "25"       | 25
}

pub WordLimit is Json

// Here a word's weight is the sum of its two rates.
const slider_middle: Emphasis = 50

// The words that the two writers use most, or none if there's no limit. That goes by rates, since
// counts would let the longer text choose the words.
pub fn most_used(vocabulary: Vocabulary, skipped: Set<Text>, limit: Size?) -> Set<Text>? {
  count = try limit
  words = rank(vocabulary, slider_middle, skipped)
  Set.of(words[..min(count, words.size)].map(ranked => ranked.word))
}

// The kept words stay in the order that the slider gave them.
pub fn keep(words: [Ranked], kept: Set<Text>?) -> List<Ranked> {
  if kept is some(only) { words.filter(ranked => only.has(ranked.word)) } else { words }
}
