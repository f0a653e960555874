// Puts the words in order of weight, and says which of them found no place in a picture.
import ./board { Placed }
import ./rates { Emphasis, Rates }
import ./vocabulary { Counts, Term, Vocabulary }

pub data Ranked { key word: Text, spelling: Text, counts: Counts, rates: Rates, weight: Int }

// Whether `ranked` has the vocabulary's spelling and counts for its word, and the weight that they
// give.
spec fn is_true_to(ranked: Ranked, vocabulary: Vocabulary, emphasis: Emphasis) -> Bool {
  vocabulary.terms.get(ranked.word) is some(term)
    and ranked.spelling == term.spelling
    and ranked.counts == term.counts
    and ranked.rates == Rates.of(term.counts, vocabulary.totals)
    and ranked.weight == ranked.rates.weight(emphasis)
}

pub spec fn has_no_repeats(words: [Ranked]) -> Bool {
  every later in 0..words.size {
    every earlier in 0..later { words[earlier].word != words[later].word }
  }
}

spec fn goes_before(ranked: Ranked, other: Ranked) -> Bool {
  if ranked.weight != other.weight { return ranked.weight > other.weight }
  (rate, other_rate) = (ranked.rates.combined(), other.rates.combined())
  if rate != other_rate { rate > other_rate } else { ranked.word < other.word }
}

// Every word that isn't skipped, the heaviest first. Ties go by rate and then by spelling, so that
// a text's length has no say in those either.
pub fn rank(vocabulary: Vocabulary, emphasis: Emphasis, skipped: Set<Text>) -> List<Ranked> {
  claim every ranked in result {
    is_true_to(ranked, vocabulary, emphasis) and not skipped.has(ranked.word)
  }

  claim every word, _ in vocabulary.terms {
    skipped.has(word) or any ranked in result { ranked.word == word }
  }

  claim has_no_repeats(result)
  claim every later in 0..result.size {
    every earlier in 0..later { goes_before(result[earlier], result[later]) }
  }

  var words = List<Ranked>()
  for word, term in vocabulary.terms {
    // A word that has been ranked doesn't come round again.
    invariant has_no_repeats(words) and every ranked in words { not _rest.has(ranked.word) }

    if not skipped.has(word) { words.push(weigh(word, term, vocabulary.totals, emphasis)) }
  }

  words.sort_by(ranked => (-ranked.weight, -ranked.rates.combined(), ranked.word[..]))
  words
}

fn weigh(word: Text, term: Term, totals: Counts, emphasis: Emphasis) -> Ranked {
  rates = Rates.of(term.counts, totals)
  Ranked {
    word,
    spelling: term.spelling,
    counts: term.counts,
    rates,
    weight: rates.weight(emphasis),
  }
}

pub spec fn times_among(words: [Ranked], word: Text) -> Int {
  words.count(ranked => ranked.word == word)
}

// This goes by what was really placed, so it doesn't rely on the search to own up.
pub fn unplaced(words: [Ranked], placed: [Placed]) -> List<Ranked> {
  claim result == words.filter(ranked => not placed.map(settled => settled.word).has(ranked.word))

  settled = Set.of(placed.map(settled => settled.word))
  words.filter(ranked => not settled.has(ranked.word))
}
