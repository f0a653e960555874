// Counts how often each of two writers uses each word.
import unicode
import ./spelling { Mention, word_for }

pub type Side = first | second

// A number for each writer.
pub data Counts { first: Size = 0, second: Size = 0 }

pub fn Counts.of(self, side: Side) -> Size {
  match side {
    :first => @first
    :second => @second
  }
}

// `spelling` is how the word is shown.
pub data Term { spelling: Text, counts: Counts = Counts {} }

// `totals` has the length of each text, in words.
pub data Vocabulary { terms: Map<Text, Term>, totals: Counts }

spec fn times_used(mentions: [Mention], word: Text) -> Int {
  mentions.count(mention => mention.word == word)
}

// Whether `terms` has just the words that are mentioned, each with its true counts.
spec fn is_exact(terms: Map<Text, Term>, first: [Mention], second: [Mention]) -> Bool {
  every word: Text {
    if terms.get(word) is some(term) {
      term.counts.first == times_used(first, word)
        and term.counts.second == times_used(second, word)
        and term.counts.first + term.counts.second > 0
    } else {
      times_used(first, word) == 0 and times_used(second, word) == 0
    }
  }
}

spec fn is_written(mentions: [Mention], word: Text, spelling: Text) -> Bool {
  any mention in mentions { mention.word == word and mention.spelling == spelling }
}

spec fn are_spelled_as_written(
  terms: Map<Text, Term>,
  first: [Mention],
  second: [Mention],
) -> Bool {
  every word, term in terms {
    is_written(first, word, term.spelling) or is_written(second, word, term.spelling)
  }
}

pub fn tally(first: [Mention], second: [Mention]) -> Vocabulary {
  claim result.totals.first == first.size and result.totals.second == second.size
  claim is_exact(result.terms, first, second)

  // A word is shown in a spelling of that very word, and one that a writer really used.
  claim every word, term in result.terms { word_for(term.spelling) == word }
  claim are_spelled_as_written(result.terms, first, second)

  var terms = Map<Text, Term>()
  for at, mention in first {
    invariant is_exact(terms, first[..at], [])

    add_use(edit terms, mention, :first)
  }

  for at, mention in second {
    invariant is_exact(terms, first, second[..at])

    add_use(edit terms, mention, :second)
  }

  Vocabulary { terms, totals: Counts { first: first.size, second: second.size } }
}

fn add_use(edit terms: Map<Text, Term>, mention: Mention, side: Side) {
  edit term = terms.get_or_insert(mention.word, Term { spelling: mention.spelling })
  match side {
    :first => term.counts.first += 1
    :second => term.counts.second += 1
  }

  if term.spelling != mention.spelling and capitals(mention.spelling) < capitals(term.spelling) {
    term.spelling = mention.spelling
  }
}

// A word is shown with the fewest capitals that it's ever written with. So a name keeps its
// capital, and a word that happens to begin a sentence doesn't.
fn capitals(spelling: Str) -> Int {
  var count = 0
  for character in spelling.chars {
    if unicode.is_upper(character) { count += 1 }
  }

  count
}
