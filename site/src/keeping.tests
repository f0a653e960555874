import ./spelling { mentions }
import ./vocabulary { tally }

fn kept_from(
  first: Str,
  second: Str,
  limit: Size?,
  emphasis: Emphasis = 50,
  skipped: Set<Text> = Set<Text>(),
) -> List<Text> {
  vocabulary = tally(mentions(first), mentions(second))
  words = rank(vocabulary, emphasis, skipped)
  keep(words, most_used(vocabulary, skipped, limit)).map(ranked => ranked.word)
}

test "each choice keeps as many words as it says" {
  text = List.filled_by(300, i => "{i}").join(" ")
  expect WordLimit.all.map(limit => "{limit.label}: {kept_from(text, "", limit.count).size}")
    == ["All: 300", "200: 200", "100: 100", "50: 50", "25: 25"]
}

test "a word of the shorter text is kept over one with more uses at a lower rate" {
  expect kept_from("sea sea sea sea gull gull gull tide tide tide", "oven bun", 3)
    == ["bun", "oven", "sea"]
}

test "a tie goes to the earlier word, whoever wrote it and in whatever case" {
  expect kept_from("Zoo Cat", "dog ant", 2) == ["ant", "cat"]
}

test "the slider orders the kept words, and brings in no other" {
  (first, second) = ("home home home tea tea cat", "home home home jam jam cat")
  expect kept_from(first, second, 2, emphasis: 0) == ["home", "cat"]
  expect kept_from(first, second, 2, emphasis: 100) == ["home", "cat"]
  expect kept_from(first, second, 3, emphasis: 100) == ["jam", "home", "cat"]
}

test "with no more words than the limit, all are kept" {
  expect kept_from("", "", 25).is_empty()
  expect kept_from("", "sea gull", 2) == ["gull", "sea"]
}

type Uses = Int where 0 <= it <= 4
data Usage { first: Uses, second: Uses, is_skipped: Bool }

// The later of two drawn words is the earlier in the alphabet.
fn word_at(position: Int) -> Text { "w{9999 - position}" }

fn text_of(uses: [Int]) -> Text {
  List.filled_by(uses.size, i => "{word_at(i)} ".repeat(uses[i])).join("")
}

// The plain model: a word is kept if fewer than `limit` others come ahead of it.
fn plainly_kept(usages: [Usage], limit: Int) -> List<Text> {
  first_length = max(usages.sum(usage => usage.first), 1)
  second_length = max(usages.sum(usage => usage.second), 1)
  var rates = Map<Text, Int>()
  for i, usage in usages {
    rate = usage.first * second_length + usage.second * first_length
    if rate > 0 and not usage.is_skipped { rates[word_at(i)] = rate }
  }

  rates.keys().filter(word => {
    rates.count((other, rate) => rate > rates[word] or (rate == rates[word] and other < word))
      < limit
  })
}

test "the most used words are kept, wherever the slider is and however often a text is repeated" (
  usages: List<Usage>,
  limit: u8,
  emphasis: Emphasis,
  first_repeats: Uses,
  second_repeats: Uses,
) {
  first = text_of(usages.map(usage => usage.first)).repeat(1 + first_repeats)
  second = text_of(usages.map(usage => usage.second)).repeat(1 + second_repeats)
  var skipped = Set<Text>()
  for i, usage in usages {
    if usage.is_skipped { _ = skipped.add(word_at(i)) }
  }

  count = Int(limit) % (usages.size + 2)
  expect kept_from(first, second, count, emphasis, skipped).sorted()
    == plainly_kept(usages, count).sorted()
}
