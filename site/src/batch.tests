import ./board { Placed }
import ./fixtures { Letters, box_of, ink_of, ranked_from }
import ./packing { pack }
import ./ranking { rank }
import ./rates { Emphasis }
import ./room { Room }
import ./spelling { mentions }
import ./vocabulary { tally }

fn inks_of(words: [Ranked]) -> List<Ink> {
  words.map(ranked => ink_of([Letters { count: ranked.spelling.char_count() }]))
}

fn batch_of_all(words: [Ranked]) -> Batch { Batch.of(words, words.size) }

fn packed(words: [Ranked], width: Int, height: Int) -> List<Placed> {
  pack(Room.inside(box_of(width, height)), pieces_for(batch_of_all(words), inks_of(words)))
}

fn size_of(word: Str, placed: [Placed]) -> F64? {
  placed.first_where(settled => settled.word == word)?.size
}

// Shorter words that fall away in weight, as a real text's do.
fn text_of(count: Size, step: Int) -> Text {
  List.filled_by(count, i => "{"w".repeat(1 + i % 5)}{i * step} ".repeat(1 + 9 / (i + 1))).join("")
}

type Length = Int where 21 <= it <= 70
type Uses = Int where 0 <= it <= 12
data LongWord { letters: Length, first: Uses, second: Uses }

test "very long words change no other word's size, and push out none of the 40 heaviest" (
  long_words: List<LongWord>,
  others: u8,
  emphasis: Emphasis,
  width: u8,
  height: u8,
) {
  set_time_limit(120s)
  var first = text_of(1 + Int(others) % 70, 1), second = text_of(Int(others) % 30, 6)
  var long = Set<Text>()
  for i, drawn in long_words {
    word = "{i}".pad_end(drawn.letters, fill: 'o')
    first.add("{word} ".repeat(drawn.first))
    second.add("{word} ".repeat(drawn.second))
    long.add(word)
  }

  vocabulary = tally(mentions(first), mentions(second))
  (across, down) = (150 + Int(width), 100 + Int(height))
  (words, shorter) = (rank(vocabulary, emphasis, Set<Text>()), rank(vocabulary, emphasis, long))
  (placed, without) = (packed(words, across, down), packed(shorter, across, down))
  for i, ranked in shorter {
    (size, size_without) = (size_of(ranked.word, placed), size_of(ranked.word, without))
    if i < 40 or (size is not none and size_without is not none) { expect size == size_without }
  }

  // A long word that goes in takes its place in the order of sizes.
  sizes = words.filter_map(ranked => size_of(ranked.word, placed))
  expect sizes == placed.map(settled => settled.size)
  for i in 1..sizes.size { expect sizes[i - 1] >= sizes[i] }
}

const twenty_letters = "uncharacteristically"
const twenty_one_letters = "incomprehensibilities"

test "the others make way for a word of 20 letters, but not for one of 21" {
  expect packed(ranked_from("tea {twenty_letters}"), 400, 300).size == 2
  expect packed(ranked_from("tea {twenty_one_letters}"), 400, 300).map(it => it.word) == ["tea"]
}

// The strip is too low for "tea" to grow, so there's room left beside it.
test "a very long word goes in at the size for its weight, if there's room" {
  placed = packed(ranked_from("tea tea cake {twenty_one_letters}"), 1000, 50)
  expect placed.size == 3 and size_of(twenty_one_letters, placed) == size_of("cake", placed)
}

test "if every word is very long, they're sized as any others of their shape would be" {
  words = ranked_from("{twenty_one_letters} {twenty_one_letters} S{"o".repeat(40)}")
  inks = inks_of(words)
  shortened = words.map(ranked => Ranked { ..ranked, spelling: "tea" })
  expect pieces_for(batch_of_all(words), inks) == pieces_for(batch_of_all(shortened), inks)
  expect packed(words, 400, 300).size == 2
}

test "a very long word that has all the weight of two huge texts gets no place" {
  var words = ranked_from("{twenty_one_letters} tea")
  (words[0].weight, words[1].weight) = (Int.max_value(), 0)
  expect packed(words, 400, 300).map(it => it.word) == ["tea"]
}

test "the same shorter words are tried, whatever very long ones are among them" (
  are_long: List<Bool>,
  tries: u8,
) {
  spellings = List.filled_by(
    are_long.size,
    i => i.zero_pad(5).pad_end(if are_long[i] { 21 } else { 20 }, fill: 'o'),
  )
  words = ranked_from(spellings.join(" "))
  count = 1 + Int(tries) % 8
  tried = Batch.of(words, count).words.map(ranked => ranked.word)
  shorter = spellings.filter(word => word.size == 20)
  expect tried.filter(word => word.size == 20) == shorter[..min(count, shorter.size)]
  expect spellings[..min(count, spellings.size)].all(word => tried.has(word))
  expect tried == tried.sorted() and tried.size <= 2 * count
}

test "a stand-in is only needed if very long words were tried, and more ordinary ones could be" {
  words = ranked_from("bun cake {twenty_one_letters} tea")
  stand_ins = [1, 2, 3, 4].map(tries => Batch.of(words, tries).stand_in()?.words.map(it => it.word))
  expect stand_ins == [none, some(["bun", "cake"]), some(["bun", "cake", "tea"]), none]
}
