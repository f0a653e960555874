import ./fixtures { ranked_from }
import ./spelling { mentions }
import ./vocabulary { tally }

const first_text = "sea sea sea sea home home gull the"
const second_text = "bread bread home the"

fn order(first: Str, second: Str, emphasis: Emphasis) -> List<Text> {
  vocabulary = tally(mentions(first), mentions(second))
  rank(vocabulary, emphasis, Set.of(["the"])).map(ranked => ranked.word)
}

test "the slider brings shared words or favorites to the front" {
  expect order(first_text, second_text, 0) == ["home", "bread", "sea", "gull"]
  expect order(first_text, second_text, 50) == ["bread", "home", "sea", "gull"]
  expect order(first_text, second_text, 100) == ["bread", "sea", "gull", "home"]
}

test "repeating either text doesn't change the order" (emphasis: Emphasis, extra: u8) {
  expected = order(first_text, second_text, emphasis)
  expect order("{first_text} ".repeat(1 + Int(extra)), second_text, emphasis) == expected
  expect order(first_text, "{second_text} ".repeat(1 + Int(extra)), emphasis) == expected
}

test "the words that weren't placed are listed, in order" {
  words = ranked_from(first_text)
  placed = [Placed { word: "home", size: 1.0, turn: 0, column: 0, row: 0, footprint: [] }]
  expect unplaced(words, placed).map(ranked => ranked.word) == ["sea", "gull", "the"]
}
