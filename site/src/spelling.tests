fn words(text: Str) -> List<Text> { mentions(text).map(mention => mention.word) }

test "punctuation and spaces end a word" {
  expect words("Dear Nell,\n\tcome home—soon!") == ["dear", "nell", "come", "home", "soon"]
  expect words("well-known snake_case end.Start")
    == ["well", "known", "snake", "case", "end", "start"]
  expect words("no\u{a0}break zero\u{200b}width") == ["no", "break", "zero", "width"]
}

test "a text with no letters or digits has no words" {
  expect words(each("", " \n", "?! ... '' --", "❤️ 🐈")).is_empty()
}

test "an apostrophe counts only inside a word" {
  expect words("don't Don’t 'tis cats' 'hello'") == ["don't", "don't", "tis", "cats", "hello"]
  expect words("rock''roll it 's") == ["rock", "roll", "it", "s"]
}

test "a number stays whole" {
  expect words("1,000 at 6:30, 3.5. 2nd 1, 2") == ["1,000", "at", "6:30", "3.5", "2nd", "1", "2"]
}

test "case and the way an accent was typed don't matter, but the accent does" {
  expect words("CAFÉ cafe\u{301} cafe") == ["café", "café", "cafe"]
  expect words("Кот КОТ light\u{ad}house") == ["кот", "кот", "lighthouse"]
}

test "invisible marks and odd apostrophes don't make a new word" {
  expect words("\u{200e}love\u{200e} love\u{2069} love") == ["love", "love", "love"]
  expect words("don‘t donʼt ‘tis’") == ["don't", "don't", "tis"]
}

test "marks stay with their letters, and ideographs stand alone" {
  expect words("नमस्ते दुनिया") == ["नमस्ते", "दुनिया"]
  expect words("我爱猫cat") == ["我", "爱", "猫", "cat"]
}

table Sample | spelling: Str | word: Str {
  plain      | "cat"         | "cat"
  loud       | "CAT"         | "cat"
  longer     | "cats"        | "cats"
  owning     | "Cat’s"       | "cat's"
  accented   | "Tomás"       | "tomás"
  number     | "1,000"       | "1,000"
}

table Gap | text: Str {
  space   | " "
  comma   | ", "
  line    | ".\r\n"
  dash    | "—"
  quotes  | "' '"
  emoji   | "❤️"
}

test "words that are joined into a text are all found again" (parts: List<(Sample, Gap)>) {
  text = parts.map(((sample, gap)) => "{sample.spelling}{gap.text}").join("")
  expect words(text) == parts.map(((sample, _)) => "{sample.word}")
}

test "in any text, each mention is where it says, and none overlap" (text: Text) {
  var done: Size = 0
  for mention in mentions(text) {
    expect done <= mention.start < mention.end
    expect text.slice(mention.start, mention.end) == mention.spelling
    done = mention.end
  }
}
