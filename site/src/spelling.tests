fn words(text: Str) -> List<Text> { mentions(text).map(mention => mention.word) }

test "punctuation and spaces end a word" {
  expect words("Dear Nell,\n\tcome home—soon!") == ["dear", "nell", "come", "home", "soon"]
  expect words("well-known snake_case end.Start")
    == ["well", "known", "snake", "case", "end", "start"]
  expect words("no\u{a0}break zero\u{200b}width") == ["no", "break", "zero", "width"]
}

test "a text with no letters or digits has no words" {
  expect words(each("", " \n", "?! ... '' --", "❤️ 🐈")).is_empty()
}

test "an apostrophe counts only inside a word" {
  expect words("don't Don’t 'tis cats' 'hello'") == ["don't", "don't", "tis", "cats", "hello"]
  expect words("rock''roll it 's") == ["rock", "roll", "it", "s"]
}

test "a number stays whole" {
  expect words("1,000 at 6:30, 3.5. 2nd 1, 2") == ["1,000", "at", "6:30", "3.5", "2nd", "1", "2"]
}

test "case and the way an accent was typed don't matter, but the accent does" {
  expect words("CAFÉ cafe\u{301} cafe") == ["café", "café", "cafe"]
  expect words("Кот КОТ light\u{ad}house") == ["кот", "кот", "lighthouse"]
}

test "invisible marks and odd apostrophes don't make a new word" {
  expect words("\u{200e}love\u{200e} love\u{2069} love") == ["love", "love", "love"]
  expect words("don‘t donʼt ‘tis’") == ["don't", "don't", "tis"]
  expect words("don'\u{200e}t l’\u{2060}amour 1,\u{200e}000") == ["don't", "l'amour", "1,000"]
}

test "an acute accent that's typed for an apostrophe doesn't cut a word in two" {
  expect words("don´t geht´s don′t don＇t") == ["don't", "geht's", "don't", "don't"]
}

test "a Turkish word is the same at the start of a sentence" {
  expect words("İyi iyi I\u{307}yi") == ["iyi", "iyi", "iyi"]
}

test "marks stay with their letters, and ideographs stand alone" {
  expect words("नमस्ते दुनिया") == ["नमस्ते", "दुनिया"]
  expect words("我爱猫cat") == ["我", "爱", "猫", "cat"]
}

table Sample | spelling: Str | word: Str {
  plain      | "cat"         | "cat"
  loud       | "CAT"         | "cat"
  longer     | "cats"        | "cats"
  owning     | "Cat’s"       | "cat's"
  accented   | "Tomás"       | "tomás"
  number     | "1,000"       | "1,000"
}

table Gap | text: Str {
  space   | " "
  comma   | ", "
  line    | ".\r\n"
  dash    | "—"
  quotes  | "' '"
  emoji   | "❤️"
}

test "words that are joined into a text are all found again" (parts: List<(Sample, Gap)>) {
  text = parts.map(((sample, gap)) => "{sample.spelling}{gap.text}").join("")
  expect words(text) == parts.map(((sample, _)) => "{sample.word}")
}

test "in any text, each mention is where it says, and none overlap" (text: Text) {
  var done: Size = 0
  for mention in mentions(text) {
    expect done <= mention.start < mention.end
    expect text.slice(mention.start, mention.end) == mention.spelling
    done = mention.end
  }
}

// What a character does to the words around it.
type Role = letter | digit | ideograph | accent | invisible | apostrophe | in_numbers | gap

// This goes by Unicode's categories, which the splitting doesn't use.
fn role_of(character: Char) -> Role {
  if unicode.nfkc("{character}") is "'" | "’" | "‘" | "‛" | "ʼ" | "′" or character is '´' | '`' {
    return :apostrophe
  }

  if character is '.' | ',' | ':' { return :in_numbers }
  if character == '\u{200b}' { return :gap }
  if unicode.is_default_ignorable(character) { return :invisible }
  match unicode.category(character).label {
    "Lu" | "Ll" | "Lt" | "Lm" | "Lo" | "Nl" if unicode.script(character) == :han => :ideograph
    "Lu" | "Ll" | "Lt" | "Lm" | "Lo" | "Nl" => :letter
    "Nd" => :digit
    "Mn" | "Mc" | "Me" => :accent
    else => :gap
  }
}

// How many words there are with such a character alone, between two letters and between two digits.
table words_around(role: Role) -> (Int, Int, Int) {
  :letter or :digit     => (1, 1, 1)
  :ideograph            => (1, 3, 3)
  :accent or :invisible => (0, 1, 1)
  :apostrophe           => (0, 1, 2)
  :in_numbers           => (0, 2, 1)
  :gap                  => (0, 2, 2)
}

test "every character in Unicode joins or parts words as its category says" {
  set_time_limit(120s)
  for code in 0..=0x10ffff {
    character = Char.of(u32(code)) else continue
    (alone, in_letters, in_digits) = ("{character}", "a{character}b", "1{character}2")
    counts: (Int, Int, Int) =
      (mentions(alone).size, mentions(in_letters).size, mentions(in_digits).size)
    expect (code, counts) == (code, words_around(role_of(character)))
  }
}

test "every letter in Unicode makes the same word as its small form" {
  set_time_limit(120s)
  for code in 0..=0x10ffff {
    character = Char.of(u32(code)) else continue
    small = unicode.lower_char(character)
    if small != character { expect words("{character}n") == words("{small}n") }
  }
}

// The plain model drops what's invisible, and then takes one word at a time, looking ahead.
fn plain_words(text: Str) -> List<Text> {
  var visible = List<Char>(), found = List<Text>(), start = 0
  for character in text.chars {
    if role_of(character) != :invisible { visible.push(character) }
  }

  while start < visible.size {
    size = size_of_first_word(visible[start..].map(character => role_of(character)))
    if size > 0 { found.push(plain_form(visible[start..start + size])) }
    start += max(size, 1)
  }

  found
}

fn size_of_first_word(roles: [Role]) -> Int {
  if roles[0] is not (:letter | :digit | :ideograph) { return 0 }
  var size = 1, last = roles[0]
  loop {
    size += match roles[size..] {
      [:accent, ..] => 1
      _ if last == :ideograph => return size
      [:letter | :digit, ..] => 1
      [:apostrophe, :letter, ..] => 2
      [:in_numbers, :digit, ..] if last == :digit => 2
      else => return size
    }

    if roles[size - 1] != :accent { last = roles[size - 1] }
  }
}

fn plain_form(characters: [Char]) -> Text {
  straight = characters.map(it => if role_of(it) == :apostrophe { "'" } else { "{it}" })
  unicode.nfc(unicode.lower(straight.join("")))
}

// One character of each role, and more where case or style could matter.
const alphabet: List<Text> = ["e", "É", "7", "猫", "\u{301}", "\u{200e}", "'", "’", "`", ",", "/"]

test "every text of up to five characters is split as the plain model splits it" {
  set_time_limit(120s)
  var texts: List<Text> = [""]
  for _ in 0..5 {
    texts = texts.flat_map(text => alphabet.map(next => "{text}{next}"))
    for text in texts { expect (text, words(text)) == (text, plain_words(text)) }
  }
}

test "a longer text is split as the plain model splits it" (picks: List<u8>) {
  text = picks.map(pick => alphabet[Int(pick) % alphabet.size]).join("")
  expect words(text) == plain_words(text)
}

test "any text has the same words, whichever sign is typed for its apostrophes" (picks: List<u8>) {
  pieces = alphabet + ["😘", " "]
  text = picks.map(pick => pieces[Int(pick) % pieces.size]).join("")
  straight = mentions(text, counts_emoji: true).map(mention => mention.word)
  for sign in "’‘‛ʼ´`′＇".chars {
    typed = text.replace("'", "{sign}")
    expect mentions(typed, counts_emoji: true).map(mention => mention.word) == straight
  }
}

test "a word or a text of any length is kept whole" {
  expect words("{"Long".repeat(5000)} end") == ["long".repeat(5000), "end"]
  expect words("{"one two ".repeat(100_000)}three").size == 200_001
}

test "a word is very long from its 21st letter or digit, however they're written" {
  letter = each("o", "7", "ü", "u\u{308}", "q\u{308}", "ß", "o\u{ad}", "'o", "\u{1112}\u{1161}")
  expect not is_very_long(letter.repeat(20)) and is_very_long(letter.repeat(21))
}
