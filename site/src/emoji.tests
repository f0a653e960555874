import ./spelling { mentions }

fn words(text: Str) -> List<Text> {
  mentions(text, counts_emoji: true).map(mention => mention.word)
}

const family = "👨\u{200d}👩\u{200d}👧"
const scotland = "🏴\u{e0067}\u{e0062}\u{e0073}\u{e0063}\u{e0074}\u{e007f}"
const wales = "🏴\u{e0067}\u{e0062}\u{e0077}\u{e006c}\u{e0073}\u{e007f}"

test "an emoji is a word even when it touches a letter or another emoji, but only if they count" {
  anns = "love❤\u{fe0f}❤ you 😘😘😘 👍🏽 ©"
  bos = "{family} 🇵🇹 👍 ❤\u{fe0f} love #1"
  expect words(anns) == ["love", "❤", "❤", "you", "😘", "😘", "😘", "👍🏽"]
  expect words(bos) == [family, "🇵🇹", "👍", "❤", "love", "1"]
  expect mentions(anns).size == 2 and mentions(bos).size == 2
}

test "an emoji is spelled as it was written, so that it keeps its color" {
  found = mentions("❤\u{fe0f}\u{200e}❤\u{200d}", counts_emoji: true)
  expect found.map(mention => mention.spelling) == ["❤\u{fe0f}", "❤"]
}

test "flags pair off from the left, and a spare half or tone stands alone" {
  expect words("🇵🇹🇵🇹🇵 🇹") == ["🇵🇹", "🇵🇹", "🇵", "🇹"]
  expect words("a🏽 👍🏽🏽 🇵🇹🏽") == ["a", "🏽", "👍🏽", "🏽", "🇵🇹", "🏽"]
}

test "a joiner or an accent doesn't tie an emoji to a letter, or make it another word" {
  expect words("a\u{200d}😘\u{200d}b 😘\u{301}c 😘's") == ["a", "😘", "b", "😘", "c", "😘", "s"]
}

test "digits, keycaps and the signs for rights read the same whether emoji count or not" {
  text = "#1 2*3 7\u{fe0f}\u{20e3} #\u{fe0f}\u{20e3} ©\u{fe0f} a®b ™\u{fe0f}"
  expect mentions(text, counts_emoji: true) == mentions(text)
}

// None has a selector, so each is also its own word.
const samples: List<Text> = [
  "❤", "😘", "👍", "👍🏽", "👍🏿", "🇵🇹", "🇹🇵", "🏴", scotland, wales, family, "👨", "‼", "ℹ",
  "❤\u{200d}🔥", "🏳\u{200d}⚧", "👩🏽\u{200d}❤\u{200d}💋\u{200d}👨🏻",
]

const between: List<Text> = ["", " ", "\u{200e}", "\n", "'", ".", "©", "cat", "7", "猫"]

test "any emoji are found again, whatever is between them and wherever U+FE0F is put" (
  picks: List<(u8, u8, u8)>,
) {
  var text = "", expected = List<Text>()
  for (pick, selectors, filler) in picks {
    (sample, after) = (samples[Int(pick) % samples.size], between[Int(filler) % between.size])
    for i, character in sample.char_list() {
      text.push_char(character)
      if (Int(selectors) >> i) & 1 == 1 { text.push_char('\u{fe0f}') }
    }

    text.add(after)
    expected.push(sample)
    if after is "cat" | "7" | "猫" { expected.push(after) }
  }

  expect words(text) == expected
}

fn codes_with(property: Str) -> Set<Int> {
  var codes = Set<Int>()
  ranges = unicode.property_ranges(property) else panic("Unicode has this property")
  for range in ranges.chunks(2) {
    for code in range[0]..=range[1] { codes.add(code) }
  }

  codes
}

// This goes by the property Emoji, which the splitting doesn't use.
test "every emoji in Unicode is a word of its own, and no other character is read differently" {
  set_time_limit(120s)
  emoji = codes_with("Emoji")
  for code in 0..=0x10ffff {
    character = Char.of(u32(code)) else continue
    text = "a{character}b"
    if emoji.has(code) and character is not ('0'..='9' | '#' | '*' | '©' | '®' | '™') {
      expect words(text) == ["a", "{character}", "b"]
    } else if unicode.category(character).label != "Cn" {
      expect mentions(text, counts_emoji: true) == mentions(text)
    }
  }
}

test "a place that Unicode has kept for a later emoji counts as one" {
  expect words("a\u{1faff}b") == ["a", "\u{1faff}", "b"]
}
