// Decides what a word is, and when two spellings are the same word.
import unicode
import ./emoji { EmojiReader, EmojiRole, without_selectors }

// One use of a word. `start` and `end` are byte offsets in the text that it came from.
pub type Mention {
  pub readonly start: Size,
  pub readonly end: Size,
  pub readonly spelling: Text,
  pub readonly word: Text,
}
  claim @word == word_for(@spelling)

// Chinese and Japanese are written without spaces, so each ideograph stands as a word.
type Kind =
  | letter
  | digit
  | ideograph
  | emoji
  | more_emoji
  | accent
  | invisible
  | apostrophe
  | separator
  | gap

const zero_width_space: Char = '\u{200b}'

fn kind_of(character: Char) -> Kind {
  match character {
    'a'..='z' | 'A'..='Z' => :letter
    '0'..='9' => :digit
    '\'' | '’' | '‘' | '‛' | 'ʼ' | '´' | '`' | '′' | '＇' => :apostrophe
    '.' | ',' | ':' => :separator
    else => if character < '\u{80}' { :gap } else { kind_beyond_ascii(character) }
  }
}

fn kind_beyond_ascii(character: Char) -> Kind {
  if character == zero_width_space { return :gap }
  if unicode.is_default_ignorable(character) { return :invisible }
  if unicode.mark_category(character) is not none { return :accent }
  if not unicode.is_word_char(character) { return :gap }
  if unicode.script(character) == :han { return :ideograph }
  if unicode.is_digit(character) { :digit } else { :letter }
}

fn kind_among_emoji(character: Char, role: EmojiRole) -> Kind {
  match role {
    :begins => :emoji
    :goes_on => :more_emoji
    :apart => kind_of(character)
  }
}

// Whether `next` belongs to a word that has got as far as `last`, given the punctuation between
// them. That keeps "don't" and "1,000" whole.
table continues(last: Kind, between: Kind?, next: Kind) -> Bool {
  :emoji            | none              | :more_emoji           => true
  :emoji            | _                 | _                     => false
  _                 | none              | :accent or :invisible => true
  :letter or :digit | none              | :letter or :digit     => true
  :letter or :digit | some(:apostrophe) | :letter               => true
  :digit            | some(:separator)  | :digit                => true
  _                 | _                 | _                     => false
}

spec fn is_letter_or_digit(byte: u8) -> Bool { byte is 'a'..='z' | 'A'..='Z' | '0'..='9' }

// Any space, sign or punctuation in ASCII, but for those in "don't", "don`t", "3.5", "1,000" and
// "6:30".
spec fn parts_words(byte: u8) -> Bool {
  byte < 128 and not is_letter_or_digit(byte) and byte is not ('\'' | '`' | '.' | ',' | ':')
}

// Whether each backtick in the word is inside it, and isn't followed by any ASCII but a letter.
spec fn has_no_stray_backtick(text: Str, start: Int, end: Int) -> Bool {
  every at in start..end {
    if text[at] == '`' {
      start < at < end - 1 and text[at + 1] is 'a'..='z' | 'A'..='Z' | 128..=255
    }
  }
}

spec fn is_mid_word(text: Str, at: Int) -> Bool {
  0 < at < text.size and is_letter_or_digit(text[at - 1]) and is_letter_or_digit(text[at])
}

// Every use of a word in `text`, in order.
pub fn mentions(text: Str, counts_emoji: Bool = false) -> List<Mention> {
  claim every mention in result { text.slice(mention.start, mention.end) == mention.spelling }

  // No part of the text is counted twice.
  claim every mention in result { mention.start < mention.end }
  claim every i in 1..result.size { result[i - 1].end <= result[i].start }

  // As far as ASCII goes, no letter or digit is missed, no two words are run together, and none is
  // cut short.
  claim every at in 0..text.size {
    if is_letter_or_digit(text[at]) {
      any mention in result { mention.start <= at < mention.end }
    }
  }

  claim every mention in result {
    every at in mention.start..mention.end { not parts_words(text[at]) }
  }

  claim every mention in result { has_no_stray_backtick(text, mention.start, mention.end) }
  claim every mention in result { not is_mid_word(text, mention.end) }

  var spans = List<(Size, Size)>(), last = Kind.gap, between: Kind? = none, end: Size = 0
  var emoji_reader = EmojiReader()
  for character in text.chars {
    invariant end <= text.size and _rest.bytes == text.bytes[end..]
    invariant every span in spans { span.0 < span.1 <= end }
    invariant every i in 1..spans.size { spans[i - 1].1 <= spans[i].0 }
    invariant every i in 0..end {
      if is_letter_or_digit(text[i]) {
        any span in spans { span.0 <= i < span.1 }
      }
    }

    invariant every span in spans {
      every i in span.0..span.1 { not parts_words(text[i]) }
    }

    invariant if last != :gap and between != some(:gap) {
      every i in spans[spans.size - 1].1..end { not parts_words(text[i]) }
    }

    invariant every span in spans { has_no_stray_backtick(text, span.0, span.1) }
    invariant if last != :gap and between != some(:gap) {
      every i in spans[spans.size - 1].1..end {
        if text[i] == '`' {
          between == some(:apostrophe) and (i == end - 1 or text[i + 1] >= 128)
        }
      }
    }

    invariant every span in spans { span.1 == end or not is_mid_word(text, span.1) }
    invariant if end > 0 and is_letter_or_digit(text[end - 1]) {
      last is :letter | :digit and between is none
    }

    role = if counts_emoji { emoji_reader.read(character) } else { EmojiRole.apart }
    (at, kind) = (end, kind_among_emoji(character, role))
    end += character.utf8_size()
    prove if character < '\u{80}' { end == at + 1 and Int(text[at]) == Int(character) }
    prove if character >= '\u{80}' {
      every i in at..end { text[i] >= 128 }
    }

    if last != :gap and continues(last, between, kind) {
      spans[spans.size - 1].1 = end
    } else if kind is :letter | :digit | :ideograph | :emoji {
      spans.push((at, end))
    } else {
      if kind != :invisible {
        between = if between is none { kind } else { :gap }
      }

      continue
    }

    between = none
    if kind is not (:accent | :invisible | :more_emoji) { last = kind }
  }

  spans.map(((from, to)) => mention_at(text, from, to))
}

fn mention_at(text: Str, start: Size, end: Size) -> Mention {
  spelling = text.slice(start, end) else panic("a word begins and ends between characters")
  Mention { start, end, spelling, word: word_for(spelling) }
}

// The form under which a spelling is counted. Case, the style of apostrophe, the way that an accent
// was typed and invisible characters, which chat apps scatter about, make no difference to it.
pub fn word_for(spelling: Str) -> Text {
  if spelling.bytes.all(byte => byte < 128 and byte != '`') { return spelling.lower_ascii() }

  // Only an emoji begins with a sign. Its joiners and tags are invisible, but say which one it is.
  var rest = spelling
  if rest.next_char() is some(first) and kind_of(first) == :gap {
    return without_selectors(spelling)
  }

  var visible = ""
  for character in spelling.chars {
    if unicode.is_default_ignorable(character) { continue }
    visible.push_char(if kind_of(character) == :apostrophe { '\'' } else { character })
  }

  // Unicode folds the Turkish İ to an i with a second dot.
  unicode.name_key(visible).replace("i\u{307}", "i")
}

// Whether it has more than 20 letters and digits. Accents and punctuation add nothing to that.
pub fn is_very_long(spelling: Str) -> Bool {
  var count = 0
  for character in unicode.nfc(spelling).chars {
    if kind_of(character) is :letter | :digit { count += 1 }
  }

  count > 20
}
