// Decides what a word is, and when two spellings are the same word.
import unicode
import ./emoji { EmojiReader, EmojiRole, without_selectors }

// One use of a word. `start` and `end` are byte offsets in the text that it came from.
pub type Mention {
  pub readonly start: Size,
  pub readonly end: Size,
  pub readonly spelling: Text,
  pub readonly word: Text,
}
  claim @word == word_for(@spelling)

// Chinese and Japanese are written without spaces, so each ideograph stands as a word.
type Kind =
  | letter
  | digit
  | ideograph
  | emoji
  | more_emoji
  | accent
  | invisible
  | apostrophe
  | separator
  | gap

const zero_width_space: Char = '\u{200b}'

fn kind_of(character: Char) -> Kind {
  match character {
    'a'..='z' | 'A'..='Z' => :letter
    '0'..='9' => :digit
    '\'' | '’' | '‘' | '‛' | 'ʼ' | '´' | '`' | '′' | '＇' => :apostrophe
    '.' | ',' | ':' => :separator
    else => if character < '\u{80}' { :gap } else { kind_beyond_ascii(character) }
  }
}

fn kind_beyond_ascii(character: Char) -> Kind {
  if character == zero_width_space { return :gap }
  if unicode.is_default_ignorable(character) { return :invisible }
  if unicode.mark_category(character) is not none { return :accent }
  if not unicode.is_word_char(character) { return :gap }
  if unicode.script(character) == :han { return :ideograph }
  if unicode.is_digit(character) { :digit } else { :letter }
}

fn kind_among_emoji(character: Char, role: EmojiRole) -> Kind {
  match role {
    :begins => :emoji
    :goes_on => :more_emoji
    :apart => kind_of(character)
  }
}

// Whether `next` belongs to a word that has got as far as `last`, given the punctuation between
// them. That keeps "don't" and "1,000" whole.
table continues(last: Kind, between: Kind?, next: Kind) -> Bool {
  :emoji            | none              | :more_emoji           => true
  :emoji            | _                 | _                     => false
  _                 | none              | :accent or :invisible => true
  :letter or :digit | none              | :letter or :digit     => true
  :letter or :digit | some(:apostrophe) | :letter               => true
  :digit            | some(:separator)  | :digit                => true
  _                 | _                 | _                     => false
}

spec fn is_letter_or_digit(byte: u8) -> Bool { byte is 'a'..='z' | 'A'..='Z' | '0'..='9' }

// Any space, sign or punctuation in ASCII, but for those in "don't", "don`t", "3.5", "1,000" and
// "6:30".
spec fn parts_words(byte: u8) -> Bool {
  byte < 128 and not is_letter_or_digit(byte) and byte is not ('\'' | '`' | '.' | ',' | ':')
}

// Whether each backtick in the word is inside it, and isn't followed by any ASCII but a letter.
spec fn has_no_stray_backtick(text: Str, start: Int, end: Int) -> Bool {
  every at in start..end {
    if text[at] == '`' {
      start < at < end - 1 and text[at + 1] is 'a'..='z' | 'A'..='Z' | 128..=255
    }
  }
}

spec fn is_mid_word(text: Str, at: Int) -> Bool {
  0 < at < text.size and is_letter_or_digit(text[at - 1]) and is_letter_or_digit(text[at])
}

// Where a word starts and ends, in bytes.
type Span = (Size, Size)

// What `mentions` claims, for the text before `end`. A word that reaches `end` may yet go on.
spec fn are_words_up_to(end: Int, text: Str, spans: [Span]) -> Bool {
  (every span in spans { span.0 < span.1 <= end })
    and (every i in 1..spans.size { spans[i - 1].1 <= spans[i].0 })
    and (every at in 0..end {
      if is_letter_or_digit(text[at]) {
        any span in spans { span.0 <= at < span.1 }
      }
    })
    and (every span in spans {
      every at in span.0..span.1 { not parts_words(text[at]) }
    })
    and (every span in spans { has_no_stray_backtick(text, span.0, span.1) })
    and every span in spans { span.1 == end or not is_mid_word(text, span.1) }
}

// Whether a word could run on over these bytes. A backtick among them has to count as an
// apostrophe, so that only a letter can follow, and has nothing after it but invisible characters.
spec fn can_be_mid_word(text: Str, start: Int, end: Int, between: Kind?) -> Bool {
  every at in start..end {
    not parts_words(text[at])
      and if text[at] == '`' {
        between == some(:apostrophe) and (at == end - 1 or text[at + 1] >= 128)
      }
  }
}

// Every use of a word in `text`, in order.
pub fn mentions(text: Str, counts_emoji: Bool = false) -> List<Mention> {
  claim every mention in result { text.slice(mention.start, mention.end) == mention.spelling }

  // No part of the text is counted twice.
  claim every mention in result { mention.start < mention.end }
  claim every i in 1..result.size { result[i - 1].end <= result[i].start }

  // As far as ASCII goes, no letter or digit is missed, no two words are run together, and none is
  // cut short.
  claim every at in 0..text.size {
    if is_letter_or_digit(text[at]) {
      any mention in result { mention.start <= at < mention.end }
    }
  }

  claim every mention in result {
    every at in mention.start..mention.end { not parts_words(text[at]) }
  }

  claim every mention in result { has_no_stray_backtick(text, mention.start, mention.end) }
  claim every mention in result { not is_mid_word(text, mention.end) }

  // The words so far, and how many bytes have been read.
  var spans = List<Span>(), end: Size = 0

  // The kind of character that the latest word ends in, leaving aside accents and the like. It's a
  // gap until there's a word.
  var last = Kind.gap

  // What has been seen since that word: nothing, the kind of one character, or a gap for any more.
  var between: Kind? = none

  var emoji_reader = EmojiReader()
  for character in text.chars {
    invariant end <= text.size and _rest.bytes == text.bytes[end..]
    invariant are_words_up_to(end, text, spans)

    // While the latest word can still go on, what it would take in breaks no claim.
    invariant if last != :gap and between != some(:gap) {
      can_be_mid_word(text, spans[spans.size - 1].1, end, between)
    }

    // A letter or digit always leaves its word open to the next one.
    invariant if end > 0 and is_letter_or_digit(text[end - 1]) {
      last is :letter | :digit and between is none
    }

    role = if counts_emoji { emoji_reader.read(character) } else { EmojiRole.apart }
    (at, kind) = (end, kind_among_emoji(character, role))
    end += character.utf8_size()

    // The claims are about bytes, and only an ASCII character has an ASCII byte.
    prove if character < '\u{80}' { end == at + 1 and Int(text[at]) == Int(character) }
    prove if character >= '\u{80}' {
      every i in at..end { text[i] >= 128 }
    }

    if last != :gap and continues(last, between, kind) {
      spans[spans.size - 1].1 = end
    } else if kind is :letter | :digit | :ideograph | :emoji {
      spans.push((at, end))
    } else {
      if kind != :invisible {
        between = if between is none { kind } else { :gap }
      }

      continue
    }

    between = none
    if kind is not (:accent | :invisible | :more_emoji) { last = kind }
  }

  spans.map(((from, to)) => mention_at(text, from, to))
}

fn mention_at(text: Str, start: Size, end: Size) -> Mention {
  spelling = text.slice(start, end) else panic("a word begins and ends between characters")
  Mention { start, end, spelling, word: word_for(spelling) }
}

// Every sign that serves as an apostrophe is counted as the straight one.
fn straightened(character: Char) -> Char {
  if kind_of(character) == :apostrophe { '\'' } else { character }
}

// The ASCII that's counted as it's written, but for its case.
const plain_ascii = ascii_set_where(byte => straightened(Char(byte)) == Char(byte))

// The form under which a spelling is counted. Case, the style of apostrophe, the way that an accent
// was typed and invisible characters, which chat apps scatter about, make no difference to it.
pub fn word_for(spelling: Str) -> Text {
  // This is only a short cut, which most words can take.
  if spelling.bytes.all(byte => plain_ascii.has(byte)) { return spelling.lower_ascii() }

  // Only an emoji begins with a sign. Its joiners and tags are invisible, but say which one it is.
  var rest = spelling
  if rest.next_char() is some(first) and kind_of(first) == :gap {
    return without_selectors(spelling)
  }

  var visible = ""
  for character in spelling.chars {
    if not unicode.is_default_ignorable(character) { visible.push_char(straightened(character)) }
  }

  // Unicode folds the Turkish İ to an i with a second dot.
  unicode.name_key(visible).replace("i\u{307}", "i")
}

// Whether it has more than 20 letters and digits. Accents and punctuation add nothing to that.
pub fn is_very_long(spelling: Str) -> Bool {
  var count = 0
  for character in unicode.nfc(spelling).chars {
    if kind_of(character) is :letter | :digit { count += 1 }
  }

  count > 20
}
