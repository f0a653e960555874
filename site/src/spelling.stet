// Decides what a word is, and when two spellings are the same word.
import unicode

// One use of a word. `start` and `end` are byte offsets in the text that it came from.
pub data Mention { start: Size, end: Size, spelling: Text, word: Text }

// Chinese and Japanese are written without spaces, so each ideograph stands as a word.
type Kind = letter | digit | ideograph | accent | invisible | apostrophe | separator | gap

const zero_width_space: Char = '\u{200b}'

fn kind_of(character: Char) -> Kind {
  match character {
    'a'..='z' | 'A'..='Z' => :letter
    '0'..='9' => :digit
    '\'' | '’' | '‘' | 'ʼ' => :apostrophe
    '.' | ',' | ':' => :separator
    else => if character < '\u{80}' { :gap } else { kind_beyond_ascii(character) }
  }
}

fn kind_beyond_ascii(character: Char) -> Kind {
  if character == zero_width_space { return :gap }
  if unicode.is_default_ignorable(character) { return :invisible }
  if unicode.mark_category(character) is not none { return :accent }
  if not unicode.is_word_char(character) { return :gap }
  if unicode.script(character) == :han { return :ideograph }
  if unicode.is_digit(character) { :digit } else { :letter }
}

// Whether `next` belongs to a word that has got as far as `last`, given the punctuation between
// them. That keeps "don't" and "1,000" whole.
table continues(last: Kind, between: Kind?, next: Kind) -> Bool {
  _                 | none              | :accent or :invisible => true
  :letter or :digit | none              | :letter or :digit     => true
  :letter or :digit | some(:apostrophe) | :letter               => true
  :digit            | some(:separator)  | :digit                => true
  _                 | _                 | _                     => false
}

// Every use of a word in `text`, in order.
pub fn mentions(text: Str) -> List<Mention> {
  var spans = List<(Size, Size)>(), last = Kind.gap, between: Kind? = none
  for (at, character) in unicode.char_indices(text) {
    kind = kind_of(character)
    end = at + character.utf8_size()
    if last != :gap and continues(last, between, kind) {
      spans[spans.size - 1].1 = end
    } else if kind is :letter | :digit | :ideograph {
      spans.push((at, end))
    } else {
      if kind != :invisible {
        between = if between is none { kind } else { :gap }
      }

      continue
    }

    between = none
    if kind is not (:accent | :invisible) { last = kind }
  }

  spans.map(((start, end)) => mention_at(text, start, end))
}

fn mention_at(text: Str, start: Size, end: Size) -> Mention {
  spelling = text.slice(start, end) else panic("a word begins and ends between characters")
  Mention { start, end, spelling, word: word_for(spelling) }
}

// The form under which a spelling is counted. Case, the style of apostrophe, the way that an accent
// was typed and invisible characters, which chat apps scatter about, make no difference to it.
pub fn word_for(spelling: Str) -> Text {
  if spelling.bytes.all(byte => byte < 128) { return spelling.lower_ascii() }
  var visible = ""
  for character in spelling.chars {
    if unicode.is_default_ignorable(character) { continue }
    visible.push_char(if kind_of(character) == :apostrophe { '\'' } else { character })
  }

  unicode.name_key(visible)
}
