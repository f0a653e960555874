// Says which characters are emoji, and which go on with the one before them.
import unicode

// The first and last code point of each range. They include places that are kept for later emoji.
const pictographs: List<Int> =
  unicode.property_ranges("Extended_Pictographic") else panic("Unicode has this property")

fn is_pictograph(character: Char) -> Bool {
  code = Int(character)
  at = pictographs.partition_point(bound => bound < code)
  at % 2 == 1 or pictographs.get(at) == code
}

type Part = picture | tone | flag_letter | tag | joiner | selector | other

fn part_of(character: Char) -> Part {
  if character < '\u{80}' { return :other }
  match character {
    '©' | '®' | '™' => :other
    '\u{1f3fb}'..='\u{1f3ff}' => :tone
    '\u{1f1e6}'..='\u{1f1ff}' => :flag_letter
    '\u{e0020}'..='\u{e007f}' => :tag
    '\u{200d}' => :joiner
    '\u{fe0e}' | '\u{fe0f}' => :selector
    else => if is_pictograph(character) { :picture } else { :other }
  }
}

// How much of an emoji has been read. Tags spell out a flag such as Scotland's.
type Progress = nothing | picture | toned | tagged | joining | half_flag | whole

table begun_by(part: Part) -> Progress {
  :picture     => :picture
  :flag_letter => :half_flag
  :tone        => :whole
  else         => :nothing
}

// It's none if the part doesn't belong to the emoji.
table extended(so_far: Progress, part: Part) -> Progress? {
  :nothing            | _            => none
  _                   | :selector    => so_far
  :picture            | :tone        => :toned
  :picture or :tagged | :tag         => :tagged
  :picture or :toned  | :joiner      => :joining
  :joining            | :picture     => :picture
  :half_flag          | :flag_letter => :whole
  _                   | _            => none
}

pub type EmojiRole = begins | goes_on | apart

// Is given each character of a text in turn.
pub type EmojiReader { so_far: Progress = :nothing }

pub fn EmojiReader.new() -> EmojiReader { EmojiReader {} }

pub fn EmojiReader.read(edit self, character: Char) -> EmojiRole {
  claim if character < '\u{80}' or character is '©' | '®' | '™' { result == :apart }

  part = part_of(character)
  if extended(@so_far, part) is some(progress) {
    @so_far = progress

    // A joiner is only part of an emoji if a picture comes after it.
    return if progress == :joining { :apart } else { :goes_on }
  }

  @so_far = begun_by(part)
  if @so_far == :nothing { :apart } else { :begins }
}

// Selectors and tags are invisible, but an emoji can end in them.
pub fn is_emoji_ending(character: Char) -> Bool { part_of(character) is :selector | :tag }

// The selectors only ask for an emoji to be drawn with color or without.
pub fn without_selectors(emoji: Str) -> Text {
  emoji.replace("\u{fe0f}", "").replace("\u{fe0e}", "")
}
