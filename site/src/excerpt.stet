// Finds a word in the sentence where it was first written.
import unicode
import ./spelling { Mention }

pub data Excerpt { before: Text, spelling: Text, after: Text }

const words_each_side = 6

// `mentions` are those of `text`.
pub fn first_excerpt(text: Str, mentions: [Mention], word: Str) -> Excerpt? {
  found = try mentions.find_where(mention => mention.word == word)
  var first = found, last = found
  while found - first < words_each_side and is_mid_sentence(text, mentions, first) { first -= 1 }
  while last - found < words_each_side and is_mid_sentence(text, mentions, last + 1) { last += 1 }
  opening = if is_mid_sentence(text, mentions, first) { "…" } else { "" }
  closing = if is_mid_sentence(text, mentions, last + 1) { "…" } else { "" }
  Excerpt {
    before: "{opening}{on_one_line(piece(text, mentions[first].start, mentions[found].start))}",
    spelling: mentions[found].spelling,
    after: "{on_one_line(piece(text, mentions[found].end, mentions[last].end))}{closing}",
  }
}

// Whether there's a word at this index that's in the same sentence as the one before it.
fn is_mid_sentence(text: Str, mentions: [Mention], index: Int) -> Bool {
  if not (0 < index < mentions.size) { return false }
  gap = piece(text, mentions[index - 1].end, mentions[index].start)
  not gap.bytes.any(byte => byte is '.' | '!' | '?') and not has_blank_line(gap)
}

// The gap's first and last lines aren't blank, since they have the words on either side of it.
fn has_blank_line(gap: Str) -> Bool {
  lines = gap.split('\n').list()
  lines.size > 2 and lines[1..lines.size - 1].any(line => unicode.trim(line).is_empty())
}

fn on_one_line(text: Str) -> Text { text.replace("\r\n", " ").replace("\n", " ") }

fn piece(text: Str, start: Size, end: Size) -> Str {
  text.slice(start, end) else panic("the mentions came from this text")
}
