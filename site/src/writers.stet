// The rules for changing a writer's name and text, so that nothing of their own is lost.
import json { Json }
import unicode
import ./vocabulary { Side }

pub data Writer { name: Text = "", text: Text = "" }
pub Writer is Json

// The page may write over a blank writer without asking.
pub fn Writer.is_blank(self) -> Bool { @name.is_blank() and @text.is_blank() }

fn is_sample(text: Str) -> Bool { text == nells_letters or text == tomas_letters }

// The sample is nobody's writing until it's edited, whatever name is over it.
spec fn is_own(text: Str) -> Bool { not text.is_blank() and not is_sample(text) }

// What Undo gives back, when a writer was `cleared` and the fields now hold `since`.
pub fn restored(cleared: Writer, since: Writer, example: Writer) -> Writer {
  require is_sample(example.text)

  // No text of the person's own is lost, and nor is a name that they have typed.
  claim if is_own(cleared.text) { result.text.starts_with(cleared.text) }
  claim if is_own(since.text) { result.text.ends_with(since.text) }
  claim since == example or since.name.is_blank() or result.name == since.name
  claim if since.name.is_blank() and cleared != example { result.name == cleared.name }
  claim if since.is_blank() or since == example { result == cleared }
  claim if cleared == example and not since.is_blank() { result == since }

  // Nothing is mixed into what they have written, where its words would be counted, but more of it.
  claim if is_own(cleared.text) and not is_own(since.text) { result.text == cleared.text }
  claim if is_own(since.text) and not is_own(cleared.text) { result.text == since.text }

  if since.is_blank() or since == example { return cleared }
  if cleared == example { return since }
  Writer {
    name: if since.name.is_blank() { cleared.name } else { since.name },
    text: if is_sample(since.text) {
      cleared.text
    } else if is_sample(cleared.text) and not since.text.is_blank() {
      since.text
    } else {
      joined(cleared.text, since.text)
    },
  }
}

pub const longest_name = 40

pub fn name_taken_from(sender: Str) -> Str { unicode.first_graphemes(sender, longest_name) }

// The name that a chat leaves the writer with, or none if they'll take their sender's.
pub fn Writer.kept_name(self, example: Writer) -> Text? {
  if self == example or @name.is_blank() { none } else { @name }
}

// The writer, once a sender's text has been brought in from a chat.
pub fn with_sender(before: Writer, example: Writer, name: Text, text: Text) -> Writer {
  claim if before.text == example.text or before.text.is_blank() {
    result.text == text
  } else {
    text.is_blank() or result.text == "{before.text}\n\n{text}"
  }

  claim if before == example or before.name.is_blank() {
    result.name == unicode.first_graphemes(name, 40)
  } else {
    result.name == before.name
  }

  // No text of the person's own is lost.
  claim before.text == example.text
    or before.text.is_blank()
    or result.text.starts_with(before.text)

  Writer {
    name: before.kept_name(example) else name_taken_from(name),
    text: if before.text == example.text { text } else { joined(before.text, text) },
  }
}

pub fn joined(earlier: Text, later: Text) -> Text {
  if earlier.is_blank() { return later }
  if later.is_blank() { earlier } else { "{earlier}\n\n{later}" }
}

const nells_letters: Str = embed "letters/nell.txt"
const tomas_letters: Str = embed "letters/tomas.txt"

pub fn sample(side: Side) -> Writer {
  match side {
    :first => Writer { name: "Nell", text: nells_letters }
    :second => Writer { name: "Tomás", text: tomas_letters }
  }
}
