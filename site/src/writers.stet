// The two writers and their texts, which are kept in this browser.
import json { Json }
import storage
import unicode
import widgets/toasts
import ./excerpt { Excerpt, first_excerpt }
import ./keepsake
import ./spelling { mentions }
import ./vocabulary { Side, tally }

pub data Writer { name: Text = "", text: Text = "" }
pub Writer is Json

// The page may write over a blank writer without asking.
fn Writer.is_blank(self) -> Bool { @name.is_blank() and @text.is_blank() }

fn is_sample(text: Str) -> Bool { text == nells_letters or text == tomas_letters }

// The sample is nobody's writing until it's edited, whatever name is over it.
spec fn is_own(text: Str) -> Bool { not text.is_blank() and not is_sample(text) }

// What Undo gives back, when a writer was `cleared` and the fields now hold `since`.
fn restored(cleared: Writer, since: Writer, example: Writer) -> Writer {
  require is_sample(example.text)

  // No text of the person's own is lost, and nor is a name that they have typed.
  claim if is_own(cleared.text) { result.text.starts_with(cleared.text) }
  claim if is_own(since.text) { result.text.ends_with(since.text) }
  claim since == example or since.name.is_blank() or result.name == since.name
  claim if since.name.is_blank() and cleared != example { result.name == cleared.name }
  claim if since.is_blank() or since == example { result == cleared }
  claim if cleared == example and not since.is_blank() { result == since }

  // Nothing is mixed into what they have written, where its words would be counted, but more of it.
  claim if is_own(cleared.text) and not is_own(since.text) { result.text == cleared.text }
  claim if is_own(since.text) and not is_own(cleared.text) { result.text == since.text }

  if since.is_blank() or since == example { return cleared }
  if cleared == example { return since }
  Writer {
    name: if since.name.is_blank() { cleared.name } else { since.name },
    text: if is_sample(since.text) {
      cleared.text
    } else if is_sample(cleared.text) and not since.text.is_blank() {
      since.text
    } else {
      joined(cleared.text, since.text)
    },
  }
}

pub const longest_name = 40

pub fn name_taken_from(sender: Str) -> Str { unicode.first_graphemes(sender, longest_name) }

// The name that a chat leaves the writer with, or none if they'll take their sender's.
fn Writer.kept_name(self, example: Writer) -> Text? {
  if self == example or @name.is_blank() { none } else { @name }
}

// The writer, once a sender's text has been brought in from a chat.
fn with_sender(before: Writer, example: Writer, name: Text, text: Text) -> Writer {
  claim if before.text == example.text or before.text.is_blank() {
    result.text == text
  } else {
    text.is_blank() or result.text == "{before.text}\n\n{text}"
  }

  claim if before == example or before.name.is_blank() {
    result.name == unicode.first_graphemes(name, 40)
  } else {
    result.name == before.name
  }

  // No text of the person's own is lost.
  claim before.text == example.text
    or before.text.is_blank()
    or result.text.starts_with(before.text)

  Writer {
    name: before.kept_name(example) else name_taken_from(name),
    text: if before.text == example.text { text } else { joined(before.text, text) },
  }
}

fn joined(earlier: Text, later: Text) -> Text {
  if earlier.is_blank() { return later }
  if later.is_blank() { earlier } else { "{earlier}\n\n{later}" }
}

const nells_letters: Str = embed "letters/nell.txt"
const tomas_letters: Str = embed "letters/tomas.txt"

fn sample(side: Side) -> Writer {
  match side {
    :first => Writer { name: "Nell", text: nells_letters }
    :second => Writer { name: "Tomás", text: tomas_letters }
  }
}

live first = storage.slot("first-writer", sample(:first))
live second = storage.slot("second-writer", sample(:second))

// Each text is a live value of its own, so that it's only split again when it changes.
live first_text = @first.value.text
live second_text = @second.value.text
live first_mentions = mentions(@first_text, counts_emoji: keepsake.counts_emoji)
live second_mentions = mentions(@second_text, counts_emoji: keepsake.counts_emoji)

pub live vocabulary = tally(@first_mentions, @second_mentions)
pub live are_blank = Side.all.all(side => writer(side).is_blank())
pub live are_sample = Side.all.all(side => writer(side) == sample(side))

pub fn writer(side: Side) -> Writer {
  match side {
    :first => @first.value
    :second => @second.value
  }
}

fn set_writer(side: Side, changed: Writer) {
  match side {
    :first => @first.set(changed)
    :second => @second.set(changed)
  }
}

pub fn excerpt(side: Side, word: Str) -> Excerpt? {
  match side {
    :first => first_excerpt(@first_text, @first_mentions, word)
    :second => first_excerpt(@second_text, @second_mentions, word)
  }
}

pub table role_of(side: Side) -> Str {
  :first  => "First writer"
  :second => "Second writer"
}

pub fn name_of(side: Side) -> Text {
  name = writer(side).name
  if name.is_blank() { role_of(side) } else { name.trim() }
}

pub fn kept_name(side: Side) -> Text? { writer(side).kept_name(sample(side)) }

pub fn set_name(side: Side, name: Text) { set_writer(side, Writer { ..writer(side), name }) }
pub fn set_text(side: Side, text: Text) { set_writer(side, Writer { ..writer(side), text }) }

pub fn load_sample() {
  for side in Side.all { set_writer(side, sample(side)) }
}

pub action clear() {
  overlap if running

  cleared = Side.all.map(side => (side, writer(side)))
  for side in Side.all { set_writer(side, Writer {}) }
  Window.focus("text-first")
  if await toasts.show_with_button("Both texts were cleared.", "Undo") {
    for (side, before) in cleared {
      set_writer(side, restored(before, writer(side), sample(side)))
    }
  }
}

// A file goes after what's there already, unless that's the sample.
pub action add_file(side: Side, file: File) {
  queue if running

  added = await Files.read_text(file) else {
    name = Files.name(file)
    toasts.show("{name} couldn't be read as UTF-8 text. Try pasting its words.", kind: :error)
    return
  }

  if writer(side) == sample(side) { set_writer(side, Writer {}) }
  before = writer(side).text
  set_text(side, if before == sample(side).text { added } else { joined(before, added) })
}

pub fn add_sender(side: Side, name: Text, text: Text) {
  set_writer(side, with_sender(writer(side), sample(side), name, text))
}
