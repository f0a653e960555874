// The rules for changing a writer's name and text, so that nothing of their own is lost.
import json { Json }
import unicode
import ./vocabulary { Side }

pub data Writer { name: Text = "", text: Text = "" }
pub Writer is Json

const nells_letters: Str = embed "letters/nell.txt"
const tomas_letters: Str = embed "letters/tomas.txt"

pub fn sample(side: Side) -> Writer {
  match side {
    :first => Writer { name: "Nell", text: nells_letters }
    :second => Writer { name: "Tomás", text: tomas_letters }
  }
}

// What a writer's fields hold. A sample's letters are only known while they're unedited.
pub type Contents =
  | nothing
  | name_only
  | own_text
  // This side's sample, name and all. Whatever replaces its letters takes its name away too.
  | whole_sample
  // This side's letters under another name, which is the person's own and stays.
  | renamed_sample
  // The other side's letters. Someone put them here, so a file or a chat goes after them. They're
  // still nobody's writing, so Undo doesn't join them to any.
  | swapped_sample

pub fn Writer.contents(self, side: Side) -> Contents {
  if @text == sample(side).text {
    if @name == sample(side).name { :whole_sample } else { :renamed_sample }
  } else if Side.all.any(other => @text == sample(other).text) {
    :swapped_sample
  } else if @text.is_blank() {
    if @name.is_blank() { :nothing } else { :name_only }
  } else {
    :own_text
  }
}

// The writer's text, once a file's or a sender's has been added.
pub fn Writer.text_with(self, added: Text, side: Side) -> Text {
  if @contents(side) is :whole_sample | :renamed_sample { added } else { joined(@text, added) }
}

fn joined(earlier: Text, later: Text) -> Text {
  if earlier.is_blank() { return later }
  if later.is_blank() { earlier } else { "{earlier}\n\n{later}" }
}

pub const longest_name = 40

pub fn name_taken_from(sender: Str) -> Str { unicode.first_graphemes(sender, longest_name) }

// The name that a chat leaves the writer with, or none if they'll take their sender's.
pub fn Writer.kept_name(self, side: Side) -> Text? {
  if @contents(side) == :whole_sample or @name.is_blank() { none } else { @name }
}

// The writer, once a sender's text has been brought in from a chat.
pub fn with_sender(before: Writer, side: Side, name: Text, text: Text) -> Writer {
  claim if before.text == sample(side).text or before.text.is_blank() {
    result.text == text
  } else {
    text.is_blank() or result.text == "{before.text}\n\n{text}"
  }

  claim if before == sample(side) or before.name.is_blank() {
    result.name == unicode.first_graphemes(name, 40)
  } else {
    result.name == before.name
  }

  // No text of the person's own is lost.
  claim before.text == sample(side).text
    or before.text.is_blank()
    or result.text.starts_with(before.text)

  Writer {
    name: before.kept_name(side) else name_taken_from(name),
    text: before.text_with(text, side),
  }
}

// The claims use these in place of `contents`, so that they'd catch a slip in it.
spec fn is_blank(writer: Writer) -> Bool { writer.name.is_blank() and writer.text.is_blank() }

spec fn is_own(text: Str) -> Bool {
  not text.is_blank() and text != nells_letters and text != tomas_letters
}

// What Undo gives back, when a writer was `cleared` and the fields now hold `since`.
pub fn restored(cleared: Writer, since: Writer, side: Side) -> Writer {
  // No text of the person's own is lost, and nor is a name that they have typed.
  claim if is_own(cleared.text) { result.text.starts_with(cleared.text) }
  claim if is_own(since.text) { result.text.ends_with(since.text) }
  claim since == sample(side) or since.name.is_blank() or result.name == since.name
  claim if since.name.is_blank() and cleared != sample(side) { result.name == cleared.name }
  claim if is_blank(since) or since == sample(side) { result == cleared }
  claim if cleared == sample(side) and not is_blank(since) { result == since }

  // Nothing is mixed into what they have written, where its words would be counted, but more of it.
  claim if is_own(cleared.text) and not is_own(since.text) { result.text == cleared.text }
  claim if is_own(since.text) and not is_own(cleared.text) { result.text == since.text }

  name = if since.name.is_blank() { cleared.name } else { since.name }
  match undoing(cleared.contents(side), since.contents(side)) {
    :cleared_writer => cleared
    :later_writer => since
    :cleared_text => Writer { name, text: cleared.text }
    :later_text => Writer { name, text: since.text }
    :both_texts => Writer { name, text: joined(cleared.text, since.text) }
  }
}

// What Undo keeps. A text goes under the later name, if there is one.
type Kept = cleared_writer | later_writer | cleared_text | later_text | both_texts

table undoing(cleared: Contents, since: Contents) -> Kept {
  _                                  | :nothing or :whole_sample          => :cleared_writer
  :whole_sample                      | _                                  => :later_writer
  _                                  | :renamed_sample or :swapped_sample => :cleared_text
  :renamed_sample or :swapped_sample | :own_text                          => :later_text
  _                                  | _                                  => :both_texts
}
