// Reads an exported WhatsApp chat, and keeps just what people wrote.
import unicode
import ./emoji { is_emoji_ending }
import ./spelling { mentions }
import ./stamp { Form, read_stamp }

pub data Message { sender: Text, text: Text }

// A stamped line and the lines below it. It's a notice if it has no sender.
data Entry { form: Form, sender: Text, text: Text }

pub fn read_chat(export: Str) -> List<Message> {
  claim every message in result { not message.sender.is_empty() and not is_blank(message.text) }

  var messages = List<Message>()
  for entry in entries_in(export) {
    if entry.sender.is_empty() { continue }
    if entry.form == :bracketed and entry.text.starts_with("\u{200e}") { continue }
    written = trimmed(trimmed(entry.text).trim_suffix("<This message was edited>"))
    if is_from_app(written) { continue }
    text: Text = trimmed(without_links(written))
    if not is_blank(text) { messages.push(Message { sender: entry.sender, text }) }
  }

  messages
}

fn entries_in(export: Str) -> List<Entry> {
  var entries = List<Entry>()
  for line in export.lines() {
    if read_stamp(line) is some(stamped) {
      (sender, text) = cut_sender(stamped.rest) else ("", "")
      entries.push(Entry { form: stamped.form, sender: trimmed(sender), text })
    } else if not entries.is_empty() {
      entries[entries.size - 1].text.add("\n{line}")
    }
  }

  entries
}

// Cuts at the first colon that's followed by a space or by nothing.
fn cut_sender(line: Str) -> (Str, Str)? {
  for (at, character) in unicode.char_indices(line) {
    if character != ':' { continue }
    var after = line.last_bytes(line.size - at - 1)
    if (after.next_char() else ' ').is_space() { return (line.first_bytes(at), after) }
  }

  none
}

fn is_from_app(text: Str) -> Bool {
  text is "<Media omitted>" | "This message was deleted" | "You deleted this message"
}

const link_starts: List<Text> = ["http://", "https://", "www."]

// A link begins where a word does, and that can be just after an emoji.
fn without_links(text: Str) -> Text {
  var kept = "", rest = text
  for mention in mentions(text, counts_emoji: true) {
    done = text.size - rest.size
    ahead = text.last_bytes(text.size - mention.start)
    if mention.start < done or not starts_with_link(ahead) { continue }
    kept.add(rest.first_bytes(mention.start - done))
    rest = unicode.split_prefix_where(ahead, it => not it.is_space()).1
  }

  kept + rest
}

fn starts_with_link(text: Str) -> Bool {
  link_starts.any(start => text.first_bytes(start.size).equals_no_case_ascii(start))
}

fn is_unseen(character: Char) -> Bool {
  character.is_space() or unicode.is_default_ignorable(character)
}

fn is_blank(text: Str) -> Bool { unicode.trim_where(text, is_unseen).is_empty() }

fn trimmed(text: Str) -> Str {
  unicode.trim_where(text, character => is_unseen(character) and not is_emoji_ending(character))
}
