import ./chat_samples { bracketed_chat, dashed_chat, group_chat }

fn read(export: Str) -> List<Text> { read_chat(export).map(it => "{it.sender}|{it.text}") }

// What's left of one message in the dashed form.
fn kept(text: Str) -> Text? { read_chat("1/2/27, 9:05 - Ann: {text}").first()?.text }

test "a dashed export loses its stamps, notices, links and marks, with either line ending" {
  expect read(dashed_chat.replace("\n", each("\n", "\r\n"))) == [
    "Ann Lee|Home soon",
    "Bo|Shopping list: bread\nand 2 lemons",
    "Ann Lee|bread at 6:30",
    "Ann Lee|awww.look  kittens",
    "Bo|home",
  ]
}

test "a leading U+200E marks the app's own message, but only in the bracketed form" {
  expect read(bracketed_chat) == ["Bo|goodnight moon", "Ann|the image omitted my ears"]
  expect kept("\u{200e}image omitted") == "image omitted"
  expect read("[1/2/27, 9:05] Ann: hi \u{200e}<This message was edited>") == ["Ann|hi"]
}

test "a line with no stamp goes the way of what's above it" {
  expect read(group_chat)
    == ["Cy|zebra", "Ann|tea", "Cy|zebra again", "Bo|cake", "Ann|more tea", "Cy|zebra"]
}

test "the sender runs to the first colon that has a space or the line's end after it" {
  expect read("1/2/27, 9:05 - Bo :) 6:30: note: hi") == ["Bo :) 6:30|note: hi"]
  expect read("1/2/27, 9:05 - Bo:hi\nAnn: hi\n1/2/27, 9:05 - : hi").is_empty()
}

test "the marks around a sender aren't part of the name, but those in an emoji are" {
  expect read("[1/2/27, 9:05] \u{202a}+44 7700\u{202c}: hi") == ["+44 7700|hi"]
  expect read("[1/2/27, 9:05] Bo ❤\u{fe0f}: ❤\u{fe0f}") == ["Bo ❤\u{fe0f}|❤\u{fe0f}"]
  scotland = "🏴\u{e0067}\u{e0062}\u{e0073}\u{e0063}\u{e0074}\u{e007f}"
  expect kept("{scotland} <This message was edited>") == scotland
}

test "the app's phrases are only dropped when they're all of a message" {
  phrase = each("<Media omitted>", "This message was deleted", "You deleted this message")
  for text in [phrase, "\u{200e}{phrase} \n", "{phrase} <This message was edited>"] {
    expect kept(text) is none
  }

  for text in ["{phrase}!", "Why? {phrase}", "{phrase}\nby me"] { expect kept(text) == text }
}

test "an edit mark is only taken out at the close" {
  expect kept("a\nb <This message was edited>\n") == "a\nb"
  expect kept("a <This message was edited>\nb") == "a <This message was edited>\nb"
  expect kept("a www.b.c<This message was edited>") == "a"
}

test "a link starts where a word does, and runs to the next space or line break" {
  link = each("http://a.b", "HTTPS://a.b/www.c?d=é", "Www.a.b/😘", "www.")
  for before in ["", "see ", "(", "see:", "❤\u{fe0f}", "ℹ\u{fe0f}", "看", "a \u{200e}", "a\n"] {
    for after in [" b", "\nb", "\tb", "\u{a0}b"] {
      expect kept("1 {before}{link}{after}") == "1 {before}{after}"
    }
  }

  for before in ["a", "é", "e\u{301}", "7", "я", "a\u{ad}"] {
    expect kept("{before}www.a {before}http://b") == "{before}www.a {before}http://b"
  }
}

test "what only looks like a link stays" {
  text = each("www", "wwww.a", "http:/a", "https", "example.com", "ftp://a")
  expect kept(text) == text
}

test "a message with only blanks left is dropped" {
  blank = each("", " \n\t\n", "\u{a0}\u{200b}\u{fe0f}", "www.a http://b \u{200e}")
  expect kept(blank) is none and kept("{blank} <This message was edited>") is none
}

// A chat is made up from parts whose fate is known, and each of its words is a different one.
type Name = ann | bo | cy
type Piece = word | link | aside | new_line | blank_line

type Made =
  | written(sender: Name, pieces: List<Piece>, is_edited: Bool)
  | notice(has_second_line: Bool)
  | media(sender: Name)
  | deleted(sender: Name)

test "each word that was written is read once, in order and under its sender, and no other is" (
  made: List<Made>,
  is_bracketed: Bool,
  is_from_windows: Bool,
) {
  stamp = if is_bracketed { "\u{200e}[1/2/27, 9:05:09 PM]" } else { "31.12.26 21:05 -" }
  var export = "Before: the first stamp\n", expected = List<(Text, List<Text>)>()
  for i, entry in made {
    export.add("{stamp} ")
    match entry {
      :written(sender, pieces, is_edited) => {
        var words = List<Text>()
        export.add("{sender.name}:")
        for j, piece in pieces {
          export.add(match piece {
            :word => " m{i}w{j}"
            :link => " https://m{i}.example/w{j}"
            :aside => " m{i}w{j}:"
            :new_line => "\n"
            :blank_line => "\n\n"
          })

          if piece is :word | :aside { words.push("m{i}w{j}") }
        }

        if is_edited { export.add(" <This message was edited>") }
        if not words.is_empty() { expected.push((sender.name, words)) }
      }
      :notice(has_second_line) =>
        export.add(if has_second_line { "cy left\nann: at 6:30" } else { "cy left at 6:30" })
      :media(sender) =>
        export.add("{sender.name}: {if is_bracketed { "\u{200e}a\nb" } else { "<Media omitted>" }}")
      :deleted(sender) => export.add("{sender.name}: You deleted this message")
    }

    export.add("\n")
  }

  messages = read_chat(if is_from_windows { export.replace("\n", "\r\n") } else { export })
  expect messages.map(it => (it.sender, mentions(it.text).map(mention => mention.spelling)))
    == expected
}

test "a line of plain words is kept as it is, whatever else is in it" (text: Text) {
  line = "a {text.replace("\n", "").replace("://", "").replace(".", "")} z"
  expect kept(line) == line
}
