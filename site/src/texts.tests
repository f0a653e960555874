import test_tabs { BrowserTab, css }
import ./page_steps {
  anns_text, bos_text, caption, chat_of, counts_shown, description, fields, legend, lengths,
  open_ann_and_bo, open_page, open_with, paste_chat, settle,
}

with test_tabs

const tomas_letters: Str = embed "letters/tomas.txt"

test "clearing empties the picture, and the sample can be brought back" {
  set_time_limit(120s)
  tab = open_page()
  tab.click("Use your own")
  settle()
  expect tab.is_focused("First writer's text") and description(tab) == "An empty container"
  expect legend(tab) == ["First writer", "Both", "Second writer"]
  tab.click("Load the sample")
  expect tab.is_visible("Sample letters")
}

test "undoing a clear brings both texts back, and keeps what has been typed since" {
  tab = open_ann_and_bo()
  tab.click("Clear both")
  tab.type("First writer's text", "new")
  tab.type("Second writer's name", "Zoe")
  tab.click("Undo")
  expect tab.value("First writer's text") == "{anns_text}\n\nnew"
  expect tab.value("Second writer's text") == bos_text
  expect legend(tab) == ["Ann", "Both", "Zoe"]
}

test "undoing a clear drops a sample that was loaded since, and keeps a name typed over it" {
  set_time_limit(120s)
  tab = open_with("my own letter", "his reply")
  tab.click("Clear both")
  tab.click("Load the sample")
  tab.type("First writer's name", "Annie")
  tab.click("Undo")
  expect lengths(tab) == ["3 words", "2 words"]
  expect tab.value("First writer's text") == "my own letter"
  expect tab.value("Second writer's text") == "his reply"
  expect legend(tab) == ["Annie", "Both", "Bo"]
}

test "undoing a clear only brings a renamed sample back if no text has been typed since" {
  set_time_limit(120s)
  (typed, length) = each(("my own letter", "3 words"), ("", "568 words"))
  tab = open_page()
  tab.type("First writer's name", "Ann")
  tab.click("Clear both")
  tab.type("First writer's text", typed)
  tab.click("Undo")
  expect tab.value("First writer's name") == "Ann" and lengths(tab)[0] == length
}

test "the sample isn't offered over names that have been typed" {
  tab = open_with("", "")
  expect not tab.is_visible("Load the sample")
  tab.click("Clear both")
  tab.click("Load the sample")
  tab.click("Undo")
  expect legend(tab) == ["Ann", "Both", "Bo"]
}

test "files replace the sample, and then add up" {
  set_time_limit(120s)
  tab = open_page()
  tab.add_file("june.txt", "text/plain", "sea".bytes)
  tab.add_file("july.txt", "text/plain", "gull".bytes)
  tab.add_file("photo.jpg", "image/jpeg", [255, 216, 255])
  tab.drop_files(css(".writer.first"), ["june.txt", "photo.jpg", "july.txt"])
  expect tab.value("First writer's text") == "sea\n\ngull"
  expect tab.is_visible("photo.jpg couldn't be read as UTF-8 text. Try pasting its words.")
}

test "a text file in an older encoding is refused with the true reason, and changes nothing" {
  tab = open_ann_and_bo()
  tab.add_file("latin.txt", "text/plain", [99, 97, 102, 233])
  tab.add_file("wide.txt", "text/plain", [255, 254, 104, 0, 105, 0])
  tab.drop_files(css(".writer.second"), ["latin.txt", "wide.txt"])
  for name in ["latin.txt", "wide.txt"] {
    expect tab.is_visible("{name} couldn't be read as UTF-8 text. Try pasting its words.")
  }

  expect tab.value("Second writer's text") == bos_text
}

fn add_tea_as_file(tab: BrowserTab) {
  tab.add_file("tea.txt", "text/plain", "tea".bytes)
  tab.drop_files(css(".writer.first"), ["tea.txt"])
}

test "a file replaces one writer's sample, with its name unless that was changed" {
  set_time_limit(120s)
  (typed, name, label) = each(("Nell", "", "First writer"), ("Annie", "Annie", "Annie"))
  tab = open_page()
  tab.type("First writer's name", typed)
  add_tea_as_file(tab)
  expect fields(tab)[..2] == [name, "tea"] and legend(tab) == [label, "Both", "Tomás"]
  expect lengths(tab) == ["1 word", "361 words"] and tab.is_visible("The two texts")
}

test "a file or a chat goes after the other writer's sample letters" {
  set_time_limit(120s)
  tab = open_with(tomas_letters, "")
  if each(true, false) {
    add_tea_as_file(tab)
  } else {
    paste_chat(tab, chat_of(["Ann: tea", "Bo: jam"]))
    tab.click("Bring it in")
  }

  expect lengths(tab)[0] == "362 words"
}

test "undoing a clear doesn't join the other writer's sample letters to what was typed" {
  set_time_limit(120s)
  tab = open_with(tomas_letters, "")
  tab.click("Clear both")
  tab.type("First writer's text", "tea")
  tab.click("Undo")
  expect lengths(tab)[0] == "1 word"
}

test "clearing leaves a word set aside, even after a reload" {
  set_time_limit(120s)
  tab = open_with("tea tea jam", "bun")
  for target in ["bun", "Set aside", "Clear both"] { tab.click(target) }
  tab.reload()
  tab.type("First writer's text", "bun cake")
  settle()
  expect lengths(tab) == ["2 words", "0 words"] and tab.texts(css(".set-aside s")) == ["bun"]
  expect counts_shown(tab) == ["cake 1 0"] and caption(tab) == "The one word fits."
}
