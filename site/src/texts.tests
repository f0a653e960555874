import test_tabs { css }
import ./page_steps {
  anns_text, bos_text, description, legend, lengths, open_ann_and_bo, open_page, open_with, settle,
}

with test_tabs

test "clearing empties the picture, and the sample can be brought back" {
  set_time_limit(120s)
  tab = open_page()
  tab.click("Use your own")
  settle()
  expect tab.is_focused("First writer's text") and description(tab) == "An empty container"
  expect legend(tab) == ["First writer", "Both", "Second writer"]
  tab.click("Load the sample")
  expect tab.is_visible("Sample letters")
}

test "undoing a clear brings both texts back, and keeps what has been typed since" {
  tab = open_ann_and_bo()
  tab.click("Clear both")
  tab.type("First writer's text", "new")
  tab.type("Second writer's name", "Zoe")
  tab.click("Undo")
  expect tab.value("First writer's text") == "{anns_text}\n\nnew"
  expect tab.value("Second writer's text") == bos_text
  expect legend(tab) == ["Ann", "Both", "Zoe"]
}

test "undoing a clear drops a sample that was loaded since, and keeps a name typed over it" {
  set_time_limit(120s)
  tab = open_with("my own letter", "his reply")
  tab.click("Clear both")
  tab.click("Load the sample")
  tab.type("First writer's name", "Annie")
  tab.click("Undo")
  expect lengths(tab) == ["3 words", "2 words"]
  expect tab.value("First writer's text") == "my own letter"
  expect tab.value("Second writer's text") == "his reply"
  expect legend(tab) == ["Annie", "Both", "Bo"]
}

test "undoing a clear only brings a renamed sample back if no text has been typed since" {
  set_time_limit(120s)
  (typed, length) = each(("my own letter", "3 words"), ("", "568 words"))
  tab = open_page()
  tab.type("First writer's name", "Ann")
  tab.click("Clear both")
  tab.type("First writer's text", typed)
  tab.click("Undo")
  expect tab.value("First writer's name") == "Ann" and lengths(tab)[0] == length
}

test "the sample isn't offered over names that have been typed" {
  tab = open_with("", "")
  expect not tab.is_visible("Load the sample")
  tab.click("Clear both")
  tab.click("Load the sample")
  tab.click("Undo")
  expect legend(tab) == ["Ann", "Both", "Bo"]
}

test "files replace the sample, and then add up" {
  set_time_limit(120s)
  tab = open_page()
  tab.add_file("june.txt", "text/plain", "sea".bytes)
  tab.add_file("july.txt", "text/plain", "gull".bytes)
  tab.add_file("photo.jpg", "image/jpeg", [255, 216, 255])
  tab.drop_files(css(".writer.first"), ["june.txt", "photo.jpg", "july.txt"])
  expect tab.value("First writer's text") == "sea\n\ngull"
  expect tab.is_visible("photo.jpg couldn't be read as UTF-8 text. Try pasting its words.")
}

test "a text file in an older encoding is refused with the true reason, and changes nothing" {
  tab = open_ann_and_bo()
  tab.add_file("latin.txt", "text/plain", [99, 97, 102, 233])
  tab.add_file("wide.txt", "text/plain", [255, 254, 104, 0, 105, 0])
  tab.drop_files(css(".writer.second"), ["latin.txt", "wide.txt"])
  for name in ["latin.txt", "wide.txt"] {
    expect tab.is_visible("{name} couldn't be read as UTF-8 text. Try pasting its words.")
  }

  expect tab.value("Second writer's text") == bos_text
}
