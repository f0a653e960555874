import test_tabs { BrowserTab, css, wait }
import ./page_steps {
  anns_text, bos_text, caption, description, legend, lengths, open_ann_and_bo, open_page, open_with,
  paste_text, settle,
}

with test_tabs

test "the page opens on a cat that's full of the sample letters" {
  set_time_limit(120s)
  tab = open_page()
  expect tab.color_at(css("canvas"), 5.0, 5.0).a == 0
  expect tab.color_at(css("canvas"), 600.0, 300.0).a == 255
  expect legend(tab) == ["Nell", "Both", "Tomás"]
  expect description(tab).starts_with("The largest words: love, Biscuit, home")
}

test "the slider moves from shared words to favorites, by rates" {
  set_time_limit(120s)
  tab = open_ann_and_bo()
  expect lengths(tab) == ["20 words", "5 words"]
  expect description(tab) == "The largest words: bread, home, sea, Oven, gull"
  tab.click("What they share")
  settle()
  expect description(tab) == "The largest words: home, bread, sea, Oven, gull"
  tab.type("Emphasis", "100")
  settle()
  expect description(tab) == "The largest words: bread, sea, Oven, gull, moon"
}

test "the slider says so when it has nothing to emphasize" {
  set_time_limit(120s)
  tab = open_with("sea sea gull", "bread")
  expect tab.is_visible("Words grow with how often they're used.")
  tab.click("What they share")
  expect tab.is_visible("None of these words is in both texts, so none stands out.")
  paste_text(tab, "Second writer's text", "sea gull sea sea gull sea")
  tab.click("Their favorites")
  settle()
  expect tab.is_visible(
    "Both writers use each of these words at the same rate, so none stands out."
  )
  expect caption(tab) == "All 2 words fit."
}

test "little words can be let in" {
  set_time_limit(120s)
  tab = open_page()
  tab.click("Skip little words, like “the” and “of”")
  settle()
  expect description(tab).starts_with("The largest words: the, ")
}

test "the texts, the names and the slider survive a reload" {
  tab = open_with("", "")
  tab.type("First writer's name", "Ada")
  paste_text(tab, "First writer's text", anns_text)
  tab.click("Their favorites")
  tab.reload()
  expect tab.value("First writer's text") == anns_text and tab.value("Emphasis") == "100"
  expect legend(tab) == ["Ada", "Both", "Bo"]
}

test "typing a name doesn't pack the words again, unless it frees one" {
  tab = open_with("sea will", "gull")
  for name in ["Wil", "Will"] {
    tab.type("First writer's name", name)
    wait(200ms)
    expect tab.attribute(css("canvas"), "aria-busy") == "{name == "Will"}"
  }
}

test "clearing empties the picture, and the sample can be brought back" {
  set_time_limit(120s)
  tab = open_page()
  tab.click("Use your own")
  settle()
  expect tab.is_focused("First writer's text") and description(tab) == "An empty container"
  expect legend(tab) == ["First writer", "Both", "Second writer"]
  tab.click("Load the sample")
  expect tab.is_visible("Sample letters")
}

test "undoing a clear brings both texts back, and keeps what has been typed since" {
  tab = open_ann_and_bo()
  tab.click("Clear both")
  tab.type("First writer's text", "new")
  tab.type("Second writer's name", "Zoe")
  tab.click("Undo")
  expect tab.value("First writer's text") == "{anns_text}\n\nnew"
  expect tab.value("Second writer's text") == bos_text
  expect legend(tab) == ["Ann", "Both", "Zoe"]
}

test "undoing a clear drops a sample that was loaded since, and keeps a name typed over it" {
  set_time_limit(120s)
  tab = open_with("my own letter", "his reply")
  tab.click("Clear both")
  tab.click("Load the sample")
  tab.type("First writer's name", "Annie")
  tab.click("Undo")
  expect lengths(tab) == ["3 words", "2 words"]
  expect tab.value("First writer's text") == "my own letter"
  expect tab.value("Second writer's text") == "his reply"
  expect legend(tab) == ["Annie", "Both", "Bo"]
}

test "undoing a clear only brings a renamed sample back if no text has been typed since" {
  set_time_limit(120s)
  (typed, length) = each(("my own letter", "3 words"), ("", "568 words"))
  tab = open_page()
  tab.type("First writer's name", "Ann")
  tab.click("Clear both")
  tab.type("First writer's text", typed)
  tab.click("Undo")
  expect tab.value("First writer's name") == "Ann" and lengths(tab)[0] == length
}

test "the sample isn't offered over names that have been typed" {
  tab = open_with("", "")
  expect not tab.is_visible("Load the sample")
  tab.click("Clear both")
  tab.click("Load the sample")
  tab.click("Undo")
  expect legend(tab) == ["Ann", "Both", "Bo"]
}

test "files replace the sample, and then add up" {
  set_time_limit(120s)
  tab = open_page()
  tab.add_file("june.txt", "text/plain", "sea".bytes)
  tab.add_file("july.txt", "text/plain", "gull".bytes)
  tab.add_file("photo.jpg", "image/jpeg", [255, 216, 255])
  tab.drop_files(css(".writer.first"), ["june.txt", "photo.jpg", "july.txt"])
  expect tab.value("First writer's text") == "sea\n\ngull"
  expect tab.is_visible("photo.jpg couldn't be read as UTF-8 text. Try pasting its words.")
}

test "a text file in an older encoding is refused with the true reason, and changes nothing" {
  tab = open_ann_and_bo()
  tab.add_file("latin.txt", "text/plain", [99, 97, 102, 233])
  tab.add_file("wide.txt", "text/plain", [255, 254, 104, 0, 105, 0])
  tab.drop_files(css(".writer.second"), ["latin.txt", "wide.txt"])
  for name in ["latin.txt", "wide.txt"] {
    expect tab.is_visible("{name} couldn't be read as UTF-8 text. Try pasting its words.")
  }

  expect tab.value("Second writer's text") == bos_text
}

test "the page goes on working when the browser has no room to save" {
  set_time_limit(120s)
  tab = open_ann_and_bo()
  tab.set_storage_full(true)
  paste_text(tab, "Second writer's text", "cake cake")
  tab.click("Their favorites")
  settle()
  expect description(tab) == "The largest words: cake, sea, home, gull, Bread"
}

// The alpha of the canvas at a point in the picture's units.
fn opacity_at(tab: BrowserTab, x: F64, y: F64) -> Int {
  scale = tab.bounding_box(css("canvas")).width / 1000.0
  tab.color_at(css("canvas"), x * scale, y * scale).a
}

// The tip of the cat's tail is outside the heart, and the heart's left lobe is outside the cat.
fn shows_heart(tab: BrowserTab) -> Bool {
  opacity_at(tab, 70.0, 570.0) == 0 and opacity_at(tab, 280.0, 100.0) == 255
}

test "choosing a container pours the words into it" {
  tab = open_ann_and_bo()
  expect not shows_heart(tab)
  tab.click("Heart")
  wait(2s)
  expect tab.attribute(css("canvas"), "aria-busy") == "true" and not shows_heart(tab)
  settle()
  expect tab.attribute(css("canvas"), "aria-busy") == "false" and shows_heart(tab)
  expect tab.attribute("Heart", "aria-pressed") == "true"
}

test "changes that are made during a pour all arrive" {
  set_time_limit(120s)
  tab = open_ann_and_bo()
  tab.click("Whale")
  wait(1s)
  tab.click("Teapot")
  tab.click("What they share")
  tab.click("Heart")
  settle()
  expect shows_heart(tab) and description(tab).starts_with("The largest words: home, bread")
}

test "with reduced motion, the words are in the new container at once" {
  tab = open_ann_and_bo()
  tab.set_reduced_motion(true)
  tab.click("Heart")
  wait(300ms)
  expect shows_heart(tab)
}

test "the page fits a phone" {
  tab = open_page()
  tab.resize(360, 740)
  expect not tab.overflows_horizontally(css("html"))
}

test "the page fits a phone with the longest names" {
  set_time_limit(120s)
  tab = open_ann_and_bo()
  tab.resize(360, 740)
  for name in ["margaret.featherstonehaugh@example.co.uk", "W".repeat(40), "W ".repeat(20)] {
    tab.type("First writer's name", name)
    expect not tab.overflows_horizontally(css("html"))
  }
}

test "a second tab follows the first, and neither undoes the other's choice" {
  set_time_limit(120s)
  tab = open_ann_and_bo()
  other = open_page()
  tab.click("Heart")
  other.click("What they share")
  settle()
  expect shows_heart(other) and description(tab).starts_with("The largest words: home, bread")
}

test "nothing goes wrong under random use" {
  set_time_limit(180s)
  open_ann_and_bo().run_random_steps(60)
}
