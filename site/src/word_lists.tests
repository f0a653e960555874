import json
import test_tabs { BrowserTab, css, role }
import ./little_words { little_words }
import ./page_steps {
  bos_text, caption, counts_shown, description, lengths, open_ann_and_bo, open_page, open_with,
  paste_text, pour_into_drawing, rows_shown, settle, unplaced_words,
}
import ./writers { Writer }

with test_tabs

test "the table has each word's counts, rates and owner" {
  set_time_limit(120s)
  tab = open_ann_and_bo()
  expect rows_shown(tab) == [
    "bread 1 3 50.0 600.0 Bo",
    "home 4 1 200.0 200.0 Both",
    "sea 6 0 300.0 0.0 Ann",
    "Oven 0 1 0.0 200.0 Bo",
    "gull 3 0 150.0 0.0 Ann",
    "moon 1 0 50.0 0.0 Ann",
    "tide 1 0 50.0 0.0 Ann",
  ]
  expect caption(tab) == "All 7 words fit."
  expect not tab.is_visible("Words that didn't fit")
}

test "the table keeps to one writer's words, whatever they're then called" {
  set_time_limit(120s)
  tab = open_ann_and_bo()
  tab.click("Filter by Whose word")
  tab.click(role(:checkbox, "Ann"))
  tab.press("escape")
  for name in ["Anna", "", "Bo", "Both"] {
    tab.type("First writer's name", name)
    expect tab.texts(css("tbody button")) == ["sea", "gull", "moon", "tide"]
  }
}

fn open_will_and_may() -> BrowserTab {
  tab = open_with(
    "Dear May, I will bring tea. I miss you, May. Love, Will",
    "Dear Will, you may bring cake. Love, May",
  )
  tab.type("First writer's name", "Will Hart")
  tab.type("Second writer's name", "MAY")
  settle()
  tab
}

test "Will and May are in their own keepsake, for as long as those are their names" {
  set_time_limit(120s)
  others: List<Text> = ["bring 1 1", "cake 0 1", "dear 1 1", "love 1 1", "miss 1 0", "tea 1 0"]
  tab = open_will_and_may()
  expect counts_shown(tab) == (others + ["will 2 1", "may 2 2"]).sorted()
  expect lengths(tab) == ["12 words", "8 words"] and caption(tab) == "All 8 words fit."

  tab.type("First writer's name", "William")
  tab.type("Second writer's name", "You")
  settle()
  expect counts_shown(tab) == others
  expect lengths(tab) == ["12 words", "8 words"] and caption(tab) == "All 6 words fit."
}

test "a writer's name can still be set aside" {
  set_time_limit(120s)
  tab = open_will_and_may()
  tab.click("will")
  tab.click("Set aside")
  expect counts_shown(tab).size == 7 and not counts_shown(tab).has("will 2 1")
  tab.click("Put back will")
  expect counts_shown(tab).has("will 2 1")
}

test "of all the little words, a name frees just will and may, and only as whole words of it" {
  set_time_limit(120s)
  tab = open_with(little_words().join(" "), "may may will zoo")
  (will, may) = ("will 1 1", "may 1 2")
  names: List<(Text, List<Text>)> = [
    ("will", [will]),
    ("Anna-mAY O'Neil", [may]),
    (" Dr.\u{a0}Wi\u{ad}ll (May) ", [may, will]),
    ("Willa Mayhew, Will's Máy", []),
    ("", []),
    (little_words().join(" "), [may, will]),
  ]
  for slot in ["first-writer", "second-writer"] {
    writer = json.decode<Writer>(tab.stored(:local, slot) else panic("the texts were stored"))
    for (name, freed) in names + [(writer.name, [])] {
      tab.store(:local, slot, json.encode(Writer { ..writer, name }))
      expect (name, counts_shown(tab)) == (name, freed + ["zoo 0 1"])
    }
  }
}

test "a word that's too long for the container is listed" {
  set_time_limit(120s)
  tab = open_ann_and_bo()
  endless = "m{"e".repeat(300)}ow"
  paste_text(tab, "Second writer's text", "{bos_text} {endless}")
  settle()
  expect caption(tab) == "7 words fit, and 1 didn't."
  expect tab.is_visible("Words that didn't fit") and unplaced_words(tab) == [endless]
}

test "a very long word is listed, and doesn't make short vows tiny so as to fit" {
  set_time_limit(120s)
  long_word = "S{"o".repeat(69)}"
  anns_vows = """
    I promise to love you, to laugh with you and to make the tea.
    I promise to be patient when you are late. You are my home.
    """
  bos_vows = """
    I vow to love you always, to dance in the kitchen and to carry the bags.
    You are my best friend and my home.
    """
  tab = open_with("{anns_vows} {long_word}", bos_vows)
  expect caption(tab) == "16 words fit, and 1 didn't."
  expect unplaced_words(tab) == [long_word]
  tab.type(css("input[type=search]"), "Sooo")
  settle()
  expect rows_shown(tab, columns: 3)[0] == "{long_word} 1 0"
}

test "very long words don't use up the tries of the others, however many come first" {
  set_time_limit(120s)
  codes = List.filled_by(850, i => i.zero_pad(24))
  tab = open_with("{codes.join(" ")} tea cake", "")
  expect description(tab) == "The largest words: cake, tea"
  expect caption(tab) == "2 words fit, and 850 didn't."
}

test "of more words than any container holds, each is either in the picture or listed" {
  set_time_limit(120s)
  tab = open_page()
  paste_text(tab, "First writer's text", List.filled_by(1000, i => "word{i}").join(" "))
  paste_text(tab, "Second writer's text", "word7")
  settle()
  expect tab.count(css("#left-out li")) == 80
  tab.click(css("#left-out button"))
  unplaced = Set.of(unplaced_words(tab))
  expect 200 <= unplaced.size < 800 and not unplaced.has("word7")
  expect caption(tab) == "{1000 - unplaced.size} words fit, and {unplaced.size} didn't."
}

test "however many words there are, they aren't listed while the container has plenty of room" {
  set_time_limit(180s)
  numbers = List.filled_by(1000, i => "{i}").join(" ")
  tab = open_with("{"love ".repeat(200)}{numbers}", "")
  pour_into_drawing(tab, [[(4, 4), (996, 4), (996, 756), (4, 756)]])
  settle()
  expect caption(tab) == "All 1,001 words fit."
}

test "the caption says why the container is empty" {
  tab = open_page()
  tab.click("Use your own")
  settle()
  expect caption(tab) == "Paste some writing to fill it."
  tab.type("First writer's text", "of the")
  settle()
  expect caption(tab) == "Every word is being skipped."
}

test "the caption doesn't say that pasted words are being skipped, while they're packed" {
  tab = open_with("", "")
  always(
    () => not tab.is_visible("Every word is being skipped."),
    () => {
      tab.paste("First writer's text", bos_text)
      settle()
    },
  )
  expect caption(tab) == "All 3 words fit."
}

fn is_caption_true(tab: BrowserTab) -> Bool {
  has_text = lengths(tab) != ["0 words", "0 words"]
  has_rows = tab.count(css("tbody button.link")) > 0
  match caption(tab) {
    "Paste some writing to fill it." => not has_text
    "Every word is being skipped." => has_text and not has_rows
    else => true
  }
}

test "at no moment between any two states does the caption give a false reason for being empty" {
  set_time_limit(120s)
  tab = open_with("", "")
  texts: List<Text> = ["", "of the", "sea"]
  always(
    () => is_caption_true(tab),
    () => {
      for text in texts.flat_map(first => texts.flat_map(second => [first, second])) {
        paste_text(tab, "First writer's text", text)
        settle()
      }
    },
  )
  expect caption(tab) == "The one word fits."
}

test "showing all the words that didn't fit shows every one of thousands, the heaviest first" {
  set_time_limit(180s)
  words = List.filled_by(6000, i => "word{i.zero_pad(4)}")
  tab = open_with(words.join(" "), "")
  expect tab.count(css("#left-out li")) == 80
  label = tab.texts(css("#left-out button"))
  tab.click(css("#left-out button"))
  unplaced = unplaced_words(tab)
  expect label == ["Show all {unplaced.size.with_commas()}"]
  expect unplaced == unplaced.sorted() and unplaced[unplaced.size - 5200..] == words[800..]
  expect caption(tab)
    == "{6000 - unplaced.size} words fit, and {unplaced.size.with_commas()} didn't."
  expect tab.is_visible("1–10 of 6,000")
  tab.click("Show fewer")
  expect unplaced_words(tab) == unplaced[..80]
}

test "counts in the thousands are shown exactly, and not rounded" {
  tab = open_with("{"sea ".repeat(12_345)}gull", "{"gull ".repeat(1001)}sea")
  expect lengths(tab) == ["12,346 words", "1,002 words"]
  expect rows_shown(tab) == ["sea 12345 1 999.9 1.0 Ann", "gull 1 1001 0.081 999.0 Bo"]
  expect tab.texts(css(".figures"))
    == ["12,345 times, or 999.9 per 1,000", "1 time, or 1.0 per 1,000"]
}
