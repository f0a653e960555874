import test_tabs { css, role }
import ./page_steps {
  bos_text, caption, endless, lengths, open_ann_and_bo, open_page, open_with, paste_text,
  rows_shown, settle, unplaced_words,
}

with test_tabs

test "the table has each word's counts, rates and owner" {
  set_time_limit(120s)
  tab = open_ann_and_bo()
  expect rows_shown(tab) == [
    "bread 1 3 50.0 600.0 Bo",
    "home 4 1 200.0 200.0 Both",
    "sea 6 0 300.0 0.0 Ann",
    "Oven 0 1 0.0 200.0 Bo",
    "gull 3 0 150.0 0.0 Ann",
    "moon 1 0 50.0 0.0 Ann",
    "tide 1 0 50.0 0.0 Ann",
  ]
  expect caption(tab) == "All 7 words fit."
  expect not tab.is_visible("Words that didn't fit")
}

test "the table keeps to one writer's words, whatever they're then called" {
  set_time_limit(120s)
  tab = open_ann_and_bo()
  tab.click("Filter by Whose word")
  tab.click(role(:checkbox, "Ann"))
  tab.press("escape")
  for name in ["Anna", "", "Bo", "Both"] {
    tab.type("First writer's name", name)
    expect tab.texts(css("tbody button")) == ["sea", "gull", "moon", "tide"]
  }
}

test "a word that's too long for the container is listed" {
  set_time_limit(120s)
  tab = open_ann_and_bo()
  paste_text(tab, "Second writer's text", "{bos_text} {endless}")
  settle()
  expect caption(tab) == "7 words fit, and 1 didn't."
  expect tab.is_visible("Words that didn't fit") and unplaced_words(tab) == [endless]
}

test "of more words than any container holds, each is either in the picture or listed" {
  set_time_limit(120s)
  tab = open_page()
  paste_text(tab, "First writer's text", List.filled_by(1000, i => "word{i}").join(" "))
  paste_text(tab, "Second writer's text", "word7")
  settle()
  expect tab.count(css("#left-out li")) == 80
  tab.click(css("#left-out button"))
  unplaced = Set.of(unplaced_words(tab))
  expect 200 <= unplaced.size < 800 and not unplaced.has("word7")
  expect caption(tab) == "{1000 - unplaced.size} words fit, and {unplaced.size} didn't."
}

test "showing all the words that didn't fit shows every one of thousands, the heaviest first" {
  set_time_limit(180s)
  words = List.filled_by(6000, i => "word{i.zero_pad(4)}")
  tab = open_with(words.join(" "), "")
  expect tab.count(css("#left-out li")) == 80
  label = tab.texts(css("#left-out button"))
  tab.click(css("#left-out button"))
  unplaced = unplaced_words(tab)
  expect label == ["Show all {unplaced.size.with_commas()}"]
  expect unplaced == unplaced.sorted() and unplaced[unplaced.size - 5200..] == words[800..]
  expect caption(tab)
    == "{6000 - unplaced.size} words fit, and {unplaced.size.with_commas()} didn't."
  expect tab.is_visible("1–10 of 6,000")
  tab.click("Show fewer")
  expect unplaced_words(tab) == unplaced[..80]
}

test "counts in the thousands are shown exactly, and not rounded" {
  tab = open_with("{"sea ".repeat(12_345)}gull", "{"gull ".repeat(1001)}sea")
  expect lengths(tab) == ["12,346 words", "1,002 words"]
  expect rows_shown(tab) == ["sea 12345 1 999.9 1.0 Ann", "gull 1 1001 0.081 999.0 Bo"]
  expect tab.texts(css(".figures"))
    == ["12,345 times, or 999.9 per 1,000", "1 time, or 1.0 per 1,000"]
}
