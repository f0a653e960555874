// The page's tests of "Words in the picture". keeping.tests checks the rule without a page.
import json
import test_tabs { BrowserTab, css }
import ./page_steps {
  caption, description, endless, featured, lengths, open_page, open_with, pour_into_drawing,
  rows_shown, saved_png, settle, unplaced_words,
}

with test_tabs

const choice = "Words in the picture"

// The words "a01" to "a15", say.
fn numbered(letter: Str, from: Int, to: Int) -> List<Text> {
  List.filled_by(to - from + 1, i => "{letter}{(from + i).zero_pad(2)}")
}

// Each text has 26 words before `extra`, and together they have 35 different ones.
fn open_tea_and_jam(extra: Str = "") -> BrowserTab {
  open_with(
    "{"home ".repeat(4)}{"tea ".repeat(6)}cat {numbered("a", 1, 15).join(" ")} {extra}",
    "{"home ".repeat(4)}{"jam bun ".repeat(3)}cat {numbered("b", 1, 15).join(" ")} {extra}",
  )
}

fn the_25() -> List<Text> {
  (["home", "tea", "bun", "jam", "cat"] + numbered("a", 1, 15) + numbered("b", 1, 5)).sorted()
}

fn choose_limit(tab: BrowserTab, label: Str) {
  tab.type(choice, label)
  settle()
}

fn choice_shown(tab: BrowserTab) -> List<Text> { tab.texts(css(".word-limit option:checked")) }

fn pour_into_sliver(tab: BrowserTab) {
  pour_into_drawing(tab, [[(100, 100), (900, 100), (900, 106), (100, 106)]])
}

// A test can't read words off the canvas. But none fits the sliver, so each kept word is listed.
fn words_kept(tab: BrowserTab) -> List<Text> {
  settle()
  unplaced_words(tab).sorted()
}

test "all the words are kept until a number is chosen, and that outlasts a reload" {
  set_time_limit(120s)
  tab = open_tea_and_jam()
  pour_into_sliver(tab)
  everything = (the_25() + numbered("b", 6, 15)).sorted()
  expect choice_shown(tab) == ["All"] and words_kept(tab) == everything
  choose_limit(tab, "50")
  expect words_kept(tab) == everything
  choose_limit(tab, "25")
  expect words_kept(tab) == the_25()
  tab.reload()
  expect choice_shown(tab) == ["25"] and words_kept(tab) == the_25()
  choose_limit(tab, "All")
  expect words_kept(tab) == everything
}

test "the same words are kept wherever the slider is" {
  set_time_limit(120s)
  tab = open_tea_and_jam()
  pour_into_sliver(tab)
  choose_limit(tab, "25")
  for emphasis in ["100", "0", "35"] {
    tab.type("Emphasis", emphasis)
    expect words_kept(tab) == the_25()
  }
}

test "a word that's set aside gives its place to the next, until it's put back" {
  set_time_limit(120s)
  tab = open_tea_and_jam()
  pour_into_sliver(tab)
  choose_limit(tab, "25")
  tab.click("tea")
  tab.click("Set aside")
  expect words_kept(tab) == (the_25().filter(word => word != "tea") + ["b06"]).sorted()
  tab.click("Put back tea")
  expect words_kept(tab) == the_25()
}

test "emoji and little words take places only while they're counted" {
  set_time_limit(120s)
  tab = open_tea_and_jam("the the 😘😘")
  pour_into_sliver(tab)
  choose_limit(tab, "25")
  expect words_kept(tab) == the_25()
  tab.click("Count emoji")
  with_emoji = the_25().filter(word => word != "b05") + ["😘"]
  expect words_kept(tab) == with_emoji
  tab.click("Skip little words, like “the” and “of”")
  expect words_kept(tab) == (with_emoji.filter(word => word != "b04") + ["the"]).sorted()
}

test "the choice changes no length, and nothing in the table" {
  set_time_limit(120s)
  tab = open_tea_and_jam()
  tab.type("Rows per page", "50")
  rows = rows_shown(tab)
  choose_limit(tab, "25")
  expect lengths(tab) == ["26 words", "26 words"]
  expect rows.size == 35 and rows_shown(tab) == rows
}

test "the caption adds how many words are left off, if any are, and they aren't listed" {
  set_time_limit(120s)
  tab = open_tea_and_jam()
  expect caption(tab) == "All 35 words fit."
  choose_limit(tab, "50")
  expect caption(tab) == "All 35 words fit."
  choose_limit(tab, "25")
  for _ in 0..2 {
    expect caption(tab) == "All 25 words fit. Another 10 are left off."
    expect not tab.is_visible("Words that didn't fit")
    tab.reload()
    settle()
  }

  choose_limit(tab, "All")
  expect caption(tab) == "All 35 words fit."
}

test "the number that's left off follows what's set aside, skipped and counted" {
  set_time_limit(120s)
  tab = open_tea_and_jam("the the 😘😘")
  tab.type("Rows per page", "50")
  choose_limit(tab, "25")
  steps: List<(List<Text>, Int)> = [
    (["tea", "Set aside"], 9),
    (["Put back tea"], 10),
    (["Count emoji"], 11),
    (["Skip little words, like “the” and “of”"], 12),
    (["b15", "Set aside"], 11),
  ]
  for (clicks, left_off) in steps {
    for target in clicks { tab.click(target) }
    settle()
    expect caption(tab) == "All 25 words fit. Another {left_off} are left off."
  }
}

test "a kept word that doesn't fit is listed, and isn't replaced" {
  set_time_limit(120s)
  tab = open_with("{endless} {endless} {numbered("a", 1, 25).join(" ")}", "")
  choose_limit(tab, "25")
  expect caption(tab) == "24 words fit, and 1 didn't. Another 1 is left off."
  expect unplaced_words(tab) == [endless]
}

test "a very long word takes a place, and gives it up when it's set aside" {
  set_time_limit(120s)
  tab = open_with("{endless} {endless} {numbered("a", 1, 26).join(" ")}", "")
  choose_limit(tab, "25")
  expect caption(tab) == "24 words fit, and 1 didn't. Another 2 are left off."
  expect featured(tab) == endless
  tab.click("Set aside")
  settle()
  expect caption(tab) == "All 25 words fit. Another 1 is left off."
  pour_into_sliver(tab)
  expect words_kept(tab) == numbered("a", 1, 25)
}

test "at no moment while the limit changes do the caption's numbers fail to add up" {
  set_time_limit(120s)
  tab = open_tea_and_jam()
  always(
    () => caption(tab) is "All 35 words fit." | "All 25 words fit. Another 10 are left off.",
    () => for label in ["25", "All"] { choose_limit(tab, label) },
  )
}

test "the slider says so when the only words that it could emphasize are left off" {
  set_time_limit(120s)
  tab = open_with("{"{numbered("a", 1, 25).join(" ")} ".repeat(3)}sea", "{"gull ".repeat(99)}sea")
  tab.click("What they share")
  expect tab.is_visible("Words grow with how often both writers use them.")
  choose_limit(tab, "25")
  expect tab.is_visible("None of these words is in both texts, so none stands out.")
}

test "a word that's left off can be picked from the table" {
  set_time_limit(120s)
  tab = open_tea_and_jam()
  choose_limit(tab, "25")
  tab.click("Page 4")
  tab.click("b15")
  expect tab.texts(css(".word-card :is(h2, .verdict, .figures)"))
    == ["b15", "Bo's word", "0 times, or 0.0 per 1,000", "1 time, or 38.5 per 1,000"]
}

test "with nothing picked, the card has the largest kept word, and not a heavier one that's left off" {
  set_time_limit(120s)
  shared = numbered("a", 1, 25).join(" ")
  tab = open_with("{shared} yak", "{shared} zoo")
  tab.click("Their favorites")
  expect featured(tab) == "yak"
  choose_limit(tab, "25")
  expect featured(tab) == "a01" and description(tab).starts_with("The largest words: a01")
}

test "25 words are saved just as they'd be with the rest set aside, and All brings those back" {
  set_time_limit(180s)
  tab = open_tea_and_jam()
  with_all = saved_png(tab)
  choose_limit(tab, "50")
  expect saved_png(tab) == with_all

  // The words haven't been packed again when this one is asked for.
  tab.type(choice, "25")
  with_fewer = saved_png(tab)
  expect with_fewer != with_all
  choose_limit(tab, "All")
  expect saved_png(tab) == with_all

  tab.store(:local, "choices", "\{\"set_aside\": {json.encode(numbered("b", 6, 15))}}")
  expect saved_png(tab) == with_fewer
}

test "a keepsake that was stored before there was a limit opens with its choices, and on All" {
  set_time_limit(120s)
  tab = open_tea_and_jam()
  saved = `{"container":"whale","emphasis":50,"skips_little_words":true,"counts_emoji":true,`
  tab.store(:local, "choices", saved + `"set_aside":["tea"]}`)
  tab.reload()
  settle()
  expect tab.attribute("Whale", "aria-pressed") == "true" and tab.is_checked("Count emoji")
  expect tab.texts(css(".set-aside s")) == ["tea"] and choice_shown(tab) == ["All"]
  expect caption(tab) == "All 34 words fit."
}

test "the keyboard reaches the choice after the checkboxes, and a second tab follows it" {
  set_time_limit(120s)
  (tab, other) = (open_tea_and_jam(), open_page())
  tab.focus("Count emoji")
  tab.press("tab")
  expect tab.is_focused(choice)
  for label in ["200", "100", "50", "25"] {
    tab.press("down")
    settle()
    expect choice_shown(tab) == [label] and choice_shown(other) == [label]
  }
}

test "on a phone, the choice is on the screen and large enough to tap" {
  set_time_limit(120s)
  tab = open_tea_and_jam()
  tab.resize(320, 640)
  box = tab.bounding_box(choice)
  expect box.x >= 0.0 and box.x + box.width <= 320.0 and box.height >= 24.0
}
