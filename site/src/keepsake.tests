import test_tabs { BrowserTab, css }
import ./page_steps {
  caption, choose_limit, lengths, numbered, open_page, open_tea_and_jam, pour_into_drawing,
  rows_shown, settle, unplaced_words,
}

with test_tabs

const choice = "Words in the picture"

fn the_25() -> List<Text> {
  (["home", "tea", "bun", "jam", "cat"] + numbered("a", 1, 15) + numbered("b", 1, 5)).sorted()
}

fn choice_shown(tab: BrowserTab) -> List<Text> { tab.texts(css(".word-limit option:checked")) }

fn pour_into_sliver(tab: BrowserTab) {
  pour_into_drawing(tab, [[(100, 100), (900, 100), (900, 106), (100, 106)]])
}

// A test can't read words off the canvas. But none fits the sliver, so each kept word is listed.
fn words_kept(tab: BrowserTab) -> List<Text> {
  settle()
  unplaced_words(tab).sorted()
}

test "all the words are kept until a number is chosen, and that outlasts a reload" {
  set_time_limit(120s)
  tab = open_tea_and_jam()
  pour_into_sliver(tab)
  everything = (the_25() + numbered("b", 6, 15)).sorted()
  expect choice_shown(tab) == ["All"] and words_kept(tab) == everything
  choose_limit(tab, "50")
  expect words_kept(tab) == everything
  choose_limit(tab, "25")
  expect words_kept(tab) == the_25()
  tab.reload()
  expect choice_shown(tab) == ["25"] and words_kept(tab) == the_25()
  choose_limit(tab, "All")
  expect words_kept(tab) == everything
}

test "the same words are kept wherever the slider is" {
  set_time_limit(120s)
  tab = open_tea_and_jam()
  pour_into_sliver(tab)
  choose_limit(tab, "25")
  for emphasis in ["100", "0", "35"] {
    tab.type("Emphasis", emphasis)
    expect words_kept(tab) == the_25()
  }
}

test "a word that's set aside gives its place to the next, until it's put back" {
  set_time_limit(120s)
  tab = open_tea_and_jam()
  pour_into_sliver(tab)
  choose_limit(tab, "25")
  tab.click("tea")
  tab.click("Set aside")
  expect words_kept(tab) == (the_25().filter(word => word != "tea") + ["b06"]).sorted()
  tab.click("Put back tea")
  expect words_kept(tab) == the_25()
}

test "emoji and little words take places only while they're counted" {
  set_time_limit(120s)
  tab = open_tea_and_jam("the the 😘😘")
  pour_into_sliver(tab)
  choose_limit(tab, "25")
  expect words_kept(tab) == the_25()
  tab.click("Count emoji")
  with_emoji = the_25().filter(word => word != "b05") + ["😘"]
  expect words_kept(tab) == with_emoji
  tab.click("Skip little words, like “the” and “of”")
  expect words_kept(tab) == (with_emoji.filter(word => word != "b04") + ["the"]).sorted()
}

test "the choice changes no length, and nothing in the table" {
  set_time_limit(120s)
  tab = open_tea_and_jam()
  tab.type("Rows per page", "50")
  rows = rows_shown(tab)
  choose_limit(tab, "25")
  expect lengths(tab) == ["26 words", "26 words"]
  expect rows.size == 35 and rows_shown(tab) == rows
}

test "a keepsake that was stored before there was a limit opens with its choices, and on All" {
  set_time_limit(120s)
  tab = open_tea_and_jam()
  saved = `{"container":"whale","emphasis":50,"skips_little_words":true,"counts_emoji":true,`
  tab.store(:local, "choices", saved + `"set_aside":["tea"]}`)
  tab.reload()
  settle()
  expect tab.attribute("Whale", "aria-pressed") == "true" and tab.is_checked("Count emoji")
  expect tab.texts(css(".set-aside s")) == ["tea"] and choice_shown(tab) == ["All"]
  expect caption(tab) == "All 34 words fit."
}

test "the keyboard reaches the choice after the checkboxes, and a second tab follows it" {
  set_time_limit(120s)
  (tab, other) = (open_tea_and_jam(), open_page())
  tab.focus("Count emoji")
  tab.press("tab")
  expect tab.is_focused(choice)
  for label in ["200", "100", "50", "25"] {
    tab.press("down")
    settle()
    expect choice_shown(tab) == [label] and choice_shown(other) == [label]
  }
}

test "on a phone, the choice is on the screen and large enough to tap" {
  set_time_limit(120s)
  tab = open_tea_and_jam()
  tab.resize(320, 640)
  box = tab.bounding_box(choice)
  expect box.x >= 0.0 and box.x + box.width <= 320.0 and box.height >= 24.0
}
