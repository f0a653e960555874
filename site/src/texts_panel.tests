import test_tabs { BrowserTab, css }
import ./page_steps { caption, counts_shown, description, lengths, open_with, rows_shown, settle }

with test_tabs

const heart = "❤\u{fe0f}"
const family = "👨\u{200d}👩\u{200d}👧"

fn open_with_emoji() -> BrowserTab {
  open_with("love{heart}❤ you 😘😘😘 👍🏽 ©", "{family} 🇵🇹 👍 {heart} love #1")
}

test "emoji are counted once that's chosen, and the choice outlasts a reload" {
  set_time_limit(120s)
  tab = open_with_emoji()
  expect lengths(tab) == ["2 words", "2 words"] and counts_shown(tab) == ["1 0 1", "love 1 1"]

  tab.click("Count emoji")
  for _ in 0..2 {
    settle()
    expect tab.is_checked("Count emoji") and lengths(tab) == ["8 words", "6 words"]
    expect rows_shown(tab) == [
      "{heart} 2 1 250.0 166.7 Both",
      "😘 3 0 375.0 0.0 Ann",
      "love 1 1 125.0 166.7 Both",
      "1 0 1 0.0 166.7 Bo",
      "🇵🇹 0 1 0.0 166.7 Bo",
      "👍 0 1 0.0 166.7 Bo",
      "{family} 0 1 0.0 166.7 Bo",
      "👍🏽 1 0 125.0 0.0 Ann",
    ]
    expect caption(tab) == "All 8 words fit."
    expect description(tab).starts_with("The largest words: {heart}, 😘, love")
    tab.reload()
  }

  tab.click("Count emoji")
  expect lengths(tab) == ["2 words", "2 words"] and counts_shown(tab) == ["1 0 1", "love 1 1"]
}

test "an emoji is picked, quoted, set aside and searched for like any word" {
  set_time_limit(120s)
  tab = open_with_emoji()
  tab.click("Count emoji")
  tab.click("😘")
  expect tab.texts(css(".word-card :is(h2, .verdict, p)"))
    == ["😘", "Ann's word", "love{heart}❤ you 😘😘😘 👍🏽", "Never uses it."]

  tab.click("Set aside")
  tab.reload()
  settle()
  expect lengths(tab) == ["8 words", "6 words"] and caption(tab) == "All 7 words fit."
  expect not counts_shown(tab).has("😘 3 0")

  tab.click("Put back 😘")
  tab.type(css("input[type=search]"), "😘")
  settle()
  expect counts_shown(tab) == ["😘 3 0"]
}

test "choices that were saved before emoji could be counted still open, with them left out" {
  tab = open_with_emoji()
  saved = `{"container": "heart", "emphasis": 0, "skips_little_words": false, "set_aside": ["1"]}`
  tab.store(:local, "choices", saved)
  tab.reload()
  expect not tab.is_checked("Count emoji") and tab.value("Emphasis") == "0"
  expect counts_shown(tab) == ["love 1 1", "you 1 0"]
}
