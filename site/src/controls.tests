import test_tabs { BrowserTab, css }
import ./page_steps {
  bos_text, caption, description, lengths, open_ann_and_bo, open_page, open_with, paste_text,
  settle,
}

with test_tabs

test "the slider moves from shared words to favorites, by rates" {
  set_time_limit(120s)
  tab = open_ann_and_bo()
  expect lengths(tab) == ["20 words", "5 words"]
  expect description(tab) == "The largest words: bread, home, sea, Oven, gull"
  tab.click("What they share")
  settle()
  expect description(tab) == "The largest words: home, bread, sea, Oven, gull"
  tab.type("Emphasis", "100")
  settle()
  expect description(tab) == "The largest words: bread, sea, Oven, gull, moon"
}

test "the slider says so when it has nothing to emphasize" {
  set_time_limit(120s)
  tab = open_with("sea sea gull", "bread")
  expect tab.is_visible("Words grow with how often they're used.")
  tab.click("What they share")
  expect tab.is_visible("None of these words is in both texts, so none stands out.")
  paste_text(tab, "Second writer's text", "sea gull sea sea gull sea")
  tab.click("Their favorites")
  settle()
  expect tab.is_visible(
    "Both writers use each of these words at the same rate, so none stands out."
  )
  expect caption(tab) == "All 2 words fit."
}

test "the caption says why the container is empty" {
  tab = open_page()
  tab.click("Use your own")
  settle()
  expect caption(tab) == "Paste some writing to fill it."
  tab.type("First writer's text", "of the")
  settle()
  expect caption(tab) == "Every word is being skipped."
}

test "the caption doesn't say that pasted words are being skipped, while they're packed" {
  tab = open_with("", "")
  always(
    () => not tab.is_visible("Every word is being skipped."),
    () => {
      tab.paste("First writer's text", bos_text)
      settle()
    },
  )
  expect caption(tab) == "All 3 words fit."
}

fn is_caption_true(tab: BrowserTab) -> Bool {
  has_text = lengths(tab) != ["0 words", "0 words"]
  has_rows = tab.count(css("tbody button.link")) > 0
  match caption(tab) {
    "Paste some writing to fill it." => not has_text
    "Every word is being skipped." => has_text and not has_rows
    else => true
  }
}

test "at no moment between any two states does the caption give a false reason for being empty" {
  set_time_limit(120s)
  tab = open_with("", "")
  texts: List<Text> = ["", "of the", "sea"]
  always(
    () => is_caption_true(tab),
    () => {
      for text in texts.flat_map(first => texts.flat_map(second => [first, second])) {
        paste_text(tab, "First writer's text", text)
        settle()
      }
    },
  )
  expect caption(tab) == "The one word fits."
}
