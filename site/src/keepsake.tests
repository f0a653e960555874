import json
import test_tabs { BrowserTab }
import ./little_words { little_words }
import ./page_steps { caption, counts_shown, description, lengths, open_page, open_with, settle }
import ./writers { Writer }

with test_tabs

test "little words can be let in" {
  set_time_limit(120s)
  tab = open_page()
  tab.click("Skip little words, like “the” and “of”")
  settle()
  expect description(tab).starts_with("The largest words: the, ")
}

fn open_will_and_may() -> BrowserTab {
  tab = open_with(
    "Dear May, I will bring tea. I miss you, May. Love, Will",
    "Dear Will, you may bring cake. Love, May",
  )
  tab.type("First writer's name", "Will Hart")
  tab.type("Second writer's name", "MAY")
  settle()
  tab
}

test "Will and May are in their own keepsake, for as long as those are their names" {
  set_time_limit(120s)
  others: List<Text> = ["bring 1 1", "cake 0 1", "dear 1 1", "love 1 1", "miss 1 0", "tea 1 0"]
  tab = open_will_and_may()
  expect counts_shown(tab) == (others + ["will 2 1", "may 2 2"]).sorted()
  expect lengths(tab) == ["12 words", "8 words"] and caption(tab) == "All 8 words fit."

  tab.type("First writer's name", "William")
  tab.type("Second writer's name", "You")
  settle()
  expect counts_shown(tab) == others
  expect lengths(tab) == ["12 words", "8 words"] and caption(tab) == "All 6 words fit."
}

test "a writer's name can still be set aside" {
  set_time_limit(120s)
  tab = open_will_and_may()
  tab.click("will")
  tab.click("Set aside")
  expect counts_shown(tab).size == 7 and not counts_shown(tab).has("will 2 1")
  tab.click("Put back will")
  expect counts_shown(tab).has("will 2 1")
}

test "of all the little words, a name frees just will and may, and only as whole words of it" {
  set_time_limit(120s)
  tab = open_with(little_words().join(" "), "may may will zoo")
  (will, may) = ("will 1 1", "may 1 2")
  names: List<(Text, List<Text>)> = [
    ("will", [will]),
    ("Anna-mAY O'Neil", [may]),
    (" Dr.\u{a0}Wi\u{ad}ll (May) ", [may, will]),
    ("Willa Mayhew, Will's Máy", []),
    ("", []),
    (little_words().join(" "), [may, will]),
  ]
  for slot in ["first-writer", "second-writer"] {
    writer = json.decode<Writer>(tab.stored(:local, slot) else panic("the texts were stored"))
    for (name, freed) in names + [(writer.name, [])] {
      tab.store(:local, slot, json.encode(Writer { ..writer, name }))
      expect (name, counts_shown(tab)) == (name, freed + ["zoo 0 1"])
    }
  }
}

test "a backtick that's typed for an apostrophe doesn't cut a word, and any other isn't in one" {
  set_time_limit(120s)
  tab = open_with("I don`t know, I can`t sleep, Bo`s cat won`t", "don't wake Bo's `cat` tea``pot")
  expect lengths(tab) == ["9 words", "6 words"]
  expect counts_shown(tab)
    == ["bo`s 1 1", "cat 1 1", "know 1 0", "pot 0 1", "sleep 1 0", "tea 0 1", "wake 0 1"]

  tab.click("Skip little words, like “the” and “of”")
  tab.type("Rows per page", "25")
  expect counts_shown(tab).filter(row => row.starts_with("don")) == ["don`t 1 1"]
}
