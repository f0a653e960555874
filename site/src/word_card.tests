import test_tabs { BrowserTab, css }
import ./page_steps { description, featured, open_ann_and_bo, open_with, paste_text, settle }

with test_tabs

fn card(tab: BrowserTab) -> List<Text> {
  tab.texts(css(".word-card :is(h2, .verdict, b, .figures, p)"))
}

test "the card begins with the largest word, and shows any word from the table" {
  tab = open_ann_and_bo()
  expect card(tab) == [
    "bread", "Bo's word",
    "Ann", "1 time, or 50.0 per 1,000", "Bread",
    "Bo", "3 times, or 600.0 per 1,000", "Bread, bread, bread",
  ]

  tab.click("tide")
  expect card(tab) == [
    "tide", "Ann's word",
    "Ann", "1 time, or 50.0 per 1,000", "The tide and the moon and",
    "Bo", "0 times, or 0.0 per 1,000", "Never uses it.",
  ]
}

test "a quotation runs on over a line break, and stops at a blank line" {
  set_time_limit(120s)
  tab = open_with("", "")
  for (ending, blank) in [("\n", ""), ("\n", "  "), ("\r\n", ""), ("\r\n", "  ")] {
    anns = ["We walked down to the", "harbour", "before breakfast."].join(ending)
    bos = ["Dear Ann", "The harbour froze", "Write soon"].join("{ending}{blank}{ending}")
    for (side, text) in [("first", anns), ("second", bos)] {
      name = "{side}-{ending.size}-{blank.size}.txt"
      tab.type(css("#text-{side}"), "")
      tab.add_file(name, "text/plain", text.bytes)
      tab.drop_files(css(".writer.{side}"), [name])
    }

    tab.click("harbour")
    expect tab.texts(css(".word-card q"))
      == ["We walked down to the harbour before breakfast", "The harbour froze"]
  }
}

test "the bars compare rates, and not counts" {
  tab = open_ann_and_bo()
  tab.click("home")
  settle()
  expect tab.is_visible("Shared")
  bars = tab.bounding_boxes(css(".bar div"))
  expect bars[0].width == bars[1].width
}

// Moves the pointer over the cat until the card has the word, and leaves it there.
fn find_in_picture(tab: BrowserTab, word: Str) {
  box = tab.bounding_box(css("canvas"))
  for row in 6..18 {
    for column in 1..10 {
      tab.point_at(css("canvas"), box.width * F64(column) / 10.0, box.height * F64(row) / 20.0)
      if featured(tab) == word { return }
    }
  }

  panic("{word} isn't in the picture")
}

test "pointing at a word shows it for the moment, and clicking keeps it" {
  tab = open_with("sea sea gull", "sea gull")
  find_in_picture(tab, "gull")
  tab.hover(css("h1"))
  expect featured(tab) == "sea"

  find_in_picture(tab, "gull")
  tab.pointer_down()
  tab.pointer_up()
  tab.hover(css("h1"))
  expect featured(tab) == "gull"
}

test "a click outside the container lets go of the word" {
  set_time_limit(120s)
  tab = open_ann_and_bo()
  tab.click("gull")
  tab.point_at(css("canvas"), 5.0, 5.0)
  tab.click(css("canvas"))
  expect featured(tab) == "bread"
}

test "a word that's picked with the keyboard is shown, wherever the mouse rests" {
  set_time_limit(120s)
  tab = open_with("sea sea gull tide", "sea gull")

  // The table is in sight too, so picking from it doesn't scroll the picture from under the mouse.
  tab.resize(1280, 2000)
  find_in_picture(tab, "gull")
  tab.press_in("tide", "enter")
  expect featured(tab) == "tide"
}

test "the keyboard can let go of a word" {
  set_time_limit(120s)
  tab = open_ann_and_bo()
  tab.press_in("gull", "enter")
  tab.press("tab")
  expect featured(tab) == "gull" and tab.is_focused("Let go")
  tab.press("enter")
  expect featured(tab) == "bread" and not tab.is_visible("Let go")
}

// Only the first two use the mouse.
type Move = point | point_away | pick | let_go | visit_pad

test "after any two moves of the mouse and the keyboard, the card has the word that was meant" {
  set_time_limit(180s)
  tab = open_with("sea sea gull tide", "sea gull")
  tab.resize(1280, 2000)
  var kept = "sea"
  for move in Move.all.flat_map(first => Move.all.flat_map(second => [first, second])) {
    match move {
      :point => {
        tab.hover(css("h1"))
        find_in_picture(tab, "gull")
      }
      :point_away => tab.hover(css("h1"))
      :pick => {
        tab.press_in("tide", "enter")
        kept = "tide"
      }
      :let_go => {
        tab.press_in("tide", "enter")
        tab.press_in("Let go", "enter")
        kept = "sea"
      }
      :visit_pad => {
        tab.press_in("Draw", "enter")
        tab.press_in("Not now", "enter")
      }
    }

    expect (move, featured(tab)) == (move, if move == :point { "gull" } else { kept })
  }
}

test "a word can be set aside and put back, which changes no other word's rate" {
  set_time_limit(120s)
  tab = open_ann_and_bo()
  tab.click("Set aside")
  settle()
  expect description(tab) == "The largest words: home, sea, Oven, gull, moon"
  expect card(tab)[3] == "4 times, or 200.0 per 1,000"
  tab.click("Put back bread")
  settle()
  expect description(tab).starts_with("The largest words: bread, home")
}

test "the card moves on when its word is edited away" {
  set_time_limit(120s)
  tab = open_ann_and_bo()
  tab.click("gull")
  paste_text(tab, "First writer's text", "bread")
  expect featured(tab) == "bread"
}

test "a word that's set aside keeps its spelling" {
  set_time_limit(120s)
  tab = open_with("Straße", "")
  tab.click("Set aside")
  expect tab.texts(css(".set-aside s")) == ["Straße"]
  tab.click("Put back Straße")
  expect featured(tab) == "Straße"
}

test "wherever the page names a word, it's spelled as it was written" {
  set_time_limit(120s)
  written: List<Text> = ["Biscuit", "NASA", "οδός", "İzmir", "ﬁg", "o’clock", "cafe\u{301}"]
  tab = open_with(written.join(" "), "")
  for _ in written {
    tab.click("Set aside")
    named = tab.texts(css(".word-card h2, tbody button.link, .set-aside s"))
    expect Set.of(named).size == written.size and named.all(word => written.has(word))
  }
}
