import test_tabs { BrowserTab, css, open_blank_tab }
import ./page_steps { caption, open_ann_and_bo, open_page, open_with, settle, store_drawing }

with test_tabs

const square: List<(F64, F64)> = [(30.0, 30.0), (330.0, 30.0), (330.0, 330.0), (30.0, 330.0)]

fn press_along(tab: BrowserTab, corners: [(F64, F64)]) {
  for i, (x, y) in corners {
    tab.point_at(css("canvas"), x, y)
    if i == 0 { tab.pointer_down() }
  }
}

fn draw(tab: BrowserTab, corners: [(F64, F64)]) {
  press_along(tab, corners)
  tab.pointer_up()
}

fn has_strokes(tab: BrowserTab, strokes: Str) -> Bool {
  tab.name_of(css("canvas")) == "Drawing pad, with {strokes}"
}

// The first point is above the cat's ear, and the second is in its back.
fn shows_square(tab: BrowserTab) -> Bool {
  tab.color_at(css("canvas"), 50.0, 50.0).a == 255
    and tab.color_at(css("canvas"), 550.0, 250.0).a == 0
}

test "the words pour into a drawn container, which is still there after a reload" {
  set_time_limit(120s)
  tab = open_ann_and_bo()
  expect not tab.is_visible("Yours") and not shows_square(tab)
  tab.click("Draw")
  draw(tab, square)
  tab.click("Pour the words in")
  settle()
  expect shows_square(tab) and caption(tab) == "All 7 words fit."
  tab.reload()
  settle()
  expect shows_square(tab) and tab.attribute("Yours", "aria-pressed") == "true"
}

// The corners are in the picture's units.
fn draw_in_picture(tab: BrowserTab, corners: [(Int, Int)]) {
  scale = tab.bounding_box(css("canvas")).width / 1000.0
  draw(tab, corners.map(((x, y)) => (F64(x) * scale, F64(y) * scale)))
}

// The first point is in the roof, and the second is beside it.
fn shows_house(tab: BrowserTab) -> Bool {
  scale = tab.bounding_box(css("canvas")).width / 1000.0
  tab.color_at(css("canvas"), 500.0 * scale, 80.0 * scale).a == 255
    and tab.color_at(css("canvas"), 750.0 * scale, 200.0 * scale).a == 0
}

test "a house of five straight strokes holds words, but not while it has a gap" {
  set_time_limit(120s)
  tab = open_ann_and_bo()
  tab.click("Draw")
  draw_in_picture(tab, [(210, 700), (790, 700)])
  draw_in_picture(tab, [(200, 300), (495, 50)])
  draw_in_picture(tab, [(800, 310), (800, 700)])
  draw_in_picture(tab, [(200, 310), (200, 700)])
  draw_in_picture(tab, [(505, 50), (724, 245)])
  expect tab.is_disabled("Pour the words in")
  tab.click("Undo stroke")
  draw_in_picture(tab, [(505, 50), (800, 300)])
  expect not tab.is_disabled("Pour the words in")
  tab.click("Pour the words in")
  settle()
  expect shows_house(tab) and caption(tab) == "All 7 words fit."

  tab.click("Draw")
  tab.click("Undo stroke")
  expect has_strokes(tab, "4 strokes") and tab.is_disabled("Pour the words in")
  tab.reload()
  settle()
  expect shows_house(tab) and caption(tab) == "All 7 words fit."
}

test "the pad and the full shelf fit a small phone" {
  tab = open_ann_and_bo()
  tab.click("Draw")
  draw(tab, square)
  tab.click("Pour the words in")
  tab.click("Draw")
  tab.resize(320, 640)
  expect not tab.overflows_horizontally(css("html")) and tab.bounding_box("Cat").x >= 0.0
}

test "a click or a line can't be poured into, and the page says why" {
  tab = open_ann_and_bo()
  tab.click("Draw")
  draw(tab, [(50.0, 50.0)])
  expect has_strokes(tab, "0 strokes")
  draw(tab, [(50.0, 50.0), (400.0, 60.0)])
  expect tab.is_disabled("Pour the words in")
  expect tab.is_visible("That can't hold words yet. Draw a larger loop.")
}

test "a stroke may stray off the pad, and strokes and wipes can be undone" {
  tab = open_ann_and_bo()
  tab.click("Draw")
  draw(tab, square)
  draw(tab, [(400.0, 50.0), (900.0, -40.0), (900.0, 300.0), (400.0, 300.0)])
  tab.click("Wipe")
  expect has_strokes(tab, "0 strokes")
  tab.click("Undo stroke")
  expect has_strokes(tab, "2 strokes")
  tab.click("Undo stroke")
  expect shows_square(tab)
}

test "leaving the pad keeps the draft, and doesn't change the container" {
  tab = open_ann_and_bo()
  tab.click("Draw")
  draw(tab, square)
  tab.click("Not now")
  settle()
  expect not shows_square(tab) and tab.color_at(css("canvas"), 550.0, 250.0).a == 255
  tab.click("Draw")
  tab.click("Heart")
  tab.click("Draw")
  expect has_strokes(tab, "1 stroke")
}

test "a drawing that hasn't been poured in yet is still there after a reload" {
  tab = open_ann_and_bo()
  tab.click("Draw")
  draw(tab, square)
  tab.reload()
  tab.click("Draw")
  expect has_strokes(tab, "1 stroke") and not tab.is_visible("Yours")
}

test "a tab that was already open doesn't draw over another's container from a blank pad" {
  set_time_limit(120s)
  tab = open_ann_and_bo()
  other = open_page()
  tab.click("Draw")
  draw(tab, square)
  tab.click("Pour the words in")
  other.click("Draw")
  expect has_strokes(other, "1 stroke")
}

test "Undo doesn't erase a stroke that another tab has added" {
  set_time_limit(120s)
  (tab, other) = (open_with("", ""), open_page())
  for each_tab in [tab, other] {
    each_tab.click("Draw")
    draw(each_tab, square)
  }

  expect has_strokes(tab, "2 strokes") and tab.is_disabled("Undo stroke")
}

test "a blank pad opens on the saved container, unless it has just been wiped" {
  set_time_limit(120s)
  tab = open_with("", "")
  store_drawing(tab, [[(9, 9), (99, 9)]])
  tab.click("Draw")
  expect has_strokes(tab, "1 stroke")
  tab.click("Wipe")
  tab.click("Not now")
  tab.click("Draw")
  expect has_strokes(tab, "0 strokes")
}

type Interruption = not_now | other_container | pour | reload | other_tab

test "whatever two things come between strokes, the pad has every stroke that was drawn" {
  set_time_limit(300s)
  tabs = [open_with("", ""), open_page()]
  var current = 0, drawn = 0
  for first in Interruption.all {
    for second in Interruption.all {
      tabs[current].click("Draw")
      draw(tabs[current], square)
      drawn += 1
      for interruption in [first, second] {
        match interruption {
          :not_now => tabs[current].click("Not now")
          :other_container => tabs[current].click("Heart")
          :pour => tabs[current].click("Pour the words in")
          :reload => tabs[current].reload()
          :other_tab => current = 1 - current
        }

        tabs[current].click("Draw")
        expect has_strokes(tabs[current], drawn.with_noun("stroke", "strokes"))
      }
    }
  }
}

fn press_keys(tab: BrowserTab, presses: [(Str, Int)]) {
  for (name, times) in presses {
    for _ in 0..times { tab.press(name) }
  }
}

test "a container can be drawn and poured into with the keyboard alone" {
  set_time_limit(120s)
  tab = open_with("sea", "gull")
  tab.press_in("Draw", "enter")
  press_keys(tab, [("tab", 1), ("space", 1), ("left", 30), ("space", 1), ("up", 25), ("space", 1)])
  press_keys(tab, [("right", 24), ("enter", 1)])
  expect has_strokes(tab, "1 stroke")

  // Tabbing away ends a stroke too.
  press_keys(tab, [("space", 1), ("right", 5), ("space", 1), ("tab", 1)])
  expect has_strokes(tab, "2 strokes")
  tab.press_in("Pour the words in", "enter")
  settle()
  expect shows_square(tab) and caption(tab) == "All 2 words fit."
}

test "the keyboard's pen can draw an outline one side at a time" {
  set_time_limit(120s)
  tab = open_with("sea", "gull")
  tab.press_in("Draw", "enter")
  tab.press("tab")
  for side in [("left", 30), ("up", 25), ("right", 30), ("down", 23)] {
    press_keys(tab, [("space", 1), side, ("enter", 1)])
  }

  expect has_strokes(tab, "4 strokes") and not tab.is_disabled("Pour the words in")
  tab.press_in("Pour the words in", "enter")
  settle()
  expect shows_square(tab) and caption(tab) == "All 2 words fit."
}

test "an interrupted touch leaves no stroke, and a second finger doesn't join in" {
  tab = open_blank_tab()
  tab.add_touch_screen()
  tab.store(:local, "first-writer", "\{}")
  tab.visit("/")
  tab.resize(1280, 900)
  tab.tap("Draw")
  tab.finger_down(css("canvas"), 30.0, 30.0)
  tab.finger_move(css("canvas"), 300.0, 300.0)
  tab.cancel_touch()
  expect has_strokes(tab, "0 strokes")

  tab.finger_down(css("canvas"), 30.0, 30.0)
  tab.finger_down(css("canvas"), 600.0, 250.0, finger: 2)
  tab.finger_move(css("canvas"), 600.0, 300.0, finger: 2)
  tab.finger_up(finger: 2)
  for (x, y) in square[1..] { tab.finger_move(css("canvas"), x, y) }
  tab.finger_up()
  expect has_strokes(tab, "1 stroke") and shows_square(tab)
}

test "if the saved drawing can't be read, the words go back in the cat" {
  tab = open_ann_and_bo()
  tab.store(:local, "choices", `{"container": "drawn"}`)
  tab.store(:local, "drawing", `{"strokes": [[{"x": -5, "y": 1e99}]]}`)
  tab.reload()
  expect tab.attribute("Cat", "aria-pressed") == "true"
}
