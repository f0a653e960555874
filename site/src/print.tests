import test_tabs { BrowserTab, wait }
import ./page_steps { anns_text, bos_text, open_ann_and_bo, open_page, open_with, settle }
import ./png_reader { Bitmap, read_png }

with test_tabs

fn saved_png(tab: BrowserTab) -> List<u8> {
  before = tab.downloads().size
  tab.click("Save the picture")

  // The browser encodes the file in real time, which the test's clock skips over. So this keeps
  // asking, and the test's own time limit ends it if no file comes.
  while tab.downloads().size == before { wait(50ms) }
  tab.downloads()[before].body
}

type Paint = word(Leaning) | outline | background

table paint_of(color: Int) -> Paint? {
  0x7fd4e0 => :word(:first)
  0xfbeccb => :word(:shared)
  0xff9478 => :word(:second)
  0xc29a52 => :outline
  0xf7f0e3 => :background
  else     => none
}

// The rows above the title.
const picture_rows = 2050

// This reads the ink that the browser really painted. A word that ran into the outline, or into a
// word of another color, would leave their two paints no more than a blended pixel apart.
fn expect_no_paints_touch(bitmap: Bitmap) {
  var ink = 0
  for y in 2..picture_rows {
    for x in 2..bitmap.width - 2 {
      some(:word(leaning)) = paint_of(bitmap.color_at(x, y)) else continue
      ink += 1
      for (across, down) in [(-2, 0), (2, 0), (0, -2), (0, 2)] {
        nearby = paint_of(bitmap.color_at(x + across, y + down))
        if nearby is some(paint) and paint != :word(leaning) { panic("paints touch at {x}, {y}") }
      }
    }
  }

  expect ink > 300_000
}

test "in the saved picture, no word touches the outline or a word of another color" {
  set_time_limit(180s)
  tab = open_page()
  for (container, emphasis) in [("Cat", "50"), ("Teapot", "0"), ("Whale", "100")] {
    tab.click(container)
    tab.type("Emphasis", emphasis)
    bitmap = read_png(saved_png(tab))
    expect bitmap.width == 2800 and bitmap.height == 2475
    expect_no_paints_touch(bitmap)
  }
}

// The two words have the same letters, so their ink goes by the square of their sizes. The rates
// are 1 and 1/4, which makes the second 0.31 of the size of the first, though it has more uses.
test "each word is painted in its writer's color, on their side, at the size for its rate" {
  set_time_limit(120s)
  bitmap = read_png(saved_png(open_with("listen", "silent the the the ".repeat(2))))
  var columns = Map<Leaning, List<Int>>()
  for y in 0..picture_rows {
    for x in 0..bitmap.width {
      if paint_of(bitmap.color_at(x, y)) is some(:word(leaning)) {
        columns.get_or_insert(leaning, []).push(x)
      }
    }
  }

  expect columns.size == 2
  (first, second) = (columns[:first], columns[:second])
  expect first.sum() / first.size < second.sum() / second.size
  expect 0.28 < (F64(second.size) / F64(first.size)).sqrt() < 0.33
}

test "a text that's pasted five times over gives the very same picture" {
  set_time_limit(120s)
  once = saved_png(open_ann_and_bo())
  expect saved_png(open_with("{anns_text} ".repeat(5), bos_text)) == once
}

test "a picture that's saved before or during a pour, or with a word picked, is the plain settled one" {
  set_time_limit(120s)
  tab = open_ann_and_bo()
  tab.click("Heart")
  at_once = saved_png(tab)
  tab.click("gull")
  during = saved_png(tab)
  tab.reload()
  settle()
  expect saved_png(tab) == during and during == at_once
}

test "there's nothing to save until there are words" {
  expect open_with("", "").is_disabled("Save the picture")
}
