import test_tabs { BrowserTab, css }
import ./page_steps {
  Corners, anns_text, bos_text, open_ann_and_bo, open_page, open_with, pour_into_drawing, saved_png,
  settle, unplaced_words,
}
import ./png_reader { Bitmap, read_png }
import ./spelling { is_very_long }

with test_tabs

type Paint = word(Leaning) | outline | background

table paint_of(color: Int) -> Paint? {
  0x7fd4e0 => :word(:first)
  0xfbeccb => :word(:shared)
  0xff9478 => :word(:second)
  0xc29a52 => :outline
  0xf7f0e3 => :background
  else     => none
}

// The rows above the title.
const picture_rows = 2050

// This reads the ink that the browser really painted. A word that ran into the outline, or into a
// word of another color, would leave their two paints no more than a blended pixel apart.
fn expect_no_paints_touch(bitmap: Bitmap, least_ink: Int = 300_000) {
  var ink = 0
  for y in 2..picture_rows {
    for x in 2..bitmap.width - 2 {
      some(:word(leaning)) = paint_of(bitmap.color_at(x, y)) else continue
      ink += 1
      for (across, down) in [(-2, 0), (2, 0), (0, -2), (0, 2)] {
        nearby = paint_of(bitmap.color_at(x + across, y + down))
        if nearby is some(paint) and paint != :word(leaning) { panic("paints touch at {x}, {y}") }
      }
    }
  }

  expect ink > least_ink
}

test "in the saved picture, no word touches the outline or a word of another color" {
  set_time_limit(180s)
  tab = open_page()
  for (container, emphasis) in [("Cat", "50"), ("Teapot", "0"), ("Heart", "25"), ("Whale", "100")] {
    tab.click(container)
    tab.type("Emphasis", emphasis)
    bitmap = read_png(saved_png(tab))
    expect bitmap.width == 2800 and bitmap.height == 2475
    expect_no_paints_touch(bitmap)
  }
}

// Words whose ink is hard to measure. The last four are too long or too tall to be traced.
const awkward_words: List<Text> = [
  "supercalifragilisticexpialidocious",
  "Donaudampfschifffahrtsgesellschaft",
  "WHEREABOUTS",
  "ǺǗỄǬ",
  "nghiệng",
  "достопримечательность",
  "ευγνωμοσύνη",
  "مستشفيات",
  "שָׁלוֹם",
  "შეყვარებული",
  "猫",
  "Llanfairpwllgwyngyllgogerychwyrndrobwllllantysiliogogogoch",
  "AW{"W".repeat(28)}",
  "o{"\u{302}".repeat(12)}".repeat(8),
  "o{"\u{323}".repeat(12)}".repeat(8),
]

// The second writer has more small words than will fit, so they press in on every side.
test "long words, tall accents and other scripts keep clear of their neighbors" {
  set_time_limit(120s)
  fillers = List.filled_by(785, i => "{"HEM".repeat(1 + i % 2)}{i}")

  // Nothing makes way for a very long word, so those are used less, to be small enough to go in.
  uses = awkward_words.map(word => "{word} ".repeat(if is_very_long(word) { 1 } else { 6 }))
  tab = open_with(uses.join(""), fillers.join(" "))
  expect_no_paints_touch(read_png(saved_png(tab)), least_ink: 200_000)
  unplaced = unplaced_words(tab)
  expect not unplaced.is_empty() and awkward_words.all(word => not unplaced.has(word))
}

test "in a drawn container, no word touches an outline or a loose line" {
  set_time_limit(120s)
  bow_tie: Corners = [(4, 4), (996, 756), (996, 4), (4, 756)]
  knot: Corners = [(500, 150), (700, 380), (500, 610), (300, 380)]
  whisker: Corners = [(40, 300), (960, 460)]
  tab = open_page()
  pour_into_drawing(tab, [bow_tie, knot, whisker])
  expect_no_paints_touch(read_png(saved_png(tab)))
}

// The paints down the middle of the saved picture, with each unbroken run of one given once.
fn paints_down_middle(bitmap: Bitmap) -> List<Paint?> {
  var paints = List<Paint?>()
  for y in 0..picture_rows {
    paint = paint_of(bitmap.color_at(bitmap.width / 2, y))
    if paints.is_empty() or paints[paints.size - 1] != paint { paints.push(paint) }
  }

  paints
}

test "words lie across the middle of a heart that was saved as two halves, but not across a line in it" {
  set_time_limit(120s)
  left: Corners = [(500, 200), (380, 50), (200, 50), (90, 200), (150, 400), (500, 720)]
  right = left.map(((x, y)) => (1000 - x, y))
  line: Corners = [(450, 420), (550, 420)]
  tab = open_page()
  pour_into_drawing(tab, [left, right, line])
  bitmap = read_png(saved_png(tab))
  expect_no_paints_touch(bitmap)

  // The middle meets a line at the dip, the short stroke and the point.
  paints = paints_down_middle(bitmap)
  expect paints.count(paint => paint is some(:outline)) == 3
  expect paints.any(paint => paint is some(:word(_)))
}

// Counts the separate patches of the first writer's blue, down to where it's a third as strong.
fn count_patches(bitmap: Bitmap) -> Int {
  var is_blue = List.filled_by(picture_rows * bitmap.width, at => {
    color = bitmap.color_at(at % bitmap.width, at / bitmap.width)
    (color & 0xff) - (color >> 16) >= 48
  })

  var patches = 0
  for start in 0..is_blue.size {
    if not is_blue[start] { continue }
    patches += 1
    var edge: List<Int> = [start]
    while edge.pop() is some(at) {
      if not replace(edit is_blue[at], false) { continue }
      edge.extend([at - 1, at + 1, at - bitmap.width, at + bitmap.width])
    }
  }

  patches
}

// Each of these digits is one patch of ink. So a word that's missed, or that runs into another of
// its own color, leaves too few patches, and one that's painted in two places leaves too many.
test "each word that isn't listed is painted once, and touches no other of its color" {
  set_time_limit(120s)
  digits: List<Text> = ["0", "3", "6", "8", "9"]
  var words = List<Text>(), longest: List<Text> = [""]
  for _ in 0..4 {
    longest = longest.flat_map(word => digits.map(digit => "{word}{digit}"))
    words += longest
  }

  text = List.filled_by(words.size, i => "{words[i]} ".repeat(1 + 60 / (i + 1))).join("")
  tab = open_with(text, "")
  tab.click(css("#left-out button"))
  unplaced = Set.of(unplaced_words(tab))
  painted = words.filter(word => not unplaced.has(word))
  expect painted.size > 200
  expect count_patches(read_png(saved_png(tab))) == painted.sum(word => word.size)
}

// The two words have the same letters, so their ink goes by the square of their sizes. The rates
// are 1 and 1/4, which makes the second 0.31 of the size of the first, though it has more uses.
test "each word is painted in its writer's color, on their side, at the size for its rate" {
  set_time_limit(120s)
  bitmap = read_png(saved_png(open_with("listen", "silent the the the ".repeat(2))))
  var columns = Map<Leaning, List<Int>>()
  for y in 0..picture_rows {
    for x in 0..bitmap.width {
      if paint_of(bitmap.color_at(x, y)) is some(:word(leaning)) {
        columns.get_or_insert(leaning, []).push(x)
      }
    }
  }

  expect columns.size == 2
  (first, second) = (columns[:first], columns[:second])
  expect first.sum() / first.size < second.sum() / second.size
  expect 0.28 < (F64(second.size) / F64(first.size)).sqrt() < 0.33
}

test "a text that's pasted five times over gives the very same picture" {
  set_time_limit(120s)
  once = saved_png(open_ann_and_bo())
  expect saved_png(open_with("{anns_text} ".repeat(5), bos_text)) == once
}

test "a picture that's saved before or during a pour, or with a word picked, is the plain settled one" {
  set_time_limit(120s)
  tab = open_ann_and_bo()
  tab.click("Heart")
  at_once = saved_png(tab)
  tab.click("gull")
  during = saved_png(tab)
  tab.reload()
  settle()
  expect saved_png(tab) == during and during == at_once
}

test "the longest names stay within the saved picture's margins" {
  set_time_limit(120s)
  tab = open_ann_and_bo()
  for (first, second) in [("W".repeat(40), "M".repeat(40)), ("Ann", "‱".repeat(40))] {
    tab.type("First writer's name", first)
    tab.type("Second writer's name", second)
    bitmap = read_png(saved_png(tab))
    for y in picture_rows..bitmap.height {
      for x in 0..140 {
        expect paint_of(bitmap.color_at(x, y)) == :background
        expect paint_of(bitmap.color_at(bitmap.width - 1 - x, y)) == :background
      }
    }
  }
}

test "there's nothing to save until there are words" {
  expect open_with("", "").is_disabled("Save the picture")
}
