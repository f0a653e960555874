// Made-up words, ink and containers, for the tests that need no page.
import ./geometry { Bounds, Point }
import ./ink { Ink }
import ./ranking { Ranked, rank }
import ./silhouette { Silhouette }
import ./spelling { mentions }
import ./vocabulary { tally }

// The words of one text, with none skipped and the slider in the middle.
pub fn ranked_from(text: Str) -> List<Ranked> { rank(tally(mentions(text), []), 50, Set<Text>()) }

// Some letters of one height. In a font of 100, each is 50 wide.
pub data Letters { count: Int, top: F64 = 0.0, bottom: F64 = 70.0 }

// A word that has a box for each stretch of letters, from left to right.
pub fn ink_of(stretches: [Letters]) -> Ink {
  var boxes = List<Bounds>(), left = 0.0
  for letters in stretches {
    right = left + 50.0 * F64(letters.count)
    boxes.push(Bounds { left, top: letters.top, right, bottom: letters.bottom })
    left = right
  }

  Ink.from_boxes(boxes, Point { y: 70.0 }, 100.0)
}

// The margin is its distance from the top and the left of the picture.
pub fn box_of(width: Int, height: Int, margin: Int = 0) -> Silhouette {
  (right, bottom) = (margin + width, margin + height)
  Silhouette.from_paths([
    "M {margin} {margin} L {right} {margin} L {right} {bottom} L {margin} {bottom} Z",
  ])
}
