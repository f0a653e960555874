// Writes words with the browser's font, and measures the ink that they leave.
import browser
import ./geometry { Bounds, Point }
import ./ink { Ink, Raster }

// Words are always set at this size and then scaled, so they keep the shape that was measured.
pub const font_size = 48.0
pub const typeface = `"Iowan Old Style", "Palatino Linotype", Palatino, Georgia, serif`

const sheet_width = 1200
const sheet_height = 120
const sheet_start = Point { x: 24.0, y: 78.0 }

pub fn take_up_font(pen: CanvasRenderingContext2D) {
  // A canvas on the page would take a reader's own spacing. This is in ems because Chromium can
  // ignore "0px", which it thinks the pen already has.
  pen.letter_spacing = "0em"
  pen.font = "bold {font_size}px {typeface}"
  pen.text_align = :left
  pen.text_baseline = :alphabetic
  pen.direction = :ltr
  pen.text_rendering = :geometric_precision
}

// A pen on a canvas that isn't on the page.
pub fn new_sheet(width: Int, height: Int) -> CanvasRenderingContext2D {
  canvas = document.create_element("canvas")
  canvas.width = width
  canvas.height = height
  canvas.get_context("2d", will_read_frequently: true) else panic("a new canvas has a 2D context")
}

// Remembers the ink of each spelling that it has measured.
pub type Ruler { inks: Map<Text, Ink> = Map() }

pub fn Ruler.new() -> Ruler { Ruler {} }

// The sheet is new each time. One that was kept would take no ink while the browser's graphics
// process restarted, and would then have forgotten its font.
pub fn Ruler.inks_of(edit self, spellings: [Text]) -> List<Ink> {
  pen = new_sheet(sheet_width, sheet_height)
  take_up_font(pen)
  for spelling in spellings {
    if not @inks.has(spelling) { @inks[spelling] = measure(pen, spelling) }
  }

  spellings.map(spelling => @inks[spelling])
}

// Reading the pixels works for any script, with its kerning and ligatures. A word that's too large
// for the sheet, or a browser that hides its pixels, gets one box around the whole word.
fn measure(pen: CanvasRenderingContext2D, spelling: Str) -> Ink {
  metrics = pen.measure_text(spelling)
  whole = Bounds {
    left: sheet_start.x - metrics.actual_bounding_box_left,
    top: sheet_start.y - metrics.actual_bounding_box_ascent,
    right: sheet_start.x + metrics.actual_bounding_box_right,
    bottom: sheet_start.y + metrics.actual_bounding_box_descent,
  }

  boxes = if is_on_sheet(whole) { traced_boxes(pen, spelling, whole.right) } else { [] }
  Ink.from_boxes(if boxes.is_empty() { [whole] } else { boxes }, sheet_start, font_size)
}

fn is_on_sheet(box: Bounds) -> Bool {
  box.left > 0.0
    and box.top > 0.0
    and box.right < F64(sheet_width)
    and box.bottom < F64(sheet_height)
}

fn traced_boxes(pen: CanvasRenderingContext2D, spelling: Str, right: F64) -> List<Bounds> {
  width = (right + 4.0).to_int_clamped(1, sheet_width)
  pen.clear_rect(0, 0, sheet_width, sheet_height)
  pen.fill_text(spelling, sheet_start.x, sheet_start.y)
  pixels = pen.get_image_data(0, 0, width, sheet_height).data.list()
  Raster { pixels, width, height: sheet_height }.inked_boxes()
}
