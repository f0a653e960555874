// Saves the picture as a PNG that's large enough to frame.
import browser
import icons { Icon }
import widgets/toasts
import ./arranger
import ./controls { owner_of }
import ./geometry { picture_height, picture_width }
import ./lettering { new_sheet, typeface }
import ./paint { color_of, night, paint_scene, paper }
import ./rates { Leaning }
import ./scene { Scene }
import ./sketchpad
import ./texts

// The first four are in the picture's units.
const margin = 60.0
const title_height = 110.0
const legend_spacing = 30.0
const widest_name = 400.0
const pixels_per_unit = 2.5

pub view SaveButton() {
  live is_ready = arranger.picture is some(picture) and not picture.sprites.is_empty()

  <button class="primary" disabled={not @is_ready or sketchpad.is_open} on.click={await save()}>
    <Icon name={icons.download}/>
    "Save the picture"
  </button>
}

// This paints the settled picture, even if the words on the screen are still being poured.
fn save() {
  await until not arranger.is_busy
  pen = paint_print(Scene.still(arranger.picture else return))
  if await pen.canvas.blob("image/png") is some(png) {
    Files.download(File([png], "words-poured.png", type: "image/png"))
  } else {
    toasts.show("This browser couldn't make the picture.", kind: :error)
  }
}

fn paint_print(scene: Scene) -> CanvasRenderingContext2D {
  (width, height) = (picture_width + 2.0 * margin, picture_height + title_height + 2.0 * margin)
  pen = new_sheet(in_pixels(width), in_pixels(height))
  pen.scale(pixels_per_unit, pixels_per_unit)
  pen.fill_style = paper
  pen.fill_rect(0, 0, width, height)
  pen.translate(margin, margin)
  paint_scene(pen, scene)
  pen.translate(picture_width / 2.0, picture_height)
  paint_title(pen)
  paint_legend(pen)
  pen
}

fn in_pixels(length: F64) -> Int { (length * pixels_per_unit).round().to_int_clamped() }

fn paint_title(pen: CanvasRenderingContext2D) {
  pen.font = "italic 44px {typeface}"
  pen.text_align = :center
  pen.fill_style = night
  pen.fill_text("{texts.name_of(:first)} & {texts.name_of(:second)}", 0, 62, picture_width)
}

fn paint_legend(pen: CanvasRenderingContext2D) {
  pen.font = "bold 17px {typeface}"
  pen.text_align = :left
  pen.stroke_style = night
  pen.line_width = 2
  widths =
    Leaning.all.map(leaning => 21.0 + min(pen.measure_text(owner_of(leaning)).width, widest_name))
  var left = -(widths.sum() + 2.0 * legend_spacing) / 2.0
  for i, leaning in Leaning.all {
    pen.fill_style = color_of(leaning)
    pen.begin_path()
    pen.round_rect(left, 91, 14, 14, 7)
    pen.fill()
    pen.stroke()
    pen.fill_style = night
    pen.fill_text(owner_of(leaning), left + 21.0, 104, widest_name)
    left += widths[i] + legend_spacing
  }
}
