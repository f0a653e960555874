// The canvas that the picture is shown on.
import browser
import ./arranger
import ./geometry { Point, picture_height, picture_width }
import ./keepsake
import ./paint { paint_scene }
import ./picture { Picture }
import ./player { Player }
import ./word_card

var player = Player(Picture { silhouette: keepsake.silhouette })

task follow_arranger {
  restart on arranger.picture

  picture = arranger.picture else return
  if Window.matches_media("(prefers-reduced-motion: reduce)") {
    @player = Player(picture)
  } else {
    @player.show(picture)
  }
}

task animate {
  run while @player.is_moving()

  var last_frame = await Window.next_frame()
  loop {
    now = await Window.next_frame()
    @player.advance((now - last_frame) / 1000.0)
    last_frame = now
  }
}

pub view Stage() {
  var canvas: HTMLCanvasElement? = none
  var pixels_wide = 1000
  live description = describe_picture()
  live is_moving = @player.is_moving()

  fn attach(element: HTMLCanvasElement) {
    @canvas = element
    ResizeObserver(_ => @pixels_wide = sharp_width(element)).observe(element)
  }

  task repaint {
    restart on @canvas, @pixels_wide, @player, word_card.singled_out

    var scene = @player.scene()
    if word_card.singled_out is some(word) { scene.single_out(word) }
    paint_scene(fresh_pen(@canvas else return, @pixels_wide), scene)
  }

  <div class="stage">
    <canvas
      role="img"
      aria-label={@description}
      aria-busy={@is_moving}
      on.mount={attach(element)}
      on.click={word_card.choose(word_under(event))}
      on.pointermove={if not event.touch { word_card.point_at(word_under(event)) }}
      on.pointerleave={word_card.point_at(none)}
    ></canvas>
  </div>
}

fn word_under(event: PointerEvent) -> Text? {
  @player.scene().word_at(Point { x: event.x, y: event.y } * (picture_width / event.width))
}

fn describe_picture() -> Text {
  sprites = arranger.picture?.sprites else []
  largest = sprites[..min(sprites.size, 5)].map(sprite => sprite.spelling)
  if largest.is_empty() { "An empty container" } else { "The largest words: {largest.join(", ")}" }
}

// A small screen gets more pixels than it shows, so that the small words stand being zoomed in on.
fn sharp_width(canvas: HTMLCanvasElement) -> Int {
  (F64(canvas.client_width) * window.device_pixel_ratio).to_int_clamped(1500, 3000)
}

// Wipes the canvas, and returns a pen that works in the picture's units.
fn fresh_pen(canvas: HTMLCanvasElement, pixels_wide: Int) -> CanvasRenderingContext2D {
  scale = F64(pixels_wide) / picture_width
  pixels_high = (picture_height * scale).round().to_int_clamped()
  if canvas.width != pixels_wide {
    canvas.width = pixels_wide
    canvas.height = pixels_high
  }

  pen = canvas.get_context("2d") else panic("the canvas has a 2D context")
  pen.set_transform(scale, 0, 0, scale, 0, 0)
  pen.clear_rect(0, 0, picture_width, picture_height)
  pen
}
