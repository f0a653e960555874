// A canvas that shows a scene, and stays sharp at any size.
import browser
import ./geometry { Point, picture_height, picture_width }
import ./paint { paint_scene }
import ./scene { Scene }

pub view Surface(scene: Scene, ...canvas) {
  var mounted: HTMLCanvasElement? = none
  var pixels_wide = 1500

  // A browser gives a canvas back blank after its graphics process has restarted.
  var times_restored = 0

  fn attach(element: HTMLCanvasElement) {
    @mounted = element
    ResizeObserver(_ => @pixels_wide = sharp_width(element)).observe(element)
    element.on_contextrestored(_ => @times_restored += 1)
  }

  task repaint {
    restart on @mounted, @pixels_wide, @times_restored, scene

    paint_scene(fresh_pen(@mounted else return, @pixels_wide), scene)
  }

  <canvas role="img" on.mount={attach(element)} ...></canvas>
}

// Where an event on a Surface happened, in the picture's units.
pub fn point_of(event: PointerEvent) -> Point {
  Point { x: event.x, y: event.y } * (picture_width / event.width)
}

// A small screen gets more pixels than it shows, so that the small words stand being zoomed in on.
fn sharp_width(canvas: HTMLCanvasElement) -> Int {
  (F64(canvas.client_width) * window.device_pixel_ratio).to_int_clamped(1500, 3000)
}

// Wipes the canvas, and returns a pen that works in the picture's units.
fn fresh_pen(canvas: HTMLCanvasElement, pixels_wide: Int) -> CanvasRenderingContext2D {
  scale = F64(pixels_wide) / picture_width
  pixels_high = (picture_height * scale).round().to_int_clamped()
  if canvas.width != pixels_wide {
    canvas.width = pixels_wide
    canvas.height = pixels_high
  }

  pen = canvas.get_context("2d") else panic("the canvas has a 2D context")
  pen.set_transform(scale, 0, 0, scale, 0, 0)
  pen.clear_rect(0, 0, picture_width, picture_height)
  pen
}
