// Paints containers and words on a canvas, in the picture's units.
import browser
import ./geometry { Point, picture_center }
import ./lettering { font_size, take_up_font }
import ./picture { Sprite }
import ./rates { Leaning }
import ./scene { Scene, Stream, Vessel }
import ./silhouette { line_width }

// style.css has the same colors, for the legend and the writers' names.
pub const paper = "#f7f0e3"
pub const night = "#221d3a"
const gilt = "#c29a52"

pub table color_of(leaning: Leaning) -> Str {
  :first  => "#7fd4e0"
  :shared => "#fbeccb"
  :second => "#ff9478"
}

spec fn was_painted(sprite: Sprite) -> Bool {
  any paint_sprite(_, painted) returned _ { identical(painted, sprite) }
}

pub fn paint_scene(pen: CanvasRenderingContext2D, scene: Scene) {
  // Every word is painted, and there's no call to spare for painting one twice.
  claim every sprite in scene.sprites { was_painted(sprite) }
  claim paint_sprite.calls.size == scene.sprites.size

  pen.line_cap = :round
  pen.line_join = :round
  for vessel in scene.vessels { paint_vessel(pen, vessel) }
  if scene.stream is some(stream) { paint_stream(pen, stream) }
  take_up_font(pen)
  for at, sprite in reverse scene.sprites {
    invariant every done in scene.sprites[at..] { done.is_marked or was_painted(done) }
    invariant paint_sprite.calls.size == scene.sprites[at..].count(done => not done.is_marked)

    if not sprite.is_marked { paint_sprite(pen, sprite) }
  }

  for at, sprite in reverse scene.sprites {
    invariant every done in scene.sprites[at..] { was_painted(done) }
    invariant every done in scene.sprites { done.is_marked or was_painted(done) }
    invariant paint_sprite.calls.size
      == scene.sprites.size - scene.sprites[..at].count(left => left.is_marked)

    if sprite.is_marked { paint_sprite(pen, sprite) }
  }
}

fn paint_vessel(pen: CanvasRenderingContext2D, vessel: Vessel) {
  frame = vessel.frame
  pen.save()
  move_pen(pen, frame.center, frame.angle, frame.scale)
  pen.translate(-picture_center.x, -picture_center.y)
  pen.fill_style = night
  pen.stroke_style = gilt
  pen.line_width = line_width
  for stroke in vessel.silhouette.strokes {
    trace_path(pen, stroke.points)
    if stroke.is_closed {
      pen.close_path()
      pen.fill()
    }

    pen.stroke()
  }

  pen.restore()
}

fn paint_stream(pen: CanvasRenderingContext2D, stream: Stream) {
  pen.stroke_style = night
  pen.line_width = stream.width
  trace_path(pen, stream.points)
  pen.stroke()
}

fn paint_sprite(pen: CanvasRenderingContext2D, sprite: Sprite) {
  pose = sprite.pose
  pen.save()
  move_pen(pen, pose.position, pose.angle, pose.size / font_size)
  if sprite.lift > 0.0 { paint_drop(pen, sprite) }
  pen.global_alpha = pose.opacity
  pen.fill_style = color_of(sprite.leaning)
  pen.fill_text(sprite.spelling, sprite.ink.start.x * font_size, sprite.ink.start.y * font_size)
  pen.restore()
}

// The words are pale, so outside a container each one travels in a drop of the dark ink.
fn paint_drop(pen: CanvasRenderingContext2D, sprite: Sprite) {
  bounds = sprite.ink.bounds
  (width, height) = ((bounds.width() + 0.6) * font_size, (bounds.height() + 0.36) * font_size)
  pen.global_alpha = min(sprite.lift * 2.0, 1.0) * sprite.pose.opacity
  pen.fill_style = night
  pen.begin_path()
  pen.round_rect(-width / 2.0, -height / 2.0, width, height, height / 2.0)
  pen.fill()
  if sprite.is_marked {
    pen.stroke_style = gilt
    pen.line_width = 2.5 * font_size / sprite.pose.size
    pen.stroke()
  }
}

fn move_pen(pen: CanvasRenderingContext2D, origin: Point, angle: F64, scale: F64) {
  pen.translate(origin.x, origin.y)
  pen.rotate(angle)
  pen.scale(scale, scale)
}

fn trace_path(pen: CanvasRenderingContext2D, points: [Point]) {
  pen.begin_path()
  for point in points { pen.line_to(point.x, point.y) }
}
