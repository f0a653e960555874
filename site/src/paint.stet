// Paints containers and words on a canvas, in the picture's units.
import browser
import ./geometry { Point }
import ./lettering { font_size, take_up_font }
import ./picture { Picture, Sprite }
import ./rates { Leaning }
import ./silhouette { Silhouette, line_width }

// style.css has the same colors, for the legend and the writers' names.
const night = "#221d3a"
const gilt = "#c29a52"

pub table color_of(leaning: Leaning) -> Str {
  :first  => "#7fd4e0"
  :shared => "#fbeccb"
  :second => "#ff9478"
}

pub fn paint_picture(pen: CanvasRenderingContext2D, picture: Picture) {
  paint_silhouette(pen, picture.silhouette)
  take_up_font(pen)
  for sprite in picture.sprites { paint_sprite(pen, sprite) }
}

fn paint_silhouette(pen: CanvasRenderingContext2D, silhouette: Silhouette) {
  pen.fill_style = night
  pen.stroke_style = gilt
  pen.line_width = line_width
  pen.line_cap = :round
  pen.line_join = :round
  for stroke in silhouette.strokes {
    trace_path(pen, stroke.points)
    if stroke.is_closed {
      pen.close_path()
      pen.fill()
    }

    pen.stroke()
  }
}

fn trace_path(pen: CanvasRenderingContext2D, points: [Point]) {
  pen.begin_path()
  for point in points { pen.line_to(point.x, point.y) }
}

fn paint_sprite(pen: CanvasRenderingContext2D, sprite: Sprite) {
  pose = sprite.pose
  pen.save()
  pen.translate(pose.position.x, pose.position.y)
  pen.rotate(pose.angle)
  pen.scale(pose.size / font_size, pose.size / font_size)
  pen.global_alpha = pose.opacity
  pen.fill_style = color_of(sprite.leaning)
  pen.fill_text(sprite.spelling, sprite.start.x * font_size, sprite.start.y * font_size)
  pen.restore()
}
