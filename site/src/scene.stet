// One moment of the animation, ready to be painted.
import ./geometry { Bounds, Point, picture_center }
import ./picture { Picture, Pose, Sprite }
import ./silhouette { Silhouette }

// Where a whole picture is held: its middle, its scale and its tilt.
pub data Frame { center: Point = picture_center, scale: F64 = 1.0, angle: F64 = 0.0 }

pub data Vessel { silhouette: Silhouette, frame: Frame = Frame {} }

// The ribbon of ink that the words ride down, as the points along its middle.
pub data Stream { points: List<Point>, width: F64 }

// Sprites are painted from last to first, so the heaviest words are on top.
pub data Scene { vessels: List<Vessel>, sprites: List<Sprite>, stream: Stream? = none }

// Whether the scene has the picture's container and all its words, in their places, and no more.
pub spec fn is_just(scene: Scene, picture: Picture) -> Bool {
  identical(scene.sprites, picture.sprites)
    and scene.vessels.size == 1
    and identical(scene.vessels[0].silhouette, picture.silhouette)
    and scene.vessels[0].frame == Frame { center: picture_center, scale: 1.0, angle: 0.0 }
    and scene.stream is none
}

pub fn Scene.still(picture: Picture) -> Scene {
  claim is_just(result, picture)

  Scene { vessels: [Vessel { silhouette: picture.silhouette }], sprites: picture.sprites }
}

// Words nestle within each other's bounds, so their ink gets the first chance. A point in a gap
// goes to the smallest word beside it.
pub fn Scene.word_at(self, point: Point) -> Text? {
  for sprite in @sprites {
    if is_near(sprite.pose, sprite.ink.boxes, point, 0.0) { return sprite.word }
  }

  for slack in [0.0, 4.0, 12.0] {
    for _, sprite in reverse @sprites {
      if is_near(sprite.pose, [sprite.ink.bounds], point, slack) { return sprite.word }
    }
  }

  none
}

// The boxes are those of a word's ink, and the point and the slack are in the picture's units.
fn is_near(pose: Pose, boxes: [Bounds], point: Point, slack: F64) -> Bool {
  offset = (point - pose.position).rotated(-pose.angle)
  boxes.any(
    box => box.left * pose.size - slack <= offset.x <= box.right * pose.size + slack
      and box.top * pose.size - slack <= offset.y <= box.bottom * pose.size + slack
  )
}

// Dims the other words. Enlarging or ringing this one would hide its neighbors.
pub fn Scene.single_out(edit self, word: Str) {
  claim @sprites.size == old @sprites.size
  claim every i, sprite in old @sprites {
    identical(@sprites[i], sprite.posed(Pose { ..sprite.pose, opacity: @sprites[i].pose.opacity }))
  }

  if not @sprites.any(sprite => sprite.word == word) { return }
  for edit sprite in @sprites {
    if sprite.word != word and not sprite.is_marked { sprite.pose.opacity *= 0.4 }
  }
}

pub fn Frame.locate(self, point: Point) -> Point {
  @center + ((point - picture_center) * @scale).rotated(@angle)
}

pub fn Frame.hold(self, pose: Pose) -> Pose {
  Pose {
    position: @locate(pose.position),
    size: pose.size * @scale,
    angle: pose.angle + @angle,
    opacity: pose.opacity,
  }
}

pub fn Frame.toward(self, other: Frame, share: F64) -> Frame {
  Frame {
    center: @center.toward(other.center, share),
    scale: mix(@scale, other.scale, share),
    angle: mix(@angle, other.angle, share),
  }
}

pub fn between(from: Pose, to: Pose, share: F64) -> Pose {
  Pose {
    position: from.position.toward(to.position, share),
    size: mix(from.size, to.size, share),
    angle: mix(from.angle, to.angle, share),
    opacity: mix(from.opacity, to.opacity, share),
  }
}

pub fn mix(from: F64, to: F64, share: F64) -> F64 { from + (to - from) * share }

// How far `progress` is from `start` to `end`, from 0 to 1.
pub fn phase(progress: F64, start: F64, end: F64) -> F64 {
  ((progress - start) / (end - start)).clamp(0.0, 1.0)
}

// The same, starting and stopping gently.
pub fn eased(progress: F64, start: F64, end: F64) -> F64 {
  share = phase(progress, start, end)
  share * share * (3.0 - 2.0 * share)
}

pub fn poses_by_word(sprites: [Sprite]) -> Map<Text, Pose> {
  Map.of(sprites, sprite => (sprite.word, sprite.pose))
}

// The words slide to their new places in the same container. Newcomers grow, and leavers shrink.
pub fn glide(from: [Sprite], to: Picture, progress: F64) -> Scene {
  share = 1.0 - (1.0 - progress).powi(3)
  (starts, ends) = (poses_by_word(from), poses_by_word(to.sprites))
  staying = to.sprites.map(sprite => {
    start = starts.get(sprite.word) else vanished(sprite.pose)
    sprite.posed(between(start, sprite.pose, share))
  })

  leaving = from
    .filter(sprite => not ends.has(sprite.word) and sprite.pose.opacity > 0.05)
    .map(sprite => sprite.posed(between(sprite.pose, vanished(sprite.pose), share)))
  Scene { vessels: [Vessel { silhouette: to.silhouette }], sprites: staying + leaving }
}

fn vanished(pose: Pose) -> Pose { Pose { ..pose, size: pose.size * 0.3, opacity: 0.0 } }
