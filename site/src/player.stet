// Decides how the canvas gets from one picture to the next.
import ./picture { Picture, Sprite }
import ./pour { pour }
import ./scene { Scene, glide, is_just }

const glide_seconds = 0.6
const pour_seconds = 4.6

// A pour can't be turned around halfway, so it speeds up when another picture is waiting.
const hurry = 3.0

type Motion = at_rest | gliding(from: List<Sprite>) | pouring(from: Picture)

pub type Player {
  pub readonly picture: Picture,
  motion: Motion = :at_rest,
  progress: F64 = 0.0,
  waiting: Picture? = none,
}
  // It never comes to rest while a picture is waiting.
  claim @waiting is none or @motion is :pouring(_)

// The picture that it will come to rest on.
pub spec fn Player.destination(self) -> Picture { @waiting else @picture }

pub fn Player.new(picture: Picture) -> Player {
  claim identical(result.destination(), picture)

  Player { picture }
}

pub fn Player.is_moving(self) -> Bool { @motion is not :at_rest }

pub fn Player.show(edit self, next: Picture) {
  claim identical(@destination(), next)

  if @motion is :pouring(_) {
    @waiting = next
    return
  }

  sprites = @scene().sprites
  @motion = if next.silhouette == @picture.silhouette or sprites.is_empty() {
    :gliding(sprites)
  } else {
    :pouring(Picture { silhouette: @picture.silhouette, sprites })
  }

  @picture = next
  @progress = 0.0
}

pub fn Player.advance(edit self, seconds: F64) {
  claim identical(@destination(), old @destination())

  duration = if @motion is :pouring(_) { pour_seconds } else { glide_seconds }
  @progress += seconds / duration * if @waiting is none { 1.0 } else { hurry }
  if @progress < 1.0 { return }
  @motion = :at_rest
  if @waiting.take() is some(next) { @show(next) }
}

pub fn Player.scene(self) -> Scene {
  claim if not @is_moving() { is_just(result, @destination()) }

  match @motion {
    :at_rest => Scene.still(@picture)
    :gliding(from) => glide(from, @picture, @progress)
    :pouring(from) => pour(from, @picture, @progress)
  }
}
