// Shows the picture, and plays each change to it.
import ./arranger
import ./keepsake
import ./picture { Picture }
import ./player { Player }
import ./scene { Scene }
import ./surface { Surface, point_of }
import ./word_card

var player = Player(Picture { silhouette: keepsake.silhouette })

task follow_arranger {
  restart on arranger.picture

  picture = arranger.picture else return
  if Window.matches_media("(prefers-reduced-motion: reduce)") {
    @player = Player(picture)
  } else {
    @player.show(picture)
  }
}

task animate {
  run while @player.is_moving()

  var last_frame = await Window.next_frame()
  loop {
    now = await Window.next_frame()
    @player.advance((now - last_frame) / 1000.0)
    last_frame = now
  }
}

pub view Stage() {
  live description = describe_picture()

  // The table of words lets a keyboard pick one.
  <div
    class="stage"
    role="presentation"
    on.click={word_card.choose(word_under(event))}
    on.pointermove={if not event.touch { word_card.point_at(word_under(event)) }}
    on.pointerleave={word_card.point_at(none)}
  >
    <Surface scene={current_scene()} aria-label={@description} aria-busy={@player.is_moving()}/>
  </div>
}

fn current_scene() -> Scene {
  var scene = @player.scene()
  if word_card.singled_out is some(word) { scene.single_out(word) }
  scene
}

fn word_under(event: PointerEvent) -> Text? { @player.scene().word_at(point_of(event)) }

fn describe_picture() -> Text {
  sprites = arranger.picture?.sprites else []
  largest = sprites[..min(sprites.size, 5)].map(sprite => sprite.spelling)
  if largest.is_empty() { "An empty container" } else { "The largest words: {largest.join(", ")}" }
}
