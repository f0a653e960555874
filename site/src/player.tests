import ./fixtures { Letters, ink_of }
import ./geometry { Bounds, Point, picture_height, picture_width }
import ./picture { Pose }
import ./pour { followed_words }
import ./shapes
import ./silhouette { Silhouette }

// Words named by their rank, at places that depend on `shift`.
fn picture_of(silhouette: Silhouette, count: Size, shift: Int) -> Picture {
  ink = ink_of([Letters { count: 4 }])
  sprites = List.filled_by(count, rank => Sprite {
    word: "{rank}",
    spelling: "{rank}",
    leaning: :shared,
    ink: Frozen.of(ink),
    pose: Pose {
      position: Point {
        x: F64(200 + (rank * 97 + shift) % 600),
        y: F64(150 + (rank * 61 + shift) % 450),
      },
      size: 100.0 / F64(rank + 1).sqrt(),
      angle: 0.0,
    },
  })

  Picture { silhouette, sprites }
}

fn cat() -> Picture { picture_of(shapes.cat, 30, 0) }
fn teapot() -> Picture { picture_of(shapes.teapot, 25, 300) }

// Plays a frame, and checks that no word jumps.
fn play_frame(edit player: Player) {
  before = player.scene().sprites
  player.advance(1.0 / 240.0)
  expect_close(before, player.scene().sprites, 40.0)
}

fn expect_close(before: [Sprite], after: [Sprite], distance: F64) {
  for sprite in after {
    earlier = before.first_where(other => other.word == sprite.word) else continue

    // A word that went away with the old container can't be seen, and may come back anywhere.
    if earlier.pose.size == 0.0 { continue }
    expect (sprite.pose.position - earlier.pose.position).length() <= distance
  }
}

test "the largest words cross one at a time, level, large and always in sight" {
  var player = Player(cat()), departed = List<Text>()
  player.show(teapot())
  in_sight = Bounds { left: 0.0, top: 0.0, right: picture_width, bottom: picture_height }
  while player.is_moving() {
    play_frame(edit player)
    followed = player.scene().sprites[..followed_words]
    expect followed.count(sprite => sprite.lift == 1.0) <= 2
    for rank, sprite in followed {
      expect in_sight.contains(sprite.pose.position) and sprite.pose.opacity == 1.0
      if sprite.lift < 1.0 { continue }
      expect sprite.is_marked and sprite.pose.angle == 0.0
      expect sprite.pose.size >= 0.69 * teapot().sprites[rank].pose.size
      if not departed.has(sprite.word) { departed.push(sprite.word) }
    }
  }

  expect departed == ["0", "1", "2", "3", "4"]
}

test "a change in the same container takes less than a second" {
  var player = Player(cat())
  player.show(picture_of(shapes.cat, 30, 200))
  expect player.scene().vessels.size == 1
  player.advance(1.0)
  expect not player.is_moving()
}

test "however it's interrupted, no word jumps and the last picture is reached" (
  changes: List<(Bool, u8, u8)>,
) {
  set_time_limit(120s)
  var player = Player(cat()), last = cat()
  for (is_cat, shift, frames) in changes {
    last = picture_of(if is_cat { shapes.cat } else { shapes.whale }, shift % 12, shift)
    before = player.scene().sprites
    player.show(last)
    expect_close(before, player.scene().sprites, 0.001)
    for _ in 0..frames { play_frame(edit player) }
  }

  for _ in 0..2 { player.advance(5.0) }
  expect not player.is_moving() and player.scene() == Scene.still(last)
}
