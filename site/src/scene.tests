import math { pi }

fn sprite_at(word: Text, x: F64, size: F64, angle: F64) -> Sprite {
  pose = Pose { position: Point { x, y: 100.0 }, size, angle }
  Sprite {
    word,
    spelling: word,
    leaning: :shared,
    start: Point {},
    extent: Point { x: 4.0, y: 1.0 },
    pose,
  }
}

// "tucked" lies within the box of "large", and "sloping" runs down to the right.
fn three_words() -> Scene {
  sprites: List<Sprite> = [
    sprite_at("large", 200.0, 100.0, 0.0),
    sprite_at("sloping", 600.0, 40.0, pi / 4.0),
    sprite_at("tucked", 300.0, 10.0, 0.0),
  ]
  Scene { vessels: [], sprites }
}

test "a point picks the word that's drawn there" {
  expect three_words().word_at(Point { x: 305.0, y: 100.0 }) == "tucked"
  expect three_words().word_at(Point { x: 305.0, y: 108.0 }) == "large"
  expect three_words().word_at(Point { x: 405.0, y: 100.0 }) == "large"
  expect three_words().word_at(Point { x: 650.0, y: 150.0 }) == "sloping"
  expect three_words().word_at(Point { x: 650.0, y: 50.0 }) is none
}

test "singling out a word dims the rest, unless it isn't in the picture" {
  var scene = three_words()
  scene.single_out("missing")
  expect scene == three_words()
  scene.single_out("tucked")
  expect scene.sprites.map(sprite => sprite.pose.opacity) == [0.4, 0.4, 1.0]
}
