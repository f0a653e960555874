import math { pi }
import ./batch { Batch, pieces_for }
import ./board { Placed }
import ./fixtures { Letters, ink_of, ranked_from }
import ./ink { Ink }
import ./packing { pack }
import ./room { Room }
import ./shapes

fn ink_ending_tall(letters: Int) -> Ink {
  ink_of([
    Letters { count: letters, top: 40.0, bottom: 100.0 },
    Letters { count: 1, bottom: 100.0 },
  ])
}

fn sprite_at(word: Text, position: Point, size: F64, angle: F64) -> Sprite {
  pose = Pose { position, size, angle }
  Sprite { word, spelling: word, leaning: :shared, ink: Frozen.of(ink_ending_tall(7)), pose }
}

// "tucked" lies over the short letters of "large", and "sloping" runs down to the right.
fn three_words() -> Scene {
  sprites: List<Sprite> = [
    sprite_at("large", Point { x: 200.0, y: 100.0 }, 100.0, 0.0),
    sprite_at("sloping", Point { x: 600.0, y: 100.0 }, 40.0, pi / 4.0),
    sprite_at("tucked", Point { x: 300.0, y: 70.0 }, 10.0, 0.0),
  ]
  Scene { vessels: [], sprites }
}

test "a point picks the word that's drawn there" {
  expect three_words().word_at(Point { x: 305.0, y: 72.0 }) == "tucked"
  expect three_words().word_at(Point { x: 305.0, y: 78.0 }) == "large"
  expect three_words().word_at(Point { x: 405.0, y: 100.0 }) == "large"
  expect three_words().word_at(Point { x: 650.0, y: 150.0 }) == "sloping"
  expect three_words().word_at(Point { x: 650.0, y: 50.0 }) is none
}

// "rain" sits on the short letters of "read", and so within its box.
test "a point on a word's letters picks it, even within the box of a lighter word" {
  placed = [
    Placed { word: "rain", size: 40.0, turn: 0, column: 85, row: 86, footprint: [] },
    Placed { word: "read", size: 40.0, turn: 0, column: 100, row: 100, footprint: [] },
  ]
  words = ranked_from("rain rain read")
  picture = Picture.of(shapes.heart, words, words, [ink_ending_tall(3), ink_ending_tall(4)], placed)
  expect Scene.still(picture).word_at(Point { x: 170.0, y: 188.0 }) == "rain"
}

test "in a packed picture, every corner of every word's ink picks that word" {
  set_time_limit(120s)
  silhouette = each(shapes.cat, shapes.teapot, shapes.heart, shapes.whale)
  words = ranked_from(List.filled_by(300, i => "w{i} ".repeat(1 + 40 / (i + 1))).join(""))
  inks = List.filled_by(words.size, i => ink_ending_tall(1 + i * 7 % 6))
  placed = pack(Room.inside(silhouette), pieces_for(Batch.of(words, words.size), inks))
  scene = Scene.still(Picture.of(silhouette, words, words, inks, placed))
  expect scene.sprites.size > 100
  for i, ranked in words {
    pose = scene.sprites.first_where(sprite => sprite.word == ranked.word)?.pose else continue
    for box in inks[i].boxes {
      for x in [box.left, box.right] {
        for y in [box.top, box.bottom] {
          within = Point { x, y }.toward(box.center(), 0.01)
          expect scene.word_at(pose.position + (within * pose.size).rotated(pose.angle))
            == ranked.word
        }
      }
    }
  }
}

test "singling out a word dims the rest, unless it isn't in the picture" {
  var scene = three_words()
  scene.single_out("missing")
  expect scene == three_words()
  scene.single_out("tucked")
  expect scene.sprites.map(sprite => sprite.pose.opacity) == [0.4, 0.4, 1.0]
}
