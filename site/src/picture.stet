// A finished arrangement: each packed word as it's to be painted, and those that didn't fit.
import ./board { Placed }
import ./geometry { Point }
import ./ink { Ink }
import ./ranking { Ranked, unplaced }
import ./rates { Leaning }
import ./room { cell_center, turn_angle }
import ./silhouette { Silhouette }

// Where a word's middle is, and how it's written.
pub data Pose { position: Point, size: F64, angle: F64, opacity: F64 = 1.0 }

// A word to paint. Its ink is frozen, so that each frame shares it. `lift` rises from 0 to 1 as it
// leaves its place, and a marked word is ringed and painted above the rest.
pub data Sprite {
  word: Text,
  spelling: Text,
  leaning: Leaning,
  ink: Frozen<Ink>,
  pose: Pose,
  lift: F64 = 0.0,
  is_marked: Bool = false,
}

pub fn Sprite.posed(self, pose: Pose) -> Sprite { Sprite { ..self, pose } }

// The heaviest words come first.
pub data Picture { silhouette: Silhouette, sprites: List<Sprite> = [], unplaced: List<Ranked> = [] }

// Whether most of the lightest quarter of the words that were tried found a place.
pub fn Picture.has_room_to_spare(self, tried: [Ranked]) -> Bool {
  settled = Set.of(@sprites.map(sprite => sprite.word))
  lightest = tried[tried.size * 3 / 4..]
  2 * lightest.count(ranked => settled.has(ranked.word)) > lightest.size
}

// Whether the sprite is in full view, just where the word was packed.
spec fn is_posed_as(sprite: Sprite, placed: Placed) -> Bool {
  sprite.word == placed.word
    and identical(sprite.pose.position, cell_center(placed.column, placed.row))
    and identical(sprite.pose.size, placed.size)
    and identical(sprite.pose.angle, F64(placed.turn) * turn_angle)
    and sprite.pose.opacity == 1.0
}

// Whether the sprite has the word's spelling and color, and begins where its ink was measured from.
spec fn is_written_as(sprite: Sprite, ranked: Ranked, ink: Ink) -> Bool {
  sprite.word == ranked.word
    and sprite.spelling == ranked.spelling
    and sprite.leaning == ranked.rates.leaning()
    and identical(sprite.ink.start, ink.start)
}

// `inks` has the ink of each word that was tried.
pub fn Picture.of(
  silhouette: Silhouette,
  words: [Ranked],
  tried: [Ranked],
  inks: [Ink],
  placed: [Placed],
) -> Picture {
  require inks.size == tried.size
  claim identical(result.silhouette, silhouette) and result.sprites.size == placed.size
  claim every i, sprite in result.sprites { is_posed_as(sprite, placed[i]) }
  claim every sprite in result.sprites {
    any i, ink in inks { is_written_as(sprite, tried[i], ink) }
  }

  claim result.unplaced == unplaced(words, placed)

  ranks = Map.of(List.filled_by(inks.size, i => i), i => (tried[i].word, i))
  sprites = placed.map(word => sprite_for(word, tried[ranks[word.word]], inks[ranks[word.word]]))
  Picture { silhouette, sprites, unplaced: unplaced(words, placed) }
}

fn sprite_for(placed: Placed, ranked: Ranked, ink: Ink) -> Sprite {
  Sprite {
    word: placed.word,
    spelling: ranked.spelling,
    leaning: ranked.rates.leaning(),
    ink: Frozen.of(ink),
    pose: Pose {
      position: cell_center(placed.column, placed.row),
      size: placed.size,
      angle: F64(placed.turn) * turn_angle,
    },
  }
}
