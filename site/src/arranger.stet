// Keeps a packed picture up to date with the words and the container.
import worker
import ./batch { Batch, pieces_for }
import ./keepsake
import ./lettering { Ruler }
import ./packing { pack }
import ./picture { Picture }
import ./ranking { Ranked }
import ./room { Room }
import ./silhouette { Silhouette }

// Each word takes about a millisecond to try, and this many fill most containers.
const words_at_first = 800

// It's none until the first one is ready.
pub var picture: Picture? = none

// This changes with the picture, so that a caption never mixes old numbers with new ones.
pub var left_off_count = 0

var ruler = Ruler()
var is_out_of_date = false

pub live is_busy = catch_up.running

task notice_changes {
  restart on keepsake.kept_words, keepsake.left_off_count, keepsake.silhouette

  @is_out_of_date = true
  catch_up()
}

// A packing that has begun is finished and shown, so that the picture moves while the slider is
// still being dragged.
action catch_up() {
  skip if running

  while @is_out_of_date {
    @is_out_of_date = false
    (words, silhouette) = (copy keepsake.kept_words, copy keepsake.silhouette)
    left_off = keepsake.left_off_count
    @picture = await fill(words, silhouette)
    @left_off_count = left_off
  }
}

// Tries more and more of the words, until the container is full or the picture is out of date.
fn fill(words: List<Ranked>, silhouette: Silhouette) -> Picture {
  var tries = words_at_first
  loop {
    batch = Batch.of(words, tries)
    packed = await arrange(words, batch, silhouette)
    if batch.words.size == words.size or @is_out_of_date { return packed }

    has_room = if batch.stand_in() is some(ordinary) {
      (await arrange(ordinary.words, ordinary, silhouette)).has_room_to_spare(ordinary.words)
    } else {
      packed.has_room_to_spare(batch.words)
    }

    if @is_out_of_date or not has_room { return packed }
    tries *= 2
  }
}

// Packs the words that are in the batch, and lists the rest.
fn arrange(words: List<Ranked>, batch: Batch, silhouette: Silhouette) -> Picture {
  // accounting.stet proves this of the steps below, but a proof can't follow them into the worker.
  tested claim is_permutation(
    result.sprites.map(sprite => sprite.word) + result.unplaced.map(ranked => ranked.word),
    words.map(ranked => ranked.word),
  )

  inks = @ruler.inks_of(batch.words.map(ranked => ranked.spelling))
  pieces = pieces_for(batch, inks)
  in_worker = await worker.run(() => pack(Room.inside(silhouette), pieces))
  placed = in_worker else pack(Room.inside(silhouette), pieces)
  Picture.of(silhouette, words, batch.words, inks, placed)
}
