// Keeps a packed picture up to date with the words and the container.
import worker
import ./ink { Ink }
import ./keepsake
import ./lettering { Ruler }
import ./packing { pack }
import ./picture { Picture, pieces_for }
import ./ranking { Ranked }
import ./room { Room }
import ./silhouette { Silhouette }

// Each word takes about a millisecond to try, and this many fill most containers.
const words_at_first = 800

// It's none until the first one is ready.
pub var picture: Picture? = none

var ruler = Ruler()
var is_out_of_date = false

pub live is_busy = catch_up.running

task notice_changes {
  restart on keepsake.words, keepsake.silhouette

  @is_out_of_date = true
  catch_up()
}

// A packing that has begun is finished and shown, so that the picture moves while the slider is
// still being dragged.
action catch_up() {
  skip if running

  while @is_out_of_date {
    @is_out_of_date = false
    (words, silhouette) = (copy keepsake.words, copy keepsake.silhouette)
    @picture = await fill(words, silhouette)
  }
}

// Tries more and more of the words, until the container is full or the picture is out of date.
fn fill(words: List<Ranked>, silhouette: Silhouette) -> Picture {
  var count = min(words.size, words_at_first)
  loop {
    packed = await arrange(words, count, silhouette)
    if count == words.size or @is_out_of_date or not packed.has_room_to_spare(words[..count]) {
      return packed
    }

    count = min(words.size, 2 * count)
  }
}

// Tries the first `count` words, and lists the rest.
fn arrange(words: List<Ranked>, count: Int, silhouette: Silhouette) -> Picture {
  // accounting.stet proves this of the steps below, but a proof can't follow them into the worker.
  tested claim is_permutation(
    result.sprites.map(sprite => sprite.word) + result.left_out.map(ranked => ranked.word),
    words.map(ranked => ranked.word),
  )

  var inks = List<Ink>()
  for ranked in words[..count] { inks.push(@ruler.ink_of(ranked.spelling)) }
  pieces = pieces_for(words, inks)
  in_worker = await worker.run(() => pack(Room.inside(silhouette), pieces))
  Picture.of(silhouette, words, inks, in_worker else pack(Room.inside(silhouette), pieces))
}
