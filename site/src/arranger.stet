// Keeps a packed picture up to date with the words and the container.
import worker
import ./ink { Ink }
import ./keepsake
import ./lettering { Ruler }
import ./packing { pack }
import ./picture { Picture, most_words, pieces_for }
import ./ranking { Ranked }
import ./room { Room }
import ./silhouette { Silhouette }

// It's none until the first one is ready.
pub var picture: Picture? = none

var ruler = Ruler()
var is_out_of_date = false

pub live is_busy = catch_up.running

task notice_changes {
  restart on keepsake.words, keepsake.silhouette

  @is_out_of_date = true
  catch_up()
}

// A packing that has begun is finished and shown, so that the picture moves while the slider is
// still being dragged.
action catch_up() {
  skip if running

  while @is_out_of_date {
    @is_out_of_date = false
    (words, silhouette) = (copy keepsake.words, copy keepsake.silhouette)
    @picture = await arrange(words, silhouette)
  }
}

fn arrange(words: List<Ranked>, silhouette: Silhouette) -> Picture {
  // accounting.stet proves this of the steps below, but a proof can't follow them into the worker.
  tested claim is_permutation(
    result.sprites.map(sprite => sprite.word) + result.left_out.map(ranked => ranked.word),
    words.map(ranked => ranked.word),
  )

  var inks = List<Ink>()
  for ranked in words[..min(words.size, most_words)] { inks.push(@ruler.ink_of(ranked.spelling)) }
  pieces = pieces_for(words, inks)
  in_worker = await worker.run(() => pack(Room.inside(silhouette), pieces))
  Picture.of(silhouette, words, inks, in_worker else pack(Room.inside(silhouette), pieces))
}
