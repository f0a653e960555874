// Keeps a packed picture up to date with the words and the container.
import worker
import ./keepsake
import ./lettering { Ruler }
import ./packing { pack }
import ./picture { Picture, pieces_for }
import ./ranking { Ranked, words_to_try }
import ./room { Room }
import ./silhouette { Silhouette }
import ./spelling { is_very_long }

// Each word takes about a millisecond to try, and this many fill most containers.
const words_at_first = 800

// It's none until the first one is ready.
pub var picture: Picture? = none

// This changes with the picture, so that a caption never mixes old numbers with new ones.
pub var left_off_count = 0

var ruler = Ruler()
var is_out_of_date = false

pub live is_busy = catch_up.running

task notice_changes {
  restart on keepsake.kept_words, keepsake.left_off_count, keepsake.silhouette

  @is_out_of_date = true
  catch_up()
}

// A packing that has begun is finished and shown, so that the picture moves while the slider is
// still being dragged.
action catch_up() {
  skip if running

  while @is_out_of_date {
    @is_out_of_date = false
    (words, silhouette) = (copy keepsake.kept_words, copy keepsake.silhouette)
    left_off = keepsake.left_off_count
    @picture = await fill(words, silhouette)
    @left_off_count = left_off
  }
}

// Tries more and more of the words, until the container is full or the picture is out of date.
fn fill(words: List<Ranked>, silhouette: Silhouette) -> Picture {
  var count = words_at_first
  loop {
    tried = words_to_try(words, count)
    packed = await arrange(words, tried, silhouette)
    if tried.size == words.size or @is_out_of_date { return packed }

    // Trying more of the shorter words can change the scale, so very long ones have no say in that.
    shorter = tried.filter(ranked => not is_very_long(ranked.spelling))
    has_room = if shorter.size == count and tried.size > count {
      (await arrange(shorter, shorter, silhouette)).has_room_to_spare(shorter)
    } else {
      packed.has_room_to_spare(tried)
    }

    if @is_out_of_date or not has_room { return packed }
    count *= 2
  }
}

// Packs the words that are to be tried, and lists the rest.
fn arrange(words: List<Ranked>, tried: List<Ranked>, silhouette: Silhouette) -> Picture {
  // accounting.stet proves this of the steps below, but a proof can't follow them into the worker.
  tested claim is_permutation(
    result.sprites.map(sprite => sprite.word) + result.left_out.map(ranked => ranked.word),
    words.map(ranked => ranked.word),
  )

  inks = @ruler.inks_of(tried.map(ranked => ranked.spelling))
  pieces = pieces_for(tried, inks)
  in_worker = await worker.run(() => pack(Room.inside(silhouette), pieces))
  Picture.of(silhouette, words, tried, inks, in_worker else pack(Room.inside(silhouette), pieces))
}
