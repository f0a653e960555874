// What the person has chosen, and the words that follow from that and the two texts.
import json { Json }
import storage
import ./excerpt { Excerpt, first_excerpt }
import ./keeping { WordLimit, keep, most_used }
import ./little_words { little_words_for }
import ./ranking { rank }
import ./rates { Emphasis }
import ./shapes
import ./silhouette { Silhouette }
import ./sketch { Sketch }
import ./spelling { mentions }
import ./texts
import ./vocabulary { Side, tally }

pub table Container | label: Str {
  cat               | "Cat"
  teapot            | "Teapot"
  heart             | "Heart"
  whale             | "Whale"
  drawn             | "Yours"
}

pub Container is Json

data Choices {
  container: Container = :cat,
  emphasis: Emphasis = 50,
  skips_little_words: Bool = true,
  counts_emoji: Bool = false,
  word_limit: WordLimit = :unlimited,
  set_aside: List<Text> = [],
}

Choices is Json

live choices = storage.slot("choices", Choices {})
live saved_drawing = storage.slot("drawing", Sketch {})

pub live emphasis = @choices.value.emphasis
pub live skips_little_words = @choices.value.skips_little_words
pub live counts_emoji = @choices.value.counts_emoji
pub live word_limit = @choices.value.word_limit
pub live drawing = @saved_drawing.value
pub live containers = Container.all.filter(it => it != :drawn or @drawing.can_hold_words())

pub live container = if @containers.has(@choices.value.container) {
  @choices.value.container
} else {
  Container.cat
}

pub live silhouette = silhouette_of(@container)

live first_mentions = mentions(texts.first_text, counts_emoji: @counts_emoji)
live second_mentions = mentions(texts.second_text, counts_emoji: @counts_emoji)
pub live vocabulary = tally(@first_mentions, @second_mentions)

pub live words_set_aside = @choices.value.set_aside
live little_words = little_words_for(Side.all.map(side => texts.writer(side).name))
live skipped = Set.of(@words_set_aside + if @skips_little_words { @little_words } else { [] })
pub live words = rank(@vocabulary, @emphasis, @skipped)

// The table has all those words, and the picture only these.
live most_used_words = most_used(@vocabulary, @skipped, @word_limit.count)
pub live kept_words = keep(@words, @most_used_words)

// A word that's left off isn't kept, so it's never tried. One that doesn't fit is called unplaced.
pub live left_off_count = @words.size - @kept_words.size

pub fn excerpt(side: Side, word: Str) -> Excerpt? {
  match side {
    :first => first_excerpt(texts.first_text, @first_mentions, word)
    :second => first_excerpt(texts.second_text, @second_mentions, word)
  }
}

pub fn silhouette_of(chosen: Container) -> Silhouette {
  match chosen {
    :cat => shapes.cat
    :teapot => shapes.teapot
    :heart => shapes.heart
    :whale => shapes.whale
    :drawn => @drawing.silhouette()
  }
}

pub fn choose(chosen: Container) { @choices.change(it => it.container = chosen) }
pub fn set_emphasis(chosen: Emphasis) { @choices.change(it => it.emphasis = chosen) }
pub fn skip_little_words(skips: Bool) { @choices.change(it => it.skips_little_words = skips) }
pub fn count_emoji(counts: Bool) { @choices.change(it => it.counts_emoji = counts) }
pub fn limit_words(limit: WordLimit) { @choices.change(it => it.word_limit = limit) }

pub fn use_drawing(sketch: Sketch) {
  @saved_drawing.set(sketch)
  choose(:drawn)
}

pub fn set_aside(word: Text) {
  @choices.change(it => if not it.set_aside.has(word) { it.set_aside.push(copy word) })
}

pub fn put_back(word: Str) {
  @choices.change(it => it.set_aside.retain(other => other != word))
}
