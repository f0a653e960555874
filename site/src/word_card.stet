// A closer look at one word: how often each writer uses it, and where they first did.
import ./keepsake
import ./ranking { Ranked }
import ./rates { Leaning, per_thousand, show_rate }
import ./texts
import ./vocabulary { Side }

var chosen: Text? = none
var pointed_at: Text? = none

// The word to light up in the picture.
pub live singled_out = if @pointed_at is none { @chosen } else { @pointed_at }

// A mouse that's resting on the picture mustn't outrank a choice that's made with the keyboard.
pub fn choose(word: Text?) { (@chosen, @pointed_at) = (word, none) }

pub fn point_at(word: Text?) { @pointed_at = word }

// For a word that's picked further down the page.
pub fn bring_up(word: Text) {
  choose(word)
  Window.focus("word-card")
}

// With no word singled out, the card has the largest that's kept.
pub view WordCard() {
  live featured = keepsake.words.first_where(ranked => ranked.word == @singled_out)
    else keepsake.kept_words.first()

  if @featured is some(ranked) {
    leaning = ranked.rates.leaning()
    <section id="word-card" class="word-card" tabindex="-1" aria-label="A closer look">
      <header class="{leaning.name}">
        <h2>{ranked.spelling}</h2>
        <span class="verdict">{verdict(leaning)}</span>
      </header>
      for side in Side.all { <Usage ranked={ranked} side={side}/> }
      <footer>
        if @chosen == ranked.word {
          <button class="ghost small" on.click={choose(none)}>"Let go"</button>
        } else {
          <small>"Pick any word in the picture."</small>
        }
        <button class="ghost small" on.click={keepsake.set_aside(ranked.word)}>"Set aside"</button>
      </footer>
    </section>
  } else {
    <section class="word-card waiting">
      <p>"Once there are words in the picture, pick one to see how each writer uses it."</p>
    </section>
  }
}

fn verdict(leaning: Leaning) -> Text {
  match leaning {
    :first => "{texts.name_of(:first)}'s word"
    :shared => "Shared"
    :second => "{texts.name_of(:second)}'s word"
  }
}

view Usage(ranked: Ranked, side: Side) {
  live count = ranked.counts.of(side)
  live rate = per_thousand(@count, keepsake.vocabulary.totals.of(side))
  live own_rate = if side == :first { ranked.rates.first } else { ranked.rates.second }
  live percent = 100.0 * F64(@own_rate) / F64(max(ranked.rates.first, ranked.rates.second))

  <div class="usage {side.name}">
    <b>{texts.name_of(side)}</b>
    <span class="figures">
      "{@count.with_noun("time", "times")}, or {show_rate(@rate)} per 1,000"
    </span>
    <div class="bar"><div style.width="{@percent}%"></div></div>
    <p>
      if keepsake.excerpt(side, ranked.word) is some(excerpt) {
        <q>{excerpt.before} <mark>{excerpt.spelling}</mark> {excerpt.after}</q>
      } else {
        "Never uses it."
      }
    </p>
  </div>
}
