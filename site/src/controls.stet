// The slider, the legend and the caption, which go under the picture.
import ./arranger
import ./keepsake
import ./rates { Emphasis, Leaning }
import ./texts

table describe(emphasis: Emphasis) -> Str {
  0       => "Words grow with how often both writers use them."
  1..=49  => "Words that both writers use count for more."
  50      => "Words grow with how often they're used."
  51..=99 => "Words that one writer favors count for more."
  100     => "Words grow with how much more one writer uses them."
}

// At either end of the slider, every kept word can weigh nothing, and they're then all one size.
fn meaning() -> Str {
  if keepsake.kept_words.first()?.weight != 0 { return describe(keepsake.emphasis) }
  if keepsake.emphasis == 0 {
    "None of these words is in both texts, so none stands out."
  } else {
    "Both writers use each of these words at the same rate, so none stands out."
  }
}

pub view EmphasisSlider() {
  <div class="emphasis">
    <button class="ghost" on.click={keepsake.set_emphasis(0)}>"What they share"</button>
    <input
      type="range"
      min="0"
      max="100"
      step="5"
      aria-label="Emphasis"
      aria-describedby="emphasis-meaning"
      value={keepsake.emphasis}
      on.input={keepsake.set_emphasis(value)}
    />
    <button class="ghost" on.click={keepsake.set_emphasis(100)}>"Their favorites"</button>
    <p id="emphasis-meaning">{meaning()}</p>
  </div>
}

pub fn owner_of(leaning: Leaning) -> Text {
  match leaning {
    :first => texts.name_of(:first)
    :shared => "Both"
    :second => texts.name_of(:second)
  }
}

pub view Legend() {
  <ul class="legend" aria-label="Whose word each color marks">
    for leaning in Leaning.all {
      <li class="{leaning.name}"><span class="swatch"></span>{owner_of(leaning)}</li>
    }
  </ul>
}

pub view Caption() {
  <p class="caption" role="status">
    if arranger.picture is some(picture) {
      (placed, unplaced) = (picture.sprites.size, picture.unplaced.size)
      if unplaced > 0 {
        "{placed.with_noun("word", "words")} fit, and "
        <a href="#left-out">"{unplaced.with_commas()} didn't"</a>
        "."
      } else if placed > 1 {
        "All {placed.with_commas()} words fit."
      } else if placed == 1 {
        "The one word fits."
      } else if not keepsake.words.is_empty() {
        "Finding room for the words…"
      } else if keepsake.vocabulary.terms.is_empty() {
        "Paste some writing to fill it."
      } else {
        "Every word is being skipped."
      }
      left_off = arranger.left_off_count
      if left_off > 0 { " Another {left_off.with_noun("is", "are")} left off." }
    }
  </p>
}
