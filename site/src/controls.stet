// The slider and the legend, which go under the picture.
import ./keepsake
import ./rates { Emphasis, Leaning }
import ./writers

table describe(emphasis: Emphasis) -> Str {
  0       => "Words grow with how often both writers use them."
  1..=49  => "Words that both writers use count for more."
  50      => "Words grow with how often they're used."
  51..=99 => "Words that one writer favors count for more."
  100     => "Words grow with how much more one writer uses them."
}

pub view EmphasisSlider() {
  <div class="emphasis">
    <button class="ghost" on.click={keepsake.set_emphasis(0)}>"What they share"</button>
    <input
      type="range"
      min="0"
      max="100"
      step="5"
      aria-label="Emphasis"
      aria-describedby="emphasis-meaning"
      value={keepsake.emphasis}
      on.input={keepsake.set_emphasis(value)}
    />
    <button class="ghost" on.click={keepsake.set_emphasis(100)}>"Their favorites"</button>
    <p id="emphasis-meaning">{describe(keepsake.emphasis)}</p>
  </div>
}

pub fn owner_of(leaning: Leaning) -> Text {
  match leaning {
    :first => writers.name_of(:first)
    :shared => "Both"
    :second => writers.name_of(:second)
  }
}

pub view Legend() {
  <ul class="legend" aria-label="Whose word each color marks">
    for leaning in Leaning.all {
      <li class="{leaning.name}"><span class="swatch"></span>{owner_of(leaning)}</li>
    }
  </ul>
}
