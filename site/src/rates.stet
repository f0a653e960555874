// Judges words by how often they're used for the length of each text, and never by raw counts.
import ./vocabulary { Counts }

// The slider: 0 is all for what's shared, and 100 all for each writer's favorites.
pub type Emphasis = Int where 0 <= it <= 100

// Whose word it is.
pub type Leaning = first | shared | second

// A word's rate in each text. Both are over the same denominator, the product of the texts'
// lengths, so they're whole numbers and compare exactly.
pub data Rates { first: Int, second: Int } where first >= 0 and second >= 0

// An empty text counts as one word long, so that the other's rates don't vanish.
pub fn Rates.of(counts: Counts, totals: Counts) -> Rates {
  claim result.first == counts.first * max(totals.second, 1)
  claim result.second == counts.second * max(totals.first, 1)

  Rates {
    first: counts.first * max(totals.second, 1),
    second: counts.second * max(totals.first, 1),
  }
}

pub fn Rates.combined(self) -> Int { @first + @second }

// The combined rate is made of the part that the writers have in common and the part that sets one
// of them apart. The slider fades from one to the other.
pub fn Rates.weight(self, emphasis: Emphasis) -> Int {
  claim result >= 0
  claim if emphasis == 0 { result == 200 * min(@first, @second) }
  claim if emphasis == 50 { result == 50 * (@first + @second) }
  claim if emphasis == 100 { result == 100 * (@first - @second).abs() }

  // Between its ends, the slider moves evenly.
  claim result == (100 - emphasis) * 2 * min(@first, @second) + emphasis * (@first - @second).abs()

  in_common = 2 * min(@first, @second)
  distinctive = @combined() - in_common
  (100 - emphasis) * in_common + emphasis * distinctive
}

// A word is one writer's if they use it more than twice as often as the other does.
pub fn Rates.leaning(self) -> Leaning {
  claim (result == :first) == (@first > 2 * @second)
  claim (result == :second) == (@second > 2 * @first)

  if @first > 2 * @second { return :first }
  if @second > 2 * @first { :second } else { :shared }
}

// A rate as people read it.
pub fn per_thousand(count: Size, total: Size) -> F64 { 1000.0 * F64(count) / F64(max(total, 1)) }

// A rare word in a long text gets more places, so that it isn't shown as 0.
pub fn show_rate(rate: F64) -> Text {
  rate.to_fixed(if 0.0 < rate < 0.1 { 3 } else { 1 })
}

// If a writer says everything several times over, each word is still the same writer's, and all
// the weights grow by the same factor, which leaves their proportions as they were.
pub proof fn length_gives_no_advantage(
  counts: Counts,
  totals: Counts,
  longer_counts: Counts,
  longer_totals: Counts,
  times: Int,
  emphasis: Emphasis,
) {
  require times >= 1 and totals.first > 0
  require longer_counts.first == times * counts.first and longer_counts.second == counts.second
  require longer_totals.first == times * totals.first and longer_totals.second == totals.second
  claim Rates.of(longer_counts, longer_totals).leaning() == Rates.of(counts, totals).leaning()
  claim Rates.of(longer_counts, longer_totals).weight(emphasis)
    == times * Rates.of(counts, totals).weight(emphasis)

  // Both rates grow by that factor. Without this step, the search is long and only just succeeds.
  weight_scales(Rates.of(counts, totals), Rates.of(longer_counts, longer_totals), times, emphasis)
}

proof fn weight_scales(rates: Rates, larger: Rates, times: Int, emphasis: Emphasis) {
  require times >= 1
    and larger.first == times * rates.first
    and larger.second == times * rates.second
  claim larger.weight(emphasis) == times * rates.weight(emphasis)

  // The same writer has the lower rate in both.
  prove min(larger.first, larger.second) == times * min(rates.first, rates.second)

  // So the difference between the rates grows alike.
  prove (larger.first - larger.second).abs() == times * (rates.first - rates.second).abs()
}

// It makes no difference which text is pasted first, so the rule above holds for both.
pub proof fn neither_side_is_favored(counts: Counts, totals: Counts, emphasis: Emphasis) {
  spec rates = Rates.of(counts, totals)
  spec swapped = Rates.of(
    Counts { first: counts.second, second: counts.first },
    Counts { first: totals.second, second: totals.first },
  )
  claim swapped.weight(emphasis) == rates.weight(emphasis)
  claim (swapped.leaning() == :first) == (rates.leaning() == :second)
  claim (swapped.leaning() == :second) == (rates.leaning() == :first)
}

// However much more one writer wrote, a word that both use at the same rate is never called theirs.
pub proof fn equal_rates_are_never_distinctive(counts: Counts, totals: Counts) {
  require totals.first > 0 and totals.second > 0
  require counts.first * totals.second == counts.second * totals.first
  claim Rates.of(counts, totals).leaning() == :shared
  claim Rates.of(counts, totals).weight(100) == 0
}
