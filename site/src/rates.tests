// The first text is ten times as long as the second.
const totals = Counts { first: 1000, second: 100 }

fn rates(first: Size, second: Size) -> Rates { Rates.of(Counts { first, second }, totals) }

test "a word belongs to whoever uses it at the higher rate, and not to whoever has more of it" {
  expect rates(9, 3).leaning() == :second
  expect rates(30, 3).leaning() == :shared
  expect rates(60, 3).leaning() == :shared
  expect rates(61, 3).leaning() == :first
}

test "the slider trades a shared word for a favorite" {
  (common, favorite) = (rates(20, 2), rates(0, 4))
  expect favorite.weight(0) == 0 and common.weight(100) == 0
  expect common.weight(49) > favorite.weight(49)
  expect common.weight(50) == favorite.weight(50)
  expect common.weight(51) < favorite.weight(51)
}

test "with one text empty, the other's words are still weighed by their frequency" {
  alone = Counts { first: 10 }
  expect Rates.of(Counts { first: 4 }, alone).weight(50)
    == 2 * Rates.of(Counts { first: 2 }, alone).weight(50)
  expect Rates.of(Counts { first: 4 }, alone).leaning() == :first
}

test "a rate is shown for each thousand words" {
  expect show_rate(per_thousand(3, 400)) == "7.5"
  expect show_rate(per_thousand(1, 50_000)) == "0.020"
  expect show_rate(per_thousand(0, 0)) == "0.0"
}
