import ./spelling { mentions }

fn tally_of(first: Str, second: Str) -> Vocabulary { tally(mentions(first), mentions(second)) }

test "each writer's uses are counted apart, and part of a word doesn't count" {
  found = tally_of("The cat, the CAT and the catalog.", "A cat's cat")
  expect found.totals == Counts { first: 7, second: 3 }
  expect found.terms.get("cat")?.counts == Counts { first: 2, second: 1 }
  expect found.terms.get("the")?.counts == Counts { first: 3, second: 0 }
  expect found.terms.get("cat's")?.counts == Counts { first: 0, second: 1 }
  expect found.terms.size == 6
}

test "a name keeps its capital, and the start of a sentence doesn't" {
  found = tally_of("Rain in LISBON.", "Lisbon has rain. RAIN!")
  expect found.terms.get("lisbon")?.spelling == "Lisbon"
  expect found.terms.get("rain")?.spelling == "rain"
}

test "two empty texts have no words" {
  expect tally_of("", "") == Vocabulary { terms: Map(), totals: Counts {} }
}
