import ./spelling { mentions }

fn quote(text: Str, word: Str) -> Text? {
  first_excerpt(text, mentions(text), word).map(it => "{it.before}[{it.spelling}]{it.after}")
}

test "an excerpt is the first use, and stops at the ends of its sentence" {
  expect quote("Olá! My Cat, Tomás, naps. The cat", "cat") == "My [Cat], Tomás, naps"
  expect quote("cat", "cat") == "[cat]"
  expect quote("catalog", "cat") is none
}

test "a long sentence is cut short, and says so" {
  expect quote("1 2 3 4 5 6 7 cat 1 2 3 4 5 6 7", "cat") == "…2 3 4 5 6 7 [cat] 1 2 3 4 5 6…"
  expect quote("1 2 3 4 5 6 cat 1 2 3 4 5 6", "cat") == "1 2 3 4 5 6 [cat] 1 2 3 4 5 6"
}
