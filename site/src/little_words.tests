import ./spelling { mentions }

test "each little word is listed in the form that it's counted under, so it's really skipped" {
  for word in little_words() { expect mentions(word).map(mention => mention.word) == [word] }
}
