import ./spelling { mentions }

fn quote(text: Str, word: Str) -> Text? {
  first_excerpt(text, mentions(text), word).map(it => "{it.before}[{it.spelling}]{it.after}")
}

test "an excerpt is the first use, and stops at the ends of its sentence" {
  expect quote("Olá! My Cat, Tomás, naps. The cat", "cat") == "My [Cat], Tomás, naps"
  expect quote("cat", "cat") == "[cat]"
  expect quote("catalog", "cat") is none
}

test "a long sentence is cut short, and says so" {
  expect quote("1 2 3 4 5 6 7 cat 1 2 3 4 5 6 7", "cat") == "…2 3 4 5 6 7 [cat] 1 2 3 4 5 6…"
  expect quote("1 2 3 4 5 6 cat 1 2 3 4 5 6", "cat") == "1 2 3 4 5 6 [cat] 1 2 3 4 5 6"
}

table Padding | text: Str {
  nothing     | ""
  spaces      | "  "
  tab         | "\t"
  hard_space  | "\u{a0}"
}

type Gap = space | comma | line_break(Padding) | dash_on_its_own_line | blank_line(Padding)

test "a text is quoted as it would be on one line, with a full stop for each blank line" (
  gaps: List<Gap>,
  is_from_windows: Bool,
) {
  ending = if is_from_windows { "\r\n" } else { "\n" }
  var wrapped = "w0", flat = "w0"
  for i, gap in gaps {
    pair: (Text, Text) = match gap {
      :space => (" ", " ")
      :comma => (", ", ", ")
      :line_break(padding) =>
        ("{padding.text}{ending}{padding.text}", "{padding.text} {padding.text}")
      :dash_on_its_own_line => ("{ending}-{ending}", " - ")
      :blank_line(padding) => (",{ending}{padding.text}{ending}", ". ")
    }

    wrapped.add("{pair.0}w{i + 1}")
    flat.add("{pair.1}w{i + 1}")
  }

  for i in 0..=gaps.size { expect quote(wrapped, "w{i}") == quote(flat, "w{i}") }
}
