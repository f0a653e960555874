fn read(line: Str) -> (Form, Text)? { read_stamp(line).map(it => (it.form, "{it.rest}")) }

test "a stamp is read in either form, however its date and time are written" {
  for date in ["31/12/2026", "1.2.27", "2026-12-31", "99/99.12345"] {
    for comma in [",", ""] {
      for time in ["21:05", "9:05", "21:05:09"] {
        for half in ["", " PM", " am", "\u{202f}pM", "\u{a0}Am", "\u{2009}AM"] {
          stamp = "{date}{comma} {time}{half}"
          expect read("{stamp} - Ann: hi") == (Form.dashed, "Ann: hi")
          expect read("[{stamp}] Ann: hi") == (Form.bracketed, "Ann: hi")
        }
      }
    }
  }
}

test "an invisible mark makes no difference anywhere in a stamp" {
  stamp = each("31/12/2026, 9:05 PM -", "[31/12/2026, 21:05:09]")
  mark = each("\u{200e}", "\u{200f}\u{202a}", "\u{feff}")
  for at in 0..=stamp.size {
    marked = "{stamp.first_bytes(at)}{mark}{stamp.last_bytes(stamp.size - at)}"
    expect read_stamp("{marked} Ann: hi")?.rest == "Ann: hi"
  }
}

test "a stamp can be all of its line" {
  expect read_stamp(each("1/2/27, 9:05 -", "1/2/27, 9:05 - ", "[1/2/27, 9:05]"))?.rest == ""
}

test "a line that only looks a little like a stamp isn't one" {
  line = each(
    "",
    "31/12, 21:05 - Ann: hi",
    "1/2/3/4, 21:05 - Ann: hi",
    "31/12/2026 - Ann: hi",
    "31/12/2026, 21:05 Ann: hi",
    "31/12/2026, 21:05 -5 degrees: cold",
    "31/12/2026, 21:05-22:00 - Dinner: fish",
    "31/12/2026, 21:05 amber - Ann: hi",
    "31/12/2026, 21:05: - Ann: hi",
    "12.5.26 3:1 - Porto: won",
    "[31/12/2026, 21:05 - Ann: hi",
    "31/12/2026, 21:05] Ann: hi",
    "On 31/12/2026, 21:05 - Ann: hi",
    " 31/12/2026, 21:05 - Ann: hi",
  )
  expect read_stamp(line) is none
}
