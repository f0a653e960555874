// Reads the date and time that begin each entry of an exported chat.
import unicode

// "31/12/2026, 21:05 - " is dashed, and "[31/12/2026, 21:05:09] " is bracketed.
pub type Form = dashed | bracketed

// `rest` is all of the line that follows the stamp.
pub data Stamped { form: Form, rest: Str }

pub fn read_stamp(line: Str) -> Stamped? {
  var rest = line
  form = if skip_one(edit rest, it => it == '[') { Form.bracketed } else { Form.dashed }
  if not (skip_date(edit rest) and skip_spaces(edit rest) and skip_time(edit rest)) { return none }
  skip_am_or_pm(edit rest)
  is_closed = match form {
    :dashed => skip_spaces(edit rest) and skip_one(edit rest, it => it == '-')
    :bracketed => skip_one(edit rest, it => it == ']')
  }

  if not (is_closed and (skip_spaces(edit rest) or visible_start(rest).is_empty())) { return none }
  Stamped { form, rest }
}

fn skip_date(edit rest: Str) -> Bool {
  for _ in 0..2 {
    if skip_digits(edit rest) == 0 { return false }
    if not skip_one(edit rest, it => it is '/' | '.' | '-') { return false }
  }

  if skip_digits(edit rest) == 0 { return false }
  _ = skip_one(edit rest, it => it == ',')
  true
}

// Minutes and seconds have two digits, which tells a time from a score such as 3:1.
fn skip_time(edit rest: Str) -> Bool {
  skip_digits(edit rest) is 1 | 2
    and skip_one(edit rest, it => it == ':')
    and skip_digits(edit rest) == 2
    and (not skip_one(edit rest, it => it == ':') or skip_digits(edit rest) == 2)
}

fn skip_am_or_pm(edit rest: Str) {
  var after = rest
  if skip_spaces(edit after)
      and skip_one(edit after, it => it is 'a' | 'A' | 'p' | 'P')
      and skip_one(edit after, it => it is 'm' | 'M') {
    rest = after
  }
}

// Returns how many there were.
fn skip_digits(edit rest: Str) -> Int {
  var count = 0
  while skip_one(edit rest, it => unicode.is_digit(it)) { count += 1 }
  count
}

fn skip_spaces(edit rest: Str) -> Bool {
  var has_any = false
  while skip_one(edit rest, it => it.is_space()) { has_any = true }
  has_any
}

// Moves past the next visible character, if it's one that's wanted.
fn skip_one(edit rest: Str, is_wanted: fn(Char) -> Bool) -> Bool {
  var after = visible_start(rest)
  next = after.next_char() else return false
  if not is_wanted(next) { return false }
  rest = after
  true
}

fn visible_start(text: Str) -> Str {
  unicode.split_prefix_where(text, it => unicode.is_default_ignorable(it)).1
}
