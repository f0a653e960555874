fn brought_in(name: Text, text: Text, sender: Text = "Ann") -> (Text, Text) {
  after = with_sender(Writer { name, text }, :first, sender, "tea")
  (after.name, after.text)
}

test "a sender's text replaces the sample, and otherwise goes after what's there" {
  expect brought_in("Nell", nells_letters) == ("Ann", "tea")
  expect brought_in("Annie", nells_letters) == ("Annie", "tea")
  expect brought_in("Nell", "Dear Bo") == ("Nell", "Dear Bo\n\ntea")
  expect brought_in(" ", "Dear Bo") == ("Ann", "Dear Bo\n\ntea")
  expect brought_in("", " \n") == ("Ann", "tea")
}

test "a sender's name is cut to 40 characters, and never in the middle of one" {
  character = each("a", "e\u{301}", "😘", "🇵🇹")
  expect brought_in("", "", sender: character.repeat(each(40, 41))).0 == character.repeat(40)
}

fn undone(cleared: (Text, Text), since: (Text, Text)) -> (Text, Text) {
  before = Writer { name: cleared.0, text: cleared.1 }
  after = restored(before, Writer { name: since.0, text: since.1 }, :first)
  (after.name, after.text)
}

test "Undo doesn't keep a renamed sample that was loaded since, even with no text to give back" {
  expect undone(("Ann", ""), ("Annie", nells_letters)) == ("Annie", "")
  expect undone(("Ann", nells_letters), ("Annie", nells_letters)) == ("Annie", nells_letters)
}

test "a sample that's been edited at all is the person's own" {
  edited = "{nells_letters} "
  expect undone(("Ann", "tea"), ("Nell", edited)) == ("Nell", "tea\n\n{edited}")
  expect undone(("Nell", edited), ("", "tea")) == ("Nell", "{edited}\n\ntea")
}
