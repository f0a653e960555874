fn brought_in(name: Text, text: Text, sender: Text = "Ann") -> (Text, Text) {
  after = with_sender(Writer { name, text }, sample(:first), sender, "tea")
  (after.name, after.text)
}

test "a sender's text replaces the sample, and otherwise goes after what's there" {
  expect brought_in("Nell", nells_letters) == ("Ann", "tea")
  expect brought_in("Annie", nells_letters) == ("Annie", "tea")
  expect brought_in("Nell", "Dear Bo") == ("Nell", "Dear Bo\n\ntea")
  expect brought_in(" ", "Dear Bo") == ("Ann", "Dear Bo\n\ntea")
  expect brought_in("", " \n") == ("Ann", "tea")
}

test "a sender's name is cut to 40 characters, and never in the middle of one" {
  character = each("a", "e\u{301}", "😘", "🇵🇹")
  expect brought_in("", "", sender: character.repeat(each(40, 41))).0 == character.repeat(40)
}
