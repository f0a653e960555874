// The senders are in the order that they're listed in.
fn offered(names: List<Text>, first: Text?, second: Text?) -> (Text, Text) {
  pairing = offer(names.map(name => Sender { name, messages: 1, first_at: 0 }), first, second)
  (names[pairing.first], names[pairing.second])
}

const group: List<Text> = ["Cy", "Bo", "Ann Lee"]

test "a writer is offered the sender who has their name, or else the first who's left" {
  expect offered(group, "bo", " ANN LEE ") == ("Bo", "Ann Lee")
  expect offered(group, "Ann", "Cy") == ("Bo", "Cy")
  expect offered(group, none, "Ann Lee") == ("Cy", "Ann Lee")
  expect offered(group, "Bo", "Bo") == ("Bo", "Cy")
  expect offered(group, "Annie", none) == ("Cy", "Bo")
}

test "senders who share a name are offered in the order that they're listed" {
  expect offered(["Cy", "BO", "Bo"], "Bo", none) == ("BO", "Cy")
  expect offered(["Cy", "BO", "Bo"], "Bo", "bo") == ("BO", "Bo")
}

test "case and blanks don't matter beyond ASCII either, but accents do" {
  expect offered(["Cy", "Tomas", "Tomás"], "\u{a0}TOMA\u{301}S\u{3000}", none) == ("Tomás", "Cy")
}

test "a long name matches the 40 characters that a writer took from it" {
  start = each("a", "e\u{301}", "🇵🇹").repeat(39)
  expect offered(["Cy", "{start}bc"], "{start}b", none).0 == "{start}bc"
  expect offered(["Cy", "{start} c"], start, none).0 == "{start} c"
  expect offered(["Cy", "{start}bc"], start, none).0 == "Cy"
}
