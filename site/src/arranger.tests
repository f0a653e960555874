import test_tabs { css, wait }
import ./page_steps {
  caption, description, open_with, pour_into_drawing, rows_shown, settle, unplaced_words,
}

with test_tabs

test "a very long word is listed, and doesn't make short vows tiny so as to fit" {
  set_time_limit(120s)
  long_word = "S{"o".repeat(69)}"
  anns_vows = """
    I promise to love you, to laugh with you and to make the tea.
    I promise to be patient when you are late. You are my home.
    """
  bos_vows = """
    I vow to love you always, to dance in the kitchen and to carry the bags.
    You are my best friend and my home.
    """
  tab = open_with("{anns_vows} {long_word}", bos_vows)
  expect caption(tab) == "16 words fit, and 1 didn't."
  expect unplaced_words(tab) == [long_word]
  tab.type(css("input[type=search]"), "Sooo")
  settle()
  expect rows_shown(tab, columns: 3)[0] == "{long_word} 1 0"
}

test "very long words don't use up the tries of the others, however many come first" {
  set_time_limit(120s)
  codes = List.filled_by(850, i => i.zero_pad(24))
  tab = open_with("{codes.join(" ")} tea cake", "")
  expect description(tab) == "The largest words: cake, tea"
  expect caption(tab) == "2 words fit, and 850 didn't."
}

test "however many words there are, they aren't listed while the container has plenty of room" {
  set_time_limit(180s)
  numbers = List.filled_by(1000, i => "{i}").join(" ")
  tab = open_with("{"love ".repeat(200)}{numbers}", "")
  pour_into_drawing(tab, [[(4, 4), (996, 4), (996, 756), (4, 756)]])
  settle()
  expect caption(tab) == "All 1,001 words fit."
}

test "typing a name doesn't pack the words again, unless it frees one" {
  tab = open_with("sea will", "gull")
  for name in ["Wil", "Will"] {
    tab.type("First writer's name", name)
    wait(200ms)
    expect tab.attribute(css("canvas"), "aria-busy") == "{name == "Will"}"
  }
}
