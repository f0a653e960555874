import test_tabs { BrowserTab, css, role }
import ./chat_samples { bracketed_chat, dashed_chat, group_chat }
import ./page_steps {
  chat_of, counts_shown, fields, legend, lengths, open_ann_and_bo, open_page, open_with, paste_chat,
  paste_text, rows_shown, settle,
}

with test_tabs

const nells_letters: Str = embed "letters/nell.txt"

fn choose_file(tab: BrowserTab, name: Str, bytes: [u8]) {
  tab.add_file(name, "text/plain", bytes)
  tab.type(css("dialog input[type=file]"), name)
}

fn senders_listed(tab: BrowserTab) -> List<Text> {
  tab.texts(css("dialog li > *")).chunks(2).map(parts => parts.join(", "))
}

fn offered(tab: BrowserTab) -> List<Text> { tab.texts(css("dialog option:checked")) }

// Expects these labels beside the two choices, both in sight and for a screen reader.
fn expect_labels(tab: BrowserTab, labels: List<Text>) {
  expect tab.texts(css("dialog label > span")) == labels
  expect labels.all(label => tab.is_visible(role(:field, label)))
}

fn choose(tab: BrowserTab, label: Str, name: Str) { tab.type(role(:field, label), name) }

fn quotes(tab: BrowserTab, word: Str) -> List<Text> {
  tab.click(word)
  tab.texts(css(".word-card q"))
}

test "a chat replaces the sample, pasted or as a file from Windows, and outlasts a reload" {
  set_time_limit(120s)
  tab = open_page()
  if each(true, false) {
    paste_chat(tab, dashed_chat)
  } else {
    tab.click("Add a chat")
    choose_file(tab, "chat.txt", "\u{feff}{dashed_chat.replace("\n", "\r\n")}\r\n".bytes)
  }

  expect senders_listed(tab) == ["Ann Lee, 3 messages", "Bo, 2 messages"]
  tab.click("Bring it in")
  for _ in 0..2 {
    expect legend(tab) == ["Ann Lee", "Both", "Bo"]
    expect lengths(tab) == ["8 words", "7 words"]
    tab.type("Rows per page", "25")
    expect counts_shown(tab) == [
      "2 0 1", "6:30 1 0", "awww 1 0", "bread 1 1", "home 1 1", "kittens 1 0",
      "lemons 0 1", "list 0 1", "look 1 0", "shopping 0 1", "soon 1 0",
    ]
    expect quotes(tab, "soon") == ["Home soon"]
    expect quotes(tab, "lemons") == ["Shopping list: bread and 2 lemons"]
    tab.reload()
  }
}

test "of two senders with as many messages, the one who wrote first is the first writer" {
  set_time_limit(120s)
  tab = open_page()
  paste_chat(tab, bracketed_chat)
  expect senders_listed(tab) == ["Bo, 1 message", "Ann, 1 message"]
  tab.click("Bring it in")
  expect fields(tab) == ["Bo", "goodnight moon", "Ann", "the image omitted my ears"]
}

test "a later chat gives each writer their own words, though the other has now written more" {
  set_time_limit(120s)
  tab = open_page()
  paste_chat(tab, chat_of(["Ann: violin", "Ann: violin", "Bo: football"]))
  expect offered(tab) == ["Ann", "Bo"]
  expect_labels(tab, ["First writer", "Second writer"])
  tab.click("Bring it in")
  settle()

  paste_chat(tab, chat_of(["Bo: goal", "Bo: goal", "Ann: bow"]))
  expect senders_listed(tab) == ["Bo, 2 messages", "Ann, 1 message"]
  expect offered(tab) == ["Ann", "Bo"]
  expect_labels(tab, ["First writer: Ann", "Second writer: Bo"])
  tab.click("Bring it in")
  expect lengths(tab) == ["3 words", "3 words"]
  expect counts_shown(tab) == ["bow 1 0", "football 0 1", "goal 0 2", "violin 2 0"]
}

// Names two writers who have no text, and pastes a chat of three senders.
fn open_offer_to(first_name: Str, second_name: Str) -> BrowserTab {
  tab = open_with("", "")
  tab.type("First writer's name", first_name)
  tab.type("Second writer's name", second_name)
  paste_chat(tab, chat_of([
    "Cy: zebra", "Cy: zebra", "Cy: zebra", "Bo: jam", "Bo: jam", "Ann Lee: tea",
  ]))
  tab
}

test "a writer whose name is matched keeps it as they typed it" {
  tab = open_offer_to("bo", " ANN LEE ")
  expect offered(tab) == ["Bo", "Ann Lee"]
  expect_labels(tab, ["First writer: bo", "Second writer: ANN LEE"])
  tab.click("Bring it in")
  expect fields(tab) == ["bo", "jam\n\njam", " ANN LEE ", "tea"]
  expect lengths(tab) == ["2 words", "1 word"] and not tab.screen().contains("zebra")
}

test "one choice can be changed, and the other stays as it was offered" {
  tab = open_offer_to("Annie", "")
  expect offered(tab) == ["Cy", "Bo"]
  expect_labels(tab, ["First writer: Annie", "Second writer"])
  choose(tab, "Second writer", "Ann Lee")
  tab.click("Bring it in")
  expect legend(tab) == ["Annie", "Both", "Ann Lee"]
  expect counts_shown(tab) == ["tea 0 1", "zebra 3 0"]
}

test "the offer follows a name that another tab changes, until a choice is made" {
  set_time_limit(120s)
  (tab, other) = (open_offer_to("Bo", ""), open_page())
  other.type("First writer's name", "Ann Lee")
  expect offered(tab) == ["Ann Lee", "Cy"]
  choose(tab, "Second writer", "Bo")
  other.type("First writer's name", "Cy")
  expect offered(tab) == ["Ann Lee", "Bo"]
  expect_labels(tab, ["First writer: Cy", "Second writer"])
}

test "any two different senders can be chosen, and nothing of the others is kept" {
  set_time_limit(120s)
  tab = open_page()
  paste_chat(tab, group_chat)
  expect senders_listed(tab) == ["Cy, 3 messages", "Ann, 2 messages", "Bo, 1 message"]
  expect offered(tab) == ["Cy", "Ann"]

  choose(tab, "First writer", "Ann")
  expect tab.is_disabled("Bring it in") and tab.is_visible("Choose two different senders.")
  tab.press("enter")
  expect tab.is_visible("Choose two different senders.")

  choose(tab, "First writer", "Bo")
  tab.click("Bring it in")
  settle()
  expect fields(tab) == ["Bo", "cake", "Ann", "tea\n\nmore tea"]
  expect lengths(tab) == ["1 word", "3 words"] and counts_shown(tab) == ["cake 1 0", "tea 0 2"]
  expect not tab.screen().contains("zebra")
  tab.click("Add a chat")
  expect tab.value("The exported chat") == ""
}

test "a chat goes after what's there and keeps a name, and cancelling changes nothing" {
  set_time_limit(120s)
  tab = open_with("Dear Bo", "")
  tab.type("First writer's name", "Annie")
  tab.type("Second writer's name", "")
  paste_chat(tab, dashed_chat)
  tab.click("Cancel")
  paste_chat(tab, dashed_chat)
  tab.press("escape")
  expect fields(tab) == ["Annie", "Dear Bo", "", ""]

  paste_chat(tab, dashed_chat)
  tab.click("Bring it in")
  expect lengths(tab) == ["10 words", "7 words"]
  expect fields(tab) == [
    "Annie",
    "Dear Bo\n\nHome soon\n\nbread at 6:30\n\nawww.look  kittens",
    "Bo",
    "Shopping list: bread\nand 2 lemons\n\nhome",
  ]
}

test "a chat's names free will and may, and a link is cut off just after an emoji" {
  set_time_limit(120s)
  tab = open_page()
  paste_chat(tab, chat_of(["Will: May`s tea😘www.x.y", "May: I will, I may"]))
  tab.click("Bring it in")
  expect lengths(tab) == ["2 words", "4 words"]
  expect rows_shown(tab, columns: 3) == ["May`s 1 0", "tea 1 0", "may 0 1", "will 0 1"]
  tab.click("Count emoji")
  expect lengths(tab) == ["3 words", "4 words"] and rows_shown(tab, columns: 3)[2] == "😘 1 0"
}

test "an unknown stamp joins the message above, and a known one with no sender ends it" {
  set_time_limit(120s)
  tab = open_page()
  paste_chat(tab, chat_of([
    "Ann: tea\n[31/01, 20:00] Cy: zebra",
    "Bo: plan\n12.05.2027 14:00 - Ceremony\nthen dinner",
  ]))
  expect senders_listed(tab) == ["Ann, 1 message", "Bo, 1 message"]
  tab.click("Bring it in")
  expect fields(tab) == ["Ann", "tea\n[31/01, 20:00] Cy: zebra", "Bo", "plan"]
  expect lengths(tab) == ["6 words", "1 word"]
}

test "a chat without two senders, or a file that isn't text, is refused with its reason" {
  set_time_limit(120s)
  tab = open_page()
  before = fields(tab)
  for (export, reason) in [
    (nells_letters, "No messages were found"),
    (dashed_chat.lines()[..3].join("\n"), "Only Ann Lee's messages were found"),
  ] {
    paste_chat(tab, export)
    expect tab.is_visible("{reason}, and a keepsake needs two writers.")
    expect tab.is_visible("31/12/2026, 21:05 - Ann: text") and not tab.is_visible("Bring it in")
    tab.click("Cancel")
  }

  tab.click("Add a chat")
  choose_file(tab, "chat.zip", [80, 75, 3, 4, 255])
  expect tab.has_text(css("dialog"), "chat.zip couldn't be read as UTF-8 text.")
  tab.click("Cancel")
  expect fields(tab) == before and tab.is_visible("Sample letters")
}

test "what another tab writes while the senders are being chosen isn't lost" {
  set_time_limit(120s)
  tab = open_with("sea", "gull")
  paste_chat(tab, bracketed_chat)
  paste_text(open_page(), "First writer's text", "sea and tide")
  tab.click("Bring it in")
  expect tab.value("First writer's text") == "sea and tide\n\nthe image omitted my ears"
}

test "undoing a clear keeps a chat that has been brought in since" {
  tab = open_with("sea", "gull")
  tab.click("Clear both")
  paste_chat(tab, bracketed_chat)
  tab.click("Bring it in")
  tab.click("Undo")
  expect fields(tab) == ["Bo", "sea\n\ngoodnight moon", "Ann", "gull\n\nthe image omitted my ears"]
}

test "a double click on Continue doesn't skip the choice of writers" {
  tab = open_with("sea", "gull")
  tab.click("Add a chat")
  tab.paste("The exported chat", dashed_chat)
  tab.double_click("Continue")
  expect tab.is_visible("Bring it in")
}

test "a chat can be brought in with just the keyboard" {
  tab = open_with("", "")
  tab.press_in("Add a chat", "enter")
  expect tab.is_focused("The exported chat")
  tab.paste("The exported chat", group_chat)
  for key in ["tab", "tab", "tab", "enter"] { tab.press(key) }
  expect tab.is_focused(role(:field, "First writer: Ann"))
  for key in ["down", "tab", "up", "tab", "tab", "enter"] { tab.press(key) }
  expect fields(tab) == ["Ann", "cake", "Bo", "tea\n\nmore tea"] and tab.is_focused("Add a chat")
}

test "the dialog fits a phone, with many senders and long names" {
  set_time_limit(120s)
  tab = open_ann_and_bo()
  tab.resize(360, 740)
  tab.type("First writer's name", "W".repeat(40))
  export = List.filled_by(30, i => "1/2/27, 9:05 - {"W".repeat(60)}{i}: hi").join("\n")
  paste_chat(tab, export)
  settle()
  box = tab.bounding_box(css("dialog"))
  expect box.width <= 360.0 and box.height <= 740.0
  expect not tab.overflows_horizontally(css("dialog"))
  tab.click("Bring it in")
  expect not tab.overflows_horizontally(css("html"))
}
