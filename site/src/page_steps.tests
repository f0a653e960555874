// Steps that several files of page tests share.
import json
import test_tabs { BrowserTab, css, open_blank_tab, wait }
import ./sketch { Dot, Sketch }
import ./writers { Writer }

// Ann's text has 20 words and Bo's has 5. So Ann has more of "home", but Bo has the same rate.
pub const anns_text = """
  Sea, sea, sea, sea, sea, sea. Home, home, home, home!
  Gull gull gull. Bread. The tide and the moon and.
  """
pub const bos_text = "Bread, bread, bread. Home. Oven."

// No container has room for it.
pub const endless: Text = "m{"e".repeat(300)}ow"

pub fn settle() { wait(6s) }

pub fn open_page() -> BrowserTab { show_page(open_blank_tab()) }

// The texts go in through storage, which saves packing the sample first.
pub fn open_with(first_text: Text, second_text: Text) -> BrowserTab {
  tab = open_blank_tab()
  tab.store(:local, "first-writer", json.encode(Writer { name: "Ann", text: first_text }))
  tab.store(:local, "second-writer", json.encode(Writer { name: "Bo", text: second_text }))
  show_page(tab)
}

pub fn open_ann_and_bo() -> BrowserTab { open_with(anns_text, bos_text) }

fn show_page(tab: BrowserTab) -> BrowserTab {
  tab.resize(1280, 900)
  tab.visit("/")
  tab.set_frame_rate(2)
  settle()
  tab
}

pub fn paste_text(tab: BrowserTab, target: Str, text: Str) {
  tab.type(target, "")
  tab.paste(target, text)
}

pub fn paste_chat(tab: BrowserTab, export: Str) {
  tab.click("Add a chat")
  tab.paste("The exported chat", export)
  tab.click("Continue")
}

pub fn chat_of(messages: List<Text>) -> Text {
  messages.map(message => "31/12/2026, 21:05 - {message}").join("\n")
}

// The points that a stroke goes through, in the picture's units.
pub type Corners = List<(Int, Int)>

pub fn store_drawing(tab: BrowserTab, strokes: List<Corners>) {
  dots = strokes.map(corners => corners.map(((x, y)) => Dot { x, y }))
  tab.store(:local, "drawing", json.encode(Sketch { strokes: dots }))
}

pub fn pour_into_drawing(tab: BrowserTab, strokes: List<Corners>) {
  store_drawing(tab, strokes)
  tab.click("Yours")
}

// Each writer's name and text.
pub fn fields(tab: BrowserTab) -> List<Text> {
  ["First", "Second"].flat_map(side => [
    tab.value("{side} writer's name"),
    tab.value("{side} writer's text"),
  ])
}

// What the picture tells a screen reader.
pub fn description(tab: BrowserTab) -> Text { tab.name_of(css("canvas")) }

pub fn caption(tab: BrowserTab) -> Text {
  [only] = tab.texts(css(".caption")) else panic("the picture has one caption")
  only
}

pub fn legend(tab: BrowserTab) -> List<Text> { tab.texts(css(".legend li")) }
pub fn lengths(tab: BrowserTab) -> List<Text> { tab.texts(css(".length")) }

// The word that's on the card.
pub fn featured(tab: BrowserTab) -> Text { tab.texts(css(".word-card h2"))[0] }

// The words that are listed as not fitting.
pub fn unplaced_words(tab: BrowserTab) -> List<Text> { tab.texts(css("#left-out li")) }

// The table's rows in order, each cut down to its first few cells.
pub fn rows_shown(tab: BrowserTab, columns: Size = 6) -> List<Text> {
  tab.texts(css("tbody td")).chunks(6).map(cells => cells[..columns].join(" "))
}

// Each row's word, in small letters, and its two counts.
pub fn counts_shown(tab: BrowserTab) -> List<Text> {
  rows_shown(tab, columns: 3).map(row => row.lower_ascii()).sorted()
}

pub fn saved_png(tab: BrowserTab) -> List<u8> {
  before = tab.downloads().size
  tab.click("Save the picture")

  // The browser encodes the file in real time, which the test's clock skips over. So this keeps
  // asking, and the test's own time limit ends it if no file comes.
  while tab.downloads().size == before { wait(50ms) }
  tab.downloads()[before].body
}
