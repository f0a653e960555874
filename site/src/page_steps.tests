// Steps that several files of page tests share.
import test_tabs { BrowserTab, css, open_tab, wait }

// Ann's text has 20 words and Bo's has 5. So Ann has more of "home", but Bo has the same rate.
pub const anns_text = """
  Sea, sea, sea, sea, sea, sea. Home, home, home, home!
  Gull gull gull. Bread. The tide and the moon and.
  """
pub const bos_text = "Bread, bread, bread. Home. Oven."

pub fn settle() { wait(6s) }

pub fn open_page() -> BrowserTab {
  tab = open_tab("/")
  tab.resize(1280, 900)
  tab.set_frame_rate(4)
  settle()
  tab
}

pub fn paste_text(tab: BrowserTab, target: Str, text: Str) {
  tab.type(target, "")
  tab.paste(target, text)
}

pub fn open_ann_and_bo() -> BrowserTab {
  tab = open_page()
  tab.type("First writer's name", "Ann")
  tab.type("Second writer's name", "Bo")
  paste_text(tab, "First writer's text", anns_text)
  paste_text(tab, "Second writer's text", bos_text)
  settle()
  tab
}

// What the picture tells a screen reader.
pub fn description(tab: BrowserTab) -> Text { tab.name_of(css("canvas")) }
