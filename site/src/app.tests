import test_tabs { BrowserTab, css, wait }
import ./page_steps {
  anns_text, caption, description, legend, lengths, open_ann_and_bo, open_page, open_with,
  paste_text, rows_shown, settle,
}

with test_tabs

test "the page opens on a cat that's full of the sample letters" {
  set_time_limit(120s)
  tab = open_page()
  expect tab.color_at(css("canvas"), 5.0, 5.0).a == 0
  expect tab.color_at(css("canvas"), 600.0, 300.0).a == 255
  expect legend(tab) == ["Nell", "Both", "Tomás"]
  expect description(tab).starts_with("The largest words: love, Biscuit, home")
}

test "the example in README.md runs as it's shown" {
  set_time_limit(120s)
  tab = open_page()
  tab.click("Use your own")
  tab.type("First writer's name", "Ann")
  tab.type("Second writer's name", "Bo")
  tab.paste("First writer's text", "Tea, tea and jam. Home!")
  tab.paste("Second writer's text", "Home, sweet home. Jam, bread, bread, bread and the cat.")
  settle()
  expect lengths(tab) == ["5 words", "10 words"] and caption(tab) == "All 6 words fit."
  expect rows_shown(tab) == [
    "home 1 2 200.0 200.0 Both",
    "tea 2 0 400.0 0.0 Ann",
    "bread 0 3 0.0 300.0 Bo",
    "jam 1 1 200.0 100.0 Both",
    "cat 0 1 0.0 100.0 Bo",
    "sweet 0 1 0.0 100.0 Bo",
  ]
  expect description(tab) == "The largest words: home, tea, bread, jam, cat"
  for (end, largest) in [("What they share", "home"), ("Their favorites", "tea")] {
    tab.click(end)
    settle()
    expect description(tab).starts_with("The largest words: {largest}, ")
  }
}

test "the texts, the names and the slider survive a reload" {
  tab = open_with("", "")
  tab.type("First writer's name", "Ada")
  paste_text(tab, "First writer's text", anns_text)
  tab.click("Their favorites")
  tab.reload()
  expect tab.value("First writer's text") == anns_text and tab.value("Emphasis") == "100"
  expect legend(tab) == ["Ada", "Both", "Bo"]
}

test "the page goes on working when the browser has no room to save" {
  set_time_limit(120s)
  tab = open_ann_and_bo()
  tab.set_storage_full(true)
  paste_text(tab, "Second writer's text", "cake cake")
  tab.click("Their favorites")
  settle()
  expect description(tab) == "The largest words: cake, sea, home, gull, Bread"
}

// The alpha of the canvas at a point in the picture's units.
fn opacity_at(tab: BrowserTab, x: F64, y: F64) -> Int {
  scale = tab.bounding_box(css("canvas")).width / 1000.0
  tab.color_at(css("canvas"), x * scale, y * scale).a
}

// The tip of the cat's tail is outside the heart, and the heart's left lobe is outside the cat.
fn shows_heart(tab: BrowserTab) -> Bool {
  opacity_at(tab, 70.0, 570.0) == 0 and opacity_at(tab, 280.0, 100.0) == 255
}

test "choosing a container pours the words into it" {
  tab = open_ann_and_bo()
  expect not shows_heart(tab)
  tab.click("Heart")
  wait(2s)
  expect tab.attribute(css("canvas"), "aria-busy") == "true" and not shows_heart(tab)
  settle()
  expect tab.attribute(css("canvas"), "aria-busy") == "false" and shows_heart(tab)
  expect tab.attribute("Heart", "aria-pressed") == "true"
}

test "changes that are made during a pour all arrive" {
  set_time_limit(120s)
  tab = open_ann_and_bo()
  tab.click("Whale")
  wait(1s)
  tab.click("Teapot")
  tab.click("What they share")
  tab.click("Heart")
  settle()
  expect shows_heart(tab) and description(tab).starts_with("The largest words: home, bread")
}

test "with reduced motion, the words are in the new container at once" {
  tab = open_ann_and_bo()
  tab.set_reduced_motion(true)
  tab.click("Heart")
  wait(300ms)
  expect shows_heart(tab)
}

test "the page fits a phone" {
  tab = open_page()
  tab.resize(360, 740)
  expect not tab.overflows_horizontally(css("html"))
}

test "the page fits a phone with the longest names" {
  set_time_limit(120s)
  tab = open_ann_and_bo()
  tab.resize(360, 740)
  for name in ["margaret.featherstonehaugh@example.co.uk", "W".repeat(40), "W ".repeat(20)] {
    tab.type("First writer's name", name)
    expect not tab.overflows_horizontally(css("html"))
  }
}

test "a second tab follows the first, and neither undoes the other's choice" {
  set_time_limit(120s)
  tab = open_ann_and_bo()
  other = open_page()
  tab.click("Heart")
  other.click("What they share")
  settle()
  expect shows_heart(other) and description(tab).starts_with("The largest words: home, bread")
}

test "nothing goes wrong under random use" {
  set_time_limit(180s)
  open_ann_and_bo().run_random_steps(60)
}
