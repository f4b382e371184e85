import test_tabs { BrowserTab, css, open_tab }

with test_tabs

fn open_house() -> BrowserTab {
  tab = open_tab("/")
  tab.click("House colors")
  tab
}

fn enter(tab: BrowserTab, field: Str, text: Str) {
  tab.type(field, text)
  tab.press("enter")
}

test "each color lists those that it looks like, at the chosen strictness" {
  set_time_limit(120s)
  tab = open_house()
  expect tab.texts(css(".lookalikes")).join("|")
    == "Plum|Olive|Sky and Sand|Olive|Gold and Sand|Navy|Red and Teal|Gold and Sky"
  tab.type(css("input[type=range]"), "3")
  expect tab.texts(css(".lookalikes")).join("|")
    == "Nothing|Nothing|Sky|Nothing|Gold|Nothing|Nothing|Nothing"
  tab.click("Restore the defaults")
  expect tab.value(css("input[type=range]")) == "10"
}

test "Restore the defaults ticks every view without asking, and is one step to undo" {
  set_time_limit(120s)
  tab = open_tab("/")
  tab.click("Check Gray print")
  expect tab.is_visible("3 clashes to clear")
  tab.click("House colors")
  tab.click("Restore the defaults")
  expect tab.count(css("dialog")) == 0
  tab.click("Charts")
  expect tab.is_checked("Check Gray print") and tab.is_visible("5 clashes to clear")
  tab.click("Undo")
  expect not tab.is_checked("Check Gray print") and tab.is_visible("3 clashes to clear")
}

test "a darker Navy clears its clash with Plum, and Undo puts the field back" {
  set_time_limit(120s)
  tab = open_house()
  enter(tab, "Hex for Navy", "000820")
  expect tab.value("Hex for Navy") == "#000820"
  tab.click("Undo")
  expect tab.value("Hex for Navy") == "#14304f"
  tab.click("Redo")
  enter(tab, "Name of color 1", "Midnight")
  tab.click("Charts")
  expect tab.is_visible("4 clashes to clear") and tab.texts(css(".swatch"))[0] == "Midnight"
}

test "a color or a name that can't be used is refused" {
  set_time_limit(120s)
  (field, text, before) = each(
    ("Hex for Red", "reddish", "#c8372d"),
    ("Hex for Red", "#ff000080", "#c8372d"),
    ("Hex for Red", "#14304F", "#c8372d"),
    ("Name of color 2", "navy", "Red"),
    ("Name of color 2", " ", "Red"),
    ("Name of color 2", "\u{a0}", "Red"),
  )

  tab = open_house()
  enter(tab, field, text)
  expect tab.count(css(".toast")) == 1 and tab.value(field) == before and tab.is_disabled("Undo")
}

test "a color's row shows it in each view" {
  set_time_limit(120s)
  tab = open_house()
  for at, seen in ["109, 109, 109", "134, 120, 39", "98, 89, 42", "220, 0, 54"] {
    chip = css("tbody tr:nth-child(2) td:nth-child({at + 3}) .color-chip")
    expect tab.attribute(chip, "style")?.contains("rgb({seen})") == true
  }
}
