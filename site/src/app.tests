import colors
import json
import test_tabs { css, open_tab }
import ./rules/helpers { desk_of }
import ./views/steps { entry, is_saved, open_desk }

with test_tabs

test "every screen fits a phone" {
  set_time_limit(120s)
  tab = open_tab("/")
  tab.resize(360, 740)
  for screen in ["Desk key", "House colors", "Charts"] {
    tab.click(css("[role=tab]", text: screen))
    expect not tab.overflows_horizontally(css("html"))
  }
}

test "work goes on when the browser's storage is full, and can be saved as a file" {
  set_time_limit(120s)
  tab = open_desk(desk_of("a=Red", ["a"]))
  tab.set_storage_full(true)
  tab.press_in("Teal", "enter")
  tab.click(entry(0, "a"))
  tab.click("Check Gray print")
  tab.click("Save")
  expect tab.downloads()[0].text().contains(`"name":"a","swatch":3`)
  expect not tab.is_checked("Check Gray print")
}

test "every field follows another tab's desk, and leaving it untouched changes nothing" {
  set_time_limit(240s)
  var theirs = desk_of("x=Teal y=Sand", ["x y"])
  theirs.house.least_gap = 20
  _ = theirs.house.set_name(0, "Ink")
  _ = theirs.house.set_color(0, colors.rgb(0, 0, 0))
  (opener, field, shown) = each(
    ("Edit a b", "Headline", "x y"),
    ("a, Red", "Name in every chart", "x"),
    ("House colors", "Name of color 1", "Ink"),
    ("House colors", "Hex for Ink", "#000000"),
    ("House colors", "input[type=range]", "20"),
  )

  target = if field.has('[') { css(field) } else { Text(field) }
  tab = open_desk(desk_of("a=Red b=Gold", ["a b"]))
  tab.click(opener)
  tab.store(:local, "desk", json.encode(theirs))
  expect tab.value(target) == shown
  tab.press_in(target, "enter")
  if tab.is_visible("Done") { tab.click("Done") }
  expect is_saved(tab, theirs)
}

test "the keys undo and redo a change wherever it was made" {
  set_time_limit(240s)
  (opener, control) = each(
    ("Gray print", "Check Gray print"),
    ("Desk key", "Lock a"),
    ("House colors", "Restore the defaults"),
    ("Edit a b", "Donut"),
    ("a, Red", "Lock this color"),
  )

  var before = desk_of("a=Red b=Gold", ["a b"])
  before.house.least_gap = 20
  tab = open_desk(before)
  tab.click(opener)
  tab.click(control)
  after = tab.stored(:local, "desk")
  tab.press("ctrl+z")
  expect is_saved(tab, before) and after != json.encode(before)
  tab.press("ctrl+shift+z")
  expect tab.stored(:local, "desk") == after
}

test "random use doesn't make the page panic" {
  set_time_limit(480s)
  tab = open_desk(desk_of("a=Red! b=Olive c=Gold d=Sky e=Red", ["a b c d", "e b"]))
  tab.run_random_steps(120)
}
