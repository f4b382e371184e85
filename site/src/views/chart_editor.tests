import test_tabs { BrowserTab, css, open_tab, role }
import ../rules/desk { Desk }
import ../rules/helpers { desk_of }
import ./steps { chosen_patterns, enter_subjects, members, open_desk, saved_colors, ticked }

with test_tabs

test "a first chart is made from a typed list, and its subjects get colors at once" {
  set_time_limit(120s)
  tab = open_desk(Desk())
  expect tab.is_visible("No charts yet") and not tab.is_visible("Ready to print")
  tab.click("Add the first chart")
  expect tab.is_focused("Headline")
  enter_subjects(tab, "Peru, Chile, peru, Bolivia")
  tab.type("Headline", "Copper")
  tab.press("escape")
  expect tab.texts(css(".chart h3")) == ["Copper"]
  expect tab.texts(css(".entry")) == ["Peru", "Chile", "Bolivia"]
  expect saved_colors(tab) == "Bolivia=Gold Chile=Red Peru=Navy"
}

test "a new chart that's left blank isn't kept" {
  set_time_limit(120s)
  tab = open_tab("/")
  tab.click("Add a chart")
  tab.click("Done")
  expect tab.count(css(".chart")) == 12
}

// Whether all of Done is inside the dialog and the window, with no message over it.
fn is_done_clear(tab: BrowserTab, height: Int) -> Bool {
  (done, editor) = (tab.bounding_box("Done"), tab.bounding_box(role(:dialog)))
  toasts = if tab.count(css(".toast")) == 0 { [] } else { tab.bounding_boxes(css(".toast")) }
  done.y >= max(editor.y, 0.0)
    and done.y + done.height <= min(editor.y + editor.height, F64(height))
    and not toasts.any(toast => toast.overlaps(done))
}

test "Done is in view on a laptop when a chart has seven subjects" {
  set_time_limit(120s)
  tab = open_tab("/")
  tab.resize(1366, 800)
  tab.click("Edit Seats in the Commons")
  enter_subjects(tab, "Britain")
  expect members(tab).size == 7 and is_done_clear(tab, 800)
}

test "the messages don't cover Done on a laptop when a chart has five subjects" {
  set_time_limit(120s)
  tab = open_tab("/")
  tab.resize(1366, 800)
  tab.click("Edit Voting intention")
  for name in ["Finance", "Coal"] { enter_subjects(tab, name) }
  expect tab.has_text(css(".toasts"), "Coal and Conservative still look alike")
  expect tab.count(css(".toast")) == 2 and is_done_clear(tab, 800)
}

test "Done stays clear in any window, however long the chart and however many the messages" {
  set_time_limit(240s)
  for (width, height) in [(1366, 800), (1024, 600), (360, 740)] {
    tab = open_desk(Desk())
    tab.resize(width, height)
    tab.click("Add a chart")
    for names in ["a", "b, c, d", "e", "f, g", "h", "i, j, k, l, m, n, o, p, q, r, s, t"] {
      enter_subjects(tab, names)
      expect is_done_clear(tab, height)
    }

    expect tab.count(css(".toast")) == 12
    tab.focus("Delete chart")
    expect is_done_clear(tab, height)
    tab.click("Done")
    expect tab.count(role(:dialog)) == 0
    tab.close()
  }
}

test "the layout and the ticks decide what's flagged" {
  set_time_limit(120s)
  tab = open_desk(desk_of("a=Red b=Gold c=Olive", ["a b c"]))
  tab.click("Edit a b c")
  expect not tab.is_checked("a and c")
  tab.click("Donut")
  expect tab.is_checked("a and c") and tab.texts(css(".pairs .clashing")) == ["a and c"]
  tab.click("a and c")
  expect tab.texts(css(".layouts [aria-pressed=true]")) == ["Map or other"]
  tab.click("Done")
  expect tab.is_visible("Ready to print")
}

test "a tick in another layout replaces a map's set-aside ticks" {
  set_time_limit(120s)
  tab = open_tab("/")
  tab.click("Edit Europe’s power grid")
  tab.click("Stacked bars")
  tab.click("Britain and France")
  expect tab.texts(css(".layouts [aria-pressed=true]")) == ["Map or other"]
  expect ticked(tab) == [
    "Britain and France",
    "Britain and Germany",
    "France and Spain",
    "Germany and Poland",
    "Italy and Poland",
    "Italy and Spain",
  ]
}

test "reordering a stack can part two subjects that clash" {
  set_time_limit(120s)
  tab = open_desk(desk_of("a=Red b=Olive c=Gold", ["a b c"]))
  tab.click("Edit a b c")
  tab.press_in(css(".order li:nth-child(2) button"), "space")
  tab.press("down")
  tab.press("space")
  tab.click("Done")
  expect tab.texts(css(".entry")) == ["a", "c", "b"] and tab.is_visible("Ready to print")
}

test "a subject can be removed, and a chart deleted and brought back" {
  set_time_limit(120s)
  tab = open_desk(desk_of("a=Red b=Gold", ["a b"]))
  tab.click("Edit a b")
  tab.click(css(".chip:nth-child(2) .chip-remove"))
  expect saved_colors(tab) == "a=Red"
  tab.click("Delete chart")
  expect tab.is_visible("No charts yet")
  tab.click("Undo")
  expect tab.texts(css(".entry")) == ["a"] and tab.count(role(:dialog)) == 0
}

test "the editor closes for good if another tab deletes its chart" {
  set_time_limit(120s)
  (tab, other) = (open_tab("/"), open_tab("/"))
  for each_tab in [tab, other] { each_tab.click("Edit Inflation cools") }
  other.click("Delete chart")
  other.click("Undo")
  expect tab.count(role(:dialog)) == 0
}

test "Ctrl+Z takes back a tick without leaving the editor" {
  set_time_limit(120s)
  tab = open_desk(desk_of("a=Red b=Gold c=Olive", ["a b c"]))
  tab.click("Edit a b c")
  tab.click("a and b")
  tab.press("ctrl+z")
  expect tab.is_checked("a and b")
  expect tab.texts(css(".layouts [aria-pressed=true]")) == ["Stacked bars"]
}

test "a pattern is set for one chart, even on a locked subject, and is one step to undo" {
  set_time_limit(120s)
  tab = open_desk(desk_of("a=Red! b=Olive!", ["a b", "b a"]))
  tab.click("Edit a b")
  tab.click("Make a striped")
  tab.click("Make a dotted")
  expect chosen_patterns(tab) == ["dotted", "plain"] and tab.texts(css(".whose")) == ["a", "b"]
  expect tab.count(css(".pairs .clashing, .editor .flag")) == 0
  expect tab.count(css(".order [fill='url(#white_dots)']")) == 1
  tab.press("ctrl+z")
  tab.click("Done")
  expect tab.count(css("#chart-0 .flag")) == 0 and tab.count(css("#chart-1 .flag")) == 1
  expect tab.count("a, Red, striped, locked") == 1 and tab.count("a, Red, locked") == 1
  expect tab.is_visible("1 clash to clear") and saved_colors(tab) == "a=Red b=Olive"
}

test "a pattern follows its subject to another place and another name" {
  set_time_limit(120s)
  tab = open_desk(desk_of("a=Red b=Navy c=Gold", ["a b c"]))
  tab.click("Edit a b c")
  tab.click("Make b dotted")
  tab.press_in(css(".order li:nth-child(2) button"), "space")
  tab.press("down")
  tab.press("space")
  expect chosen_patterns(tab) == ["plain", "plain", "dotted"]
  tab.click("Done")
  tab.click("b, Navy, dotted")
  tab.type("Name in every chart", "z")
  tab.click("Done")
  expect tab.is_visible("z, Navy, dotted")
}
