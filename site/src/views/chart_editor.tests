import test_tabs { BrowserTab, css, open_tab, role }
import ../rules/desk { Desk }
import ../rules/chart { ChartId }
import ../rules/helpers { desk_of, pair_of }
import ./steps {
  correct, enter_subjects, field, members, open_desk, saved_colors, start_correction, ticked,
}

with test_tabs

test "a first chart is made from a typed list, and its subjects get colors at once" {
  set_time_limit(120s)
  tab = open_desk(Desk())
  expect tab.is_visible("No charts yet") and not tab.is_visible("Ready to print")
  tab.click("Add the first chart")
  expect tab.is_focused("Headline")
  enter_subjects(tab, "Peru, Chile, peru, Bolivia")
  tab.type("Headline", "Copper")
  tab.press("escape")
  expect tab.texts(css(".chart h3")) == ["Copper"]
  expect tab.texts(css(".entry")) == ["Peru", "Chile", "Bolivia"]
  expect saved_colors(tab) == "Bolivia=Gold Chile=Red Peru=Navy"
}

test "a new chart that's left blank isn't kept" {
  set_time_limit(120s)
  tab = open_tab("/")
  tab.click("Add a chart")
  tab.click("Done")
  expect tab.count(css(".chart")) == 12
}

test "the editor says what was recolored to let a subject in" {
  set_time_limit(120s)
  tab = open_desk(desk_of("a=Red! b=Red", ["a", "b"]))
  tab.click("Edit a")
  enter_subjects(tab, "b")
  expect tab.is_visible("b’s color was taken here, so b is now Navy. That disturbed 1 other chart.")
  tab.click("Done")
  tab.click("Undo")
  expect saved_colors(tab) == "a=Red b=Red"
}

test "pasted names get one recoloring, which suits the places that they end up in" {
  set_time_limit(120s)
  tab = open_desk(desk_of("a=Red! b=Red c=Plum", ["a", "b", "c"]))
  tab.click("Edit a")
  tab.paste(field(), "b\nc\n")
  expect tab.is_visible("b’s color was taken here, so b is now Gold. That disturbed 1 other chart.")
  expect saved_colors(tab) == "a=Red b=Gold c=Plum" and members(tab).size == 3
}

test "a corrected name is given room in the place of the one that it replaces" {
  set_time_limit(120s)
  tab = open_desk(desk_of("a=Plum! typo=Sky b=Teal! c=Red! d=Red", ["a typo b c", "d"]))
  tab.click("Edit a typo b c")
  correct(tab, "typo", "d")
  tab.click("Done")
  expect tab.texts(css("#chart-0 .entry .name")) == ["a", "d", "b", "c"]
  expect saved_colors(tab) == "a=Plum b=Teal c=Red d=Gold"
}

test "a corrected name takes over the ticks in a map, and one Undo gives them back" {
  set_time_limit(120s)
  tab = open_tab("/")
  tab.click("Edit Europe’s power grid")
  before = ticked(tab)
  correct(tab, "France", "French Republic")
  expect ticked(tab) == [
    "Britain and French Republic",
    "French Republic and Germany",
    "French Republic and Italy",
    "French Republic and Spain",
    "Germany and Poland",
  ]

  tab.click("Done")
  expect saved_colors(tab).contains("French Republic=Navy") and tab.is_visible("4 clashes to clear")
  tab.click("Undo")
  tab.click("Edit Europe’s power grid")
  expect ticked(tab) == before and before.count(pair => pair.contains("France")) == 4
}

// A map in which Spain and a misspelled Portugal touch. The real one is in another chart.
fn open_iberia(color: Str) -> BrowserTab {
  var desk = desk_of("Spain=Gold! Portugl=Red Portugal={color}", ["Spain Portugl", "Portugal"])
  border = pair_of(desk, "Spain", "Portugl")
  desk.arrange_chart(ChartId(0), chart => chart.set_touching(border, true))
  tab = open_desk(desk)
  tab.click("Edit Spain Portugl")
  tab
}

test "a name that's corrected to another chart's subject is flagged beside its new neighbor" {
  set_time_limit(120s)
  tab = open_iberia("Sky")
  correct(tab, "Portugl", "Portugal")
  expect ticked(tab) == ["Portugal and Spain"] and saved_colors(tab) == "Portugal=Sky Spain=Gold"
  tab.click("Done")
  expect tab.texts(css(".flags p")) == ["Portugal and Spain look alike in gray print"]
}

test "room is made for a corrected name with the ticks that it takes over in mind" {
  set_time_limit(120s)
  tab = open_iberia("Gold")
  correct(tab, "Portugl", "Portugal")
  expect ticked(tab) == ["Portugal and Spain"] and saved_colors(tab) == "Portugal=Navy Spain=Gold"
}

test "only the first newcomer to join takes the ticks, even if the old name was erased first" {
  set_time_limit(120s)
  tab = open_iberia("Sky")
  start_correction(tab, "Portugl")
  if each(false, true) { tab.type(field(), "") } else { tab.press("ctrl+a") }
  tab.paste(field(), "Spain, {"x".repeat(41)}, Andorra, Portugal")
  expect members(tab) == ["Spain", "Andorra", "Portugal"]
  expect ticked(tab) == ["Andorra and Spain"]
}

test "a subject that's removed leaves no ticks for the next to be added" {
  set_time_limit(120s)
  tab = open_iberia("Sky")
  tab.click(css(".chip:nth-child(2) .chip-remove"))
  enter_subjects(tab, "Portugal, Portugl")
  expect members(tab).size == 3 and ticked(tab) == []
}

test "a corrected name takes over neither the old color nor its lock" {
  set_time_limit(120s)
  tab = open_desk(desk_of("Frnace=Plum! Spain=Gold", ["Frnace Spain"]))
  tab.click("Edit Frnace Spain")
  correct(tab, "Frnace", "France")
  tab.click("Done")
  expect tab.texts(css(".entry .name")) == ["France", "Spain"] and tab.count(css(".toast")) == 0
  expect tab.is_visible("France, Navy")
  tab.click("Desk key")
  expect tab.texts(css(".band:nth-of-type(6) li")) == ["Frnace (locked)"]
}

// Whether all of Done is inside the dialog and the window, with no message over it.
fn is_done_clear(tab: BrowserTab, height: Int) -> Bool {
  (done, editor) = (tab.bounding_box("Done"), tab.bounding_box(role(:dialog)))
  toasts = if tab.count(css(".toast")) == 0 { [] } else { tab.bounding_boxes(css(".toast")) }
  done.y >= max(editor.y, 0.0)
    and done.y + done.height <= min(editor.y + editor.height, F64(height))
    and not toasts.any(toast => toast.overlaps(done))
}

test "Done is in view on a laptop when a chart has seven subjects" {
  set_time_limit(120s)
  tab = open_tab("/")
  tab.resize(1366, 800)
  tab.click("Edit Seats in the Commons")
  enter_subjects(tab, "Britain")
  expect members(tab).size == 7 and is_done_clear(tab, 800)
}

test "the messages don't cover Done on a laptop when a chart has five subjects" {
  set_time_limit(120s)
  tab = open_tab("/")
  tab.resize(1366, 800)
  tab.click("Edit Voting intention")
  for name in ["Finance", "Coal"] { enter_subjects(tab, name) }
  expect tab.has_text(css(".toasts"), "Coal and Conservative still look alike")
  expect tab.count(css(".toast")) == 2 and is_done_clear(tab, 800)
}

test "Done stays clear in any window, however long the chart and however many the messages" {
  set_time_limit(240s)
  for (width, height) in [(1366, 800), (1024, 600), (360, 740)] {
    tab = open_desk(Desk())
    tab.resize(width, height)
    tab.click("Add a chart")
    for names in ["a", "b, c, d", "e", "f, g", "h", "i, j, k, l, m, n, o, p, q, r, s, t"] {
      enter_subjects(tab, names)
      expect is_done_clear(tab, height)
    }

    expect tab.count(css(".toast")) == 12
    tab.focus("Delete chart")
    expect is_done_clear(tab, height)
    tab.click("Done")
    expect tab.count(role(:dialog)) == 0
    tab.close()
  }
}

test "a ninth subject is turned away, and the first eight are kept" {
  set_time_limit(120s)
  tab = open_desk(Desk())
  tab.click("Add a chart")
  enter_subjects(tab, "a, b, c, d, e, f, g, h, i")
  expect tab.is_visible(
    "i wasn’t added. There are eight colors, so a chart can show eight subjects."
  )
  expect tab.count(css(".pairs label")) == 28
}

test "the layout and the ticks decide what's flagged" {
  set_time_limit(120s)
  tab = open_desk(desk_of("a=Red b=Gold c=Olive", ["a b c"]))
  tab.click("Edit a b c")
  expect not tab.is_checked("a and c")
  tab.click("Donut")
  expect tab.is_checked("a and c") and tab.texts(css(".pairs .clashing")) == ["a and c"]
  tab.click("a and c")
  expect tab.texts(css(".layouts [aria-pressed=true]")) == ["Map or other"]
  tab.click("Done")
  expect tab.is_visible("Ready to print")
}

test "a tick in another layout replaces a map's set-aside ticks" {
  set_time_limit(120s)
  tab = open_tab("/")
  tab.click("Edit Europe’s power grid")
  tab.click("Stacked bars")
  tab.click("Britain and France")
  expect tab.texts(css(".layouts [aria-pressed=true]")) == ["Map or other"]
  expect ticked(tab) == [
    "Britain and France",
    "Britain and Germany",
    "France and Spain",
    "Germany and Poland",
    "Italy and Poland",
    "Italy and Spain",
  ]
}

test "reordering a stack can part two subjects that clash" {
  set_time_limit(120s)
  tab = open_desk(desk_of("a=Red b=Olive c=Gold", ["a b c"]))
  tab.click("Edit a b c")
  tab.press_in(css(".order li:nth-child(2) button"), "space")
  tab.press("down")
  tab.press("space")
  tab.click("Done")
  expect tab.texts(css(".entry")) == ["a", "c", "b"] and tab.is_visible("Ready to print")
}

test "a subject can be removed, and a chart deleted and brought back" {
  set_time_limit(120s)
  tab = open_desk(desk_of("a=Red b=Gold", ["a b"]))
  tab.click("Edit a b")
  tab.click(css(".chip:nth-child(2) .chip-remove"))
  expect saved_colors(tab) == "a=Red"
  tab.click("Delete chart")
  expect tab.is_visible("No charts yet")
  tab.click("Undo")
  expect tab.texts(css(".entry")) == ["a"] and tab.count(role(:dialog)) == 0
}

test "the editor closes for good if another tab deletes its chart" {
  set_time_limit(120s)
  (tab, other) = (open_tab("/"), open_tab("/"))
  for each_tab in [tab, other] { each_tab.click("Edit Inflation cools") }
  other.click("Delete chart")
  other.click("Undo")
  expect tab.count(role(:dialog)) == 0
}

test "Ctrl+Z takes back a tick without leaving the editor" {
  set_time_limit(120s)
  tab = open_desk(desk_of("a=Red b=Gold c=Olive", ["a b c"]))
  tab.click("Edit a b c")
  tab.click("a and b")
  tab.press("ctrl+z")
  expect tab.is_checked("a and b")
  expect tab.texts(css(".layouts [aria-pressed=true]")) == ["Stacked bars"]
}

// The patterns that are chosen in the editor, in the chart's order.
fn chosen(tab: BrowserTab) -> List<Text> {
  tab.texts(css(".patterns [aria-pressed=true]")).map(word => word.lower_ascii())
}

test "a pattern is set for one chart, even on a locked subject, and is one step to undo" {
  set_time_limit(120s)
  tab = open_desk(desk_of("a=Red! b=Olive!", ["a b", "b a"]))
  tab.click("Edit a b")
  tab.click("Make a striped")
  tab.click("Make a dotted")
  expect chosen(tab) == ["dotted", "plain"] and tab.texts(css(".whose")) == ["a", "b"]
  expect tab.count(css(".pairs .clashing, .editor .flag")) == 0
  expect tab.count(css(".order [fill='url(#white_dots)']")) == 1
  tab.press("ctrl+z")
  tab.click("Done")
  expect tab.count(css("#chart-0 .flag")) == 0 and tab.count(css("#chart-1 .flag")) == 1
  expect tab.count("a, Red, striped, locked") == 1 and tab.count("a, Red, locked") == 1
  expect tab.is_visible("1 clash to clear") and saved_colors(tab) == "a=Red b=Olive"
}

test "a corrected name takes over the pattern, but one that's entered afresh is plain" {
  set_time_limit(120s)
  tab = open_desk(desk_of("Solar=Gold Wnd=Sky", ["Solar Wnd"], layout: :lines))
  tab.click("Edit Solar Wnd")
  tab.click("Make Wnd dashed")
  correct(tab, "Wnd", "Wind")
  expect chosen(tab) == ["plain", "dashed"]
  expect tab.texts(css(".whose")) == ["Solar", "Wind not needed"]

  tab.click("Donut")
  tab.reload()
  tab.click("Edit Solar Wnd")
  expect chosen(tab) == ["plain", "striped"]

  tab.click(css(".chip:nth-child(2) .chip-remove"))
  enter_subjects(tab, "Wind")
  expect chosen(tab) == ["plain", "plain"] and tab.texts(css(".whose")) == ["Solar", "Wind"]
}

test "a pattern follows its subject to another place and another name" {
  set_time_limit(120s)
  tab = open_desk(desk_of("a=Red b=Navy c=Gold", ["a b c"]))
  tab.click("Edit a b c")
  tab.click("Make b dotted")
  tab.press_in(css(".order li:nth-child(2) button"), "space")
  tab.press("down")
  tab.press("space")
  expect chosen(tab) == ["plain", "plain", "dotted"]
  tab.click("Done")
  tab.click("b, Navy, dotted")
  tab.type("Name in every chart", "z")
  tab.click("Done")
  expect tab.is_visible("z, Navy, dotted")
}
