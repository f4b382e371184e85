import colors
import json
import test_tabs { BrowserTab, css, open_tab }
import ../rules/chart { ChartId }
import ../rules/desk { Desk }
import ../rules/helpers { desk_of, id_of }
import ../rules/sample { sample_desk }
import ./steps { is_saved, open_desk, saved_desk }

with test_tabs

fn open_file(tab: BrowserTab, text: Str) {
  tab.add_file("desk.json", "application/json", text.bytes)
  tab.type(css("input[type=file]"), "desk.json")
}

fn start_new(tab: BrowserTab, item: Str) {
  tab.click("New")
  tab.click(item)
}

// What the page says will be lost, if it's asking.
fn question(tab: BrowserTab) -> List<Text> { tab.texts(css("dialog p")) }

test "a change can be undone and redone, and outlasts a reload" {
  set_time_limit(120s)
  tab = open_tab("/")
  expect tab.is_disabled("Undo") and tab.is_disabled("Redo")
  tab.click("Check Gray print")
  tab.press("ctrl+z")
  expect tab.is_checked("Check Gray print")
  tab.click("Redo")
  tab.reload()
  expect not tab.is_checked("Check Gray print")
}

test "Undo can't erase another tab's work" {
  set_time_limit(120s)
  (tab, other) = (open_tab("/"), open_tab("/"))
  tab.click("Check Gray print")
  other.click("Check Red-blind")
  expect not tab.is_checked("Check Gray print") and not tab.is_checked("Check Red-blind")
  expect tab.is_disabled("Undo")
}

test "an empty desk keeps the house style, and a saved file brings the charts back" {
  set_time_limit(120s)
  tab = open_tab("/")
  tab.click("Check Gray print")
  tab.click("Save")
  start_new(tab, "Empty desk")
  tab.click("Replace")
  expect tab.count(css(".chart")) == 0 and not tab.is_checked("Check Gray print")
  open_file(tab, tab.downloads()[0].text())
  tab.click("Replace")
  expect tab.count(css(".chart")) == 12 and tab.count(css(".flag")) == 3
}

test "Sample desk asks before it replaces my chart, which I can save first" {
  set_time_limit(120s)
  tab = open_tab("/")
  start_new(tab, "Empty desk")
  expect question(tab) == [] and tab.count(css(".chart")) == 0
  tab.click("Add a chart")
  tab.type("Headline", "Copper")
  tab.click("Done")
  mine = tab.stored(:local, "desk")

  start_new(tab, "Sample desk")
  expect question(tab) == ["1 chart will go. The house colors won’t change."]
  tab.click("Cancel")
  expect question(tab) == [] and tab.stored(:local, "desk") == mine
  tab.click("Undo")
  expect tab.texts(css(".chart h3")) == ["Untitled chart"]
  tab.click("Redo")

  open_file(tab, "no desk")
  expect question(tab) == [] and tab.is_visible(desk_file.Problem.not_a_desk.message)

  start_new(tab, "Sample desk")
  tab.click("Save, then replace")
  expect tab.downloads().map(file => file.text()) == [mine else ""]
  expect question(tab) == [] and is_saved(tab, sample_desk())
  tab.click("Undo")
  expect tab.stored(:local, "desk") == mine
}

test "a pattern is work that Sample desk asks about, and that a file brings back" {
  set_time_limit(120s)
  tab = open_tab("/")
  tab.click("Edit Where electricity comes from")
  tab.click("Make Wind striped")
  tab.click("Done")
  expect tab.is_visible("4 clashes to clear")
  expect tab.texts(css(".fix h3")) == [
    "Clear all 4 at once",
    "Japan and United States",
    "Independents and Labour",
    "France and Germany",
    "China and India",
  ]

  start_new(tab, "Sample desk")
  tab.click("Save, then replace")
  expect tab.is_visible("Wind, Sky") and tab.is_visible("5 clashes to clear")
  open_file(tab, tab.downloads()[0].text())
  expect tab.is_visible("Wind, Sky, striped") and tab.is_visible("4 clashes to clear")
}

type Way = empty | sample | file

fn choose(tab: BrowserTab, way: Way) {
  match way {
    :empty => start_new(tab, "Empty desk")
    :sample => start_new(tab, "Sample desk")
    :file => open_file(tab, json.encode(desk_of("x=Teal", ["x"])))
  }
}

// Desks that are each one small change away from the sample, or from nothing.
fn slightest_work() -> List<Desk> {
  var desks = List.filled(4, sample_desk()) + List.filled(5, Desk())
  desks[0].set_locked(id_of(desks[0], "Wind"), true)
  desks[1].arrange_chart(ChartId(0), chart => chart.subjects.reverse())
  desks[2].remove_chart(ChartId(7))
  desks[3].house.least_gap = 11
  _ = desks[4].add_chart("")
  desks[5] = desk_of("a=Red!", [])
  _ = desks[6].house.set_color(0, colors.rgb(0, 0, 0))
  _ = desks[7].house.set_name(0, "Ink")
  desks[8].house.set_enabled(:gray, false)
  desks
}

test "New and Open replace none of my work without my say, however slight it is" {
  set_time_limit(480s)
  for desk in slightest_work() {
    tab = open_desk(desk)
    for way in Way.all {
      choose(tab, way)
      expect is_saved(tab, desk)

      // Empty desk keeps the house settings, so it may have nothing to change.
      expect question(tab).is_empty()
        == (way == :empty and desk.subjects.size + desk.charts.size == 0)
      tab.press("escape")
      expect question(tab) == [] and tab.is_disabled("Undo")
    }

    expect is_saved(tab, desk)
    tab.close()
  }
}

test "New and Open ask about another tab's work that this one hasn't yet heard of" {
  set_time_limit(240s)
  theirs = desk_of("a=Red", ["a"])
  tab = open_tab("/")
  tab.store(:local, "desk", json.encode(theirs), is_heard: false)
  choose(tab, each(Way.empty, Way.sample, Way.file))
  expect is_saved(tab, theirs)
  expect question(tab) == ["1 chart will go. The house colors won’t change."]
}

test "New and Open don't ask if the desk is the sample, has nothing of mine, or wouldn't change" {
  set_time_limit(240s)
  theirs = desk_of("x=Teal", ["x"])
  (before, way, after) = each(
    (sample_desk(), Way.file, theirs),
    (Desk(), Way.sample, sample_desk()),
    (Desk(), Way.file, theirs),
    (theirs, Way.file, theirs),
  )

  tab = open_desk(before)
  choose(tab, way)
  expect question(tab) == [] and is_saved(tab, after)
  expect tab.is_disabled("Undo") == (before == after)
}

test "a file that I canceled can be opened after all" {
  set_time_limit(120s)
  tab = open_desk(desk_of("a=Red", ["a"]))
  for answer in ["Cancel", "Replace"] {
    choose(tab, :file)
    expect tab.is_focused("Cancel")
    tab.click(answer)
  }

  expect tab.texts(css(".chart h3")) == ["x"] and tab.downloads().is_empty()
}

test "agreeing to replace a desk doesn't cover what another tab has done since the question" {
  set_time_limit(240s)
  var theirs = desk_of("a=Red b=Gold", ["a", "b"])
  theirs.house.least_gap = 20
  tab = open_desk(desk_of("a=Red", ["a"]))
  choose(tab, :empty)
  tab.store(:local, "desk", json.encode(theirs), is_heard: false)
  answer = each("Replace", "Save, then replace")
  tab.click(answer)
  expect is_saved(tab, theirs)
  expect question(tab) == ["2 charts will go. The house colors won’t change."]

  tab.click(answer)
  emptied = saved_desk(tab)
  expect emptied.charts.is_empty() and emptied.house == theirs.house
}

test "a desk isn't replaced on the strength of a file that won't open" {
  set_time_limit(120s)
  text = json.encode(sample_desk()).replace(`"Wind"`, `" "`)
  tab = open_tab("/")
  tab.store(:local, "desk", text)
  choose(tab, :empty)
  tab.click("Save, then replace")
  expect tab.has_text(css(".toasts"), "It won’t open until you rename that and save again.")
  expect tab.stored(:local, "desk") == text and question(tab).size == 1
}

test "a file that breaks a rule is refused" {
  set_time_limit(120s)
  (good, bad) = each(
    (`"name":"Wind","swatch":4`, `"name":"Wind","swatch":2`),
    (`"name":"Wind","swatch":4`, `"name":"Wind","swatch":8`),
    ("#14304f", "#c8372d"),
    (`"name":"Wind"`, `"name":"spain"`),
  )

  tab = open_tab("/")
  tab.click("Save")
  open_file(tab, tab.downloads()[0].text().replace(good, bad))
  expect tab.is_visible("That isn’t a desk file, or its colors break the rules.")
  expect tab.is_disabled("Undo")
}

test "a file with a name that the page wouldn't take is refused, but a kept desk is still read" {
  set_time_limit(120s)
  (good, bad, message) = each(
    (`"Wind"`, `" "`, "That file has a subject whose name is blank, or over 40 characters."),
    (`"Sky"`, `"navy"`, "That file has a house color without a name of its own."),
  )

  tab = open_tab("/")
  tab.click("Save")
  text = tab.downloads()[0].text().replace(good, bad)
  open_file(tab, text)
  expect tab.is_visible(message) and tab.is_disabled("Undo")

  tab.store(:local, "desk", text)
  tab.reload()
  tab.click("Save")
  expect tab.downloads()[1].text() == text
  expect tab.is_visible("{message} It won’t open until you rename that and save again.")
}

test "Save is silent just when its file opens again" {
  set_time_limit(240s)
  old_name = each("Wind", "Sky")
  new_name = each("Breeze", "", "\u{a0}", "\u{200b}", "w".repeat(41))
  tab = open_tab("/")
  text = json.encode(sample.sample_desk()).replace("\"{old_name}\"", "\"{new_name}\"")
  tab.store(:local, "desk", text)
  tab.click("Save")
  was_silent = tab.count(css(".toast")) == 0
  start_new(tab, "Empty desk")
  tab.click("Replace")
  open_file(tab, tab.downloads()[0].text())
  if was_silent and old_name == "Sky" { tab.click("Replace") }  // A color's name is my work too.
  expect was_silent == (tab.stored(:local, "desk") == text)
}

test "the page says when the saved desk can't be read" {
  set_time_limit(120s)
  tab = open_tab("/")
  tab.store(:local, "desk", "not a desk")
  tab.reload()
  expect tab.is_visible(
    "The desk that this browser had saved couldn’t be read, so this is the sample."
  )
}
