// Pattern suggestions, from the clash to the key.
import csv
import json
import test_tabs { BrowserTab, css, open_tab }
import ../rules/chart { ChartId }
import ../rules/helpers { desk_of, id_of, set_pattern }
import ./steps { enter_subjects, entry, is_saved, open_desk, saved_colors }

with test_tabs

fn lines_desk(subjects: Str) -> Desk {
  var desk =
    desk_of(subjects, [subjects.words().list().map(it => it.cut('=').0).join(" ")], layout: :lines)
  desk.arrange_chart(ChartId(0), chart => chart.title = "Output")
  desk
}

// The changes that the suggestion with this title lists.
fn moves(tab: BrowserTab, title: Str) -> List<Text> {
  tab.texts(css(".fix:has([aria-label='Apply: {title}']) .moves li"))
}

fn make(tab: BrowserTab, pattern: Str) {
  tab.click("Edit Output")
  tab.click("Make {pattern}")
  tab.click("Done")
}

test "a fifth line is dashed, the desk can be made ready, and the key says so" {
  set_time_limit(120s)
  tab = open_tab("/")
  tab.click("Edit Voting intention")
  enter_subjects(tab, "Green")
  tab.click("Done")
  colors = saved_colors(tab)
  expect colors.contains("Green=Sky") and tab.is_visible("6 clashes to clear")
  expect tab.texts(css(".overall h3")) == ["Clear 5 of the 6 at once"]
  expect moves(tab, "Green and Lib Dem") == ["Green dashed in Voting intention"]
  tab.click("Apply: Green and Lib Dem")
  expect saved_colors(tab) == colors and tab.is_visible("5 clashes to clear")
  tab.click("Apply: Clear all 5 at once")
  expect tab.is_visible("Ready to print") and tab.has_text(css("aside"), "Some rely on patterns")

  for button in ["Desk key", "Copy as text", "Spreadsheet (CSV)"] { tab.click(button) }
  text = tab.copied() else ""
  expect text.lines().size == 30 and text.lines()[29].starts_with("0 clashes left.")
  expect text.lines()[26..29] == ["", "Voting intention: Green dashed", ""]
  rows = csv.rows(tab.downloads()[0].text(), ',')
  expect rows.filter(row => row[5] != "").map(row => "{row[0]}: {row[5]}")
    == ["Subject: Patterns", "Green: dashed in Voting intention"]
}

test "seven lines have four flags that stay apart, and one suggestion clears them all" {
  set_time_limit(120s)
  var desk =
    lines_desk("Canada=Navy France=Red Germany=Gold Italy=Teal Japan=Sky Britain=Plum US=Olive")
  desk.set_name(id_of(desk, "US"), "United States")
  tab = open_desk(desk)
  flags = tab.bounding_boxes(css(".flag circle"))
  expect flags.size == 4 and flags.all(one => flags.count(other => other.overlaps(one)) == 1)
  expect tab.count(css(".fix")) == 5 and tab.count(css(".fix:has(.sample)")) == 5
  expect moves(tab, "Clear all 4 at once with patterns")
    == ["Britain", "Germany", "United States"].map(name => "{name} dashed in Output")
  tab.click("Apply: Clear all 4 at once with patterns")
  expect tab.is_visible("Ready to print")
  tab.click("Undo")
  expect tab.is_visible("4 clashes to clear") and tab.is_disabled("Undo")
}

fn output_and_share() -> Desk {
  var desk = desk_of("Wind=Sky! Solar=Gold! Coal=Navy", ["Wind Solar", "Solar Wind Coal", "Coal"])
  desk.arrange_chart(ChartId(0), chart => (chart.title, chart.layout) = ("Output", :lines))
  desk.arrange_chart(ChartId(1), chart => chart.title = "Share")
  desk
}

test "a suggestion covers every chart that flags the pair, and no other" {
  set_time_limit(120s)
  tab = open_desk(output_and_share())
  expect tab.texts(css(".moves li")) == ["Solar dashed in Output", "Solar striped in Share"]
  make(tab, "Wind dotted")
  expect tab.count(css("#chart-0 .flag")) == 0 and tab.count(css("#chart-1 .flag")) == 1
  expect tab.texts(css("#chart-0 .note")) == ["Solar and Wind rely on a pattern"]
  expect tab.is_visible("1 clash to clear")
  expect tab.texts(css(".moves li")) == ["Solar striped in Share"]
}

test "pointing at a pattern suggestion previews it, and changes nothing" {
  set_time_limit(120s)
  tab = open_desk(output_and_share())
  tab.hover("Apply: Solar and Wind")
  expect tab.texts(css(".faded h3")) == ["Coal"] and tab.count(css(".flag")) == 0
  expect tab.is_visible("Solar, Gold, dashed, locked")
    and tab.is_visible("Solar, Gold, striped, locked")
  tab.hover(css("h1"))
  expect tab.count(css(".flag")) == 2 and tab.count(css(".chart .sample")) == 0
  expect tab.is_disabled("Undo")
}

test "a line is dotted if dashes would flag it with another" {
  set_time_limit(120s)
  var desk = lines_desk("Wind=Sky! Solar=Gold! Hydro=Sand!")
  set_pattern(edit desk, 0, "Hydro", :striped)
  tab = open_desk(desk)
  expect tab.texts(css(".flags b")) == ["Solar and Wind"]
  expect tab.texts(css(".moves li")) == ["Solar dotted in Output"]
}

test "a suggestion isn't applied if another tab's pattern would make it flag a pair" {
  set_time_limit(120s)
  var desk = lines_desk("Wind=Sky! Solar=Gold! Hydro=Sand!")
  tab = open_desk(desk)
  expect moves(tab, "Solar and Wind") == ["Solar dashed in Output"]
  set_pattern(edit desk, 0, "Hydro", :striped)
  tab.store(:local, "desk", json.encode(desk), is_heard: false)
  tab.click("Apply: Solar and Wind")
  expect is_saved(tab, desk)
  expect moves(tab, "Solar and Wind") == ["Solar dotted in Output"]
}

test "a recoloring never leans on a pattern, but coloring by hand may" {
  set_time_limit(120s)
  var desk = lines_desk("Wind=Sky Solar=Gold! Coal=Navy! Gas=Red! Oil=Teal!")
  set_pattern(edit desk, 0, "Coal", :striped)
  tab = open_desk(desk)
  expect tab.texts(css(".note")) == ["Coal dashed: not needed"]
  expect tab.texts(css(".moves li")) == ["Wind dashed in Output"]
  tab.click("Plum")
  expect tab.texts(css(".entry.clear")) == ["Wind"]
  tab.click(entry(0, "Wind"))
  expect tab.is_visible("Ready to print")
  expect tab.texts(css(".note")) == ["Coal and Wind rely on a pattern"]
}

test "four lookalikes are too many for three patterns, and the page says so" {
  set_time_limit(120s)
  var desk = lines_desk("A=Gold! B=Sky! C=Sand! D=Teal!")
  desk.house.least_gap = 25
  tab = open_desk(desk)
  expect tab.count(css(".fix:has(.sample)")) == 6 and tab.count(css(".overall, .stuck")) == 0
  for pattern in ["C dashed", "D dotted"] { make(tab, pattern) }
  expect tab.texts(css(".flags b")) == ["A and B"] and tab.texts(css(".fix h3")) == ["A and B"]
  expect tab.texts(css(".stuck p")) == [
    "Neither colors nor patterns can clear this."
      + " Both colors are locked, and patterns would flag another pair.",
  ]
}

test "recolorings come first, and patterns are offered for just the other clashes" {
  set_time_limit(120s)
  tab = open_desk(desk_of("a=Red! b=Olive! c=Gold! d=Sky! e=Red f=Olive g=Gold h=Sky", [
    "a b", "c d", "e f", "g h",
  ]))
  expect tab.texts(css(".fix h3")) == [
    "Clear 2 of the 4 at once",
    "Clear 2 of the 4 at once with patterns",
    "e and f",
    "g and h",
    "a and b",
    "c and d",
  ]

  expect moves(tab, "Clear 2 of the 4 at once with patterns")
    == ["a striped in a b", "c striped in c d"]
}
