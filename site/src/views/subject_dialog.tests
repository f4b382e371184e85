import json
import test_tabs { BrowserTab, css, open_tab, role, wait }
import ../rules/chart { ChartId }
import ../rules/desk { Desk }
import ../rules/helpers { desk_of, id_of, pair_of, set_pattern }
import ./steps { entry, is_saved, open_desk, saved_colors }

with test_tabs

fn choice(name: Str) -> Text { css(".choice b", text: name) }

test "a subject's dialog says what each color would do, and one that clashes may still be picked" {
  set_time_limit(120s)
  tab = open_tab("/")
  tab.click(entry(0, "India"))
  expect tab.is_visible("Who builds the world’s cars · Carbon emissions since 1990")
  expect tab.texts(css(".choice small")) == [
    "Taken by United States",
    "Taken by China",
    "Taken by Germany",
    "No clashes",
    "Clashes with Germany",
    "Taken by Japan",
    "Clashes with China",
    "Clashes with Germany",
  ]

  tab.click(choice("Sky"))
  tab.click("Done")
  expect tab.count(css("#chart-0 .flag")) == 2 and tab.count(css("#chart-5 .flag")) == 0
}

test "a taken color is refused, with an offer to make room" {
  set_time_limit(120s)
  tab = open_desk(desk_of("a=Navy b=Gold c=Red d=Sky e=Plum f=Teal g=Sand h=Olive", [
    "a b c d e f g h",
  ]))
  tab.click(entry(0, "b"))
  tab.click(choice("Sky"))
  expect tab.is_visible("d already has Sky in “a b c d e f g h”. This would free it:")
  expect saved_colors(tab).starts_with("a=Navy b=Gold c=Red d=Sky")
  tab.click("Make room")
  expect saved_colors(tab).starts_with("a=Navy b=Sky c=Red d=Gold")
  expect tab.count(css(".refusal")) == 0
}

test "room isn't made by moving a lock" {
  set_time_limit(120s)
  tab = open_desk(desk_of("a=Red! b=Gold", ["a b"]))
  tab.click(entry(0, "b"))
  tab.click(choice("Red"))
  expect tab.has_text(css(".refusal"), "No way was found") and not tab.is_visible("Make room")
}

test "a locked color stays until it's unlocked" {
  set_time_limit(120s)
  tab = open_desk(desk_of("a=Red", ["a"]))
  tab.click(entry(0, "a"))
  tab.click("Lock this color")
  tab.click(choice("Teal"))
  expect tab.is_visible("a is locked. Unlock it, and then pick Teal.")
    and saved_colors(tab) == "a=Red"
  tab.click("Lock this color")
  tab.click(choice("Teal"))
  expect saved_colors(tab) == "a=Teal"
}

test "a new name shows in every chart, and can't be another subject's" {
  set_time_limit(120s)
  tab = open_desk(desk_of("a=Red b=Gold", ["a b", "a"]))
  tab.click(entry(0, "a"))
  tab.type("Name in every chart", "B")
  tab.click("Done")
  expect tab.is_visible("Another subject has that name.")
  tab.type("Name in every chart", "Austria")
  tab.click("Done")
  expect tab.texts(css(".entry .name")) == ["Austria", "b", "Austria"]
  expect tab.count(role(:dialog)) == 0
}

test "Done doesn't take back a name that another tab has given" {
  set_time_limit(120s)
  (tab, other) = (open_desk(desk_of("a=Red b=Gold", ["a b"])), open_tab("/"))
  for each_tab in [tab, other] { each_tab.click(entry(0, "a")) }
  other.type("Name in every chart", "Austria")
  for each_tab in [other, tab] { each_tab.click("Done") }
  expect saved_colors(tab) == "Austria=Red b=Gold"
}

// Takes charts such as ("Trade", "UK China").
fn titled_desk(subjects: Str, charts: [(Str, Str)]) -> Desk {
  var desk = desk_of(subjects, charts.map(it => it.1))
  for at, (title, _) in charts { desk.arrange_chart(ChartId(at), it => it.title = title) }
  desk
}

fn trade_desk() -> Desk {
  titled_desk("UK=Teal China=Red France=Gold Spain=Plum Britain=Navy", [
    ("Trade", "UK China"),
    ("Aid", "France UK Spain"),
    ("Inflation", "Britain France"),
  ])
}

fn rename(tab: BrowserTab, from: Str, to: Str) {
  tab.click(entry(0, from))
  tab.type("Name in every chart", to)
  tab.click("Done")
}

fn legend(tab: BrowserTab, chart: Int) -> List<Text> {
  tab.texts(css("#chart-{chart} .entry .name"))
}

fn offers(tab: BrowserTab) -> List<Text> { tab.texts(css(".merge-offer button")) }

fn key_lines(tab: BrowserTab) -> List<Text> {
  tab.click("Desk key")
  tab.click("Copy as text")
  (tab.copied() else "").lines().map(line => Text(line))
}

test "a merge is offered, made in every chart when it's pressed, and undone in one step" {
  set_time_limit(120s)
  tab = open_desk(trade_desk())
  rename(tab, "UK", "Britain")
  expect offers(tab) == ["Merge into Britain"] and is_saved(tab, trade_desk())
  expect tab.count(css(".flags p")) == 0

  tab.click("Merge into Britain")
  expect tab.count(role(:dialog)) == 0
  expect legend(tab, 0) == ["Britain", "China"] and legend(tab, 1) == ["France", "Britain", "Spain"]
  expect saved_colors(tab) == "Britain=Navy China=Red France=Gold Spain=Plum"
  expect tab.texts(css(".flags b")) == ["Britain and Spain"]
  wait(10m)
  expect tab.is_visible("UK was merged into Britain. “Trade” and “Aid” changed.")
  tab.click("Desk key")
  expect tab.count(css(".band li")) == 4 and tab.has_text(css(".sheet > p"), "1 clash left.")

  tab.click("Undo")
  expect is_saved(tab, trade_desk()) and tab.is_disabled("Undo")
}

test "Enter, Done, leaving the field and closing the dialog don't merge" {
  set_time_limit(120s)
  tab = open_desk(trade_desk())
  tab.click(entry(0, "UK"))
  tab.type("Name in every chart", "Britain")
  tab.press(each("enter", "tab"))
  expect offers(tab) == ["Merge into Britain"]
  tab.press_in("Name in every chart", "enter")
  tab.click("Done")
  tab.press("escape")
  expect tab.count(role(:dialog)) == 0 and is_saved(tab, trade_desk()) and tab.is_disabled("Undo")
}

test "a merge's offer goes when the text changes, and an unused name is a plain renaming" {
  set_time_limit(120s)
  tab = open_desk(trade_desk())
  rename(tab, "UK", "Britain")
  for text in ["France", "United Kingdom"] {
    tab.type("Name in every chart", text)
    expect offers(tab) == [] and not tab.is_visible("Another subject has that name.")
  }

  tab.click("Done")
  expect saved_colors(tab) == "Britain=Navy China=Red France=Gold Spain=Plum United Kingdom=Teal"
}

test "on a small screen a merge's offer comes into view, and the keyboard can merge and undo" {
  set_time_limit(120s)
  tab = open_desk(trade_desk())
  tab.resize(360, 560)
  rename(tab, "UK", "Britain")
  button = tab.bounding_box("Merge into Britain")
  expect button.y + button.height <= 560.0 - 32.0

  for key in ["tab", "enter"] { tab.press(key) }
  expect legend(tab, 0) == ["Britain", "China"]
  tab.press("ctrl+z")
  expect is_saved(tab, trade_desk())
}

test "a merge's offer and its message fit a phone, even with the widest name" {
  set_time_limit(120s)
  wide = "W".repeat(40)
  tab = open_desk(desk_of("UK=Teal {wide}=Navy!", ["UK"]))
  tab.resize(360, 800)
  rename(tab, "UK", wide)
  expect not tab.overflows_horizontally(role(:dialog))
  tab.click("Merge into {wide}")
  expect tab.has_text(css(".toasts"), wide) and not tab.overflows_horizontally(css(".toasts"))
}

test "a merge passes ticks and patterns to the subject that stays, and they outlast a reload" {
  set_time_limit(120s)
  var desk = titled_desk("France=Red UK=Teal Spain=Gold Britain=Navy Japan=Sky", [
    ("Grid", "France UK Spain"),
    ("Rates", "Britain Japan"),
  ])
  unticked = pair_of(desk, "UK", "Spain")
  desk.arrange_chart(ChartId(0), it => it.set_touching(unticked, false))
  desk.arrange_chart(ChartId(1), it => it.set_layout(:lines))
  set_pattern(edit desk, 0, "UK", :dotted)
  set_pattern(edit desk, 1, "Britain", :striped)
  tab = open_desk(desk)
  rename(tab, "UK", "Britain")
  tab.click("Merge into Britain")
  if each(false, true) { tab.reload() }

  expect legend(tab, 0) == ["France", "Britain", "Spain"]
  tab.click("Edit Grid")
  pairs = ["Britain and France", "Britain and Spain", "France and Spain"]
  expect pairs.map(pair => tab.is_checked(pair)) == [true, false, false]
  tab.click("Done")
  expect key_lines(tab).filter(line => line.contains(": Britain"))
    == ["Grid: Britain dotted", "Rates: Britain dashed"]
}

test "a merge's heir keeps its spelling, color and lock, even if it was in no chart" {
  set_time_limit(120s)
  var desk = titled_desk("a=Teal Ghana=Navy b=Gold!", [("Cocoa", "a Ghana")])
  desk.set_name(id_of(desk, "a"), "Ivory Coast")
  desk.set_name(id_of(desk, "b"), "Côte d’Ivoire")
  tab = open_desk(desk)
  rename(tab, "Ivory Coast", "côte d'ivoire")
  tab.click("Merge into Côte d’Ivoire")
  expect legend(tab, 0) == ["Côte d’Ivoire", "Ghana"]
  expect tab.is_visible("Côte d’Ivoire, Gold, locked")
  tab.click("Desk key")
  expect tab.count(css(".band li")) == 2
}

test "a chart that has both subjects of a merge is named, and it goes through once one has left" {
  set_time_limit(120s)
  desk = titled_desk("UK=Teal China=Red France=Gold Britain=Navy", [
    ("Trade", "UK China"),
    ("Visitors", "UK France Britain"),
  ])
  tab = open_desk(desk)
  rename(tab, "UK", "Britain")
  expect tab.is_visible("“Visitors” has both. Remove one of them from it first.")
  expect offers(tab) == [] and is_saved(tab, desk)

  tab.press("escape")
  tab.click("Edit Visitors")
  tab.click(css(".chip:nth-child(1) .chip-remove"))
  tab.click("Done")
  rename(tab, "UK", "Britain")
  tab.click("Merge into Britain")
  expect legend(tab, 0) == ["Britain", "China"] and legend(tab, 1) == ["France", "Britain"]
}

test "each chart in a merge's way is named, with any subject that has the color there" {
  set_time_limit(120s)
  desk = titled_desk("UK=Teal China=Red Spain=Navy Britain=Navy", [
    ("Trade", "UK China"),
    ("Aid", "UK China Spain"),
    ("Rates", "Spain China"),
    ("Visitors", "Britain UK"),
  ])
  tab = open_desk(desk)
  rename(tab, "UK", "Britain")
  expect tab.texts(css(".merge-offer p")) == [
    "UK can’t be merged into Britain.",
    "Britain is Navy, and so is Spain in “Aid”. Recolor one of them first.",
    "“Visitors” has both. Remove one of them from it first.",
  ]
  expect offers(tab) == [] and is_saved(tab, desk)
}

test "changing the case of a subject's own name offers no merge" {
  set_time_limit(120s)
  tab = open_desk(titled_desk("uk=Teal China=Red", [("Trade", "uk China")]))
  rename(tab, "uk", "UK")
  expect tab.count(role(:dialog)) == 0 and saved_colors(tab) == "China=Red UK=Teal"
}

test "Merge does nothing if another tab has just made the merge wrong, and the page says so" {
  set_time_limit(240s)
  var theirs = trade_desk()
  (uk, britain) = (id_of(theirs, "UK"), id_of(theirs, "Britain"))
  match each(0..3) {
    0 => theirs.set_name(britain, "Peru")
    1 => theirs.set_name(uk, "Peru")
    else => theirs.arrange_chart(ChartId(1), it => it.subjects.push(britain))
  }

  tab = open_desk(trade_desk())
  rename(tab, "UK", "Britain")
  tab.store(:local, "desk", json.encode(theirs), is_heard: false)
  tab.click("Merge into Britain")
  expect tab.is_visible("UK wasn’t merged, since another tab has changed the desk.")
  expect offers(tab) == [] and is_saved(tab, theirs)
}
