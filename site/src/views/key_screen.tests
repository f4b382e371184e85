import json
import test_tabs { css, open_tab }
import ../rules/helpers { desk_of, set_pattern }
import ./steps { open_desk, saved_colors }

with test_tabs

test "the key and its exports follow a change of color" {
  set_time_limit(120s)
  tab = open_desk(desk_of("Mali=Red Chad=Gold", ["Mali Chad", "Mali"]))
  tab.click("Desk key")
  tab.click(css("button.link", text: "Mali"))
  tab.click(css(".choice b", text: "Teal"))
  tab.click("Done")
  expect tab.texts(css("tbody td:nth-child(2)")) == ["Gold #f0b429", "Teal #1d9a94"]
  expect tab.texts(css("tbody td:nth-child(4)")) == ["Mali Chad", "Mali Chad; Mali"]

  expect tab.texts(css(".band:nth-of-type(4) li")) == ["Mali"] and tab.count(css(".band li")) == 2

  for button in ["Sheet (SVG)", "Spreadsheet (CSV)", "Copy as text"] { tab.click(button) }
  expect tab.downloads().map(file => file.name) == ["color-key.svg", "color-key.csv"]
  expect tab.downloads()[0].text().split_text("<g ").list()[4].contains(">Mali<")
  expect tab.downloads()[1].text().contains(`"Mali","Teal","#1d9a94"`)
  expect tab.copied()
    == "Chad: Gold #f0b429\nMali: Teal #1d9a94\n\n{tab.texts(css(".sheet > p"))[0]}"
}

test "the text key ends by saying what clashes are left, or that none were looked for" {
  set_time_limit(120s)
  tab = open_tab("/")
  tab.click("Desk key")
  tab.click("Copy as text")
  lines = (tab.copied() else "").lines().map(line => Text(line))
  expect lines.size == 27
    and lines[0] == "Britain: Teal #1d9a94"
    and lines[24] == "Wind: Sky #8ec1e8"
  expect lines[25..]
    == ["", "5 clashes left. Checked for Color, Gray print, Green-blind, Red-blind and Blue-blind."]

  tab.click(css("[role=tab]", text: "Charts"))
  for name in ["Color", "Gray print", "Green-blind", "Red-blind", "Blue-blind"] {
    tab.click("Check {name}")
  }

  tab.click("Desk key")
  tab.click("Copy as text")
  expect tab.copied() == "{lines[..25].join("\n")}\n\nNot checked for clashes."
}

test "the sheet on screen lists each chart's patterns with samples, if there are any" {
  set_time_limit(120s)
  var desk = desk_of("a=Navy b=Sand c=Red", ["b c a", "c"])
  set_pattern(edit desk, 0, "a", :striped)
  set_pattern(edit desk, 0, "b", :dotted)
  tab = open_desk(desk)
  tab.click("Desk key")
  expect tab.texts(css(".sheet h3, .patterned b, .patterned li"))
    == ["Patterns", "b c a", "b dotted", "a striped"]
  expect tab.count(css(".patterned li:nth-child(1) [fill='url(#black_dots)']")) == 1
  expect tab.count(css(".patterned li:nth-child(2) [fill='url(#white_stripes)']")) == 1
  tab.store(:local, "desk", json.encode(desk_of("a=Navy", ["a"])))
  expect tab.count(css(".sheet h3, .patterned")) == 0
}

test "a lock that's set in the key turns a suggestion to the other subject" {
  set_time_limit(120s)
  tab = open_desk(desk_of("a=Red b=Olive", ["a b", "a"]))
  expect tab.texts(css(".moves b")) == ["b"]
  tab.click("Desk key")
  tab.click("Lock b")
  tab.click(css("[role=tab]", text: "Charts"))
  expect tab.texts(css(".moves b")) == ["a"]
}

test "a locked subject that's in no chart stays in the key until it's forgotten" {
  set_time_limit(120s)
  tab = open_desk(desk_of("a=Red! b=Gold!", []))
  tab.click("Desk key")
  tab.click("Forget a")
  expect saved_colors(tab) == "b=Gold"
  tab.click("Forget b")
  expect tab.is_visible("There are no subjects yet. Add a chart to begin.")
}

test "forgetting one subject leaves another that's in no chart" {
  set_time_limit(120s)
  tab = open_desk(desk_of("a=Red! b=Gold!", []))
  tab.click("Desk key")
  tab.click("Lock b")
  tab.click("Forget a")
  expect saved_colors(tab) == "b=Gold"
}
