import test_tabs { becomes_true, css, open_tab }
import ../rules/chart { ChartId }
import ../rules/helpers { desk_of, hard_desk, markets_desk }
import ../rules/sample { sample_desk }
import ./steps { open_desk, saved_colors, saved_desk }

with test_tabs

test "each clash has a fix that says how many charts it disturbs, and which" {
  set_time_limit(120s)
  tab = open_tab("/")
  expect tab.texts(css(".fix h3")) == [
    "Clear all 5 at once",
    "Japan and United States",
    "Independents and Labour",
    "Solar and Wind",
    "France and Germany",
    "China and India",
  ]

  counts = ["9 charts", "2 charts", "2 charts", "1 chart", "6 charts", "2 charts"]
  expect tab.texts(css(".cost")) == counts.map(it => "Disturbs {it}, the fewest possible")
  tab.click(css(".fix:nth-child(3) summary"))
  expect tab.texts(css(".fix:nth-child(3) .disturbed li"))
    == ["Seats in the Commons", "Who runs the councils"]
}

test "a fix says that it's only the fewest found, if the search reached its limit" {
  set_time_limit(240s)
  tab = open_desk(hard_desk())
  expect becomes_true(10s, () => tab.is_visible("Clear all 14 at once"))
  expect tab.texts(css(".overall .cost"))[0].ends_with(", the fewest found")
}

test "a fix for some of the clashes picks those that disturb the fewest charts" {
  set_time_limit(120s)
  tab = open_desk(markets_desk(1))
  expect tab.texts(css(".overall h3")) == ["Clear 2 of the 3 at once"]
  expect tab.texts(css(".overall .moves li")) is ["Wind to Navy" | "Wind to Plum"]
  expect tab.texts(css(".overall .cost")) == ["Disturbs 1 chart, the fewest possible"]
  at = tab.texts(css(".fix h3")).find("Coal and Gas") else panic("it's still offered")
  expect tab.texts(css(".cost"))[at] == "Disturbs 3 charts, the fewest possible"
}

test "a fix for some of the clashes is the cheapest, even where no fix for one would do as much" {
  set_time_limit(120s)
  tab = open_desk(markets_desk(2))
  expect tab.texts(css(".overall h3")) == ["Clear 4 of the 6 at once"]
  expect tab.texts(css(".overall .moves b")) == ["Wind", "Zinc"]
  expect tab.texts(css(".overall .cost")) == ["Disturbs 2 charts, the fewest possible"]
}

test "a fix makes the changes that it lists" {
  set_time_limit(120s)
  tab = open_desk(desk_of("a=Red b=Olive c=Gold d=Navy! e=Sky! f=Plum! g=Sand! h=Teal!", [
    "a b d c f e h g", "a",
  ]))
  expect tab.texts(css(".moves li")) == ["b to Gold", "c to Olive"]
  tab.click("Apply: a and b")
  expect saved_colors(tab) == "a=Red b=Gold c=Olive d=Navy e=Sky f=Plum g=Sand h=Teal"
}

test "clearing every clash at once is one step to undo" {
  set_time_limit(120s)
  tab = open_tab("/")
  tab.click("Apply: Clear all 5 at once")
  expect tab.is_visible("Ready to print") and tab.count(css(".flag")) == 0
  tab.click("Undo")
  expect tab.is_visible("5 clashes to clear") and tab.count(css(".flag")) == 5
}

test "of the equally cheap ways to clear the sample, the same one is always suggested" {
  set_time_limit(120s)
  tab = open_tab("/")
  tab.click("Apply: Clear all 5 at once")
  (before, after) = (sample_desk(), saved_desk(tab))
  moved = after.subjects.filter_map((id, now) => {
    if now == before.subjects[id] { none } else { "{now.name}={after.house.inks[now.swatch].name}" }
  })

  expect moved.sorted().join(" ")
    == "Britain=Gold France=Red Germany=Teal Independents=Sky India=Plum Italy=Sky Japan=Gold"
      + " SNP=Plum Spain=Navy Wind=Teal"
  expect tab.is_visible("Ready to print")

  for button in ["Desk key", "Copy as text"] { tab.click(button) }
  lines = (tab.copied() else "").lines().map(line => Text(line))
  expect lines[0] == "Britain: Gold #f0b429" and lines[24] == "Wind: Teal #1d9a94"
  expect lines[25..]
    == ["", "0 clashes left. Checked for Color, Gray print, Green-blind, Red-blind and Blue-blind."]
}

test "pointing at a fix previews it, and changes nothing" {
  set_time_limit(120s)
  tab = open_tab("/")
  tab.hover("Apply: Solar and Wind")
  expect tab.texts(css(".chart:not(.faded) h3")) == ["Where electricity comes from"]
  expect tab.count(css(".flag")) == 4
  expect tab.is_visible("This is a preview. Nothing changes until you apply it.")
  tab.hover(css("h1"))
  expect tab.count(css(".faded")) == 0 and tab.count(css(".flag")) == 5 and tab.is_disabled("Undo")
}

test "a preview isn't still showing after a visit to the key" {
  set_time_limit(120s)
  tab = open_tab("/")
  tab.hover("Apply: Solar and Wind")
  tab.press_in(css("[role=tab]", text: "Charts"), "right")
  tab.click(css("[role=tab]", text: "Charts"))
  expect tab.count(css(".faded")) == 0 and tab.count(css(".flag")) == 5
}

test "the board shows the desk's own colors, however a suggestion goes from under the pointer" {
  set_time_limit(240s)
  (control, key) = each(
    (css("[role=tab]", text: "Charts"), "right"),
    (css("[role=tab]", text: "Charts"), "left"),
    (Text("Check Red-blind"), "space"),
    (Text("Apply: a and b"), "enter"),
    (Text("Edit a b"), "enter"),
  )

  tab = open_desk(desk_of("a=Red b=Olive", ["a b"]))
  tab.hover("Apply: a and b")
  expect tab.is_visible("This is a preview. Nothing changes until you apply it.")
  tab.press_in(control, key)
  if tab.is_visible("Done") { tab.click("Done") }
  tab.click(css("[role=tab]", text: "Charts"))
  expect not tab.is_visible("This is a preview. Nothing changes until you apply it.")
  for color in saved_colors(tab).words() { expect tab.is_visible(color.replace("=", ", ")) }
}

test "a clash between two locks gets a pattern, and isn't counted as cleared by a recoloring" {
  set_time_limit(120s)
  tab = open_desk(desk_of("a=Red! b=Olive! c=Red d=Olive e=Gold f=Sky", ["a b", "c d", "e f"]))
  expect tab.texts(css(".fix:last-child .moves li")) == ["a striped in a b"]
  expect tab.texts(css(".fix h3"))[1..] == ["c and d", "e and f", "a and b"]
  tab.click("Apply: Clear 2 of the 3 at once")
  expect tab.is_visible("1 clash to clear")
}

test "a clash has no recoloring if clearing it would bring another pair closer" {
  set_time_limit(120s)
  var desk = desk_of("Gas=Teal! Coal=Plum Oil=Navy! Hydro=Navy Solar=Sky Wind=Olive!", [
    "Gas Coal Oil",
    "Gas Hydro Solar Wind Coal",
  ])
  desk.arrange_chart(ChartId(1), chart => chart.set_layout(:lines))
  tab = open_desk(desk)
  expect tab.texts(css(".fix:not(.overall):has(.sample) h3"))
    == ["Coal and Oil", "Gas and Wind", "Coal and Hydro"]
}

test "with every view switched off, the desk isn't called ready" {
  set_time_limit(120s)
  tab = open_desk(desk_of("a=Red b=Olive", ["a b"]))
  for name in ["Gray print", "Green-blind", "Red-blind", "Blue-blind"] { tab.click("Check {name}") }
  expect tab.is_visible("Ready to print")
  tab.click("Check Color")
  expect tab.texts(css("aside h2")) == ["Nothing is being checked"]
}

test "a double click applies one fix" {
  set_time_limit(120s)
  tab = open_desk(desk_of("a=Red b=Olive c=Red d=Olive e=Red f=Olive", ["a b", "c d", "e f"]))
  tab.resize(1400, 1000)
  spot = tab.bounding_box("Apply: a and b")
  tab.double_click("Apply: a and b")
  expect tab.bounding_box("Apply: c and d").overlaps(spot)
  expect tab.is_visible("2 clashes to clear")
}
