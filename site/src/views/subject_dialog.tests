import test_tabs { css, open_tab, role }
import ../rules/helpers { desk_of }
import ./steps { entry, open_desk, saved_colors }

with test_tabs

fn choice(name: Str) -> Text { css(".choice b", text: name) }

test "each color says what it would do, and one that clashes may still be picked" {
  set_time_limit(120s)
  tab = open_tab("/")
  tab.click(entry(0, "India"))
  expect tab.is_visible("Who builds the world’s cars · Carbon emissions since 1990")
  expect tab.texts(css(".choice small")) == [
    "Taken by United States",
    "Taken by China",
    "Taken by Germany",
    "No clashes",
    "Clashes with Germany",
    "Taken by Japan",
    "Clashes with China",
    "Clashes with Germany",
  ]

  tab.click(choice("Sky"))
  tab.click("Done")
  expect tab.count(css("#chart-0 .flag")) == 2 and tab.count(css("#chart-5 .flag")) == 0
}

test "a taken color is refused, with an offer to make room" {
  set_time_limit(120s)
  tab = open_desk(desk_of("a=Navy b=Gold c=Red d=Sky e=Plum f=Teal g=Sand h=Olive", [
    "a b c d e f g h",
  ]))
  tab.click(entry(0, "b"))
  tab.click(choice("Sky"))
  expect tab.is_visible("d already has Sky in “a b c d e f g h”. This would free it:")
  expect saved_colors(tab).starts_with("a=Navy b=Gold c=Red d=Sky")
  tab.click("Make room")
  expect saved_colors(tab).starts_with("a=Navy b=Sky c=Red d=Gold")
  expect tab.count(css(".refusal")) == 0
}

test "room isn't made by moving a lock" {
  set_time_limit(120s)
  tab = open_desk(desk_of("a=Red! b=Gold", ["a b"]))
  tab.click(entry(0, "b"))
  tab.click(choice("Red"))
  expect tab.has_text(css(".refusal"), "No way was found") and not tab.is_visible("Make room")
}

test "a locked color stays until it's unlocked" {
  set_time_limit(120s)
  tab = open_desk(desk_of("a=Red", ["a"]))
  tab.click(entry(0, "a"))
  tab.click("Lock this color")
  tab.click(choice("Teal"))
  expect tab.is_visible("a is locked. Unlock it, and then pick Teal.")
    and saved_colors(tab) == "a=Red"
  tab.click("Lock this color")
  tab.click(choice("Teal"))
  expect saved_colors(tab) == "a=Teal"
}

test "a new name shows in every chart, and can't be another subject's" {
  set_time_limit(120s)
  tab = open_desk(desk_of("a=Red b=Gold", ["a b", "a"]))
  tab.click(entry(0, "a"))
  tab.type("Name in every chart", "B")
  tab.click("Done")
  expect tab.is_visible("Another subject has that name.")
  tab.type("Name in every chart", "Austria")
  tab.click("Done")
  expect tab.texts(css(".entry .name")) == ["Austria", "b", "Austria"]
  expect tab.count(role(:dialog)) == 0
}

test "Done doesn't take back a name that another tab has given" {
  set_time_limit(120s)
  (tab, other) = (open_desk(desk_of("a=Red b=Gold", ["a b"])), open_tab("/"))
  for each_tab in [tab, other] { each_tab.click(entry(0, "a")) }
  other.type("Name in every chart", "Austria")
  for each_tab in [other, tab] { each_tab.click("Done") }
  expect saved_colors(tab) == "Austria=Red b=Gold"
}
