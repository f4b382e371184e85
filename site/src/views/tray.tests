import test_tabs { BrowserTab, css, open_tab, role }
import ../rules/helpers { desk_of }
import ./steps { entry, open_desk, saved_colors }

with test_tabs

fn open_two_charts() -> BrowserTab {
  tab = open_desk(desk_of("a=Red b=Gold c=Navy!", ["a b", "b c"], layout: :area))
  tab.resize(1400, 900)
  tab
}

test "a dropped color shows in every chart that has the subject" {
  set_time_limit(120s)
  tab = open_two_charts()
  tab.drag("Teal", each(entry(0, "b"), css("#chart-0 g:nth-child(2) polygon")))
  expect saved_colors(tab) == "a=Red b=Teal c=Navy"
  for shape in ["#chart-0 g:nth-child(2) polygon", "#chart-1 g:nth-child(1) polygon"] {
    expect tab.attribute(css(shape), "style")?.contains("rgb(29, 154, 148)") == true
  }

  expect tab.count(css(".swatch[aria-pressed=true]")) == 0 and tab.count(role(:dialog)) == 0
}

test "a drag that's canceled, or dropped on nothing, changes nothing" {
  set_time_limit(120s)
  tab = open_two_charts()
  tab.point_at("Teal", 10.0, 10.0)
  tab.pointer_down()
  tab.point_at(entry(0, "b"), 3.0, 3.0)
  expect tab.is_visible("Teal for b: No clashes")
  if each(true, false) { tab.press("escape") } else { tab.point_at(css("h1"), 3.0, 3.0) }
  tab.pointer_up()
  expect tab.is_disabled("Undo") and tab.count(css(".droplet, .swatch[aria-pressed=true]")) == 0
}

test "a finger can drag a color" {
  set_time_limit(120s)
  tab = open_two_charts()
  tab.finger_down("Teal", 10.0, 10.0)
  tab.finger_move("Teal", 10.0, 40.0)
  tab.finger_move(entry(0, "a"), 3.0, 3.0)
  tab.finger_up()
  expect saved_colors(tab) == "a=Teal b=Gold c=Navy"
}

test "the keyboard can give a subject the color of one that it never meets" {
  set_time_limit(120s)
  tab = open_two_charts()
  tab.press_in("Navy", "enter")
  tab.press_in("a, Red", "enter")
  expect saved_colors(tab) == "a=Navy b=Gold c=Navy"
}

test "while a color is held, each subject shows what it would do there" {
  set_time_limit(120s)
  tab = open_two_charts()
  tab.click("Sky")
  expect tab.texts(css(".entry.clashing")) == ["a"]
  expect tab.texts(css(".entry.clear")) == ["b", "b"]
  expect tab.texts(css(".entry.refusing")) == ["c"]
  tab.press("escape")
  expect tab.count(css(".entry.clashing, .entry.clear, .entry.refusing")) == 0
}

test "a color that's taken in another of the subject's charts is refused" {
  set_time_limit(120s)
  tab = open_two_charts()
  tab.click("Red")
  tab.click(entry(1, "b"))
  expect tab.has_text(css(".refusal"), "a already has Red in “a b”.")
  expect saved_colors(tab) == "a=Red b=Gold c=Navy"
}
