import test_tabs { css, open_tab }
import ../rules/helpers { desk_of, set_pattern }
import ./steps { open_desk }

with test_tabs

test "each chart flags its own clashes" {
  set_time_limit(120s)
  tab = open_tab("/")
  expect tab.count(css(".chart")) == 12
  expect tab.texts(css("#chart-5 .flags p"))
    == ["China and India look alike in gray print and to the green-blind"]
  expect tab.count(css("#chart-5 .preview .flag")) == 1
  expect tab.texts(css("#chart-4 .flags li")) == ["No clashes"]
  expect tab.count(css("#chart-4 .preview .flag")) == 0
}

test "a card names the pairs that rely on a pattern, and the patterns that aren't needed" {
  set_time_limit(120s)
  var desk = desk_of("a=Red b=Olive c=Teal d=Navy", ["a b c d"], layout: :lines)
  for name in ["a", "d"] { set_pattern(edit desk, 0, name, :striped) }
  tab = open_desk(desk)
  expect tab.texts(css(".flags p")) == ["b and c look alike in gray print"]
  expect tab.texts(css(".flags .note")) == ["a and b rely on a pattern", "d dashed: not needed"]
  expect tab.texts(css(".lens label"))
    == ["0 clashes", "1 clash", "0 clashes", "0 clashes", "0 clashes"]
}

test "a view that's switched off flags nothing" {
  set_time_limit(120s)
  tab = open_tab("/")
  expect tab.texts(css(".lens label"))
    == ["0 clashes", "5 clashes", "2 clashes", "1 clash", "0 clashes"]
  tab.click("Check Gray print")
  expect tab.texts(css(".lens label")) == ["0 clashes", "off", "2 clashes", "1 clash", "0 clashes"]
  expect tab.texts(css(".flags p")) == [
    "Japan and United States look alike to the red-blind",
    "Independents and Labour look alike to the green-blind",
    "China and India look alike to the green-blind",
  ]
}

test "previews and legends are drawn as the chosen reader sees them" {
  set_time_limit(120s)
  tab = open_tab("/")
  for (lens, red) in [
    ("Color", "rgb(200, 55, 45)"), ("Gray print", "rgb(109, 109, 109)"),
    ("Green-blind", "rgb(134, 120, 39)"),
  ] {
    tab.click(lens)
    expect tab.attribute(css("#chart-5 g:nth-child(2) polygon"), "style")?.contains(red) == true
    expect tab.attribute(css("#chart-5 .entry:nth-child(2) .color-chip"), "style")?.contains(red)
      == true
  }
}

test "a flag shows its two colors as they look in the view that confuses them" {
  set_time_limit(120s)
  tab = open_tab("/")
  for (half, gray) in [(1, "rgb(190, 190, 190)"), (2, "rgb(187, 187, 187)")] {
    expect tab.attribute(css("#chart-2 .seam span:nth-child({half})"), "style")?.contains(gray)
      == true
  }
}
