import test_tabs { BrowserTab, css }
import ../rules/helpers { desk_of, set_pattern }
import ../rules/vision { Vision }
import ./steps { open_desk, saved_colors }

with test_tabs

// Navy and Sand are both plain in the first chart, striped in the second and dotted in the third.
fn open_three_charts(layout: Layout) -> BrowserTab {
  var desk = desk_of("a=Navy b=Sand", ["a b", "a b", "a b"], layout: layout)
  for at, pattern in Pattern.all {
    for name in ["a", "b"] { set_pattern(edit desk, at, name, pattern) }
  }

  open_desk(desk)
}

// How many of these a subject has in a chart's preview, and in its legend.
fn drawn(tab: BrowserTab, chart: Int, subject: Int, shape: Str) -> (Int, Int) {
  (
    tab.count(css("#chart-{chart} .preview [data-subject='{subject}'] {shape}")),
    tab.count(css("#chart-{chart} .legend [data-subject='{subject}'] {shape}")),
  )
}

test "an area's pattern is white on Navy and black on Sand, in every view" {
  set_time_limit(240s)
  (layout, pieces) = each((Layout.bars, 4), (Layout.area, 1), (Layout.donut, 1), (Layout.map, 1))
  tab = open_three_charts(layout)
  for vision in Vision.all {
    tab.click(vision.label)
    for subject, ink in ["white", "black"] {
      expect drawn(tab, 0, subject, "[fill^=url]") == (0, 0)
      expect drawn(tab, 1, subject, "[fill='url(#{ink}_stripes)']") == (pieces, 1)
      expect drawn(tab, 2, subject, "[fill='url(#{ink}_dots)']") == (pieces, 1)
    }
  }

  for ink in ["white", "black"] {
    expect tab.count(css("#{ink}_stripes [fill={ink}][d*=h], #{ink}_dots [fill={ink}][d*=a]")) == 2
  }

  expect tab.is_visible("a, Navy, striped") and tab.is_visible("b, Sand, dotted")
}

test "a line is dashed or dotted, with an edge, in every view" {
  set_time_limit(120s)
  tab = open_three_charts(:lines)
  for vision in Vision.all {
    tab.click(vision.label)
    for subject in 0..2 {
      expect drawn(tab, 0, subject, "[stroke-dasharray=none]") == (1, 0)
      expect drawn(tab, 1, subject, "[stroke-dasharray='8 9']") == (2, 2)
      expect drawn(tab, 2, subject, "[stroke-dasharray='0 8.3']") == (2, 2)
    }
  }

  expect tab.is_visible("a, Navy, dashed") and tab.is_visible("b, Sand, dotted")
}

test "a color can be put on a pattern, which stays" {
  set_time_limit(120s)
  tab = open_three_charts(:area)
  tab.click("Teal")
  tab.click(css("#chart-1 [data-subject='0'] > [fill^=url]"))
  expect saved_colors(tab) == "a=Teal b=Sand" and tab.is_visible("a, Teal, striped")
}

test "on a map, a patterned subject's letters are on its plain color, in every view" {
  set_time_limit(120s)
  tab = open_three_charts(:map)
  for vision in Vision.all {
    tab.click(vision.label)
    expect tab.count(css("#chart-0 .nameplate")) == 0
    for chart in 1..=2 {
      // A nameplate is drawn after every pattern, and just before its letters.
      expect tab.count(css("#chart-{chart} .nameplate + .initials")) == 2
      expect tab.count(css("#chart-{chart} .nameplate ~ [data-subject]")) == 0
      expect tab.count(css("#chart-{chart} .nameplate [fill^=url]")) == 0
      for subject in 0..2 {
        disc = css("#chart-0 .preview [data-subject='{subject}'] polygon")
        plate = css("#chart-{chart} .preview > g:nth-of-type({subject + 3}).nameplate polygon")
        expect tab.attribute(plate, "style") == tab.attribute(disc, "style")
      }
    }
  }
}

test "a nameplate is behind the whole of its letters, and a color can be put on it" {
  set_time_limit(120s)
  var desk = desk_of("Mexico=Navy", ["Mexico"], layout: :map)
  set_pattern(edit desk, 0, "Mexico", :striped)
  tab = open_desk(desk)
  (plate, letters) = (tab.bounding_box(css(".nameplate")), tab.bounding_box(css(".initials")))
  expect plate.x < letters.x and plate.x + plate.width > letters.x + letters.width
  expect plate.y < letters.y and plate.y + plate.height > letters.y + letters.height

  tab.click("Teal")
  tab.click(css(".preview [data-subject='0'] > [fill^=url]"))
  expect saved_colors(tab) == "Mexico=Teal"
}
