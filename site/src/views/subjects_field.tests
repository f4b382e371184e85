import json
import test_tabs { BrowserTab, css, open_tab, role }
import ../rules/desk { Desk }
import ../rules/sample
import ./steps { open_desk, saved_colors }

with test_tabs

fn field() -> Text { css("#subjects") }

fn enter_subjects(tab: BrowserTab, names: Str) {
  tab.type(field(), names)
  tab.press("enter")
}

// The subjects of the chart that's being edited, in order.
fn members(tab: BrowserTab) -> List<Text> { tab.texts(css(".order li")) }

fn saved_desk(tab: BrowserTab) -> Desk { json.decode<Desk>(tab.stored(:local, "desk") else "") }

// Makes a chart on an empty desk, and opens the editor on a second one.
fn second_chart_after(names: Str) -> BrowserTab {
  tab = open_desk(Desk())
  tab.click("Add a chart")
  enter_subjects(tab, names)
  tab.click("Done")
  tab.click("Add a chart")
  tab
}

test "the last name of a list is entered as it's typed, though another subject contains it" {
  set_time_limit(120s)
  tab = second_chart_after("Russia, Ukraine, Poland")
  enter_subjects(tab, "China, US, UK")
  expect members(tab) == ["China", "US", "UK"] and saved_desk(tab).subjects.size == 6
}

test "US isn't taken for Russia" {
  set_time_limit(120s)
  tab = second_chart_after("Russia, Ukraine, Poland")
  enter_subjects(tab, "US")
  expect members(tab) == ["US"]
}

test "a whole name finds its own subject, and entering it again changes nothing" {
  set_time_limit(120s)
  tab = second_chart_after("Sudan, South Sudan")
  colors = saved_colors(tab)
  enter_subjects(tab, "sudan")
  expect members(tab) == ["Sudan"] and saved_colors(tab) == colors
  before = saved_desk(tab)
  enter_subjects(tab, "Sudan")
  expect saved_desk(tab) == before and before.subjects.size == 2
}

test "Gas joins as a new subject and recolors nobody, whether it's typed or pasted" {
  set_time_limit(120s)
  before = sample.sample_desk()
  var desks = List<Desk>()
  for is_pasted in [false, true] {
    tab = open_desk(before)
    tab.click("Edit Seats in the Commons")
    if is_pasted { tab.paste(field(), "Gas") } else { tab.type(field(), "Gas") }
    tab.press("enter")
    expect members(tab)
      == ["Labour", "Lib Dem", "Conservative", "Reform", "SNP", "Independents", "Gas"]
    after = saved_desk(tab)
    expect before.subjects.all((id, subject) => after.subjects.get(id) == subject)
    desks.push(after)
    tab.close()
  }

  expect desks[0] == desks[1]
}

test "a correction is entered as it's typed, in the place of the name that it corrects" {
  set_time_limit(120s)
  tab = open_tab("/")
  tab.click("Add a chart")
  enter_subjects(tab, "Coal, Gaz, Wind")
  tab.click(role(:button, "Gaz"))
  enter_subjects(tab, "Gas")
  expect members(tab) == ["Coal", "Gas", "Wind"]
}

test "a subject is chosen from the list with the arrows and Enter, or with a click" {
  set_time_limit(120s)
  tab = open_tab("/")
  tab.click("Add a chart")
  tab.type(field(), "ger")
  tab.press("down")
  tab.press("enter")
  tab.type(field(), "fra")
  tab.click(role(:option, "France"))
  expect members(tab) == ["Germany", "France"] and saved_desk(tab).subjects.size == 25
}

test "Enter in an empty field adds nothing until a row has been moved to" {
  set_time_limit(120s)
  tab = second_chart_after("Russia, Ukraine")
  tab.click(field())
  expect tab.texts(role(:option)) == ["Russia", "Ukraine"]
  tab.press("enter")
  expect members(tab).is_empty() and not tab.is_visible(css(".toast"))
  tab.click(field())
  tab.press("down")
  tab.press("enter")
  expect members(tab) == ["Russia"]
}
