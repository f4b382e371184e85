// Entering a name in Subjects, by typing it or choosing it from the list.
import test_tabs { BrowserTab, css, open_tab, role }
import ../../rules/desk { Desk }
import ../../rules/helpers { desk_of }
import ../../rules/sample { sample_desk }
import ../steps { enter_subjects, field, members, open_desk, saved_colors, saved_desk, ticked }
import ./field_steps {
  edit_grid, expect_escape_restores_grid, grid, is_list_open, open_iberia, visit_another_tab,
}

with test_tabs

// Makes a chart on an empty desk, and opens the editor on a second one.
fn second_chart_after(names: Str) -> BrowserTab {
  tab = open_desk(Desk())
  tab.click("Add a chart")
  enter_subjects(tab, names)
  tab.click("Done")
  tab.click("Add a chart")
  tab
}

test "the last name of a list is entered as it's typed, though another subject contains it" {
  set_time_limit(120s)
  tab = second_chart_after("Russia, Ukraine, Poland")
  enter_subjects(tab, "China, US, UK")
  expect members(tab) == ["China", "US", "UK"] and saved_desk(tab).subjects.size == 6
}

test "US isn't taken for Russia" {
  set_time_limit(120s)
  tab = second_chart_after("Russia, Ukraine, Poland")
  enter_subjects(tab, "US")
  expect members(tab) == ["US"]
}

test "a whole name finds its own subject, and entering it again changes nothing" {
  set_time_limit(120s)
  tab = second_chart_after("Sudan, South Sudan")
  colors = saved_colors(tab)
  enter_subjects(tab, "sudan")
  expect members(tab) == ["Sudan"] and saved_colors(tab) == colors
  before = saved_desk(tab)
  enter_subjects(tab, "Sudan")
  expect saved_desk(tab) == before and before.subjects.size == 2
}

test "a name that's pasted with a no-break space is the subject that it looks like" {
  set_time_limit(120s)
  tab = open_tab("/")
  tab.click("Add a chart")
  tab.paste(field(), "China\nUnited\u{a0}States\n")
  expect saved_desk(tab).subjects == sample_desk().subjects
  expect members(tab) == ["China", "United States"]
}

test "a curly apostrophe or a dash makes no second subject, but a missing accent does" {
  set_time_limit(120s)
  tab = second_chart_after("Côte d'Ivoire, Guinea-Bissau")
  tab.paste(field(), "Côte d’Ivoire, Guinea–Bissau, Cote d'Ivoire")
  tab.press("enter")
  expect members(tab) == ["Côte d'Ivoire", "Guinea-Bissau", "Cote d'Ivoire"]
  expect saved_desk(tab).subjects.size == 3
}

test "Gas joins as a new subject and recolors nobody, whether it's typed or pasted" {
  set_time_limit(120s)
  before = sample_desk()
  var desks = List<Desk>()
  for is_pasted in [false, true] {
    tab = open_desk(before)
    tab.click("Edit Seats in the Commons")
    if is_pasted { tab.paste(field(), "Gas") } else { tab.type(field(), "Gas") }
    tab.press("enter")
    expect members(tab)
      == ["Labour", "Lib Dem", "Conservative", "Reform", "SNP", "Independents", "Gas"]
    after = saved_desk(tab)
    expect before.subjects.all((id, subject) => after.subjects.get(id) == subject)
    desks.push(after)
    tab.close()
  }

  expect desks[0] == desks[1]
}

// The list under the field.

test "a subject is chosen from the list with the arrows and Enter, or with a click" {
  set_time_limit(120s)
  tab = open_tab("/")
  tab.click("Add a chart")
  tab.type(field(), "ger")
  tab.press("down")
  tab.press("enter")
  tab.type(field(), "fra")
  tab.click(role(:option, "France"))
  expect members(tab) == ["Germany", "France"] and saved_desk(tab).subjects.size == 25
}

test "Enter in an empty field adds nothing until a row has been moved to" {
  set_time_limit(120s)
  tab = second_chart_after("Russia, Ukraine")
  tab.click(field())
  expect tab.texts(role(:option)) == ["Russia", "Ukraine"]
  tab.press("enter")
  expect members(tab).is_empty() and not tab.is_visible(css(".toast"))
  tab.click(field())
  tab.press("down")
  tab.press("enter")
  expect members(tab) == ["Russia"]
}

test "the list under Subjects begins with the typed name, and says what Enter will do with it" {
  set_time_limit(120s)
  tab = second_chart_after("Sudan, South Sudan")
  tab.type(field(), "Chad")
  expect tab.count(role(:option)) == 0
  tab.type(field(), "Suda")
  expect tab.texts(role(:option)) == ["Suda (new subject)", "South Sudan", "Sudan"]
  tab.type(field(), "sudan")
  expect tab.texts(role(:option)) == ["Sudan", "South Sudan"]
  tab.press("enter")
  tab.type(field(), "sudan")
  expect tab.texts(role(:option)) == ["Sudan (already here)", "South Sudan"]
  tab.press("down")
  tab.press("up")
  tab.press("enter")
  expect members(tab) == ["Sudan"]
}

// Making room, turning away and removing.

test "the editor says what was recolored to let a subject in" {
  set_time_limit(120s)
  tab = open_desk(desk_of("a=Red! b=Red", ["a", "b"]))
  tab.click("Edit a")
  enter_subjects(tab, "b")
  expect tab.is_visible("b’s color was taken here, so b is now Navy. That disturbed 1 other chart.")
  tab.click("Done")
  tab.click("Undo")
  expect saved_colors(tab) == "a=Red b=Red"
}

test "pasted names get one recoloring, which suits the places that they end up in" {
  set_time_limit(120s)
  tab = open_desk(desk_of("a=Red! b=Red c=Plum", ["a", "b", "c"]))
  tab.click("Edit a")
  tab.paste(field(), "b\nc\n")
  expect tab.is_visible("b’s color was taken here, so b is now Gold. That disturbed 1 other chart.")
  expect saved_colors(tab) == "a=Red b=Gold c=Plum" and members(tab).size == 3
}

test "a ninth subject is turned away, and the first eight are kept" {
  set_time_limit(120s)
  tab = open_desk(Desk())
  tab.click("Add a chart")
  enter_subjects(tab, "a, b, c, d, e, f, g, h, i")
  expect tab.is_visible(
    "i wasn’t added. There are eight colors, so a chart can show eight subjects."
  )
  expect tab.count(css(".pairs label")) == 28
}

test "a subject that's removed leaves no ticks for the next to be added" {
  set_time_limit(120s)
  tab = open_iberia("Sky")
  tab.click(css(".chip:nth-child(2) .chip-remove"))
  enter_subjects(tab, "Portugal, Portugl")
  expect members(tab).size == 3 and ticked(tab) == []
}

// Text that hasn't been entered.

test "one Escape drops a new name and closes the list, and the editor stays open" {
  set_time_limit(120s)
  tab = edit_grid()
  before = ticked(tab)
  tab.type(field(), "Ind")
  expect_escape_restores_grid(tab, before)
}

test "with no text and no correction, Escape closes the list, and then the editor" {
  set_time_limit(120s)
  tab = edit_grid()
  tab.click(field())
  expect is_list_open(tab)
  tab.press("escape")
  expect not is_list_open(tab)
  tab.press("escape")
  expect tab.count(css(".editor")) == 0
}

test "half a name waits while another tab is visited, and Tab then enters the whole of it" {
  set_time_limit(120s)
  tab = edit_grid()
  tab.type(field(), "Liech")
  visit_another_tab(tab)
  for letter in "tenstein".chars { tab.press("{letter}") }
  tab.press("tab")
  expect members(tab) == grid + ["Liechtenstein"]
}
