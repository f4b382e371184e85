// Correcting a name that's in the chart, by putting it back in the field.
import test_tabs { css, open_tab }
import ../../rules/chart { Chart }
import ../../rules/desk { Desk }
import ../../rules/helpers { desk_of }
import ../../rules/sample { sample_desk }
import ../steps {
  chosen_patterns, correct, enter_subjects, field, members, open_desk, saved_colors, saved_desk,
  start_correction, ticked,
}
import ./field_steps {
  awkward, edit_grid, expect_escape_restores_grid, grid, open_iberia, paste_in_new_chart,
  visit_another_tab,
}

with test_tabs

// What the new name takes over.

test "a correction is entered as it's typed, in the place of the name that it corrects" {
  set_time_limit(120s)
  tab = open_tab("/")
  tab.click("Add a chart")
  enter_subjects(tab, "Coal, Gaz, Wind")
  correct(tab, "Gaz", "Gas")
  expect members(tab) == ["Coal", "Gas", "Wind"]
}

test "a corrected name is given room in the place of the one that it replaces" {
  set_time_limit(120s)
  tab = open_desk(desk_of("a=Plum! typo=Sky b=Teal! c=Red! d=Red", ["a typo b c", "d"]))
  tab.click("Edit a typo b c")
  correct(tab, "typo", "d")
  tab.click("Done")
  expect tab.texts(css("#chart-0 .entry .name")) == ["a", "d", "b", "c"]
  expect saved_colors(tab) == "a=Plum b=Teal c=Red d=Gold"
}

test "a corrected name takes over the ticks in a map, and one Undo gives them back" {
  set_time_limit(120s)
  tab = open_tab("/")
  tab.click("Edit Europe’s power grid")
  before = ticked(tab)
  correct(tab, "France", "French Republic")
  expect ticked(tab) == [
    "Britain and French Republic",
    "French Republic and Germany",
    "French Republic and Italy",
    "French Republic and Spain",
    "Germany and Poland",
  ]

  tab.click("Done")
  expect saved_colors(tab).contains("French Republic=Navy") and tab.is_visible("4 clashes to clear")
  tab.click("Undo")
  tab.click("Edit Europe’s power grid")
  expect ticked(tab) == before and before.count(pair => pair.contains("France")) == 4
}

test "a name that's corrected to another chart's subject is flagged beside its new neighbor" {
  set_time_limit(120s)
  tab = open_iberia("Sky")
  correct(tab, "Portugl", "Portugal")
  expect ticked(tab) == ["Portugal and Spain"] and saved_colors(tab) == "Portugal=Sky Spain=Gold"
  tab.click("Done")
  expect tab.texts(css(".flags p")) == ["Portugal and Spain look alike in gray print"]
}

test "room is made for a corrected name with the ticks that it takes over in mind" {
  set_time_limit(120s)
  tab = open_iberia("Gold")
  correct(tab, "Portugl", "Portugal")
  expect ticked(tab) == ["Portugal and Spain"] and saved_colors(tab) == "Portugal=Navy Spain=Gold"
}

test "only a correction's first newcomer takes the ticks, even if the old name was erased first" {
  set_time_limit(120s)
  tab = open_iberia("Sky")
  start_correction(tab, "Portugl")
  if each(false, true) { tab.type(field(), "") } else { tab.press("ctrl+a") }
  tab.paste(field(), "Spain, {"x".repeat(41)}, Andorra, Portugal")
  expect members(tab) == ["Spain", "Andorra", "Portugal"]
  expect ticked(tab) == ["Andorra and Spain"]
}

test "a corrected name takes over the pattern, but one that's entered afresh is plain" {
  set_time_limit(120s)
  tab = open_desk(desk_of("Solar=Gold Wnd=Sky", ["Solar Wnd"], layout: :lines))
  tab.click("Edit Solar Wnd")
  tab.click("Make Wnd dashed")
  correct(tab, "Wnd", "Wind")
  expect chosen_patterns(tab) == ["plain", "dashed"]
  expect tab.texts(css(".whose")) == ["Solar", "Wind not needed"]

  tab.click("Donut")
  tab.reload()
  tab.click("Edit Solar Wnd")
  expect chosen_patterns(tab) == ["plain", "striped"]

  tab.click(css(".chip:nth-child(2) .chip-remove"))
  enter_subjects(tab, "Wind")
  expect chosen_patterns(tab) == ["plain", "plain"]
    and tab.texts(css(".whose")) == ["Solar", "Wind"]
}

test "a corrected name takes over neither the old color nor its lock" {
  set_time_limit(120s)
  tab = open_desk(desk_of("Frnace=Plum! Spain=Gold", ["Frnace Spain"]))
  tab.click("Edit Frnace Spain")
  correct(tab, "Frnace", "France")
  tab.click("Done")
  expect tab.texts(css(".entry .name")) == ["France", "Spain"] and tab.count(css(".toast")) == 0
  expect tab.is_visible("France, Navy")
  tab.click("Desk key")
  expect tab.texts(css(".band:nth-of-type(6) li")) == ["Frnace (locked)"]
}

// Corrections that change nothing, or move nobody else.

test "a name that's clicked and entered unchanged changes nothing, whatever is in it" {
  set_time_limit(480s)
  var desk = Desk()
  ids = List.filled_by(awkward.size, at => desk.add_subject(awkward[at], at))
  id = desk.add_chart("")
  desk.put_chart(id, Chart { title: "All", subjects: ids })
  tab = open_desk(desk)
  tab.click("Edit All")
  for name in awkward {
    for keys in ["enter", ",", "tab", "end x backspace enter"] {
      start_correction(tab, name)
      for key in keys.words() { tab.press(key) }
      expect saved_desk(tab) == desk and tab.value(field()) == ""
    }
  }

  // Nor does anyone else's arrival rename it.
  enter_subjects(tab, "Chad")
  expect members(tab) == awkward + ["Chad"]
}

test "a pasted name that has a comma changes nothing if it's clicked and entered again" {
  set_time_limit(120s)
  column = "Under $25,000\n$25,000 to $50,000\nOver $50,000"
  (pasted, name) = each(
    (column, "Under $25,000"),
    (column + "\n", "Under $25,000"),
    (`Japan,"Korea, South",China`, "Korea, South"),
  )

  tab = paste_in_new_chart(pasted)
  before = saved_desk(tab)
  start_correction(tab, name)
  tab.press("enter")
  expect saved_desk(tab) == before and tab.value(field()) == ""
}

test "correcting a name to one that's already in the chart changes nothing" {
  set_time_limit(120s)
  before = desk_of("Coal=Red Gaz=Gold Wind=Navy", ["Coal Gaz Wind"])
  tab = open_desk(before)
  tab.click("Edit Coal Gaz Wind")
  for name in ["Wind", "wind", "Coal"] {
    for key in ["enter", ",", "tab"] {
      start_correction(tab, "Gaz")
      tab.type(field(), name)
      tab.press(key)
      expect members(tab) == ["Coal", "Gaz", "Wind"] and saved_desk(tab) == before
    }
  }
}

test "a correction that's turned away leaves the subject that was being corrected" {
  set_time_limit(120s)
  before = desk_of("Coal=Red! Gaz=Gold Gas=Red!", ["Coal Gaz", "Gas"])
  tab = open_desk(before)
  tab.click("Edit Coal Gaz")
  for name in ["Gas", "G".repeat(41)] {
    correct(tab, "Gaz", name)
    expect tab.has_text(css(".toasts"), "{name} wasn’t added.")
    expect members(tab) == ["Coal", "Gaz"] and saved_desk(tab) == before
  }
}

test "a name that's pasted over a correction doesn't move a subject that's already in the chart" {
  set_time_limit(120s)
  tab = open_desk(desk_of("Gaz=Gold Coal=Red Wind=Navy", ["Gaz Coal Wind"]))
  tab.click("Edit Gaz Coal Wind")
  start_correction(tab, "Gaz")
  tab.press("ctrl+a")
  tab.paste(field(), "Gas, wind")
  expect members(tab) == ["Gas", "Coal", "Wind"]
}

test "a name in quotes that's pasted over a correction doesn't move another subject" {
  set_time_limit(120s)
  tab = open_desk(Desk())
  tab.click("Add a chart")
  enter_subjects(tab, `Gaz, Coal, "Korea, South"`)
  start_correction(tab, "Gaz")
  tab.press("ctrl+a")
  tab.paste(field(), `"Korea, South","Coal",Gas`)
  expect members(tab) == ["Gas", "Coal", "Korea, South"]
}

// Corrections that haven't been entered, or are left empty.

test "one Escape drops a correction and closes the list, and the old name comes back" {
  set_time_limit(120s)
  tab = edit_grid()
  before = ticked(tab)
  start_correction(tab, "France")
  tab.type(field(), each("Ind", ""))
  expect_escape_restores_grid(tab, before)
}

test "a correction waits while another tab is visited, and the new name gets the ticks" {
  set_time_limit(120s)
  tab = edit_grid()
  before = ticked(tab)
  start_correction(tab, "France")
  for _ in 0..6 { tab.press("backspace") }
  visit_another_tab(tab)
  expect members(tab) == grid
  tab.paste(field(), "Belgium")
  tab.press("enter")
  expect members(tab) == grid[..5] + ["Belgium"] and saved_colors(tab).contains("Belgium=Navy")
  expect ticked(tab) == [
    "Belgium and Britain",
    "Belgium and Germany",
    "Belgium and Italy",
    "Belgium and Spain",
    "Germany and Poland",
  ]

  tab.click("Done")
  tab.click("Undo")
  expect saved_desk(tab) == sample_desk() and tab.is_disabled("Undo")
  tab.click("Edit Europe’s power grid")
  expect ticked(tab) == before
}

test "a correction waits for its own subject, though the other tab changes the chart" {
  set_time_limit(120s)
  (tab, other) = (edit_grid(), edit_grid())
  start_correction(tab, "Italy")
  tab.type(field(), "Malta")
  visit_another_tab(tab)
  other.click("Remove: Britain")
  tab.press("enter")
  expect members(tab) == ["Germany", "Poland", "Malta", "Spain", "France"]
  expect ticked(tab).has("France and Malta") and members(other) == members(tab)
}

test "too many Backspaces cost a correction nothing, but entering nothing removes its subject" {
  set_time_limit(120s)
  tab = edit_grid()
  before = ticked(tab)
  start_correction(tab, "Germany")
  for _ in 0..9 { tab.press("backspace") }
  expect tab.value(field()) == "" and members(tab) == grid and ticked(tab) == before
  enter_subjects(tab, "Austria")
  expect members(tab) == ["Britain", "Austria", "Poland", "Italy", "Spain", "France"]
  expect ticked(tab).filter(pair => pair.contains("Austria"))
    == ["Austria and France", "Austria and Poland"]

  start_correction(tab, "France")
  for _ in 0..6 { tab.press("backspace") }
  tab.press("enter")
  expect not members(tab).has("France") and ticked(tab) == ["Austria and Poland"]
}

test "an emptied correction of a name that has only just joined outlasts Backspace and Escape" {
  set_time_limit(120s)
  tab = edit_grid()
  enter_subjects(tab, "Malta")
  start_correction(tab, "Malta")
  for _ in 0..7 { tab.press("backspace") }
  tab.press("escape")
  expect members(tab) == grid + ["Malta"] and tab.count(css(".chip")) == 7
}

test "Left in an emptied correction removes its subject, and one Undo brings back its ticks" {
  set_time_limit(120s)
  tab = edit_grid()
  before = ticked(tab)
  start_correction(tab, "France")
  for _ in 0..6 { tab.press("backspace") }
  tab.press("left")
  expect members(tab) == grid[..5] and ticked(tab) == ["Germany and Poland"]
  tab.click("Done")
  tab.click("Undo")
  tab.click("Edit Europe’s power grid")
  expect members(tab) == grid and ticked(tab) == before
  expect before.count(pair => pair.contains("France")) == 4
}
