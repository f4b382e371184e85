// Text in Subjects changes nothing on the desk until it's entered.
import random
import test_tabs { BrowserTab, css, open_tab, role }
import ../rules/chart { ChartId }
import ../rules/desk { Desk }
import ../rules/helpers { desk_of, pair_of }
import ../rules/sample { sample_desk }
import ./steps {
  enter_subjects, field, members, open_desk, saved_colors, saved_desk, start_correction, ticked,
}

with test_tabs

const grid: List<Text> = ["Britain", "Germany", "Poland", "Italy", "Spain", "France"]

fn edit_grid() -> BrowserTab {
  tab = open_tab("/")
  tab.click("Edit Europe’s power grid")
  tab
}

fn is_list_open(tab: BrowserTab) -> Bool { tab.attribute(field(), "aria-expanded") == "true" }

test "one Escape drops the text and closes the list, and a corrected name comes back" {
  set_time_limit(120s)
  (is_correction, text) = each((true, "Ind"), (true, ""), (false, "Ind"))
  tab = edit_grid()
  before = ticked(tab)
  if is_correction { start_correction(tab, "France") }
  tab.type(field(), text)
  expect is_list_open(tab)
  tab.press("escape")
  expect tab.value(field()) == "" and not is_list_open(tab) and tab.is_focused(field())
  tab.click("Done")
  expect tab.is_visible("5 clashes to clear") and tab.is_disabled("Undo")
  tab.click("Edit Europe’s power grid")
  expect members(tab) == grid and ticked(tab) == before
}

test "with no text and no correction, Escape closes the list, and then the editor" {
  set_time_limit(120s)
  tab = edit_grid()
  tab.click(field())
  expect is_list_open(tab)
  tab.press("escape")
  expect not is_list_open(tab)
  tab.press("escape")
  expect tab.count(css(".editor")) == 0
}

// A browser tells the field that it has lost the focus, though the cursor stays there. `hide` alone
// sends no such events.
fn visit_another_tab(tab: BrowserTab) {
  for event in ["blur", "focusout"] { tab.fire_event(field(), event) }
  tab.hide()
  tab.show()
  for event in ["focus", "focusin"] { tab.fire_event(field(), event) }
}

test "a correction waits while another tab is visited, and the new name gets the ticks" {
  set_time_limit(120s)
  tab = edit_grid()
  before = ticked(tab)
  start_correction(tab, "France")
  for _ in 0..6 { tab.press("backspace") }
  visit_another_tab(tab)
  expect members(tab) == grid
  tab.paste(field(), "Belgium")
  tab.press("enter")
  expect members(tab) == grid[..5] + ["Belgium"] and saved_colors(tab).contains("Belgium=Navy")
  expect ticked(tab) == [
    "Belgium and Britain",
    "Belgium and Germany",
    "Belgium and Italy",
    "Belgium and Spain",
    "Germany and Poland",
  ]

  tab.click("Done")
  tab.click("Undo")
  expect saved_desk(tab) == sample_desk() and tab.is_disabled("Undo")
  tab.click("Edit Europe’s power grid")
  expect ticked(tab) == before
}

test "half a name waits while another tab is visited, and Tab then enters the whole of it" {
  set_time_limit(120s)
  tab = edit_grid()
  tab.type(field(), "Liech")
  visit_another_tab(tab)
  for letter in "tenstein".chars { tab.press("{letter}") }
  tab.press("tab")
  expect members(tab) == grid + ["Liechtenstein"]
}

test "a correction waits for its own subject, though the other tab changes the chart" {
  set_time_limit(120s)
  (tab, other) = (edit_grid(), edit_grid())
  start_correction(tab, "Italy")
  tab.type(field(), "Malta")
  visit_another_tab(tab)
  other.click("Remove: Britain")
  tab.press("enter")
  expect members(tab) == ["Germany", "Poland", "Malta", "Spain", "France"]
  expect ticked(tab).has("France and Malta") and members(other) == members(tab)
}

test "too many Backspaces cost a correction nothing, but entering nothing removes its subject" {
  set_time_limit(120s)
  tab = edit_grid()
  before = ticked(tab)
  start_correction(tab, "Germany")
  for _ in 0..9 { tab.press("backspace") }
  expect tab.value(field()) == "" and members(tab) == grid and ticked(tab) == before
  enter_subjects(tab, "Austria")
  expect members(tab) == ["Britain", "Austria", "Poland", "Italy", "Spain", "France"]
  expect ticked(tab).filter(pair => pair.contains("Austria"))
    == ["Austria and France", "Austria and Poland"]

  start_correction(tab, "France")
  for _ in 0..6 { tab.press("backspace") }
  tab.press("enter")
  expect not members(tab).has("France") and ticked(tab) == ["Austria and Poland"]
}

test "Left in an emptied correction removes its subject, and one Undo brings back its ticks" {
  set_time_limit(120s)
  tab = edit_grid()
  before = ticked(tab)
  start_correction(tab, "France")
  for _ in 0..6 { tab.press("backspace") }
  tab.press("left")
  expect members(tab) == grid[..5] and ticked(tab) == ["Germany and Poland"]
  tab.click("Done")
  tab.click("Undo")
  tab.click("Edit Europe’s power grid")
  expect members(tab) == grid and ticked(tab) == before
  expect before.count(pair => pair.contains("France")) == 4
}

test "an emptied correction of a name that has only just joined outlasts Backspace and Escape" {
  set_time_limit(120s)
  tab = edit_grid()
  enter_subjects(tab, "Malta")
  start_correction(tab, "Malta")
  for _ in 0..7 { tab.press("backspace") }
  tab.press("escape")
  expect members(tab) == grid + ["Malta"] and tab.count(css(".chip")) == 7
}

// The rest of this file draws what someone does between starting on a name and entering or dropping
// it, and compares the page with a plain model after each step.

const islands: List<Text> = ["Bali", "Java", "Fiji"]

// In this map, Java touches both of the others. Only some letters open the list, with Iona in it.
fn island_desk() -> Desk {
  var desk = desk_of("Bali=Red Java=Gold Fiji=Navy Iona=Teal", ["Bali Java Fiji", "Iona"])
  desk.arrange_chart(ChartId(0), chart => chart.set_layout(:map))
  desk
}

// `corrected` is the position of the name that's being corrected.
type Draft { text: Text = "", corrected: Int? = none }

type Step =
  | type_n
  | type_x
  | paste
  | erase
  | backspace
  | six_backspaces
  | delete
  | click_field
  | wait
  | visit_another_tab

fn start_draft(tab: BrowserTab, edit rng: random.Rng) -> Draft {
  if rng.below(3) == 0 {
    tab.click(field())
    return Draft {}
  }

  at = rng.below(islands.size)
  start_correction(tab, islands[at])
  Draft { text: islands[at], corrected: at }
}

fn Draft.take_step(edit self, tab: BrowserTab, step: Step) {
  match step {
    :type_n | :type_x => {
      letter = if step == :type_n { "n" } else { "x" }
      tab.press(letter)
      @text += letter
    }
    :paste => {
      tab.paste(field(), "on")
      @text += "on"
    }
    :erase => {
      tab.type(field(), "")
      @text = ""
    }
    :backspace => {
      tab.press("backspace")
      if self == Draft {} {
        self = Draft { text: "Fiji", corrected: 2 }
      } else if @text != "" {
        @text.truncate(@text.size - 1)
      }
    }
    :six_backspaces => for _ in 0..6 { @take_step(tab, :backspace) }
    :delete => tab.press("delete")
    :click_field => {
      // The simulated browser can't tell where a click leaves the caret, so the text is typed
      // again.
      tab.click(field())
      tab.type(field(), @text)
    }
    :wait => test_tabs.wait(1m)
    :visit_another_tab => visit_another_tab(tab)
  }
}

// The field shows the draft, and the desk shows no sign of it.
fn Draft.expect_waiting(self, tab: BrowserTab) {
  expect tab.value(field()) == @text and saved_desk(tab) == island_desk()
  expect tab.texts(css(".chip")).map(chip => Text(chip.cut(' ').0))
    == islands.filter(name => islands.find(name) != @corrected)
}

// The chart is as if the draft's text had been entered straight away.
fn Draft.expect_entered(self, tab: BrowserTab) {
  var names = copy islands
  if @corrected is some(at) { names[at] = @text } else { names.push(@text) }
  expect members(tab) == names.filter(name => name != "")
  desk = saved_desk(tab)
  borders = [names[0], names[2]].filter(name => name != "" and names[1] != "")
  expect Set.of(desk.charts[ChartId(0)].touching_pairs())
    == Set.of(borders.map(name => pair_of(desk, name, names[1])))
}

test "whatever is done to a name, only entering it changes the desk, and Escape always drops it" {
  set_time_limit(480s)
  for seed in 0..40 {
    var rng = random.new(u64(seed))
    tab = open_desk(island_desk())
    tab.click("Edit Bali Java Fiji")
    for is_dropped in [true, true, false] {
      var draft = start_draft(tab, edit rng)
      for _ in 0..rng.below(6) {
        draft.take_step(tab, Step.all[rng.below(Step.all.size)])
        draft.expect_waiting(tab)
      }

      if not is_dropped {
        tab.press(["enter", "tab", ","][rng.below(3)])
        draft.expect_entered(tab)
      } else if draft != Draft {} {
        if rng.below(3) == 0 { tab.press("down") }
        tab.press("escape")
        expect not is_list_open(tab) and tab.is_focused(field())
        if rng.below(2) == 0 { tab.focus("Headline") }
        Draft {}.expect_waiting(tab)
      }
    }

    tab.close()
  }
}
