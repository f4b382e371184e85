// Draws what someone does between starting on a name and entering or dropping it, and compares the
// page with a plain model after each step.
import random
import test_tabs { BrowserTab, css }
import ../../rules/chart { ChartId }
import ../../rules/desk { Desk }
import ../../rules/helpers { desk_of, pair_of }
import ../steps { field, members, open_desk, saved_desk, start_correction }
import ./field_steps { is_list_open, visit_another_tab }

with test_tabs

const islands: List<Text> = ["Bali", "Java", "Fiji"]

// In this map, Java touches both of the others. Only some letters open the list, with Iona in it.
fn island_desk() -> Desk {
  var desk = desk_of("Bali=Red Java=Gold Fiji=Navy Iona=Teal", ["Bali Java Fiji", "Iona"])
  desk.arrange_chart(ChartId(0), chart => chart.set_layout(:map))
  desk
}

// `corrected` is the position of the name that's being corrected.
type Draft { text: Text = "", corrected: Int? = none }

type Step =
  | type_n
  | type_x
  | paste
  | erase
  | backspace
  | six_backspaces
  | delete
  | click_field
  | wait
  | visit_another_tab

fn start_draft(tab: BrowserTab, edit rng: random.Rng) -> Draft {
  if rng.below(3) == 0 {
    tab.click(field())
    return Draft {}
  }

  at = rng.below(islands.size)
  start_correction(tab, islands[at])
  Draft { text: islands[at], corrected: at }
}

fn Draft.take_step(edit self, tab: BrowserTab, step: Step) {
  match step {
    :type_n | :type_x => {
      letter = if step == :type_n { "n" } else { "x" }
      tab.press(letter)
      @text += letter
    }
    :paste => {
      tab.paste(field(), "on")
      @text += "on"
    }
    :erase => {
      tab.type(field(), "")
      @text = ""
    }
    :backspace => {
      tab.press("backspace")
      if self == Draft {} {
        self = Draft { text: "Fiji", corrected: 2 }
      } else if @text != "" {
        @text.truncate(@text.size - 1)
      }
    }
    :six_backspaces => for _ in 0..6 { @take_step(tab, :backspace) }
    :delete => tab.press("delete")
    :click_field => {
      // The simulated browser can't tell where a click leaves the caret, so the text is typed
      // again.
      tab.click(field())
      tab.type(field(), @text)
    }
    :wait => test_tabs.wait(1m)
    :visit_another_tab => visit_another_tab(tab)
  }
}

// The field shows the draft, and the desk shows no sign of it.
fn Draft.expect_waiting(self, tab: BrowserTab) {
  expect tab.value(field()) == @text and saved_desk(tab) == island_desk()
  expect tab.texts(css(".chip")).map(chip => Text(chip.cut(' ').0))
    == islands.filter(name => islands.find(name) != @corrected)
}

// The chart is as if the draft's text had been entered straight away.
fn Draft.expect_entered(self, tab: BrowserTab) {
  var names = copy islands
  if @corrected is some(at) { names[at] = @text } else { names.push(@text) }
  expect members(tab) == names.filter(name => name != "")
  desk = saved_desk(tab)
  borders = [names[0], names[2]].filter(name => name != "" and names[1] != "")
  expect Set.of(desk.charts[ChartId(0)].touching_pairs())
    == Set.of(borders.map(name => pair_of(desk, name, names[1])))
}

test "whatever is done to a name, only entering it changes the desk, and Escape always drops it" {
  set_time_limit(480s)
  for seed in 0..40 {
    var rng = random.new(u64(seed))
    tab = open_desk(island_desk())
    tab.click("Edit Bali Java Fiji")
    for is_dropped in [true, true, false] {
      var draft = start_draft(tab, edit rng)
      for _ in 0..rng.below(6) {
        draft.take_step(tab, Step.all[rng.below(Step.all.size)])
        draft.expect_waiting(tab)
      }

      if not is_dropped {
        tab.press(["enter", "tab", ","][rng.below(3)])
        draft.expect_entered(tab)
      } else if draft != Draft {} {
        if rng.below(3) == 0 { tab.press("down") }
        tab.press("escape")
        expect not is_list_open(tab) and tab.is_focused(field())
        if rng.below(2) == 0 { tab.focus("Headline") }
        Draft {}.expect_waiting(tab)
      }
    }

    tab.close()
  }
}
