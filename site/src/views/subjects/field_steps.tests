// Desks and steps that the tests of Subjects share.
import test_tabs { BrowserTab, open_tab }
import ../../rules/chart { ChartId }
import ../../rules/desk { Desk }
import ../../rules/helpers { desk_of, pair_of }
import ../steps { field, members, open_desk, ticked }

pub const grid: List<Text> = ["Britain", "Germany", "Poland", "Italy", "Spain", "France"]

pub fn edit_grid() -> BrowserTab {
  tab = open_tab("/")
  tab.click("Edit Europe’s power grid")
  tab
}

pub fn is_list_open(tab: BrowserTab) -> Bool { tab.attribute(field(), "aria-expanded") == "true" }

// One Escape empties the field and closes its list, and Done then finds nothing to enter.
pub fn expect_escape_restores_grid(tab: BrowserTab, ticks: [Text]) {
  expect is_list_open(tab)
  tab.press("escape")
  expect tab.value(field()) == "" and not is_list_open(tab) and tab.is_focused(field())
  tab.click("Done")
  expect tab.is_visible("5 clashes to clear") and tab.is_disabled("Undo")
  tab.click("Edit Europe’s power grid")
  expect members(tab) == grid and ticked(tab) == ticks
}

// A browser tells the field that it has lost the focus, though the cursor stays there. `hide` alone
// sends no such events.
pub fn visit_another_tab(tab: BrowserTab) {
  for event in ["blur", "focusout"] { tab.fire_event(field(), event) }
  tab.hide()
  tab.show()
  for event in ["focus", "focusin"] { tab.fire_event(field(), event) }
}

// Names that the field could split, or take the quotes off. Older desks have some like the last.
pub const awkward: List<Text> = [
  "Mali",
  "Korea, South",
  "a;b",
  `The "Big, Bad" Four`,
  `"Korea, North"`,
]

// A map in which Spain and a misspelled Portugal touch. The real one is in another chart.
pub fn open_iberia(color: Str) -> BrowserTab {
  var desk = desk_of("Spain=Gold! Portugl=Red Portugal={color}", ["Spain Portugl", "Portugal"])
  border = pair_of(desk, "Spain", "Portugl")
  desk.arrange_chart(ChartId(0), chart => chart.set_touching(border, true))
  tab = open_desk(desk)
  tab.click("Edit Spain Portugl")
  tab
}

pub fn paste_in_new_chart(text: Str) -> BrowserTab {
  tab = open_desk(Desk())
  tab.click("Add a chart")
  tab.paste(field(), text)
  tab.press("enter")
  tab
}
