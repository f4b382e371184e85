// Text in Subjects changes nothing on the desk until it's entered.
import test_tabs { BrowserTab, css, open_tab, role }
import ./steps { field, members, ticked }

with test_tabs

const grid: List<Text> = ["Britain", "Germany", "Poland", "Italy", "Spain", "France"]

fn edit_grid() -> BrowserTab {
  tab = open_tab("/")
  tab.click("Edit Europe’s power grid")
  tab
}

fn is_list_open(tab: BrowserTab) -> Bool { tab.attribute(field(), "aria-expanded") == "true" }

test "one Escape drops the text and closes the list, and a corrected name comes back" {
  set_time_limit(120s)
  (is_correction, text) = each((true, "Ind"), (true, ""), (false, "Ind"))
  tab = edit_grid()
  before = ticked(tab)
  if is_correction { tab.click(role(:button, "France")) }
  tab.type(field(), text)
  expect is_list_open(tab)
  tab.press("escape")
  expect tab.value(field()) == "" and not is_list_open(tab) and tab.is_focused(field())
  tab.click("Done")
  expect tab.is_visible("5 clashes to clear") and tab.is_disabled("Undo")
  tab.click("Edit Europe’s power grid")
  expect members(tab) == grid and ticked(tab) == before
}

test "with no text and no correction, Escape closes the list, and then the editor" {
  set_time_limit(120s)
  tab = edit_grid()
  tab.click(field())
  expect is_list_open(tab)
  tab.press("escape")
  expect not is_list_open(tab)
  tab.press("escape")
  expect tab.count(css(".editor")) == 0
}
