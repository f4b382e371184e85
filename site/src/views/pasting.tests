// A spreadsheet's cells, pasted into Subjects, are a name each.
import test_tabs { BrowserTab, role }
import ../rules/desk { Desk }
import ./steps { field, members, open_desk, saved_desk }

with test_tabs

fn paste_in_new_chart(text: Str) -> BrowserTab {
  tab = open_desk(Desk())
  tab.click("Add a chart")
  tab.paste(field(), text)
  tab.press("enter")
  tab
}

test "a pasted column keeps its commas, and its names can be entered again" {
  set_time_limit(120s)
  bands: List<Text> = ["Under $25,000", "$25,000 to $50,000", "Over $50,000"]
  tab = paste_in_new_chart(bands.join("\n") + each("", "\n"))
  expect members(tab) == bands
  before = saved_desk(tab)
  tab.click(role(:button, bands[0]))
  tab.press("enter")
  expect saved_desk(tab) == before
}

test "a pasted row keeps its commas, and loses the quotes around a cell" {
  set_time_limit(120s)
  tab = paste_in_new_chart("Korea, South\t\"Congo, Rep.\"\tJapan")
  expect members(tab) == ["Korea, South", "Congo, Rep.", "Japan"]
}

test "a paste with only one cell that isn't blank is parted at its commas and semicolons" {
  set_time_limit(120s)
  tab = paste_in_new_chart("Coal, Gas; Wind" + each("\n", "\t \r\n\u{a0}\u{200b}\n"))
  expect members(tab) == ["Coal", "Gas", "Wind"]
}
