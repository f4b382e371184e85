// Steps that the page tests share.
import json
import test_tabs { BrowserTab, css, open_blank_tab, role }
import ../rules/desk { Desk }
import ../rules/helpers

pub fn open_desk(desk: Desk) -> BrowserTab {
  tab = open_blank_tab()
  tab.store(:local, "desk", json.encode(desk))
  tab.visit("/")
  tab
}

pub fn saved_desk(tab: BrowserTab) -> Desk { json.decode<Desk>(tab.stored(:local, "desk") else "") }

// Whether the browser keeps this desk, to the letter.
pub fn is_saved(tab: BrowserTab, desk: Desk) -> Bool {
  tab.stored(:local, "desk") == json.encode(desk)
}

pub fn saved_colors(tab: BrowserTab) -> Text { helpers.colors_of(saved_desk(tab)) }

// A subject's line in the legend of a chart.
pub fn entry(chart: Int, name: Str) -> Text { css("#chart-{chart} .entry .name", text: name) }

// The Subjects field of the chart that's being edited.
pub fn field() -> Text { css("#subjects") }

pub fn enter_subjects(tab: BrowserTab, names: Str) {
  tab.type(field(), names)
  tab.press("enter")
}

// Puts a subject's name back in the field, with the cursor at its end.
pub fn start_correction(tab: BrowserTab, name: Str) { tab.click(role(:button, name)) }

pub fn correct(tab: BrowserTab, name: Str, replacement: Str) {
  start_correction(tab, name)
  enter_subjects(tab, replacement)
}

// That chart's subjects, in order.
pub fn members(tab: BrowserTab) -> List<Text> { tab.texts(css(".order li")) }

pub fn ticked(tab: BrowserTab) -> List<Text> {
  tab.texts(css(".pairs label")).filter(pair => tab.is_checked(pair))
}

// The patterns that are chosen in the editor, in the chart's order.
pub fn chosen_patterns(tab: BrowserTab) -> List<Text> {
  tab.texts(css(".patterns [aria-pressed=true]")).map(word => word.lower_ascii())
}
