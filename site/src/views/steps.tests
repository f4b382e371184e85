// Steps that the page tests share.
import json
import test_tabs { BrowserTab, css, open_blank_tab }
import ../rules/desk { Desk }
import ../rules/helpers

pub fn open_desk(desk: Desk) -> BrowserTab {
  tab = open_blank_tab()
  tab.store(:local, "desk", json.encode(desk))
  tab.visit("/")
  tab
}

pub fn saved_colors(tab: BrowserTab) -> Text {
  helpers.colors_of(json.decode<Desk>(tab.stored(:local, "desk") else ""))
}

// A subject's line in the legend of a chart.
pub fn entry(chart: Int, name: Str) -> Text { css("#chart-{chart} .entry .name", text: name) }
