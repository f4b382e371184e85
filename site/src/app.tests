import test_tabs { css, open_tab }
import ./rules/helpers { desk_of }
import ./views/steps { entry, open_desk }

with test_tabs

test "every screen fits a phone" {
  set_time_limit(120s)
  tab = open_tab("/")
  tab.resize(360, 740)
  for screen in ["Desk key", "House colors", "Charts"] {
    tab.click(css("[role=tab]", text: screen))
    expect not tab.overflows_horizontally(css("html"))
  }
}

test "work goes on when the browser's storage is full, and can be saved as a file" {
  set_time_limit(120s)
  tab = open_desk(desk_of("a=Red", ["a"]))
  tab.set_storage_full(true)
  tab.press_in("Teal", "enter")
  tab.click(entry(0, "a"))
  tab.click("Check Gray print")
  tab.click("Save")
  expect tab.downloads()[0].text().contains(`"name":"a","swatch":3`)
  expect not tab.is_checked("Check Gray print")
}

test "random use doesn't make the page panic" {
  set_time_limit(480s)
  tab = open_desk(desk_of("a=Red! b=Olive c=Gold d=Sky e=Red", ["a b c d", "e b"]))
  tab.run_random_steps(120)
}
