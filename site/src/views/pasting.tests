// A spreadsheet's cells, pasted into Subjects, are a name each.
import random
import test_tabs { BrowserTab, open_tab, role }
import ../rules/desk { Desk }
import ./steps { enter_subjects, field, members, open_desk, saved_desk, start_correction }

with test_tabs

fn paste_in_new_chart(text: Str) -> BrowserTab {
  tab = open_desk(Desk())
  tab.click("Add a chart")
  tab.paste(field(), text)
  tab.press("enter")
  tab
}

test "a pasted column keeps its commas, and its names can be entered again" {
  set_time_limit(120s)
  bands: List<Text> = ["Under $25,000", "$25,000 to $50,000", "Over $50,000"]
  tab = paste_in_new_chart(bands.join("\n") + each("", "\n"))
  expect members(tab) == bands
  before = saved_desk(tab)
  start_correction(tab, bands[0])
  tab.press("enter")
  expect saved_desk(tab) == before
}

test "a pasted row keeps its commas, and loses the quotes around a cell" {
  set_time_limit(120s)
  tab = paste_in_new_chart("Korea, South\t\"Congo, Rep.\"\tJapan")
  expect members(tab) == ["Korea, South", "Congo, Rep.", "Japan"]
}

test "a paste with only one cell that isn't blank is parted at its commas and semicolons" {
  set_time_limit(120s)
  tab = paste_in_new_chart("Coal, Gas; Wind" + each("\n", "\t \r\n\u{a0}\u{200b}\n"))
  expect members(tab) == ["Coal", "Gas", "Wind"]
}

test "a pasted column joins the text on each side of the cursor, as any paste does" {
  set_time_limit(120s)
  tab = open_desk(Desk())
  tab.click("Add a chart")
  tab.type(field(), "Côte Rep.")
  for _ in 0..4 { tab.press("left") }
  tab.paste(field(), "d'Or, Nord\nCongo, ")
  expect members(tab) == ["Côte d'Or, Nord", "Congo, Rep."] and tab.value(field()) == ""
}

test "a pasted column doesn't open the list of subjects over the layouts" {
  set_time_limit(120s)
  tab = open_tab("/")
  tab.click("Add a chart")
  tab.paste(field(), "1,000\n2,000")
  expect members(tab).size == 2 and tab.count(role(:option)) == 0 and tab.is_focused(field())
  tab.press("down")
  expect tab.count(role(:option)) > 0
}

test "a lone straight quote stops commas from parting names, and curly quotes don't" {
  set_time_limit(120s)
  tab = open_desk(Desk())
  tab.click("Add a chart")
  enter_subjects(tab, `12" vinyl, CDs, Tapes`)
  expect members(tab) == [`12" vinyl, CDs, Tapes`]
  tab.paste(field(), "“Korea, South”")
  tab.press("enter")
  expect members(tab) == [`12" vinyl, CDs, Tapes`, "“Korea", "South”"]
}

test "a pasted line break ends a name, even in a comma list or inside quotes" {
  set_time_limit(120s)
  tab = paste_in_new_chart("Coal, Gas\nWind, Solar")
  expect members(tab) == ["Coal, Gas", "Wind, Solar"]
  tab.click("Done")
  tab.click("Add a chart")
  tab.paste(field(), "\"Oil\nand gas\"\tHydro")
  tab.press("enter")
  expect members(tab) == [`"Oil`, `and gas"`, "Hydro"]
}

const names: List<Text> = [
  "Mali",
  "1,000",
  "Oil; gas",
  ",a;",
  `12" vinyl`,
  `7", 10"`,
  `"A" and "B", Ltd`,
  `The "Big, Bad" Four`,
  "“Korea, South”",
  "São Tomé, 🌍",
]

test "each pasted cell is one name, whatever is in it and whatever parts it from the next" {
  set_time_limit(480s)
  breaks: List<Text> = ["\n", "\r\n", "\r", "\t", "\t\t", " \n\u{a0}\n ", "\t\"\"\r\n"]
  for seed in 0..30 {
    var rng = random.new(u64(seed)), shuffled = copy names, text = ""
    rng.shuffle(edit shuffled)
    wanted = shuffled[..2 + rng.below(4)].list()
    for at, name in wanted {
      if at > 0 or rng.below(4) == 0 { text += breaks[rng.below(breaks.size)] }
      text += if rng.below(3) == 0 { "\"{name.replace(`"`, `""`)}\"" } else { name }
    }

    if rng.below(2) == 0 { text += breaks[rng.below(breaks.size)] }
    tab = open_desk(Desk())
    tab.click("Add a chart")
    enter_subjects(tab, "Chad, Peru")
    is_correction = seed % 2 == 0
    if is_correction {
      start_correction(tab, "Chad")
      tab.press("ctrl+a")
    }

    tab.paste(field(), text)
    expect members(tab) == if is_correction { wanted + ["Peru"] } else { ["Chad", "Peru"] + wanted }
    expect tab.value(field()) == ""
    tab.close()
  }
}
