// Where one name ends and the next begins, in a spreadsheet's cells and in quotes.
import test_tabs { open_tab, role }
import ../../rules/desk { Desk }
import ../../rules/helpers { desk_of }
import ../steps { enter_subjects, field, members, open_desk, saved_desk }
import ./field_steps { awkward, paste_in_new_chart }

with test_tabs

test "a pasted column keeps its commas" {
  set_time_limit(120s)
  bands: List<Text> = ["Under $25,000", "$25,000 to $50,000", "Over $50,000"]
  tab = paste_in_new_chart(bands.join("\n") + each("", "\n"))
  expect members(tab) == bands
}

test "a pasted row keeps its commas, and loses the quotes around a cell" {
  set_time_limit(120s)
  tab = paste_in_new_chart("Korea, South\t\"Congo, Rep.\"\tJapan")
  expect members(tab) == ["Korea, South", "Congo, Rep.", "Japan"]
}

test "a paste with only one cell that isn't blank is parted at its commas and semicolons" {
  set_time_limit(120s)
  tab = paste_in_new_chart("Coal, Gas; Wind" + each("\n", "\t \r\n\u{a0}\u{200b}\n"))
  expect members(tab) == ["Coal", "Gas", "Wind"]
}

test "a pasted line break ends a name, even in a comma list or inside quotes" {
  set_time_limit(120s)
  tab = paste_in_new_chart("Coal, Gas\nWind, Solar")
  expect members(tab) == ["Coal, Gas", "Wind, Solar"]
  tab.click("Done")
  tab.click("Add a chart")
  tab.paste(field(), "\"Oil\nand gas\"\tHydro")
  tab.press("enter")
  expect members(tab) == [`"Oil`, `and gas"`, "Hydro"]
}

test "a pasted column joins the text on each side of the cursor, as any paste does" {
  set_time_limit(120s)
  tab = open_desk(Desk())
  tab.click("Add a chart")
  tab.type(field(), "Côte Rep.")
  for _ in 0..4 { tab.press("left") }
  tab.paste(field(), "d'Or, Nord\nCongo, ")
  expect members(tab) == ["Côte d'Or, Nord", "Congo, Rep."] and tab.value(field()) == ""
}

test "a pasted column doesn't open the list of subjects over the layouts" {
  set_time_limit(120s)
  tab = open_tab("/")
  tab.click("Add a chart")
  tab.paste(field(), "1,000\n2,000")
  expect members(tab).size == 2 and tab.count(role(:option)) == 0 and tab.is_focused(field())
  tab.press("down")
  expect tab.count(role(:option)) > 0
}

// Quotes.

test "double quotes keep a name's comma, and aren't part of it" {
  set_time_limit(120s)
  tab = open_desk(Desk())
  tab.click("Add a chart")
  tab.paste(field(), `Japan,"Korea, South",China`)
  tab.press("enter")
  expect members(tab) == ["Japan", "Korea, South", "China"]
}

test "a name in quotes, as a spreadsheet writes it, is that name however it's entered" {
  set_time_limit(480s)
  for name in awkward {
    cell = "\"{name.replace(`"`, `""`)}\""
    tab = open_desk(Desk())
    for way in 0..3 {
      tab.click("Add a chart")
      match way {
        0 => tab.paste(field(), " {cell}\t")
        1 => enter_subjects(tab, cell)
        else => {
          tab.type(field(), "\"{name[..2].replace(`"`, `""`)}\"")
          tab.click(role(:option, name))
        }
      }

      expect members(tab) == [name] and saved_desk(tab).subjects.size == 1
      tab.click("Done")
    }

    tab.close()
  }
}

test "a subject that kept its quotes is still found by them, unless another is without" {
  set_time_limit(120s)
  (subjects, meant) = each((`"a,b"=Red!`, `"a,b"`), (`"a,b"=Red! a,b=Gold!`, "a,b"))
  before = desk_of(subjects, [])
  tab = open_desk(before)
  tab.click("Add a chart")
  enter_subjects(tab, `"a,b"`)
  expect members(tab) == [meant] and saved_desk(tab).subjects == before.subjects
}

test "a lone straight quote stops commas from parting names, and curly quotes don't" {
  set_time_limit(120s)
  tab = open_desk(Desk())
  tab.click("Add a chart")
  enter_subjects(tab, `12" vinyl, CDs, Tapes`)
  expect members(tab) == [`12" vinyl, CDs, Tapes`]
  tab.paste(field(), "“Korea, South”")
  tab.press("enter")
  expect members(tab) == [`12" vinyl, CDs, Tapes`, "“Korea", "South”"]
}
