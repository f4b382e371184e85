import random
import test_tabs { BrowserTab, css, open_tab, role }
import ../rules/chart { Chart, ChartId }
import ../rules/desk { Desk }
import ../rules/helpers { desk_of, disguised }
import ../rules/house { Swatch }
import ../rules/sample
import ./steps {
  correct, enter_subjects, field, members, open_desk, saved_colors, saved_desk, start_correction,
}

with test_tabs

// Makes a chart on an empty desk, and opens the editor on a second one.
fn second_chart_after(names: Str) -> BrowserTab {
  tab = open_desk(Desk())
  tab.click("Add a chart")
  enter_subjects(tab, names)
  tab.click("Done")
  tab.click("Add a chart")
  tab
}

test "the last name of a list is entered as it's typed, though another subject contains it" {
  set_time_limit(120s)
  tab = second_chart_after("Russia, Ukraine, Poland")
  enter_subjects(tab, "China, US, UK")
  expect members(tab) == ["China", "US", "UK"] and saved_desk(tab).subjects.size == 6
}

test "US isn't taken for Russia" {
  set_time_limit(120s)
  tab = second_chart_after("Russia, Ukraine, Poland")
  enter_subjects(tab, "US")
  expect members(tab) == ["US"]
}

test "a whole name finds its own subject, and entering it again changes nothing" {
  set_time_limit(120s)
  tab = second_chart_after("Sudan, South Sudan")
  colors = saved_colors(tab)
  enter_subjects(tab, "sudan")
  expect members(tab) == ["Sudan"] and saved_colors(tab) == colors
  before = saved_desk(tab)
  enter_subjects(tab, "Sudan")
  expect saved_desk(tab) == before and before.subjects.size == 2
}

test "a name that's pasted with a no-break space is the subject that it looks like" {
  set_time_limit(120s)
  tab = open_tab("/")
  tab.click("Add a chart")
  tab.paste(field(), "China\nUnited\u{a0}States\n")
  expect saved_desk(tab).subjects == sample.sample_desk().subjects
  expect members(tab) == ["China", "United States"]
}

test "a curly apostrophe or a dash makes no second subject, but a missing accent does" {
  set_time_limit(120s)
  tab = second_chart_after("Côte d'Ivoire, Guinea-Bissau")
  tab.paste(field(), "Côte d’Ivoire, Guinea–Bissau, Cote d'Ivoire")
  tab.press("enter")
  expect members(tab) == ["Côte d'Ivoire", "Guinea-Bissau", "Cote d'Ivoire"]
  expect saved_desk(tab).subjects.size == 3
}

test "double quotes keep a name's comma, and aren't part of it" {
  set_time_limit(120s)
  tab = open_desk(Desk())
  tab.click("Add a chart")
  tab.paste(field(), `Japan,"Korea, South",China`)
  tab.press("enter")
  expect members(tab) == ["Japan", "Korea, South", "China"]
  before = saved_desk(tab)
  start_correction(tab, "Korea, South")
  tab.press("enter")
  expect saved_desk(tab) == before and tab.value(field()) == ""
}

// Names that the field could split, or take the quotes off. Older desks have some like the last.
const awkward: List<Text> = ["Mali", "Korea, South", "a;b", `The "Big, Bad" Four`, `"Korea, North"`]

test "a name in quotes, as a spreadsheet writes it, is that name however it's entered" {
  set_time_limit(480s)
  for name in awkward {
    cell = "\"{name.replace(`"`, `""`)}\""
    tab = open_desk(Desk())
    for way in 0..3 {
      tab.click("Add a chart")
      match way {
        0 => tab.paste(field(), " {cell}\t")
        1 => enter_subjects(tab, cell)
        else => {
          tab.type(field(), "\"{name[..2].replace(`"`, `""`)}\"")
          tab.click(role(:option, name))
        }
      }

      expect members(tab) == [name] and saved_desk(tab).subjects.size == 1
      tab.click("Done")
    }

    tab.close()
  }
}

test "a name that's clicked and entered unchanged changes nothing, whatever is in it" {
  set_time_limit(480s)
  var desk = Desk()
  ids = List.filled_by(awkward.size, at => desk.add_subject(awkward[at], at))
  id = desk.add_chart("")
  desk.put_chart(id, Chart { title: "All", subjects: ids })
  tab = open_desk(desk)
  tab.click("Edit All")
  for name in awkward {
    for keys in ["enter", ",", "tab", "end x backspace enter"] {
      start_correction(tab, name)
      for key in keys.words() { tab.press(key) }
      expect saved_desk(tab) == desk and tab.value(field()) == ""
    }
  }

  // Nor does anyone else's arrival rename it.
  enter_subjects(tab, "Chad")
  expect members(tab) == awkward + ["Chad"]
}

test "a name in quotes doesn't move a subject that's already in the chart" {
  set_time_limit(120s)
  tab = open_desk(Desk())
  tab.click("Add a chart")
  enter_subjects(tab, `Gaz, Coal, "Korea, South"`)
  start_correction(tab, "Gaz")
  tab.press("ctrl+a")
  tab.paste(field(), `"Korea, South","Coal",Gas`)
  expect members(tab) == ["Gas", "Coal", "Korea, South"]
}

test "a subject that kept its quotes is still found by them, unless another is without" {
  set_time_limit(120s)
  (subjects, meant) = each((`"a,b"=Red!`, `"a,b"`), (`"a,b"=Red! a,b=Gold!`, "a,b"))
  before = desk_of(subjects, [])
  tab = open_desk(before)
  tab.click("Add a chart")
  enter_subjects(tab, `"a,b"`)
  expect members(tab) == [meant] and saved_desk(tab).subjects == before.subjects
}

test "a list means the same whatever spaces and invisible characters its names are written with" {
  set_time_limit(240s)
  names: List<Text> = ["Lib Dem", "United States", "Oil and gas", "New Left", "Gas", ""]
  for seed in 0..12 {
    var rng = random.new(u64(seed))
    plain = List.filled_by(5, _ => names[rng.below(names.size)])
    odd = List.filled_by(
      5,
      at => disguised(if plain[at] == "" { "  " } else { plain[at] }, seed + at),
    )
    var charts = List<Chart>(), colors = List<List<Swatch>>()
    for list in [plain, odd] {
      tab = open_desk(sample.sample_desk())
      tab.click("Edit Voting intention")
      if seed % 2 == 0 {
        start_correction(tab, "Labour")
        tab.press("ctrl+a")
      }

      tab.paste(field(), "Wind\n{list.join("\n")}\n")
      charts.push(saved_desk(tab).charts[ChartId(4)])
      colors.push(saved_desk(tab).subjects.map((_, it) => it.swatch))
      tab.close()
    }

    expect charts[0] == charts[1] and colors[0] == colors[1] and charts[0].subjects.size > 4
  }
}

test "Gas joins as a new subject and recolors nobody, whether it's typed or pasted" {
  set_time_limit(120s)
  before = sample.sample_desk()
  var desks = List<Desk>()
  for is_pasted in [false, true] {
    tab = open_desk(before)
    tab.click("Edit Seats in the Commons")
    if is_pasted { tab.paste(field(), "Gas") } else { tab.type(field(), "Gas") }
    tab.press("enter")
    expect members(tab)
      == ["Labour", "Lib Dem", "Conservative", "Reform", "SNP", "Independents", "Gas"]
    after = saved_desk(tab)
    expect before.subjects.all((id, subject) => after.subjects.get(id) == subject)
    desks.push(after)
    tab.close()
  }

  expect desks[0] == desks[1]
}

test "a correction is entered as it's typed, in the place of the name that it corrects" {
  set_time_limit(120s)
  tab = open_tab("/")
  tab.click("Add a chart")
  enter_subjects(tab, "Coal, Gaz, Wind")
  correct(tab, "Gaz", "Gas")
  expect members(tab) == ["Coal", "Gas", "Wind"]
}

test "a subject is chosen from the list with the arrows and Enter, or with a click" {
  set_time_limit(120s)
  tab = open_tab("/")
  tab.click("Add a chart")
  tab.type(field(), "ger")
  tab.press("down")
  tab.press("enter")
  tab.type(field(), "fra")
  tab.click(role(:option, "France"))
  expect members(tab) == ["Germany", "France"] and saved_desk(tab).subjects.size == 25
}

test "Enter in an empty field adds nothing until a row has been moved to" {
  set_time_limit(120s)
  tab = second_chart_after("Russia, Ukraine")
  tab.click(field())
  expect tab.texts(role(:option)) == ["Russia", "Ukraine"]
  tab.press("enter")
  expect members(tab).is_empty() and not tab.is_visible(css(".toast"))
  tab.click(field())
  tab.press("down")
  tab.press("enter")
  expect members(tab) == ["Russia"]
}

test "the list begins with the name in the field, and says what Enter will do with it" {
  set_time_limit(120s)
  tab = second_chart_after("Sudan, South Sudan")
  tab.type(field(), "Chad")
  expect tab.count(role(:option)) == 0
  tab.type(field(), "Suda")
  expect tab.texts(role(:option)) == ["Suda (new subject)", "South Sudan", "Sudan"]
  tab.type(field(), "sudan")
  expect tab.texts(role(:option)) == ["Sudan", "South Sudan"]
  tab.press("enter")
  tab.type(field(), "sudan")
  expect tab.texts(role(:option)) == ["Sudan (already here)", "South Sudan"]
  tab.press("down")
  tab.press("up")
  tab.press("enter")
  expect members(tab) == ["Sudan"]
}

test "correcting a name to one that's already in the chart changes nothing" {
  set_time_limit(120s)
  before = desk_of("Coal=Red Gaz=Gold Wind=Navy", ["Coal Gaz Wind"])
  tab = open_desk(before)
  tab.click("Edit Coal Gaz Wind")
  for name in ["Wind", "wind", "Coal"] {
    for key in ["enter", ",", "tab"] {
      start_correction(tab, "Gaz")
      tab.type(field(), name)
      tab.press(key)
      expect members(tab) == ["Coal", "Gaz", "Wind"] and saved_desk(tab) == before
    }
  }
}

test "a correction that's turned away leaves the subject that was being corrected" {
  set_time_limit(120s)
  before = desk_of("Coal=Red! Gaz=Gold Gas=Red!", ["Coal Gaz", "Gas"])
  tab = open_desk(before)
  tab.click("Edit Coal Gaz")
  for name in ["Gas", "G".repeat(41)] {
    correct(tab, "Gaz", name)
    expect tab.has_text(css(".toasts"), "{name} wasn’t added.")
    expect members(tab) == ["Coal", "Gaz"] and saved_desk(tab) == before
  }
}

test "a name that's pasted over a correction doesn't move a subject that's already in the chart" {
  set_time_limit(120s)
  tab = open_desk(desk_of("Gaz=Gold Coal=Red Wind=Navy", ["Gaz Coal Wind"]))
  tab.click("Edit Gaz Coal Wind")
  start_correction(tab, "Gaz")
  tab.press("ctrl+a")
  tab.paste(field(), "Gas, wind")
  expect members(tab) == ["Gas", "Coal", "Wind"]
}

// The rest of this file draws ways of entering names, and compares the chart with a plain model.

// The subjects of another chart. Most of the texts below are part of one of them.
const elsewhere: List<Text> = ["Niger", "Nigeria", "Oman", "Romania", "Russia", "Ukraine"]

const texts: List<Text> = [
  "", " ", "US", "uk", "Niger", " NIGER ", "nigeria", "oman", "Roma", "ia", "Peru", "peru", "Chad",
]

type Start = typed | pasted | after_typed_name | after_pasted_name
type Finish = enter | comma | leave | arrows | click

fn is_same(one: Str, other: Str) -> Bool { one.trim().lower_ascii() == other.trim().lower_ascii() }

fn meaning(chart: [Text], text: Str) -> Text {
  (elsewhere + chart).first_where(name => is_same(name, text)) else text.trim()
}

// The first name that's entered in a correction ends it. A blank one removes the subject.
fn model_enter(edit chart: List<Text>, edit corrected: Int?, text: Str) {
  name = meaning(chart, text)
  place = corrected.take()
  if chart.has(name) { return }
  if place is some(at) { _ = chart.remove(at) }
  if not name.is_empty() { chart.insert(place else chart.size, name) }
}

// The names in some of the list's rows, without any remark in parentheses.
fn row_names(tab: BrowserTab, rows: Str) -> List<Text> {
  tab.texts(css(rows)).map(row => Text(row.cut_text(" (").0))
}

fn highlighted(tab: BrowserTab) -> List<Text> {
  row_names(tab, "[role=option][aria-selected=true]")
}

// Leaves `text` in the field, perhaps as the last name of a list.
fn start_entry(tab: BrowserTab, start: Start, earlier: Str, text: Str) {
  match start {
    :typed => tab.type(field(), text)
    :pasted => tab.paste(field(), text)
    :after_typed_name => tab.type(field(), "{earlier},{text}")
    :after_pasted_name => {
      tab.paste(field(), "{earlier}\n")
      tab.click(field())  // A pasted list doesn't open the list of subjects.
      tab.type(field(), text)
    }
  }
}

// Returns the name that the person asked for, which is the text unless they chose a row.
fn finish_entry(tab: BrowserTab, finish: Finish, text: Str, row: Text?) -> Text {
  match (finish, row) {
    (:arrows, some(name)) => {
      for _ in 0..=elsewhere.size {
        if highlighted(tab) != [name] { tab.press("down") }
      }

      expect highlighted(tab) == [name]
      tab.press("enter")
      return name
    }
    (:click, some(name)) => {
      tab.click(role(:option, name))
      return name
    }
    (:comma, _) => tab.press(",")
    (:leave, _) => tab.focus("Headline")
    else => tab.press("enter")
  }

  text
}

test "a chart gains just the subjects that were named or chosen, however they're entered" {
  set_time_limit(480s)
  subjects =
    "Niger=Red Nigeria=Gold Oman=Navy Romania=Sky Russia=Teal Ukraine=Plum Chad=Sand Peru=Olive"
  var desk = desk_of(subjects, ["Chad Peru", elsewhere.join(" ")])
  desk.house.visions = []  // Then there's always room.
  for seed in 0..50 {
    var rng = random.new(u64(seed)), chart: List<Text> = ["Chad", "Peru"]
    tab = open_desk(desk)
    tab.click("Edit Chad Peru")
    for _ in 0..3 {
      (earlier, text) = (texts[rng.below(texts.size)], texts[rng.below(texts.size)])
      start = Start.all[rng.below(Start.all.size)]
      is_list = start is :after_typed_name | :after_pasted_name
      var corrected: Int? = none
      if not chart.is_empty() and rng.below(3) == 0 { corrected = rng.below(chart.size) }
      match corrected {
        some(at) => {
          start_correction(tab, chart[at])
          is_erased = (if is_list { earlier } else { text }).is_blank()
          if is_erased { tab.type(field(), "") } else { tab.press("ctrl+a") }
        }
        none => tab.click(field())
      }

      start_entry(tab, start, earlier, text)
      if is_list { model_enter(edit chart, edit corrected, earlier) }

      offered = elsewhere.filter(name => {
        not chart.has(name) and name.lower_ascii().contains(text.trim().lower_ascii())
      })

      own_row = meaning(chart, text)
      expect row_names(tab, "[role=option]").filter(name => name != own_row)
        == offered.filter(name => name != own_row)
      expect highlighted(tab).all(name => name == own_row)

      row = offered.get(rng.below(max(offered.size, 1)))
      asked_for = finish_entry(tab, Finish.all[rng.below(Finish.all.size)], text, row)
      model_enter(edit chart, edit corrected, asked_for)
      expect members(tab) == chart and tab.value(field()) == ""
      expect saved_desk(tab).subjects.size == Set.of(elsewhere + chart).size
    }

    tab.close()
  }
}
