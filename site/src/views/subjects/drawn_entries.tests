// Draws names and ways of entering them, as new names and as corrections, and compares the chart
// with a plain model.
import random
import test_tabs { BrowserTab, css, role }
import ../../rules/chart { Chart, ChartId }
import ../../rules/desk { Desk }
import ../../rules/helpers { desk_of, disguised }
import ../../rules/house { Swatch }
import ../../rules/sample { sample_desk }
import ../steps { enter_subjects, field, members, open_desk, saved_desk, start_correction }

with test_tabs

// The subjects of another chart. Most of the texts below are part of one of them.
const elsewhere: List<Text> = ["Niger", "Nigeria", "Oman", "Romania", "Russia", "Ukraine"]

const texts: List<Text> = [
  "", " ", "US", "uk", "Niger", " NIGER ", "nigeria", "oman", "Roma", "ia", "Peru", "peru", "Chad",
]

type Start = typed | pasted | after_typed_name | after_pasted_name
type Finish = enter | comma | leave | arrows | click

fn is_same(one: Str, other: Str) -> Bool { one.trim().lower_ascii() == other.trim().lower_ascii() }

fn meaning(chart: [Text], text: Str) -> Text {
  (elsewhere + chart).first_where(name => is_same(name, text)) else text.trim()
}

// The first name that's entered in a correction ends it. A blank one removes the subject.
fn model_enter(edit chart: List<Text>, edit corrected: Int?, text: Str) {
  name = meaning(chart, text)
  place = corrected.take()
  if chart.has(name) { return }
  if place is some(at) { _ = chart.remove(at) }
  if not name.is_empty() { chart.insert(place else chart.size, name) }
}

// The names in some of the list's rows, without any remark in parentheses.
fn row_names(tab: BrowserTab, rows: Str) -> List<Text> {
  tab.texts(css(rows)).map(row => Text(row.cut_text(" (").0))
}

fn highlighted(tab: BrowserTab) -> List<Text> {
  row_names(tab, "[role=option][aria-selected=true]")
}

// Leaves `text` in the field, perhaps as the last name of a list.
fn start_entry(tab: BrowserTab, start: Start, earlier: Str, text: Str) {
  match start {
    :typed => tab.type(field(), text)
    :pasted => tab.paste(field(), text)
    :after_typed_name => tab.type(field(), "{earlier},{text}")
    :after_pasted_name => {
      tab.paste(field(), "{earlier}\n")
      tab.click(field())  // A pasted list doesn't open the list of subjects.
      tab.type(field(), text)
    }
  }
}

// Returns the name that the person asked for, which is the text unless they chose a row.
fn finish_entry(tab: BrowserTab, finish: Finish, text: Str, row: Text?) -> Text {
  match (finish, row) {
    (:arrows, some(name)) => {
      for _ in 0..=elsewhere.size {
        if highlighted(tab) != [name] { tab.press("down") }
      }

      expect highlighted(tab) == [name]
      tab.press("enter")
      return name
    }
    (:click, some(name)) => {
      tab.click(role(:option, name))
      return name
    }
    (:comma, _) => tab.press(",")
    (:leave, _) => tab.focus("Headline")
    else => tab.press("enter")
  }

  text
}

test "a chart gains just the subjects that were named or chosen, however they're entered" {
  set_time_limit(480s)
  subjects =
    "Niger=Red Nigeria=Gold Oman=Navy Romania=Sky Russia=Teal Ukraine=Plum Chad=Sand Peru=Olive"
  var desk = desk_of(subjects, ["Chad Peru", elsewhere.join(" ")])
  desk.house.visions = []  // Then there's always room.
  for seed in 0..50 {
    var rng = random.new(u64(seed)), chart: List<Text> = ["Chad", "Peru"]
    tab = open_desk(desk)
    tab.click("Edit Chad Peru")
    for _ in 0..3 {
      (earlier, text) = (texts[rng.below(texts.size)], texts[rng.below(texts.size)])
      start = Start.all[rng.below(Start.all.size)]
      is_list = start is :after_typed_name | :after_pasted_name
      var corrected: Int? = none
      if not chart.is_empty() and rng.below(3) == 0 { corrected = rng.below(chart.size) }
      match corrected {
        some(at) => {
          start_correction(tab, chart[at])
          is_erased = (if is_list { earlier } else { text }).is_blank()
          if is_erased { tab.type(field(), "") } else { tab.press("ctrl+a") }
        }
        none => tab.click(field())
      }

      start_entry(tab, start, earlier, text)
      if is_list { model_enter(edit chart, edit corrected, earlier) }

      offered = elsewhere.filter(name => {
        not chart.has(name) and name.lower_ascii().contains(text.trim().lower_ascii())
      })

      own_row = meaning(chart, text)
      expect row_names(tab, "[role=option]").filter(name => name != own_row)
        == offered.filter(name => name != own_row)
      expect highlighted(tab).all(name => name == own_row)

      row = offered.get(rng.below(max(offered.size, 1)))
      asked_for = finish_entry(tab, Finish.all[rng.below(Finish.all.size)], text, row)
      model_enter(edit chart, edit corrected, asked_for)
      expect members(tab) == chart and tab.value(field()) == ""
      expect saved_desk(tab).subjects.size == Set.of(elsewhere + chart).size
    }

    tab.close()
  }
}

test "a list means the same whatever spaces and invisible characters its names are written with" {
  set_time_limit(240s)
  names: List<Text> = ["Lib Dem", "United States", "Oil and gas", "New Left", "Gas", ""]
  for seed in 0..12 {
    var rng = random.new(u64(seed))
    plain = List.filled_by(5, _ => names[rng.below(names.size)])
    odd = List.filled_by(
      5,
      at => disguised(if plain[at] == "" { "  " } else { plain[at] }, seed + at),
    )
    var charts = List<Chart>(), colors = List<List<Swatch>>()
    for list in [plain, odd] {
      tab = open_desk(sample_desk())
      tab.click("Edit Voting intention")
      if seed % 2 == 0 {
        start_correction(tab, "Labour")
        tab.press("ctrl+a")
      }

      tab.paste(field(), "Wind\n{list.join("\n")}\n")
      charts.push(saved_desk(tab).charts[ChartId(4)])
      colors.push(saved_desk(tab).subjects.map((_, it) => it.swatch))
      tab.close()
    }

    expect charts[0] == charts[1] and colors[0] == colors[1] and charts[0].subjects.size > 4
  }
}

const cell_names: List<Text> = [
  "Mali",
  "1,000",
  "Oil; gas",
  ",a;",
  `12" vinyl`,
  `7", 10"`,
  `"A" and "B", Ltd`,
  `The "Big, Bad" Four`,
  "“Korea, South”",
  "São Tomé, 🌍",
]

test "each pasted cell is one name, whatever is in it and whatever parts it from the next" {
  set_time_limit(480s)
  breaks: List<Text> = ["\n", "\r\n", "\r", "\t", "\t\t", " \n\u{a0}\n ", "\t\"\"\r\n"]
  for seed in 0..30 {
    var rng = random.new(u64(seed)), shuffled = copy cell_names, text = ""
    rng.shuffle(edit shuffled)
    wanted = shuffled[..2 + rng.below(4)].list()
    for at, name in wanted {
      if at > 0 or rng.below(4) == 0 { text += breaks[rng.below(breaks.size)] }
      text += if rng.below(3) == 0 { "\"{name.replace(`"`, `""`)}\"" } else { name }
    }

    if rng.below(2) == 0 { text += breaks[rng.below(breaks.size)] }
    tab = open_desk(Desk())
    tab.click("Add a chart")
    enter_subjects(tab, "Chad, Peru")
    is_correction = seed % 2 == 0
    if is_correction {
      start_correction(tab, "Chad")
      tab.press("ctrl+a")
    }

    tab.paste(field(), text)
    expect members(tab) == if is_correction { wanted + ["Peru"] } else { ["Chad", "Peru"] + wanted }
    expect tab.value(field()) == ""
    tab.close()
  }
}
