import colors
import ./helpers { desk_of, hex_of, renamed_desk, set_pattern }
import ./sheet

test "the spreadsheet has a row for each subject" {
  desk = desk_of("Chad=Red! benin=Gold", ["Chad benin", "Chad"])
  expect csv.rows(as_csv(desk), ',').map(row => row.join("|")) == [
    "Subject|Color|Hex|Locked|Charts|Patterns",
    "benin|Gold|#f0b429|no|Chad benin|",
    "Chad|Red|#c8372d|yes|Chad benin; Chad|",
  ]
}

test "patterns are listed in the board's order, and then in the chart's" {
  var desk = desk_of("a=Red b=Gold c=Navy", ["c b a", "b", "a b"])
  desk.arrange_chart(ChartId(0), chart => chart.set_layout(:lines))
  desk.arrange_chart(ChartId(2), chart => chart.title = "")
  set_pattern(edit desk, 2, "a", :striped)
  set_pattern(edit desk, 0, "a", :striped)
  set_pattern(edit desk, 0, "c", :dotted)

  // A file may have this, though c isn't in that chart.
  set_pattern(edit desk, 1, "c", :dotted)
  expect as_text(desk).lines()[2..] == [
    "c: Navy #14304f",
    "",
    "c b a: c dotted, a dashed",
    "Untitled chart: a striped",
    "",
    status(desk),
  ]

  expect csv.rows(as_csv(desk), ',').map(row => row[5])
    == ["Patterns", "dashed in c b a; striped in Untitled chart", "", "dotted in c b a"]
}

test "the spreadsheet, the text and the sheet each give every pattern, and no other" (seed: u8) {
  var desk = helpers.with_patterns(helpers.drawn_desk(seed), seed), expected = List<Text>()
  for id in desk.charts.keys() {
    desk.arrange_chart(id, it => it.title = "Chart {Int(id)}")
    for subject, pattern in desk.charts[id].patterns {
      is_dashed = pattern == :striped and desk.charts[id].layout == :lines
      word = if is_dashed { "dashed" } else { pattern.name }
      expected.push("{desk.subjects[subject].name} {word} in Chart {Int(id)}")
    }
  }

  var in_csv = List<Text>(), in_text = List<Text>(), in_sheet = List<Text>()
  for row in csv.rows(as_csv(desk), ',')[1..].filter(row => row[5] != "") {
    for told in row[5].split_text("; ") { in_csv.push("{csv.unescape_formula(row[0])} {told}") }
  }

  for line in as_text(desk).lines().filter(line => line.starts_with("Chart")) {
    (title, some(listed)) = line.cut_text(": ") else panic("a title has its subjects after it")
    for told in listed.split_text(", ") { in_text.push("{told} in {title}") }
  }

  var title = ""
  for tagged in sheet.as_svg(desk).split_text("</text>") {
    words = tagged.cut_last('>').1 else ""
    if words.starts_with("Chart") { title = words }
    if title != "" and words.ends_with("ed") { in_sheet.push("{words} in {title}") }
  }

  expect in_csv.sorted() == expected.sorted() and in_text.sorted() == expected.sorted()
  expect in_sheet == in_text
}

test "a name can't run as a formula" {
  expect csv.rows(as_csv(desk_of("@SUM(1)=Red", [])), ',')[1][0] == "'@SUM(1)"
}

test "Excel is told that the spreadsheet is UTF-8, and doesn't take a name for a date" {
  text = as_csv(desk_of("Türkiye=Red 5-9=Gold", []))
  expect text.starts_with("\u{feff}")
  expect csv.rows(text, ',').map(row => row[0]) == ["Subject", "'5-9", "Türkiye"]
}

test "the spreadsheet guards $10 and 10-19 from Excel, but not £5 or a month that's a word" {
  desk = desk_of("Mar-24=Navy £5=Red $10=Gold 10-19=Teal", ["Mar-24 £5 $10 10-19"])
  expect csv.rows(as_csv(desk), ',')[1..].map(row => row[0]) == ["'$10", "'10-19", "Mar-24", "£5"]
}

test "the spreadsheet and the text give each subject once with its color, whatever it's called" (
  seed: u64,
  drawn: List<Text>,
  red: u8,
) {
  var desk = renamed_desk(seed, drawn + ["a,\"b\"", "=1+1", "Côte d’Ivoire"])
  _ = desk.house.set_color(0, colors.rgb(red, 0, 7))
  expected = desk.subjects.map(
    (_, it) => (it.name, desk.house.inks[it.swatch].name, hex_of(desk, it.swatch))
  )

  read_back = csv.rows(as_csv(desk), ',')[1..].map(row => {
    (csv.unescape_formula(row[0]), csv.unescape_formula(row[1]), row[2])
  })

  expect read_back.sorted() == expected.sorted()

  in_order = read_back.map(((name, ink, hex)) => "{name}: {ink} {hex}")
  expect as_text(desk) == "{in_order.join("\n")}\n\n{status(desk)}"
}
