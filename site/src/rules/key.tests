import colors
import ./helpers { desk_of, hex_of, renamed_desk }

test "the spreadsheet has a row for each subject" {
  desk = desk_of("Chad=Red! benin=Gold", ["Chad benin", "Chad"])
  expect csv.rows(as_csv(desk), ',').map(row => row.join("|")) == [
    "Subject|Color|Hex|Locked|Charts",
    "benin|Gold|#f0b429|no|Chad benin",
    "Chad|Red|#c8372d|yes|Chad benin; Chad",
  ]
}

test "a name can't run as a formula" {
  expect csv.rows(as_csv(desk_of("@SUM(1)=Red", [])), ',')[1][0] == "'@SUM(1)"
}

test "Excel is told that the spreadsheet is UTF-8, and doesn't take a name for a date" {
  text = as_csv(desk_of("Türkiye=Red 5-9=Gold", []))
  expect text.starts_with("\u{feff}")
  expect csv.rows(text, ',').map(row => row[0]) == ["Subject", "'5-9", "Türkiye"]
}

test "the spreadsheet and the text give each subject once with its color, whatever it's called" (
  seed: u64,
  drawn: List<Text>,
  red: u8,
) {
  var desk = renamed_desk(seed, drawn + ["a,\"b\"", "=1+1", "Côte d’Ivoire"])
  _ = desk.house.set_color(0, colors.rgb(red, 0, 7))
  expected = desk.subjects.map(
    (_, it) => (it.name, desk.house.inks[it.swatch].name, hex_of(desk, it.swatch))
  )

  read_back = csv.rows(as_csv(desk), ',')[1..].map(row => {
    (csv.unescape_formula(row[0]), csv.unescape_formula(row[1]), row[2])
  })

  expect read_back.sorted() == expected.sorted()

  in_order = read_back.map(((name, ink, hex)) => "{name}: {ink} {hex}")
  expect as_text(desk) == "{in_order.join("\n")}\n\n{status(desk)}"
}
