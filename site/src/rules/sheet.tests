import ./helpers { desk_of }

test "each subject is in the band of its color, and in no other" {
  desk = desk_of("Chad=Red! Mali=Olive <Togo>=Red", ["Chad Mali", "<Togo>"])
  sheet = as_svg(desk)
  bands = sheet.split_text("<g ").list()
  for (name, hex) in [
    ("Chad (locked)", "#c8372d"), ("Mali", "#6f8436"), ("&lt;Togo&gt;", "#c8372d"),
  ] {
    holders = bands.filter(it => it.contains(">{name}<"))
    expect holders.size == 1 and holders[0].contains("fill=\"{hex}\"")
  }

  expect sheet.contains(">3 subjects in 2 charts<")
}

test "the sheet says what was checked, and what's left" {
  var desk = desk_of("a=Red b=Olive", ["a b"])
  desk.house.visions = [:color, :gray]
  expect as_svg(desk).contains(">1 clash left. Checked for Color and Gray print.<")
  desk.house.visions = []
  expect as_svg(desk).contains(">Not checked for clashes.<")
}
