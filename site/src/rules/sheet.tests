import ./helpers { desk_of, hex_of, small_desk }

test "each subject is in the band of its color, and in no other" {
  desk = desk_of("Chad=Red! Mali=Olive <Togo>=Red", ["Chad Mali", "<Togo>"])
  sheet = as_svg(desk)
  bands = sheet.split_text("<g ").list()
  for (name, hex) in [
    ("Chad (locked)", "#c8372d"), ("Mali", "#6f8436"), ("&lt;Togo&gt;", "#c8372d"),
  ] {
    holders = bands.filter(it => it.contains(">{name}<"))
    expect holders.size == 1 and holders[0].contains("fill=\"{hex}\"")
  }

  expect sheet.contains(">3 subjects in 2 charts<")
}

test "the sheet says what was checked, and what's left" {
  var desk = desk_of("a=Red b=Olive", ["a b"])
  expect as_svg(desk).contains(">1 clash left. Checked for Color, Gray print, Green-blind,")
  desk.house.visions = [:color, :gray]
  expect as_svg(desk).contains(">1 clash left. Checked for Color and Gray print.<")
  desk.house.visions = []
  expect as_svg(desk).contains(">Not checked for clashes.<")
}

test "each band is painted and labeled with its color, and holds just its subjects" (seed: u64) {
  desk = small_desk(seed)
  bands = as_svg(desk).split_text("<g ").list()[1..]
  expect bands.size == 8
  for swatch, drawn in bands {
    hex = hex_of(desk, swatch)
    expect drawn.contains("fill=\"{hex}\"") and drawn.contains(">{hex}<")
    expect drawn.contains(">{desk.house.inks[swatch].name}<")
    for _, subject in desk.subjects {
      caption = if subject.is_locked { "{subject.name} (locked)" } else { subject.name }
      times = drawn.split_text(">{caption}<").list().size - 1
      expect times == if subject.swatch == swatch { 1 } else { 0 }
    }
  }
}

test "a long name is squeezed into its column, and not left out" {
  sheet = as_svg(desk_of("{"w".repeat(40)}=Red", []))
  expect sheet.contains("lengthAdjust='spacingAndGlyphs'>{"w".repeat(40)}<")
}

test "a name in capitals is squeezed too, and so is a house color's" {
  var desk = desk_of("a=Red", [])
  desk.set_name(helpers.id_of(desk, "a"), "DEMOCRATIC REPUBLIC OF CONGO")
  _ = desk.house.set_name(0, "WARM MAROON")
  for name in ["DEMOCRATIC REPUBLIC OF CONGO", "WARM MAROON"] {
    expect as_svg(desk).contains("lengthAdjust='spacingAndGlyphs'>{name}<")
  }
}

test "a control character in a pasted name doesn't spoil the sheet, though XML forbids it" {
  expect as_svg(desk_of("a\u{1}b=Red", [])).contains(">a\u{fffd}b<")
}

test "a crowded band grows, and gives each name a place of its own" {
  bands = as_svg(desk_of("a=Red b=Red c=Red d=Red e=Red", [])).split_text("<g ").list()
  places = [(184, 31), (504, 31), (184, 59), (504, 59), (184, 87)]
  for at, name in ["a", "b", "c", "d", "e"] {
    expect bands[2].contains("<text x='{places[at].0}' y='{places[at].1}'>{name}<")
  }

  // The strip is Red in gray print, and the next band starts below it.
  expect bands[2].contains(`height="104" fill="#6d6d6d"`)
  expect bands[2].contains("translate(40 216)") and bands[3].contains("translate(40 330)")
}
