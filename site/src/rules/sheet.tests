import random
import ./chart { ChartId }
import ./helpers { desk_of, hex_of, set_pattern, small_desk }

test "each subject is in the band of its color, and in no other" {
  desk = desk_of("Chad=Red! Mali=Olive <Togo>=Red", ["Chad Mali", "<Togo>"])
  sheet = as_svg(desk)
  bands = sheet.split_text("<g ").list()
  for (name, hex) in [
    ("Chad (locked)", "#c8372d"), ("Mali", "#6f8436"), ("&lt;Togo&gt;", "#c8372d"),
  ] {
    holders = bands.filter(it => it.contains(">{name}<"))
    expect holders.size == 1 and holders[0].contains("fill=\"{hex}\"")
  }

  expect sheet.contains(">3 subjects in 2 charts<")
}

test "the sheet says what was checked, and what's left" {
  var desk = desk_of("a=Red b=Olive", ["a b"])
  expect as_svg(desk).contains(">1 clash left. Checked for Color, Gray print, Green-blind,")
  desk.house.visions = [:color, :gray]
  expect as_svg(desk).contains(">1 clash left. Checked for Color and Gray print.<")
  desk.house.visions = []
  expect as_svg(desk).contains(">Not checked for clashes.<")
}

test "each band is painted and labeled with its color, and holds just its subjects" (seed: u64) {
  desk = small_desk(seed)
  bands = as_svg(desk).split_text("<g ").list()[1..]
  expect bands.size == 8
  for swatch, drawn in bands {
    hex = hex_of(desk, swatch)
    expect drawn.contains("fill=\"{hex}\"") and drawn.contains(">{hex}<")
    expect drawn.contains(">{desk.house.inks[swatch].name}<")
    for _, subject in desk.subjects {
      caption = if subject.is_locked { "{subject.name} (locked)" } else { subject.name }
      times = drawn.split_text(">{caption}<").list().size - 1
      expect times == if subject.swatch == swatch { 1 } else { 0 }
    }
  }
}

test "a long name is squeezed into its column, and not left out" {
  sheet = as_svg(desk_of("{"w".repeat(40)}=Red", []))
  expect sheet.contains("lengthAdjust='spacingAndGlyphs'>{"w".repeat(40)}<")
}

test "a name in capitals is squeezed too, and so is a house color's" {
  var desk = desk_of("a=Red", [])
  desk.set_name(helpers.id_of(desk, "a"), "DEMOCRATIC REPUBLIC OF CONGO")
  _ = desk.house.set_name(0, "WARM MAROON")
  for name in ["DEMOCRATIC REPUBLIC OF CONGO", "WARM MAROON"] {
    expect as_svg(desk).contains("lengthAdjust='spacingAndGlyphs'>{name}<")
  }
}

// Helvetica's widths, regular and bold, in thousandths of the font's size.
const letters: List<(Text, Int, Int)> = [
  ("W", 944, 944), ("M", 833, 833), ("O", 778, 778), ("N", 722, 722), ("Ö", 778, 778),
  ("m", 833, 889), ("w", 722, 778), ("n", 556, 611), ("e", 556, 556), ("r", 333, 389),
  ("l", 222, 278), ("8", 556, 556), ("@", 1015, 975), ("æ", 889, 889), ("国", 1000, 1000),
]

// How wide the sheet draws the name that's in a band, given its width in thousandths.
fn drawn_width(band: Str, name: Str, natural: Int) -> Int {
  tag = band.cut_text(">{name}<").0.cut_last('<').1 else panic("the name is in a tag")
  squeezed = tag.cut_text("textLength='").1 else return natural * 19 / 1000
  squeezed.cut('\'').0.to_int() else panic("a length is a number")
}

test "no name runs into the next column or off its swatch, whatever its letters" (seed: u64) {
  var rng = random.new(seed), desk = desk_of("a=Red", [])
  few = List.filled_by(1 + rng.below(3), _ => letters[rng.below(letters.size)])
  for length in 1..=40 {
    drawn = List.filled_by(length, _ => few[rng.below(few.size)])
    name = drawn.map(it => it.0).join("")
    desk.set_name(desk.subjects.keys()[0], name)
    if not desk.house.set_name(0, name) { continue }
    bands = as_svg(desk).split_text("<g ").list()
    expect 12 + drawn_width(bands[1], name, drawn.sum(it => it.2)) <= 140
    expect drawn_width(bands[2], name, drawn.sum(it => it.1)) < column_width
  }
}

test "a control character in a pasted name doesn't spoil the sheet, though XML forbids it" {
  expect as_svg(desk_of("a\u{1}b=Red", [])).contains(">a\u{fffd}b<")
}

test "a crowded band grows, and gives each name a place of its own" {
  bands = as_svg(desk_of("a=Red b=Red c=Red d=Red e=Red", [])).split_text("<g ").list()
  places = [(184, 31), (504, 31), (184, 59), (504, 59), (184, 87)]
  for at, name in ["a", "b", "c", "d", "e"] {
    expect bands[2].contains("<text x='{places[at].0}' y='{places[at].1}'>{name}<")
  }

  // The strip is Red in gray print, and the next band starts below it.
  expect bands[2].contains(`height="104" fill="#6d6d6d"`)
  expect bands[2].contains("translate(40 216)") and bands[3].contains("translate(40 330)")
}

test "each pattern follows a sample of it, and the sentence on clashes is still last" {
  var desk = desk_of("<a>=Navy b=Sand", ["<a> b", "b <a>"])
  expect not as_svg(desk).contains("attern")
  desk.arrange_chart(ChartId(0), chart => chart.set_layout(:lines))
  for chart in 0..2 {
    set_pattern(edit desk, chart, "<a>", :striped)
    set_pattern(edit desk, chart, "b", :dotted)
  }

  pieces = (as_svg(desk).cut_text(">Patterns</text>").1 else "").split_text("</text>").list()
  for (at, words, hex, drawing) in [
    (1, "&lt;a&gt; dashed", "#14304f", `stroke-dasharray="8 9"`),
    (2, "b dotted", "#ecdfc4", `stroke-dasharray="0 8.3"`),
    (4, "b dotted", "#ecdfc4", "url(#black_dots)"),
    (5, "&lt;a&gt; striped", "#14304f", "url(#white_stripes)"),
  ] {
    expect pieces[at].ends_with(">{words}")
      and pieces[at].contains(hex)
      and pieces[at].contains(drawing)
  }

  expect as_svg(desk).contains(`id="black_dots"`) and as_svg(desk).contains(`id="white_stripes"`)
  expect pieces.size == 8 and pieces[6].ends_with(key.status(desk))
}
