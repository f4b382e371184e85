// Lets a test describe a desk in words, or draw one at random.
import random
import ./chart { Chart, ChartId, Layout, Pair, Pattern, SubjectId }
import ./clashes
import ./desk { Desk, Recoloring }
import ./house { House, Swatch }
import ./lab { Lab }
import ./puzzle { Goal }
import ./suggestions { Suggestion, Survey }
import ./vision { Vision }

pub fn swatch(name: Str) -> Swatch {
  House().inks.find_where(ink => ink.name == name) else panic("there's no such color")
}

pub fn id_of(desk: Desk, name: Str) -> SubjectId {
  desk.subjects.keys().first_where(id => desk.subjects[id].name == name)
    else panic("there's no such subject")
}

pub fn pair_of(desk: Desk, one: Str, other: Str) -> Pair {
  Pair(id_of(desk, one), id_of(desk, other))
}

// Takes subjects such as "a=Red b=Gold!", where b is locked, and charts such as "a b".
pub fn desk_of(subjects: Str, charts: [Str], layout: Layout = :bars) -> Desk {
  var desk = Desk()
  for word in subjects.words() {
    (name, some(color)) = word.cut('=') else panic("a subject needs a color")
    id = desk.add_subject(name, swatch(color.strip_suffix("!") else color))
    desk.set_locked(id, color.ends_with("!"))
  }

  for title in charts {
    members = title.words().list().map(name => id_of(desk, name))
    id = desk.add_chart(title)
    desk.put_chart(id, Chart { title, layout, subjects: members })
  }

  desk
}

// Up to two Lines charts, in each of which only two of three clashes can go. Moving its third
// subject disturbs one chart, and moving its second disturbs three.
pub fn markets_desk(count: Int) -> Desk {
  subjects = ["Gas=Gold! Coal=Sand Wind=Sky Oil=Olive!", "Tin=Gold! Iron=Sand Zinc=Sky Lead=Olive!"]
  charts = [
    "Gas Coal Wind Oil", "Coal Oil", "Coal Oil", "Tin Iron Zinc Lead", "Iron Lead", "Iron Lead",
  ]
  var desk = desk_of(subjects[..count].join(" "), charts[..3 * count])
  for at in 0..count {
    desk.arrange_chart(ChartId(3 * at), it => it.set_layout(:lines))
  }

  desk
}

pub fn fix_for(desk: Desk, pair: Pair) -> Suggestion? {
  suggestions.find(desk, Goal { clear: [pair] }).fix
}

pub fn survey_of(desk: Desk) -> Survey {
  suggestions.survey_each(desk, clashes.flagged_pairs(desk), (_, _) => {})
}

// The page's one recoloring for several clashes.
pub fn overall_fix(desk: Desk) -> Suggestion? {
  suggestions.for_many(desk, survey_of(desk), () => {})
}

pub fn set_pattern(edit desk: Desk, chart: Int, name: Str, pattern: Pattern) {
  id = id_of(desk, name)
  desk.arrange_chart(ChartId(chart), it => it.set_pattern(id, pattern))
}

// The same desk, with about a third of each chart's subjects striped or dotted.
pub fn with_patterns(take desk: Desk, seed: u64) -> Desk {
  var rng = random.new(seed +% 2_000_000)
  for chart_id in desk.charts.keys() {
    for id in copy desk.charts[chart_id].subjects {
      if rng.below(3) > 0 { continue }
      pattern = Pattern.all[1 + rng.below(2)]
      desk.arrange_chart(chart_id, it => it.set_pattern(id, pattern))
    }
  }

  desk
}

// Takes changes such as "a=Red b=Gold".
pub fn recoloring_of(desk: Desk, changes: Str) -> Recoloring {
  Map.of(changes.words().list(), word => {
    (name, some(color)) = word.cut('=') else panic("a change needs a color")
    (id_of(desk, name), swatch(color))
  })
}

pub fn colors_of(desk: Desk) -> Text {
  desk.subjects.map((_, it) => "{it.name}={desk.house.inks[it.swatch].name}").sorted().join(" ")
}

pub const free_subjects = 4

// Four free subjects and three locked ones, so that every coloring can be tried.
pub fn small_desk(seed: u64) -> Desk {
  var rng = random.new(seed), desk = Desk()
  desk.house.visions = Vision.all.filter(_ => rng.below(3) > 0)
  desk.house.least_gap = 8 + rng.below(18)
  var ids = List.filled_by(7, at => desk.add_subject("{at}", rng.below(8)))
  for id in ids[free_subjects..] { desk.set_locked(id, true) }
  for _ in 0..8 {
    rng.shuffle(edit ids)
    layout = Layout.all[rng.below(Layout.all.size)]
    var chart = Chart { title: "", layout, subjects: ids[..1 + rng.below(4)] }
    if layout == :map { chart.borders = chart.pairs().filter(_ => rng.below(3) > 0) }
    if not desk.can_share_chart(chart.subjects) { continue }
    id = desk.add_chart("")
    desk.put_chart(id, chart)
  }

  desk
}

// A small desk, on which subjects and house colors have taken any of these names that they can.
pub fn renamed_desk(seed: u64, names: [Text]) -> Desk {
  var desk = small_desk(seed)
  for at, name in names {
    desk.set_name(SubjectId(at % desk.subjects.size), name) catch _ {}
    _ = desk.house.set_name(at % 8, name)
  }

  desk
}

pub const apostrophes: List<Text> = ["'", "’", "‘", "\u{2bc}"]

pub const dashes: List<Text> = [
  "-",
  "\u{2010}",
  "\u{2011}",
  "\u{2012}",
  "–",
  "—",
  "\u{2015}",
  "\u{2212}",
]

// The same name to a reader, with other spaces, apostrophes and dashes, and invisible characters
// anywhere.
pub fn disguised(name: Str, seed: Int) -> Text {
  spaces: List<Text> = ["  ", "\u{a0}", "\u{202f}", "\u{2009}", " \u{200b} "]
  invisible: List<Text> = ["\u{200b}", "\u{200e}", "\u{ad}", "\u{2060}", "\u{feff}", "\u{200d}"]
  var rng = random.new(u64(seed)), text = ""
  for letter in name.chars {
    text.add(match letter {
      ' ' => spaces[rng.below(spaces.size)]
      '\'' => apostrophes[rng.below(apostrophes.size)]
      '-' => dashes[rng.below(dashes.size)]
      else => "{letter}"
    })

    if rng.below(4) == 0 { text.add(invisible[rng.below(invisible.size)]) }
  }

  text
}

// A color's hex digits, worked out apart from the code that writes them.
pub fn hex_of(desk: Desk, swatch: Swatch) -> Text {
  color = desk.house.inks[swatch].color
  "#{color.red().hex(2)}{color.green().hex(2)}{color.blue().hex(2)}"
}

// How far apart two house colors look, unrounded, worked out apart from the code that compares
// them.
pub fn distance_of(desk: Desk, vision: Vision, one: Swatch, other: Swatch) -> F64 {
  seen = [one, other].sorted().map(it => Lab(vision.see(desk.house.inks[it].color)))
  lab.difference(seen[0], seen[1])
}

// For each two swatches, how far apart they look in each view, in the order of `Vision.all`.
pub fn distances_of(desk: Desk) -> List<List<List<F64>>> {
  house.swatches.map(one => house.swatches.map(other => {
    Vision.all.map(vision => distance_of(desk, vision, one, other))
  }))
}

// A dozen charts, of which about two in five are maps. About a quarter of the subjects are locked.
pub fn drawn_desk(seed: Int, subjects: Int = 16) -> Desk {
  var rng = random.new(u64(seed)), desk = Desk()
  desk.house.visions = Vision.all.filter(_ => rng.below(3) > 0)
  desk.house.least_gap = 8 + rng.below(12)
  var ids = List.filled_by(subjects, at => desk.add_subject("{at}", rng.below(8)))
  for id in ids { desk.set_locked(id, rng.below(4) == 0) }
  for _ in 0..12 {
    rng.shuffle(edit ids)
    var chart = Chart { title: "", layout: Layout.all.get(rng.below(7)) else :map }
    for id in ids[..2 + rng.below(8)] {
      if desk.can_share_chart(chart.subjects + [id]) { chart.subjects.push(id) }
    }

    chart.borders = chart.pairs().filter(_ => rng.below(2) == 0)
    id = desk.add_chart("")
    desk.put_chart(id, chart)
  }

  desk
}

// A dozen charts of three to eight subjects, in the usual house style, with nothing locked.
pub fn busy_desk(seed: Int, subjects: Int = 30) -> Desk {
  var rng = random.new(u64(seed)), desk = Desk()
  var ids = List.filled_by(subjects, at => desk.add_subject("{at}", at % 8))
  for _ in 0..12 {
    rng.shuffle(edit ids)
    var chart = Chart { title: "", layout: Layout.all[rng.below(4)] }
    size = 3 + rng.below(6)
    for id in ids {
      if chart.subjects.size < size and desk.can_share_chart(chart.subjects + [id]) {
        chart.subjects.push(id)
      }
    }

    id = desk.add_chart("")
    desk.put_chart(id, chart)
  }

  desk
}

// With this seed, the search finds a way to clear every clash, but reaches its limit looking for a
// better one.
pub fn hard_desk(seed: Int = 58, subjects: Int = 50) -> Desk {
  var desk = drawn_desk(seed, subjects: subjects)
  for id in desk.subjects.keys() { desk.set_locked(id, false) }
  desk
}
