import random
import unicode
import ./helpers { colors_of, desk_of }
import ./naming { Problem }

const first_chart = ChartId(0)

// Adds a name at the end of the first chart, and gives the notes.
fn add(edit desk: Desk, name: Str) -> List<Text> {
  members = desk.charts[first_chart].subjects.map(id => desk.subjects[id].name)
  set_members(edit desk, first_chart, members + [name]).notes()
}

test "a name finds its subject, however it's typed, and brings its color along" {
  var desk = desk_of("Türkiye=Red b=Gold", ["b", "Türkiye"])
  expect add(edit desk, "  TÜRKIYE ").is_empty()
  expect add(edit desk, "türkiye").is_empty()
  expect colors_of(desk) == "Türkiye=Red b=Gold"
  expect desk.charts[first_chart].subjects.size == 2
}

test "a new subject gets a little-used color that its neighbor can be told from" {
  // Olive is the only color that nobody has, but it would clash with Red.
  var desk = desk_of("a=Red b=Navy c=Navy d=Gold e=Teal f=Sky g=Plum h=Sand", ["a"])
  _ = add(edit desk, "new")
  expect colors_of(desk).ends_with("new=Gold")
}

test "when two subjects of one color meet, the one in fewer other charts moves" {
  var desk = desk_of("a=Red b=Red", ["a", "b"])
  expect add(edit desk, "b")
    == ["b’s color was taken here, so a is now Navy. That disturbed 0 other charts."]
  expect colors_of(desk) == "a=Navy b=Red"
  expect clashes.on_desk(desk).is_empty()
}

test "two subjects that are locked to one color can't meet" {
  var desk = desk_of("a=Red! b=Red!", ["a", "b"])
  before = copy desk
  expect add(edit desk, "b") == ["b wasn’t added. {Problem.no_free_color.message}"]
  expect desk == before
}

test "a chart has no color for a ninth subject" {
  var desk = desk_of("", [""])
  for number in 1..=8 { _ = add(edit desk, "{number}") }
  expect add(edit desk, "9") == ["9 wasn’t added. {Problem.chart_full.message}"]
  expect desk.subjects.size == 8
}

test "a subject that has to move avoids a clash with its new neighbor" {
  // Navy is the first free color, but it looks like Plum.
  var desk = desk_of("a=Red! b=Plum! c=Red", ["a b", "c"])
  _ = add(edit desk, "c")
  expect colors_of(desk) == "a=Red b=Plum c=Gold"
}

test "a corrected name keeps its place, and the misspelling is forgotten" {
  var desk = desk_of("a=Red typo=Gold c=Navy", ["a typo c"])
  expect set_members(edit desk, first_chart, ["a", "b", "c"]).notes().is_empty()
  expect desk.charts[first_chart].subjects.map(id => desk.subjects[id].name) == ["a", "b", "c"]
  expect desk.subjects.size == 3
}

// Some are a small desk's subjects, some are spellings of one name, and some can't be names.
const typeable: List<Text> = [
  "0",
  "1",
  " 1",
  "2",
  "3",
  "4",
  "5\u{a0}",
  "6",
  "é",
  "É",
  "e\u{301}",
  "a",
  "b",
  "c",
  "d",
  "",
  "\u{a0}",
  "a name that is one character over a limit",
]

fn keys_of(names: [Text]) -> List<Text> { Set.of(names.map(name => unicode.name_key(name))).keys() }

test "any run of entries goes through, with each name either in its place or in a note" (
  seed: u64,
) {
  var desk = helpers.small_desk(seed), rng = random.new(seed)
  _ = desk.add_chart("")
  for _ in 0..4 {
    chart_id = ChartId(rng.below(desk.charts.size))
    names = List.filled_by(rng.below(16), _ => typeable[rng.below(typeable.size)])
    notes = set_members(edit desk, chart_id, names).notes()
    members = keys_of(desk.charts[chart_id].subjects.map(id => desk.subjects[id].name))
    refused = keys_of(notes.filter_map(note => {
      (name, reason) = note.cut_text(" wasn’t added.")
      if reason is none { none } else { Text(name) }
    }))

    expect members == keys_of(names).filter(name => not refused.has(name))
    expect members.size == 8 or not notes.any(it => it.ends_with(Problem.chart_full.message))
    expect desk.subjects.all((id, it) => it.is_locked or not desk.charts_with(id).is_empty())
  }
}
