// What happens when subjects join a chart, from the names that are entered to the desk that's left.
import random
import ./chart { ChartId, Layout, Pair, SubjectId }
import ./clashes
import ./desk { Desk }
import ./helpers { desk_of, distances_of, free_subjects, id_of, recoloring_of, small_desk }
import ./house { Swatch, swatches }
import ./naming
import ./roster
import ./sample { sample_desk }
import ./vision { Vision }
import ./wording

type Edit { before: Desk, after: Desk, chart_id: ChartId, notes: List<Text> }

fn members(desk: Desk, id: ChartId) -> List<Text> {
  desk.charts[id].subjects.map(subject => desk.subjects[subject].name)
}

fn entering(desk: Desk, chart_id: ChartId, names: [Text]) -> Edit {
  var after = copy desk
  notes = roster.set_members(edit after, chart_id, names).notes()
  Edit { before: desk, after, chart_id, notes }
}

fn adding(desk: Desk, title: Str, name: Str) -> Edit {
  id = desk.charts.keys().first_where(it => desk.charts[it].title == title)
    else panic("there's no such chart")
  entering(desk, id, members(desk, id) + [name])
}

fn Edit.members(self) -> List<Text> { members(@after, @chart_id) }

// The subjects that changed color, as in "a=Red b=Gold".
fn Edit.moves(self) -> Text {
  moved = @after.subjects.filter_map((id, now) => {
    was = try @before.subjects.get(id)
    if was.swatch == now.swatch { none } else { "{now.name}={@after.house.inks[now.swatch].name}" }
  })

  moved.sorted().join(" ")
}

fn Edit.others_disturbed(self) -> Int {
  @before.charts.count((id, chart) => {
    id != @chart_id and chart.subjects.any(it => @before.color_of(it) != @after.color_of(it))
  })
}

fn Edit.flagged(self) -> List<Text> {
  clashes.in_chart(@after, @after.charts[@chart_id]).map(clash => {
    "{wording.pair_names(@after, clash.pair)} {wording.where_alike(clash.visions)}"
  })
}

test "Britain joins the Commons without being made to look like Labour" {
  made = adding(sample_desk(), "Seats in the Commons", "Britain")
  expect made.members().last() == "Britain" and made.others_disturbed() == 6
  flagged_before = clashes.flagged_pairs(made.before)
  expect clashes.on_desk(made.after).all(clash => flagged_before.has(clash.pair))
}

test "Coal joins the defense budgets without being made to look like France" {
  made = adding(sample_desk(), "Defense budgets", "Coal")
  expect made.members().last() == "Coal" and made.others_disturbed() == 3
  expect made.flagged() == []
}

test "Solar ends up distinct from Germany, whose Gold it shared" {
  made = adding(sample_desk(), "Inflation cools", "Solar")
  expect made.members().last() == "Solar" and made.others_disturbed() == 3
  expect made.flagged() == [] and not made.notes[0].contains("alike")
}

test "Coal can't be made distinct from Conservative, and the message says so" {
  made = adding(sample_desk(), "Voting intention", "Coal")
  expect made.moves().contains("Coal=Plum") and made.others_disturbed() == 2
  expect made.flagged() == ["Coal and Conservative in gray print and to the red-blind"]
  expect made.notes == [
    "Coal’s color was taken here, so Coal is now Plum and Nuclear is now Navy."
      + " That disturbed 2 other charts."
      + " Coal and Conservative still look alike in gray print and to the red-blind."
      + " No safe way was found to tell them apart.",
  ]
}

test "Finance is turned away from the voting intention, until it's given a free color by hand" {
  var desk = sample_desk()
  refused = adding(desk, "Voting intention", "Finance")
  expect refused.after == desk
  expect refused.notes == ["Finance wasn’t added. {naming.Problem.no_free_color.message}"]

  desk.recolor(recoloring_of(desk, "Finance=Sky"))
  made = adding(desk, "Voting intention", "Finance")
  expect made.moves() == "" and made.notes == []
  expect made.flagged() == ["Finance and Lib Dem in gray print"]
}

test "France may look like Solar in gray print, since their colors already did" {
  made = adding(sample_desk(), "Where electricity comes from", "France")
  expect made.moves().cut('=').0 == "Wind" and not made.moves().has(' ')
  expect made.others_disturbed() == 0
  expect made.flagged().has("France and Solar in gray print")
}

test "a newcomer sheds a likeness that it already had, if that costs no more charts" {
  // Red looked like Olive in gray print, so Teal would be allowed too.
  desk = desk_of("a=Red! b=Navy! c=Gold! d=Olive! e=Red", ["a b c d", "e"])
  expect adding(desk, "a b c d", "e").moves() == "e=Sky"
}

test "a name is turned away if the only room for it would bring its new neighbor closer" {
  // Only Sky is left for x. It's 0.8 from Gold in gray print, where x's Sand is 8.2.
  desk = desk_of(
    "sand=Sand! gold=Gold! navy=Navy! red=Red! teal=Teal! plum=Plum! olive=Olive! x=Sand",
    ["sand navy gold", "x navy red teal plum olive"],
  )
  made = adding(desk, "sand navy gold", "x")
  expect made.after == desk
  expect made.notes == ["x wasn’t added. {naming.Problem.no_free_color.message}"]
}

test "a name that's entered in the middle is kept clear of the neighbors that it has there" {
  // Navy would suit the end of the stack, but it looks like Plum.
  desk = desk_of("a=Plum! b=Teal! c=Red! d=Red", ["a b c", "d"])
  expect entering(desk, ChartId(0), ["a", "d", "b", "c"]).moves() == "d=Gold"
  expect entering(desk, ChartId(0), ["a", "b", "c", "d"]).moves() == "d=Navy"
}

test "a pair that the newcomer parts no longer holds the recoloring back" {
  // Only Plum is left for a, and it looks like the Navy that was beside it in the donut.
  desk = desk_of(
    "a=Red b=Gold! c=Navy! d=Red! e=Teal! f=Sky! g=Olive! h=Sand!",
    ["a b e f g h c"],
    layout: :donut,
  )
  expect adding(desk, "a b e f g h c", "d").moves() == "a=Plum"
}

test "room for one pasted name is made with the next one in mind" {
  // Navy would do for b at the end of the stack, but c follows it.
  desk = desk_of("a=Red! b=Red c=Plum", ["a", "b", "c"])
  made = entering(desk, ChartId(0), ["a", "b", "c"])
  expect made.moves() == "b=Gold" and made.flagged() == []
}

test "one message covers all the room that a paste needed" {
  desk = desk_of("a=Red! b=Red c=Red d=Red!", ["a", "b", "c", "d"])
  expect entering(desk, ChartId(0), ["a", "b", "d", "c"]).notes == [
    "d wasn’t added. {naming.Problem.no_free_color.message}",
    "b’s and c’s colors were taken here, so b is now Navy and c is now Gold."
      + " That disturbed 2 other charts.",
  ]
}

test "a name that's turned away leaves its seat to the ninth" {
  desk = desk_of("a=Red! b=Red!", ["a", "b"])
  made = entering(desk, ChartId(0), ["a", "b", "c", "d", "e", "f", "g", "h", "i", "j"])
  expect made.members().join(" ") == "a c d e f g h i"
  expect made.notes == [
    "b wasn’t added. {naming.Problem.no_free_color.message}",
    "j wasn’t added. {naming.Problem.chart_full.message}",
  ]
}

// Red is taken in the first chart, and their other charts leave only Navy for x and Gold for y.
fn cramped_desk() -> Desk {
  desk_of(
    "red=Red! sky=Sky! plum=Plum! teal=Teal! olive=Olive! sand=Sand! gold=Gold! navy=Navy!"
      + " x=Red y=Red z=Red!",
    ["red sky plum", "x teal sky plum olive sand gold", "y teal sky plum olive sand navy"],
  )
}

test "two names that fit only side by side join together" {
  // Navy looks like Plum, and Gold like Sky.
  desk = cramped_desk()
  for name in ["x", "y"] {
    expect entering(desk, ChartId(0), ["red", "sky", name, "plum"]).after == desk
  }

  expect entering(desk, ChartId(0), ["red", "sky", "x", "y", "plum"]).moves() == "x=Navy y=Gold"
}

test "a name gets another try once a later one stands between it and its lookalike" {
  // There's never room for z, so they can't all join at once.
  made = entering(cramped_desk(), ChartId(0), ["sky", "red", "x", "y", "plum", "z"])
  expect made.members().join(" ") == "sky red x y plum" and made.moves() == "x=Navy y=Gold"
}

test "a ninth name is told that the chart is full, even if its color is taken too" {
  desk = desk_of("a=Red b=Red", ["a", "b"])
  made = entering(desk, ChartId(0), ["a", "c", "d", "e", "f", "g", "h", "i", "b"])
  expect made.notes == ["b wasn’t added. {naming.Problem.chart_full.message}"]
  expect made.moves() == ""
}

test "a new subject's first color suits its place, and leaves a later name's color free" {
  // Navy looks like the Plum beside it, and c is bringing Red.
  desk = desk_of("a=Plum b=Sand c=Red", ["a b", "c"])
  made = entering(desk, ChartId(0), ["new", "a", "b", "c"])
  expect made.notes == [] and helpers.colors_of(made.after) == "a=Plum b=Sand c=Red new=Gold"
}

test "no sample subject joins a sample chart by making two neighbors look alike" {
  set_time_limit(120s)
  desk = sample_desk()
  for chart_id in desk.charts.keys() {
    for _, subject in desk.subjects {
      made = entering(desk, chart_id, members(desk, chart_id) + [subject.name])
      for clash in clashes.on_desk(made.after) {
        expect clash.visions.all(vision => {
          vision.gap(desk.color_of(clash.pair.first), desk.color_of(clash.pair.second)) < 10
        })
      }
    }
  }
}

// The model is written from the rules in README.md. It knows a small desk as it was before an edit,
// and judges colorings of it with one chart's subjects replaced by some names.
type Model {
  desk: Desk,
  alike: List<List<List<Vision>>>,
  distances: List<List<List<F64>>>,
  other_charts: List<List<Int>>,
  members: List<Int>,
  touching: List<(Int, Int)>,
}

// `still_alike` has the neighbors that shared a color, and can't be told apart in some view.
type Trial { charts: Int, still_alike: List<Pair> }

// The subject whose ticks a name has. If one was dropped, the first newcomer has that one's.
fn ticked_as(desk: Desk, chart_id: ChartId, names: [Text], name: Str) -> SubjectId? {
  present = members(desk, chart_id)
  dropped = present.filter(it => not names.has(it))
  is_heir = dropped.size == 1 and names.first_where(it => not present.has(it)) == name
  desk.find(if is_heir { dropped[0] } else { name })
}

fn is_ticked(desk: Desk, chart_id: ChartId, names: [Text], one: Int, other: Int) -> Bool {
  first = ticked_as(desk, chart_id, names, names[one]) else return false
  second = ticked_as(desk, chart_id, names, names[other]) else return false
  desk.charts[chart_id].borders.has(Pair(first, second))
}

// A small desk's subjects are named by their numbers, and any other name is a new subject's.
fn model_of(desk: Desk, chart_id: ChartId, names: [Text]) -> Model {
  var other_charts = List<List<Int>>(), touching = List<(Int, Int)>()
  for id, chart in desk.charts {
    numbers = chart.subjects.map(subject => Int(subject))
    if id != chart_id { other_charts.push(numbers) }
    row = if id == chart_id {
      names.map(name => name.to_int())
    } else {
      numbers.map(it => some(it))
    }

    for earlier in 0..row.size {
      for later in earlier + 1..row.size {
        (some(one), some(other)) = (row[earlier], row[later]) else continue
        touches = match chart.layout {
          :bars | :area => later - earlier == 1
          :donut => later - earlier == 1 or later - earlier == row.size - 1
          :lines => true
          :map if id == chart_id => is_ticked(desk, id, names, earlier, later)
          :map => chart.borders.has(Pair(SubjectId(one), SubjectId(other)))
        }

        if touches { touching.push((one, other)) }
      }
    }
  }

  alike = swatches.map(first => swatches.map(second => desk.house.confusing_views(first, second)))
  numbered = names.filter_map(name => name.to_int())
  Model { desk, alike, distances: distances_of(desk), other_charts, members: numbered, touching }
}

fn Model.was(self, number: Int) -> Swatch { @desk.subjects[SubjectId(number)].swatch }

fn shares(row: [Int], coloring: [Swatch]) -> Bool {
  row.any(one => row.count(other => coloring[other] == coloring[one]) > 1)
}

// It's none if the coloring breaks a rule.
fn Model.judge(self, coloring: [Swatch]) -> Trial? {
  if shares(@members, coloring) or @other_charts.any(row => shares(row, coloring)) { return none }
  for id, subject in @desk.subjects {
    if subject.is_locked and coloring[Int(id)] != subject.swatch { return none }
  }

  var still_alike = List<Pair>()
  for (one, other) in @touching {
    now = @alike[coloring[one]][coloring[other]]
    if now.any(vision => not @alike[@was(one)][@was(other)].has(vision)) { return none }
    (from, to) = (@distances[@was(one)][@was(other)], @distances[coloring[one]][coloring[other]])
    if now.any(vision => to[Int(vision)] < from[Int(vision)]) { return none }
    if @was(one) == @was(other) and not now.is_empty() {
      still_alike.push(Pair(SubjectId(one), SubjectId(other)))
    }
  }

  Trial { charts: @other_charts.count(row => row.any(it => coloring[it] != @was(it))), still_alike }
}

fn Model.every_safe_coloring(self) -> List<Trial> {
  var coloring: List<Swatch> = @desk.subjects.map((_, subject) => subject.swatch)
  var trials = List<Trial>()
  for code in 0..8.pow(free_subjects) {
    for at in 0..free_subjects { coloring[at] = code / 8.pow(at) % 8 }
    if @judge(coloring) is some(trial) { trials.push(trial) }
  }

  trials
}

// Up to four names go anywhere in a chart of any layout, and one of its subjects may be dropped.
fn random_edit(seed: u64, has_patterns: Bool = false) -> (Edit, List<Text>) {
  var desk = small_desk(seed), rng = random.new(seed + 1_000_000)
  if has_patterns { desk = helpers.with_patterns(desk, seed) }
  chart_id = if desk.charts.is_empty() { desk.add_chart("") } else { ChartId(0) }
  desk.arrange_chart(chart_id, chart => chart.set_layout(Layout.all[rng.below(5)]))
  var names = members(desk, chart_id)
  var strangers = (desk.subjects.map((_, it) => it.name) + ["new"]).filter(it => not names.has(it))
  if names.size > 1 and rng.below(3) == 0 { _ = names.remove(rng.below(names.size)) }
  rng.shuffle(edit strangers)
  for name in strangers[..1 + rng.below(4)] { names.insert(rng.below(names.size + 1), name) }
  (entering(desk, chart_id, names), names)
}

test "an edit leaves each tick with its subject, or with the newcomer that replaces it" {
  set_time_limit(240s)
  var passed_on = 0
  for seed in 0..2000 {
    (made, _) = random_edit(u64(seed))
    (chart, joined) = (made.after.charts[made.chart_id], made.members())
    var expected = List<Pair>()
    for later, id in chart.subjects {
      for earlier in 0..later {
        if is_ticked(made.before, made.chart_id, joined, earlier, later) {
          expected.push(Pair(chart.subjects[earlier], id))
        }
      }
    }

    expect Set.of(chart.borders) == Set.of(expected)
    if expected.any(pair => not made.before.charts[made.chart_id].borders.has(pair)) {
      passed_on += 1
    }
  }

  expect passed_on > 50
}

test "an edit passes patterns on as it does ticks, and picks colors as if there were none" {
  set_time_limit(240s)
  var passed_on = 0, recolored = 0
  for seed in 0..1000 {
    (made, _) = random_edit(u64(seed), has_patterns: true)
    (was, joined) = (made.before.charts[made.chart_id], made.members())
    for name in joined {
      source = ticked_as(made.before, made.chart_id, joined, name)
      expected = if source is some(id) { was.patterns.get(id) } else { none }
      expect made.after.charts[made.chart_id].patterns.get(id_of(made.after, name)) == expected
      if expected is not none and source != made.before.find(name) { passed_on += 1 }
    }

    expect made.before.charts.all((id, it) => id == made.chart_id or made.after.charts[id] == it)
    (plain, _) = random_edit(u64(seed))
    expect made.after.subjects == plain.after.subjects and made.notes == plain.notes
    if made.moves() != "" { recolored += 1 }
  }

  expect passed_on > 25 and recolored > 250
}

test "making room keeps the rules at the least cost, and turns away nobody who could join" {
  set_time_limit(240s)
  var recolored = 0, several = 0, refusals = 0, left_alike = 0
  for seed in 0..2000 {
    (made, names) = random_edit(u64(seed))
    (desk, joined) = (made.before, made.members())
    expect joined == names.filter(name => joined.has(name))

    // Only a subject whose color is taken can be turned away.
    already = members(desk, made.chart_id)
    for at, name in names {
      if joined.has(name) { continue }
      refusals += 1
      color = desk.color_of(id_of(desk, name))
      ahead = names[..at] + names.filter(other => already.has(other))
      expect ahead.filter_map(other => desk.find(other)).any(it => desk.color_of(it) == color)
      expect not already.has(name) and made.notes.any(it => it.starts_with("{name} wasn’t added."))
      with_it = names.filter(other => other == name or joined.has(other))
      for wish in [with_it, names] {
        expect model_of(desk, made.chart_id, wish).every_safe_coloring().is_empty()
      }
    }

    model = model_of(desk, made.chart_id, joined)
    sharing = model.members.size - Set.of(model.members.map(it => model.was(it))).size
    if sharing == 0 {
      expect made.moves() == "" and made.notes.size == names.size - joined.size
      continue
    }

    coloring = desk.subjects.map((id, was) => made.after.subjects.get(id)?.swatch else was.swatch)
    chosen = model.judge(coloring) else panic("the recoloring for seed {seed} breaks a rule")
    for rival in model.every_safe_coloring() {
      if rival.still_alike.all(pair => chosen.still_alike.has(pair)) {
        expect rival.still_alike.size == chosen.still_alike.size and rival.charts >= chosen.charts
      }
    }

    message = made.notes.join(" ")
    expect message.contains("That disturbed {chosen.charts} other chart")
    expect message.split_text("still look alike").list().size == chosen.still_alike.size + 1
    for pair in chosen.still_alike {
      expect message.contains("{wording.pair_names(desk, pair)} still look alike")
    }

    recolored += 1
    if sharing > 1 { several += 1 }
    left_alike += chosen.still_alike.size
  }

  // The edits have to be varied enough for the comparison to mean something.
  expect recolored > 500 and several > 50 and refusals > 100 and left_alike > 25
}
