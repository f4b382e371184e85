// What happens when subjects join a chart, from the names that are entered to the desk that's left.
import ./chart { ChartId }
import ./clashes
import ./desk { Desk }
import ./helpers { colors_of, id_of, recoloring_of }
import ./roster
import ./sample { sample_desk }
import ./wording

type Edit { before: Desk, after: Desk, chart_id: ChartId, notes: List<Text> }

fn members(desk: Desk, id: ChartId) -> List<Text> {
  desk.charts[id].subjects.map(subject => desk.subjects[subject].name)
}

fn entering(desk: Desk, chart_id: ChartId, names: [Text]) -> Edit {
  var after = copy desk
  notes = roster.set_members(edit after, chart_id, names)
  Edit { before: desk, after, chart_id, notes }
}

fn adding(desk: Desk, title: Str, name: Str) -> Edit {
  id = desk.charts.keys().first_where(it => desk.charts[it].title == title)
    else panic("there's no such chart")
  entering(desk, id, members(desk, id) + [name])
}

fn Edit.members(self) -> List<Text> { members(@after, @chart_id) }

// The subjects that changed color, as in "a=Red b=Gold".
fn Edit.moves(self) -> Text {
  moved = @after.subjects.filter_map((id, now) => {
    was = try @before.subjects.get(id)
    if was.swatch == now.swatch { none } else { "{now.name}={@after.house.inks[now.swatch].name}" }
  })

  moved.sorted().join(" ")
}

fn Edit.others_disturbed(self) -> Int {
  @before.charts.count((id, chart) => {
    id != @chart_id and chart.subjects.any(it => @before.color_of(it) != @after.color_of(it))
  })
}

fn Edit.flagged(self) -> List<Text> {
  clashes.in_chart(@after, @after.charts[@chart_id]).map(clash => {
    "{wording.pair_names(@after, clash.pair)} {wording.where_alike(clash.visions)}"
  })
}

test "Britain joins the Commons without being made to look like Labour" {
  made = adding(sample_desk(), "Seats in the Commons", "Britain")
  expect made.members().last() == "Britain" and made.others_disturbed() == 6
  flagged_before = clashes.on_desk(made.before).map(clash => clash.pair)
  expect clashes.on_desk(made.after).all(clash => flagged_before.has(clash.pair))
}

test "Coal joins the defense budgets without being made to look like France" {
  made = adding(sample_desk(), "Defense budgets", "Coal")
  expect made.members().last() == "Coal" and made.others_disturbed() == 3
  expect made.flagged() == []
}

test "Solar ends up distinct from Germany, whose Gold it shared" {
  made = adding(sample_desk(), "Inflation cools", "Solar")
  expect made.members().last() == "Solar" and made.others_disturbed() == 3
  expect made.flagged() == [] and not made.notes[0].contains("alike")
}

test "Coal can't be made distinct from Conservative, and the message says so" {
  made = adding(sample_desk(), "Voting intention", "Coal")
  expect made.moves().contains("Coal=Plum") and made.others_disturbed() == 2
  expect made.flagged() == ["Coal and Conservative in gray print and to the red-blind"]
  expect made.notes.size == 1 and made.notes[0].contains("Coal and Conservative still look alike")
}

test "Finance is turned away from the voting intention, until it's given a free color by hand" {
  var desk = sample_desk()
  refused = adding(desk, "Voting intention", "Finance")
  expect refused.after == desk
  expect refused.notes == ["Finance wasn’t added. {roster.Problem.no_free_color.message}"]

  desk.recolor(recoloring_of(desk, "Finance=Sky"))
  made = adding(desk, "Voting intention", "Finance")
  expect made.moves() == "" and made.notes == []
  expect made.flagged() == ["Finance and Lib Dem in gray print"]
}

test "France may look like Solar in gray print, since their colors already did" {
  made = adding(sample_desk(), "Where electricity comes from", "France")
  expect made.moves().cut('=').0 == "Wind" and not made.moves().has(' ')
  expect made.others_disturbed() == 0
  expect made.flagged().has("France and Solar in gray print")
}
