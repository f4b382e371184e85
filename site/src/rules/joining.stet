// Works out which names can join a chart, and the recoloring that makes room for them. Names that
// are entered together are planned together, since each one changes what the others touch.
//
// The desk here has had that chart emptied. So it costs nothing to disturb, and pairs that are
// about to stop touching in it don't hold the search back.
import unicode
import ./chart { Chart, Pair, SubjectId }
import ./clashes
import ./desk { Desk, Subject }
import ./house { palette_size }
import ./naming { Refused, follows, has_no_namesakes, is_mentioned, is_turned_away, is_usable }
import ./puzzle { Goal }
import ./safety
import ./suggestions { Suggestion }

pub type Plan {
  // The subjects that are staying and the newcomers, in order, each once, and spelled as the desk
  // spells them.
  names: List<Text>,
  staying: List<Text>,
  // The chart as it was. Who takes over a corrected name's ticks depends on who is seated.
  pub readonly chart: Chart,
  // The newcomers whose colors are taken, and those of them that no room has been found for.
  pub readonly taken: List<Text>,
  pub readonly blocked: List<Text>,
  // The names that the chart will have, and the chart with them in place.
  pub readonly seated: List<Text>,
  pub readonly joined: Chart,
  pub readonly room: Suggestion? = none,
}
  claim every name in @blocked { @taken.has(name) }
  claim is_seating(@seated, @names, @staying, @blocked)

// The names keep their order. A newcomer is left out only if it's blocked, or the chart is full.
spec fn is_seating(seated: [Text], names: [Text], staying: [Text], blocked: [Text]) -> Bool {
  seated == names.filter(name => seated.has(name)) and every name in names {
    if staying.has(name) or (not blocked.has(name) and seated.size < palette_size) {
      seated.has(name)
    }
  }
}

// Whether a chart has these names in it. One that isn't a subject's has an id that's free.
pub spec fn is_filled(desk: Desk, chart: Chart, names: [Text]) -> Bool {
  chart.subjects.size == names.size and every at, id in chart.subjects {
    if desk.subjects.has(id) { desk.is_called(id, names[at]) } else { not desk.knows(names[at]) }
  }
}

// Whether another of these names is a different subject's, which has the same color.
pub spec fn shares_color(desk: Desk, names: [Text], name: Str) -> Bool {
  any other in names {
    are_twins(desk.subjects, unicode.name_key(name), unicode.name_key(other))
  }
}

spec fn are_twins(subjects: Map<SubjectId, Subject>, one_key: Text, other_key: Text) -> Bool {
  opaque

  one_key != other_key and any _, one in subjects {
    unicode.name_key(one.name) == one_key and any _, other in subjects {
      unicode.name_key(other.name) == other_key and one.swatch == other.swatch
    }
  }
}

// The seated names are in place, with their ticks, and the room leaves no neighbors more alike.
pub spec fn Plan.suits(self, desk: Desk) -> Bool {
  is_filled(desk, @joined, @seated)
    and @chart.leads_to(@joined)
    and if @room is some(room) { spares(desk, @joined, room) }
}

spec fn spares(desk: Desk, chart: Chart, room: Suggestion) -> Bool {
  every pair: Pair {
    if chart.has_touching(pair) and desk.has_both(pair) {
      safety.adds_no_likeness(desk, pair, room.recoloring)
    }
  }
}

// Plans an entry of these names in the chart, and gives the reason for each that's turned away.
pub fn plan_entry(desk: Desk, chart: Chart, names: [Text]) -> (Plan, List<Refused>) {
  spec seated = result.0.seated
  claim result.0.suits(desk) and result.0.chart == chart
  claim follows(seated, names, desk)
  claim every name in names { is_mentioned(name, seated) or is_turned_away(name, result.1) }
  claim every id in chart.subjects {
    if desk.is_named(id, names) { desk.is_named(id, seated) }
  }

  claim every name in names {
    is_mentioned(name, seated)
      or not is_usable(desk, name)
      or shares_color(desk, names, name)
      or seated.size >= 8
  }

  claim result.0.room is none or any name in names { shares_color(desk, names, name) }

  var unusable = List<Refused>()
  wanted = naming.read_names(desk, names, edit unusable)
  plan = Plan(desk, chart, wanted)
  prove every it in wanted {
    if shares_color(desk, wanted, it) { shares_color(desk, names, it) }
  }

  prove follows(plan.seated, names, desk)
  unseated = wanted.filter(name => not plan.seated.has(name)).map(name => {
    Refused { name, problem: if plan.blocked.has(name) { :no_free_color } else { :chart_full } }
  })

  prove every name in wanted {
    plan.seated.has(name) or any it in unseated { it.name == name }
  }

  prove every name in names {
    is_mentioned(name, plan.seated)
      or is_turned_away(name, unusable)
      or is_turned_away(name, unseated)
  }

  (plan, unusable + unseated)
}

fn Plan.new(desk: Desk, chart: Chart, names: [Text]) -> Plan {
  proved require has_no_namesakes(names)
  claim result.suits(desk) and result.chart == chart
  claim result.seated == names.filter(name => result.seated.has(name))
  claim every id in chart.subjects {
    if desk.subjects.get(id) is some(it) and names.has(it.name) { result.seated.has(it.name) }
  }

  claim every name in names {
    result.seated.has(name) or shares_color(desk, names, name) or result.seated.size >= palette_size
  }

  claim result.room is none or any name in names { shares_color(desk, names, name) }

  kept = chart.subjects.filter(id => names.has(desk.subjects[id].name))
  staying = kept.map(id => desk.subjects[id].name)
  taken = with_taken_colors(desk, kept, names)
  seated = seating(names, staying, taken)
  joined = filled(desk, chart, seated)
  var plan = Plan { names, staying, chart, taken, blocked: taken, seated, joined }
  if taken.is_empty() { return plan }
  prove shares_color(desk, names, taken[0])
  plan.admit(desk)
  plan.room = plan.room.map(room => plan.improved(desk, room))
  plan
}

// A color is taken if a subject that's staying has it, or an earlier newcomer.
fn with_taken_colors(desk: Desk, staying: [SubjectId], names: [Text]) -> List<Text> {
  proved require every id in staying { desk.is_named(id, names) }
  proved require has_no_namesakes(names)
  claim every name in result { names.has(name) and shares_color(desk, names, name) }

  var holders: List<SubjectId> = staying, taken = List<Text>()
  for at, name in names {
    invariant every id in holders { staying.has(id) or desk.is_named(id, names[..at]) }

    id = desk.find(name) else continue
    if staying.has(id) { continue }
    swatch = desk.subjects[id].swatch
    if holders.first_where(other => desk.subjects[other].swatch == swatch) is some(holder) {
      prove holder != id
      prove are_twins(
        desk.subjects,
        unicode.name_key(name),
        unicode.name_key(desk.subjects[holder].name),
      )
      prove desk.is_named(holder, names)
      taken.push(name)
    } else {
      holders.push(id)
    }
  }

  taken
}

// Those that are staying, and the first newcomers that fit.
fn seating(names: [Text], staying: [Text], blocked: [Text]) -> List<Text> {
  claim is_seating(result, names, staying, blocked)

  var newcomers = names.filter(name => not staying.has(name) and not blocked.has(name))
  spec waiting = newcomers
  newcomers.truncate(palette_size - names.count(name => staying.has(name)))
  prove waiting == newcomers + waiting[newcomers.size..]
  prove newcomers.count(name => newcomers.has(name)) == newcomers.size
  prove waiting.count(name => newcomers.has(name)) >= newcomers.size
  prove names.count(name => not staying.has(name) and newcomers.has(name))
    >= waiting.count(name => newcomers.has(name))
  prove names.count(name => staying.has(name) or newcomers.has(name))
    >= names.count(name => staying.has(name)) + newcomers.size
  names.filter(name => staying.has(name) or newcomers.has(name))
}

// The chart with these names as its subjects. A name that isn't yet a subject has no color, but it
// holds its place, so those on either side of it don't touch.
pub fn filled(desk: Desk, chart: Chart, names: [Text]) -> Chart {
  claim is_filled(desk, result, names) and chart.leads_to(result)

  chart.with_subjects(names.map(name => desk.find(name) else desk.unused_id()))
}

// The pairs that touch, among the subjects that have colors.
pub fn neighbors(desk: Desk, chart: Chart) -> List<Pair> {
  claim every pair: Pair {
    result.has(pair) == (chart.has_touching(pair) and desk.has_both(pair))
  }

  chart.touching_pairs().filter(pair => desk.has_both(pair))
}

// The neighbors that have the same color until room is made.
pub fn Plan.twins(self, desk: Desk) -> List<Pair> {
  neighbors(desk, @joined).filter(pair => desk.color_of(pair.first) == desk.color_of(pair.second))
}

fn goal_for(desk: Desk, joined: Chart) -> Goal {
  apart = joined.pairs().filter(pair => desk.has_both(pair))
  Goal { apart, neighbors: neighbors(desk, joined) }
}

// If there isn't room for everyone, earlier names go first. A name gets another try after others
// have joined, since they may stand between it and a neighbor that was in its way.
fn Plan.admit(edit self, desk: Desk) {
  proved require @suits(desk)
  claim @suits(desk) and @chart == old @chart
  claim @names == old @names and @staying == old @staying and @taken == old @taken

  if @blocked.size > 1 { @try_admitting(desk, copy @blocked) }
  loop {
    waiting = copy @blocked
    for name in waiting { @try_admitting(desk, [name]) }
    if @blocked == waiting { return }
  }
}

fn Plan.try_admitting(edit self, desk: Desk, more: [Text]) {
  proved require @suits(desk)
  claim @suits(desk) and @chart == old @chart
  claim @names == old @names and @staying == old @staying and @taken == old @taken

  blocked = @blocked.filter(name => not more.has(name))
  seated = seating(@names, @staying, blocked)
  if seated == @seated {
    @blocked = blocked
    return
  }

  joined = filled(desk, @chart, seated)
  room = suggestions.find(desk, goal_for(desk, joined)).fix else return
  self = Plan { ..self, blocked, seated, joined, room }
}

// Twins are made distinct however many charts that disturbs. A newcomer that needed room is cleared
// of its other neighbors too, unless that would disturb more.
fn Plan.improved(self, desk: Desk, take room: Suggestion) -> Suggestion {
  proved require spares(desk, @joined, room)
  claim spares(desk, @joined, result)

  var goal = goal_for(desk, @joined)
  for pair in @twins(desk) {
    invariant spares(desk, @joined, room) and goal.neighbors == neighbors(desk, @joined)

    stricter = Goal { ..goal, clear: goal.clear + [pair] }
    if not clashes.among(desk, [pair], room.recoloring).is_empty() {
      room = suggestions.find(desk, stricter).fix else continue
    }

    goal = stricter
  }

  needed_room = @taken.filter_map(name => desk.find(name))
  clear = goal.neighbors.filter(pair => needed_room.any(id => pair.has(id)))
  clean = suggestions.find(desk, Goal { ..goal, clear }).fix else return room
  if clean.disturbed.size <= room.disturbed.size { clean } else { room }
}
