// Works out which names can join a chart, and the recoloring that makes room for them. Names that
// are entered together are planned together, since each one changes what the others touch.
//
// The desk here has had that chart emptied. So it costs nothing to disturb, and pairs that are
// about to stop touching in it don't hold the search back.
import ./chart { Chart, Pair }
import ./clashes
import ./desk { Desk }
import ./house { palette_size }
import ./puzzle { Goal }
import ./suggestions { Suggestion }

pub type Plan {
  // The subjects that are staying and the newcomers, in order, each once, and spelled as the desk
  // spells them.
  names: List<Text>,
  staying: List<Text>,
  // The newcomers whose colors are taken, and those of them that no room has been found for.
  pub readonly taken: List<Text>,
  pub readonly blocked: List<Text>,
  // The names that the chart will have, and the chart with them in place.
  pub readonly seated: List<Text>,
  pub readonly joined: Chart,
  pub readonly room: Suggestion? = none,
}

// `chart` has just the subjects that are staying.
pub fn Plan.new(desk: Desk, chart: Chart, names: [Text]) -> Plan {
  staying = chart.subjects.map(id => desk.subjects[id].name)
  taken = with_taken_colors(desk, chart, names)
  seated = seating(names, staying, taken)
  joined = filled(desk, chart, seated)
  var plan = Plan { names, staying, taken, blocked: taken, seated, joined }
  if taken.is_empty() { return plan }
  plan.admit(desk)
  plan.room = plan.room.map(room => plan.improved(desk, room))
  plan
}

// A color is taken if a subject that's staying has it, or an earlier newcomer.
fn with_taken_colors(desk: Desk, chart: Chart, names: [Text]) -> List<Text> {
  var in_use = chart.subjects.map(id => desk.color_of(id)), taken = List<Text>()
  for name in names {
    id = desk.find(name) else continue
    if chart.subjects.has(id) { continue }
    if in_use.has(desk.color_of(id)) { taken.push(name) } else { in_use.push(desk.color_of(id)) }
  }

  taken
}

// Those that are staying, and the first newcomers that fit.
fn seating(names: [Text], staying: [Text], blocked: [Text]) -> List<Text> {
  var newcomers = names.filter(name => not staying.has(name) and not blocked.has(name))
  newcomers.truncate(palette_size - names.count(name => staying.has(name)))
  names.filter(name => staying.has(name) or newcomers.has(name))
}

// The chart with these names as its subjects. A name that isn't yet a subject has no color, but it
// holds its place, so those on either side of it don't touch.
pub fn filled(desk: Desk, chart: Chart, names: [Text]) -> Chart {
  Chart { ..chart, subjects: names.map(name => desk.find(name) else desk.unused_id()) }
}

// The pairs that touch, among the subjects that have colors.
pub fn neighbors(desk: Desk, chart: Chart) -> List<Pair> {
  chart.touching_pairs().filter(pair => desk.has_both(pair))
}

// The neighbors that have the same color until room is made.
pub fn Plan.twins(self, desk: Desk) -> List<Pair> {
  neighbors(desk, @joined).filter(pair => desk.color_of(pair.first) == desk.color_of(pair.second))
}

fn goal_for(desk: Desk, joined: Chart) -> Goal {
  apart = joined.pairs().filter(pair => desk.has_both(pair))
  Goal { apart, neighbors: neighbors(desk, joined) }
}

// If there isn't room for everyone, earlier names go first. A name gets another try after others
// have joined, since they may stand between it and a neighbor that was in its way.
fn Plan.admit(edit self, desk: Desk) {
  if @blocked.size > 1 { @try_admitting(desk, copy @blocked) }
  loop {
    waiting = copy @blocked
    for name in waiting { @try_admitting(desk, [name]) }
    if @blocked == waiting { return }
  }
}

fn Plan.try_admitting(edit self, desk: Desk, more: [Text]) {
  blocked = @blocked.filter(name => not more.has(name))
  seated = seating(@names, @staying, blocked)
  if seated == @seated {
    @blocked = blocked
    return
  }

  joined = filled(desk, @joined, seated)
  room = suggestions.toward(desk, goal_for(desk, joined)) else return
  self = Plan { ..self, blocked, seated, joined, room }
}

// Twins are made distinct however many charts that disturbs. A newcomer that needed room is cleared
// of its other neighbors too, unless that would disturb more.
fn Plan.improved(self, desk: Desk, take room: Suggestion) -> Suggestion {
  var goal = goal_for(desk, @joined)
  for pair in @twins(desk) {
    stricter = Goal { ..goal, clear: goal.clear + [pair] }
    if not clashes.among(desk, [pair], room.recoloring).is_empty() {
      room = suggestions.toward(desk, stricter) else continue
    }

    goal = stricter
  }

  needed_room = @taken.filter_map(name => desk.find(name))
  clear = goal.neighbors.filter(pair => needed_room.any(id => pair.has(id)))
  clean = suggestions.toward(desk, Goal { ..goal, clear }) else return room
  if clean.disturbed.size <= room.disturbed.size { clean } else { room }
}
