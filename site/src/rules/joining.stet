// Works out which names can join a chart, and the recoloring that makes room for them. Names that
// are entered together are planned together, since each one changes what the others touch.
//
// The desk here has had that chart emptied. So it costs nothing to disturb, and pairs that are
// about to stop touching in it don't hold the search back.
import ./chart { Chart, Pair }
import ./clashes
import ./desk { Desk }
import ./house { palette_size }
import ./puzzle { Goal }
import ./suggestions { Suggestion }

pub type Plan {
  // The chart with just the subjects that are staying.
  chart: Chart,
  // Those subjects and the newcomers, in order, each once, and spelled as the desk spells them.
  names: List<Text>,
  // The newcomers whose colors are taken, and those of them that no room has been found for.
  pub readonly taken: List<Text>,
  pub readonly blocked: List<Text>,
  pub readonly room: Suggestion? = none,
}

pub fn Plan.new(desk: Desk, chart: Chart, names: [Text]) -> Plan {
  taken = with_taken_colors(desk, chart, names)
  var plan = Plan { chart, names, taken, blocked: taken }
  plan.admit(desk)
  plan.room = plan.room.map(room => plan.improved(desk, room))
  plan
}

// A color is taken if a subject that's staying has it, or an earlier newcomer.
fn with_taken_colors(desk: Desk, chart: Chart, names: [Text]) -> List<Text> {
  var in_use = chart.subjects.map(id => desk.color_of(id)), taken = List<Text>()
  for name in names {
    id = desk.find(name) else continue
    if chart.subjects.has(id) { continue }
    if in_use.has(desk.color_of(id)) { taken.push(name) } else { in_use.push(desk.color_of(id)) }
  }

  taken
}

// The names that the chart will have: those that are staying, and the first newcomers that fit.
pub fn Plan.seated(self, desk: Desk) -> List<Text> {
  staying = @chart.subjects.map(id => desk.subjects[id].name)
  var newcomers = @names.filter(name => not staying.has(name) and not @blocked.has(name))
  newcomers.truncate(palette_size - staying.size)
  @names.filter(name => staying.has(name) or newcomers.has(name))
}

// The chart with everyone in place. A name that isn't yet a subject has no color, but it holds its
// place, so those on either side of it don't touch.
pub fn Plan.joined(self, desk: Desk) -> Chart {
  Chart { ..@chart, subjects: @seated(desk).map(name => desk.find(name) else desk.unused_id()) }
}

// The pairs that will touch, among the subjects that have colors.
pub fn Plan.neighbors(self, desk: Desk) -> List<Pair> {
  @joined(desk).touching_pairs().filter(pair => desk.has_both(pair))
}

// The neighbors that have the same color until room is made.
pub fn Plan.twins(self, desk: Desk) -> List<Pair> {
  @neighbors(desk).filter(pair => desk.color_of(pair.first) == desk.color_of(pair.second))
}

fn Plan.goal(self, desk: Desk) -> Goal {
  apart = @joined(desk).pairs().filter(pair => desk.has_both(pair))
  Goal { apart, neighbors: @neighbors(desk) }
}

// If there isn't room for everyone, earlier names go first. A name gets another try after others
// have joined, since they may stand between it and a neighbor that was in its way.
fn Plan.admit(edit self, desk: Desk) {
  if @blocked.size > 1 { @try_admitting(desk, copy @blocked) }
  loop {
    waiting = copy @blocked
    for name in waiting { @try_admitting(desk, [name]) }
    if @blocked == waiting { return }
  }
}

fn Plan.try_admitting(edit self, desk: Desk, more: [Text]) {
  wider = Plan { ..self, blocked: @blocked.filter(name => not more.has(name)) }
  if wider.seated(desk) != @seated(desk) {
    @room = suggestions.toward(desk, wider.goal(desk)) else return
  }

  @blocked = wider.blocked
}

// Twins are made distinct however many charts that disturbs. A newcomer that needed room is cleared
// of its other neighbors too, unless that would disturb more.
fn Plan.improved(self, desk: Desk, take room: Suggestion) -> Suggestion {
  var goal = @goal(desk)
  for pair in @twins(desk) {
    stricter = Goal { ..goal, clear: goal.clear + [pair] }
    if not clashes.among(desk, [pair], room.recoloring).is_empty() {
      room = suggestions.toward(desk, stricter) else continue
    }

    goal = stricter
  }

  needed_room = @taken.filter_map(name => desk.find(name))
  clear = goal.neighbors.filter(pair => needed_room.any(id => pair.has(id)))
  clean = suggestions.toward(desk, Goal { ..goal, clear }) else return room
  if clean.disturbed.size <= room.disturbed.size { clean } else { room }
}
