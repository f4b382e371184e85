// Works out the shapes of a chart's preview. The sizes are made up, since the desk has no figures,
// but shapes meet just where their subjects touch.
import ./chart { Chart, Pair, SubjectId }

pub const width = 180.0
pub const height = 150.0
pub const flag_radius = 8.0

pub data Point { x: F64, y: F64 }

// A polygon in one subject's color, or in a line chart, a line.
pub data Shape { subject: SubjectId, points: List<Point> }

const center = Point { x: width / 2.0, y: height / 2.0 }
const bar_count = 4
const bar_width = 36.0

// Three wide letters reach nearly this far from their middle.
const nameplate_reach = Point { x: 17.0, y: 7.5 }

// How many straight pieces stand in for a curve.
const curve_steps = 48

pub fn shapes(chart: Chart) -> List<Shape> {
  var found = List<Shape>()
  for at, subject in chart.subjects {
    for points in outlines(chart, at) { found.push(Shape { subject, points }) }
  }

  found
}

fn outlines(chart: Chart, at: Int) -> List<List<Point>> {
  match chart.layout {
    :bars => List.filled_by(bar_count, bar => bar_segment(chart, at, bar))
    :area => [curve(t => area_edge(chart, at, t)) + curve(t => area_edge(chart, at + 1, 1.0 - t))]
    :donut => [donut_slice(chart, at)]
    :lines => [curve(t => line_point(chart, at, t))]
    :map => territory(chart, at)
  }
}

// A place where the shapes of two touching subjects meet.
pub fn meeting_point(chart: Chart, pair: Pair) -> Point {
  earlier = chart.subjects.find_where(id => pair.has(id)) else panic("the pair is in the chart")
  later = chart.subjects.find_last_where(id => pair.has(id)) else panic("the pair is in the chart")

  // Seams that lie one above another take turns across the chart, so that their flags stay apart.
  lane = (later + 1) % bar_count
  match chart.layout {
    :bars => Point { x: bar_left(lane) + bar_width / 2.0, y: bar_edge(chart, later, lane) }
    :area => area_edge(chart, later, (F64(lane) + 0.5) / F64(bar_count))
    :donut =>
      around(center, 52.0, if later == earlier + 1 { share_before(chart, later, 0.0) } else { 0.0 })
    :lines => crossing(chart, earlier, later)
    :map => border(chart, earlier, later)
  }
}

fn curve(point_at: fn(F64) -> Point) -> List<Point> {
  List.filled_by(curve_steps + 1, step => point_at(F64(step) / F64(curve_steps)))
}

// `turns` goes clockwise from the top.
fn around(middle: Point, radius: F64, turns: F64) -> Point {
  angle = (turns * 360.0).to_radians()
  Point { x: middle.x + radius * angle.sin(), y: middle.y - radius * angle.cos() }
}

// A wave from -1 to 1 that's different for each subject.
fn wave(subject: SubjectId, t: F64) -> F64 { (F64(Int(subject) % 100) * 2.4 + t * 4.5).sin() }

// The part of the whole that's taken by the subjects before this position, at a time from 0 to 1.
fn share_before(chart: Chart, at: Int, t: F64) -> F64 {
  sizes = chart.subjects.map(subject => 1.0 + 0.4 * wave(subject, t))
  sizes[..at].sum() / sizes.sum()
}

// Stacks are in the legend's order, from the top down.
fn area_edge(chart: Chart, at: Int, t: F64) -> Point {
  total = height * (0.74 + 0.18 * t + 0.07 * wave(chart.subjects[0], t))
  Point { x: width * t, y: height - total * (1.0 - share_before(chart, at, t)) }
}

fn bar_left(bar: Int) -> F64 { F64(bar) * (width - bar_width) / F64(bar_count - 1) }

fn bar_edge(chart: Chart, at: Int, bar: Int) -> F64 {
  area_edge(chart, at, F64(bar) / F64(bar_count - 1)).y
}

fn bar_segment(chart: Chart, at: Int, bar: Int) -> List<Point> {
  (left, right) = (bar_left(bar), bar_left(bar) + bar_width)
  (top, bottom) = (bar_edge(chart, at, bar), bar_edge(chart, at + 1, bar))
  [(left, top), (right, top), (right, bottom), (left, bottom)].map(((x, y)) => Point { x, y })
}

fn donut_slice(chart: Chart, at: Int) -> List<Point> {
  (from, to) = (share_before(chart, at, 0.0), share_before(chart, at + 1, 0.0))
  outside = curve(t => around(center, 72.0, from + (to - from) * t))
  outside + curve(t => around(center, 32.0, to - (to - from) * t))
}

// The lines are braided, with a level and a round for each. So every two cross, at a place of their
// own on a grid that's wide enough for the flags of eight lines.
fn line_point(chart: Chart, at: Int, t: F64) -> Point {
  count = chart.subjects.size
  round = (t * F64(count)).floor().to_int_clamped(0, count - 1)
  (from, to) = (F64(level(count, at, round)), F64(level(count, at, round + 1)))
  eased = (1.0 - ((t * F64(count) - F64(round)) * 180.0).to_radians().cos()) / 2.0
  depth = from + (to - from) * eased + 0.5 + 0.12 * wave(chart.subjects[at], 1.6 * t)
  Point { x: 3.0 + (width - 6.0) * t, y: height * depth / F64(count) }
}

// In each round, every other line swaps with the one below it. That reverses their order in as many
// rounds as there are lines, and they end in the legend's.
fn level(count: Int, at: Int, rounds: Int) -> Int {
  var reached = count - 1 - at
  for round in 0..rounds {
    next = if reached % 2 == round % 2 { reached + 1 } else { reached - 1 }
    if 0 <= next < count { reached = next }
  }

  reached
}

fn crossing(chart: Chart, earlier: Int, later: Int) -> Point {
  times = List.filled_by(201, step => F64(step) / 200.0)
  closest =
    times.min_by(t => (line_point(chart, earlier, t).y - line_point(chart, later, t).y).abs())
  line_point(chart, earlier, closest else panic("there are times to try"))
}

// A map's subjects sit in a ring, which leaves the middle free for bridges.
pub fn capital(chart: Chart, at: Int) -> Point {
  if chart.subjects.size == 1 { return center }
  spot = around(center, 52.0, (F64(at) - 0.5) / F64(chart.subjects.size))
  Point { x: center.x + (spot.x - center.x) * 1.25, y: spot.y }
}

// A bridge across the ring bows inward, to pass the discs between its ends. Its halves meet off
// center, or those that cross would all meet in one place.
fn border(chart: Chart, earlier: Int, later: Int) -> Point {
  (from, to) = (capital(chart, earlier), capital(chart, later))
  is_along_ring = later - earlier == 1 or later - earlier == chart.subjects.size - 1
  if is_along_ring {
    between(from, to, 0.5)
  } else {
    between(between(from, to, 0.42), center, 0.25)
  }
}

fn between(from: Point, to: Point, part: F64) -> Point {
  Point { x: from.x + (to.x - from.x) * part, y: from.y + (to.y - from.y) * part }
}

fn disc_radius(chart: Chart) -> F64 { 28.0 - 2.0 * F64(chart.subjects.size) }

// The middle of a disc, where its letters go. It keeps within the disc, so it touches nothing new.
pub fn nameplate(chart: Chart, at: Int) -> List<Point> {
  home = capital(chart, at)
  curve(t => around(home, disc_radius(chart), t)).map(it => Point {
    x: it.x.clamp(home.x - nameplate_reach.x, home.x + nameplate_reach.x),
    y: it.y.clamp(home.y - nameplate_reach.y, home.y + nameplate_reach.y),
  })
}

// A disc, with half of a bridge to each subject that it touches.
fn territory(chart: Chart, at: Int) -> List<List<Point>> {
  home = capital(chart, at)
  var parts: List<List<Point>> = [curve(t => around(home, disc_radius(chart), t))]
  for other in 0..chart.subjects.size {
    (earlier, later) = (min(at, other), max(at, other))
    if other != at and chart.touches_at(earlier, later) {
      parts.push(half_bridge(home, border(chart, earlier, later), capital(chart, other)))
    }
  }

  parts
}

fn half_bridge(from: Point, to: Point, far_end: Point) -> List<Point> {
  sideways = (far_end.y - from.y).atan2(far_end.x - from.x).to_degrees() / 360.0
  [(from, 7.0), (to, 5.0), (to, -5.0), (from, -7.0)].map(
    ((end, reach)) => around(end, reach, sideways)
  )
}
