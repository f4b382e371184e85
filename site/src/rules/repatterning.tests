import random
import ./helpers { desk_of, drawn_desk, id_of, pair_of, set_pattern, with_patterns }

// What's suggested for two subjects, as in "a striped in 0".
fn suggested(desk: Desk, one: Str, other: Str) -> Text? {
  clearing(desk, [pair_of(desk, one, other)]).map(fix => {
    fix.changes
      .map(it => "{desk.subjects[it.subject].name} {it.pattern.name} in {Int(it.chart)}")
      .join(", ")
  })
}

test "a tie for a pattern goes to an unlocked subject, then by name, ignoring case and accents" {
  expect suggested(desk_of("a=Sky! b=Gold", ["a b"]), "a", "b") == "b striped in 0"
  expect suggested(desk_of("Wind=Sky eSolar=Gold", ["Wind eSolar"]), "Wind", "eSolar")
    == "eSolar striped in 0"
  expect suggested(desk_of("Fiji=Sky Éire=Gold", ["Fiji Éire"]), "Fiji", "Éire")
    == "Éire striped in 0"
}

test "a pattern is removed rather than swapped for another, if either would do" {
  var desk = desk_of("a=Sky b=Gold", ["a b"])
  for name in ["a", "b"] { set_pattern(edit desk, 0, name, :dotted) }
  expect suggested(desk, "a", "b") == "a plain in 0"
}

test "a suggestion isn't applied if it would now flag a pair, or its subject or chart has gone" {
  var desk = desk_of("a=Gold b=Sky c=Sand", ["a b c"], layout: :lines)
  fix = clearing(desk, [pair_of(desk, "a", "b")]) else panic("there's a fix")
  (a, chart) = (id_of(desk, "a"), ChartId(0))
  match each(0..3) {
    0 => set_pattern(edit desk, 0, "c", :striped)
    1 => desk.arrange_chart(chart, it => it.subjects.retain(id => id != a))
    else => desk.remove_chart(chart)
  }

  before = copy desk
  expect not fix.apply(edit desk) and desk == before
}

// The model is written from the ticket, and tries every way to pattern a whole chart. It shares
// only the measurement of colors with the code.
fn lookalike_places(desk: Desk, chart: Chart) -> List<(Int, Int)> {
  var places = List<(Int, Int)>()
  for later, other in chart.subjects {
    for earlier, one in chart.subjects[..later] {
      (first, second) = (desk.subjects[one].swatch, desk.subjects[other].swatch)
      is_alike = desk.house.visions.any(vision => {
        helpers.distance_of(desk, vision, first, second) < F64(desk.house.least_gap)
      })

      if is_alike and chart.touches_at(earlier, later) { places.push((earlier, later)) }
    }
  }

  places
}

// The changes, the locks among them, their names in order, and their patterns in that order.
type Rank = (Int, Int, List<Text>, List<Int>)

fn rank(desk: Desk, changes: [Change]) -> Rank {
  named = changes.map(it => (desk.subjects[it.subject].name, it.pattern.name)).sorted()
  (
    changes.size,
    changes.count(it => desk.subjects[it.subject].is_locked),
    named.map(it => it.0),
    named.map(it => if it.1 == "plain" { 0 } else if it.1 == "striped" { 1 } else { 2 }),
  )
}

fn best_by_model(desk: Desk, id: ChartId, pairs: [Pair]) -> List<Change>? {
  chart = desk.charts[id]
  was = chart.subjects.map(subject => chart.patterns.get(subject) else Pattern.plain)
  alike = lookalike_places(desk, chart)
  var best: List<Change>? = none, now = copy was
  for code in 0..3.pow(was.size) {
    for at in 0..was.size { now[at] = Pattern.all[code / 3.pow(at) % 3] }
    is_allowed = alike.all(((one, other)) => {
      now[one] != now[other]
        or (was[one] == was[other]
          and not pairs.has(Pair(chart.subjects[one], chart.subjects[other])))
    })

    if not is_allowed { continue }
    var changes = List<Change>()
    for at, subject in chart.subjects {
      if now[at] != was[at] {
        changes.push(Change { chart: id, subject, pattern: now[at] })
      }
    }

    if best is some(found) and rank(desk, found) < rank(desk, changes) { continue }
    best = changes.sorted_by(it => desk.subjects[it.subject].name)
  }

  best
}

// Its subjects have single letters for names, in no order, and two in three such desks are
// crowded with lookalikes.
fn lettered_desk(seed: Int) -> Desk {
  var desk = drawn_desk(seed), rng = random.new(u64(seed))
  var letters = "a b c d e f g h i j k l m n o p".words().list()
  rng.shuffle(edit letters)
  for at, letter in letters { desk.set_name(SubjectId(at), letter) }
  if seed % 3 == 0 { return with_patterns(desk, u64(seed)) }
  desk.house.least_gap = 25
  for id in desk.charts.keys()[..4] { desk.arrange_chart(id, chart => chart.set_layout(:lines)) }
  with_patterns(with_patterns(desk, u64(seed)), u64(seed + 1000))
}

test "a pattern suggestion is the best of all the ways to pattern the charts, and none is missed" {
  set_time_limit(240s)
  var fixed = 0, stuck = 0, knock_ons = 0, complete = 0
  for seed in 0..250 {
    desk = lettered_desk(seed)
    flagged = clashes.flagged_pairs(desk)
    for pairs in flagged.map(pair => [pair].list()) + [flagged] {
      best = desk.charts.keys().map(id => best_by_model(desk, id, pairs))
      fix = clearing(desk, pairs) else {
        expect best.has(none)
        stuck += 1
        continue
      }

      expect not best.has(none) and fix.changes == best.filter_map(it => it).flat_map(it => it)
      var after = copy desk
      expect fix.apply(edit after) and pairs.all(pair => fix.cleared(desk).has(pair))
      expect fix.changes.all(it => after.charts[it.chart].pattern_of(it.subject) == it.pattern)
      fixed += 1
      if pairs.size > 1 { complete += 1 }
      if pairs.size == 1 and fix.changes.any(it => not pairs[0].has(it.subject)) { knock_ons += 1 }
    }
  }

  // The desks have to be varied enough for the comparison to mean something.
  expect fixed > 1000 and stuck > 25 and knock_ons > 10 and complete > 25
}
