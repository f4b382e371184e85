// A chart is a list of subjects, and says which of them touch and what patterns they have. It holds
// no colors, so a subject can't have one color here and another there.

pub type SubjectId = distinct Int
pub type ChartId = distinct Int

// Two subjects, with the lower id first, so that a pair is the same whichever way it's named.
pub data Pair { first: SubjectId, second: SubjectId } where first <= second

pub fn Pair.new(one: SubjectId, other: SubjectId) -> Pair {
  Pair { first: min(one, other), second: max(one, other) }
}

pub fn Pair.has(self, subject: SubjectId) -> Bool { @first == subject or @second == subject }

pub table Layout | label: Str     | rule: Str {
  bars           | "Stacked bars" | "Each subject touches the next."
  area           | "Stacked area" | "Each subject touches the next."
  donut          | "Donut"        | "Each subject touches the next, and the last touches the first."
  lines          | "Lines"        | "Lines can cross, so every subject touches every other."
  map            | "Map or other" | "Only the pairs that you tick touch."
}

// Suggestions prefer these in this order.
pub type Pattern = plain | striped | dotted

pub fn Pattern.word(self, layout: Layout) -> Str {
  if self == :striped and layout == :lines { "dashed" } else { @name }
}

pub data Chart {
  title: Text,
  layout: Layout = :bars,
  subjects: List<SubjectId> = [],
  // The pairs that touch when the layout is a map.
  borders: List<Pair> = [],
  // A subject that isn't listed is plain.
  patterns: Map<SubjectId, Pattern> = Map(),
}

pub fn Chart.pattern_of(self, id: SubjectId) -> Pattern { @patterns.get(id) else :plain }

// A pattern that's removed leaves no trace, so an untouched desk is untouched again.
pub fn Chart.set_pattern(edit self, id: SubjectId, pattern: Pattern) {
  claim every other: SubjectId {
    @pattern_of(other) == if other == id { pattern } else { (old self).pattern_of(other) }
  }

  if pattern == :plain { @patterns.swap_remove(id) } else { @patterns[id] = pattern }
}

// Whether the subjects at two positions touch, where `earlier` is less than `later`.
pub fn Chart.touches_at(self, earlier: Int, later: Int) -> Bool {
  match @layout {
    :bars | :area => later == earlier + 1
    :donut => later == earlier + 1 or (earlier == 0 and later == @subjects.size - 1)
    :lines => true
    :map => @borders.has(Pair(@subjects[earlier], @subjects[later]))
  }
}

// Whether two subjects are both in the chart, and touch there.
pub spec fn Chart.has_touching(self, pair: Pair) -> Bool {
  any later in 0..@subjects.size {
    any earlier in 0..later {
      @touches_at(earlier, later) and pair == Pair(@subjects[earlier], @subjects[later])
    }
  }
}

// Every two subjects, whether or not they touch.
pub fn Chart.pairs(self) -> List<Pair> { Chart { ..self, layout: :lines }.touching_pairs() }

pub fn Chart.touching_pairs(self) -> List<Pair> {
  claim every pair in result { @has_touching(pair) }
  claim every earlier in 0..@subjects.size {
    every later in earlier + 1..@subjects.size {
      if @touches_at(earlier, later) { result.has(Pair(@subjects[earlier], @subjects[later])) }
    }
  }

  var pairs = List<Pair>()
  for earlier, subject in @subjects {
    for later in earlier + 1..@subjects.size {
      if @touches_at(earlier, later) { pairs.push(Pair(subject, @subjects[later])) }
    }
  }

  pairs
}

// Whether two subjects touch and have the same pattern, so that only color can tell them apart.
pub spec fn Chart.relies_on_color(self, pair: Pair) -> Bool {
  @has_touching(pair) and @pattern_of(pair.first) == @pattern_of(pair.second)
}

pub fn Chart.pairs_relying_on_color(self) -> List<Pair> {
  claim every pair: Pair { result.has(pair) == @relies_on_color(pair) }

  @touching_pairs().filter(pair => @pattern_of(pair.first) == @pattern_of(pair.second))
}

pub fn Chart.neighbors_with_same_pattern(self, id: SubjectId) -> List<SubjectId> {
  claim every other: SubjectId { result.has(other) == @relies_on_color(Pair(id, other)) }

  if not @subjects.has(id) { return [] }
  pairs = @pairs_relying_on_color()
  @subjects.filter(other => pairs.has(Pair(id, other)))
}

// A map that has no borders yet starts with the pairs that touched before.
pub fn Chart.set_layout(edit self, layout: Layout) {
  if layout == :map and @borders.is_empty() { @borders = @touching_pairs() }
  @layout = layout
}

// Only a map can have any pairs touching, so this makes the chart one.
pub fn Chart.set_touching(edit self, pair: Pair, is_touching: Bool) {
  @borders = @touching_pairs().filter(other => other != pair)
  if is_touching { @borders.push(pair) }
  @layout = :map
}

// The subject whose borders and pattern `id` has, once the chart has these subjects. That's itself,
// except in a correction: if just one subject leaves, the first newcomer has that one's.
pub spec fn Chart.forerunner(self, subjects: [SubjectId], id: SubjectId) -> SubjectId {
  opaque

  corrected = @subjects.first_where(it => not subjects.has(it)) else return id
  is_alone = every it in @subjects { it == corrected or subjects.has(it) }
  if is_alone and subjects.first_where(it => not @subjects.has(it)) == id { corrected } else { id }
}

// Whether `next` is this chart with other subjects. Those that have left have no borders in it, and
// all others have their forerunners'. Their patterns pass on in the same way.
pub spec fn Chart.leads_to(self, next: Chart) -> Bool {
  opaque

  claim if result { next.title == @title and next.layout == @layout }

  next.title == @title
    and next.layout == @layout
    and @passes_patterns_to(next)
    and every one: SubjectId {
      every other: SubjectId {
        inherited = Pair(@forerunner(next.subjects, one), @forerunner(next.subjects, other))
        next.borders.has(Pair(one, other))
          == (@borders.has(inherited) and not @loses(next, one) and not @loses(next, other))
      }
    }
}

spec fn Chart.passes_patterns_to(self, next: Chart) -> Bool {
  every id: SubjectId {
    source = @forerunner(next.subjects, id)
    next.pattern_of(id)
      == if next.subjects.has(id) and @subjects.has(source) { @pattern_of(source) } else { :plain }
  }
}

spec fn Chart.loses(self, next: Chart, id: SubjectId) -> Bool {
  @subjects.has(id) and not next.subjects.has(id)
}

pub fn Chart.with_subjects(self, subjects: [SubjectId]) -> Chart {
  claim result.subjects == subjects and @leads_to(result)

  leaving = @subjects.filter(id => not subjects.has(id))
  var next = Chart { ..self, subjects }

  // A file may list a pattern for a subject that isn't in the chart, which a newcomer mustn't get.
  next.patterns.retain((id, _) => @subjects.has(id) and subjects.has(id))
  if leaving.first() is some(corrected)
      and leaving.all(id => id == corrected)
      and subjects.first_where(id => not @subjects.has(id)) is some(heir) {
    next.borders = handed_over(@borders, corrected, heir)
    next.set_pattern(heir, @pattern_of(corrected))
  }

  next.borders.retain(pair => not leaving.has(pair.first) and not leaving.has(pair.second))
  next
}

// A file may list borders for a subject that isn't in the chart, so the heir's own are dropped.
fn handed_over(borders: [Pair], from: SubjectId, heir: SubjectId) -> List<Pair> {
  borders.filter(pair => not pair.has(heir)).map(pair => {
    Pair(
      if pair.first == from { heir } else { pair.first },
      if pair.second == from { heir } else { pair.second },
    )
  })
}

// If `next` has one subject in another's place, the same places touch in it, in any layout.
pub spec fn Chart.keeps_places_touching(self, next: Chart) -> Bool {
  opaque

  every place in 0..@subjects.size {
    if differ_only_at(@subjects, next.subjects, place) {
      every later in 0..@subjects.size {
        every earlier in 0..later {
          next.touches_at(earlier, later) == @touches_at(earlier, later)
        }
      }
    }
  }
}

spec fn differ_only_at(was: [SubjectId], now: [SubjectId], place: Int) -> Bool {
  was.size == now.size and every at in 0..was.size { (was[at] == now[at]) == (at != place) }
}

pub proof fn places_outlast_correction(was: Chart, now: Chart) {
  require was.leads_to(now)
  require was.subjects.all_distinct(id => id) and now.subjects.all_distinct(id => id)
  claim was.keeps_places_touching(now)

  prove every place in 0..was.subjects.size {
    if differ_only_at(was.subjects, now.subjects, place) {
      every at, id in now.subjects { was.forerunner(now.subjects, id) == was.subjects[at] }
    }
  }
}

// The same places touch in `next`, and each place has the same pattern.
pub spec fn Chart.has_same_places(self, next: Chart) -> Bool {
  next.subjects.size == @subjects.size and every later in 0..@subjects.size {
    next.pattern_of(next.subjects[later]) == @pattern_of(@subjects[later])
      and every earlier in 0..later {
        next.touches_at(earlier, later) == @touches_at(earlier, later)
      }
  }
}

// In `next`, the heir has the merged subject's place, pattern and ticks, even any set aside.
pub spec fn Chart.hands_over(self, next: Chart, merged: SubjectId, heir: SubjectId) -> Bool {
  opaque

  claim if result {
    @has_same_places(next) and (merged == heir or not next.subjects.has(merged))
  }

  next.subjects == @subjects.map(id => if id == merged { heir } else { id })
    and @leads_to(next)
    and @has_same_places(next)
}

pub fn Chart.with_heir(self, merged: SubjectId, heir: SubjectId) -> Chart {
  proved require @subjects.has(merged) and not @subjects.has(heir)
  claim @hands_over(result, merged, heir)

  subjects = @subjects.map(id => if id == merged { heir } else { id })
  prove every at, id in subjects { @forerunner(subjects, id) == @subjects[at] }
  @with_subjects(subjects)
}
