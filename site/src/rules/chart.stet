// A chart is a list of subjects, and says which of them touch. It holds no colors, so a subject
// can't have one color here and another there.

pub type SubjectId = distinct Int
pub type ChartId = distinct Int

// Two subjects, with the lower id first, so that a pair is the same whichever way it's named.
pub data Pair { first: SubjectId, second: SubjectId } where first <= second

pub fn Pair.new(one: SubjectId, other: SubjectId) -> Pair {
  Pair { first: min(one, other), second: max(one, other) }
}

pub fn Pair.has(self, subject: SubjectId) -> Bool { @first == subject or @second == subject }

pub table Layout | label: Str     | rule: Str {
  bars           | "Stacked bars" | "Each subject touches the next."
  area           | "Stacked area" | "Each subject touches the next."
  donut          | "Donut"        | "Each subject touches the next, and the last touches the first."
  lines          | "Lines"        | "Lines can cross, so every subject touches every other."
  map            | "Map or other" | "Only the pairs that you tick touch."
}

pub data Chart {
  title: Text,
  layout: Layout = :bars,
  subjects: List<SubjectId> = [],
  // The pairs that touch when the layout is a map.
  borders: List<Pair> = [],
}

// Whether the subjects at two positions touch, where `earlier` is less than `later`.
pub fn Chart.touches_at(self, earlier: Int, later: Int) -> Bool {
  match @layout {
    :bars | :area => later == earlier + 1
    :donut => later == earlier + 1 or (earlier == 0 and later == @subjects.size - 1)
    :lines => true
    :map => @borders.has(Pair(@subjects[earlier], @subjects[later]))
  }
}

// Whether two subjects are both in the chart, and touch there.
pub spec fn Chart.has_touching(self, pair: Pair) -> Bool {
  any later in 0..@subjects.size {
    any earlier in 0..later {
      @touches_at(earlier, later) and pair == Pair(@subjects[earlier], @subjects[later])
    }
  }
}

// Every two subjects, whether or not they touch.
pub fn Chart.pairs(self) -> List<Pair> { Chart { ..self, layout: :lines }.touching_pairs() }

pub fn Chart.touching_pairs(self) -> List<Pair> {
  claim every pair in result { @has_touching(pair) }
  claim every earlier in 0..@subjects.size {
    every later in earlier + 1..@subjects.size {
      if @touches_at(earlier, later) { result.has(Pair(@subjects[earlier], @subjects[later])) }
    }
  }

  var pairs = List<Pair>()
  for earlier, subject in @subjects {
    for later in earlier + 1..@subjects.size {
      if @touches_at(earlier, later) { pairs.push(Pair(subject, @subjects[later])) }
    }
  }

  pairs
}

pub fn Chart.neighbors_of(self, id: SubjectId) -> List<SubjectId> {
  claim every other: SubjectId { result.has(other) == @has_touching(Pair(id, other)) }

  if not @subjects.has(id) { return [] }
  pairs = @touching_pairs()
  @subjects.filter(other => pairs.has(Pair(id, other)))
}

// A map that has no borders yet starts with the pairs that touched before.
pub fn Chart.set_layout(edit self, layout: Layout) {
  if layout == :map and @borders.is_empty() { @borders = @touching_pairs() }
  @layout = layout
}

// Only a map can have any pairs touching, so this makes the chart one.
pub fn Chart.set_touching(edit self, pair: Pair, is_touching: Bool) {
  @borders = @touching_pairs().filter(other => other != pair)
  if is_touching { @borders.push(pair) }
  @layout = :map
}

// The other subjects go, and take their borders with them.
pub fn Chart.keep_only(edit self, kept: [SubjectId]) {
  claim every pair: Pair {
    if kept.has(pair.first) and kept.has(pair.second) {
      @borders.has(pair) == (old @borders).has(pair)
    }
  }

  leaving = @subjects.filter(id => not kept.has(id))
  @subjects.retain(id => kept.has(id))
  @borders.retain(pair => not leaving.has(pair.first) and not leaving.has(pair.second))
}
