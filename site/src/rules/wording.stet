// Phrases that several parts of the page use.
import ./chart { Chart, ChartId, Pair, SubjectId }
import ./desk { Desk }
import ./painting { Verdict }
import ./vision { Vision }

pub fn listing(items: [Text]) -> Text {
  if items.size < 2 { return items.join("") }
  "{items[..items.size - 1].join(", ")} and {items[items.size - 1]}"
}

expect listing(["a"]) == "a" and listing(["a", "b", "c"]) == "a, b and c"

pub fn title(desk: Desk, id: ChartId) -> Text {
  if desk.charts[id].title.is_blank() { "Untitled chart" } else { desk.charts[id].title }
}

// A pair's subjects, in the order that they're named.
pub fn by_name(desk: Desk, pair: Pair) -> List<SubjectId> {
  [pair.first, pair.second].sorted_by(id => desk.subjects[id].name)
}

pub fn pair_names(desk: Desk, pair: Pair) -> Text {
  listing(by_name(desk, pair).map(id => desk.subjects[id].name))
}

// Such as "Green dashed".
pub fn patterned(desk: Desk, chart: Chart, id: SubjectId) -> Text {
  "{desk.subjects[id].name} {chart.pattern_of(id).word(chart.layout)}"
}

pub fn where_alike(visions: [Vision]) -> Text { listing(visions.map(vision => "{vision.phrase}")) }

pub fn verdict(desk: Desk, given: Verdict) -> Text {
  match given {
    :locked => "Unlock to use"
    :taken(holder, _) => "Taken by {desk.subjects[holder].name}"
    :allowed([]) => "No clashes"
    :allowed(others) => "Clashes with {listing(others.map(id => desk.subjects[id].name))}"
  }
}
