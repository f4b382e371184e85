// Turns a desk and a goal into the tables that the search works on.
import ./chart { Pair, SubjectId }
import ./clashes
import ./desk { Desk, Recoloring, Subject }
import ./house { House, Swatch, palette_size, swatches }

// What a recoloring has to achieve, on top of being safe.
pub data Goal {
  // Pairs that must not look alike in any enabled view.
  clear: List<Pair> = [],
  // Pairs that must have different colors, though they may not share a chart yet.
  apart: List<Pair> = [],
  // Pairs that are about to touch, and so mustn't be given a new clash either.
  neighbors: List<Pair> = [],
  // Colors that subjects must end up with.
  wanted: Recoloring = Map(),
}

// A set of swatches, with a bit for each.
pub type Choices = u8

pub fn only(swatch: Swatch) -> Choices { u8(1) << swatch }

pub fn includes(choices: Choices, swatch: Swatch) -> Bool { (choices & only(swatch)) != 0 }

// For each swatch that a piece could have, `allowed` holds those left for the `other` piece.
pub data Link { other: Size, allowed: List<Choices> }

// A subject, as the search sees it. Charts and other pieces are known by their positions.
pub data Piece {
  id: SubjectId,
  swatch: Swatch,
  choices: Choices,
  charts: List<Size> = [],
  links: List<Link> = [],
}

pub data Puzzle { pieces: List<Piece>, chart_count: Size }

// A set of views, with a bit for each.
type Views = u8

const any_view: Views = 0xff

pub fn Puzzle.new(desk: Desk, goal: Goal) -> Puzzle {
  var pieces = desk.subjects.map((id, subject) => {
    Piece { id, swatch: subject.swatch, choices: first_choices(subject, goal.wanted.get(id)) }
  })

  for at, id in desk.charts.keys() {
    for subject in desk.charts[id].subjects { pieces[position(desk, subject)].charts.push(at) }
  }

  confusion = Confusion(desk.house)
  for pair, tolerated in tolerated_views(desk, goal, confusion) {
    (first, second) = (position(desk, pair.first), position(desk, pair.second))
    allowed = swatches.map(swatch => confusion.partners(swatch, tolerated))
    pieces[first].links.push(Link { other: second, allowed })
    pieces[second].links.push(Link { other: first, allowed })
  }

  Puzzle { pieces, chart_count: desk.charts.size }
}

fn position(desk: Desk, id: SubjectId) -> Size {
  desk.subjects.position(id) else panic("a goal names only the desk's subjects")
}

fn first_choices(subject: Subject, wanted: Swatch?) -> Choices {
  possible: Choices = if subject.is_locked { only(subject.swatch) } else { 0xff }
  if wanted is some(swatch) { possible & only(swatch) } else { possible }
}

// Each pair that needs different colors, with the views in which those may look alike.
fn tolerated_views(desk: Desk, goal: Goal, confusion: Confusion) -> Map<Pair, Views> {
  var tolerated = Map.of(goal.apart, pair => (pair, any_view))
  for _, chart in desk.charts {
    for pair in chart.pairs() { tolerated[pair] = any_view }
  }

  for pair in clashes.touching_pairs(desk) + goal.neighbors {
    (first, second) = (desk.subjects[pair.first].swatch, desk.subjects[pair.second].swatch)
    tolerated[pair] = confusion.views[first][second]
  }

  for pair in goal.clear { tolerated[pair] = 0 }
  tolerated
}

// For each two swatches, the enabled views in which they look alike.
type Confusion { views: [[Views; palette_size]; palette_size] }

fn Confusion.new(house: House) -> Confusion {
  var views = [[u8(0); palette_size]; palette_size]
  for first in swatches {
    for second in swatches[..=first] {
      bits = u8(house.confusing_views(first, second).sum(vision => 1 << Int(vision)))
      views[first][second] = bits
      views[second][first] = bits
    }
  }

  Confusion { views }
}

// The other swatches that look like this one in none but the tolerated views.
fn Confusion.partners(self, swatch: Swatch, tolerated: Views) -> Choices {
  var partners: Choices = 0
  for other in swatches {
    if other != swatch and (@views[swatch][other] & ~tolerated) == 0 { partners |= only(other) }
  }

  partners
}
