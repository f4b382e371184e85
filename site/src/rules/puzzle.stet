// Turns a desk and a goal into the tables that the search works on.
import ./chart { Pair, SubjectId }
import ./clashes
import ./desk { Desk, Recoloring, Subject }
import ./house { House, Swatch, palette_size, swatches }
import ./quota { Quota }
import ./vision { Vision }

// What a recoloring has to achieve, on top of being safe.
pub data Goal {
  // Pairs that must not look alike in any enabled view.
  clear: List<Pair> = [],
  // If this is given, it's enough to clear so many of those pairs, whichever they are.
  at_least: Int? = none,
  // Pairs that must have different colors, though they may not share a chart yet.
  apart: List<Pair> = [],
  // Pairs that are about to touch, and so mustn't be given a new or a worse clash either.
  neighbors: List<Pair> = [],
  // Colors that subjects must end up with.
  wanted: Recoloring = Map(),
}

// A set of swatches, with a bit for each.
pub type Choices = u8

pub fn only(swatch: Swatch) -> Choices { u8(1) << swatch }

pub fn includes(choices: Choices, swatch: Swatch) -> Bool { (choices & only(swatch)) != 0 }

// For each swatch that a piece could have, `allowed` holds those left for the `other` piece.
pub data Link { other: Size, allowed: List<Choices> }

// A subject, as the search sees it. Charts and other pieces are known by their positions.
pub data Piece {
  id: SubjectId,
  swatch: Swatch,
  choices: Choices,
  charts: List<Size> = [],
  links: List<Link> = [],
}

pub data Puzzle { pieces: List<Piece>, chart_count: Size, quota: Quota? }

const view_count = Vision.all.size

// How far apart two colors are in each enabled view where they look alike. Elsewhere it's infinite.
type Spacing = [F64; view_count]

const any_spacing: Spacing = [0.0; view_count]
const distinct_everywhere: Spacing = [F64.infinity(); view_count]

pub fn Puzzle.new(desk: Desk, goal: Goal) -> Puzzle {
  var pieces = desk.subjects.map((id, subject) => {
    Piece { id, swatch: subject.swatch, choices: first_choices(subject, goal.wanted.get(id)) }
  })

  for at, id in desk.charts.keys() {
    for subject in desk.charts[id].subjects { pieces[position(desk, subject)].charts.push(at) }
  }

  confusion = Confusion(desk.house)
  for pair, least in least_spacings(desk, goal, confusion) {
    (first, second) = (position(desk, pair.first), position(desk, pair.second))
    allowed = swatches.map(swatch => confusion.partners(swatch, least))
    pieces[first].links.push(Link { other: second, allowed })
    pieces[second].links.push(Link { other: first, allowed })
  }

  quota = goal.at_least.map(count => Quota {
    count,
    pairs: goal.clear.map(pair => (position(desk, pair.first), position(desk, pair.second))),
    distinct: swatches.map(swatch => confusion.partners(swatch, distinct_everywhere)),
  })

  Puzzle { pieces, chart_count: desk.charts.size, quota }
}

fn position(desk: Desk, id: SubjectId) -> Size {
  desk.subjects.position(id) else panic("a goal names only the desk's subjects")
}

fn first_choices(subject: Subject, wanted: Swatch?) -> Choices {
  possible: Choices = if subject.is_locked { only(subject.swatch) } else { 0xff }
  if wanted is some(swatch) { possible & only(swatch) } else { possible }
}

// Each pair that needs different colors, with the least spacing that those may have.
fn least_spacings(desk: Desk, goal: Goal, confusion: Confusion) -> Map<Pair, Spacing> {
  var least = Map.of(goal.apart, pair => (pair, any_spacing))
  for _, chart in desk.charts {
    for pair in chart.pairs() { least[pair] = any_spacing }
  }

  for pair in clashes.touching_pairs(desk) + goal.neighbors {
    (first, second) = (desk.subjects[pair.first].swatch, desk.subjects[pair.second].swatch)
    least[pair] = confusion.spacings[first][second]
  }

  // Where only some have to be cleared, no one pair does, and the quota counts them instead.
  if goal.at_least is none {
    for pair in goal.clear { least[pair] = distinct_everywhere }
  }

  least
}

// The spacing of each two swatches.
type Confusion { spacings: [[Spacing; palette_size]; palette_size] }

fn Confusion.new(house: House) -> Confusion {
  var spacings = [[distinct_everywhere; palette_size]; palette_size]
  for first in swatches {
    for second in swatches[..=first] {
      for vision in house.confusing_views(first, second) {
        spacings[first][second][Int(vision)] = house.distance(vision, first, second)
      }

      spacings[second][first] = spacings[first][second]
    }
  }

  Confusion { spacings }
}

// The other swatches that are at least this far from this one, in every view.
fn Confusion.partners(self, swatch: Swatch, least: Spacing) -> Choices {
  var partners: Choices = 0
  for other, spacing in @spacings[swatch] {
    if other != swatch and Vision.all.all(vision => spacing[Int(vision)] >= least[Int(vision)]) {
      partners |= only(other)
    }
  }

  partners
}
