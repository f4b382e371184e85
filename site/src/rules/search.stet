// A branch-and-bound search for the recoloring that disturbs the fewest charts.
//
// Each piece has a set of choices, and keeps its present color for as long as that's one of them. A
// piece that has lost its color has to move, which disturbs all its charts. Choices only shrink on
// the way down, so the cost so far is a lower bound, and a branch is left once that's too high.
import ./desk { Recoloring }
import ./house { swatches }
import ./puzzle { Choices, Puzzle, includes, only }

// `is_exhaustive` is false if the search ran out of steps, and so may have missed a better answer.
pub data Outcome { best: Recoloring?, is_exhaustive: Bool }

// Fewer charts win, and fewer subjects settle a tie.
type Cost { charts: Int, subjects: Int }
Cost is Ordered

type Branch { choices: List<Choices>, cost: Cost }

pub fn cheapest(puzzle: Puzzle, max_steps: Int) -> Outcome {
  var best: Branch? = none, waiting = List<Branch>(), steps = 0
  everyone = List.filled_by(puzzle.pieces.size, at => at)
  if settle(puzzle, puzzle.pieces.map(piece => piece.choices), everyone) is some(start) {
    waiting.push(start)
  }

  while steps < max_steps {
    branch = waiting.pop() else break
    if best is some(found) and found.cost <= branch.cost { continue }
    steps += 1
    match next_decision(puzzle, branch.choices) {
      some((at, options)) => waiting.append(split(puzzle, branch, at, options))
      none => best = branch
    }
  }

  Outcome {
    best: best.map(branch => recoloring(puzzle, branch.choices)),
    is_exhaustive: waiting.is_empty(),
  }
}

// A piece to decide on, and ways to narrow its choices that between them leave none out. It's none
// once the choices are a solution.
fn next_decision(puzzle: Puzzle, choices: [Choices]) -> (Int, List<Choices>)? {
  if find_quarrel(puzzle, choices) is some(at) {
    present = only(puzzle.pieces[at].swatch)
    return (at, [choices[at] & ~present, present])
  }

  undecided = moving(puzzle, choices).filter(at => choices[at].count_ones() > 1)
  tightest = try undecided.min_by(at => choices[at].count_ones())
  (tightest, swatches.filter(swatch => includes(choices[tightest], swatch)).map(only))
}

// One of two pieces that could each keep their color, but can't both.
fn find_quarrel(puzzle: Puzzle, choices: [Choices]) -> Int? {
  for at, piece in puzzle.pieces {
    if not includes(choices[at], piece.swatch) { continue }
    for link in piece.links {
      theirs = puzzle.pieces[link.other].swatch
      if includes(choices[link.other] & ~link.allowed[piece.swatch], theirs) { return at }
    }
  }

  none
}

// The cheapest branch comes last, so that it's tried first.
fn split(puzzle: Puzzle, branch: Branch, at: Int, options: [Choices]) -> List<Branch> {
  branches = options.filter_map(option => {
    var choices = branch.choices
    choices[at] = option
    settle(puzzle, choices, [at])
  })

  branches.sorted_by(it => it.cost).reversed()
}

// Takes away the choices that the `narrowed` pieces rule out, and those that this rules out in
// turn. It's none if a piece is left with no color.
fn settle(puzzle: Puzzle, take choices: List<Choices>, take narrowed: List<Int>) -> Branch? {
  while narrowed.pop() is some(at) {
    if choices[at] == 0 { return none }
    possible = swatches.filter(swatch => includes(choices[at], swatch))
    for link in puzzle.pieces[at].links {
      var allowed: Choices = 0
      for swatch in possible { allowed |= link.allowed[swatch] }
      if (choices[link.other] & ~allowed) == 0 { continue }
      choices[link.other] &= allowed
      narrowed.push(link.other)
    }
  }

  Branch { cost: cost_of(puzzle, choices), choices }
}

fn moving(puzzle: Puzzle, choices: [Choices]) -> List<Int> {
  var positions = List<Int>()
  for at, piece in puzzle.pieces {
    if not includes(choices[at], piece.swatch) { positions.push(at) }
  }

  positions
}

fn cost_of(puzzle: Puzzle, choices: [Choices]) -> Cost {
  movers = moving(puzzle, choices)
  var is_disturbed = List.filled(puzzle.chart_count, false)
  for at in movers {
    for chart in puzzle.pieces[at].charts { is_disturbed[chart] = true }
  }

  Cost { charts: is_disturbed.count(it => it), subjects: movers.size }
}

fn recoloring(puzzle: Puzzle, choices: [Choices]) -> Recoloring {
  Map.of(moving(puzzle, choices), at => (puzzle.pieces[at].id, choices[at].trailing_zeros()))
}
