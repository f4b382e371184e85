// A branch-and-bound search for the recoloring that disturbs the fewest charts.
//
// Each piece has a set of choices, and keeps its present color for as long as that's one of them. A
// piece that has lost its color has to move, which disturbs all its charts. Choices only shrink on
// the way down, so the cost so far is a lower bound, and a branch is left once that's too high.
import ./desk { Recoloring }
import ./house { swatches }
import ./puzzle { Choices, Piece, Puzzle, includes, only }

// `is_exhaustive` is false if the search ran out of steps, and so may have missed a better answer.
pub data Outcome { best: Recoloring?, is_exhaustive: Bool }

// Fewer charts win, and fewer subjects settle a tie.
type Cost { charts: Int, subjects: Int }
Cost is Ordered

type Branch { choices: List<Choices>, cost: Cost }

pub fn cheapest(puzzle: Puzzle, max_steps: Int) -> Outcome {
  var best: Branch? = none, waiting = List<Branch>(), steps = 0
  var dead_ends: List<Int> = List.filled(puzzle.pieces.size, 0)
  everyone = List.filled_by(puzzle.pieces.size, at => at)
  if settle(puzzle, puzzle.pieces.map(piece => piece.choices), everyone) is some(start) {
    waiting.push(start)
  }

  while steps < max_steps {
    branch = waiting.pop() else break
    if best is some(found) and found.cost <= branch.cost { continue }
    steps += 1
    at = next_to_decide(puzzle, branch.choices, dead_ends, best is not none) else {
      best = branch
      continue
    }

    options = ways_to_narrow(puzzle.pieces[at], branch.choices[at])
    var branches = split(puzzle, branch, at, options)
    if best is some(found) { branches.retain(it => it.cost < found.cost) }
    dead_ends[at] += options.size - branches.size
    waiting.append(branches)
  }

  Outcome {
    best: best.map(branch => recoloring(puzzle, branch.choices)),
    is_exhaustive: waiting.is_empty(),
  }
}

// The piece with the fewest choices for each dead end that it has led to. Otherwise a knot that
// can't be undone would be found again under every choice that has nothing to do with it. It's none
// once the choices are a solution.
fn next_to_decide(puzzle: Puzzle, choices: [Choices], dead_ends: [Int], has_answer: Bool) -> Int? {
  undecided = List.filled_by(choices.size, at => at).filter(at => is_undecided(puzzle, choices, at))
  undecided.min_by(at => {
    // Deciding who moves raises the cost soonest, so that goes first once there's a cost to beat.
    can_wait = has_answer and not includes(choices[at], puzzle.pieces[at].swatch)
    (can_wait, Int(choices[at].count_ones()) * 100_000 / (1 + dead_ends[at]))
  })
}

// Whether a piece has to move and has a choice, or is one of two that can't both keep their colors.
fn is_undecided(puzzle: Puzzle, choices: [Choices], at: Int) -> Bool {
  swatch = puzzle.pieces[at].swatch
  if not includes(choices[at], swatch) { return choices[at].count_ones() > 1 }
  puzzle.pieces[at].links.any(link => {
    includes(choices[link.other] & ~link.allowed[swatch], puzzle.pieces[link.other].swatch)
  })
}

// Between them, they leave out none of the piece's choices.
fn ways_to_narrow(piece: Piece, choices: Choices) -> List<Choices> {
  present = only(piece.swatch)
  if includes(choices, piece.swatch) { return [choices & ~present, present] }
  swatches.filter(swatch => includes(choices, swatch)).map(only)
}

// The cheapest branch comes last, so that it's tried first.
fn split(puzzle: Puzzle, branch: Branch, at: Int, options: [Choices]) -> List<Branch> {
  branches = options.filter_map(option => {
    var choices = branch.choices
    choices[at] = option
    settle(puzzle, choices, [at])
  })

  branches.sorted_by(it => it.cost).reversed()
}

// Takes away the choices that the `narrowed` pieces rule out, and those that this rules out in
// turn. It's none if a piece is left with no color.
fn settle(puzzle: Puzzle, take choices: List<Choices>, take narrowed: List<Int>) -> Branch? {
  while narrowed.pop() is some(at) {
    if choices[at] == 0 { return none }
    possible = swatches.filter(swatch => includes(choices[at], swatch))
    for link in puzzle.pieces[at].links {
      var allowed: Choices = 0
      for swatch in possible { allowed |= link.allowed[swatch] }
      if (choices[link.other] & ~allowed) == 0 { continue }
      choices[link.other] &= allowed
      narrowed.push(link.other)
    }
  }

  Branch { cost: cost_of(puzzle, choices), choices }
}

fn moving(puzzle: Puzzle, choices: [Choices]) -> List<Int> {
  var positions = List<Int>()
  for at, piece in puzzle.pieces {
    if not includes(choices[at], piece.swatch) { positions.push(at) }
  }

  positions
}

fn cost_of(puzzle: Puzzle, choices: [Choices]) -> Cost {
  movers = moving(puzzle, choices)
  var is_disturbed = List.filled(puzzle.chart_count, false)
  for at in movers {
    for chart in puzzle.pieces[at].charts { is_disturbed[chart] = true }
  }

  Cost { charts: is_disturbed.count(it => it), subjects: movers.size }
}

fn recoloring(puzzle: Puzzle, choices: [Choices]) -> Recoloring {
  Map.of(moving(puzzle, choices), at => (puzzle.pieces[at].id, choices[at].trailing_zeros()))
}
