// A branch-and-bound search for the recoloring that disturbs the fewest charts.
//
// Each piece has a set of choices, and keeps its present color for as long as that's one of them. A
// piece that has lost its color has to move, which disturbs all its charts. Choices only shrink on
// the way down, so the cost so far is a lower bound, and a branch is left once that's too high.
import ./desk { Recoloring }
import ./house { swatches }
import ./puzzle { Choices, Piece, Puzzle, includes, only }

// `is_exhaustive` is false if the search ran out of steps, and so may have missed a better answer.
pub data Outcome { best: Recoloring?, is_exhaustive: Bool }

// Fewer charts win, and fewer subjects settle a tie.
pub data Cost { charts: Int, subjects: Int }
pub Cost is Ordered

// A piece's choices for each dead end are a fraction, which is scaled up by this so that dividing
// whole numbers doesn't round it away. Any large number would find as cheap a recoloring, but
// another might round differently, and so find a different one of several that cost the same.
const fraction_scale = 100_000

type Branch { choices: List<Choices>, cost: Cost }

// A search that's under way. It looks only for answers that cost less than `to_beat`.
pub type Search {
  puzzle: Puzzle,
  to_beat: Cost?,
  best: Branch? = none,
  waiting: List<Branch> = [],
  dead_ends: List<Int>,
}

// It calls `pause` before each step, so that the page can draw and take input.
pub fn cheapest(
  take puzzle: Puzzle,
  max_steps: Int,
  to_beat: Cost? = none,
  pause: fn() = never_pause,
) -> Outcome {
  var search = Search(puzzle, to_beat)
  for _ in 0..max_steps {
    pause()
    if not search.step() { break }
  }

  search.outcome()
}

pub fn never_pause() {}

pub fn Search.new(take puzzle: Puzzle, to_beat: Cost?) -> Search {
  everyone = List.filled_by(puzzle.pieces.size, at => at)
  choices = puzzle.pieces.map(piece => piece.choices)
  var search = Search { dead_ends: List.filled(puzzle.pieces.size, 0), puzzle, to_beat }
  if search.settle(choices, everyone) is some(start) { search.waiting.push(start) }
  search
}

// Returns false if there was nothing left to try.
pub fn Search.step(edit self) -> Bool {
  while @waiting.pop() is some(branch) {
    if not @can_win(branch.cost) { continue }
    at = next_to_decide(@puzzle, branch.choices, @dead_ends, @to_beat is not none) else {
      @to_beat = branch.cost
      @best = branch
      return true
    }

    options = ways_to_narrow(@puzzle.pieces[at], branch.choices[at])
    branches = @split(branch, at, options)
    @dead_ends[at] += options.size - branches.size
    @waiting.append(branches)
    return true
  }

  false
}

pub fn Search.outcome(self) -> Outcome {
  Outcome {
    best: @best.map(branch => recoloring(@puzzle, branch.choices)),
    is_exhaustive: @waiting.is_empty(),
  }
}

fn Search.can_win(self, cost: Cost) -> Bool { @to_beat.map(it => cost < it) else true }

// The piece with the fewest choices for each dead end that it has led to. Otherwise a knot that
// can't be undone would be found again under every choice that has nothing to do with it. It's none
// once the choices are a solution.
fn next_to_decide(puzzle: Puzzle, choices: [Choices], dead_ends: [Int], has_answer: Bool) -> Int? {
  everyone = List.filled_by(choices.size, at => at)
  var undecided = everyone.filter(at => is_undecided(puzzle, choices, at))
  if puzzle.quota is some(quota) { undecided.append(quota.undecided(puzzle.pieces, choices)) }
  undecided.min_by(at => {
    // Deciding who moves raises the cost soonest, so that goes first once there's a cost to beat.
    can_wait = has_answer and not includes(choices[at], puzzle.pieces[at].swatch)
    (can_wait, Int(choices[at].count_ones()) * fraction_scale / (1 + dead_ends[at]))
  })
}

// Whether a piece has to move and has a choice, or is one of two that can't both keep their colors.
fn is_undecided(puzzle: Puzzle, choices: [Choices], at: Int) -> Bool {
  swatch = puzzle.pieces[at].swatch
  if not includes(choices[at], swatch) { return choices[at].count_ones() > 1 }
  puzzle.pieces[at].links.any(link => {
    includes(choices[link.other] & ~link.allowed[swatch], puzzle.pieces[link.other].swatch)
  })
}

// Between them, they leave out none of the piece's choices.
fn ways_to_narrow(piece: Piece, choices: Choices) -> List<Choices> {
  present = only(piece.swatch)
  if includes(choices, piece.swatch) { return [choices & ~present, present] }
  swatches.filter(swatch => includes(choices, swatch)).map(only)
}

// The cheapest branch comes last, so that it's tried first.
fn Search.split(self, branch: Branch, at: Int, options: [Choices]) -> List<Branch> {
  branches = options.filter_map(option => {
    var choices = branch.choices
    choices[at] = option
    @settle(choices, [at])
  })

  branches.sorted_by(it => it.cost).reversed()
}

// Takes away the choices that the `narrowed` pieces rule out, and those that this rules out in
// turn. It's none if a piece is left with no color, or the cost is too high.
fn Search.settle(self, take choices: List<Choices>, take narrowed: List<Int>) -> Branch? {
  while narrowed.pop() is some(at) {
    if choices[at] == 0 { return none }
    possible = swatches.filter(swatch => includes(choices[at], swatch))
    for link in @puzzle.pieces[at].links {
      var allowed: Choices = 0
      for swatch in possible { allowed |= link.allowed[swatch] }
      if (choices[link.other] & ~allowed) == 0 { continue }
      choices[link.other] &= allowed
      narrowed.push(link.other)
    }

    if narrowed.is_empty() and @puzzle.quota is some(quota) {
      for piece, kept in quota.narrow(@affordable(choices)) {
        if kept != choices[piece] { narrowed.push(piece) }
        choices[piece] = kept
      }
    }
  }

  cost = cost_of(@puzzle, choices)
  if @can_win(cost) { Branch { cost, choices } } else { none }
}

// Holds each piece to its color if moving it would cost too much, which shows sooner that a quota
// is out of reach.
fn Search.affordable(self, choices: [Choices]) -> List<Choices> {
  movers = moving(@puzzle, choices)
  is_disturbed = disturbed_by(@puzzle, movers)
  so_far = is_disturbed.count(it => it)
  List.filled_by(choices.size, at => {
    piece = @puzzle.pieces[at]
    charts = so_far + piece.charts.count(chart => not is_disturbed[chart])
    must_stay = includes(choices[at], piece.swatch)
      and not @can_win(Cost { charts, subjects: movers.size + 1 })
    if must_stay { only(piece.swatch) } else { choices[at] }
  })
}

fn moving(puzzle: Puzzle, choices: [Choices]) -> List<Int> {
  var positions = List<Int>()
  for at, piece in puzzle.pieces {
    if not includes(choices[at], piece.swatch) { positions.push(at) }
  }

  positions
}

// For each chart, whether any of these pieces is in it.
fn disturbed_by(puzzle: Puzzle, movers: [Int]) -> List<Bool> {
  var is_disturbed = List.filled(puzzle.chart_count, false)
  for at in movers {
    for chart in puzzle.pieces[at].charts { is_disturbed[chart] = true }
  }

  is_disturbed
}

fn cost_of(puzzle: Puzzle, choices: [Choices]) -> Cost {
  movers = moving(puzzle, choices)
  Cost { charts: disturbed_by(puzzle, movers).count(it => it), subjects: movers.size }
}

fn recoloring(puzzle: Puzzle, choices: [Choices]) -> Recoloring {
  Map.of(moving(puzzle, choices), at => (puzzle.pieces[at].id, choices[at].trailing_zeros()))
}
