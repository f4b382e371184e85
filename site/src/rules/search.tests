import ./chart { Pair }
import ./desk { Desk }
import ./helpers { desk_of, id_of, recoloring_of }
import ./puzzle { Goal }

fn to_clear_a_and_b(desk: Desk) -> Goal {
  Goal { clear: [Pair(id_of(desk, "a"), id_of(desk, "b"))] }
}

fn movers(desk: Desk, goal: Goal) -> Text? {
  best = try cheapest(Puzzle(desk, goal), 1000).best
  best.map((id, _) => desk.subjects[id].name).sorted().join(" ")
}

test "the subject that's in fewer charts is the one to move" {
  desk = desk_of("a=Red b=Olive", ["a b", "a"])
  expect movers(desk, to_clear_a_and_b(desk)) == "b"
}

test "a lock makes the other subject move, and two locks leave no answer" {
  one_lock = desk_of("a=Red b=Olive!", ["a b", "a"])
  expect movers(one_lock, to_clear_a_and_b(one_lock)) == "a"
  two_locks = desk_of("a=Red! b=Olive!", ["a b"])
  expect movers(two_locks, to_clear_a_and_b(two_locks)) is none
}

test "in a chart that uses all eight colors, a wanted color comes by a swap" {
  desk = desk_of("a=Navy b=Gold c=Red d=Sky e=Plum f=Teal g=Sand h=Olive", ["a b c d e f g h"])
  expect movers(desk, Goal { wanted: recoloring_of(desk, "b=Sky") }) == "b d"
}

test "a subject that's in no chart is free to move" {
  for (charted, mover) in [("b", "a"), ("a", "b")] {
    desk = desk_of("a=Red b=Red", [charted])
    expect movers(desk, Goal { apart: [Pair(id_of(desk, "a"), id_of(desk, "b"))] }) == mover
  }
}

test "a search that runs out of steps says so" {
  desk = desk_of("a=Red b=Olive", ["a b"])
  puzzle = Puzzle(desk, to_clear_a_and_b(desk))
  expect cheapest(puzzle, 1) == Outcome { best: none, is_exhaustive: false }
  expect cheapest(puzzle, 100).is_exhaustive
}
