import ./clashes
import ./helpers { desk_of }
import ./search
import ./wording

fn kind(remedy: Remedy) -> Str {
  if remedy is :colors(_) { "colors" } else { "patterns" }
}

// What's advised for each clash in turn, and then for several at once.
fn advice_for(desk: Desk) -> List<Text> {
  var told = List<Text>()
  overall = advise(desk, clashes.flagged_pairs(desk), (pair, found) => {
    means = if found is :fixable(remedy) { kind(remedy) } else { "nothing" }
    told.push("{wording.pair_names(desk, pair)} by {means}")
  }, search.never_pause)

  told + overall.map(remedy => "{remedy.cleared(desk).size} by {kind(remedy)}")
}

test "a clash is offered patterns only if it has no recoloring" {
  expect advice_for(desk_of("a=Red b=Gold", ["a b"])) == []
  expect advice_for(desk_of("a=Red! b=Olive! c=Red d=Olive", ["a b", "c d"]))
    == ["a and b by patterns", "c and d by colors"]
}

test "two clashes that have the same kind of remedy also get one for both" {
  subjects = "a=Red! b=Olive! c=Gold! d=Sky! e=Red f=Olive g=Gold h=Sky"
  expect advice_for(desk_of(subjects, ["a b", "c d", "e f", "g h"]))[4..]
    == ["2 by colors", "2 by patterns"]
}

test "a recoloring for several clashes isn't listed if it can clear only one" {
  // Red looks like Olive, and so does Teal. Both a and b could move, but only to Navy.
  desk = desk_of("a=Red b=Teal olive=Olive! gold=Gold! sky=Sky! plum=Plum! sand=Sand!", [
    "a olive b gold plum sky",
    "a sand",
    "b sand",
  ])
  expect advice_for(desk) == ["a and olive by colors", "b and olive by colors"]
}

fn pauses_for(desk: Desk) -> Int {
  var pauses = 0
  _ = advise(desk, clashes.flagged_pairs(desk), (_, _) => {}, () => pauses += 1)
  pauses
}

test "advising pauses after each clash, and again during the search for several" {
  expect pauses_for(desk_of("a=Red b=Olive c=Red d=Olive", ["a b", "c d"])) == 2

  // Only four of these six clashes can go, so there's a search for the cheapest four.
  expect pauses_for(helpers.markets_desk(2)) > 6
}
