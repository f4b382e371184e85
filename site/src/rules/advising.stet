// Which suggestions the list has, and in what order. Color comes first, so patterns are offered
// only for the clashes that have no recoloring.
import ./chart { Pair }
import ./desk { Desk }
import ./remedy { Remedy }
import ./repatterning
import ./suggestions { Suggestion }

// What the list says of one clash. It's stuck if no remedy of either kind was found.
pub type Prospect = searching | stuck | fixable(Remedy)

// Clashes that need patterns are listed after the others, and those that are stuck go last.
pub fn Prospect.rank(self) -> Int {
  match self {
    :searching | :fixable(:colors(_)) => 0
    :fixable(:patterns(_)) => 1
    :stuck => 2
  }
}

// Gives `report` the prospect of each flagged pair as soon as that's known, and then returns the
// remedies for several at once, which head the list. This can take seconds, so it calls `pause`
// between searches and during the last.
pub fn advise(
  desk: Desk,
  flagged: [Pair],
  report: fn(Pair, Prospect),
  pause: fn(),
) -> List<Remedy> {
  survey = suggestions.survey_each(desk, flagged, (pair, recoloring) => {
    report(pair, prospect(desk, pair, recoloring))
    pause()
  })

  var overall = List<Remedy>()
  if survey.fixes.size > 1
      and suggestions.for_many(desk, survey, pause) is some(fix)
      and fix.cleared.size > 1 {
    overall.push(:colors(fix))
  }

  others = flagged.filter(pair => not survey.fixes.has(pair))
  if others.size > 1 and repatterning.clearing(desk, others) is some(fix) {
    overall.push(:patterns(fix))
  }

  overall
}

fn prospect(desk: Desk, pair: Pair, recoloring: Suggestion?) -> Prospect {
  if recoloring is some(fix) { return :fixable(:colors(fix)) }
  if repatterning.clearing(desk, [pair]) is some(fix) { :fixable(:patterns(fix)) } else { :stuck }
}
