// The suggestions for the present desk, which are worked out again after each change.
import ../rules/chart { Chart, Pair }
import ../rules/clashes
import ../rules/desk { Desk }
import ../rules/remedy { Remedy }
import ../rules/repatterning { Repatterning }
import ../rules/suggestions { Suggestion }
import ./session

// A long run of searches stops this often, to let the page draw and take input.
const time_slice = 40ms

pub data Advice {
  // A pair has an entry once it has been searched, which is none if no fix was found.
  fixes: Map<Pair, Remedy?> = Map(),
  // One recoloring for several clashes, and one change of patterns for all that have no recoloring.
  overall: List<Remedy> = [],
}

var found = Advice {}
var found_for = Desk()

// The suggestion that the board is showing, before it's applied.
var tried: Remedy? = none

live is_fresh = @found_for == session.desk

pub live present_clashes = clashes.on_desk(session.desk)
pub live current = if @is_fresh { @found } else { Advice {} }
pub live trial = if @is_fresh { @tried } else { none }

task find_suggestions {
  restart on session.desk

  (@found_for, @found, @tried) = (session.desk, Advice {}, none)
  pairs = @present_clashes.map(clash => clash.pair)
  var slice_start = Clock.monotonic()
  for pair in pairs {
    @found.fixes[pair] = remedy.for_pair(@found_for, pair)
    if Clock.monotonic() - slice_start > time_slice {
      await sleep(1ms)
      slice_start = Clock.monotonic()
    }
  }

  fixable = pairs.filter(pair => @found.fixes[pair] is some(:colors(_)))
  if fixable.size > 1
      and suggestions.for_many(@found_for, fixable) is some(fix)
      and fix.cleared.size > 1 {
    @found.overall.push(:colors(fix))
  }

  others = pairs.filter(pair => not fixable.has(pair))
  if others.size > 1 and repatterning.clearing(@found_for, others) is some(fix) {
    @found.overall.push(:patterns(fix))
  }
}

pub fn try_out(take suggestion: Remedy?) { @tried = suggestion }

pub fn accept(suggestion: Remedy) {
  // Only `apply` checks a suggestion against the desk as it is now.
  claim never uses Desk.recolor except [Suggestion.apply]
  claim never uses Chart.set_pattern except [Repatterning.apply]

  session.change(desk => suggestion.apply(edit desk))
}
