// The suggestions for the present desk, which are worked out again after each change.
import ../rules/chart { Chart, Pair }
import ../rules/clashes
import ../rules/desk { Desk }
import ../rules/puzzle { Goal }
import ../rules/remedy { Remedy }
import ../rules/repatterning { Repatterning }
import ../rules/suggestions { Finding, Suggestion }
import ./session

// A long run of searches stops this often, to let the page draw and take input.
const time_slice = 40ms

pub data Advice {
  // A pair has an entry once it has been searched, which is none if no fix was found.
  fixes: Map<Pair, Remedy?> = Map(),
  // One recoloring for several clashes, and one change of patterns for all that have no recoloring.
  overall: List<Remedy> = [],
}

var found = Advice {}
var found_for = Desk()

// The suggestion that the board is showing, before it's applied.
var tried: Remedy? = none

live is_fresh = @found_for == session.desk

pub live present_clashes = clashes.on_desk(session.desk)
pub live current = if @is_fresh { @found } else { Advice {} }
pub live trial = if @is_fresh { @tried } else { none }

task find_suggestions {
  restart on session.desk

  (@found_for, @found, @tried) = (session.desk, Advice {}, none)
  pairs = @present_clashes.map(clash => clash.pair)
  var findings = Map<Pair, Finding>(), slice_start = Clock.monotonic()
  for pair in pairs {
    findings[pair] = suggestions.find(@found_for, Goal { clear: [pair] })
    @found.fixes[pair] = remedy.for_pair(@found_for, pair, findings[pair])
    await pause_if_due(edit slice_start)
  }

  fixable = pairs.filter(pair => @found.fixes[pair] is some(:colors(_)))
  if fixable.size > 1
      and await suggestions.for_many(@found_for, findings, () => pause_if_due(edit slice_start))
        is some(fix)
      and fix.cleared.size > 1 {
    @found.overall.push(:colors(fix))
  }

  others = pairs.filter(pair => not fixable.has(pair))
  if others.size > 1 and repatterning.clearing(@found_for, others) is some(fix) {
    @found.overall.push(:patterns(fix))
  }
}

fn pause_if_due(edit slice_start: MonotonicTime) {
  if Clock.monotonic() - slice_start > time_slice {
    await sleep(1ms)
    slice_start = Clock.monotonic()
  }
}

pub fn try_out(take suggestion: Remedy?) { @tried = suggestion }

pub fn accept(suggestion: Remedy) {
  // Only `apply` checks a suggestion against the desk as it is now.
  claim never uses Desk.recolor except [Suggestion.apply]
  claim never uses Chart.set_pattern except [Repatterning.apply]

  session.change(desk => suggestion.apply(edit desk))
}
