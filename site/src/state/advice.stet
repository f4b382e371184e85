// The suggestions for the present desk, which are worked out again after each change.
import ../rules/advising { Prospect }
import ../rules/chart { Chart, Pair }
import ../rules/clashes
import ../rules/desk { Desk }
import ../rules/remedy { Remedy }
import ../rules/repatterning { Repatterning }
import ../rules/suggestions { Suggestion }
import ./session

// A long run of searches stops this often, to let the page draw and take input.
const time_slice = 40ms

// What has been found so far, for each clash alone and for several at once.
pub data Advice { prospects: Map<Pair, Prospect> = Map(), overall: List<Remedy> = [] }

pub fn Advice.prospect(self, pair: Pair) -> Prospect { @prospects.get(pair) else :searching }

var found = Advice {}
var found_for = Desk()

// The suggestion that the board is showing, before it's applied.
var tried: Remedy? = none

live is_fresh = @found_for == session.desk

pub live present_clashes = clashes.on_desk(session.desk)
pub live current = if @is_fresh { @found } else { Advice {} }
pub live trial = if @is_fresh { @tried } else { none }

task find_suggestions {
  restart on session.desk

  (@found_for, @found, @tried) = (session.desk, Advice {}, none)
  var slice_start = Clock.monotonic()
  overall = await advising.advise(
    @found_for,
    @present_clashes.map(clash => clash.pair),
    (pair, prospect) => @found.prospects[pair] = prospect,
    () => pause_if_due(edit slice_start),
  )
  @found.overall = overall
}

fn pause_if_due(edit slice_start: MonotonicTime) {
  if Clock.monotonic() - slice_start > time_slice {
    await sleep(1ms)
    slice_start = Clock.monotonic()
  }
}

pub fn try_out(take suggestion: Remedy?) { @tried = suggestion }

pub fn accept(suggestion: Remedy) {
  // Only `apply` checks a suggestion against the desk as it is now.
  claim never uses Desk.recolor except [Suggestion.apply]
  claim never uses Chart.set_pattern except [Repatterning.apply]

  session.change(desk => suggestion.apply(edit desk))
}
