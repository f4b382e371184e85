import icons { Icon }
import ../rules/chart { Pair }
import ../rules/clashes
import ../rules/remedy { Remedy }
import ../rules/wording
import ../state/advice
import ../state/session
import ./proposal { PatternProposal, Proposal }

// Every clash on the desk, with the cheapest way to clear it.
pub view Sidebar() {
  live count = advice.present_clashes.size
  live listed = advice.present_clashes.sorted_by(it => advice.current.prospect(it.pair).rank())

  <aside aria-label="Suggestions" tabindex="-1">
    <header role="status">
      if session.desk.house.visions.is_empty() {
        <h2>"Nothing is being checked"</h2>
        <p>"Tick a view to look for clashes in it."</p>
      } else if @count == 0 {
        <h2 class="clear"><Icon name={icons.circle_check}/>"Ready to print"</h2>
        <p>
          "No neighbors look alike in the views that are ticked."
          if session.desk.charts.any(
            (_, it) => not clashes.relying_on_pattern(session.desk, it).is_empty()
          ) {
            " Some rely on patterns, which the key lists."
          }
        </p>
      } else {
        <h2>"{@count.with_noun("clash", "clashes")} to clear"</h2>
        <p>
          "A suggestion moves no locked color, and adds or worsens no clash. Point at one to preview it."
        </p>
      }
    </header>
    <div class="fixes">
      for at, fix in advice.current.overall key at {
        cleared = fix.cleared(session.desk).size
        goal = if cleared == @count { "all {@count}" } else { "{cleared} of the {@count}" }
        means = if fix is :patterns(_) { " with patterns" } else { "" }
        <Fix title="Clear {goal} at once{means}" suggestion={fix} is_main={true}/>
      }
      for clash in @listed { <PairAdvice pair={clash.pair}/> }
    </div>
  </aside>
}

view PairAdvice(pair: Pair) {
  title = wording.pair_names(session.desk, pair)

  match advice.current.prospect(pair) {
    :fixable(fix) => <Fix title={title} suggestion={fix}/>
    :stuck => <section class="fix stuck"><h3>{title}</h3><p>{why_stuck(pair)}</p></section>
    :searching => <section class="fix" aria-busy="true">
      <h3>{title}</h3><p>"Searching…"</p>
    </section>
  }
}

fn why_stuck(pair: Pair) -> Text {
  is_locked = [pair.first, pair.second].all(id => session.desk.subjects[id].is_locked)
  colors = if is_locked { "Both colors are locked" } else { "No safe recoloring was found" }
  "Neither colors nor patterns can clear this. {colors}, and patterns would flag another pair."
}

view Fix(title: Str, suggestion: Remedy, is_main: Bool = false) {
  <section
    class="fix"
    class.overall={is_main}
    on.pointerenter={advice.try_out(suggestion)}
    on.pointerleave={advice.try_out(none)}
  >
    <h3>{title}</h3>
    match suggestion {
      :colors(fix) => <Proposal desk={session.desk} suggestion={fix}>
        <Apply title={title} suggestion={suggestion} is_main={is_main}/>
      </Proposal>
      :patterns(fix) => <PatternProposal desk={session.desk} suggestion={fix}>
        <Apply title={title} suggestion={suggestion} is_main={is_main}/>
      </PatternProposal>
    }
  </section>
}

view Apply(title: Str, suggestion: Remedy, is_main: Bool) {
  // The next suggestion slides under the pointer, so a double click mustn't apply that too.
  <button
    class="small"
    class.primary={is_main}
    aria-label="Apply: {title}"
    on.focus={advice.try_out(suggestion)}
    on.blur={advice.try_out(none)}
    on.click={if event.click_count < 2 { advice.accept(suggestion) }}
  >
    "Apply"
  </button>
}
