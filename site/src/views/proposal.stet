import icons { Icon }
import ../rules/desk { Desk }
import ../rules/repatterning { Repatterning }
import ../rules/suggestions { Suggestion }
import ../rules/wording
import ./marks { Sample }
import ./patches { Chip }

// What a suggestion would change and what that costs. The children are its button.
pub view Proposal(desk: Desk, suggestion: Suggestion, children: view()) {
  <ul class="moves">
    for id, swatch in suggestion.recoloring {
      ink = desk.house.inks[swatch]
      <li>
        <Chip color={desk.color_of(id)}/>
        <Icon name={icons.arrow_right}/>
        <Chip color={ink.color}/>
        <span><b>{desk.subjects[id].name}</b>" to {ink.name}"</span>
      </li>
    }
  </ul>
  <div class="terms">
    <details>
      <summary class="cost">
        "Disturbs {suggestion.disturbed.size.with_noun("chart", "charts")}, "
        if suggestion.is_fewest { "the fewest possible" } else { "the fewest found" }
      </summary>
      <ul class="disturbed">
        for id in suggestion.disturbed { <li>{wording.title(desk, id)}</li> }
      </ul>
    </details>
    children()
  </div>
}

// The same for a change of patterns.
pub view PatternProposal(desk: Desk, suggestion: Repatterning, children: view()) {
  <ul class="moves">
    for change in suggestion.changes key (change.chart, change.subject) {
      layout = desk.charts[change.chart].layout
      <li>
        <Sample layout={layout} color={desk.color_of(change.subject)} pattern={change.pattern}/>
        <span>
          <b>{desk.subjects[change.subject].name}</b>
          " {change.pattern.word(layout)} in {wording.title(desk, change.chart)}"
        </span>
      </li>
    }
  </ul>
  <div class="terms">
    <p class="cost">
      "Changes {suggestion.changes.size.with_noun("pattern", "patterns")}, the fewest possible"
    </p>
    children()
  </div>
}
