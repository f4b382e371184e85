import icons { Icon }
import ../rules/chart { Chart, ChartId, SubjectId }
import ../rules/clashes { Clash }
import ../rules/desk { Desk }
import ../rules/painting
import ../rules/vision { Vision }
import ../rules/wording
import ../state/brush
import ./marks { LegendMark }
import ./patches { Seam }
import ./preview { Preview }

// One chart on the board, with its preview, its legend and its clashes.
pub view ChartCard(desk: Desk, id: ChartId, lens: Vision, is_faded: Bool, on.edit) {
  live chart = desk.charts[id]
  live flagged = clashes.in_chart(desk, @chart)

  <article class="chart" class.faded={is_faded} id="chart-{Int(id)}">
    <header>
      <h3>{wording.title(desk, id)}</h3>
      <button
        class="ghost icon small"
        aria-label="Edit {wording.title(desk, id)}"
        data-tip="Edit subjects and what touches"
        on.click={on.edit()}
      >
        <Icon name={icons.pencil}/>
      </button>
    </header>
    <div class="figure" class.patterned={not @chart.patterns.is_empty()}>
      <Preview desk={desk} chart={@chart} lens={lens} flagged={@flagged}/>
      <div class="legend">
        for subject in @chart.subjects {
          <LegendEntry desk={desk} chart={@chart} id={subject} lens={lens}/>
        }
      </div>
    </div>
    <ul class="flags">
      for at, clash in @flagged { <Flag desk={desk} number={at + 1} clash={clash}/> }
      if @chart.subjects.is_empty() {
        <li class="muted">"No subjects yet"</li>
      } else if @flagged.is_empty() {
        <li class="all-clear"><Icon name={icons.check}/>"No clashes"</li>
      }
      <PatternNotes desk={desk} chart={@chart}/>
    </ul>
  </article>
}

view PatternNotes(desk: Desk, chart: Chart) {
  for pair in clashes.relying_on_pattern(desk, chart) key pair {
    <li class="muted note">"{wording.pair_names(desk, pair)} rely on a pattern"</li>
  }
  for id in chart.subjects.filter(it => clashes.has_needless_pattern(desk, chart, it)) {
    <li class="muted note">"{wording.patterned(desk, chart, id)}: not needed"</li>
  }
}

// While a color is held, this shows what would come of dropping it here.
view LegendEntry(desk: Desk, chart: Chart, id: SubjectId, lens: Vision) {
  live verdict = brush.held.map(swatch => painting.verdict(desk, id, swatch))

  subject = desk.subjects[id]
  pattern = chart.pattern_of(id)
  marking = if pattern == :plain { "" } else { ", {pattern.word(chart.layout)}" }
  lock = if subject.is_locked { ", locked" } else { "" }

  <button
    class="plain entry"
    class.aimed={brush.aimed == id}
    class.clear={@verdict is some(:allowed([]))}
    class.clashing={@verdict is some(:allowed([_, ..]))}
    class.refusing={@verdict is some(:locked | :taken(_, _))}
    aria-label="{subject.name}, {desk.house.inks[subject.swatch].name}{marking}{lock}"
    data-subject={Int(id)}
    on.pointerenter={brush.aim(id)}
    on.pointerleave={brush.aim(none)}
    on.focus={if brush.held is not none { brush.aim(id) }}
    on.blur={brush.aim(none)}
    on.click={brush.choose(id)}
  >
    <LegendMark chart={chart} id={id} color={lens.see(desk.color_of(id))}/>
    <span class="name">{subject.name}</span>
    match @verdict {
      _ if subject.is_locked => <Icon name={icons.lock}/>
      some(:allowed([])) => <Icon name={icons.check}/>
      some(:allowed(_)) => <Icon name={icons.triangle_alert}/>
      some(_) => <Icon name={icons.ban}/>
      none => {}
    }
  </button>
}

view Flag(desk: Desk, number: Int, clash: Clash) {
  inks = wording.by_name(desk, clash.pair).map(id => desk.color_of(id))

  <li>
    <span class="flag-number">"{number}"</span>
    <p>
      <b>{wording.pair_names(desk, clash.pair)}</b>
      " look alike {wording.where_alike(clash.visions)}"
    </p>
    <span class="seams">
      for vision in clash.visions {
        <Seam left={vision.see(inks[0])} right={vision.see(inks[1])}/>
      }
    </span>
  </li>
}
