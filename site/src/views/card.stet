import icons { Icon }
import ../rules/chart { ChartId, SubjectId }
import ../rules/clashes { Clash }
import ../rules/desk { Desk }
import ../rules/vision { Vision }
import ../rules/wording
import ../state/brush
import ./patches { Chip, Seam }
import ./preview { Preview }

// One chart on the board, with its preview, its legend and its clashes.
pub view ChartCard(desk: Desk, id: ChartId, lens: Vision, is_faded: Bool) {
  live chart = desk.charts[id]
  live flagged = clashes.in_chart(desk, @chart)

  <article class="chart" class.faded={is_faded} id="chart-{Int(id)}">
    <header>
      <h3>{wording.title(desk, id)}</h3>
    </header>
    <div class="figure">
      <Preview desk={desk} chart={@chart} lens={lens} flagged={@flagged}/>
      <div class="legend">
        for subject in @chart.subjects { <LegendEntry desk={desk} id={subject} lens={lens}/> }
      </div>
    </div>
    <ul class="flags">
      for at, clash in @flagged { <Flag desk={desk} number={at + 1} clash={clash}/> }
      if @flagged.is_empty() {
        <li class="all-clear"><Icon name={icons.check}/>"No clashes"</li>
      }
    </ul>
  </article>
}

view LegendEntry(desk: Desk, id: SubjectId, lens: Vision) {
  subject = desk.subjects[id]

  <button
    class="plain entry"
    aria-label="{subject.name}, {desk.house.inks[subject.swatch].name}{if subject.is_locked { ", locked" } else { "" }}"
    on.click={brush.inspect(id)}
  >
    <Chip color={lens.see(desk.color_of(id))}/>
    <span class="name">{subject.name}</span>
    if subject.is_locked { <Icon name={icons.lock}/> }
  </button>
}

view Flag(desk: Desk, number: Int, clash: Clash) {
  (first, second) = (desk.color_of(clash.pair.first), desk.color_of(clash.pair.second))

  <li>
    <span class="flag-number">"{number}"</span>
    <p>
      <b>{wording.pair_names(desk, clash.pair)}</b>
      " look alike {wording.where_alike(clash.visions)}"
    </p>
    <span class="seams">
      for vision in clash.visions {
        <Seam left={vision.see(first)} right={vision.see(second)}/>
      }
    </span>
  </li>
}
