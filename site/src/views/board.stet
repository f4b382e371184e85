import ../rules/clashes
import ../rules/vision { Vision }
import ../state/session
import ./card { ChartCard }

// All the charts, seen through one of the views.
pub view Board() {
  var lens = Vision.color

  <div class="board">
    <div class="tools">
      <Lenses lens={edit @lens}/>
    </div>
    <section class="charts" aria-label="Previews">
      for id in session.desk.charts.keys() { <ChartCard desk={session.desk} id={id} lens={@lens}/> }
    </section>
  </div>
}

view Lenses(edit lens: Vision) {
  live found = clashes.on_desk(session.desk)

  <div class="lenses" role="group" aria-label="Views">
    for vision in Vision.all {
      is_enabled = session.desk.house.visions.has(vision)
      count = @found.count(clash => clash.visions.has(vision))
      <div class="lens" class.chosen={@lens == vision}>
        <button
          class="plain"
          aria-pressed={@lens == vision}
          data-tip={vision.reader}
          on.click={@lens = vision}
        >
          {vision.label}
        </button>
        <label class.clashing={count > 0}>
          <input
            type="checkbox"
            aria-label="Check {vision.label}"
            checked={is_enabled}
            on.change={session.change(desk => desk.house.set_enabled(vision, checked))}
          />
          if is_enabled { {count.with_noun("clash", "clashes")} } else { "off" }
        </label>
      </div>
    }
  </div>
}
