import ../rules/desk { Desk }
import ../rules/remedy { Remedy }
import ../rules/vision { Vision }
import ../state/advice
import ../state/editing
import ../state/session
import ./card { ChartCard }
import ./sidebar { Sidebar }
import ./tray { Tray }

// All the charts, seen through one of the views.
pub view Board() {
  var lens = Vision.color
  live shown = with_trial(session.desk, advice.trial)

  <div class="board">
    <div class="tools">
      <Tray lens={@lens}/>
      <Lenses lens={edit @lens}/>
    </div>
    if @shown.charts.is_empty() {
      <div class="empty">
        <h2>"No charts yet"</h2>
        <p>
          "Add a chart and list its subjects. A name gets one color, and keeps it in every chart."
        </p>
        <button class="primary" on.click={editing.open_new()}>"Add the first chart"</button>
      </div>
    } else {
      <Sidebar/>
    }
    <section class="charts" aria-label="Previews">
      for id in @shown.charts.keys() {
        is_spared = advice.trial is some(trial) and not trial.disturbs(id)
        <ChartCard
          desk={@shown}
          id={id}
          lens={@lens}
          is_faded={is_spared}
          on.edit={editing.open(id)}
        />
      }
    </section>
  </div>
}

fn with_trial(take desk: Desk, trial: Remedy?) -> Desk {
  if trial is some(suggestion) { suggestion.apply(edit desk) }
  desk
}

view Lenses(edit lens: Vision) {
  <div class="lenses" role="group" aria-label="Views">
    for vision in Vision.all {
      is_enabled = session.desk.house.visions.has(vision)
      count = advice.present_clashes.count(clash => clash.visions.has(vision))
      <div class="lens" class.chosen={@lens == vision}>
        <button
          class="plain"
          aria-pressed={@lens == vision}
          data-tip={vision.reader}
          on.click={@lens = vision}
        >
          {vision.label}
        </button>
        <label class.clashing={count > 0}>
          <input
            type="checkbox"
            aria-label="Check {vision.label}"
            checked={is_enabled}
            on.change={session.change(desk => desk.house.set_enabled(vision, checked))}
          />
          if is_enabled { {count.with_noun("clash", "clashes")} } else { "off" }
        </label>
      </div>
    }
  </div>
}
