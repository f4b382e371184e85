import icons { Icon }
import extra/sortable { Sortable }
import widgets/dialog
import widgets/toasts
import ../rules/chart { Chart, ChartId, Layout, Pair, Pattern }
import ../rules/clashes
import ../rules/wording
import ../state/session
import ../state/undo_keys
import ./marks { LegendMark, Sample }
import ./patches { Seam }
import ./preview { Preview }
import ./subjects/subjects_field { SubjectsField }

// Changes are made as they're entered, and each is a step to undo.
pub view ChartEditor(id: ChartId, chart: Chart, on.close) {
  var title = chart.title

  task follow_undo {
    restart on chart.title

    @title = chart.title
  }

  fn save_title() { arrange(id, it => it.title = @title.trim()) }

  fn finish() {
    if @title.is_blank() and chart.subjects.is_empty() {
      session.change(desk => desk.remove_chart(id))
    } else {
      save_title()
    }

    on.close()
  }

  fn delete() {
    session.change(desk => desk.remove_chart(id))
    toasts.show("The chart was deleted. Undo brings it back.")
    on.close()
  }

  <dialog.Dialog
    class="editor"
    aria-label="Edit chart"
    on.close={finish()}
    on.keydown={undo_keys.press(event)}
  >
    <div class="row top-bar">
      <h2>"Edit chart"</h2>
      <button class="primary end" on.click={finish()}>"Done"</button>
    </div>
    <div class="stack">
      <label>
        "Headline"
        <input
          class="headline"
          autofocus
          placeholder="Untitled chart"
          value={edit @title}
          on.change={save_title()}
        />
      </label>
      <SubjectsField id={id} chart={chart}/>
      <LayoutPicker id={id} chart={chart}/>
      if not chart.subjects.is_empty() {
        <Arrangement id={id} chart={chart}/>
        <Patterns id={id} chart={chart}/>
      }
      if chart.subjects.size > 1 { <TouchingPairs id={id} chart={chart}/> }
      <div class="row">
        <button class="ghost danger" on.click={delete()}>
          <Icon name={icons.trash_2}/>"Delete chart"
        </button>
      </div>
    </div>
  </dialog.Dialog>
}

fn arrange(id: ChartId, make_change: fn(edit Chart)) {
  session.change(desk => desk.arrange_chart(id, make_change))
}

view LayoutPicker(id: ChartId, chart: Chart) {
  <div class="segmented layouts" role="group" aria-label="Layout">
    for layout in Layout.all {
      <button
        aria-pressed={chart.layout == layout}
        on.click={arrange(id, it => it.set_layout(layout))}
      >
        {layout.label}
      </button>
    }
  </div>
}

view Arrangement(id: ChartId, chart: Chart) {
  live flagged = clashes.in_chart(session.desk, chart)
  live rows = chart.subjects.map(subject => (subject, session.desk.subjects[subject]))

  <div class="arrangement">
    <Preview desk={session.desk} chart={chart} lens={:color} flagged={@flagged}/>
    <Sortable
      class="order"
      items={@rows}
      id={row => row.0}
      name={row => row.1.name}
      label="Order"
      on.move={arrange(id, it => value.apply(edit it.subjects, subject => subject))}
    >
      view row(row) {
        <LegendMark chart={chart} id={row.0} color={session.desk.house.inks[row.1.swatch].color}/>
        " {row.1.name}"
      }
    </Sortable>
  </div>
}

view Patterns(id: ChartId, chart: Chart) {
  <fieldset>
    <legend>"Patterns in this chart"</legend>
    <small>"Neighbors whose colors look alike aren’t flagged if their patterns differ."</small>
    <div class="patterns">
      for subject in chart.subjects {
        name = session.desk.subjects[subject].name
        present = chart.pattern_of(subject)
        <div class="pattern-row">
          <Sample layout={chart.layout} color={session.desk.color_of(subject)} pattern={present}/>
          <span class="whose">
            {name}
            if clashes.has_needless_pattern(session.desk, chart, subject) {
              <small>" not needed"</small>
            }
          </span>
          <div class="segmented" role="group" aria-label="Pattern for {name}">
            for pattern in Pattern.all {
              <button
                class="small"
                aria-label="Make {name} {pattern.word(chart.layout)}"
                aria-pressed={pattern == present}
                on.click={arrange(id, it => it.set_pattern(subject, pattern))}
              >
                {pattern.word(chart.layout)}
              </button>
            }
          </div>
        </div>
      }
    </div>
  </fieldset>
}

view TouchingPairs(id: ChartId, chart: Chart) {
  live touching = chart.touching_pairs()
  live clashing = clashes.in_chart(session.desk, chart).map(clash => clash.pair)

  <fieldset>
    <legend>"Which ones touch?"</legend>
    <small>
      {chart.layout.rule}
      if chart.layout != :map { " Change a tick, and the chart is drawn as a map." }
    </small>
    <div class="pairs">
      for pair in chart.pairs().sorted_by(it => wording.pair_names(session.desk, it)) key pair {
        inks = wording.by_name(session.desk, pair).map(subject => session.desk.color_of(subject))
        <label class.clashing={@clashing.has(pair)}>
          <input
            type="checkbox"
            checked={@touching.has(pair)}
            on.change={arrange(id, it => it.set_touching(pair, checked))}
          />
          <Seam left={inks[0]} right={inks[1]}/>
          <span>{wording.pair_names(session.desk, pair)}</span>
          if @clashing.has(pair) { <Icon name={icons.triangle_alert}/> }
        </label>
      }
    </div>
  </fieldset>
}
