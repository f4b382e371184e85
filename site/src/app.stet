import widgets/tabs
import widgets/toasts
import widgets/tooltips
import ./state/advice
import ./state/brush
import ./state/editing
import ./state/session
import ./state/undo_keys
import ./views/board { Board }
import ./views/chart_editor { ChartEditor }
import ./views/house_screen { HouseScreen }
import ./views/key_screen { KeyScreen }
import ./views/marks { Tiles }
import ./views/subject_dialog { SubjectDialog }
import ./views/toolbar { Toolbar }

table Screen | label: Str {
  charts     | "Charts"
  desk_key   | "Desk key"
  house      | "House colors"
}

view Page() {
  // Colors are judged as they'd look on paper, so the page stays light.
  <div class="page light" on.keydown={undo_keys.press(event)} on.keydown.escape={brush.hold(none)}>
    <header class="masthead">
      <hgroup>
        <h1>"One Color per Subject"</h1>
        <p class="wide-only">
          "Eight house colors, and neighbors that every reader can tell apart."
        </p>
      </hgroup>
      <Toolbar/>
    </header>
    if session.is_unreadable {
      <p class="alert warning">
        "The desk that this browser had saved couldn’t be read, so this is the sample."
      </p>
    }
    <main><Screens/></main>
    if editing.chart_id is some(id) and session.desk.charts.get(id) is some(chart) {
      <ChartEditor key={id} id={id} chart={chart} on.close={editing.close()}/>
    }
    if brush.inspected is some(id) { <SubjectDialog key={id} id={id}/> }
    <Tiles/>
    <toasts.ToastList/>
    <tooltips.Tooltips/>
  </div>
}

view Screens() {
  var screen = Screen.charts

  fn show(next: Screen) {
    brush.hold(none)
    advice.try_out(none)
    @screen = next
  }

  <tabs.Tabs
    id="screens"
    aria-label="Screens"
    items={Screen.all}
    selected={@screen}
    on.select={show(value)}
  >
    view label(tab) { {tab.label} }
  </tabs.Tabs>
  <tabs.Panel id="screens" class="screen">
    match @screen {
      :charts => <Board/>
      :desk_key => <KeyScreen/>
      :house => <HouseScreen/>
    }
  </tabs.Panel>
}
