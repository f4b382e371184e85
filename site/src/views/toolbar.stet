// The controls that act on the whole desk.
import icons { Icon }
import uploads
import widgets/menus
import widgets/toasts
import ../rules/desk { Desk }
import ../rules/desk_file
import ../rules/sample
import ../state/editing
import ../state/session

pub view Toolbar() {
  <div class="row toolbar">
    <button
      class="ghost icon"
      aria-label="Undo"
      data-tip="Undo"
      disabled={not session.can_undo}
      on.click={session.step_back()}
    >
      <Icon name={icons.undo_2}/>
    </button>
    <button
      class="ghost icon"
      aria-label="Redo"
      data-tip="Redo"
      disabled={not session.can_redo}
      on.click={session.step_forward()}
    >
      <Icon name={icons.redo_2}/>
    </button>
    <menus.Menu class="ghost">
      view label() { "New" }
      <menus.MenuItem on.click={start_empty()}>"Empty desk"</menus.MenuItem>
      <menus.MenuItem on.click={switch_to(sample.sample_desk())}>"Sample desk"</menus.MenuItem>
    </menus.Menu>
    <uploads.FileButton
      class="ghost"
      accept=".json"
      multiple={false}
      data-tip="Open a desk file"
      on.files={for file in value { open(file) }}
    >
      "Open"
    </uploads.FileButton>
    <button class="ghost" data-tip="Save this desk as a file" on.click={save()}>"Save"</button>
    <button class="add-chart" aria-label="Add a chart" on.click={editing.open_new()}>
      <Icon name={icons.plus}/>
      <span class="wide-only">"Add a chart"</span>
      <span class="narrow-only">"Chart"</span>
    </button>
  </div>
}

fn switch_to(next: Desk) {
  if next == session.desk { return }
  session.change(current => current = next)
  toasts.show("Undo brings back the desk that you had.")
}

// The house style belongs to the newspaper, so it outlasts any one set of charts.
fn start_empty() {
  var empty = Desk()
  empty.house = session.desk.house
  switch_to(empty)
}

// A desk that the browser keeps may have a name that Open refuses. It can be mended only from here.
fn save() {
  text = desk_file.write(session.desk)
  Files.download(Files.from_bytes("desk.json", "application/json", text))
  _ = desk_file.read(text) catch problem {
    warning = "{problem.message} It won’t open until you rename that and save again."
    toasts.show(warning, kind: :warning, duration: 0s)
  }
}

action open(file: File) {
  restart if running

  text = await Files.read_text(file) else ""
  switch_to(desk_file.read(text)) catch problem { toasts.show(problem.message, kind: :error) }
}
