// The controls that act on the whole desk.
import icons { Icon }
import uploads
import widgets/dialog
import widgets/menus
import widgets/toasts
import ../rules/desk { Desk }
import ../rules/desk_file
import ../rules/replacing { Replacement }
import ../rules/sample
import ../state/editing
import ../state/session
import ../state/undo_keys

// The replacement that's waiting for the editor's answer.
var asked_about: Replacement? = none

pub view Toolbar() {
  <div class="row toolbar">
    <button
      class="ghost icon"
      aria-label="Undo"
      data-tip="Undo"
      disabled={not session.can_undo}
      on.click={session.step_back()}
    >
      <Icon name={icons.undo_2}/>
    </button>
    <button
      class="ghost icon"
      aria-label="Redo"
      data-tip="Redo"
      disabled={not session.can_redo}
      on.click={session.step_forward()}
    >
      <Icon name={icons.redo_2}/>
    </button>
    <menus.Menu class="ghost">
      view label() { "New" }
      <menus.MenuItem on.click={switch_to(:empty)}>"Empty desk"</menus.MenuItem>
      <menus.MenuItem on.click={switch_to(:given(sample.sample_desk()))}>
        "Sample desk"
      </menus.MenuItem>
    </menus.Menu>
    <uploads.FileButton
      class="ghost"
      accept=".json"
      multiple={false}
      data-tip="Open a desk file"
      on.files={for file in value { open(file) }}
    >
      "Open"
    </uploads.FileButton>
    <button class="ghost" data-tip="Save this desk as a file" on.click={_ = save(session.desk)}>
      "Save"
    </button>
    <button class="add-chart" aria-label="Add a chart" on.click={editing.open_new()}>
      <Icon name={icons.plus}/>
      <span class="wide-only">"Add a chart"</span>
      <span class="narrow-only">"Chart"</span>
    </button>
  </div>
  if @asked_about is some(replacement) {
    <Question desk={session.desk} replacement={replacement}/>
  }
}

// `desk` is the one that was last drawn, so an answer is about what the editor was told.
view Question(desk: Desk, replacement: Replacement) {
  <dialog.AlertDialog
    aria-label="Replace your desk?"
    on.close={@asked_about = none}
    on.keydown={undo_keys.press(event)}
  >
    <h2>"Replace your desk?"</h2>
    <p>{replacing.losses(desk, replacement)}</p>
    <footer>
      <button autofocus on.click={@asked_about = none}>"Cancel"</button>
      <button class="danger" on.click={switch_to(replacement, given_up: desk)}>"Replace"</button>
      <button class="primary" on.click={if save(desk) { switch_to(replacement, given_up: desk) }}>
        "Save, then replace"
      </button>
    </footer>
  </dialog.AlertDialog>
}

fn switch_to(replacement: Replacement, given_up: read Desk? = none) {
  var outcome = replacing.Outcome.unchanged
  session.change(desk => outcome = replacing.replace(edit desk, replacement, given_up))
  @asked_about = if outcome is :needs_consent { replacement } else { none }
  if outcome is :replaced { toasts.show("Undo brings back the desk that you had.") }
}

// A desk that the browser keeps may have a name that Open refuses. It can be mended only from here,
// so this warns, and returns false.
fn save(desk: Desk) -> Bool {
  text = desk_file.write(desk)
  Files.download(Files.from_bytes("desk.json", "application/json", text))
  _ = desk_file.read(text) catch problem {
    warning = "{problem.message} It won’t open until you rename that and save again."
    toasts.show(warning, kind: :warning, duration: 0s)
    return false
  }

  true
}

action open(file: File) {
  restart if running

  text = await Files.read_text(file) else ""
  switch_to(:given(desk_file.read(text))) catch problem {
    toasts.show(problem.message, kind: :error)
  }
}
