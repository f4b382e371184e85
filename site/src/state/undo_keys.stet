// The keys for Undo and Redo. A keydown never leaves a dialog, so each dialog listens for them too.
import widgets/shortcuts { Command }
import ./session

type Step = back | forward

const commands = [
  Command { id: Step.back, label: "Undo", keys: "mod+z" },
  Command { id: Step.forward, label: "Redo", keys: "mod+shift+z" },
]

var listener = shortcuts.Listener()

pub fn press(key: KeyEvent) {
  match @listener.press(key, commands) {
    some(:back) => session.step_back()
    some(:forward) => session.step_forward()
    none => {}
  }
}
