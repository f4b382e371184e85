// The desk that's being worked on. It's saved in the browser, and every change can be undone.
import storage
import extra/undo
import ../rules/desk { Desk }
import ../rules/sample

var history = undo.History<Desk>.new(max_steps: 200)

// Undoing past another tab's change would erase that tab's work.
live store = storage.slot("desk", sample.sample_desk(), on.outside_change: @history.clear())

pub live desk = @store.value
pub live is_unreadable = @store.is_unreadable
pub live can_undo = @history.can_undo()
pub live can_redo = @history.can_redo()

// Makes a change as one step. If it fails partway, none of it is kept.
pub fn change<E>(make_change: fn(edit Desk) fails E) fails E {
  @store.read_again()
  var changed = copy @desk
  make_change(edit changed)
  if changed == @desk { return }
  @history.record(@desk)
  @store.set(changed)
}

pub fn step_back() {
  @store.read_again()
  var earlier = copy @desk
  if @history.undo(edit earlier) { @store.set(earlier) }
}

pub fn step_forward() {
  @store.read_again()
  var later = copy @desk
  if @history.redo(edit later) { @store.set(later) }
}
