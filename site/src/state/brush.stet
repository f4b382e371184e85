// Coloring subjects by hand.
import ../rules/chart { SubjectId }
import ../rules/house { Swatch }
import ../rules/painting
import ./session

// The subject whose dialog is open, and a color that was just refused for it.
pub var inspected: SubjectId? = none
pub var refused: Swatch? = none

// The color that has been picked up from the tray.
pub var held: Swatch? = none

var pointed_at: SubjectId? = none

// The subject under the pointer. Undo can remove one without the pointer leaving it.
pub live aimed = if @pointed_at is some(id) and session.desk.subjects.has(id) {
  some(id)
} else {
  none
}

pub fn hold(swatch: Swatch?) { (@held, @pointed_at) = (swatch, none) }

pub fn aim(id: SubjectId?) { @pointed_at = id }

// A click on a subject puts the held color on it, or else opens its dialog.
pub fn choose(id: SubjectId) {
  if @held.take() is some(swatch) { paint(id, swatch) } else { inspect(id) }
}

pub fn inspect(id: SubjectId?) { (@inspected, @refused) = (id, none) }

// A refusal opens the subject's dialog, which says why, and offers a way round.
pub fn paint(id: SubjectId, swatch: Swatch) {
  @refused = none
  session.change(desk => desk.recolor(painting.just(id, swatch))) catch _ {
    (@inspected, @refused) = (id, swatch)
  }
}

// Another tab can remove the subject, and its id may later be given to a new one.
task close_when_subject_goes {
  run while @inspected is some(id) and not session.desk.subjects.has(id)

  inspect(none)
}
