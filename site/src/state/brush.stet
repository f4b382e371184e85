// Coloring subjects by hand.
import ../rules/chart { SubjectId }
import ../rules/house { Swatch }
import ../rules/painting
import ./session

// The subject whose dialog is open, and a color that was just refused for it.
pub var inspected: SubjectId? = none
pub var refused: Swatch? = none

pub fn inspect(id: SubjectId?) { (@inspected, @refused) = (id, none) }

// A refusal opens the subject's dialog, which says why, and offers a way round.
pub fn paint(id: SubjectId, swatch: Swatch) {
  @refused = none
  session.change(desk => desk.recolor(painting.just(id, swatch))) catch _ {
    (@inspected, @refused) = (id, swatch)
  }
}

// Another tab can remove the subject, and its id may later be given to a new one.
task close_when_subject_goes {
  run while @inspected is some(id) and not session.desk.subjects.has(id)

  inspect(none)
}
