// A suggestion of either kind, as the board previews it and the editor applies it.
import ./chart { ChartId, Pair }
import ./desk { Desk }
import ./repatterning { Repatterning }
import ./suggestions { Suggestion }

pub type Remedy = colors(Suggestion) | patterns(Repatterning)

pub fn Remedy.disturbs(self, id: ChartId) -> Bool {
  match self {
    :colors(fix) => fix.disturbed.has(id)
    :patterns(fix) => fix.changes.any(change => change.chart == id)
  }
}

pub fn Remedy.cleared(self, desk: Desk) -> List<Pair> {
  match self {
    :colors(fix) => fix.cleared
    :patterns(fix) => fix.cleared(desk)
  }
}

pub fn Remedy.apply(self, edit desk: Desk) {
  _ = match self {
    :colors(fix) => fix.apply(edit desk)
    :patterns(fix) => fix.apply(edit desk)
  }
}
