// What the editor is told about an entry.
import ./clashes
import ./desk { Desk }
import ./joining { Plan }
import ./naming { Refused }
import ./suggestions { Suggestion }
import ./wording

// `room` describes the recoloring, if one was needed.
pub data Report { turned_away: List<Refused>, room: Text? }

pub fn Report.notes(self) -> List<Text> {
  var notes = @turned_away.map(it => "{it.name} wasn’t added. {it.problem.message}")
  if @room is some(note) { notes.push(note) }
  notes
}

// The desk is as it was before the room was made.
pub fn explain_room(desk: Desk, plan: Plan, room: Suggestion) -> Text {
  owners = plan.taken.filter(name => plan.seated.has(name)).map(name => "{name}’s")
  taken = "{wording.listing(owners)} {if owners.size == 1 { "color was" } else { "colors were" }}"
  moves = room.recoloring.map(
    (id, swatch) => "{desk.subjects[id].name} is now {desk.house.inks[swatch].name}"
  )
  others = room.disturbed.size.with_noun("other chart", "other charts")
  var note = "{taken} taken here, so {wording.listing(moves)}. That disturbed {others}."
  for clash in clashes.among(desk, plan.twins(desk), room.recoloring) {
    pair = wording.pair_names(desk, clash.pair)
    note += " {pair} still look alike {wording.where_alike(clash.visions)}."
    note += " No safe way was found to tell them apart."
  }

  note
}
