// Gives a subject another name, in every chart. If the name is taken, merging.stet can take over.
import ./chart { SubjectId }
import ./desk { Desk }
import ./naming { Problem }
import ./spelling { look }

pub fn rename(edit desk: Desk, id: SubjectId, name: Str) {
  if naming.namesake(desk, id, name) is not none { fail Problem.name_taken }
  tidied = naming.tidy(name)
  if look(tidied).is_empty() { fail Problem.blank_name }
  desk.set_name(id, tidied) catch _ { fail Problem.name_taken }
}
