import widgets/toasts
import ../../rules/chart { Chart, ChartId }
import ../../rules/desk { Desk }
import ../../rules/naming
import ../../rules/roster
import ../../rules/spelling { look }
import ../../state/session
import ./chips_field { Change, ChipsField, Offer }

// The field in which a chart's subjects are typed or pasted. It offers those of the other charts.
pub view SubjectsField(id: ChartId, chart: Chart) {
  live members = chart.subjects.map(subject => session.desk.subjects[subject].name)

  fn follow(change: Change) {
    names = naming.as_meant(session.desk, change.labels, @members)

    // Leaving the field enters its text, so a note has to outlast the dialog, as a toast does.
    var notes = List<Text>()
    session.change(
      desk => notes = roster.follow_field(edit desk, id, names, change.is_entry).notes()
    )
    for note in notes { toasts.show(note, kind: :warning, duration: 12s) }
  }

  <ChipsField
    id="subjects"
    label="Subjects"
    placeholder={
      if chart.subjects.is_empty() { "Type or paste names, with commas between" } else { "Add…" }
    }
    names={@members}
    offer_for={text => offer(session.desk, chart, text)}
    on.change={follow(value)}
  />
}

// Enter takes the name that was typed, and never a subject that only contains it.
fn offer(desk: Desk, chart: Chart, typed: Str) -> Offer? {
  meant = naming.name_in(desk, typed)
  containing = desk.subjects.keys()
    .filter(id => not chart.subjects.has(id))
    .map(id => desk.subjects[id].name)
    .filter(name => look(name).contains(look(meant)))
  if containing.is_empty() { return none }

  remark: Text? = match desk.find(meant) {
    none => "new subject"
    some(id) => if chart.subjects.has(id) { "already here" } else { none }
  }

  Offer { name: meant, remark, others: containing.filter(name => name != meant).sorted() }
}
