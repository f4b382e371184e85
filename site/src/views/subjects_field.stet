import unicode
import widgets/combobox { MultiSelect, Option }
import widgets/toasts
import ../rules/chart { Chart, ChartId, SubjectId }
import ../rules/desk { Desk }
import ../rules/roster
import ../state/session

// The field in which a chart's subjects are typed or pasted. It offers those of the other charts.
pub view SubjectsField(id: ChartId, chart: Chart) {
  var typed = ""

  live offered = session.desk.subjects.keys().filter(subject => {
    name = unicode.lower(session.desk.subjects[subject].name)
    not chart.subjects.has(subject) and name.contains(unicode.lower(@typed.trim()))
  })

  // Leaving the field enters its text, so a note has to outlast the dialog, as a toast does.
  fn enter(chosen: [Option]) {
    var notes = List<Text>()
    session.change(desk => notes = roster.set_members(edit desk, id, chosen.map(it => it.label)))
    for note in notes { toasts.show(note, kind: :warning, duration: 12s) }
  }

  <div class="stack subjects-field">
    <label for="subjects">"Subjects"</label>
    <MultiSelect
      id="subjects"
      placeholder={
        if chart.subjects.is_empty() { "Type or paste names, with commas between" } else { "Add…" }
      }
      allows_custom={true}
      chosen={chart.subjects.map(subject => option(session.desk, subject))}
      options={@offered.map(subject => option(session.desk, subject)).sorted_by(it => it.label)}
      on.search={@typed = value}
      on.change={enter(value)}
    />
  </div>
}

fn option(desk: Desk, id: SubjectId) -> Option {
  Option { value: desk.subjects[id].name, label: desk.subjects[id].name }
}
