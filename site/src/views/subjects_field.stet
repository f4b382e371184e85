import browser
import unicode
import widgets/combobox { MultiSelect, Option }
import widgets/toasts
import ../rules/chart { Chart, ChartId }
import ../rules/desk { Desk }
import ../rules/naming
import ../rules/quoting { quoted, unquoted }
import ../rules/roster
import ../rules/spelling { look }
import ../state/session

// The value of the row that stands for the field's own text. A name can't be blank, so this is
// never taken for a subject that's already been chosen.
const as_typed = "\n"

// The field in which a chart's subjects are typed or pasted. It offers those of the other charts.
pub view SubjectsField(id: ChartId, chart: Chart) {
  var typed = ""

  // MultiSelect keeps its text, its list and its correction to itself, so to drop them, it's given
  // a new key and starts over.
  var drop_count = 0

  live members = chart.subjects.map(subject => session.desk.subjects[subject].name)

  // An entry is known by the text, which was there when the field was last `drawn`, and now isn't.
  fn enter(chosen: [Option], drawn: Str) {
    is_entry = @typed.is_empty() and not drawn.is_empty()
    labels = naming.as_meant(session.desk, chosen.map(it => it.label), @members)

    // Leaving the field enters its text, so a note has to outlast the dialog, as a toast does.
    var notes = List<Text>()
    session.change(desk => notes = roster.follow_field(edit desk, id, labels, is_entry).notes())
    for note in notes { toasts.show(note, kind: :warning, duration: 12s) }
  }

  // MultiSelect's own handlers run before any that it's passed. So where this field has to act
  // differently, it captures the event on its way there.
  fn intercept(around: HTMLElement) {
    around.on_keydown(key => press(key, around), capture: true)
    around.on_focusout(stay_if_window_left, capture: true)
    around.on_paste(keep_cells_whole, capture: true)
  }

  fn press(key: KeyboardEvent, around: HTMLElement) {
    input = key.target?.as<HTMLInputElement>() else return
    if key.is_composing { return }

    // A name has no chip while it's being corrected.
    is_correcting = around.query_selector_all(".chip").size < @members.size
    if key.key == "Escape" and (is_correcting or input.value != "") {
      key.prevent_default()
      key.stop_propagation()
      @typed = ""
      @drop_count += 1
      Window.focus("subjects")
    } else if key.key == "Backspace" and is_correcting and input.value == "" {
      key.stop_propagation()  // MultiSelect would remove the subject.
    }
  }

  text = unicode.trim(@typed)

  <div class="stack subjects-field" on.mount={intercept(element)}>
    <label for="subjects">"Subjects"</label>
    <MultiSelect
      key={@drop_count}
      id="subjects"
      placeholder={
        if chart.subjects.is_empty() { "Type or paste names, with commas between" } else { "Add…" }
      }
      allows_custom={true}
      chosen={@members.map(name => option(name))}
      options={rows(session.desk, chart, naming.name_in(session.desk, text))}
      on.search={@typed = value}
      on.change={enter(value, text)}
    >
      view row(row) {
        name = unquoted(row.label)
        if row.value == as_typed { <TypedRow chart={chart} name={name}/> } else { {name} }
      }
      view chip(chip) { {unquoted(chip.label)} }
    </MultiSelect>
  </div>
}

// The field also loses the focus when another tab or window is visited, but then the cursor stays
// in it, and its text has to wait.
fn stay_if_window_left(leaving: FocusEvent) {
  if document.active_element?.id == "subjects" { leaving.stop_propagation() }
}

// MultiSelect would cut a spreadsheet's cells at their commas, so they're typed in with quotes.
fn keep_cells_whole(paste: ClipboardEvent) {
  input = paste.target?.as<HTMLInputElement>() else return
  pasted = paste.clipboard_data?.get_data("text/plain") else return
  if quoting.cells(pasted).size < 2 { return }
  (some(start), some(end)) = (input.selection_start, input.selection_end) else return
  paste.prevent_default()
  paste.stop_propagation()

  before = String.slice(input.value, 0, start)
  after = String.slice(input.value, end, input.value.utf16_size())
  typed_list = quoting.as_typed_list(quoting.cells(before + pasted + after))
  was_list_open = input.get_attribute("aria-expanded") == "true"
  input.select()
  _ = document.exec_command(:insert_text, typed_list)

  // Typing opens the list of subjects, though a paste shouldn't. Leaving the field closes it.
  if not was_list_open {
    input.blur()
    input.focus()
  }
}

// MultiSelect always highlights its first row, and Enter takes that one. So the first row is the
// typed name itself, and the subjects that only contain it come after.
fn rows(desk: Desk, chart: Chart, meant: Str) -> List<Option> {
  offered = desk.subjects.keys()
    .filter(id => not chart.subjects.has(id))
    .map(id => desk.subjects[id].name)
    .filter(name => look(name).contains(look(meant)))
  if offered.is_empty() { return [] }

  others = offered.filter(name => name != meant).sorted()
  [Option { value: as_typed, label: quoted(meant) }] + others.map(name => option(name))
}

// A click on a chip puts its label in the field, where a bare comma would split it.
fn option(name: Str) -> Option { Option { value: quoted(name), label: quoted(name) } }

view TypedRow(chart: Chart, name: Str) {
  <span class.blank={name.is_empty()}>{name}</span>
  match session.desk.find(name) {
    none => <small>" (new subject)"</small>
    some(id) => if chart.subjects.has(id) { <small>" (already here)"</small> }
  }
}
