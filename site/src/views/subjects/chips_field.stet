// A field of names, shown as chips, which is MultiSelect bent to README.md's rules for Subjects. It
// knows nothing of desks or charts.
//
// All that's assumed of MultiSelect is here. Its guide promises little beyond the first point, so
// check the others if the tests in this folder fail after an upgrade.
//
// 1. It ends a name at a comma, a semicolon, a tab or a line break, unless that's in double quotes.
//    A click on a chip puts the chip's label in the field, so labels are `quoted`.
// 2. It reports an entry and a removal alike, by `on.change`. For an entry, it has just reported
//    that its text is empty. (`is_entry`)
// 3. It draws a `.chip` for each name, apart from one that's being corrected. (`is_correcting`)
// 4. It keeps its text, its list and its correction to itself, so only a new key drops them.
//    (`start_over`)
// 5. It highlights its first row, which Enter then takes, and hides any row whose value is a
//    chip's. Its rows are `[role=option]`, as chips_field.css expects. (`rows`)
// 6. Its own handlers run before any that it's passed, so an event has to be captured on its way
//    there. (`intercept`)
// 7. Typing opens its list, as `aria-expanded` tells, and leaving it closes that. (`type_in`)
import browser
import unicode
import widgets/combobox { MultiSelect, Option }
import ../../rules/quoting { quoted, unquoted }

// What the list shows. The first row has the name that Enter will enter, with any remark on it, and
// the `others` can be chosen in its place. If there's no offer, no list opens.
pub data Offer { name: Text, remark: Text?, others: List<Text> }

// What the field now holds, as it's written there, after a name was entered or removed.
pub data Change { labels: List<Text>, is_entry: Bool }

// The value of the list's first row. No chip has it, so the row shows even if its name has a chip.
const first_row = "\n"

pub view ChipsField(
  id: HtmlName,
  label: Str,
  placeholder: Str,
  names: [Text],
  offer_for: fn(Str) -> Offer?,
  on.change: Change,
) {
  var typed = ""
  var generation = 0

  // `drawn` is the text as it was when the field was last drawn.
  fn is_entry(drawn: Str) -> Bool { @typed.is_empty() and not drawn.is_empty() }

  fn is_correcting(around: HTMLElement) -> Bool {
    around.query_selector_all(".chip").size < names.size
  }

  fn start_over() {
    @typed = ""
    @generation += 1
    Window.focus(id)
  }

  fn intercept(around: HTMLElement) {
    around.on_keydown(key => press(key, around), capture: true)
    around.on_focusout(leaving => stay_if_window_left(leaving, id), capture: true)
    around.on_paste(keep_cells_whole, capture: true)
  }

  fn press(key: KeyboardEvent, around: HTMLElement) {
    input = key.target?.as<HTMLInputElement>() else return
    if key.is_composing { return }
    if key.key == "Escape" and (is_correcting(around) or input.value != "") {
      key.prevent_default()
      key.stop_propagation()  // MultiSelect would only close an open list.
      start_over()
    } else if key.key == "Backspace" and is_correcting(around) and input.value == "" {
      key.stop_propagation()  // MultiSelect would remove the name.
    }
  }

  text = unicode.trim(@typed)
  offer = offer_for(text)

  <div class="stack chips-field" on.mount={intercept(element)}>
    <label for={id}>{label}</label>
    <MultiSelect
      key={@generation}
      id={id}
      placeholder={placeholder}
      allows_custom={true}
      chosen={names.map(name => option(name))}
      options={offer.map(rows) else []}
      on.search={@typed = value}
      on.change={on.change(Change { labels: value.map(it => it.label), is_entry: is_entry(text) })}
    >
      view row(row) {
        name = unquoted(row.label)
        if row.value == first_row {
          <span class.blank={name.is_empty()}>{name}</span>
          if offer?.remark is some(remark) { <small>" ({remark})"</small> }
        } else {
          {name}
        }
      }
      view chip(chip) { {unquoted(chip.label)} }
    </MultiSelect>
  </div>
}

fn option(name: Str) -> Option { Option { value: quoted(name), label: quoted(name) } }

fn rows(offer: Offer) -> List<Option> {
  [Option { value: first_row, label: quoted(offer.name) }] + offer.others.map(name => option(name))
}

// The field also loses the focus when another tab or window is visited, but then the cursor stays
// in it, and its text has to wait. MultiSelect would enter it.
fn stay_if_window_left(leaving: FocusEvent, id: Str) {
  if document.active_element?.id == id { leaving.stop_propagation() }
}

// MultiSelect would cut a spreadsheet's cells at their commas, so they're typed in with quotes.
fn keep_cells_whole(paste: ClipboardEvent) {
  input = paste.target?.as<HTMLInputElement>() else return
  pasted = paste.clipboard_data?.get_data("text/plain") else return
  if quoting.cells(pasted).size < 2 { return }
  (some(start), some(end)) = (input.selection_start, input.selection_end) else return
  paste.prevent_default()
  paste.stop_propagation()

  before = String.slice(input.value, 0, start)
  after = String.slice(input.value, end, input.value.utf16_size())
  type_in(input, quoting.as_typed_list(quoting.cells(before + pasted + after)))
}

// Replaces the field's text as typing does, but leaves its list closed if it was, as a paste would.
fn type_in(input: HTMLInputElement, text: Str) {
  was_list_open = input.get_attribute("aria-expanded") == "true"
  input.select()
  _ = document.exec_command(:insert_text, text)
  if not was_list_open {
    input.blur()
    input.focus()
  }
}
