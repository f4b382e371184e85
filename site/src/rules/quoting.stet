// In the Subjects field, a name may be in double quotes, as a spreadsheet's cell is. Those keep its
// commas and aren't part of it, and a quote of its own is then written twice.
import unicode
import ./spelling { look }

// Text that isn't wholly in quotes, such as `"A" and "B"`, is left as it is.
pub fn unquoted(text: Str) -> Text {
  trimmed =
    unicode.trim_where(text, it => unicode.is_default_ignorable(it) or unicode.trim("{it}") == "")
  inside = trimmed.strip_prefix(`"`)?.strip_suffix(`"`) else return text
  if inside.replace(`""`, "").has('"') { text } else { inside.replace(`""`, `"`) }
}

// A name as it has to be written for the field to read it back whole.
pub fn quoted(name: Str) -> Text {
  if has_separator(name) or is_in_quotes(name) { in_quotes(name) } else { name }
}

// The field ends a name at one of these, unless it comes after an odd number of quotes.
fn has_separator(text: Str) -> Bool { text.chars.any(it => it is ',' | ';' | '\t') }

fn is_in_quotes(text: Str) -> Bool { unquoted(text) != text }

fn in_quotes(name: Str) -> Text { "\"{name.replace(`"`, `""`)}\"" }

// What line breaks and tabs part some pasted text into, leaving out any cell that's blank.
pub fn cells(text: Str) -> List<Text> {
  var found = List<Text>()
  for line in text.replace("\r", "\n").split('\n') {
    parts = line.split('\t').list()
    var start = 0
    while start < parts.size {
      end = start + first_cell_size(parts[start..])
      found.push(parts[start..end].join("\t"))
      start = end
    }
  }

  found.filter(cell => not look(unquoted(cell)).is_empty())
}

// A cell is one part of a line, unless it's wholly in quotes and has tabs of its own.
fn first_cell_size(parts: [Str]) -> Int {
  if not has_odd_quote(parts[0]) { return 1 }
  size = 2 + (parts[1..].find_where(has_odd_quote) else return 1)
  joined = parts[..size].join("\t")
  if is_in_quotes(joined) { size } else { 1 }
}

fn has_odd_quote(text: Str) -> Bool { text.bytes.count(it => it == '"') % 2 == 1 }

// What has to be typed in the field to enter each cell as one name.
pub fn as_typed_list(cells: [Text]) -> Text { cells.map(cell => "{as_list_item(cell)},").join("") }

// A cell that's in quotes is written for the field already. In any other, even a lone quote needs
// quotes around it, or the field would pass over the comma that follows. `quoted` can leave that,
// since no comma follows a name that's being corrected.
fn as_list_item(cell: Str) -> Text {
  if is_in_quotes(cell) { return cell }
  if cell.has('"') { in_quotes(cell) } else { quoted(cell) }
}
