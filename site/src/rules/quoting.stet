// In the Subjects field, a name may be in double quotes, as a spreadsheet's cell is. Those keep its
// commas and aren't part of it, and a quote of its own is then written twice.
import unicode
import ./spelling { look }

// Text that isn't wholly in quotes, such as `"A" and "B"`, is left as it is.
pub fn unquoted(text: Str) -> Text {
  trimmed =
    unicode.trim_where(text, it => unicode.is_default_ignorable(it) or unicode.trim("{it}") == "")
  inside = trimmed.strip_prefix(`"`)?.strip_suffix(`"`) else return text
  if inside.replace(`""`, "").has('"') { text } else { inside.replace(`""`, `"`) }
}

// A name as it has to be written for the field to read it back whole.
pub fn quoted(name: Str) -> Text {
  is_safe = unquoted(name) == name and not name.chars.any(it => it is ',' | ';' | '\t')
  if is_safe { name } else { in_quotes(name) }
}

fn in_quotes(name: Str) -> Text { "\"{name.replace(`"`, `""`)}\"" }

// What line breaks and tabs part some pasted text into, leaving out any cell that's blank.
pub fn cells(text: Str) -> List<Text> {
  var found = List<Text>()
  for line in text.replace("\r", "\n").split('\n') {
    parts = line.split('\t').list()
    var start = 0
    while start < parts.size {
      end = start + first_cell_size(parts[start..])
      found.push(parts[start..end].join("\t"))
      start = end
    }
  }

  found.filter(cell => not look(unquoted(cell)).is_empty())
}

// A cell is one part of a line, unless it's wholly in quotes and has tabs of its own.
fn first_cell_size(parts: [Str]) -> Int {
  if not has_odd_quote(parts[0]) { return 1 }
  size = 2 + (parts[1..].find_where(has_odd_quote) else return 1)
  joined = parts[..size].join("\t")
  if unquoted(joined) == joined { 1 } else { size }
}

fn has_odd_quote(text: Str) -> Bool { text.bytes.count(it => it == '"') % 2 == 1 }

// What has to be typed in the field to enter each cell as one name. Even a lone quote in a name
// needs quotes around it, or the field would pass over the comma that follows.
pub fn as_typed_list(cells: [Text]) -> Text {
  cells
    .map(cell => {
      is_safe = unquoted(cell) != cell or not cell.chars.any(it => it is ',' | ';' | '"')
      if is_safe { "{cell}," } else { "{in_quotes(cell)}," }
    })
    .join("")
}
