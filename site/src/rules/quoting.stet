// In the Subjects field, a name may be in double quotes, as a spreadsheet's cell is. Those keep its
// commas and aren't part of it, and a quote of its own is then written twice.
import unicode

// Text that isn't wholly in quotes, such as `"A" and "B"`, is left as it is.
pub fn unquoted(text: Str) -> Text {
  trimmed =
    unicode.trim_where(text, it => unicode.is_default_ignorable(it) or unicode.trim("{it}") == "")
  inside = trimmed.strip_prefix(`"`)?.strip_suffix(`"`) else return text
  if inside.replace(`""`, "").has('"') { text } else { inside.replace(`""`, `"`) }
}

// A name as it has to be written for the field to read it back whole.
pub fn quoted(name: Str) -> Text {
  is_safe = unquoted(name) == name and not name.chars.any(it => it is ',' | ';' | '\t')
  if is_safe { name } else { "\"{name.replace(`"`, `""`)}\"" }
}
