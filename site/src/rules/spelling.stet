import unicode

// A name as a reader sees it, for comparing with another. Text that's pasted from a web page often
// has no-break spaces and invisible marks, and the page draws a run of spaces as one.
pub fn look(name: Str) -> Text {
  var visible = ""
  for letter in name.chars {
    if not unicode.is_default_ignorable(letter) { visible.push_char(letter) }
  }

  unicode.name_key(unicode.words(visible).join(" "))
}

expect look(" United\u{a0} Sta\u{ad}tes\u{200e}") == look("united states")
expect look("United States") != look("UnitedStates") and look("Perú") != look("Peru")
