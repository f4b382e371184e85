import unicode

// A name as a reader sees it, for comparing with another. Its apostrophes count as one kind, and so
// do its hyphens and dashes.
pub fn look(name: Str) -> Text { with_plain_punctuation(as_printed(name)) }

// A name's visible characters, ignoring case. Text that's pasted from a web page often has no-break
// spaces and invisible marks, and the page draws a run of spaces as one.
pub fn as_printed(name: Str) -> Text {
  var visible = ""
  for letter in name.chars {
    if not unicode.is_default_ignorable(letter) { visible.push_char(letter) }
  }

  unicode.name_key(unicode.words(visible).join(" "))
}

fn with_plain_punctuation(text: Str) -> Text {
  var plain = ""
  for letter in text.chars {
    plain.push_char(match letter {
      // The last two are letters that are drawn as curly apostrophes.
      '‘' | '’' | '‛' | '\u{2bb}' | '\u{2bc}' => '\''
      '\u{2212}' => '-'  // The minus sign.
      _ if unicode.category(letter) == :dash_punctuation => '-'
      else => letter
    })
  }

  plain
}

expect look(" United\u{a0} Sta\u{ad}tes\u{200e}") == look("united states")
expect look("United States") != look("UnitedStates") and look("Perú") != look("Peru")
expect look("d’Or–Est") == look("d'or-est") and look("a-b") != look("a b")
