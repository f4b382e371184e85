// When two names count as the same. There are three rules, and each ignores more than the last.
//
// - `unicode.name_key` ignores case, and the spaces around a name. It's the desk's own rule: Desk's
//   claim, `Desk.find` and the proofs about entries go by it. It can't ignore more, or a saved desk
//   with two subjects that only look the same would be refused.
// - `as_printed` also ignores invisible characters, and the kind or number of spaces. The house
//   colors' names in a file have to differ by it. It too can't ignore more, or older files wouldn't
//   open.
// - `look` also takes all apostrophes for one, and all dashes. It's for all that's typed or pasted:
//   which subject a name means, what the list under Subjects offers, and whether a subject's or a
//   color's new name is taken or blank. So the page never makes two names that look the same.
import unicode

// A name as a reader sees it, for comparing with another. Its apostrophes count as one kind, and so
// do its hyphens and dashes.
pub fn look(name: Str) -> Text { with_plain_punctuation(as_printed(name)) }

// A name's visible characters, ignoring case. Text that's pasted from a web page often has no-break
// spaces and invisible marks, and the page draws a run of spaces as one.
pub fn as_printed(name: Str) -> Text {
  var visible = ""
  for letter in name.chars {
    if not unicode.is_default_ignorable(letter) { visible.push_char(letter) }
  }

  unicode.name_key(unicode.words(visible).join(" "))
}

fn with_plain_punctuation(text: Str) -> Text {
  var plain = ""
  for letter in text.chars {
    plain.push_char(match letter {
      // The last two are letters that are drawn as curly apostrophes.
      '‘' | '’' | '‛' | '\u{2bb}' | '\u{2bc}' => '\''
      '\u{2212}' => '-'  // The minus sign.
      _ if unicode.category(letter) == :dash_punctuation => '-'
      else => letter
    })
  }

  plain
}

expect look(" United\u{a0} Sta\u{ad}tes\u{200e}") == look("united states")
expect look("United States") != look("UnitedStates") and look("Perú") != look("Peru")
expect look("d’Or–Est") == look("d'or-est") and look("a-b") != look("a b")
