import ./clashes
import ./helpers { small_desk, with_patterns }
import ./sample { sample_desk }

// The sample's file, with a subject or a house color renamed.
fn renaming(name: Str, to: Str) -> Text { write(sample_desk()).replace("\"{name}\"", "\"{to}\"") }

test "a desk is read back as it was written" (seed: u64) {
  for desk in [Desk(), sample_desk(), small_desk(seed), with_patterns(small_desk(seed), seed)] {
    expect read(write(desk)) == desk
  }
}

const before_patterns: [u8] = embed "golden/before_patterns.json"

test "a file from before there were patterns opens all plain, with the same clashes" {
  desk = read(before_patterns.utf8_lossy())
  expect desk.charts.all((_, chart) => chart.subjects.all(id => chart.pattern_of(id) == :plain))
  expect desk == sample_desk() and clashes.on_desk(desk).size == 5
}

test "a subject's name in a file can't be blank, or over 40 characters" {
  for name in ["", " ", "\u{a0}", "é".repeat(41), "a".repeat(300)] {
    expect read(renaming("Wind", name)) fails Problem.bad_subject_name
  }

  expect read(renaming("Wind", "é".repeat(40))).find("é".repeat(40)) is not none
}

test "each house color in a file needs a name of its own" {
  for color in ["Navy", "Sand"] {
    for name in ["", "\u{a0}", "Sky", " SKY "] {
      expect read(renaming(color, name)) fails Problem.bad_color_name
    }

    expect read(renaming(color, "Wind")).house.inks.any(ink => ink.name == "Wind")
  }
}

test "a file opens as it is, though two of its names differ only by an apostrophe or a dash" {
  for marks in [helpers.apostrophes, helpers.dashes] {
    for mark in marks[1..] {
      (one, other) = ("a{marks[0]}b", "a{mark}b")
      for (first, second) in [("Wind", "Coal"), ("Navy", "Sky")] {
        text = renaming(first, one).replace("\"{second}\"", "\"{other}\"")
        expect write(read(text)) == text
      }
    }
  }
}

test "a chart in a file can't list a subject twice, or one that has no color" {
  text = write(helpers.desk_of("a=Red b=Gold", ["a b"]))
  for listed in ["[0,0]", "[0,2]"] {
    expect read(text.replace("[0,1]", listed)) fails Problem.not_a_desk
  }
}
