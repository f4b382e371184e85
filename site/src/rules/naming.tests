import ./helpers

// Takes lists such as "a,b", for a chart whose members are Chad and Peru.
fn requested_of_chad_and_peru(labels: Str, is_entry: Bool) -> Text? {
  members: List<Text> = ["Chad", "Peru"]
  desk = helpers.desk_of("Chad=Red Peru=Gold", ["Chad Peru"])
  names = as_meant(desk, labels.split(',').list().map(label => Text(label)), members)
  (try requested(names, members, is_entry)).join(",")
}

test requested_of_chad_and_peru {
  "Chad,Peru,Mali", true      => "Chad,Peru,Mali"
  "Chad,Peru, CHAD ", true    => none
  "peru,Peru", true           => none
  "peru,Mali,Chad,Peru", true => "Mali,Chad,Peru"
  "chad,Mali,Peru", true      => "Chad,Mali,Peru"
  "Chad,Peru,", true          => none
  "Chad,Peru,Per", true       => "Chad,Peru,Per"
  "Peru", false               => "Peru"
  "", false                   => ""
}

test "two subjects that an older desk has under names that look the same are each still meant" {
  (one, other) = each(("New Left", "New\u{a0}Left"), ("d'Or", "d’Or"), ("5-9", "5–9"))
  names: List<Text> = [one, other]
  var older = Desk()
  for swatch, name in names { _ = older.add_subject(name, swatch) }
  expect as_meant(older, names, names) == names and as_meant(older, names, []) == names
}

test "a name means the subject or the earlier name that it looks like, and is spelled as that" {
  for seed in 0..100 {
    [first, second] = [seed, seed + 100].map(it => helpers.disguised("Hawai'i Off-Shore", it))
      else panic("there are two")
    var known = Desk()
    expect as_meant(known, [first, second], []) == [first, first]
    _ = known.add_subject(first, 0)
    expect as_meant(known, [second, "Hawaii Offshore"], []) == [first, "Hawaii Offshore"]
  }
}

test "a new name means the subject that it would in Subjects, unless that's the one being renamed" {
  var desk = Desk()
  names: List<Text> = ["UK", "Hawai'i Off-Shore", "Korea, South", `"Left"`, "Perú", "a".repeat(40)]
  for name in names { _ = desk.add_subject(name, 0) }
  uk = helpers.id_of(desk, "UK")
  for seed in 0..20 {
    for name in names[1..] {
      text = helpers.disguised(unicode.upper(name), seed)
      for typed in [text, quoted(text)] {
        expect namesake(desk, uk, typed) == helpers.id_of(desk, name)
        expect as_meant(desk, [typed], []) == [name]
      }
    }
  }

  for typed in ["uk", `"UK"`, "Peru", "Korea", "Left", "", `""`] {
    expect namesake(desk, uk, typed) is none
  }
}

test "on an older desk, each of two subjects that look the same is the other's namesake" {
  var older = Desk()
  (straight, curly) = (older.add_subject("d'Or", 0), older.add_subject("d’Or", 1))
  third = older.add_subject("Jura", 2)
  for typed in ["d'Or", "d’Or", "d‘Or"] {
    expect namesake(older, straight, typed) == curly and namesake(older, curly, typed) == straight
  }

  expect namesake(older, third, "d'or") == straight and namesake(older, third, "d’or") == curly
}

test "a subject whose name is invisible stays in its chart, but is nobody's namesake" {
  var opened = Desk()
  names: List<Text> = ["\u{200b}", "Mali"]
  for swatch, name in names { _ = opened.add_subject(name, swatch) }
  expect as_meant(opened, names + ["Chad"], names) == names + ["Chad"]
  for typed in ["", "\u{200b}", `""`] {
    expect namesake(opened, helpers.id_of(opened, "Mali"), typed) is none
  }
}
