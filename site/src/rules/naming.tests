// Takes lists such as "a,b", for a chart whose members are Chad and Peru.
fn after(labels: Str, is_entry: Bool) -> Text? {
  names = labels.split(',').list().map(label => Text(label))
  (try requested(names, ["Chad", "Peru"], is_entry)).join(",")
}

test after {
  "Chad,Peru,Mali", true      => "Chad,Peru,Mali"
  "Chad,Peru, CHAD ", true    => none
  "peru,Peru", true           => none
  "peru,Mali,Chad,Peru", true => "Mali,Chad,Peru"
  "chad,Mali,Peru", true      => "chad,Mali,Peru"
  "Chad,Peru,", true          => none
  "Chad,Peru,Per", true       => "Chad,Peru,Per"
  "Peru", false               => "Peru"
  "", false                   => ""
}

test "two subjects that an older desk has under names that look the same are each still meant" {
  names: List<Text> = ["New Left", "New\u{a0}Left"]
  var older = Desk()
  for swatch, name in names { _ = older.add_subject(name, swatch) }
  expect as_meant(older, names, names) == names and as_meant(older, names, []) == names
}
