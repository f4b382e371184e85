test unquoted {
  `"Korea, South"`          => "Korea, South"
  "\u{feff} \"Mali\"\u{a0}" => "Mali"
  `"The ""Big"" Four"`      => `The "Big" Four`
  `""`                      => ""
  `"`                       => `"`
  `"Mali`                   => `"Mali`
  `5" disks`                => `5" disks`
  `"A" and "B"`             => `"A" and "B"`
}

type Piece = quote | comma | space | letter

test "any name is read back as it was written" (pieces: List<Piece>, rest: Text) {
  start = pieces.map(piece => ["\"", ",", " ", "a"][Int(piece)]).join("")
  for name in [start, start + rest] { expect unquoted(quoted(name)) == name }
}
