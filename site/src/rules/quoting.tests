test unquoted {
  `"Korea, South"`          => "Korea, South"
  "\u{feff} \"Mali\"\u{a0}" => "Mali"
  `"The ""Big"" Four"`      => `The "Big" Four`
  `""`                      => ""
  `"`                       => `"`
  `"Mali`                   => `"Mali`
  `5" disks`                => `5" disks`
  `"A" and "B"`             => `"A" and "B"`
}

type Piece = quote | comma | space | letter

test "any name is read back as it was written" (pieces: List<Piece>, rest: Text) {
  start = pieces.map(piece => ["\"", ",", " ", "a"][Int(piece)]).join("")
  for name in [start, start + rest] { expect unquoted(quoted(name)) == name }
}

test cells {
  "a, b\r\nc; d\te\rf"     => ["a, b", "c; d", "e", "f"]
  "\n \t\u{200b}\t\"\"\n"  => []
  "\"a\tb\t\"\"c\"\"\"\td" => ["\"a\tb\t\"\"c\"\"\"", "d"]
  "12\" vinyl\t7\" single" => [`12" vinyl`, `7" single`]
  "\"a\tb"                 => [`"a`, "b"]
  "\"a\nb\""               => [`"a`, `b"`]
}
