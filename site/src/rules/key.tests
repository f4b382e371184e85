import ./helpers { desk_of }

test "the spreadsheet has a row for each subject" {
  desk = desk_of("Chad=Red! benin=Gold", ["Chad benin", "Chad"])
  expect csv.rows(as_csv(desk), ',').map(row => row.join("|")) == [
    "Subject|Color|Hex|Locked|Charts",
    "benin|Gold|#f0b429|no|Chad benin",
    "Chad|Red|#c8372d|yes|Chad benin; Chad",
  ]
}

test "a name can't run as a formula" {
  expect csv.rows(as_csv(desk_of("@SUM(1)=Red", [])), ',')[1][0] == "'@SUM(1)"
}
