fn confused_pairs(house: House) -> List<Text> {
  var pairs = List<Text>()
  for first in swatches {
    for second in swatches[first + 1..] {
      views = house.confusing_views(first, second).map(vision => "{vision.name}").join("+")
      if not views.is_empty() {
        pairs.push("{house.inks[first].name} {house.inks[second].name} {views}")
      }
    }
  }

  pairs
}

test "the usual palette has six confusing pairs" {
  expect confused_pairs(House()) == [
    "Navy Plum gray+protan",
    "Red Olive gray+deutan",
    "Gold Sky gray",
    "Gold Sand gray",
    "Teal Olive gray",
    "Sky Sand gray",
  ]
}

test "a view counts only while it's enabled" {
  var house = House()
  house.set_enabled(:gray, false)
  expect confused_pairs(house) == ["Navy Plum protan", "Red Olive deutan"]
  house.set_enabled(:gray, true)
  expect house == House()
}

test "a pair that's exactly the least gap apart is fine" {
  // Navy and Plum are 8.72 apart to the red-blind.
  expect confused_pairs(House { ..House(), visions: [:protan], least_gap: 8 }).is_empty()
  expect confused_pairs(House { ..House(), visions: [:protan], least_gap: 9 })
    == ["Navy Plum protan"]
}
