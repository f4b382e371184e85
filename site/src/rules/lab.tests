fn at(lightness: F64, a: F64, b: F64) -> Lab { Lab { lightness, a, b } }

test "differences match Sharma, Wu and Dalal's published test data, in either order" {
  for (first, second, expected) in [
    (at(50.0, 2.6772, -79.7751), at(50.0, 0.0, -82.7485), 2.0425),
    (at(50.0, 0.0, 0.0), at(50.0, -1.0, 2.0), 2.3669),
    (at(50.0, 2.49, -0.001), at(50.0, -2.49, 0.0009), 7.1792),
    (at(50.0, 2.49, -0.001), at(50.0, -2.49, 0.0011), 7.2195),
    (at(50.0, 2.5, 0.0), at(73.0, 25.0, -18.0), 27.1492),
    (at(50.0, 2.5, 0.0), at(56.0, -27.0, -3.0), 31.9030),
    (at(60.2574, -34.0099, 36.2677), at(60.4626, -34.1751, 39.4387), 1.2644),
    (at(22.7233, 20.0904, -46.6940), at(23.0331, 14.9730, -42.5619), 2.0373),
  ] {
    expect difference(first, second).is_near(expected, 0.0001)
    expect difference(second, first).is_near(expected, 0.0001)
  }
}

test "pure red has its textbook coordinates" {
  red = Lab(colors.rgb(255, 0, 0))
  expect red.lightness.is_near(53.24, 0.03)
  expect red.a.is_near(80.09, 0.03) and red.b.is_near(67.20, 0.03)
}

test "a color is no different from itself" (red: u8, green: u8, blue: u8) {
  color = Lab(colors.rgb(red, green, blue))
  expect difference(color, color) == 0.0
}
