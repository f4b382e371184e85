// The expected colors and gaps were worked out by a separate script.
const red = colors.rgb(0xc8, 0x37, 0x2d)
const olive = colors.rgb(0x6f, 0x84, 0x36)

test "full color changes nothing" (r: u8, g: u8, b: u8) {
  expect Vision.color.see(colors.rgb(r, g, b)) == colors.rgb(r, g, b)
}

test "a gray looks the same in every view" (level: u8, vision: Vision) {
  expect vision.see(colors.rgb(level, level, level)) == colors.rgb(level, level, level)
}

expect hex(colors.rgb(0, 10, 255)) == "#000aff"

test "red is seen differently in each view" {
  seen = Vision.all.map(vision => hex(vision.see(red)))
  expect seen == ["#c8372d", "#6d6d6d", "#867827", "#62592a", "#dc0036"]
}

test "red and olive are far apart in color, but close in gray and to the green-blind" {
  expect Vision.all.map(vision => vision.gap(red, olive)) == [49, 5, 3, 14, 39]
}
