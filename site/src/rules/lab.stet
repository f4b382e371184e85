// Measures how different two colors look, by the CIE's formula of 2000 (CIEDE2000).
import colors { Color }

// A color in CIELAB. Lightness runs from 0 to 100, `a` from green to red, and `b` from blue to
// yellow.
pub data Lab { lightness: F64, a: F64, b: F64 }

// The amounts of red, green and blue light in a color, each from 0 to 1.
pub fn light_of(color: Color) -> (F64, F64, F64) {
  (linear(color.red()), linear(color.green()), linear(color.blue()))
}

fn linear(channel: u8) -> F64 { colors.srgb_to_linear(F64(channel) / 255.0) }

pub fn Lab.new(color: Color) -> Lab {
  (red, green, blue) = light_of(color)
  x = compress((0.4124 * red + 0.3576 * green + 0.1805 * blue) / 0.9505)
  y = compress(0.2126 * red + 0.7152 * green + 0.0722 * blue)
  z = compress((0.0193 * red + 0.1192 * green + 0.9505 * blue) / 1.089)
  Lab { lightness: 116.0 * y - 16.0, a: 500.0 * (x - y), b: 200.0 * (y - z) }
}

fn compress(light: F64) -> F64 {
  if light > 216.0 / 24389.0 { light.cbrt() } else { (24389.0 / 27.0 * light + 16.0) / 116.0 }
}

// A difference of about 1 can just be seen side by side, and black and white are 100 apart. The
// steps follow Sharma, Wu and Dalal's "The CIEDE2000 color-difference formula" (2005).
pub fn difference(first: Lab, second: Lab) -> F64 {
  stretch = 1.5 - vividness((first.a.hypot(first.b) + second.a.hypot(second.b)) / 2.0) / 2.0
  (first_chroma, first_hue) = polar(first.a * stretch, first.b)
  (second_chroma, second_hue) = polar(second.a * stretch, second.b)

  // Hues are angles, so both their gap and their mean are taken the short way round.
  turn = (second_hue - first_hue + 180.0).floor_mod(360.0) - 180.0
  mean_hue = (first_hue + turn / 2.0).floor_mod(360.0)
  mean_chroma = (first_chroma + second_chroma) / 2.0
  mean_lightness = (first.lightness + second.lightness) / 2.0

  lightness = (second.lightness - first.lightness) / lightness_weight(mean_lightness)
  chroma = (second_chroma - first_chroma) / (1.0 + 0.045 * mean_chroma)
  hue_gap = 2.0 * (first_chroma * second_chroma).sqrt() * (turn / 2.0).to_radians().sin()
  hue = hue_gap / (1.0 + 0.015 * mean_chroma * hue_weight(mean_hue))
  blue_correction = blue_rotation(mean_chroma, mean_hue) * chroma * hue

  (lightness.powi(2) + chroma.powi(2) + hue.powi(2) + blue_correction).sqrt()
}

fn polar(a: F64, b: F64) -> (F64, F64) { (a.hypot(b), b.atan2(a).to_degrees()) }

fn vividness(chroma: F64) -> F64 { (chroma.powi(7) / (chroma.powi(7) + 25.0.powi(7))).sqrt() }

fn lightness_weight(lightness: F64) -> F64 {
  from_middle = (lightness - 50.0).powi(2)
  1.0 + 0.015 * from_middle / (20.0 + from_middle).sqrt()
}

fn hue_weight(hue: F64) -> F64 {
  1.0
    - 0.17 * cosine(hue - 30.0)
    + 0.24 * cosine(2.0 * hue)
    + 0.32 * cosine(3.0 * hue + 6.0)
    - 0.20 * cosine(4.0 * hue - 63.0)
}

fn blue_rotation(chroma: F64, hue: F64) -> F64 {
  angle = 60.0 * (-((hue - 275.0) / 25.0).powi(2)).exp()
  -2.0 * vividness(chroma) * angle.to_radians().sin()
}

fn cosine(degrees: F64) -> F64 { degrees.to_radians().cos() }
