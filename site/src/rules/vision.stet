// The ways in which a reader may see a chart. The page calls them views.
import colors { Color }
import ./lab { Lab }

pub table Vision | label: Str    | phrase: Str          | reader: Str {
  color          | "Color"       | "in color"           | "Full color vision"
  gray           | "Gray print"  | "in gray print"      | "A page printed in black ink"
  deutan         | "Green-blind" | "to the green-blind" | "Deuteranopia, approximated"
  protan         | "Red-blind"   | "to the red-blind"   | "Protanopia, approximated"
  tritan         | "Blue-blind"  | "to the blue-blind"  | "Tritanopia, approximated"
}

// The rows mix the red, the green and the blue light that's seen. Those for color blindness are
// Machado, Oliveira and Fernandes's (2009), at full severity.
fn Vision.mixes(self) -> [[F64; 3]; 3] {
  match self {
    :color => [[1.0, 0.0, 0.0], [0.0, 1.0, 0.0], [0.0, 0.0, 1.0]]
    :gray => [[0.2126, 0.7152, 0.0722]; 3]
    :deutan => [
      [0.367322, 0.860646, -0.227968],
      [0.280085, 0.672501, 0.047413],
      [-0.011820, 0.042940, 0.968881],
    ]
    :protan => [
      [0.152286, 1.052583, -0.204868],
      [0.114503, 0.786281, 0.099216],
      [-0.003882, -0.048116, 1.051998],
    ]
    :tritan => [
      [1.255528, -0.076749, -0.178779],
      [-0.078411, 0.930809, 0.147602],
      [0.004733, 0.691367, 0.303900],
    ]
  }
}

// The color as it looks in this view.
pub fn Vision.see(self, color: Color) -> Color {
  mixes = @mixes()
  colors.rgb(channel(mixes[0], color), channel(mixes[1], color), channel(mixes[2], color))
}

fn channel(mix: [F64; 3], color: Color) -> u8 {
  (red, green, blue) = lab.light_of(color)

  // A mix can fall outside what a screen can show.
  light = (mix[0] * red + mix[1] * green + mix[2] * blue).clamp(0.0, 1.0)
  u8((colors.linear_to_srgb(light) * 255.0).round().to_int_clamped(0, 255))
}

// How far apart two colors look in this view.
pub fn Vision.distance(self, first: Color, second: Color) -> F64 {
  lab.difference(Lab(@see(first)), Lab(@see(second)))
}

// The same, rounded down, so a pair that falls just short of a limit is never shown as meeting it.
pub fn Vision.gap(self, first: Color, second: Color) -> Int {
  @distance(first, second).floor().to_int_clamped()
}

// The color as #rrggbb.
pub fn hex(color: Color) -> Text { "#{(color.rgba >> 8).hex(6)}" }

// Black or white, whichever is easier to read on this color.
pub fn readable_on(color: Color) -> Color {
  if Lab(color).lightness > 50.0 { colors.rgb(0, 0, 0) } else { colors.rgb(255, 255, 255) }
}
