// The house style: the newspaper's eight colors, and its standard for telling two of them apart.
import colors { Color }
import json { Json }
import unicode
import ./spelling { as_printed, look }
import ./vision { Vision }

pub const palette_size = 8

// One of the house colors, by its place in the palette.
pub type Swatch = Int where 0 <= it < palette_size

pub const swatches: List<Swatch> = [0, 1, 2, 3, 4, 5, 6, 7]

// A translucent color would look different from the one that's measured.
pub data Ink { name: Text, color: Color } where color.alpha() == 255

pub const loosest_gap = 3
pub const strictest_gap = 25

pub type Gap = Int where loosest_gap <= it <= strictest_gap

pub type House {
  pub readonly inks: [Ink; palette_size],
  // The views that are enabled.
  pub visions: List<Vision>,
  // Two colors that are closer than this look alike.
  pub least_gap: Gap,
}
  // If two swatches were the same color, two subjects in one chart could share it.
  claim every later in 0..palette_size {
    every earlier in 0..later { @inks[earlier].color != @inks[later].color }
  }

pub House is Json

pub fn House.new() -> House {
  House { inks: usual_inks, visions: Vision.all, least_gap: 10 }
}

const usual_inks = [
  Ink { name: "Navy", color: colors.rgb(0x14, 0x30, 0x4f) },
  Ink { name: "Red", color: colors.rgb(0xc8, 0x37, 0x2d) },
  Ink { name: "Gold", color: colors.rgb(0xf0, 0xb4, 0x29) },
  Ink { name: "Teal", color: colors.rgb(0x1d, 0x9a, 0x94) },
  Ink { name: "Sky", color: colors.rgb(0x8e, 0xc1, 0xe8) },
  Ink { name: "Plum", color: colors.rgb(0x6f, 0x34, 0x78) },
  Ink { name: "Olive", color: colors.rgb(0x6f, 0x84, 0x36) },
  Ink { name: "Sand", color: colors.rgb(0xec, 0xdf, 0xc4) },
]

pub fn House.gap(self, vision: Vision, first: Swatch, second: Swatch) -> Int {
  // Measuring in one order means that rounding can't make the answer depend on the order.
  vision.gap(@inks[min(first, second)].color, @inks[max(first, second)].color)
}

// The gap before it's rounded, since two clashes may differ by less than one.
pub fn House.distance(self, vision: Vision, first: Swatch, second: Swatch) -> F64 {
  vision.distance(@inks[min(first, second)].color, @inks[max(first, second)].color)
}

// Whether a view is enabled, and readers couldn't tell two colors apart in it.
pub spec fn House.confuses(self, vision: Vision, first: Swatch, second: Swatch) -> Bool {
  @visions.has(vision) and @gap(vision, first, second) < @least_gap
}

// The enabled views in which readers couldn't tell these two colors apart.
pub fn House.confusing_views(self, first: Swatch, second: Swatch) -> List<Vision> {
  claim every vision: Vision { result.has(vision) == @confuses(vision, first, second) }

  Vision.all.filter(vision => @visions.has(vision) and @gap(vision, first, second) < @least_gap)
}

pub fn House.set_enabled(edit self, vision: Vision, is_enabled: Bool) {
  @visions =
    Vision.all.filter(other => if other == vision { is_enabled } else { @visions.has(other) })
}

// Returns false if another swatch has that color.
pub fn House.set_color(edit self, swatch: Swatch, color: Color) -> Bool {
  claim result
    == every other in 0..palette_size { other == swatch or (old @inks)[other].color != color }
  claim if result { @inks[swatch].color == color } else { self == old self }

  for other, ink in @inks {
    if other != swatch and ink.color == color { return false }
  }

  @inks[swatch].color = color
  true
}

// Suggestions and the key call colors by name, so each needs one of its own. An apostrophe or a
// dash is enough to tell two apart here, since older files may have such names, and have to open.
pub spec fn House.has_fit_names(self) -> Bool {
  every later in 0..palette_size {
    as_printed(@inks[later].name) != "" and every earlier in 0..later {
      as_printed(@inks[earlier].name) != as_printed(@inks[later].name)
    }
  }
}

pub fn House.has_fit_name(self, swatch: Swatch) -> Bool {
  name = as_printed(@inks[swatch].name)
  name != "" and swatches.all(other => other == swatch or as_printed(@inks[other].name) != name)
}

// A new name mustn't even look like another.
fn House.can_name(self, swatch: Swatch, name: Str) -> Bool {
  if as_printed(name).is_empty() { return false }
  for other, ink in @inks {
    if other != swatch and look(ink.name) == look(name) { return false }
  }

  true
}

// Returns false for a name that's blank or taken.
pub fn House.set_name(edit self, swatch: Swatch, typed: Str) -> Bool {
  claim result == (old self).can_name(swatch, unicode.trim(typed))
  claim if result { @inks[swatch].name == unicode.trim(typed) } else { self == old self }
  claim if (old self).has_fit_names() { @has_fit_names() }

  name = unicode.trim(typed)
  if not @can_name(swatch, name) { return false }
  @inks[swatch].name = name
  true
}

// Reads any solid CSS color, and also hex digits that have lost their #.
pub fn read_color(text: Str) -> Color? {
  color = try (colors.parse(text.trim()) else colors.parse("#{text.trim()}"))
  if color.alpha() == 255 { color } else { none }
}
