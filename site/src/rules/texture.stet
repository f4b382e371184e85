// How patterns are drawn, on the page and on the sheet alike.
import colors { Color }
import ./chart { Pattern }
import ./vision

// An area's marks repeat on square tiles of this size, which are turned by 45 degrees.
pub const tile_size = 7

const stripe = "M2 0h1.8v7h-1.8z"
const dot = "M1.9 3.5a1.6 1.6 0 0 0 3.2 0a1.6 1.6 0 0 0 -3.2 0z"

pub table Tile  | path: Str | ink: Literal | paint: Literal {
  black_stripes | stripe    | "black"      | "url(#black_stripes)"
  white_stripes | stripe    | "white"      | "url(#white_stripes)"
  black_dots    | dot       | "black"      | "url(#black_dots)"
  white_dots    | dot       | "white"      | "url(#white_dots)"
}

// What's printed over an area of this color.
pub fn tile(pattern: Pattern, color: Color) -> Tile? {
  is_dark = vision.readable_on(color) == colors.rgb(255, 255, 255)
  match pattern {
    :plain => none
    :striped => if is_dark { :white_stripes } else { :black_stripes }
    :dotted => if is_dark { :white_dots } else { :black_dots }
  }
}

// A line has round ends, so a dash with no length is a dot.
pub table dashes(pattern: Pattern) -> Str {
  :plain   => "none"
  :striped => "8 9"
  :dotted  => "0 8.3"
}

pub const line_width = 4.5

// Dashes and dots have a dark edge, or pale ones would be lost on white paper.
pub const edge_width = 6.0
pub const edge_color = "#6b665c"

// A sample has room for two dashes, or four dots.
pub const sample_width = 32
pub const sample_height = 18
pub const sample_line = "3.5,9 28.5,9"
pub const sample_area = "0,0 32,0 32,18 0,18"
