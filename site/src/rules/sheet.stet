// The key as one picture to print and pin up, with a band for each house color, and then any
// patterns.
import colors { Color }
import markup
import unicode
import ./chart { Layout, Pattern }
import ./desk { Desk }
import ./house { Ink }
import ./key { Entry, Patterned }
import ./texture { Tile }
import ./vision { Vision }
import ./wording

const width = 900
const margin = 40
const line_height = 28
const column_width = 320

const font_size = 19

// A name that may be wider than its room is squeezed to fit.
const label_room = column_width - 20
const ink_name_room = 124
const title_room = width - 2 * margin
const pattern_column_width = title_room / 2

pub fn as_svg(desk: Desk) -> Text {
  var parts = List<Html>(), top = 130
  for swatch, wearers in key.bands(desk) {
    height = max(2, wearers.size.ceil_div(2)) * line_height + 20
    parts.push(band(desk.house.inks[swatch], wearers, top, height))
    top += height + 10
  }

  patterned = key.patterned(desk)
  if not patterned.is_empty() {
    parts.push(patterns_heading(top))
    top += 56
  }

  for listed in patterned {
    parts.push(chart_patterns(desk, listed, top))
    top += (1 + listed.subjects.size.ceil_div(2)) * line_height + 20
  }

  counts = "{desk.subjects.size.with_noun("subject", "subjects")} in {desk.charts.size.with_noun("chart", "charts")}"
  picture: Html = """
    <svg xmlns="http://www.w3.org/2000/svg" viewBox="0 0 {width} {top + 70}" font-family="Helvetica, Arial, sans-serif" font-size="{font_size}" fill="#1b1915">
    <rect width="100%" height="100%" fill="white"/>
    <text x="{margin}" y="70" font-family="Georgia, serif" font-size="40" font-weight="bold">Color key</text>
    <text x="{margin}" y="104">{counts}</text>
    {parts}
    <text x="{margin}" y="{top + 30}" font-size="16">{key.status(desk)}</text>
    </svg>
    """
  picture.xml()
}

// The strip beside the color shows how it prints in gray.
fn band(ink: Ink, wearers: [Entry], top: Int, height: Int) -> Html {
  (hex, gray) = (vision.hex(ink.color), vision.hex(Vision.gray.see(ink.color)))
  lettering = vision.hex(vision.readable_on(ink.color))
  labels = List.filled_by(wearers.size, at => label(wearers[at], at))
  """
    <g transform="translate({margin} {top})">
    <rect width="{width - 2 * margin}" height="1" fill="#d9d5cc"/>
    <rect width="140" height="{height}" fill="{hex}"/>
    <rect x="140" width="20" height="{height}" fill="{gray}"/>
    {ink_name(ink.name, lettering)}
    <text x="12" y="58" fill="{lettering}" font-size="16">{hex}</text>
    {labels}
    </g>
    """
}

fn ink_name(name: Str, fill: Str) -> Html {
  if fits(name, ink_name_room) {
    return "<text x='12' y='31' fill='{fill}' font-weight='bold'>{name}</text>"
  }

  "<text x='12' y='31' fill='{fill}' font-weight='bold' textLength='{ink_name_room}' lengthAdjust='spacingAndGlyphs'>{name}</text>"
}

fn label(entry: Entry, at: Int) -> Html {
  (x, y) = (184 + at % 2 * column_width, 31 + at / 2 * line_height)
  fitted(entry.caption(), x, y, label_room)
}

// It brings the tiles that the samples use.
fn patterns_heading(top: Int) -> Html {
  var tiles = List<Html>()
  for tile in Tile.all {
    tiles.push("""
      <pattern id="{tile.name}" width="{texture.tile_size}" height="{texture.tile_size}" patternUnits="userSpaceOnUse" patternTransform="rotate(45)"><path d="{tile.path}" fill="{tile.ink}"/></pattern>
      """)
  }

  """
    <defs>{tiles}</defs>
    <text x="{margin}" y="{top + 40}" font-family="Georgia, serif" font-size="26" font-weight="bold">Patterns</text>
    """
}

fn chart_patterns(desk: Desk, listed: Patterned, top: Int) -> Html {
  chart = desk.charts[listed.chart]
  var items = List<Html>()
  for at, id in listed.subjects {
    (x, y) = (at % 2 * pattern_column_width, 31 + (1 + at / 2) * line_height)
    items.push(sample(chart.layout, desk.color_of(id), chart.pattern_of(id), x, y - 17))
    items.push(fitted(wording.patterned(desk, chart, id), x + 50, y, pattern_column_width - 70))
  }

  """
    <g transform="translate({margin} {top})">
    <rect width="{width - 2 * margin}" height="1" fill="#d9d5cc"/>
    <g font-weight="bold">{fitted(wording.title(desk, listed.chart), 0, 31, title_room)}</g>
    {items}
    </g>
    """
}

fn sample(layout: Layout, color: Color, pattern: Pattern, x: Int, y: Int) -> Html {
  (hex, place) = (vision.hex(color), "translate({x} {y}) scale(1.2)")
  if layout == :lines {
    return """
      <g transform="{place}" stroke-linecap="round" stroke-dasharray="{texture.dashes(pattern)}">
      <polyline points="{texture.sample_line}" stroke="{texture.edge_color}" stroke-width="{texture.edge_width}"/>
      <polyline points="{texture.sample_line}" stroke="{hex}" stroke-width="{texture.line_width}"/>
      </g>
      """
  }

  tile = texture.tile(pattern, color) else panic("a plain subject isn't listed")
  """
    <g transform="{place}">
    <polygon points="{texture.sample_area}" fill="{hex}"/>
    <polygon points="{texture.sample_area}" fill="{tile.paint}"/>
    </g>
    """
}

fn fitted(words: Str, x: Int, y: Int, room: Int) -> Html {
  if fits(words, room) { return "<text x='{x}' y='{y}'>{words}</text>" }
  "<text x='{x}' y='{y}' textLength='{room}' lengthAdjust='spacingAndGlyphs'>{words}</text>"
}

fn fits(words: Str, room: Int) -> Bool {
  var hundredths = 0
  for letter in words.chars { hundredths += widest(letter) }
  hundredths * font_size <= room * 100
}

// An SVG file can't measure its text. So this is about the most that a letter takes in Helvetica,
// even in bold, in hundredths of the font's size.
fn widest(letter: Char) -> Int {
  match letter {
    ' ' | '(' | ')' | ',' | '-' | '.' | 'I' | 'f' | 'i' | 'j' | 'l' | 'r' | 't' => 39
    'M' | 'W' | 'm' | 'w' | '%' | '@' | 'Æ' | 'Œ' | 'æ' | 'œ' | '—' => 100
    _ if unicode.char_width(letter) == 2 => 100
    _ if unicode.is_upper(letter) or letter == '&' => 78
    else => 61
  }
}
