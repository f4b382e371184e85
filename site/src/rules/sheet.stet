// The key as one picture to print and pin up, with a band for each house color.
import markup
import unicode
import ./desk { Desk }
import ./house { Ink }
import ./key { Entry }
import ./vision { Vision }

const width = 900
const margin = 40
const line_height = 28
const column_width = 320

const font_size = 19

// A name that may be wider than its room is squeezed to fit.
const label_room = column_width - 20
const ink_name_room = 124

pub fn as_svg(desk: Desk) -> Text {
  var bands = List<Html>(), top = 130
  for swatch, wearers in key.bands(desk) {
    height = max(2, wearers.size.ceil_div(2)) * line_height + 20
    bands.push(band(desk.house.inks[swatch], wearers, top, height))
    top += height + 10
  }

  counts = "{desk.subjects.size.with_noun("subject", "subjects")} in {desk.charts.size.with_noun("chart", "charts")}"
  picture: Html = """
    <svg xmlns="http://www.w3.org/2000/svg" viewBox="0 0 {width} {top + 70}" font-family="Helvetica, Arial, sans-serif" font-size="{font_size}" fill="#1b1915">
    <rect width="100%" height="100%" fill="white"/>
    <text x="{margin}" y="70" font-family="Georgia, serif" font-size="40" font-weight="bold">Color key</text>
    <text x="{margin}" y="104">{counts}</text>
    {bands}
    <text x="{margin}" y="{top + 30}" font-size="16">{key.status(desk)}</text>
    </svg>
    """
  picture.xml()
}

// The strip beside the color shows how it prints in gray.
fn band(ink: Ink, wearers: [Entry], top: Int, height: Int) -> Html {
  (hex, gray) = (vision.hex(ink.color), vision.hex(Vision.gray.see(ink.color)))
  lettering = vision.hex(vision.readable_on(ink.color))
  labels = List.filled_by(wearers.size, at => label(wearers[at], at))
  """
    <g transform="translate({margin} {top})">
    <rect width="{width - 2 * margin}" height="1" fill="#d9d5cc"/>
    <rect width="140" height="{height}" fill="{hex}"/>
    <rect x="140" width="20" height="{height}" fill="{gray}"/>
    {ink_name(ink.name, lettering)}
    <text x="12" y="58" fill="{lettering}" font-size="16">{hex}</text>
    {labels}
    </g>
    """
}

fn ink_name(name: Str, fill: Str) -> Html {
  if fits(name, ink_name_room) {
    return "<text x='12' y='31' fill='{fill}' font-weight='bold'>{name}</text>"
  }

  "<text x='12' y='31' fill='{fill}' font-weight='bold' textLength='{ink_name_room}' lengthAdjust='spacingAndGlyphs'>{name}</text>"
}

fn label(entry: Entry, at: Int) -> Html {
  (x, y) = (184 + at % 2 * column_width, 31 + at / 2 * line_height)
  words = entry.caption()
  if fits(words, label_room) { return "<text x='{x}' y='{y}'>{words}</text>" }
  "<text x='{x}' y='{y}' textLength='{label_room}' lengthAdjust='spacingAndGlyphs'>{words}</text>"
}

fn fits(words: Str, room: Int) -> Bool {
  var hundredths = 0
  for letter in words.chars { hundredths += widest(letter) }
  hundredths * font_size <= room * 100
}

// An SVG file can't measure its text. So this is about the most that a letter takes in Helvetica,
// even in bold, in hundredths of the font's size.
fn widest(letter: Char) -> Int {
  match letter {
    ' ' | '(' | ')' | ',' | '-' | '.' | 'I' | 'f' | 'i' | 'j' | 'l' | 'r' | 't' => 39
    'M' | 'W' | 'm' | 'w' | '%' | '@' | 'Æ' | 'Œ' | 'æ' | 'œ' | '—' => 100
    _ if unicode.char_width(letter) == 2 => 100
    _ if unicode.is_upper(letter) or letter == '&' => 78
    else => 61
  }
}
