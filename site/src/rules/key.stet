// The key that goes to the whole desk: every subject, with its one color.
import csv
import fields
import unicode
import ./chart { SubjectId }
import ./clashes
import ./desk { Desk }
import ./house { Swatch }
import ./vision
import ./wording

pub data Entry {
  id: SubjectId,
  name: Text,
  swatch: Swatch,
  ink: Text,
  hex: Text,
  is_locked: Bool,
  charts: Text,
}

pub Entry is fields.Fields

pub fn Entry.caption(self) -> Text {
  if @is_locked { "{@name} (locked)" } else { @name }
}

// They're in alphabetical order.
pub fn entries(desk: Desk) -> List<Entry> {
  found = desk.subjects.map((id, subject) => {
    ink = desk.house.inks[subject.swatch]
    Entry {
      id,
      name: subject.name,
      swatch: subject.swatch,
      ink: ink.name,
      hex: vision.hex(ink.color),
      is_locked: subject.is_locked,
      charts: desk.charts_with(id).map(chart => wording.title(desk, chart)).join("; "),
    }
  })

  found.sorted_by(entry => unicode.lower(entry.name))
}

pub fn as_csv(desk: Desk) -> Text {
  var out = csv.Writer.for_people(',')
  out.write_row(["Subject", "Color", "Hex", "Locked", "Charts"])
  for entry in entries(desk) {
    out.write_row([
      entry.name,
      entry.ink,
      entry.hex,
      if entry.is_locked { "yes" } else { "no" },
      entry.charts,
    ])
  }

  out.take_text()
}

// For pasting into a message.
pub fn as_text(desk: Desk) -> Text {
  entries(desk).map(entry => "{entry.name}: {entry.ink} {entry.hex}").join("\n")
}

// A key that still has clashes says so, since it may be read far from this page.
pub fn status(desk: Desk) -> Text {
  if desk.house.visions.is_empty() { return "Not checked for clashes." }
  views = wording.listing(desk.house.visions.map(vision => "{vision.label}"))
  "{clashes.on_desk(desk).size.with_noun("clash", "clashes")} left. Checked for {views}."
}
