// The key that goes to the whole desk: every subject, with its one color, and each chart's
// patterns.
import csv
import fields
import unicode
import ./chart { ChartId, SubjectId }
import ./clashes
import ./desk { Desk }
import ./house { Swatch, palette_size, swatches }
import ./vision
import ./wording

pub data Entry {
  id: SubjectId,
  name: Text,
  swatch: Swatch,
  ink: Text,
  hex: Text,
  is_locked: Bool,
  charts: Text,
}

pub Entry is fields.Fields

pub fn Entry.caption(self) -> Text {
  if @is_locked { "{@name} (locked)" } else { @name }
}

// Whether an entry gives its subject's name, color and lock as the desk has them.
spec fn Entry.is_true_to(self, desk: Desk) -> Bool {
  subject = desk.subjects.get(@id) else return false
  ink = desk.house.inks[subject.swatch]
  @name == subject.name
    and @is_locked == subject.is_locked
    and @swatch == subject.swatch
    and @ink == ink.name
    and @hex == vision.hex(ink.color)
}

// They're in alphabetical order.
pub fn entries(desk: Desk) -> List<Entry> {
  // The key lists each subject once, with its color, and lists nothing else.
  claim is_permutation(result.map(entry => entry.id), desk.subjects.keys())
    and result.all_distinct(entry => entry.id)
  claim every entry in result { entry.is_true_to(desk) }

  found = desk.subjects.map((id, subject) => {
    ink = desk.house.inks[subject.swatch]
    Entry {
      id,
      name: subject.name,
      swatch: subject.swatch,
      ink: ink.name,
      hex: vision.hex(ink.color),
      is_locked: subject.is_locked,
      charts: desk.charts_with(id).map(chart => wording.title(desk, chart)).join("; "),
    }
  })

  found.sorted_by(entry => unicode.lower(entry.name))
}

// The subjects that have each house color, for the sheet and for the screen.
pub fn bands(desk: Desk) -> List<List<Entry>> {
  // Each subject is in the band of its color, once, and in no other.
  claim result.size == palette_size
  claim every id, subject in desk.subjects { result[subject.swatch].any(entry => entry.id == id) }
  claim every swatch, band in result {
    band.all_distinct(entry => entry.id)
      and every entry in band { entry.swatch == swatch and entry.is_true_to(desk) }
  }

  everyone = entries(desk)
  swatches.map(swatch => everyone.filter(entry => entry.swatch == swatch))
}

// A chart that has patterns, and the subjects that have them.
pub data Patterned { key chart: ChartId, subjects: List<SubjectId> }

// They're in the board's order, and their subjects are in the chart's.
pub fn patterned(desk: Desk) -> List<Patterned> {
  // Every pattern is listed, even one that isn't needed, and no subject that's plain.
  claim every id, chart in desk.charts {
    every subject in chart.subjects {
      (chart.pattern_of(subject) != :plain)
        == any it in result { it.chart == id and it.subjects.has(subject) }
    }
  }

  claim every it in result { desk.charts.has(it.chart) and not it.subjects.is_empty() }

  desk.charts
    .map((id, chart) => Patterned {
      chart: id,
      subjects: chart.subjects.filter(it => chart.pattern_of(it) != :plain),
    })
    .filter(it => not it.subjects.is_empty())
}

// Such as "dashed in Voting intention", for each chart in which a subject has a pattern.
fn patterns_of(desk: Desk, subject: SubjectId) -> List<Text> {
  claim every id, chart in desk.charts {
    pattern = chart.pattern_of(subject)
    if chart.subjects.has(subject) and pattern != :plain {
      result.has("{pattern.word(chart.layout)} in {wording.title(desk, id)}")
    }
  }

  desk.charts_with(subject).filter(id => desk.charts[id].pattern_of(subject) != :plain).map(id => {
    chart = desk.charts[id]
    "{chart.pattern_of(subject).word(chart.layout)} in {wording.title(desk, id)}"
  })
}

// Excel garbles letters that aren't ASCII unless the file starts with a byte-order mark.
pub fn as_csv(desk: Desk) -> Text {
  var out =
    csv.Writer.for_people(',', columns: [:words, :words, :general, :general, :words, :words])
  out.write_row(["Subject", "Color", "Hex", "Locked", "Charts", "Patterns"])
  for row in rows(desk) { out.write_row(row) }
  "\u{feff}{out.take_text()}"
}

fn rows(desk: Desk) -> List<List<Text>> {
  claim result.size == desk.subjects.size
  claim every id, subject in desk.subjects {
    ink = desk.house.inks[subject.swatch]
    any row in result {
      row.size == 6
        and row[0] == subject.name
        and row[1] == ink.name
        and row[2] == vision.hex(ink.color)
        and row[5] == patterns_of(desk, id).join("; ")
    }
  }

  entries(desk).map(entry => {
    locked = if entry.is_locked { "yes" } else { "no" }
    [entry.name, entry.ink, entry.hex, locked, entry.charts, patterns_of(desk, entry.id).join("; ")]
  })
}

// For pasting into a message. Blank lines set the patterns and the status apart.
pub fn as_text(desk: Desk) -> Text {
  claim result.ends_with("\n{status(desk)}")

  var body = lines(desk).map(line => "{line}\n").join("")
  patterns = patterned(desk).map(it => "{pattern_line(desk, it)}\n")
  if not patterns.is_empty() { body += "\n{patterns.join("")}" }
  "{body}\n{status(desk)}"
}

fn pattern_line(desk: Desk, listed: Patterned) -> Text {
  subjects = listed.subjects.map(id => wording.patterned(desk, desk.charts[listed.chart], id))
  "{wording.title(desk, listed.chart)}: {subjects.join(", ")}"
}

fn lines(desk: Desk) -> List<Text> {
  claim result.size == desk.subjects.size
  claim every _, subject in desk.subjects {
    ink = desk.house.inks[subject.swatch]
    result.has("{subject.name}: {ink.name} {vision.hex(ink.color)}")
  }

  entries(desk).map(entry => "{entry.name}: {entry.ink} {entry.hex}")
}

// A key that still has clashes says so, since it may be read far from this page.
pub fn status(desk: Desk) -> Text {
  if desk.house.visions.is_empty() { return "Not checked for clashes." }
  views = wording.listing(desk.house.visions.map(vision => "{vision.label}"))
  "{clashes.on_desk(desk).size.with_noun("clash", "clashes")} left. Checked for {views}."
}
