// The desk that a first visit shows. It has a few clashes, so that there's something to try.
import ./chart { Chart, Layout, Pair, SubjectId }
import ./desk { Desk }

// The subjects that have each house color, in the palette's order.
const wearers = [
  "United States, Conservative, Coal",
  "China, Spain, Labour, Oil and gas",
  "Germany, Lib Dem, Solar, Farming",
  "Britain, Reform, Finance",
  "France, Wind",
  "Japan, Poland, Nuclear, Tech",
  "India, Italy, Independents",
  "SNP, Carmaking",
]

const locked = "United States, China, Labour, Conservative, Lib Dem"

pub fn sample_desk() -> Desk {
  var desk = Desk()
  for swatch, names in wearers {
    for name in names.split_text(", ") {
      _ = desk.add_subject(name, swatch) catch _ { panic("the sample keeps the rules") }
    }
  }

  for id in ids(desk, locked) { desk.set_locked(id, true) }
  add(
    edit desk,
    "Who builds the world’s cars",
    :bars,
    "China, United States, Japan, Germany, India",
  )
  add(
    edit desk,
    "Seats in the Commons",
    :donut,
    "Labour, Lib Dem, Conservative, Reform, SNP, Independents",
  )
  add(edit desk, "Where electricity comes from", :area, "Coal, Oil and gas, Nuclear, Wind, Solar")
  add(
    edit desk,
    "Europe’s power grid",
    :map,
    "Britain, Germany, Poland, Italy, Spain, France",
    borders: [
      "France, Britain", "France, Germany", "France, Italy", "France, Spain", "Germany, Poland",
    ],
  )
  add(edit desk, "Voting intention", :lines, "Labour, Conservative, Reform, Lib Dem")
  add(edit desk, "Carbon emissions since 1990", :area, "United States, China, India, Japan")
  add(edit desk, "Jobs by industry", :bars, "Finance, Tech, Carmaking, Oil and gas, Farming")
  add(edit desk, "Inflation cools", :lines, "United States, Britain, Germany")
  add(edit desk, "The eurozone’s big four", :donut, "Germany, Italy, France, Spain")
  add(edit desk, "Defense budgets", :bars, "United States, Britain, Poland, France")
  add(
    edit desk,
    "Who runs the councils",
    :map,
    "Labour, Conservative, Independents, Lib Dem",
    borders: [
      "Labour, Conservative",
      "Labour, Lib Dem",
      "Conservative, Lib Dem",
      "Conservative, Independents",
    ],
  )
  add(edit desk, "Investment in energy", :lines, "Oil and gas, Nuclear, Solar")
  desk
}

fn ids(desk: Desk, names: Str) -> List<SubjectId> {
  names.split_text(", ").list().map(name => desk.find(name) else panic("it has a color"))
}

fn add(edit desk: Desk, title: Str, layout: Layout, names: Str, borders: [Str] = []) {
  pairs = borders.map(border => ids(desk, border)).map(ends => Pair(ends[0], ends[1]))
  chart = Chart { title, layout, subjects: ids(desk, names), borders: pairs }
  id = desk.add_chart(title)
  desk.put_chart(id, chart) catch _ { panic("the sample keeps the rules") }
}
