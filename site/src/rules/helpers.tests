// Lets a test describe a desk in words.
import ./chart { Chart, Layout, SubjectId }
import ./desk { Desk, Recoloring }
import ./house { House, Swatch }

pub fn swatch(name: Str) -> Swatch {
  House().inks.find_where(ink => ink.name == name) else panic("there's no such color")
}

pub fn id_of(desk: Desk, name: Str) -> SubjectId {
  desk.subjects.keys().first_where(id => desk.subjects[id].name == name)
    else panic("there's no such subject")
}

// Takes subjects such as "a=Red b=Gold!", where b is locked, and charts such as "a b".
pub fn desk_of(subjects: Str, charts: [Str], layout: Layout = :bars) -> Desk {
  var desk = Desk()
  for word in subjects.words() {
    (name, some(color)) = word.cut('=') else panic("a subject needs a color")
    id = desk.add_subject(name, swatch(color.strip_suffix("!") else color))
    desk.set_locked(id, color.ends_with("!"))
  }

  for title in charts {
    members = title.words().list().map(name => id_of(desk, name))
    id = desk.add_chart(title)
    desk.put_chart(id, Chart { title, layout, subjects: members })
  }

  desk
}

// Takes changes such as "a=Red b=Gold".
pub fn recoloring_of(desk: Desk, changes: Str) -> Recoloring {
  Map.of(changes.words().list(), word => {
    (name, some(color)) = word.cut('=') else panic("a change needs a color")
    (id_of(desk, name), swatch(color))
  })
}

pub fn colors_of(desk: Desk) -> Text {
  desk.subjects.map((_, it) => "{it.name}={desk.house.inks[it.swatch].name}").sorted().join(" ")
}
