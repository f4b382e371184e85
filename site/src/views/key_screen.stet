import icons { Icon }
import extra/data_table { column }
import widgets/toasts
import ../rules/key { Entry }
import ../rules/sheet
import ../rules/vision { Vision }
import ../rules/wording
import ../state/brush
import ../state/session
import ./marks { Sample }
import ./patches { Chip }

// Every subject on the desk, and the key to hand out.
pub view KeyScreen() {
  live columns = [
    column("name", "Subject", width: 150),
    column("ink", "Color", width: 160, also_shows: ["hex"]),
    column("is_locked", "Locked", width: 90),
    column("charts", "Charts", sortable: false, cell_class: "wrap"),
  ]
  live table = data_table.table(
    key.entries(session.desk),
    entry => "{Int(entry.id)}",
    @columns,
    default_sort: "name",
    is_paged: false,
  )

  <div class="key-screen">
    <Exports/>
    <section class="stack" aria-label="Subjects">
      <data_table.Search table={@table}/>
      <data_table.Table
        class="subjects"
        table={@table}
        label="Subjects"
        empty="There are no subjects yet. Add a chart to begin."
      >
        view cell(entry, field) { <Cell entry={entry} field={field}/> }
      </data_table.Table>
    </section>
  </div>
}

view Cell(entry: Entry, field: Str) {
  match field {
    "name" => <button class="link" on.click={brush.inspect(entry.id)}>{entry.name}</button>
    "ink" => <span>
      <Chip color={session.desk.house.inks[entry.swatch].color}/>
      " {entry.ink} "
      <small class="muted">{entry.hex}</small>
    </span>
    "is_locked" => <input
      type="checkbox"
      role="switch"
      aria-label="Lock {entry.name}"
      checked={entry.is_locked}
      on.change={session.change(desk => desk.set_locked(entry.id, checked))}
    />
    _ if entry.charts.is_empty() => <small>
      "In no chart. "
      <button class="link" aria-label="Forget {entry.name}" on.click={forget(entry)}>
        "Forget it"
      </button>
    </small>
    else => <small>{entry.charts}</small>
  }
}

fn forget(entry: Entry) { session.change(desk => desk.forget(entry.id)) }

view Exports() {
  <section class="stack" aria-label="Export">
    <div class="row">
      <button class="primary" on.click={Files.download(sheet_file())}>
        <Icon name={icons.download}/>"Sheet (SVG)"
      </button>
      <button on.click={Files.download(spreadsheet_file())}>
        <Icon name={icons.download}/>"Spreadsheet (CSV)"
      </button>
      <button on.click={copy_key()}><Icon name={icons.clipboard}/>"Copy as text"</button>
    </div>
    <Bands/>
  </section>
}

// The key by color, laid out as it is on the sheet.
view Bands() {
  live bands = key.bands(session.desk)

  <div class="sheet">
    <h2>"Color key"</h2>
    for swatch, ink in session.desk.house.inks key swatch {
      <div class="band">
        <div
          class="ink"
          style.background-color="{ink.color}"
          style.border-color="{Vision.gray.see(ink.color)}"
          style.color="{vision.readable_on(ink.color)}"
        >
          <b>{ink.name}</b>
          <span>{vision.hex(ink.color)}</span>
        </div>
        <ul>
          for entry in @bands[swatch] key entry.id {
            <li>{entry.caption()}</li>
          }
        </ul>
      </div>
    }
    <Patterns/>
    <p>{key.status(session.desk)}</p>
  </div>
}

view Patterns() {
  live patterned = key.patterned(session.desk)

  if not @patterned.is_empty() { <h3>"Patterns"</h3> }
  for listed in @patterned {
    chart = session.desk.charts[listed.chart]
    <div class="patterned">
      <b>{wording.title(session.desk, listed.chart)}</b>
      <ul>
        for id in listed.subjects {
          <li>
            <Sample
              layout={chart.layout}
              color={session.desk.color_of(id)}
              pattern={chart.pattern_of(id)}
            />
            {wording.patterned(session.desk, chart, id)}
          </li>
        }
      </ul>
    </div>
  }
}

fn sheet_file() -> File {
  Files.from_bytes("color-key.svg", "image/svg+xml", sheet.as_svg(session.desk))
}

fn spreadsheet_file() -> File {
  Files.from_bytes("color-key.csv", "text/csv", key.as_csv(session.desk))
}

action copy_key() {
  skip if running

  if await Clipboard.write(key.as_text(session.desk)) {
    toasts.show("The key was copied.", kind: :success)
  } else {
    toasts.show("This browser wouldn’t copy it.", kind: :error)
  }
}
