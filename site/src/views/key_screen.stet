import icons { Icon }
import extra/data_table { column }
import widgets/toasts
import ../rules/key { Entry }
import ../rules/sheet
import ../state/brush
import ../state/session
import ./patches { Chip }

// Every subject on the desk, and the key to hand out.
pub view KeyScreen() {
  live columns = [
    column("name", "Subject"),
    column("ink", "Color", also_shows: ["hex"]),
    column("is_locked", "Locked"),
    column("charts", "Charts", sortable: false, cell_class: "wrap"),
  ]
  live table = data_table.table(
    key.entries(session.desk),
    entry => "{Int(entry.id)}",
    @columns,
    default_sort: "name",
    is_paged: false,
  )

  <div class="key-screen">
    <Exports/>
    <section class="stack" aria-label="Subjects">
      <data_table.Search table={@table}/>
      <data_table.Table
        class="paper subjects"
        table={@table}
        label="Subjects"
        empty="There are no subjects yet. Add a chart to begin."
      >
        view cell(entry, field) { <Cell entry={entry} field={field}/> }
      </data_table.Table>
    </section>
  </div>
}

view Cell(entry: Entry, field: Str) {
  match field {
    "name" => <button class="link" on.click={brush.inspect(entry.id)}>{entry.name}</button>
    "ink" => <span>
      <Chip color={session.desk.house.inks[entry.swatch].color}/>
      " {entry.ink} "
      <small class="muted">{entry.hex}</small>
    </span>
    "is_locked" => <input
      type="checkbox"
      role="switch"
      aria-label="Lock {entry.name}"
      checked={entry.is_locked}
      on.change={session.change(desk => desk.set_locked(entry.id, checked))}
    />
    _ if entry.charts.is_empty() => <small>
      "In no chart. "
      <button class="link" aria-label="Forget {entry.name}" on.click={forget(entry)}>
        "Forget it"
      </button>
    </small>
    else => <small>{entry.charts}</small>
  }
}

fn forget(entry: Entry) {
  session.change(desk => {
    desk.set_locked(entry.id, false)
    desk.forget_unused_subjects()
  })
}

view Exports() {
  var picture: File? = none

  task draw_sheet {
    restart on session.desk

    @picture = sheet_file()
  }

  <section class="stack" aria-label="Export">
    <div class="row">
      <button class="primary" on.click={Files.download(sheet_file())}>
        <Icon name={icons.download}/>"Sheet (SVG)"
      </button>
      <button on.click={Files.download(spreadsheet_file())}>
        <Icon name={icons.download}/>"Spreadsheet (CSV)"
      </button>
      <button on.click={copy_key()}><Icon name={icons.clipboard}/>"Copy as text"</button>
    </div>
    if @picture is some(file) {
      <img class="sheet" file={file} alt="The sheet, as it will be exported"/>
    }
  </section>
}

fn sheet_file() -> File {
  Files.from_bytes("color-key.svg", "image/svg+xml", sheet.as_svg(session.desk))
}

fn spreadsheet_file() -> File {
  Files.from_bytes("color-key.csv", "text/csv", key.as_csv(session.desk))
}

action copy_key() {
  skip if running

  if await Clipboard.write(key.as_text(session.desk)) {
    toasts.show("The key was copied.", kind: :success)
  } else {
    toasts.show("This browser wouldn’t copy it.", kind: :error)
  }
}
