import fields
import extra/data_table { column }
import ../rules/house { House, Swatch, swatches }
import ../rules/vision { Vision }
import ../rules/wording
import ../state/session
import ./ink_fields { ColorFields, NameField }
import ./patches { Chip }

data InkRow { swatch: Swatch, name: Text }
InkRow is fields.Fields

// The eight colors as each reader sees them, and how strict the checks are.
pub view HouseScreen() {
  live rows = swatches.map(swatch => InkRow { swatch, name: session.desk.house.inks[swatch].name })
  live columns = [column("name", "Name", sortable: false)]
    + Vision.all.map(vision => column(vision.name, vision.label, has_data: false))
    + [column("alike", "Keep it away from", cell_class: "wrap", has_data: false)]
  live table = data_table.table(@rows, row => "{row.swatch}", @columns)

  <div class="stack house-screen">
    <div class="row">
      <Strictness/>
      <button
        class="end"
        disabled={session.desk.house == House()}
        on.click={session.change(desk => desk.house = House())}
      >
        "Restore the defaults"
      </button>
    </div>
    <data_table.Table class="inks" table={@table} label="The eight colors">
      view cell(row, field) { <Cell swatch={row.swatch} field={field}/> }
    </data_table.Table>
  </div>
}

view Strictness() {
  // The number follows the slider, but the desk changes only when that's let go.
  var least_gap: Int = session.desk.house.least_gap

  task follow_desk {
    restart on session.desk.house.least_gap

    @least_gap = session.desk.house.least_gap
  }

  <label class="strictness">
    "Flag neighbors that are less than {@least_gap} apart"
    <input
      type="range"
      min={house.loosest_gap}
      max={house.strictest_gap}
      value={edit @least_gap}
      on.change={session.change(desk => desk.house.least_gap = @least_gap)}
    />
    <small>"In CIEDE2000 units, where 1 can barely be seen and black is 100 from white."</small>
  </label>
}

view Cell(swatch: Swatch, field: Str) {
  ink = session.desk.house.inks[swatch]

  match (field, Vision.from_name(field)) {
    (_, some(:color)) => <ColorFields swatch={swatch} ink={ink}/>
    (_, some(vision)) => <Chip color={vision.see(ink.color)}/>
    ("name", _) => <NameField swatch={swatch} name={ink.name}/>
    else => <span class="lookalikes">{lookalikes(session.desk.house, swatch)}</span>
  }
}

fn lookalikes(style: House, swatch: Swatch) -> Text {
  others = swatches.filter(
    other => other != swatch and not style.confusing_views(swatch, other).is_empty()
  )
  if others.is_empty() {
    "Nothing"
  } else {
    wording.listing(others.map(other => style.inks[other].name))
  }
}
