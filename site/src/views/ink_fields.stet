// The fields that change a house color. What can't be used is refused, and the field goes back.
import widgets/toasts
import ../rules/house { Ink, Swatch }
import ../rules/vision
import ../state/session

pub view NameField(swatch: Swatch, name: Text) {
  var typed = name

  task follow_name {
    restart on name

    @typed = name
  }

  fn rename() {
    session.change(desk => {
      if not desk.house.set_name(swatch, @typed) { refuse("Each color needs a name of its own.") }
    })

    @typed = session.desk.house.inks[swatch].name
  }

  <input
    aria-label="Name of color {swatch + 1}"
    size="11"
    maxlength="11"
    value={edit @typed}
    on.change={rename()}
  />
}

pub view ColorFields(swatch: Swatch, ink: Ink) {
  var typed = vision.hex(ink.color)

  task follow_color {
    restart on ink.color

    @typed = vision.hex(ink.color)
  }

  fn recolor(text: Str) {
    if house.read_color(text) is some(color) {
      session.change(desk => {
        if not desk.house.set_color(swatch, color) { refuse("The palette already has that color.") }
      })
    } else {
      refuse("Enter a solid color, such as #1d9a94.")
    }

    @typed = vision.hex(session.desk.house.inks[swatch].color)
  }

  <span class="color-fields">
    <input
      type="color"
      aria-label="Pick {ink.name}"
      value={vision.hex(ink.color)}
      on.change={recolor(value)}
    />
    <input
      aria-label="Hex for {ink.name}"
      size="8"
      spellcheck="false"
      value={edit @typed}
      on.change={recolor(@typed)}
    />
  </span>
}

fn refuse(reason: Str) { toasts.show(reason, kind: :error) }
