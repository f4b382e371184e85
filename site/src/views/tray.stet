import browser
import extra/sortable/dragging { Point }
import ../rules/chart { SubjectId }
import ../rules/house { Swatch, swatches }
import ../rules/painting
import ../rules/vision { Vision }
import ../rules/wording
import ../state/advice
import ../state/brush
import ../state/session

// The house colors. One can be dragged onto a subject, or picked up by a click and put down by
// another, which also works with a keyboard.
pub view Tray(lens: Vision) {
  live drag = dragging.drag<Swatch>(
    on.lift: lift(value),
    on.follow: follow(),
    on.drop: drop(),
    on.cancel: brush.hold(none),
  )

  fn lift(swatch: Swatch) {
    brush.hold(swatch)
    follow()
  }

  fn follow() { brush.aim(subject_at(@drag.pointer)) }

  // The page may have scrolled since the pointer last moved, so this looks again.
  fn drop() {
    if subject_at(@drag.pointer) is some(id) { brush.choose(id) }
    brush.hold(none)
  }

  inks = session.desk.house.inks

  <div class="tray">
    <div class="swatches" role="group" aria-label="Palette">
      for swatch in swatches {
        ink = inks[swatch]
        <button
          class="plain swatch"
          aria-pressed={brush.held == swatch}
          style.background-color="{ink.color}"
          style.border-color="{lens.see(ink.color)}"
          style.color="{vision.readable_on(ink.color)}"
          on.pointerdown={@drag.begin(swatch, event.handle, on_handle: true)}
          on.click={brush.hold(if brush.held == swatch { none } else { swatch })}
        >
          {ink.name}
        </button>
      }
    </div>
    <p class="hint" role="status">{hint()}</p>
    if @drag.is_lifted and brush.held is some(swatch) {
      <div
        class="droplet"
        style.left="{@drag.pointer.x}px"
        style.top="{@drag.pointer.y}px"
        style.background-color="{inks[swatch].color}"
      ></div>
    }
  </div>
}

fn subject_at(point: Point) -> SubjectId? {
  target = try document.element_from_point(point.x, point.y)?.closest("[data-subject]")
  SubjectId(try target.get_attribute("data-subject")?.to_int())
}

fn hint() -> Text {
  if advice.trial is not none {
    return "This is a preview. Nothing changes until you apply it."
  }

  desk = session.desk
  swatch = brush.held else return "Drag a color onto a subject, or click a subject to edit it."
  ink = desk.house.inks[swatch].name
  id = brush.aimed else return "Now choose a subject for {ink}. Escape puts it back."
  "{ink} for {desk.subjects[id].name}: {wording.verdict(desk, painting.verdict(desk, id, swatch))}"
}
