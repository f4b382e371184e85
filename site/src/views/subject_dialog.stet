import widgets/dialog
import widgets/toasts
import ../rules/chart { SubjectId }
import ../rules/house { Swatch, swatches }
import ../rules/merging
import ../rules/naming
import ../rules/painting
import ../rules/puzzle { Goal }
import ../rules/renaming
import ../rules/suggestions
import ../rules/wording
import ../state/advice
import ../state/brush
import ../state/session
import ../state/undo_keys
import ./patches { Chip }
import ./proposal { Proposal }

// One subject's name, color and lock.
pub view SubjectDialog(id: SubjectId) {
  subject = session.desk.subjects.get(id) else return
  titles = session.desk.charts_with(id).map(chart => wording.title(session.desk, chart))

  <dialog.Dialog
    class="subject-dialog"
    aria-label="Subject"
    on.close={brush.inspect(none)}
    on.keydown={undo_keys.press(event)}
  >
    <div class="stack">
      <hgroup>
        <h2>{subject.name}</h2>
        <p>
          if titles.is_empty() { "In no chart" } else { {titles.join(" · ")} }
        </p>
      </hgroup>
      <div class="choices" role="group" aria-label="Colors">
        for swatch in swatches { <Choice id={id} swatch={swatch}/> }
      </div>
      if brush.refused is some(swatch) { <Refusal id={id} swatch={swatch}/> }
      <label>
        <input
          type="checkbox"
          role="switch"
          checked={subject.is_locked}
          on.change={session.change(desk => desk.set_locked(id, checked))}
        />
        "Lock this color"
      </label>
      <NameForm id={id} name={subject.name}/>
    </div>
  </dialog.Dialog>
}

view Choice(id: SubjectId, swatch: Swatch) {
  live verdict = painting.verdict(session.desk, id, swatch)

  ink = session.desk.house.inks[swatch]
  is_present = session.desk.subjects[id].swatch == swatch

  <button
    class="plain choice"
    class.clashing={@verdict is :allowed([_, ..])}
    class.clear={@verdict is :allowed([])}
    aria-pressed={is_present}
    autofocus={is_present}
    on.click={brush.paint(id, swatch)}
  >
    <Chip color={ink.color}/>
    <span><b>{ink.name}</b><small>{wording.verdict(session.desk, @verdict)}</small></span>
  </button>
}

view Refusal(id: SubjectId, swatch: Swatch) {
  live way_round = suggestions.find(session.desk, Goal { wanted: painting.just(id, swatch) }).fix

  desk = session.desk
  (name, ink) = (desk.subjects[id].name, desk.house.inks[swatch].name)

  match painting.verdict(desk, id, swatch) {
    :allowed(_) => {}
    :locked => <p class="refusal" role="alert">
      "{name} is locked. Unlock it, and then pick {ink}."
    </p>
    :taken(holder, chart) => <div class="refusal">
      <p role="alert">
        "{desk.subjects[holder].name} already has {ink} in “{wording.title(desk, chart)}”. "
        if @way_round is none {
          "No way was found to free it without moving a lock, adding a clash or making one worse."
        } else {
          "This would free it:"
        }
      </p>
      if @way_round is some(fix) {
        <Proposal desk={desk} suggestion={fix}>
          <button class="small primary" on.click={advice.accept(:colors(fix))}>"Make room"</button>
        </Proposal>
      }
    </div>
  }
}

view NameForm(id: SubjectId, name: Text) {
  var typed = name
  var problem: naming.Problem? = none

  task follow_name {
    restart on name

    (@typed, @problem) = (name, none)
  }

  fn rename() {
    @problem = none
    if @typed == name { return }
    session.change(desk => renaming.rename(edit desk, id, @typed)) catch refusal {
      @problem = refusal
    }
  }

  <form
    class="name-form"
    on.submit={
      rename()
      if @problem is none { brush.inspect(none) }
      if @problem == :name_taken { Window.scroll_into_view("merge-offer") }
    }
  >
    <label>
      "Name in every chart"
      <input
        value={edit @typed}
        on.input={if @problem == :name_taken { @problem = none }}
        on.change={rename()}
      />
    </label>
    <button>"Done"</button>
    if @problem is some(problem) { <p class="danger" role="alert">{problem.message}</p> }
    if @problem == :name_taken and naming.namesake(session.desk, id, @typed) is some(heir) {
      <MergeOffer
        name={name}
        heir={session.desk.subjects[heir].name}
        objections={merging.objections(session.desk, id, heir)}
      />
    }
  </form>
}

view MergeOffer(name: Text, heir: Text, objections: [Text]) {
  fn merge() {
    var report = ""
    session.change(desk => report = merging.merge_by_name(edit desk, name, heir)) catch _ {
      // The button is drawn only while the merge can be made.
      toasts.show("{name} wasn’t merged, since another tab has changed the desk.", kind: :warning)
      return
    }

    // It lists the charts to redraw, so it stays until it's dismissed.
    toasts.show(report, kind: :success, duration: 0s)
    brush.inspect(none)
  }

  <div id="merge-offer" class="refusal merge-offer" role="alert">
    if objections.is_empty() {
      <p>"If they’re one subject, {heir} can take {name}’s place, and keep its own color."</p>
      <button type="button" class="small primary" on.click={merge()}>"Merge into {heir}"</button>
    } else {
      <p>"{name} can’t be merged into {heir}."</p>
      for at, objection in objections key at { <p>{objection}</p> }
    }
  </div>
}
