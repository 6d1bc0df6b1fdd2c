// A case's family events, and the dialogs in which its registrar adds, corrects or withdraws one.
import editing { Draft }
import icons { Icon }
import widgets/dialog
import ../../share/family_events { FamilyDetails, FamilyEvent }
import ../../src/case_view { CaseView }
import ../../src/family
import ./correction_buttons { CorrectionButtons, EditButton, deciding_once_on }
import ./landmark_forms { EventFields, NameField }
import ./layout { Field }

pub view FamilySection(case: CaseView) {
  var is_adding = false

  <section aria-label="Family events">
    <header>
      <h2>"Family events"</h2>
      if case.allowed.has(:work_on) {
        <button class="screen-only" on.click={@is_adding = true}>
          <Icon name={icons.plus}/>"Add a family event"
        </button>
      }
    </header>
    if case.basis.family_events.is_empty() {
      <p class="muted">
        "If the family has a date of its own, such as a brother's birth, add it and ask about it."
      </p>
    } else {
      <FamilyList case={case}/>
    }
  </section>
  if @is_adding {
    <NewEventDialog case_id={case.basis.id} on.close={@is_adding = false}/>
  }
}

pub view FamilyList(case: CaseView) {
  var correcting_id = ""

  <ul class="list family-events">
    for entry in case.basis.family_events key entry.id {
      <li>
        <div>
          <strong class="landmark-name">{entry.name}</strong>
          if entry.is_withdrawn { " " <span class="badge">"Withdrawn"</span> }
          <small class="subline">"{entry.dates.label()} · Source: {entry.source}"</small>
        </div>
        if case.allowed.has(:work_on) {
          <EditButton name={entry.name} on.click={@correcting_id = entry.id}/>
        }
      </li>
    }
  </ul>
  if family_events.with_id(case.basis.family_events, @correcting_id) is some(saved) {
    <CorrectEventDialog
      key={saved.id}
      case_id={case.basis.id}
      saved={saved}
      on.close={@correcting_id = ""}
    />
  }
}

view NewEventDialog(case_id: Text, on.close) {
  var draft = Draft<FamilyDetails>.blank()

  <dialog.Dialog aria-label="New family event" on.close={on.close()}>
    <h2>"New family event"</h2>
    <form
      edits={edit @draft}
      key={case_id}
      on.submit={
        await Server.family.add(case_id, form)
        on.close()
      }
    >
      <FamilyFields details={edit @draft}/>
      <p class="muted">"It belongs to this case alone. It can be withdrawn, but not deleted."</p>
      <footer>
        <button type="button" on.click={on.close()}>"Cancel"</button>
        <button class="primary">"Add"</button>
      </footer>
    </form>
  </dialog.Dialog>
}

view CorrectEventDialog(case_id: Text, saved: FamilyEvent, on.close) {
  var draft = Draft.of(saved.details())
  live decision = deciding_once_on(saved, has_typing: @draft.value() != saved.details())

  <dialog.Dialog aria-label="Correct a family event" on.close={on.close()}>
    <h2>"Correct a family event"</h2>
    <form
      edits={edit @draft}
      key={saved.id}
      on.submit={
        await Server.family.correct(case_id, saved.id, form)
        on.close()
      }
    >
      <FamilyFields details={edit @draft}/>
      <p class="muted">
        "An answer about it follows the new dates, or stops counting if you withdraw it. The change goes in the case's history."
      </p>
      <CorrectionButtons
        is_withdrawn={saved.is_withdrawn}
        on.click={
          await Server.family.set_withdrawn(case_id, @decision.seen, not saved.is_withdrawn, form)
          on.close()
        }
        on.cancel={on.close()}
      />
    </form>
  </dialog.Dialog>
}

view FamilyFields(edit details: Draft<FamilyDetails>) {
  <NameField name={edit @details.name} example="her brother's birth"/>
  <EventFields dates={edit @details.dates}/>
  <Field
    label="Source"
    value={edit @details.source}
    required
    autocomplete="off"
    placeholder="Such as a certificate and its number"
  />
}
