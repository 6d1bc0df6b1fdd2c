// The dialogs that open a case, correct its details and hand it over.
import editing { Draft }
import router
import widgets/dialog
import ../../share/case_details { CaseDetails }
import ../../src/cases
import ../../src/people
import ./layout { Field }

pub view NewCaseDialog(on.close) {
  var draft = Draft<CaseDetails>.blank()

  <dialog.Dialog aria-label="New case" on.close={on.close()}>
    <h2>"New case"</h2>
    <form
      edits={edit @draft}
      key={1}
      on.submit={
        id = await Server.cases.open(form)
        router.push("/cases/{id}")
      }
    >
      <CaseFields details={edit @draft}/>
      <footer>
        <button type="button" on.click={on.close()}>"Cancel"</button>
        <button class="primary">"Begin the interview"</button>
      </footer>
    </form>
  </dialog.Dialog>
}

pub view DetailsDialog(id: Text, details: CaseDetails, on.close) {
  var draft = Draft.of(details)

  <dialog.Dialog aria-label="Case details" on.close={on.close()}>
    <h2>"Case details"</h2>
    <form
      edits={edit @draft}
      key={id}
      on.submit={
        await Server.cases.correct(id, form)
        on.close()
      }
    >
      <CaseFields details={edit @draft}/>
      <footer>
        <button type="button" on.click={on.close()}>"Cancel"</button>
        <button class="primary">"Save"</button>
      </footer>
    </form>
  </dialog.Dialog>
}

view CaseFields(edit details: Draft<CaseDetails>) {
  <Field label="Person's name" value={edit @details.name} required autofocus autocomplete="off"/>
  <Field label="Place of birth (optional)" value={edit @details.birthplace}/>
  <Field
    label="Who is answering (optional)"
    value={edit @details.informant}
    placeholder="Such as their mother"
    autocomplete="off"
  />
  <div class="field-pair">
    <Field label="Earliest year" inputmode="numeric" value={edit @details.earliest_year} required/>
    <Field label="Latest year" inputmode="numeric" value={edit @details.latest_year} required/>
  </div>
  <p class="muted">
    "Be generous with the years. Twice the range takes only about one more question."
  </p>
}

pub view HandOverDialog(on.choose: Text, on.close) {
  live everyone = Server.people.list()

  fn choose(registrar_id: Text) {
    await on.choose(registrar_id)
    await on.close()
  }

  <dialog.Dialog aria-label="Hand the case over" on.close={on.close()}>
    <h2>"Hand the case over"</h2>
    <form on.submit={await choose(form)}>
      <label>
        "New registrar"
        <select name="registrar_id" required>
          <option value="">"Choose…"</option>
          for person in @everyone else [] if person.standing is :active {
            <option value={person.id}>"{person.name} ({person.email})"</option>
          }
        </select>
      </label>
      <footer>
        <button type="button" on.click={on.close()}>"Cancel"</button>
        <button class="primary">"Hand over"</button>
      </footer>
    </form>
  </dialog.Dialog>
}
