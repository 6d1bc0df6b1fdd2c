// The dialogs that open a case and correct its details.
import editing { Draft }
import router
import widgets/dialog
import ../../share/case_details { CaseDetails }
import ../../src/cases
import ./layout { Field }

pub view NewCaseDialog(on.close) {
  var draft = Draft<CaseDetails>.blank()

  <dialog.Dialog aria-label="New case" on.close={on.close()}>
    <h2>"New case"</h2>
    <form
      edits={edit @draft}
      key={1}
      on.submit={
        id = await Server.cases.open(form)
        router.push("/cases/{id}")
      }
    >
      <CaseFields details={edit @draft}/>
      <footer>
        <button type="button" on.click={on.close()}>"Cancel"</button>
        <button class="primary">"Begin the interview"</button>
      </footer>
    </form>
  </dialog.Dialog>
}

view CaseFields(edit details: Draft<CaseDetails>) {
  <Field label="Person's name" value={edit @details.name} required autofocus autocomplete="off"/>
  <Field label="Place of birth (optional)" value={edit @details.birthplace}/>
  <Field
    label="Who is answering (optional)"
    value={edit @details.informant}
    placeholder="Such as their mother"
    autocomplete="off"
  />
  <div class="field-pair">
    <Field label="Earliest year" inputmode="numeric" value={edit @details.earliest_year} required/>
    <Field label="Latest year" inputmode="numeric" value={edit @details.latest_year} required/>
  </div>
  <p class="muted">
    "Be generous with the years. Twice the range takes only about one more question."
  </p>
}
