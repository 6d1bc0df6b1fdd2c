// The buttons that move a case along. The server says which of them this user gets.
import calls
import icons { Icon }
import router
import widgets/dialog
import widgets/menus
import widgets/toasts
import ../../share/months
import ../../src/case_view { CaseView }
import ../../src/cases
import ../../src/review { Reason }
import ./case_forms { DetailsDialog, HandOverDialog }

type OpenDialog = send_back | details | hand_over

pub view CaseActions(case: CaseView) {
  live decision = calls.deciding_on(case.basis)
  var open: OpenDialog? = none

  fn approve() {
    detail = "{estimate_in_words(case)} An approval can never be changed."
    if await dialog.confirm(
      "Approve the estimate for {case.basis.details.name}?",
      detail,
      accept: "Approve for good",
    ) {
      await Server.review.approve(@decision.seen)
      toasts.show("The estimate is approved.", kind: :success)
    }
  }

  fn delete() {
    title = "Delete the case of {case.basis.details.name}?"
    if await dialog.confirm(
      title,
      "Its answers go with it.",
      accept: "Delete",
      is_destructive: true,
    ) {
      await Server.cases.delete(@decision.seen)
      router.replace("/")
    }
  }

  <div class="row screen-only">
    if case.allowed.has(:work_on) or case.allowed.has(:hand_over) {
      <menus.Menu class="ghost icon" aria-label="More">
        view label() { <Icon name={icons.ellipsis}/> }
        if case.allowed.has(:hand_over) {
          <menus.MenuItem on.click={@open = :hand_over}>"Hand to another registrar"</menus.MenuItem>
        }
        if case.allowed.has(:work_on) {
          <menus.MenuItem on.click={@open = :details}>"Edit details and years"</menus.MenuItem>
        }
        if case.allowed.has(:delete) {
          <menus.MenuItem on.click={await delete()}>"Delete the case"</menus.MenuItem>
        }
      </menus.Menu>
    }
    if case.allowed.has(:work_on) {
      <button
        class.primary={case.next_prompt is none}
        disabled={case.basis.clues.is_empty()}
        on.click={
          await Server.review.submit(@decision.seen)
          toasts.show("The case has been sent for approval.", kind: :success)
        }
      >
        <Icon name={icons.send}/>"Send for approval"
      </button>
    }
    if case.allowed.has(:take_back) {
      <button on.click={await Server.review.take_back(@decision.seen)}>"Take back"</button>
    }
    if case.allowed.has(:decide) {
      <button on.click={@open = :send_back}>"Send back"</button>
      <button class="primary" on.click={await approve()}>
        <Icon name={icons.stamp}/>"Approve"
      </button>
    }
    if case.status is :approved {
      <button on.click={Window.print()}><Icon name={icons.printer}/>"Print"</button>
    }
  </div>
  match @open {
    some(:send_back) => <SendBackDialog
      on.send={await Server.review.send_back(@decision.seen, value)}
      on.close={@open = none}
    />
    some(:details) => <DetailsDialog
      id={case.basis.id}
      details={case.basis.details}
      on.close={@open = none}
    />
    some(:hand_over) => <HandOverDialog
      on.choose={await Server.review.hand_over(@decision.seen, value)}
      on.close={@open = none}
    />
    none => {}
  }
}

fn estimate_in_words(case: CaseView) -> Text {
  listed = months.runs(case.basis.best_months).map(run => run.label()).join(", ")
  count = case.basis.best_months.size
  if count == 1 {
    "The estimate is {listed}."
  } else {
    "{count} months fit equally well: {listed}."
  }
}

view SendBackDialog(on.send: Reason, on.close) {
  fn send(reason: Reason) {
    await on.send(reason)
    await on.close()
  }

  <dialog.Dialog aria-label="Send the case back" on.close={on.close()}>
    <h2>"Send the case back"</h2>
    <form on.submit={await send(form)}>
      <div>
        <label>
          "What should the registrar do?" <textarea name="reason" required autofocus></textarea>
        </label>
      </div>
      <footer>
        <button type="button" on.click={on.close()}>"Cancel"</button>
        <button class="primary">"Send to the registrar"</button>
      </footer>
    </form>
  </dialog.Dialog>
}
