// The dialog that changes an answer or removes it.
import calls
import editing { Draft }
import widgets/dialog
import widgets/toasts
import ../../share/estimate { Clue }
import ../../share/questions
import ../../src/interview { Asked, Response }
import ./gap_fields { OptionalGap }
import ./layout { Field }

pub view AnswerDialog(case_id: Text, clue: Clue, on.close) {
  // The dialog goes on asking what it opened with, even if that's renamed meanwhile.
  var landmark = clue.landmark
  live asked = Asked { landmark_id: @landmark.id, name: @landmark.name }

  live saved = Response { reply: clue.reply, remark: clue.remark, gap: clue.gap }
  live decision = calls.deciding_on(@saved)
  var draft = Draft.of(@saved)
  live takes_gap = @draft.reply.value() is some(reply) and reply.takes_gap()

  fn remove() {
    has_typing = @draft.value() != @saved
    await Server.interview.remove(case_id, clue.landmark.id, @decision.seen)
    if has_typing {
      toasts.show("The answer was removed, so your change to it wasn't saved.", kind: :warning)
    }

    await on.close()
  }

  <dialog.Dialog aria-label="Change an answer" on.close={on.close()}>
    <h2>{questions.wording(@landmark)}</h2>
    <form
      edits={edit @draft}
      key={clue.landmark.id}
      on.submit={
        await Server.interview.change(case_id, @asked, form)
        on.close()
      }
    >
      <label>
        "Answer"
        <select
          value={edit @draft.reply}
          on.change={if not @takes_gap { @draft.gap.switch(false) }}
        >
          for reply in estimate.replies_to(clue.landmark.timing) + [:dont_know] key reply {
            <option value={reply.name}>{reply.label}</option>
          }
        </select>
      </label>
      if @takes_gap or @draft.gap.is_on() { <OptionalGap gap={edit @draft.gap}/> }
      <Field label="What they said" value={edit @draft.remark} autocomplete="off"/>
      <p class="muted">"The earlier answer stays in the case's history."</p>
      <footer>
        <button type="button" class="ghost" on.click={await remove()}>"Remove"</button>
        <button type="button" class="end" on.click={on.close()}>"Cancel"</button>
        <button class="primary">"Save"</button>
      </footer>
    </form>
  </dialog.Dialog>
}
