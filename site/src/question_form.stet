// A question, with a button for each reply.
import editing { Draft }
import icons { Icon }
import ../../share/estimate { Reply }
import ../../share/family_events
import ../../share/gaps { Gap }
import ../../share/landmarks { Landmark, Note }
import ../../share/questions
import ../../src/case_view { CaseView }
import ../../src/interview { Asked, Response }
import ./gap_fields { OptionalGap }
import ./held_prompt { typing_key }
import ./layout { Field }

pub view QuestionForm(case: CaseView, landmark: Landmark, on.begin) {
  live asked = Asked { landmark_id: landmark.id, name: landmark.name }
  live is_event = landmark.timing is :event(_)
  live cue = family_events.label_for(case.basis.family_events, landmark) else Text(landmark.cue)
  var gap_draft = Draft<Gap?>.blank()

  // A pick gives this view another `landmark`, and what's been typed has to stay. A new key would
  // clear the form, so it keeps the key of the question that it first showed. That can't put typing
  // back under the wrong question after a reload, since Stet only quotes it once a pick has changed
  // a var around the form (stet doc WEB.typing).
  var first_key = typing_key(case.basis.id, landmark, questions.wording(landmark))

  task drop_gap_for_a_season {
    restart on @is_event

    if not @is_event { @gap_draft.switch(false) }
  }

  fn record(gap: Gap?, reply: Reply, remark: Note) {
    await Server.interview.record(case.basis.id, @asked, Response { reply, remark, gap })
  }

  // allow(unchecked-edit): this only adds an answer, and the server refuses to replace one.
  <form
    edits={edit @gap_draft}
    key={@first_key}
    on.input={on.begin()}
    on.submit={
      await record(form)
      form.reset()  // Another question may have been picked while it was being saved.
    }
  >
    <h2 key={landmark.id} tabindex="-1" autofocus>{questions.wording(landmark)}</h2>
    <p class="cue muted">
      <Icon name={if @is_event { icons.flag } else { icons.sprout }}/>
      <span>"{landmark.timing.label()}. {@cue}"</span>
    </p>

    // Enter presses a form's first button, and typing a remark mustn't choose an answer.
    <button hidden disabled>"No answer"</button>
    <Field label="What they said (optional)" name="remark" autocomplete="off"/>
    if @is_event or @gap_draft.is_on() { <OptionalGap gap={edit @gap_draft}/> }
    <div class="replies">
      for reply in estimate.replies_to(landmark.timing) + [:dont_know] key reply {
        <ReplyButton reply={reply} effect={effect_of(case, landmark, reply, @gap_draft.value())}/>
      }
    </div>
  </form>
}

fn effect_of(case: CaseView, landmark: Landmark, reply: Reply, gap: Gap?) -> Text {
  if gap is not none and not reply.takes_gap() { return "takes no gap" }
  if reply is :dont_know { return "changes nothing" }
  left = questions.months_left(landmark.timing, reply, case.basis.best_months, gap: gap)
  if left == 0 { "would disagree" } else { "leaves {left.with_noun("month", "months")}" }
}

view ReplyButton(reply: Reply, effect: Str) {
  <button
    name="reply"
    value={reply.name}
    aria-label={reply.label}
    class.unsure={reply is :dont_know}
    // The second half of a double click would land on the next question.
    on.click={if event.click_count > 1 { event.prevent_default() }}
  >
    <strong>{reply.label}</strong>
    <small>{effect}</small>
  </button>
}
