// The question to ask now, with a button for each answer.
import editing { Draft }
import icons { Icon }
import text_search
import widgets/combobox
import ../../share/estimate { Clue, Reply }
import ../../share/family_events { FamilyEvent }
import ../../share/follow_ups
import ../../share/gaps { Gap }
import ../../share/landmarks { Landmark, Note }
import ../../share/prompts { Prompt }
import ../../share/questions
import ../../share/suggested_events
import ../../src/calendar
import ../../src/case_view { CaseView }
import ../../src/interview { Asked, Response }
import ./gap_fields { GapFields, OptionalGap }
import ./layout { Field }

// A follow-up is also over once the answer that it's about is removed, or has another reply.
fn is_over(prompt: Prompt, clues: [Clue]) -> Bool {
  match prompt {
    :question(landmark) | :suggested_event(landmark) =>
      clues.any(clue => clue.landmark.id == landmark.id)
    :follow_up(asked) => {
      clue = clues.first_where(it => it.landmark.id == asked.landmark.id) else return true
      clue.reply != asked.reply or clue.gap is not none or clue.is_gap_unknown
    }
  }
}

pub view QuestionCard(case: CaseView) {
  // Once a question is on the screen it stays until it's answered, even if a change to the calendar
  // brings a better one. Otherwise an answer could be filed under a question that nobody asked.
  var held = case.next_prompt
  var is_begun = false  // The registrar has picked it, or typed what was said or a gap.

  // The form starts over after an answer. It stays through a pick, since a memory is often typed
  // before it's looked up.
  var turn = 0

  live is_answered = @held is some(prompt) and is_over(prompt, case.basis.clues)
  live landmarks = Server.calendar.list()
  live family = case.basis.family_events
  live unasked = ((@landmarks else []) + @family.map(it => it.landmark())).filter(
    it => questions.is_unasked(it, case.basis.clues)
  )

  task hold_next {
    restart on case.next_prompt

    if @held is none | some(:suggested_event(_)) { @held = case.next_prompt }
  }

  // A change to the case itself brings the best question, unless this one has been begun.
  task follow_case {
    restart on case.basis.revision, case.basis.clues.size

    if @is_answered or not @is_begun { go_to_next() }
  }

  fn go_to_next() {
    (@held, @is_begun) = (case.next_prompt, false)
    @turn += 1
  }

  fn pick(landmark: Landmark) { (@held, @is_begun) = (:question(landmark), true) }

  <section class="card stack wide question" aria-label="Interview">
    <p class="eyebrow">
      match @held {
        some(:question(_)) => "Question {case.basis.clues.size + 1}"
        some(:follow_up(_)) => "Follow-up"
        some(:suggested_event(_)) | none => "Interview"
      }
    </p>
    if @held is some(:question(landmark)) {
      if @landmarks is none
          or @is_answered
          or @unasked.any(it => it.id == landmark.id and it.name == landmark.name) {
        <QuestionForm
          key={@turn}
          case={case}
          landmark={@unasked.first_where(it => it.id == landmark.id) else landmark}
          on.begin={@is_begun = true}
        />
      } else {
        <Overtaken name={landmark.name} on.next={go_to_next()}/>
      }
    } else if @held is some(:follow_up(clue)) {
      landmark = case.basis.clues.first_where(it => it.landmark.id == clue.landmark.id)?.landmark
        else clue.landmark
      if landmark.name == clue.landmark.name and not landmark.is_withdrawn {
        <FollowUpForm
          key={@turn}
          case_id={case.basis.id}
          clue={Clue { ..clue, landmark }}
          on.begin={@is_begun = true}
        />
      } else {
        <Overtaken name={clue.landmark.name} on.next={go_to_next()}/>
      }
    } else if @held is some(:suggested_event(landmark)) {
      <h2>{suggested_events.wording(landmark)}</h2>
      <div><button class="primary" on.click={pick(landmark)}>"Ask that question"</button></div>
    } else if case.basis.clues.is_empty() {
      <h2>"The calendar has nothing for these years."</h2>
      <p class="muted">
        "A supervisor needs to add events or seasons before the interview can begin."
      </p>
    } else {
      <h2>"Nothing else in the calendar can narrow this down."</h2>
      <p class="muted">
        "Send the case for approval, or ask about something else to check the answers."
      </p>
    }
    if not @unasked.is_empty() {
      <OtherQuestions unasked={@unasked} family={@family} on.pick={pick(value)}/>
    }
  </section>
}

view Overtaken(name: Str, on.next) {
  <h2>"The question about {name} has just been reworded or withdrawn."</h2>
  <div><button on.click={on.next()}>"Go to the next question"</button></div>
}

// After a reload or Back, Stet puts typing back in the form that has the same key. So a form's key
// has to tell its question from every other, and from the same one in other words.
fn typing_key(case_id: Str, about: Landmark, wording: Str) -> Text {
  "{case_id} {about.id} {wording}"
}

view QuestionForm(case: CaseView, landmark: Landmark, on.begin) {
  live asked = Asked { landmark_id: landmark.id, name: landmark.name }
  live is_event = landmark.timing is :event(_)
  live cue = family_events.label_for(case.basis.family_events, landmark) else Text(landmark.cue)
  var gap_draft = Draft<Gap?>.blank()

  // This stays through a pick, so that the typing does. After a pick Stet only quotes it back.
  var begun_as = typing_key(case.basis.id, landmark, questions.wording(landmark))

  task drop_gap_for_a_season {
    restart on @is_event

    if not @is_event { @gap_draft.switch(false) }
  }

  fn record(gap: Gap?, reply: Reply, remark: Note) {
    await Server.interview.record(case.basis.id, @asked, Response { reply, remark, gap })
  }

  // allow(unchecked-edit): this only adds an answer, and the server refuses to replace one.
  <form
    edits={edit @gap_draft}
    key={@begun_as}
    on.input={on.begin()}
    on.submit={
      await record(form)
      form.reset()  // Another question may have been picked while it was being saved.
    }
  >
    <h2 key={landmark.id} tabindex="-1" autofocus>{questions.wording(landmark)}</h2>
    <p class="cue muted">
      <Icon name={if @is_event { icons.flag } else { icons.sprout }}/>
      <span>"{landmark.timing.label()}. {@cue}"</span>
    </p>

    // Enter presses a form's first button, and typing a remark mustn't choose an answer.
    <button hidden disabled>"No answer"</button>
    <Field label="What they said (optional)" name="remark" autocomplete="off"/>
    if @is_event or @gap_draft.is_on() { <OptionalGap gap={edit @gap_draft}/> }
    <div class="replies">
      for reply in estimate.replies_to(landmark.timing) + [:dont_know] key reply {
        <ReplyButton reply={reply} effect={effect_of(case, landmark, reply, @gap_draft.value())}/>
      }
    </div>
  </form>
}

fn effect_of(case: CaseView, landmark: Landmark, reply: Reply, gap: Gap?) -> Text {
  if gap is not none and not reply.takes_gap() { return "takes no gap" }
  if reply is :dont_know { return "changes nothing" }
  left = questions.months_left(landmark.timing, reply, case.basis.best_months, gap: gap)
  if left == 0 { "would disagree" } else { "leaves {left.with_noun("month", "months")}" }
}

view ReplyButton(reply: Reply, effect: Str) {
  <button
    name="reply"
    value={reply.name}
    aria-label={reply.label}
    class.unsure={reply is :dont_know}
    // The second half of a double click would land on the next question.
    on.click={if event.click_count > 1 { event.prevent_default() }}
  >
    <strong>{reply.label}</strong>
    <small>{effect}</small>
  </button>
}

view FollowUpForm(case_id: Text, clue: Clue, on.begin) {
  var draft = Draft<Gap?>.blank().preset((edit gap) => gap.switch(true))

  fn save(gap: Gap?) {
    asked = Asked { landmark_id: clue.landmark.id, name: clue.landmark.name }
    await Server.interview.follow_up(case_id, asked, clue.reply, gap)
  }

  // allow(unchecked-edit): this only adds a gap, and the server refuses to replace one.
  <form
    edits={edit @draft}
    key={typing_key(case_id, clue.landmark, follow_ups.wording(clue))}
    on.input={on.begin()}
    on.submit={await save(form)}
  >
    <h2 tabindex="-1" autofocus>{follow_ups.wording(clue)}</h2>
    <p class="cue muted">
      <Icon name={icons.flag}/>
      <span>
        "{clue.landmark.timing.label()}. They said that the birth was {clue.reply.name} it."
      </span>
    </p>
    <GapFields gap={edit @draft}/>
    <footer>
      // The second half of a double click would land on the next follow-up.
      <button type="button" on.click={if event.click_count <= 1 { await save(none) }}>
        "Don't know"
      </button>
      <button class="primary" on.click={if event.click_count > 1 { event.prevent_default() }}>
        "Save the gap"
      </button>
    </footer>
  </form>
}

// People often offer a memory before they're asked for it.
view OtherQuestions(unasked: List<Landmark>, family: List<FamilyEvent>, on.pick: Landmark) {
  var typed = ""

  <div class="other-questions">
    <combobox.Combobox
      aria-label="Ask about something else"
      placeholder="They remember something else? Search the calendar…"
      text={@typed}
      options={unasked.filter(it => text_search.contains("{it.name} {it.cue}", @typed))}
      on.input={@typed = value}
      on.pick={
        @typed = ""
        on.pick(value)
      }
    >
      view row(landmark) {
        kind = if family_events.with_id(family, landmark.id) is none {
          ""
        } else {
          ", family event"
        }
        "{landmark.name} ({landmark.timing.label()}{kind})"
      }
    </combobox.Combobox>
  </div>
}
