// The interview's card, which shows what to ask now.
import ../../share/estimate { Clue }
import ../../share/questions
import ../../share/suggested_events
import ../../src/calendar
import ../../src/case_view { CaseView }
import ./follow_up_form { FollowUpForm }
import ./held_prompt { held_prompt }
import ./question_form { QuestionForm }
import ./question_picker { QuestionPicker }

pub view QuestionCard(case: CaseView) {
  live held = held_prompt(case)
  live landmarks = Server.calendar.list()
  live family = case.basis.family_events
  live unasked = ((@landmarks else []) + @family.map(it => it.landmark())).filter(
    it => questions.is_unasked(it, case.basis.clues)
  )

  <section class="card stack wide question" aria-label="Interview">
    <p class="eyebrow">
      match @held.prompt {
        some(:question(_)) => "Question {case.basis.clues.size + 1}"
        some(:follow_up(_)) => "Follow-up"
        some(:suggested_event(_)) | none => "Interview"
      }
    </p>
    match @held.prompt {
      some(:question(landmark)) => {
        if @landmarks is none
            or @held.is_answered
            or @unasked.any(it => it.id == landmark.id and it.name == landmark.name) {
          <QuestionForm
            key={@held.turn}
            case={case}
            landmark={@unasked.first_where(it => it.id == landmark.id) else landmark}
            on.begin={@held.begin()}
          />
        } else {
          <Overtaken name={landmark.name} on.next={@held.go_to_next()}/>
        }
      }
      some(:follow_up(clue)) => {
        landmark = case.basis.clues.first_where(it => it.landmark.id == clue.landmark.id)?.landmark
          else clue.landmark
        if landmark.name == clue.landmark.name and not landmark.is_withdrawn {
          <FollowUpForm
            key={@held.turn}
            case_id={case.basis.id}
            clue={Clue { ..clue, landmark }}
            on.begin={@held.begin()}
          />
        } else {
          <Overtaken name={clue.landmark.name} on.next={@held.go_to_next()}/>
        }
      }
      some(:suggested_event(landmark)) => {
        <h2>{suggested_events.wording(landmark)}</h2>
        <div>
          <button class="primary" on.click={@held.pick(landmark)}>"Ask that question"</button>
        </div>
      }
      none => <NothingToAsk has_answers={not case.basis.clues.is_empty()}/>
    }
    if not @unasked.is_empty() {
      <QuestionPicker unasked={@unasked} family={@family} on.pick={@held.pick(value)}/>
    }
  </section>
}

view Overtaken(name: Str, on.next) {
  <h2>"The question about {name} has just been reworded or withdrawn."</h2>
  <div><button on.click={on.next()}>"Go to the next question"</button></div>
}

view NothingToAsk(has_answers: Bool) {
  if has_answers {
    <h2>"Nothing else in the calendar can narrow this down."</h2>
    <p class="muted">
      "Send the case for approval, or ask about something else to check the answers."
    </p>
  } else {
    <h2>"The calendar has nothing for these years."</h2>
    <p class="muted">
      "A supervisor needs to add events or seasons before the interview can begin."
    </p>
  }
}
