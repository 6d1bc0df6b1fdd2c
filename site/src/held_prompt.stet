// When the interview keeps what's on its screen, and when it moves on.
import ../../share/estimate { Clue }
import ../../share/landmarks { Landmark }
import ../../share/prompts { Prompt }
import ../../src/case_view { CaseView }

// Once a question or a follow-up is on the screen it stays until it's answered, even if a change to
// the calendar brings a better one. Otherwise an answer could be filed under a question that nobody
// asked.
pub helper held_prompt(case: CaseView) {
  pub var prompt = case.next_prompt
  var is_begun = false  // The registrar has picked it, or typed what was said or a gap.

  // The form starts over at each turn. A pick isn't a new turn, since a memory is often typed
  // before it's looked up.
  pub var turn = 0

  pub live is_answered = @prompt is some(held) and is_over(held, case.basis.clues)

  // Nobody is being asked anything yet, so there's nothing to hold.
  task follow_calendar {
    restart on case.next_prompt

    if @prompt is none | some(:suggested_event(_)) { @prompt = case.next_prompt }
  }

  // A change to the case itself brings the best question, unless this one has been begun.
  task follow_case {
    restart on case.basis.revision, case.basis.clues.size

    if @is_answered or not @is_begun { go_to_next() }
  }

  pub fn go_to_next() {
    (@prompt, @is_begun) = (case.next_prompt, false)
    @turn += 1
  }

  pub fn begin() { @is_begun = true }
  pub fn pick(landmark: Landmark) { (@prompt, @is_begun) = (:question(landmark), true) }
}

// A follow-up is also over once the answer that it's about is removed, or has another reply.
fn is_over(prompt: Prompt, clues: [Clue]) -> Bool {
  match prompt {
    :question(landmark) | :suggested_event(landmark) =>
      clues.any(clue => clue.landmark.id == landmark.id)
    :follow_up(asked) => {
      clue = clues.first_where(it => it.landmark.id == asked.landmark.id) else return true
      clue.reply != asked.reply or clue.gap is not none or clue.is_gap_unknown
    }
  }
}

// After a reload or Back, Stet puts typing back in the form that has the same key. So a form's key
// has to tell its question from every other, and from the same one in other words.
pub fn typing_key(case_id: Str, about: Landmark, wording: Str) -> Text {
  "{case_id} {about.id} {wording}"
}
