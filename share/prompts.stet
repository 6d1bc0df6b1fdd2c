// What an interview asks next.
import ./estimate { Clue }
import ./follow_ups
import ./landmarks { Landmark }
import ./months { Month }
import ./questions
import ./suggested_events

pub type Prompt =
  | question(Landmark)         // It can narrow the estimate, even with no gap.
  | follow_up(Clue)            // This answer could be given a gap.
  | suggested_event(Landmark)  // It hasn't been asked, and only a gap from it would help.

// Gives none if there's nothing left to ask.
pub fn next(landmarks: [Landmark], clues: [Clue], remaining: [Month]) -> Prompt? {
  spec question = questions.next(landmarks, clues, remaining)
  spec follow_up = follow_ups.next(clues, remaining)
  spec suggested = suggested_events.next(landmarks, clues, remaining)

  // A question comes before either of the others, and neither of those ever hides the other.
  claim match result {
    some(:question(landmark)) => question == landmark
    some(:follow_up(clue)) => question is none and follow_up == clue and suggested is none
    some(:suggested_event(event)) => question is none and follow_up is none and suggested == event
    none => question is none and follow_up is none and suggested is none
  }

  if questions.next(landmarks, clues, remaining) is some(landmark) { return :question(landmark) }
  if follow_ups.next(clues, remaining) is some(clue) { return :follow_up(clue) }
  :suggested_event(try suggested_events.next(landmarks, clues, remaining))
}
