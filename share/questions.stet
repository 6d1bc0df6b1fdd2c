// Choosing the question that best halves the remaining months.
import ./estimate { Clue, Reply, allows, replies_to }
import ./gaps { Gap }
import ./landmarks { Landmark, Timing }
import ./months { Month, Span }

pub fn wording(landmark: Landmark) -> Text {
  match landmark.timing {
    :event(_) => "Was the birth before, during or after {landmark.name}?"
    :season(_) => "Was the birth during {landmark.name}?"
  }
}

// How many of the remaining months fit this reply.
pub fn months_left(timing: Timing, reply: Reply, remaining: [Month], gap: Gap? = none) -> Int {
  claim result == remaining.filter(month => allows(timing, reply, month, gap: gap)).size

  remaining.count(month => allows(timing, reply, month, gap: gap))
}

// How many months the least helpful reply would leave.
fn most_left(timing: Timing, remaining: [Month]) -> Int {
  claim every reply: Reply { months_left(timing, reply, remaining) <= result }
  claim any reply: Reply { months_left(timing, reply, remaining) == result }

  during = months_left(timing, :during, remaining)
  match timing {
    :event(_) => max(
      during,
      max(months_left(timing, :before, remaining), months_left(timing, :after, remaining)),
    )
    :season(_) => max(during, months_left(timing, :not_during, remaining))
  }
}

pub fn can_narrow(timing: Timing, remaining: [Month]) -> Bool {
  claim result == any reply: Reply { 0 < months_left(timing, reply, remaining) < remaining.size }

  replies_to(timing).any(reply => 0 < months_left(timing, reply, remaining) < remaining.size)
}

pub fn is_unasked(landmark: Landmark, clues: [Clue]) -> Bool {
  claim result
    == (not landmark.is_withdrawn and every clue in clues { clue.landmark.id != landmark.id })

  not landmark.is_withdrawn and not clues.any(clue => clue.landmark.id == landmark.id)
}

fn is_worth_asking(landmark: Landmark, clues: [Clue], remaining: [Month]) -> Bool {
  is_unasked(landmark, clues) and can_narrow(landmark.timing, remaining)
}

// The landmark that best halves the remaining months, or none if nothing can narrow them.
pub fn next(landmarks: [Landmark], clues: [Clue], remaining: [Month]) -> Landmark? {
  claim (result is none) == every other in landmarks {
    not is_unasked(other, clues) or not can_narrow(other.timing, remaining)
  }

  claim if result is some(chosen) {
    landmarks.has(chosen) and can_narrow(chosen.timing, remaining) and every other in landmarks {
      if is_unasked(other, clues) and can_narrow(other.timing, remaining) {
        most_left(chosen.timing, remaining) <= most_left(other.timing, remaining)
      }
    }
  }

  // Nobody is asked the same thing twice, or about something that has been withdrawn.
  claim if result is some(chosen) {
    not chosen.is_withdrawn and every clue in clues { clue.landmark.id != chosen.id }
  }

  candidates = landmarks.filter(landmark => is_worth_asking(landmark, clues, remaining))
  candidates.min_by(landmark => most_left(landmark.timing, remaining))
}

// The count that a question is chosen by, and that its buttons show, comes true: after that reply,
// the estimate has just so many months, and they're the ones that fit it.
pub proof fn months_left_comes_true(range: Span, clues: [Clue], clue: Clue, with_it: [Clue]) {
  spec remaining = estimate.best_months(range, clues)
  spec left = months_left(clue.landmark.timing, clue.reply, remaining, gap: clue.gap)

  require identical(with_it, clues + [clue]) and not clue.landmark.is_withdrawn and left > 0

  claim every month: Month {
    estimate.best_months(range, with_it).has(month) == (remaining.has(month) and clue.fits(month))
  }

  claim estimate.best_months(range, with_it).size == left

  spec fitting =
    remaining.filter(month => allows(clue.landmark.timing, clue.reply, month, gap: clue.gap))
  prove every month: Month {
    fitting.has(month) == (remaining.has(month) and clue.fits(month))
  }

  prove every month: Month {
    estimate.score(with_it, month)
      == estimate.score(clues, month) + if clue.fits(month) { 1 } else { 0 }
  }

  prove fitting.has(fitting[0])
  prove every month: Month {
    estimate.best_months(range, with_it).has(month) == fitting.has(month)
  }

  proof same_members_sorted(estimate.best_months(range, with_it), fitting, (a, b) => a < b)
}
