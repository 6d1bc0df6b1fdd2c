// Once the questions have run out, choosing which answer to ask for a gap.
import ./estimate { Clue }
import ./months { Month }

// With a second gap, each checks the other.
const enough_gaps = 2

pub fn wording(clue: Clue) -> Text {
  if clue.reply is :before {
    "How old was the child when {clue.landmark.name} began?"
  } else {
    "How long after {clue.landmark.name} ended was the birth?"
  }
}

pub fn gap_count(clues: [Clue]) -> Int {
  clues.count(clue => clue.counts() and clue.gap is not none)
}

// The month that this answer's gap would count from, or none if it isn't to be asked for one.
fn open_edge(clue: Clue) -> Month? {
  claim (result is not none)
    == (clue.landmark.timing is :event(_)
      and not clue.landmark.is_withdrawn
      and clue.reply is :before | :after
      and clue.gap is none
      and not clue.is_gap_unknown)

  claim if result is some(edge) and clue.landmark.timing is :event(span) {
    edge == if clue.reply is :before { span.first } else { span.last }
  }

  if not clue.counts() or clue.gap is not none or clue.is_gap_unknown { return none }
  match (clue.landmark.timing, clue.reply) {
    (:event(span), :before) => span.first
    (:event(span), :after) => span.last
    else => none
  }
}

fn distance(edge: Month, remaining: [Month]) -> Int {
  claim every month in remaining { result <= (month - edge).abs() }
  claim any month in remaining { result == (month - edge).abs() }

  remaining.map(month => (month - edge).abs()).min() else panic("an estimate is never empty")
}

// The answer whose event is nearest to the remaining months, since a short gap is remembered best.
pub fn next(clues: [Clue], remaining: [Month]) -> Clue? {
  claim (result is none)
    == (clues.count(clue => clue.counts() and clue.gap is not none) >= 2
      or every clue in clues { open_edge(clue) is none })

  // Of two that are equally near, it's the one that was answered first.
  claim if result is some(chosen) {
    any i, clue in clues {
      clue == chosen and open_edge(clue) is some(edge) and every j, other in clues {
        if open_edge(other) is some(other_edge) {
          distance(edge, remaining) < distance(other_edge, remaining)
            or (distance(edge, remaining) == distance(other_edge, remaining) and i <= j)
        }
      }
    }
  }

  // Nobody is asked for a gap that they've given, or have said that they don't know.
  claim if result is some(chosen) { chosen.gap is none and not chosen.is_gap_unknown }

  if gap_count(clues) >= enough_gaps { return none }
  var nearest: (Int, Int)? = none  // A position in `clues`, and its distance.
  for i, clue in clues {
    invariant if nearest is some((at, least)) {
      0 <= at < i and open_edge(clues[at]) is some(edge) and least == distance(edge, remaining)
    }

    invariant every j in 0..i {
      if open_edge(clues[j]) is some(edge) {
        nearest is some((at, least))
          and (least < distance(edge, remaining)
            or (least == distance(edge, remaining) and at <= j))
      }
    }

    away = distance(open_edge(clue) else continue, remaining)
    if nearest is some((_, least)) and least <= away { continue }
    nearest = (i, away)
  }

  clues[(try nearest).0]
}
