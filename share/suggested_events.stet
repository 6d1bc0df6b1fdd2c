// Seasons give a month but no year. If no question is left, and there's no "before" or "after" to
// follow up, a gap from an event that hasn't been asked about can still give one.
import ./estimate { Clue }
import ./landmarks { Landmark }
import ./months { Month, Span }
import ./questions { is_unasked }

pub fn wording(event: Landmark) -> Text {
  "Asking how long before or after {event.name} could narrow it."
}

// The fewest months from any month of the event to any that remains.
fn distance(dates: Span, remaining: [Month]) -> Int {
  claim every month in remaining {
    every during: Month {
      if dates.has(during) { result <= (month - during).abs() }
    }
  }

  claim any month in remaining {
    result == (month - month.clamp(dates.first, dates.last)).abs()
  }

  remaining.map(month => max(0, max(dates.first - month, month - dates.last))).min()
    else panic("an estimate is never empty")
}

// The unasked event that's nearest to the `remaining` months, which are in order.
pub fn next(landmarks: [Landmark], clues: [Clue], remaining: [Month]) -> Landmark? {
  claim (result is not none)
    == ((every clue in clues { not (clue.counts() and clue.reply is :before | :after) })
      and remaining[remaining.size - 1] - remaining[0] >= 12
      and any other in landmarks { other.timing is :event(_) and is_unasked(other, clues) })

  // Of two that are equally near, it's the one that began first, or else that ended first.
  claim if result is some(chosen) {
    landmarks.has(chosen)
      and is_unasked(chosen, clues)
      and chosen.timing is :event(dates)
      and every other in landmarks {
        if other.timing is :event(others) and is_unasked(other, clues) {
          (distance(dates, remaining), dates.first, dates.last)
            <= (distance(others, remaining), others.first, others.last)
        }
      }
  }

  if remaining[remaining.size - 1] - remaining[0] < 12 { return none }
  if clues.any(clue => clue.counts() and clue.reply.takes_gap()) { return none }
  events = landmarks.filter(it => it.timing is :event(_) and is_unasked(it, clues))
  events.min_by(event => {
    :event(dates) = event.timing else never
    (distance(dates, remaining), dates.first, dates.last)
  })
}
