// Where things go on the timeline. Its `window` is the run of months that's drawn.
import ../../share/estimate { Clue }
import ../../share/months { Month, Span }

pub fn left_percent(window: Span, span: Span) -> F64 { percent(window, span.first - window.first) }
pub fn width_percent(window: Span, span: Span) -> F64 { percent(window, span.size()) }

fn percent(window: Span, count: Int) -> F64 { F64(count) * 100.0 / F64(window.size()) }

// The estimate with a few months on each side, in whole years where the range has them.
pub fn close_up(range: Span, best: [Month]) -> Span {
  // Closing up never hides a month of the estimate.
  claim if (every month in best { range.has(month) })
      and every i in 1..best.size { best[i - 1] < best[i] } {
    every month in best { result.has(month) }
  }

  (some(first), some(last)) = (best.first(), best.last()) else return range
  Span {
    first: max(range.first, (first - 3) / 12 * 12),
    last: min(range.last, (last + 3) / 12 * 12 + 11),
  }
}

// The Januaries to label, of which there's room for a dozen. One at the very end has no room.
pub fn year_ticks(window: Span) -> List<Span> {
  step = [1, 2, 5, 10].first_where(years => window.size() <= years * 12 * 12) else 20
  januaries = window.months().filter(month => month % (step * 12) == 0)
  ticks = januaries.map(month => Span { first: month, last: month })
  ticks.filter(tick => left_percent(window, tick) < 96.0)
}

// Neighboring months that fit the same number of answers.
pub data Bar { span: Span, score: Int }

pub fn bars(window: Span, clues: [Clue]) -> List<Bar> {
  // Each month is under a bar, whose score is how many answers that month fits.
  claim every month: Month {
    window.has(month) == any bar in result { bar.span.has(month) }
  }

  claim every bar in result {
    every month: Month {
      if bar.span.has(month) { bar.score == estimate.score(clues, month) }
    }
  }

  var all = List<Bar>()
  for month in window.first..=window.last {
    invariant if all.last() is some(bar) {
      bar.span.last == month - 1
    } else {
      month == window.first
    }

    invariant every done: Month {
      (window.first <= done < month) == any bar in all { bar.span.has(done) }
    }

    invariant every bar in all {
      every done: Month {
        if bar.span.has(done) { bar.score == estimate.score(clues, done) }
      }
    }

    score = estimate.score(clues, month)
    if all.last()?.score == score {
      all[all.size - 1].span.last = month
    } else {
      all.push(Bar { span: Span { first: month, last: month }, score })
    }
  }

  all
}

pub fn runs_where(window: Span, is_included: fn(Month) -> Bool) -> List<Span> {
  months.runs(window.months().filter(is_included))
}
