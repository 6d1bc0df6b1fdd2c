// What an interview's answers say about the month of birth.
import ./gaps { Gap }
import ./landmarks { Landmark, LandmarkName, Note, Season, Timing }
import ./months { Month, Span }

pub table Reply | label: Str {
  before        | "Before"
  during        | "During"
  after         | "After"
  not_during    | "Not during"
  dont_know     | "Don't know"
}

pub fn Reply.takes_gap(self) -> Bool { self is :before | :after }

// The replies to choose from, apart from "don't know", which any question allows.
pub fn replies_to(timing: Timing) -> List<Reply> {
  // Whenever the birth was, there's a true reply to choose.
  claim every month: Month {
    any reply in result { allows(timing, reply, month) }
  }

  claim every reply: Reply {
    result.has(reply)
      == if timing is :event(_) {
        reply is :before | :during | :after
      } else {
        reply is :during | :not_during
      }
  }

  match timing {
    :event(_) => [:before, :during, :after]
    :season(_) => [:during, :not_during]
  }
}

// Whether someone born in `month` could truthfully give this reply. An event seldom begins or ends
// with its month, so the months at its edges fit more than one reply.
pub fn allows(timing: Timing, reply: Reply, month: Month, gap: Gap? = none) -> Bool {
  match (timing, reply) {
    (:event(span), :before) => is_within(gap, span.first - month)
    (:event(span), :during) => span.has(month)
    (:event(span), :after) => is_within(gap, month - span.last)
    (:season(season), :during) => season.has(months.of_year(month))
    (:season(season), :not_during) => not season.has(months.of_year(month))
    else => false
  }
}

fn is_within(gap: Gap?, months_away: Int) -> Bool {
  if gap is some(given) { given.has(months_away) } else { months_away >= 0 }
}

// An answer, together with the landmark that it's about. `asked_as` is the name that it was asked
// by, if that's known to be another.
pub data Clue {
  landmark: Landmark,
  reply: Reply,
  remark: Note = "",
  asked_as: LandmarkName? = none,
  gap: Gap? = none,
  is_gap_unknown: Bool = false,  // Its follow-up got "don't know".
}

pub fn Clue.counts(self) -> Bool {
  claim result == not (@reply is :dont_know or @landmark.is_withdrawn)

  @reply != :dont_know and not @landmark.is_withdrawn
}

pub fn Clue.fits(self, month: Month) -> Bool {
  claim result
    == (allows(@landmark.timing, @reply, month, gap: @gap) and not @landmark.is_withdrawn)

  @counts() and allows(@landmark.timing, @reply, month, gap: @gap)
}

// How many of the answers this month fits.
pub fn score(clues: [Clue], month: Month) -> Int {
  // Each answer has one vote, however early or late it was given.
  claim result == clues.sum(clue => vote(clue, month))

  clues.count(clue => clue.fits(month))
}

spec fn vote(clue: Clue, month: Month) -> Int {
  if clue.reply is :dont_know or clue.landmark.is_withdrawn { return 0 }
  if allows(clue.landmark.timing, clue.reply, month, gap: clue.gap) { 1 } else { 0 }
}

spec fn is_best(range: Span, clues: [Clue], month: Month) -> Bool {
  range.first <= month <= range.last and every other: Month {
    if range.first <= other <= range.last { score(clues, other) <= score(clues, month) }
  }
}

fn a_best_month(range: Span, clues: [Clue]) -> Month {
  claim is_best(range, clues, result)

  var best = range.first
  for month in range.first..=range.last {
    if score(clues, month) > score(clues, best) { best = month }
  }

  best
}

// The estimate: the months of the range that fit the most answers, in order.
pub fn best_months(range: Span, clues: [Clue]) -> List<Month> {
  claim every month: Month { result.has(month) == is_best(range, clues, month) }
  claim every i in 1..result.size { result[i - 1] < result[i] }
  claim not result.is_empty()

  top_score = score(clues, a_best_month(range, clues))
  var best = List<Month>()
  for month in range.first..=range.last {
    invariant every done: Month {
      best.has(done) == (range.first <= done < month and score(clues, done) == top_score)
    }

    if score(clues, month) == top_score { best.push(month) }
  }

  best
}

// The nearest month outside the range that the widest range, up to `opened_in`, would have in its
// estimate.
pub fn left_out(range: Span, clues: [Clue], opened_in: Month) -> Month? {
  claim if result is some(month) {
    not range.has(month) and month <= max(opened_in, range.last) and every inside: Month {
      if range.has(inside) { score(clues, inside) <= score(clues, month) }
    }
  }

  claim if result is none {
    every month: Month {
      if month <= opened_in and not range.has(month) {
        any inside: Month {
          range.has(inside) and score(clues, inside) > score(clues, month)
        }
      }
    }
  }

  widest = Span { first: months.earliest, last: max(opened_in, range.last) }
  outside = best_months(widest, clues).filter(month => not range.has(month))
  outside.min_by(month => max(range.first - month, month - range.last))
}

// An answer that's `disputed` fits only some months of the estimate, so other answers pull just as
// hard another way. One that's `outvoted` fits none of them.
pub type Verdict = agrees | disputed | outvoted | not_counted

pub fn Verdict.disagrees(self) -> Bool { self is :disputed | :outvoted }

pub fn Clue.verdict(self, best: [Month]) -> Verdict {
  claim result.disagrees() == (@counts() and any month in best { not @fits(month) })
  claim (result is :not_counted) == not @counts()
  claim if result.disagrees() {
    (result is :outvoted) == every month in best { not @fits(month) }
  }

  if not @counts() { return :not_counted }
  if best.all(month => @fits(month)) { return :agrees }
  if best.any(month => @fits(month)) { :disputed } else { :outvoted }
}

// An answer that counts can still fit no month, if its gap lies wholly before 1900.
pub fn Clue.fits_some_month(self) -> Bool {
  claim result == any month: Month { @fits(month) }

  // From the first month that it allows, only a season comes round again, so a year is enough.
  a_year = year_from(@earliest_month())
  prove every month: Month {
    if @fits(month) { @fits(a_year.months()[(month - a_year.first) % 12]) }
  }

  a_year.months().any(month => @fits(month))
}

// Whether these two answers can't both be true, whenever the birth was.
pub fn Clue.contradicts(self, other: Clue) -> Bool {
  claim result
    == (@counts()
      and other.counts()
      and every month: Month { not (@fits(month) and other.fits(month)) })

  if not @counts() or not other.counts() { return false }

  // From the first month that both allow, only seasons come round again, so a year is enough.
  first = max(@earliest_month(), other.earliest_month())
  a_year = year_from(first)
  prove every month: Month {
    if @fits(month) and other.fits(month) {
      spec sooner = a_year.months()[(month - first) % 12]
      @fits(sooner) and other.fits(sooner)
    }
  }

  not a_year.months().any(month => @fits(month) and other.fits(month))
}

fn year_from(first: Month) -> Span { Span { first, last: min(first + 11, months.latest) } }

fn Clue.earliest_month(self) -> Month {
  claim every month: Month {
    if @fits(month) { result <= month }
  }

  // A gap can reach past either end of the months that there are.
  match (@landmark.timing, @reply) {
    (:event(span), :before) if @gap is some(gap) =>
      max(span.first - gap.farthest(), months.earliest)
    (:event(span), :during) => span.first
    (:event(span), :after) => min(span.last + (@gap?.nearest() else 0), months.latest)
    else => months.earliest
  }
}

// Wherever in an interview "don't know" is said, the estimate is what it would be without it. The
// same goes for an answer about something that has been withdrawn.
pub proof fn dont_know_never_shifts(
  range: Span,
  earlier: [Clue],
  shrug: Clue,
  later: [Clue],
  with_it: [Clue],
  without: [Clue],
) {
  require shrug.reply == :dont_know or shrug.landmark.is_withdrawn
  require identical(with_it, earlier + [shrug] + later) and identical(without, earlier + later)
  claim every month: Month {
    best_months(range, with_it).has(month) == best_months(range, without).has(month)
  }
}

// Nobody's estimate depends on the order in which they were asked.
pub proof fn order_never_matters(range: Span, clues: [Clue], reordered: [Clue]) {
  require is_permutation(reordered, clues)
  claim every month: Month {
    best_months(range, reordered).has(month) == best_months(range, clues).has(month)
  }
}

// A day is a month and a day of that month. Whichever days an event began and ended on, the reply
// that's true of the day of birth fits its month, and no reply fits a month on its wrong side.
pub proof fn replies_agree_with_days(
  span: Span,
  began_on: Int,
  ended_on: Int,
  born: Month,
  on: Int,
) {
  spec is_before = born < span.first or (born == span.first and on < began_on)
  spec is_after = born > span.last or (born == span.last and on > ended_on)
  claim if is_before { allows(:event(span), :before, born) }
  claim if is_after { allows(:event(span), :after, born) }
  claim if not is_before and not is_after { allows(:event(span), :during, born) }
  claim if born < span.first {
    every reply: Reply { allows(:event(span), reply, born) == (reply == :before) }
  }

  claim if born > span.last {
    every reply: Reply { allows(:event(span), reply, born) == (reply == :after) }
  }

  // While a long event goes on, only its first month may be before it, and only its last after it.
  claim if born > span.first { not allows(:event(span), :before, born) }
  claim if born < span.last { not allows(:event(span), :after, born) }
  claim not allows(:event(span), :not_during, born) and not allows(:event(span), :dont_know, born)
}

// How many months are completed from one day to a later one, as an age is counted.
spec fn completed_months(from: Month, from_day: Int, to: Month, to_day: Int) -> Int {
  to - from - if to_day < from_day { 1 } else { 0 }
}

spec fn is_true_of(gap: Gap, completed: Int) -> Bool {
  units = if gap.unit is :years { completed / 12 } else { completed }
  completed >= 0 and gap.lowest <= units <= (gap.highest else gap.lowest)
}

// Whichever days they fell on, a gap that's true of the child's age when the event began, or of the
// time from its end to the birth, fits the month of birth.
pub proof fn gaps_agree_with_days(
  span: Span,
  began_on: Int,
  ended_on: Int,
  born: Month,
  on: Int,
  gap: Gap,
) {
  claim if is_true_of(gap, completed_months(born, on, span.first, began_on)) {
    allows(:event(span), :before, born, gap: gap)
  }

  claim if is_true_of(gap, completed_months(span.last, ended_on, born, on)) {
    allows(:event(span), :after, born, gap: gap)
  }
}

// A gap fits just the months at its distance, and so never one that the bare reply rules out.
pub proof fn gaps_count_from_the_edges(span: Span, gap: Gap, month: Month) {
  claim allows(:event(span), :before, month, gap: gap) == gap.has(span.first - month)
  claim allows(:event(span), :after, month, gap: gap) == gap.has(month - span.last)
  claim every reply: Reply {
    if allows(:event(span), reply, month, gap: gap) { allows(:event(span), reply, month) }
  }
}

// A month is either in a season or out of it, so just one reply fits.
pub proof fn one_reply_fits_a_season(season: Season, born: Month) {
  spec true_reply = if season.has(born % 12) { Reply.during } else { Reply.not_during }
  claim every reply: Reply {
    allows(:season(season), reply, born) == (reply == true_reply)
  }
}

// Someone whose answers are all true is never given an estimate that leaves out their real month,
// and none of their answers is marked as disagreeing.
pub proof fn the_truth_is_never_ruled_out(range: Span, clues: [Clue], born: Month) {
  require range.has(born)
  require every clue in clues { not clue.counts() or clue.fits(born) }
  claim best_months(range, clues).has(born)
  claim every clue in clues { not clue.verdict(best_months(range, clues)).disagrees() }
}
