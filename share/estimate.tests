import ./months
import ./samples { event, season, span, years }

fn flood(reply: Reply) -> Clue {
  Clue { landmark: event("flood", "1978-08", "1978-09"), reply }
}

fn fire(reply: Reply) -> Clue {
  Clue { landmark: event("fire", "1979-03", "1979-03"), reply }
}

fn harvest(reply: Reply) -> Clue { Clue { landmark: season("harvest", 10, 0), reply } }

fn estimated(clues: [Clue]) -> List<Text> {
  months.runs(best_months(span("1978-01", "1979-12"), clues)).map(run => run.label())
}

fn verdicts(clues: [Clue]) -> List<Verdict> {
  best = best_months(span("1978-01", "1979-12"), clues)
  clues.map(clue => clue.verdict(best))
}

test "with nothing to go on, the whole range is the estimate" {
  expect estimated([]) == ["Jan 1978 – Dec 1979"]
  expect estimated([flood(:dont_know), harvest(:dont_know)]) == ["Jan 1978 – Dec 1979"]
}

test "an event's first month may be before it, and its last may be after it" {
  expect estimated([flood(:before)]) == ["Jan – Aug 1978"]
  expect estimated([flood(:during)]) == ["Aug – Sep 1978"]
  expect estimated([flood(:after)]) == ["Sep 1978 – Dec 1979"]
}

test "a season comes every year, and may run over the new year" {
  expect estimated([harvest(:during)]) == ["Jan 1978", "Nov 1978 – Jan 1979", "Nov – Dec 1979"]
  expect estimated([harvest(:not_during)]) == ["Feb – Oct 1978", "Feb – Oct 1979"]
}

test "when two answers clash, the months of both stay, and both are marked" {
  clues = [flood(:during), fire(:during), harvest(:not_during)]
  expect estimated(clues) == ["Aug – Sep 1978", "Mar 1979"]
  expect verdicts(clues) == [:disputed, :disputed, :agrees]
}

test "two answers outvote one" {
  clues = [flood(:during), fire(:after), harvest(:during)]
  expect estimated(clues) == ["Nov – Dec 1979"]
  expect verdicts(clues) == [:outvoted, :agrees, :agrees]
}

test "an answer that points outside the range is marked, and narrows nothing" {
  clues = [Clue { landmark: event("war", "1971-03", "1971-12"), reply: :before }]
  expect estimated(clues) == ["Jan 1978 – Dec 1979"] and verdicts(clues) == [:outvoted]
}

test "an answer about a withdrawn landmark isn't counted" {
  var clue = flood(:during)
  clue.landmark.is_withdrawn = true
  clues = [clue, fire(:dont_know)]
  expect estimated(clues) == ["Jan 1978 – Dec 1979"]
  expect verdicts(clues) == [:not_counted, :not_counted]
}

// ## Gaps

fn with_gap(clue: Clue, gap: Gap) -> Clue { Clue { ..clue, gap } }

test "a gap counts back from an event's first month, or on from its last" {
  expect estimated([with_gap(flood(:before), Gap { lowest: 3, unit: :months })])
    == ["Apr – May 1978"]
  expect estimated([with_gap(flood(:after), years(0))]) == ["Sep 1978 – Sep 1979"]
  expect estimated([with_gap(fire(:before), years(1, highest: 2))]) == ["Jan – Mar 1978"]
}

test "an answer with a gap has one vote, and none for the months outside its gap" {
  clues = [with_gap(flood(:after), Gap { lowest: 0, unit: :months }), fire(:after)]
  expect estimated(clues) == ["Sep – Oct 1978", "Mar – Dec 1979"]
  expect verdicts(clues) == [:disputed, :disputed] and clues[0].contradicts(clues[1])
}

test "a gap that reaches past the first or the last month that there is fits none" {
  end = Clue { landmark: event("end", "9999-01", "9999-01"), reply: :after }
  clue = with_gap(each(flood(:before), end), years(99))
  expect estimated([clue]) == ["Jan 1978 – Dec 1979"] and verdicts([clue]) == [:outvoted]
  expect clue.contradicts(clue) and not clue.fits_some_month()
}

test "a gap only contradicts a season that none of its months is in" {
  expect not with_gap(flood(each(:before, :after)), years(5)).contradicts(harvest(:during))
  expect with_gap(flood(:before), Gap { lowest: 3, unit: :months }).contradicts(harvest(:during))
}
