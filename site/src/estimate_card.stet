// The estimate in words, with every month that's in it.
import ../../share/estimate
import ../../share/months
import ../../src/case_view { CaseView }

pub view EstimateCard(case: CaseView) {
  live best = case.basis.best_months
  live disagreeing = case.basis.clues.count(clue => clue.verdict(@best).disagrees())

  <section class="card stack estimate" aria-label="Estimate">
    <p class="eyebrow">
      match case.status {
        :interviewing | :sent_back => "Estimate so far"
        :waiting => "Proposed estimate"
        :approved => "Approved estimate"
      }
    </p>
    if @best is [only] {
      <h2>"{months.name(months.of_year(only))} {months.year_of(only)}"</h2>
    } else {
      <h2>"{@best.size.with_commas()} months fit equally well"</h2>
      <ul class="runs">
        for run in months.runs(@best) key run.first { <li>{run.label()}</li> }
      </ul>
    }
    <p class="muted support" role="status">{support(case)}</p>
    if @disagreeing > 0 {
      <p class="alert warning">
        "{@disagreeing.with_noun("answer disagrees", "answers disagree")}. See the timeline."
      </p>
    }
  </section>
}

fn support(case: CaseView) -> Text {
  counted = case.basis.clues.count(clue => clue.counts())
  if counted == 0 { return "No answer has narrowed the range." }

  // Every month of the estimate fits the same number of answers.
  fitting = estimate.score(case.basis.clues, case.basis.best_months[0])
  subject = if case.basis.best_months.size == 1 { "It" } else { "Each" }
  range = case.basis.range.size().with_noun("month", "months")
  "{subject} fits {fitting} of {counted.with_noun("answer", "answers")}. The range began with {range}."
}
