// The timeline: how many answers each month fits, and under that the months that each answer fits.
import icons { Icon }
import ../../share/estimate { Clue, Verdict }
import ../../share/family_events
import ../../share/gaps
import ../../share/months { Span }
import ../../src/case_view { CaseView }
import ./answer_dialog { AnswerDialog }
import ./timeline_scale { bars, close_up, left_percent, runs_where, width_percent, year_ticks }

// Any more months than this are too narrow to label.
const most_labeled_months = 36

pub view Timeline(case: CaseView) {
  var is_close_up = false
  live near = close_up(case.basis.range, case.basis.best_months)
  live window = if @is_close_up { @near } else { case.basis.range }

  <section class="timeline" aria-label="Timeline">
    <header>
      <h2>"Timeline"</h2>
      if @near != case.basis.range {
        <div class="segmented screen-only" role="group" aria-label="Zoom">
          <button aria-pressed={not @is_close_up} on.click={@is_close_up = false}>
            "Whole range"
          </button>
          <button aria-pressed={@is_close_up} on.click={@is_close_up = true}>"Close up"</button>
        </div>
      }
    </header>
    <div>
      <Axis window={@window}/>
      <Scores case={case} window={@window}/>
      for clue in case.basis.clues key clue.landmark.id {
        <ClueLane case={case} clue={clue} window={@window}/>
      }
    </div>
    <ul class="legend">
      <li><span class="best"></span>"Best fit"</li>
      <li><span class="band"></span>"Fits the answer"</li>
      <li class="disagrees"><span class="band"></span>"Fits an answer that disagrees"</li>
      <li><span class="event"></span>"When the event was"</li>
    </ul>
  </section>
}

view Axis(window: Span) {
  <div class="lane axis" aria-hidden="true">
    <div class="track">
      for tick in year_ticks(window) key tick.first {
        <Mark class="year" window={window} span={tick}>"{months.year_of(tick.first)}"</Mark>
      }
      if window.size() <= most_labeled_months {
        for month in window.months() {
          <Mark class="initial" window={window} span={Span { first: month, last: month }}>
            {months.name(months.of_year(month)).first_bytes(1)}
          </Mark>
        }
      }
    </div>
  </div>
}

view Scores(case: CaseView, window: Span) {
  live counted = case.basis.clues.count(clue => clue.counts())

  <div class="lane scores">
    <div>
      <strong>"All answers together"</strong>
      <small class="subline">"A taller month fits more answers."</small>
    </div>
    <div class="track" role="img" aria-label="How many answers each month fits">
      for bar in bars(window, case.basis.clues) key bar.span.first {
        <Mark
          class={if case.basis.best_months.has(bar.span.first) { "bar best" } else { "bar" }}
          window={window}
          span={bar.span}
          style.height="{bar.score * 100 / max(@counted, 1)}%"
          data-tip="{bar.span.label()}: {bar.score} of {@counted}"
        />
      }
    </div>
  </div>
}

view ClueLane(case: CaseView, clue: Clue, window: Span) {
  live verdict = clue.verdict(case.basis.best_months)
  live family_label = family_events.label_for(case.basis.family_events, clue.landmark)

  <div
    class="lane clue"
    class.disagrees={@verdict.disagrees()}
    class.muted={@verdict is :not_counted}
  >
    <div class="caption">
      <div>
        <strong>{statement(clue)}</strong>
        if clue.asked_as is some(name) { <small class="asked-as">"asked as “{name}”"</small> }
        <small class="subline">{clue.landmark.timing.label()}</small>
        if @family_label is some(label) { <small class="subline">{label}</small> }
        if clue.is_gap_unknown and clue.gap is none {
          <small class="subline">"How long {clue.reply.name}: don't know"</small>
        }
        if not clue.remark.is_blank() { <small class="subline"><q>{clue.remark}</q></small> }
        if @verdict.disagrees() {
          <small class="objection">{objection(case, clue, @verdict)}</small>
        }
      </div>
      if case.allowed.has(:work_on) { <ChangeButton case_id={case.basis.id} clue={clue}/> }
    </div>
    <div class="track">
      for run in months.runs(case.basis.best_months) key run.first {
        <Mark class="beam" window={window} span={run}/>
      }
      for run in runs_where(window, month => clue.fits(month)) key run.first {
        <Mark class="band" window={window} span={run} data-tip={run.label()}/>
      }
      if not clue.counts() {
        <small class="uncounted">
          if not clue.landmark.is_withdrawn {
            "Not counted"
          } else if @family_label is none {
            "Withdrawn from the calendar, so not counted"
          } else {
            "Withdrawn, so not counted"
          }
        </small>
      } else if clue.landmark.timing is :event(dates) {
        for run in runs_where(window, month => dates.has(month)) key run.first {
          <Mark class="event" window={window} span={run}/>
        }
      }
    </div>
  </div>
}

view ChangeButton(case_id: Text, clue: Clue) {
  var is_open = false

  <button
    class="ghost icon screen-only"
    aria-label="Change the answer about {clue.landmark.name}"
    data-tip="Change or remove"
    on.click={@is_open = true}
  >
    <Icon name={icons.pencil}/>
  </button>
  if @is_open {
    <AnswerDialog case_id={case_id} clue={clue} on.close={@is_open = false}/>
  }
}

view Mark(window: Span, span: Span, children: view(), ...div) {
  <div style.left="{left_percent(window, span)}%" style.width="{width_percent(window, span)}%" ...>
    children()
  </div>
}

fn statement(clue: Clue) -> Text {
  about = if clue.reply is :dont_know { " about" } else { "" }
  "{clue.reply.label}{about} {clue.landmark.name}{gaps.suffix(clue.gap)}"
}

// Says what an answer disagrees with.
fn objection(case: CaseView, clue: Clue, verdict: Verdict) -> Text {
  if not case.basis.range.months().any(month => clue.fits(month)) {
    return "Disagrees with the range of years, which may be too narrow."
  }

  // An answer that fits no month at all contradicts every other, so it's no particular one's rival.
  rivals = case.basis.clues.filter(other => clue.contradicts(other) and other.fits_some_month())
  names = rivals.map(rival => "“{statement(rival)}”").join(" and ")
  opponent = if rivals.is_empty() { "the other answers in this range of years" } else { names }
  if verdict is :outvoted {
    "Disagrees with {opponent}, and is outvoted."
  } else {
    "Disagrees with {opponent}."
  }
}
