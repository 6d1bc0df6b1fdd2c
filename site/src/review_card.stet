// What a supervisor should weigh before approving a case. None of it stops an approval.
import icons { Icon }
import ../../share/estimate { Clue, score }
import ../../share/follow_ups
import ../../share/suggested_events
import ../../share/months { Month }
import ../../src/case_view { CaseView }
import ./family_list { FamilyList }

data Check { is_fine: Bool, text: Text }

pub view ReviewCard(case: CaseView) {
  live checks = [agreement(case), thoroughness(case), room_in_range(case)]
    + gap_doubts(case)
    + case.basis.clues.filter_map(rewording)
    + case.shared_names.map(shared_name)
    + match_doubts(case.matches.count)

  <section class="card stack review" aria-label="Review">
    <p class="eyebrow">
      if case.allowed.has(:decide) {
        "Before you approve"
      } else {
        "What the supervisor will weigh"
      }
    </p>
    <ul>
      for i, check in @checks key i {
        <li class.doubt={not check.is_fine}>
          <Icon name={if check.is_fine { icons.circle_check } else { icons.triangle_alert }}/>
          {check.text}
        </li>
      }
    </ul>
    if not case.basis.family_events.is_empty() {
      <h3>"Family events"</h3>
      <FamilyList case={case}/>
    }
  </section>
}

fn fine(text: Str) -> Check { Check { is_fine: true, text } }
fn doubt(text: Str) -> Check { Check { is_fine: false, text } }

fn agreement(case: CaseView) -> Check {
  counted = case.basis.clues.filter(clue => clue.counts())
  if counted.is_empty() {
    return doubt("No answer counts, so this is just the range of years.")
  }

  if counted.any(clue => clue.verdict(case.basis.best_months).disagrees()) {
    return doubt("The answers don't all agree.")
  }

  if counted.size == 1 { doubt("It rests on a single answer.") } else { fine("The answers agree.") }
}

// A follow-up leaves the tick, since it's about an answer that's been given. It has its own
// warning.
fn thoroughness(case: CaseView) -> Check {
  claim result.is_fine == (case.next_prompt is not some(:question(_) | :suggested_event(_)))

  match case.next_prompt {
    some(:question(landmark)) => doubt("Asking about {landmark.name} could narrow it.")
    some(:suggested_event(event)) => doubt(suggested_events.wording(event))
    some(:follow_up(_)) | none => fine("Nothing else in the calendar can narrow it.")
  }
}

fn gap_doubts(case: CaseView) -> List<Check> {
  var doubts = List<Check>()
  if case.next_prompt is some(:follow_up(clue)) {
    doubts.push(doubt("A follow-up is still to be asked: {follow_ups.wording(clue)}"))
  }

  if follow_ups.gap_count(case.basis.clues) == 1 {
    doubts.push(doubt("Just one answer has a gap, so no other gap checks it."))
  }

  doubts
}

fn rewording(clue: Clue) -> Check? {
  asked_as = try clue.asked_as
  doubt("The question about {clue.landmark.name} was asked as “{asked_as}”.")
}

fn shared_name(name: Text) -> Check {
  doubt("“{name}” is both a family event and in the calendar, so one memory could have two votes.")
}

fn match_doubts(count: Int) -> List<Check> {
  if count == 0 { return [] }
  [doubt("{count.with_noun("other case", "other cases")} may be for the same person.")]
}

// The range is only the registrar's guess, so an estimate that it cuts short may leave out the
// birth.
fn room_in_range(case: CaseView) -> Check {
  // There's only a tick if no choice of years could have added a month to the estimate.
  claim if result.is_fine {
    every month: Month {
      if month <= case.opened_in and not case.basis.range.has(month) {
        any inside: Month {
          case.basis.range.has(inside)
            and score(case.basis.clues, inside) > score(case.basis.clues, month)
        }
      }
    }
  }

  range = case.basis.range
  edges = [range.first, range.last].filter(month => case.basis.best_months.has(month))
  match edges {
    [] if estimate.left_out(range, case.basis.clues, case.opened_in) is some(month) =>
      doubt("{months.label(month)} is outside the range, but fits the answers at least as well.")
    [] => fine("It lies inside the range of years.")
    [edge] => doubt("It reaches the edge of the range, at {months.label(edge)}.")
    else => doubt("It reaches both edges of the range.")
  }
}
