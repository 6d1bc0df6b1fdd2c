// A case as the page is shown it, with its estimate and what to ask next.
import server/backend { User }
import ../share/case_details { CaseDetails, Status }
import ../share/estimate { Clue }
import ../share/family_events { FamilyEvent }
import ../share/follow_ups
import ../share/landmarks { Landmark }
import ../share/months { Month, Span }
import ../share/prompts { Prompt }
import ../share/questions
import ../share/suggested_events
import ./access { Action, Case }
import ./account
import ./case_file { Approval, CaseFile, Signature }
import ./lookup
import ./matches { Matches }
import ./naming
import ./state { State }

// What a decision about a case rests on. The page draws from it and sends it back, so that nobody
// decides on a case that has changed since they looked. The `revision` moves with each line of the
// history.
pub data Basis {
  id: Text,
  revision: Int,
  details: CaseDetails,
  range: Span,
  family_events: List<FamilyEvent>,
  clues: List<Clue>,
  best_months: List<Month>,
}

// A Signature as the page is shown it. Only a supervisor is sent the `email`.
pub data Author { name: Text, email: Text? }

fn author(reader: User, take signature: Signature) -> Author {
  Signature { name, account: made_by } = take signature
  Author { name, email: access.visible_email(reader, made_by) }
}

pub data HistoryLine { at: Moment, who: Author, what: Text }

// `is_own_work` means that the approving account is, or once was, the case's registrar.
// `corrected_since` names the landmarks that have been given new dates, withdrawn or restored.
pub data Seal {
  supervisor: Author,
  is_own_work: Bool,
  at: Moment,
  interviewers: List<Author>,
  corrected_since: List<Text>,
}

// `shared_names` are those of the family events whose names the calendar has since taken.
pub data CaseView {
  basis: Basis,
  number: Int,
  opened_in: Month,
  registrar: Text,
  status: Status,
  sent_back_because: Text?,
  seal: Seal?,
  next_prompt: Prompt?,
  shared_names: List<Text>,
  matches: Matches,
  history: List<HistoryLine>,
  allowed: List<Action>,
}

pub data Findings { clues: List<Clue>, best_months: List<Month> }

pub fn findings(db: State, file: CaseFile) -> Findings {
  // Whatever the calendar says now, an approved case shows what was approved.
  claim if file.stage is :approved(approval) {
    result.best_months == approval.months and result.clues == approval.clues
  } else {
    result.clues == lookup.clues_for(db, file)
      and result.best_months == estimate.best_months(file.range, result.clues)
  }

  if file.stage is :approved(approval) {
    return Findings { clues: approval.clues, best_months: approval.months }
  }

  clues = lookup.clues_for(db, file)
  Findings { best_months: estimate.best_months(file.range, clues), clues }
}

pub fn basis(db: State, case: Case) -> Basis {
  file = case.file
  Findings { clues, best_months } = findings(db, file)
  Basis {
    id: case.id,
    revision: file.history.size,
    details: file.details,
    range: file.range,
    family_events: file.family_events,
    clues,
    best_months,
  }
}

pub fn CaseView.new(db: State, user: User, case: Case) -> CaseView {
  file = case.file
  shown = basis(db, case)
  CaseView {
    number: file.number,
    opened_in: months.current(file.opened_at),
    registrar: account.name_of(db, case.registrar_id),
    status: file.status(),
    sent_back_because: if file.stage is :sent_back(reason) { reason } else { none },
    seal: seal(db, user, case),
    next_prompt: prompts.next(lookup.landmarks_for(db, file), shown.clues, shown.best_months),
    shared_names: shared_names(db, file),
    matches: Matches(db, user, case),
    basis: shown,
    history: file.history.map(step => HistoryLine {
      at: step.at,
      who: author(user, step.signed_by()),
      what: step.what,
    }),
    allowed: access.allowed(user, case),
  }
}

fn shared_names(db: State, file: CaseFile) -> List<Text> {
  file.family_events
    .filter(event => not event.is_withdrawn and naming.calendar_uses(db, event.name))
    .map(event => Text(event.name))
}

fn seal(db: State, user: User, case: Case) -> Seal? {
  :approved(approval) = case.file.stage else return none
  corrected = approval.clues.filter(clue => has_been_corrected(db, case.file, clue.landmark))
  signature = approval.signed_by()
  Seal {
    is_own_work: signature.account is some(approver) and has_been_registrar(case, approver.id),
    supervisor: author(user, signature),
    at: approval.at,
    interviewers: interviewers(user, case.file, approval),
    corrected_since: corrected.map(clue => Text(clue.landmark.name)),
  }
}

fn interviewers(reader: User, file: CaseFile, approval: Approval) -> List<Author> {
  // An earlier approval goes on reading as it did, with those who look alike named once.
  claim if approval.interviewers is none {
    (every answer in file.answers { result.has(author(reader, answer.signed_by())) })
      and every i, shown in result { not result[..i].has(shown) }
  }

  if approval.interviewers is some(listed) { return listed.map(it => author(reader, it)) }

  var shown = List<Author>()
  for answer in file.answers {
    interviewer = author(reader, answer.signed_by())
    if not shown.has(interviewer) { shown.push(interviewer) }
  }

  shown
}

fn has_been_registrar(case: Case, id: Str) -> Bool {
  case.registrar_id == id or case.file.former_registrar_ids.has(id)
}

fn has_been_corrected(db: State, file: CaseFile, used: Landmark) -> Bool {
  today = lookup.landmark_for(db, file, used.id) else panic("a landmark is never deleted")
  today.timing != used.timing or today.is_withdrawn != used.is_withdrawn
}
