// Opening a case, reading it, correcting its details and deleting it.
import calls { Edit, Seen }
import server/backend { Tx, User }
import server/private_rows { Private }
import ../share/case_details { CaseDetails }
import ../share/estimate
import ../share/follow_ups
import ../share/months { Span }
import ../share/prompts
import ../share/questions
import ../share/suggested_events
import ./access { Case }
import ./account
import ./case_file { CaseFile, Step }
import ./case_view { Basis, CaseView }
import ./history
import ./lookup
import ./matches { Matches }
import ./roles
import ./state { State }

export query get(user: User, db: State, id: Text) -> CaseView {
  claim succeeds == access.may_see(db, user, id)

  // The page is sent this case, with the months that fit its answers best, or that were approved.
  spec shown = result.basis
  claim if succeeds {
    db.file(id) is some(file)
      and shown.id == id
      and result.number == file.number
      and shown.details == file.details
      and shown.range == file.range
      and shown.family_events == file.family_events
      and result.status == file.status()
      and if file.stage is :approved(approval) {
        shown.clues == approval.clues and shown.best_months == approval.months
      } else {
        shown.clues == lookup.clues_for(db, file)
          and shown.best_months == estimate.best_months(file.range, shown.clues)
      }
  }

  // What it asks next is chosen from the whole calendar and its own family events, for those very
  // months.
  claim if succeeds and db.file(id) is some(file) {
    result.next_prompt
      == prompts.next(lookup.landmarks_for(db, file), shown.clues, shown.best_months)
  }

  // Its matches are this case's, for this reader.
  claim if succeeds and db.file(id) is some(file) and db.cases.row(id) is some(row) {
    result.matches == Matches(db, user, Case { id, registrar_id: row.owner, file })
  }

  // Whatever anyone is called, an approval says whether its account ever had the case.
  claim if succeeds and db.file(id) is some(file) and file.stage is :approved(approval) {
    result.seal is some(seal)
      and seal.is_own_work
        == (approval.account is some(approver)
          and (db.cases.row(id)?.owner == approver.id
            or file.former_registrar_ids.has(approver.id)))
  }

  // A supervisor is sent the address that was saved with the approval and with each line.
  claim if succeeds and roles.is_supervisor(user.role) and db.file(id) is some(file) {
    (if file.stage is :approved(approval) {
      result.seal?.supervisor.email == approval.account?.email
    })
      and result.history.size == file.history.size
      and every i, step in file.history { result.history[i].who.email == step.account?.email }
  }

  // Everyone is sent the interviewers that the approval lists, and a supervisor their addresses.
  claim if succeeds
      and db.file(id)?.stage is some(:approved(approval))
      and approval.interviewers is some(listed) {
    result.seal is some(seal) and seal.interviewers.size == listed.size and every i, it in listed {
      seal.interviewers[i].name == it.name
        and if roles.is_supervisor(user.role) { seal.interviewers[i].email == it.account?.email }
    }
  }

  // A registrar is sent no address.
  claim if succeeds and not roles.is_supervisor(user.role) {
    (every line in result.history { line.who.email is none })
      and if result.seal is some(seal) {
        seal.supervisor.email is none and every author in seal.interviewers { author.email is none }
      }
  }

  CaseView(db, user, access.case_to(:look, db, user, id))
}

export mutation open(user: User, edit db: State, edit tx: Tx, details: CaseDetails) -> Text {
  range = range_of(details, opened_at: tx.now)
  db.last_case_number += 1
  file = CaseFile { number: db.last_case_number, opened_at: tx.now, details, range }
  id = tx.new_id()
  if db.cases.has(id) { panic("a new id is already in use") }
  save_step(
    edit db,
    tx,
    Case { id, registrar_id: user.id, file },
    "Opened the case for {range.label()}",
  )
  id
}

export mutation correct(
  user: User,
  edit db: State,
  edit tx: Tx,
  id: Text,
  change: Edit<CaseDetails>,
) -> CaseDetails {
  var case = access.case_to(:work_on, db, user, id)
  details = change.over(case.file.details)
  if details == case.file.details { return details }

  range = range_of(details, case.file.opened_at)
  what = history.corrected_details(case.file.details, details)
  case.file.details = details
  case.file.range = range
  save_step(edit db, tx, case, what)
  details
}

// allow(mass-assignment): what was seen is only compared.
export mutation delete(user: User, edit db: State, seen: Seen<Basis>) {
  case = access.case_to(:delete, db, user, seen.value.id)
  seen.check_unchanged(case_view.basis(db, case))
  db.cases.remove(case.id)
}

fn range_of(details: CaseDetails, opened_at: Moment) -> Span {
  opened_in = months.current(opened_at)
  year = months.year_of(opened_in)
  if details.latest_year > year {
    fail calls.invalid("The birth can't be later than {year}.", field: "latest_year")
  }

  details.range(opened_in)
    else fail calls.invalid("The latest year can't be before the earliest.", field: "latest_year")
}

pub fn save(edit db: State, take case: Case) {
  db.cases.put(case.id, Private(case.registrar_id, case.file))
}

// Saves the case with a new line in its history.
pub fn save_step(edit db: State, tx: Tx, take case: Case, what: Str) {
  case.file.history.push(step(db, tx, what))
  save(edit db, case)
}

pub fn step(db: State, tx: Tx, what: Str) -> Step { Step(account.signature(db, tx), tx.now, what) }
