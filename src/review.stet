// A case's way from its registrar to a supervisor's approval.
import calls { Seen }
import server/backend { Tx, User }
import ./access { Action, Case }
import ./account
import ./case_file { Approval }
import ./case_view { Basis, Findings }
import ./cases { save_step }
import ./people
import ./state { State }

pub type Reason = Text
  where not it.is_blank() and it.char_count() <= 500, "Say what's needed, in up to 500 characters."

fn case_as_seen(action: Action, db: State, user: User, seen: Seen<Basis>) -> Case {
  case = access.case_to(action, db, user, seen.value.id)
  seen.check_unchanged(case_view.basis(db, case))
  case
}

// allow(mass-assignment): what was seen is only compared.
export mutation submit(user: User, edit db: State, edit tx: Tx, seen: Seen<Basis>) {
  var case = case_as_seen(:work_on, db, user, seen)
  if case.file.answers.is_empty() { fail calls.invalid("Ask at least one question first.") }
  case.file.stage = :waiting
  save_step(edit db, tx, case, "Sent it for approval")
}

// allow(mass-assignment): what was seen is only compared.
export mutation take_back(user: User, edit db: State, edit tx: Tx, seen: Seen<Basis>) {
  var case = case_as_seen(:take_back, db, user, seen)
  case.file.stage = :interviewing
  save_step(edit db, tx, case, case_file.took_it_back)
}

// allow(mass-assignment): what was seen is only compared.
export mutation send_back(
  user: User,
  edit db: State,
  edit tx: Tx,
  seen: Seen<Basis>,
  reason: Reason,
) {
  var case = case_as_seen(:decide, db, user, seen)
  case.file.stage = :sent_back(reason)
  save_step(edit db, tx, case, "Sent it back: {reason}")
}

// allow(mass-assignment): what was seen is only compared.
export mutation approve(user: User, edit db: State, edit tx: Tx, seen: Seen<Basis>) {
  var case = case_as_seen(:decide, db, user, seen)
  Findings { clues, best_months } = case_view.findings(db, case.file)
  (signature, interviewers) = (account.signature(db, tx), case.file.interviewers())
  case.file.stage = :approved(Approval(signature, tx.now, clues, best_months, interviewers))
  save_step(edit db, tx, case, "Approved the estimate")
}

// allow(mass-assignment): what was seen is only compared.
export mutation hand_over(
  user: User,
  edit db: State,
  edit tx: Tx,
  seen: Seen<Basis>,
  registrar_id: Text,
) {
  var case = case_as_seen(:hand_over, db, user, seen)
  if registrar_id == case.registrar_id { return }
  can_sign_in =
    tx.members.get(registrar_id) is some(member) and people.standing_of(member) is :active
  if not can_sign_in {
    fail calls.invalid("Choose someone who can sign in.", field: "registrar_id")
  }

  case.file.former_registrar_ids.push(case.registrar_id)
  case.registrar_id = registrar_id
  save_step(edit db, tx, case, "Handed it to {account.name_of(db, registrar_id)}")
}
