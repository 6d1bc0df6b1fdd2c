// A case's family events. They're saved inside the case, so nothing else can see them.
import calls { Edit, Seen }
import server/backend { Tx, User }
import ../share/family_events { FamilyDetails, FamilyEvent }
import ./access { Case }
import ./calendar
import ./case_file { CaseFile }
import ./cases
import ./history
import ./lookup
import ./naming { name_key }
import ./state { State }

export mutation add(user: User, edit db: State, edit tx: Tx, id: Text, details: FamilyDetails) {
  var case = access.case_to(:work_on, db, user, id)
  dates = calendar.span_of(details.dates, tx.now)
  event = FamilyEvent { id: tx.new_id(), name: details.name, dates, source: details.source }
  if lookup.landmark_for(db, case.file, event.id) is not none {
    panic("a new id is already in use")
  }

  check_name(db, case.file, event)
  what = history.added_event(event)
  case.file.family_events.push(event)
  cases.save_step(edit db, tx, case, what)
}

export mutation correct(
  user: User,
  edit db: State,
  edit tx: Tx,
  id: Text,
  event_id: Text,
  change: Edit<FamilyDetails>,
) -> FamilyDetails {
  case = access.case_to(:work_on, db, user, id)
  (position, was) = find(case.file, event_id)
  now = corrected(db, case.file, was, change, tx.now)
  save(edit db, tx, case, position, now)
  now.details()
}

// A family event is never deleted, since an answer or the history may refer to it. Whatever has
// been typed in its dialog is saved first, and if either part is refused, so are both.
// allow(mass-assignment): what was seen is only compared.
export mutation set_withdrawn(
  user: User,
  edit db: State,
  edit tx: Tx,
  id: Text,
  seen: Seen<FamilyEvent>,
  is_withdrawn: Bool,
  change: Edit<FamilyDetails>,
) -> FamilyDetails {
  case = access.case_to(:work_on, db, user, id)
  (position, was) = find(case.file, seen.value.id)
  seen.check_unchanged(was)
  now = FamilyEvent { ..corrected(db, case.file, was, change, tx.now), is_withdrawn }
  if was.is_withdrawn and not is_withdrawn { check_name(db, case.file, now) }
  save(edit db, tx, case, position, now)
  now.details()
}

fn corrected(
  db: State,
  file: CaseFile,
  was: FamilyEvent,
  change: Edit<FamilyDetails>,
  at: Moment,
) -> FamilyEvent {
  details = change.over(was.details())
  dates = calendar.span_of(details.dates, at)
  now = FamilyEvent { ..was, name: details.name, dates, source: details.source }

  // If the calendar has since taken its name, its dates and source can still be corrected.
  if name_key(now.name) != name_key(was.name) { check_name(db, file, now) }
  now
}

// The history gets a line for any correction, and another if the event is withdrawn or restored.
// Both go in one save, since the rules on saved data aren't proved for a route that saves twice.
fn save(edit db: State, tx: Tx, take case: Case, position: Int, now: FamilyEvent) {
  was = case.file.family_events[position]
  if now == was { return }

  if now.details() != was.details() {
    case.file.history.push(cases.step(db, tx, history.corrected_event(was, now)))
  }

  if now.is_withdrawn != was.is_withdrawn {
    case.file.history.push(cases.step(db, tx, history.withdrew_or_restored(now)))
  }

  case.file.family_events[position] = now
  cases.save(edit db, case)
}

fn find(file: CaseFile, event_id: Str) -> (Int, FamilyEvent) {
  position = file.family_events.find_where(event => event.id == event_id)
    else fail calls.not_found("That isn't one of this case's family events.")
  (position, file.family_events[position])
}

fn check_name(db: State, file: CaseFile, event: FamilyEvent) {
  if naming.calendar_uses(db, event.name) {
    fail calls.invalid("The calendar already has “{event.name}”.", field: "name")
  }

  if naming.has_namesake(file, event) {
    fail calls.invalid("This case already has “{event.name}”.", field: "name")
  }
}
