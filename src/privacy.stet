// Proves that a registrar learns nothing about another's case by asking for it, or by trying to
// change it, and that no case affects another. Nothing calls this code, and main.stet imports it so
// that it's proved.
import calls { Edit, Seen }
import server/backend { Tx, User }
import server/private_rows { Private }
import ../share/case_details { CaseDetails }
import ../share/estimate { Reply }
import ../share/family_events { FamilyDetails, FamilyEvent }
import ../share/gaps { Gap }
import ./access { Case }
import ./case_file { CaseFile }
import ./case_list
import ./case_view { Basis, CaseView }
import ./cases
import ./family
import ./interview { Asked, Response }
import ./matches { Matches, is_match }
import ./naming { name_key }
import ./review { Reason }
import ./roles
import ./state { State }

// Every mutation that names a case, with its arguments. Add one here for each new one.
pub type Attempt =
  | correct(id: Text, change: Edit<CaseDetails>)
  | delete(seen: Seen<Basis>)
  | record(id: Text, asked: Asked, response: Response)
  | change(id: Text, asked: Asked, edited: Edit<Response>)
  | follow_up(id: Text, asked: Asked, reply: Reply, gap: Gap?)
  | remove(id: Text, landmark_id: Text, seen: Seen<Response>)
  | add_event(id: Text, details: FamilyDetails)
  | correct_event(id: Text, event_id: Text, change: Edit<FamilyDetails>)
  | withdraw_event(
    id: Text,
    seen: Seen<FamilyEvent>,
    is_withdrawn: Bool,
    change: Edit<FamilyDetails>,
  )
  | submit(seen: Seen<Basis>)
  | take_back(seen: Seen<Basis>)
  | send_back(seen: Seen<Basis>, reason: Reason)
  | approve(seen: Seen<Basis>)
  | hand_over(seen: Seen<Basis>, registrar_id: Text)

type Outcome<T, E> = replied(T) | refused(E)

fn outcome<T, E>(call: fn() -> T fails E) -> Outcome<T, E> {
  :replied(call() catch failure { return :refused(failure) })
}

// Whatever becomes of someone else's case, even its deletion, makes no difference to what a
// registrar gets when they ask for any case.
pub fn reading_reveals_nothing(
  edit db: State,
  user: User,
  asked_id: Text,
  hidden_id: Text,
  take replacement: Private<CaseFile>?,
) -> ProofOnly<Bool> fails nothing {
  claim result

  if not is_hidden(db.cases.get(hidden_id), user) or not is_hidden(replacement, user) {
    return proof_only(true)
  }

  earlier = copy db
  before = outcome(() => cases.get(user, db, asked_id))
  if take replacement is some(row) {
    db.cases.put(hidden_id, row)
  } else {
    db.cases.remove(hidden_id)
  }

  if outcome(() => access.case_to(:look, db, user, asked_id)) is :replied(case) {
    only_matches_matter(earlier, db, user, case, hidden_id)
  }

  after = outcome(() => cases.get(user, db, asked_id))
  proof_only(identical(before, after))
}

// A case that's no match, either before or after a change to it, makes no difference. This is a
// lemma, but it's code so that the prover may take its calls to have returned.
fn only_matches_matter(was: State, now: State, user: User, case: Case, id: Text) {
  proved require identical(now.names, was.names) and identical(now.calendar, was.calendar)
  proved require now.cases.differs_only_at(was.cases, id)
  claim if not is_match(was, user, case, id) and not is_match(now, user, case, id) {
    if Matches(was, user, case) returns earlier {
      if Matches(now, user, case) returns later { identical(earlier, later) }
    }
  }

  (before, after) = (matches.matching(was, user, case), matches.matching(now, user, case))
  proof {
    if not is_match(was, user, case, id) and not is_match(now, user, case, id) {
      prove every other: Text {
        is_match(was, user, case, other) == is_match(now, user, case, other)
      }

      same_members_sorted(before, after, (a, b) => a.id < b.id)
    }
  }
}

// Whoever asks for a case, no other case makes a difference to what they get, except that a match
// does to its `matches`. So a match never changes an estimate, and a family event never shows in
// another case, even one of the same registrar's.
pub fn cases_stand_alone(
  edit db: State,
  user: User,
  asked_id: Text,
  other_id: Text,
  take replacement: Private<CaseFile>,
) -> ProofOnly<Bool> fails nothing {
  claim result

  if asked_id == other_id { return proof_only(true) }
  earlier = copy db
  before = outcome(() => cases.get(user, db, asked_id))
  db.cases.put(other_id, replacement)
  after = outcome(() => cases.get(user, db, asked_id))
  :replied(case) = outcome(() => access.case_to(:look, db, user, asked_id))
    else return proof_only(identical(before, after))

  only_matches_matter(earlier, db, user, case, other_id)
  if not is_match_in_code(earlier, user, case, other_id)
      and not is_match_in_code(db, user, case, other_id) {
    return proof_only(identical(before, after))
  }

  (:replied(was), :replied(now)) = (before, after) else return proof_only(false)
  proof_only(identical(CaseView { ..was, matches: now.matches }, now))
}

// `cases_stand_alone` has to branch on `is_match`, but it's code, and code can't call a spec
// function. So this says the same in code, and its claim keeps the two in step.
fn is_match_in_code(db: State, user: User, case: Case, id: Str) -> Bool {
  claim result == is_match(db, user, case, id)

  if id == case.id { return false }
  row = db.cases.get(id) else return false
  file = access.unlock(user, row) else return false
  name_key(file.details.name) == name_key(case.file.details.name)
    and file.range.overlaps(case.file.range)
}

// Trying to change someone else's case is refused, in just the way that it is once there's no such
// case.
pub fn refusals_reveal_nothing(
  edit db: State,
  edit tx: Tx,
  user: User,
  attempt: Attempt,
) -> ProofOnly<Bool> fails nothing {
  claim result

  id = attempt.case_id()
  if not is_hidden(db.cases.get(id), user) { return proof_only(true) }
  before = outcome(() => send(edit db, edit tx, user, attempt))
  db.cases.remove(id)
  after = outcome(() => send(edit db, edit tx, user, attempt))
  proof_only(before is :refused(_) and identical(before, after))
}

// This doesn't ask access.stet, or a mistake there would change the rule along with the code.
fn is_hidden(row: Private<CaseFile>?, user: User) -> Bool {
  row?.owner != user.id and not roles.is_supervisor(user.role)
}

fn Attempt.case_id(self) -> Text {
  match self {
    :correct(id, _) | :record(id, _, _) | :change(id, _, _) | :remove(id, _, _) => id
    :follow_up(id, _, _, _) | :add_event(id, _) => id
    :correct_event(id, _, _) | :withdraw_event(id, _, _, _) => id
    :delete(seen) | :submit(seen) | :take_back(seen) | :approve(seen) => seen.value.id
    :send_back(seen, _) | :hand_over(seen, _) => seen.value.id
  }
}

fn send(edit db: State, edit tx: Tx, user: User, attempt: Attempt) {
  match attempt {
    :correct(id, change) => _ = cases.correct(user, edit db, edit tx, id, change)
    :delete(seen) => cases.delete(user, edit db, seen)
    :record(id, asked, response) => interview.record(user, edit db, edit tx, id, asked, response)
    :change(id, asked, edited) => _ = interview.change(user, edit db, edit tx, id, asked, edited)
    :follow_up(id, asked, reply, gap) =>
      interview.follow_up(user, edit db, edit tx, id, asked, reply, gap)
    :remove(id, landmark_id, seen) =>
      interview.remove(user, edit db, edit tx, id, landmark_id, seen)
    :add_event(id, details) => family.add(user, edit db, edit tx, id, details)
    :correct_event(id, event_id, change) =>
      _ = family.correct(user, edit db, edit tx, id, event_id, change)
    :withdraw_event(id, seen, is_withdrawn, change) =>
      _ = family.set_withdrawn(user, edit db, edit tx, id, seen, is_withdrawn, change)
    :submit(seen) => review.submit(user, edit db, edit tx, seen)
    :take_back(seen) => review.take_back(user, edit db, edit tx, seen)
    :send_back(seen, reason) => review.send_back(user, edit db, edit tx, seen, reason)
    :approve(seen) => review.approve(user, edit db, edit tx, seen)
    :hand_over(seen, registrar_id) => review.hand_over(user, edit db, edit tx, seen, registrar_id)
  }
}
