// Recording a case's answers.
import calls { Edit, Seen }
import server/backend { Tx, User }
import ../share/estimate { Reply }
import ../share/gaps { Gap }
import ../share/landmarks { Landmark, Note }
import ./access
import ./account
import ./case_file { Answer, CaseFile, Signature }
import ./cases
import ./history
import ./lookup
import ./state { State }

pub data Response { reply: Reply, remark: Note = "", gap: Gap? = none }

// A question as it was read out. Its dates aren't read out, so they may change meanwhile.
pub data Asked { landmark_id: Text, name: Text }

export mutation record(
  user: User,
  edit db: State,
  edit tx: Tx,
  id: Text,
  asked: Asked,
  response: Response,
) {
  var case = access.case_to(:work_on, db, user, id)
  landmark = still_asked(db, case.file, asked)
  if case.file.answers.any(answer => answer.landmark_id == landmark.id) {
    fail calls.invalid("That question already has an answer. You can change it on the timeline.")
  }

  check_suits(landmark, response)
  Response { reply, remark, gap } = response
  case.file.answers.push(Answer(account.signature(db, tx), landmark, reply, remark, gap))
  cases.save(edit db, case)
}

// Changes and removals go in the history, so that a supervisor can see if an awkward answer has
// been tidied away.
export mutation change(
  user: User,
  edit db: State,
  edit tx: Tx,
  id: Text,
  asked: Asked,
  edited: Edit<Response>,
) -> Response {
  var case = access.case_to(:work_on, db, user, id)
  (position, earlier) = find_response(case.file, asked.landmark_id)
  response = edited.over(earlier)
  if response == earlier { return response }

  // A new remark or gap keeps the name that its reply was asked by, so a rename doesn't matter to
  // it.
  landmark = find_landmark(db, case.file, asked.landmark_id)
  if response.reply != earlier.reply and landmark.name != asked.name {
    fail calls.invalid(
      "That question has just been reworded, so the answer wasn't saved. Cancel, and ask it again in its new words."
    )
  }

  was = case.file.answers[position]
  now = in_place_of(was, account.signature(db, tx), landmark, response)
  what = history.changed_answer(landmark, was, now)
  case.file.answers[position] = now
  cases.save_step(edit db, tx, case, what)
  response
}

// The follow-up was about this `reply`. No `gap` means "don't know".
export mutation follow_up(
  user: User,
  edit db: State,
  edit tx: Tx,
  id: Text,
  asked: Asked,
  reply: Reply,
  gap: Gap?,
) {
  var case = access.case_to(:work_on, db, user, id)
  landmark = still_asked(db, case.file, asked)
  (position, earlier) = find_response(case.file, landmark.id)
  if earlier.reply != reply or not reply.takes_gap() {
    fail calls.invalid("That follow-up doesn't suit the answer, which may have just been changed.")
  }

  was = case.file.answers[position]
  if was.gap is not none or was.is_gap_unknown {
    fail calls.invalid("That follow-up already has an answer. You can change it on the timeline.")
  }

  now = in_place_of(was, account.signature(db, tx), landmark, Response { ..earlier, gap })
  what = if gap is none {
    history.unknown_gap(landmark, was)
  } else {
    history.changed_answer(landmark, was, now)
  }

  case.file.answers[position] = Answer { ..now, is_gap_unknown: gap is none }
  cases.save_step(edit db, tx, case, what)
}

export mutation remove(
  user: User,
  edit db: State,
  edit tx: Tx,
  id: Text,
  landmark_id: Text,
  seen: Seen<Response>,
) {
  var case = access.case_to(:work_on, db, user, id)
  (position, earlier) = find_response(case.file, landmark_id)
  seen.check_unchanged(earlier)
  landmark = find_landmark(db, case.file, landmark_id)
  removed = case.file.answers.remove(position)
  cases.save_step(edit db, tx, case, history.removed_answer(landmark, removed))
}

fn find_landmark(db: State, file: CaseFile, id: Str) -> Landmark {
  landmark =
    lookup.landmark_for(db, file, id) else fail calls.not_found("That isn't in the calendar.")
  if landmark.id != id { panic("a landmark is saved under its own id") }
  landmark
}

fn still_asked(db: State, file: CaseFile, asked: Asked) -> Landmark {
  landmark = find_landmark(db, file, asked.landmark_id)
  if landmark.is_withdrawn or landmark.name != asked.name {
    fail calls.invalid(
      "That question has just been reworded or withdrawn, so the answer wasn't saved."
    )
  }

  landmark
}

// Only a new reply is a new answer to the question as it's now worded, with a follow-up to come.
// Otherwise it's still the answer of whoever took it.
fn in_place_of(
  was: Answer,
  signature: Signature,
  landmark: Landmark,
  response: Response,
) -> Answer {
  check_suits(landmark, response)
  Response { reply, remark, gap } = response
  if reply != was.reply { return Answer(signature, landmark, reply, remark, gap) }
  Answer { ..was, remark, gap, amended_by: was.amended_by + [signature] }
}

fn check_suits(landmark: Landmark, response: Response) {
  Response { reply, gap, .. } = response
  if reply != :dont_know and not estimate.replies_to(landmark.timing).has(reply) {
    fail calls.invalid("“{reply.label}” isn't an answer to that question.")
  }

  if gap is not none and not reply.takes_gap() {
    fail calls.invalid("Only “Before” or “After” can have a gap.")
  }
}

fn find_response(file: CaseFile, landmark_id: Str) -> (Int, Response) {
  position = file.answers.find_where(answer => answer.landmark_id == landmark_id)
    else fail calls.invalid("That answer has been removed.")
  Answer { reply, remark, gap, .. } = file.answers[position]
  (position, Response { reply, remark, gap })
}
