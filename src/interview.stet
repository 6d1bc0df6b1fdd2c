// Recording a case's answers.
import calls { Edit, Seen }
import server/backend { Tx, User }
import ../share/estimate { Reply }
import ../share/gaps { Gap }
import ../share/landmarks { Landmark, Note }
import ./access
import ./account
import ./calendar
import ./case_file { Answer, CaseFile }
import ./cases
import ./state { State }

pub data Response { reply: Reply, remark: Note = "", gap: Gap? = none }

// A question as it was read out. Its dates aren't read out, so they may change meanwhile.
pub data Asked { landmark_id: Text, name: Text }

export mutation record(
  user: User,
  edit db: State,
  edit tx: Tx,
  id: Text,
  asked: Asked,
  response: Response,
) {
  var case = access.case_to(:work_on, db, user, id)
  landmark = calendar.find(db, asked.landmark_id)
  if landmark.is_withdrawn or landmark.name != asked.name {
    fail calls.invalid(
      "That question has just been reworded or withdrawn, so the answer wasn't saved."
    )
  }

  if case.file.answers.any(answer => answer.landmark_id == landmark.id) {
    fail calls.invalid("That question already has an answer. You can change it on the timeline.")
  }

  case.file.answers.push(answer_to(db, tx, landmark, response))
  cases.save(edit db, case)
}

// Changes and removals go in the history, so that a supervisor can see if an awkward answer has
// been tidied away.
export mutation change(
  user: User,
  edit db: State,
  edit tx: Tx,
  id: Text,
  landmark_id: Text,
  edited: Edit<Response>,
) -> Response {
  var case = access.case_to(:work_on, db, user, id)
  (position, earlier) = find_response(case.file, landmark_id)
  response = edited.over(earlier)
  if response == earlier { return response }

  landmark = calendar.find(db, landmark_id)
  was = case.file.answers[position]
  about = subject(was, landmark)
  var now = answer_to(db, tx, landmark, response)
  if now.reply == was.reply { now.asked_as = was.asked_as }
  case.file.answers[position] = now
  what = "Changed the answer about {about} from {quoted(earlier)} to {quoted(response)}"
  cases.save_step(edit db, tx, case, what)
  response
}

export mutation remove(
  user: User,
  edit db: State,
  edit tx: Tx,
  id: Text,
  landmark_id: Text,
  seen: Seen<Response>,
) {
  var case = access.case_to(:work_on, db, user, id)
  (position, earlier) = find_response(case.file, landmark_id)
  seen.check_unchanged(earlier)
  about = subject(case.file.answers[position], calendar.find(db, landmark_id))
  what = "Removed the answer {quoted(earlier)} about {about}"
  _ = case.file.answers.remove(position)
  cases.save_step(edit db, tx, case, what)
}

fn answer_to(db: State, tx: Tx, landmark: Landmark, response: Response) -> Answer {
  Response { reply, remark, gap } = response
  if reply != :dont_know and not estimate.replies_to(landmark.timing).has(reply) {
    fail calls.invalid("“{reply.label}” isn't an answer to that question.")
  }

  if gap is not none and not reply.takes_gap() {
    fail calls.invalid("Only “Before” or “After” can have a gap.")
  }

  Answer {
    landmark_id: landmark.id,
    reply,
    remark,
    interviewer: account.name_of(db, tx.user_id),
    account: account.acting(tx),
    asked_as: landmark.name,
    gap,
  }
}

fn find_response(file: CaseFile, landmark_id: Str) -> (Int, Response) {
  position = file.answers.find_where(answer => answer.landmark_id == landmark_id)
    else fail calls.invalid("That answer has been removed.")
  answer = file.answers[position]
  (position, Response { reply: answer.reply, remark: answer.remark, gap: answer.gap })
}

fn subject(answer: Answer, landmark: Landmark) -> Text {
  asked_as = answer.earlier_name(landmark) else return landmark.name
  "{landmark.name} (asked as “{asked_as}”)"
}

fn quoted(response: Response) -> Text {
  aside = if response.remark.is_blank() { "" } else { " ({response.remark})" }
  "“{response.reply.label}{gaps.suffix(response.gap)}”{aside}"
}
