// Recording a case's answers.
import calls { Edit, Seen }
import server/backend { Tx, User }
import ../share/estimate { Reply }
import ../share/landmarks { Landmark, Note }
import ./access
import ./account
import ./calendar
import ./case_file { Answer, CaseFile }
import ./cases
import ./state { State }

pub data Response { reply: Reply, remark: Note = "" }

// A question as it was read out. Its dates aren't read out, so they may change meanwhile.
pub data Asked { landmark_id: Text, name: Text }

export mutation record(user: User, edit db: State, id: Text, asked: Asked, response: Response) {
  // The answer is saved as it was given, under that question, after the case's earlier answers.
  claim if succeeds {
    (old db).file(id) is some(was)
      and db.file(id) is some(now)
      and now.answers == was.answers + [as_given(db, user, asked.landmark_id, response)]
  }

  // It's accepted whenever the case is its registrar's to work on, and the reply suits a question
  // that's still asked in those words, and has no answer yet.
  claim succeeds
    == (access.may_work_on(old db, user, id)
      and (old db).file(id) is some(was)
      and (every answer in was.answers { answer.landmark_id != asked.landmark_id })
      and (old db).calendar.row(asked.landmark_id) is some(landmark)
      and landmark.name == asked.name
      and not landmark.is_withdrawn
      and (response.reply is :dont_know
        or estimate.replies_to(landmark.timing).has(response.reply)))

  var case = access.case_to(:work_on, db, user, id)
  landmark = calendar.find(db, asked.landmark_id)
  if landmark.is_withdrawn or landmark.name != asked.name {
    fail calls.invalid(
      "That question has just been reworded or withdrawn, so the answer wasn't saved."
    )
  }

  if case.file.answers.any(answer => answer.landmark_id == landmark.id) {
    fail calls.invalid("That question already has an answer. You can change it on the timeline.")
  }

  case.file.answers.push(answer_to(landmark, response, account.name_of(db, user.id)))
  cases.save(edit db, case)
}

// Changes and removals go in the history, so that a supervisor can see if an awkward answer has
// been tidied away.
export mutation change(
  user: User,
  edit db: State,
  edit tx: Tx,
  id: Text,
  landmark_id: Text,
  edited: Edit<Response>,
) -> Response {
  // That answer becomes what's returned, and the others stay as they were.
  claim if succeeds {
    (old db).file(id) is some(was)
      and db.file(id) is some(now)
      and now.answers.size == was.answers.size
      and (any answer in now.answers {
        answer.landmark_id == landmark_id
          and answer.reply == result.reply
          and answer.remark == result.remark
      })
      and every i, answer in was.answers {
        answer.landmark_id == landmark_id or now.answers[i] == answer
      }
  }

  var case = access.case_to(:work_on, db, user, id)
  (position, earlier) = find_response(case.file, landmark_id)
  response = edited.over(earlier)
  if response == earlier { return response }

  landmark = calendar.find(db, landmark_id)
  case.file.answers[position] = answer_to(landmark, response, account.name_of(db, user.id))
  what = "Changed the answer about {landmark.name} from {quoted(earlier)} to {quoted(response)}"
  cases.save_step(edit db, tx, case, what)
  response
}

export mutation remove(
  user: User,
  edit db: State,
  edit tx: Tx,
  id: Text,
  landmark_id: Text,
  seen: Seen<Response>,
) {
  claim if succeeds {
    (old db).file(id) is some(was) and db.file(id) is some(now) and any i, answer in was.answers {
      answer.landmark_id == landmark_id and now.answers == was.answers[..i] + was.answers[i + 1..]
    }
  }

  var case = access.case_to(:work_on, db, user, id)
  (position, earlier) = find_response(case.file, landmark_id)
  seen.check_unchanged(earlier)
  what = "Removed the answer {quoted(earlier)} about {calendar.find(db, landmark_id).name}"
  _ = case.file.answers.remove(position)
  cases.save_step(edit db, tx, case, what)
}

spec fn as_given(db: State, user: User, landmark_id: Str, response: Response) -> Answer {
  Answer {
    landmark_id,
    reply: response.reply,
    remark: response.remark,
    interviewer: account.name_of(db, user.id),
  }
}

fn answer_to(landmark: Landmark, response: Response, interviewer: Str) -> Answer {
  Response { reply, remark } = response
  if reply != :dont_know and not estimate.replies_to(landmark.timing).has(reply) {
    fail calls.invalid("“{reply.label}” isn't an answer to that question.")
  }

  Answer { landmark_id: landmark.id, reply, remark, interviewer }
}

fn find_response(file: CaseFile, landmark_id: Str) -> (Int, Response) {
  position = file.answers.find_where(answer => answer.landmark_id == landmark_id)
    else fail calls.invalid("That answer has been removed.")
  answer = file.answers[position]
  (position, Response { reply: answer.reply, remark: answer.remark })
}

fn quoted(response: Response) -> Text {
  aside = if response.remark.is_blank() { "" } else { " ({response.remark})" }
  "“{response.reply.label}”{aside}"
}
