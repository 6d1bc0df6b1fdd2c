// Proves when the main mutations succeed, and what they save. Each function here just calls one,
// and main.stet imports them so that they're proved. The claims aren't on the mutations themselves,
// since the proofs of `State.rules` would then go by those claims, and not by the code.
import calls { Edit, Seen }
import server/backend { Tx, User }
import ../share/case_details { CaseDetails }
import ../share/estimate { Reply }
import ../share/family_events { FamilyDetails, FamilyEvent }
import ../share/gaps { Gap }
import ../share/landmarks { LandmarkName }
import ../share/months
import ./account
import ./case_file { Answer, CaseFile }
import ./case_view { Basis }
import ./cases
import ./family
import ./interview { Asked, Response }
import ./lookup
import ./review
import ./roles
import ./state { State }

pub fn opening(user: User, edit db: State, edit tx: Tx, details: CaseDetails) -> Text {
  claim if succeeds {
    db.file(result) is some(file)
      and file.details == details
      and file.answers.is_empty()
      and may_work_on(db, user, result)
  }

  // Only years that run backward, or that haven't begun, are refused.
  claim succeeds
    == (details.earliest_year <= details.latest_year <= months.year_of(months.current(old tx.now)))

  cases.open(user, edit db, edit tx, details)
}

pub fn recording(
  user: User,
  edit db: State,
  edit tx: Tx,
  id: Text,
  asked: Asked,
  response: Response,
) {
  // The answer is saved as it was given, under that question, after the case's earlier answers.
  claim if succeeds {
    (old db).file(id) is some(was)
      and db.file(id) is some(now)
      and now.answers == was.answers + [as_given(db, tx, asked, response)]
  }

  // It's accepted whenever the case is its registrar's to work on, and the reply suits a question
  // that's still asked in those words, and has no answer yet. Any gap has to suit the reply.
  claim succeeds
    == (may_work_on(old db, user, id)
      and (old db).file(id) is some(was)
      and (every answer in was.answers { answer.landmark_id != asked.landmark_id })
      and lookup.landmark_for(old db, was, asked.landmark_id) is some(landmark)
      and landmark.name == asked.name
      and not landmark.is_withdrawn
      and (response.reply is :dont_know or estimate.replies_to(landmark.timing).has(response.reply))
      and (response.gap is none or response.reply is :before | :after))

  interview.record(user, edit db, edit tx, id, asked, response)
}

pub fn changing(
  user: User,
  edit db: State,
  edit tx: Tx,
  id: Text,
  asked: Asked,
  edited: Edit<Response>,
) -> Response {
  // That answer becomes what's returned, and the others stay as they were.
  claim if succeeds {
    (old db).file(id) is some(was)
      and db.file(id) is some(now)
      and now.answers.size == was.answers.size
      and (any answer in now.answers {
        answer.landmark_id == asked.landmark_id
          and answer.reply == result.reply
          and answer.remark == result.remark
          and answer.gap == result.gap
      })
      and every i, answer in was.answers {
        answer.landmark_id == asked.landmark_id or now.answers[i] == answer
      }
  }

  // A new reply is only ever filed under the name that the registrar was shown.
  claim if succeeds and (old db).file(id) is some(was) and db.file(id) is some(now) {
    every i, answer in now.answers {
      answer.reply == was.answers[i].reply or answer.asked_as == LandmarkName.of(asked.name)
    }
  }

  interview.change(user, edit db, edit tx, id, asked, edited)
}

pub fn following_up(
  user: User,
  edit db: State,
  edit tx: Tx,
  id: Text,
  asked: Asked,
  reply: Reply,
  gap: Gap?,
) {
  // The answer that had this reply and no gap gets the gap, or else the "don't know". It keeps its
  // reply, and so its vote, and the others stay as they were.
  claim if succeeds {
    (old db).file(id) is some(was)
      and db.file(id) is some(now)
      and now.answers.size == was.answers.size
      and (any i, answer in was.answers {
        answer.landmark_id == asked.landmark_id
          and answer.reply == reply
          and answer.gap is none
          and now.answers[i].landmark_id == asked.landmark_id
          and now.answers[i].reply == reply
          and now.answers[i].gap == gap
          and now.answers[i].is_gap_unknown == (gap is none)
      })
      and every i, answer in was.answers {
        answer.landmark_id == asked.landmark_id or now.answers[i] == answer
      }
  }

  interview.follow_up(user, edit db, edit tx, id, asked, reply, gap)
}

pub fn removing(
  user: User,
  edit db: State,
  edit tx: Tx,
  id: Text,
  landmark_id: Text,
  seen: Seen<Response>,
) {
  claim if succeeds {
    (old db).file(id) is some(was) and db.file(id) is some(now) and any i, answer in was.answers {
      answer.landmark_id == landmark_id and now.answers == was.answers[..i] + was.answers[i + 1..]
    }
  }

  interview.remove(user, edit db, edit tx, id, landmark_id, seen)
}

pub fn adding_an_event(user: User, edit db: State, edit tx: Tx, id: Text, details: FamilyDetails) {
  claim touches_only(old db, db, id)

  // It's saved as it was entered, after the case's other family events.
  claim if succeeds {
    (old db).file(id) is some(was)
      and db.file(id) is some(now)
      and now.family_events.last() is some(event)
      and now.family_events == was.family_events + [event]
      and is_as_entered(event, details)
      and not event.is_withdrawn
  }

  family.add(user, edit db, edit tx, id, details)
}

pub fn correcting_an_event(
  user: User,
  edit db: State,
  edit tx: Tx,
  id: Text,
  event_id: Text,
  change: Edit<FamilyDetails>,
) -> FamilyDetails {
  claim touches_only(old db, db, id)

  family.correct(user, edit db, edit tx, id, event_id, change)
}

pub fn withdrawing_an_event(
  user: User,
  edit db: State,
  edit tx: Tx,
  id: Text,
  seen: Seen<FamilyEvent>,
  is_withdrawn: Bool,
  change: Edit<FamilyDetails>,
) -> FamilyDetails {
  claim touches_only(old db, db, id)

  family.set_withdrawn(user, edit db, edit tx, id, seen, is_withdrawn, change)
}

pub fn submitting(user: User, edit db: State, edit tx: Tx, seen: Seen<Basis>) {
  spec shown = seen.value
  claim if succeeds { db.file(shown.id)?.stage is some(:waiting) }
  claim succeeds
    == (may_work_on(old db, user, shown.id)
      and (old db).file(shown.id) is some(file)
      and not file.answers.is_empty()
      and is_as_shown(old db, file, shown))

  review.submit(user, edit db, edit tx, seen)
}

pub fn approving(user: User, edit db: State, edit tx: Tx, seen: Seen<Basis>) {
  spec shown = seen.value

  // What's approved is what the supervisor was shown: the same person, years, family events,
  // answers, gaps and months.
  claim if succeeds {
    db.file(shown.id) is some(file)
      and file.stage is :approved(approval)
      and file.details == shown.details
      and file.range == shown.range
      and file.family_events == shown.family_events
      and approval.clues == shown.clues
      and approval.months == shown.best_months
  }

  claim db.cases.differs_only_at(old db.cases, shown.id)

  // A supervisor is only refused if the case isn't waiting, or isn't as they saw it.
  claim succeeds
    == (roles.is_supervisor(user.role)
      and (old db).file(shown.id) is some(file)
      and file.stage is :waiting
      and is_as_shown(old db, file, shown))

  review.approve(user, edit db, edit tx, seen)
}

spec fn may_work_on(db: State, user: User, id: Str) -> Bool {
  db.cases.row(id)?.owner == user.id and db.file(id)?.stage is some(:interviewing | :sent_back(_))
}

spec fn touches_only(before: State, after: State, id: Text) -> Bool {
  after.cases.differs_only_at(before.cases, id) and identical(after.calendar, before.calendar)
}

spec fn is_as_entered(event: FamilyEvent, details: FamilyDetails) -> Bool {
  event.name == details.name
    and event.source == details.source
    and event.dates.first == details.dates.start.month()
    and event.dates.last == (details.dates.end else details.dates.start).month()
}

spec fn as_given(db: State, tx: Tx, asked: Asked, response: Response) -> Answer {
  signature = account.signature(db, tx)
  Answer {
    landmark_id: asked.landmark_id,
    reply: response.reply,
    remark: response.remark,
    interviewer: signature.name,
    account: signature.account,
    asked_as: LandmarkName.of(asked.name),
    gap: response.gap,
  }
}

spec fn is_as_shown(db: State, file: CaseFile, shown: Basis) -> Bool {
  shown.revision == file.history.size
    and shown.details == file.details
    and shown.range == file.range
    and shown.family_events == file.family_events
    and shown.clues == lookup.clues_for(db, file)
    and shown.best_months == estimate.best_months(file.range, shown.clues)
}
