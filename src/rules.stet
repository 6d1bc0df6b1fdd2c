// How the saved data may change, by subject. `State.rules` runs each group after every change, and
// nothing is saved if a rule is broken. Each `proved require` also shows that no mutation can break
// the rule above it.
part of state

// ## People

fn check_people(before: State, after: State, edit tx: Tx) {
  is_supervisor = roles.is_supervisor(tx.role)

  var kept = tx.keeps_rule(
    "only a supervisor sets a name",
    after.names.all_changes(before.names, (_, _, _) => is_supervisor),
  )
  proved require kept

  kept = tx.keeps_rule(
    "an invitation belongs to whoever last sent it",
    after.inviters.all_changes(before.inviters, (_, _, inviter_id) => {
      is_supervisor and (inviter_id is none or inviter_id == tx.user_id)
    }),
  )
  proved require kept
}

// ## The calendar

fn check_calendar(before: State, after: State, edit tx: Tx) {
  var kept = tx.keeps_rule(
    "only a supervisor changes the calendar",
    after.calendar.all_changes(before.calendar, (_, _, _) => roles.is_supervisor(tx.role)),
  )
  proved require kept

  kept = tx.keeps_rule(
    "a landmark is never deleted",
    after.calendar.all_changes(before.calendar, (_, _, landmark) => landmark is not none),
  )
  proved require kept
}

// ## Approvals

fn check_approvals(before: State, after: State, edit tx: Tx) {
  var kept = tx.keeps_rule(
    "an approved case never changes",
    after.cases.all_old_rows(before.cases, row => inside(row).stage is not :approved(_)),
  )
  proved require kept

  kept = tx.keeps_rule(
    "only a supervisor approves, and only a case that's waiting",
    after.cases.all_changes(before.cases, (_, old_row, new_row) => {
      status_of(new_row) != :approved
        or (roles.is_supervisor(tx.role) and status_of(old_row) == :waiting)
    }),
  )
  proved require kept

  kept = tx.keeps_rule(
    "an approval has just the months that fit best",
    all_approvals(before, after, (file, approval) => {
      approval.clues == lookup.clues_for(after, file)
        and approval.months == estimate.best_months(file.range, approval.clues)
    }),
  )
  proved require kept

  kept = tx.keeps_rule(
    "an approval lists the case's interviewers",
    all_approvals(before, after, (file, approval) => approval.interviewers == file.interviewers()),
  )
  proved require kept
}

fn status_of(row: Private<CaseFile>?) -> Status? { inside(try row).status() }

// ## Who may change a case

fn check_permissions(before: State, after: State, edit tx: Tx) {
  is_supervisor = roles.is_supervisor(tx.role)
  were_own = after.cases.all_old_rows(before.cases, row => row.owner == tx.user_id)
  are_own = after.cases.all_new_values(before.cases, row => row.owner, id => id == tx.user_id)

  var kept = tx.keeps_rule(
    "a registrar touches only their own cases",
    is_supervisor or (were_own and are_own),
  )
  proved require kept

  kept = tx.keeps_rule(
    "its registrar sends a case or takes it back, and a supervisor decides it",
    all_edited(before, after, (was, now) => {
      is_owner = was.owner == tx.user_id
      inside(was).stage == inside(now).stage
        or may_move(inside(was).status(), inside(now).status(), is_owner, is_supervisor)
    }),
  )
  proved require kept

  kept = tx.keeps_rule(
    "only its registrar changes a case's evidence, and not while it's waiting",
    all_edited(before, after, (was, now) => {
      inside(was).has_same_evidence(inside(now))
        or (was.owner == tx.user_id and inside(was).stage is not :waiting)
    }),
  )
  proved require kept
}

// Who may move a case from one status to another. access.stet has a table of its own for the
// routes, so that a mistake there doesn't change the rule too.
table may_move(from: Status, to: Status, is_owner: Bool, is_supervisor: Bool) -> Bool {
  :interviewing or :sent_back | :waiting                | true | _    => true
  :waiting                    | :interviewing           | true | _    => true
  :waiting                    | :sent_back or :approved | _    | true => true
  _                           | _                       | _    | _    => false
}

// ## Opening and deleting a case

fn check_opening_and_deleting(before: State, after: State, edit tx: Tx) {
  var kept = tx.keeps_rule(
    "a new case is in interview, with whoever opened it",
    all_opened(before, after, row => {
      row.owner == tx.user_id and inside(row).stage is :interviewing
    }),
  )
  proved require kept

  kept = tx.keeps_rule(
    "a case's number is never used again",
    after.last_case_number >= before.last_case_number and all_opened(before, after, row => {
      before.last_case_number < inside(row).number <= after.last_case_number
    }),
  )
  proved require kept

  // A case's range stops at the month in which it was opened.
  kept = tx.keeps_rule(
    "a case keeps its number, and the time it was opened",
    after.cases.all_changes(before.cases, (_, old_row, new_row) => {
      file = inside(new_row else return true)
      was = inside(old_row else return file.opened_at == tx.now)
      file.number == was.number and file.opened_at == was.opened_at
    }),
  )
  proved require kept

  kept = tx.keeps_rule(
    "only its registrar deletes a case, and not while it's waiting",
    after.cases.all_changes(before.cases, (_, old_row, new_row) => {
      (some(row), none) = (old_row, new_row) else return true
      row.owner == tx.user_id and inside(row).stage is :interviewing | :sent_back(_)
    }),
  )
  proved require kept

  kept = tx.keeps_rule(
    "a case that was sent is kept, and shows that it was",
    after.cases.all_changes(before.cases, (_, old_row, new_row) => {
      was = inside(old_row else return true)
      if was.stage is :interviewing and not was.has_been_sent() { return true }
      new_row is some(now) and inside(now).has_been_sent()
    }),
  )
  proved require kept
}

// ## The record of who did what

fn check_record(before: State, after: State, edit tx: Tx, author: Signature) {
  var kept = tx.keeps_rule(
    "a case's history is only added to",
    all_edited(before, after, (was, now) => {
      (earlier, later) = (inside(was).history, inside(now).history)
      earlier.size <= later.size and later[..earlier.size] == earlier
    }),
  )
  proved require kept

  // So nobody can tidy away an awkward answer without the supervisor seeing it.
  kept = tx.keeps_rule(
    "each change but a further answer adds to the history",
    all_edited(before, after, (was, now) => {
      inside(now).history.size > inside(was).history.size
        or (now.owner == was.owner and inside(now).just_has_more_answers(inside(was)))
    }),
  )
  proved require kept

  kept = tx.keeps_rule(
    "an approval or a line of history says who made it, and when",
    after.cases.all_changes(before.cases, (_, old_row, new_row) => {
      file = inside(new_row else return true)
      old_lines = if old_row is some(was) { inside(was).history.size } else { 0 }
      if file.stage is :approved(approval)
          and (approval.signed_by() != author or approval.at != tx.now) {
        return false
      }

      file.history[min(old_lines, file.history.size)..].all(
        step => step.signed_by() == author and step.at == tx.now
      )
    }),
  )
  proved require kept

  kept = tx.keeps_rule(
    "a case lists each registrar it has left",
    after.cases.all_changes(before.cases, (_, old_row, new_row) => {
      now = new_row else return true
      was = old_row else return inside(now).former_registrar_ids.is_empty()
      (earlier, later) = (inside(was).former_registrar_ids, inside(now).former_registrar_ids)
      if now.owner == was.owner { later == earlier } else { later == earlier + [Text(was.owner)] }
    }),
  )
  proved require kept
}

// Whoever is making the change. The routes work this out for themselves, in account.stet, so that a
// mistake there doesn't change the rules too.
fn author_of(after: State, tx: Tx) -> Signature {
  email = tx.members.get(tx.user_id)?.name else ""
  Signature {
    name: after.names.get(tx.user_id) else "",
    account: Account { id: tx.user_id, email },
  }
}

// ## Answers

fn check_answers(before: State, after: State, edit tx: Tx, author: Signature) {
  var kept = tx.keeps_rule(
    "an answer says who took its reply",
    all_new_answers(before, after, (_, answer, change) => match change {
      :new_reply => answer.signed_by() == author
      :amends(was) => answer.signed_by() == was.signed_by()
    }),
  )
  proved require kept

  kept = tx.keeps_rule(
    "an answer says who has amended it",
    all_new_answers(before, after, (_, answer, change) => match change {
      :new_reply => answer.amended_by.is_empty()
      :amends(was) => answer.amended_by == was.amended_by + [author]
    }),
  )
  proved require kept

  kept = tx.keeps_rule(
    "an answer has the name that it was asked by",
    all_new_answers(before, after, (file, answer, change) => match change {
      :new_reply => answer.asked_as == lookup.landmark_for(after, file, answer.landmark_id)?.name
      :amends(was) => answer.asked_as == was.asked_as
    }),
  )
  proved require kept

  kept = tx.keeps_rule(
    "a follow-up's don't know lasts as long as the reply",
    all_new_answers(before, after, (_, answer, change) => match change {
      :new_reply => not answer.is_gap_unknown
      :amends(was) => answer.is_gap_unknown or not was.is_gap_unknown
    }),
  )
  proved require kept
}

// An answer `amends` the one that it replaces if it has the same reply.
type AnswerChange = new_reply | amends(Answer)

fn change_to(answer: Answer, earlier: CaseFile) -> AnswerChange {
  was = earlier.answer_about(answer.landmark_id) else return :new_reply
  if was.reply == answer.reply { :amends(was) } else { :new_reply }
}

// ## Family events

fn check_family_events(before: State, after: State, edit tx: Tx) {
  kept = tx.keeps_rule("a family event is never deleted", all_edited(before, after, (was, now) => {
    inside(now).family_events
      .map(it => it.id)
      .starts_with(inside(was).family_events.map(it => it.id))
  }))

  proved require kept

  // This only looks at cases that change, so it never blocks a change to the calendar. It's the one
  // rule that isn't proved as well.
  tx.guard_rule(
    "a family event takes no name that's in use",
    after.cases.all_changes(before.cases, (_, old_row, new_row) => {
      file = inside(new_row else return true)
      if old_row is some(was) and inside(was).family_events == file.family_events { return true }
      file.family_events.all(event => {
        event.is_withdrawn
          or (old_row is some(was) and had_its_name(inside(was), event))
          or not (naming.calendar_uses(after, event.name) or naming.has_namesake(file, event))
      })
    }),
  )
}

fn had_its_name(earlier: CaseFile, event: FamilyEvent) -> Bool {
  earlier.family_events.has(event) or earlier.family_events.any(was => {
    was.id == event.id and not was.is_withdrawn and name_key(was.name) == name_key(event.name)
  })
}

// ## Testing what a change has touched

// Whether each new case passes the test.
inline fn all_opened(before: State, after: State, passes: fn(Private<CaseFile>) -> Bool) -> Bool {
  after.cases.all_changes(before.cases, (_, old_row, new_row) => {
    (none, some(row)) = (old_row, new_row) else return true
    passes(row)
  })
}

// The same for each case that was edited, as it was and as it is now.
inline fn all_edited(
  before: State,
  after: State,
  passes: fn(Private<CaseFile>, Private<CaseFile>) -> Bool,
) -> Bool {
  after.cases.all_changes(before.cases, (_, old_row, new_row) => {
    (some(was), some(now)) = (old_row, new_row) else return true
    passes(was, now)
  })
}

// The same for each case that's been saved with an approval.
inline fn all_approvals(
  before: State,
  after: State,
  passes: fn(CaseFile, Approval) -> Bool,
) -> Bool {
  after.cases.all_changes(before.cases, (_, _, new_row) => {
    file = inside(new_row else return true)
    :approved(approval) = file.stage else return true
    passes(file, approval)
  })
}

// The same for each answer that was added or changed, with the case that it's in.
inline fn all_new_answers(
  before: State,
  after: State,
  passes: fn(CaseFile, Answer, AnswerChange) -> Bool,
) -> Bool {
  after.cases.all_changes(before.cases, (_, old_row, new_row) => {
    file = inside(new_row else return true)
    was = inside(old_row else return file.answers.all(answer => passes(file, answer, :new_reply)))
    unchanged = if file.answers.starts_with(was.answers) { was.answers.size } else { 0 }
    file.answers[unchanged..].all(answer => {
      was.answers.has(answer) or passes(file, answer, change_to(answer, was))
    })
  })
}
