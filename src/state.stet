// What the server saves, and the rules that it follows. Rows are held in memory, and each change is
// synced to a log on disk before the reply is sent.
import unicode
import server/members
import server/private_rows { Private }
import server/saved_state
import server/store
import ../share/case_details { Status }
import ../share/estimate
import ../share/family_events { FamilyEvent }
import ../share/landmarks { Landmark }
import ../share/months
import ./case_file { Account, Answer, CaseFile, Signature }
import ./lookup
import ./naming { name_key }
import ./roles { Role }

// A form shows the message that follows each `where`.
pub type UserName = Text
  where not it.is_blank() and it.char_count() <= 100, "Enter a name of up to 100 characters."

pub type State {
  // By user id. Show these to others, and not email addresses.
  pub names: store.Table<Text, UserName> = store.Table(),

  // The id of whoever last sent each person's invitation, by that person's id. Those that were
  // sent before this was kept have no row.
  pub inviters: store.Table<Text, Text> = store.Table(),

  // By id.
  pub calendar: store.Table<Text, Landmark, store.InMemory, CalendarIndexes> = store.Table(),

  // By id. A case's owner is its registrar, and access.stet says who else may look inside.
  pub cases: Cases = store.Table(),
  pub last_case_number: Int = 0,
}

pub State is store.Tables

pub data CalendarIndexes { name: store.Index<Text> }

// With two landmarks of one name, a single memory would count as two answers. The store refuses
// any change that would leave two in use.
pub CalendarIndexes is store.Indexes<Text, Landmark> {
  fn add_keys(edit self, _id: Text, landmark: Landmark) {
    if not landmark.is_withdrawn { @name.add_unique(name_key(landmark.name)) }
  }
}

pub type Cases = store.Table<Text, Private<CaseFile>, store.InMemory, CaseIndexes>

pub data CaseIndexes { name: store.Index<Text> }

// An index isn't private, so only access.stet should search this one.
pub CaseIndexes is store.Indexes<Text, Private<CaseFile>> {
  fn add_keys(edit self, _id: Text, row: Private<CaseFile>) {
    @name.add(name_key(row.read_for_index(@name).details.name))
  }
}

pub const database = saved_state.Database<State>.new()

// Users sign in with an email address that they've shown is theirs. Their session is in a cookie.
pub const store_options: saved_state.Options = saved_state.Options {
  members: members.Options {
    token_transport: :cookie,
    names: :confirmed_emails,
    // So that a supervisor who leaves can be disabled by another.
    top_role: Role.supervisor.rank(),
  },
}

pub State is saved_state.Stored {
  keeps_members = true
  keeps_jobs = true
  staff_role = Role.supervisor.rank()  // The lowest rank for an export that takes `Staff`.

  // This runs after every change, and nothing is saved if a rule is broken. Each `proved require`
  // also shows that no mutation can break its rule.
  fn rules(before: State, after: State, edit tx: saved_state.Tx) {
    State { names, inviters, calendar, cases, last_case_number } = after
    is_supervisor = roles.is_supervisor(tx.role)

    names_are_kept = names.all_changes(before.names, (_, _, _) => is_supervisor)
    kept_names = tx.keeps_rule("only a supervisor sets a name", names_are_kept)
    proved require kept_names

    inviter_is_sender = inviters.all_changes(before.inviters, (_, _, inviter_id) => {
      is_supervisor and (inviter_id is none or inviter_id == tx.user_id)
    })

    kept_inviters =
      tx.keeps_rule("an invitation belongs to whoever last sent it", inviter_is_sender)
    proved require kept_inviters

    calendar_is_kept = calendar.all_changes(before.calendar, (_, _, _) => is_supervisor)
    kept_calendar = tx.keeps_rule("only a supervisor changes the calendar", calendar_is_kept)
    proved require kept_calendar

    landmarks_stay = calendar.all_changes(before.calendar, (_, _, landmark) => landmark is not none)
    kept_landmarks = tx.keeps_rule("a landmark is never deleted", landmarks_stay)
    proved require kept_landmarks

    approved_is_fixed =
      cases.all_old_rows(before.cases, row => inside(row).stage is not :approved(_))
    kept_fixed = tx.keeps_rule("an approved case never changes", approved_is_fixed)
    proved require kept_fixed

    rightly_approved = cases.all_changes(before.cases, (_, old_row, new_row) => {
      status_of(new_row) != :approved or (is_supervisor and status_of(old_row) == :waiting)
    })

    kept_approval =
      tx.keeps_rule("only a supervisor approves, and only a case that's waiting", rightly_approved)
    proved require kept_approval

    approval_is_sound = cases.all_changes(before.cases, (_, _, new_row) => {
      file = inside(new_row else return true)
      :approved(approval) = file.stage else return true
      approval.clues == lookup.clues_for(after, file)
        and approval.months == estimate.best_months(file.range, approval.clues)
    })

    kept_sound = tx.keeps_rule("an approval has just the months that fit best", approval_is_sound)
    proved require kept_sound

    only_own_cases = cases.all_old_rows(before.cases, row => row.owner == tx.user_id)
      and cases.all_new_values(before.cases, row => row.owner, owner => owner == tx.user_id)
    kept_own_cases =
      tx.keeps_rule("a registrar touches only their own cases", is_supervisor or only_own_cases)
    proved require kept_own_cases

    rightly_moved = cases.all_changes(before.cases, (_, old_row, new_row) => {
      (some(was), some(now)) = (old_row, new_row) else return true
      inside(was).stage == inside(now).stage
        or may_move(
          inside(was).status(),
          inside(now).status(),
          was.owner == tx.user_id,
          is_supervisor,
        )
    })

    kept_moves = tx.keeps_rule(
      "its registrar sends a case or takes it back, and a supervisor decides it",
      rightly_moved,
    )
    proved require kept_moves

    rightly_opened = cases.all_changes(before.cases, (_, old_row, new_row) => {
      (none, some(row)) = (old_row, new_row) else return true
      row.owner == tx.user_id and inside(row).stage is :interviewing
    })

    kept_opening =
      tx.keeps_rule("a new case is in interview, with whoever opened it", rightly_opened)
    proved require kept_opening

    numbers_are_new = last_case_number >= before.last_case_number
      and cases.all_changes(before.cases, (_, old_row, new_row) => {
        (none, some(row)) = (old_row, new_row) else return true
        before.last_case_number < inside(row).number <= last_case_number
      })

    kept_numbers = tx.keeps_rule("a case's number is never used again", numbers_are_new)
    proved require kept_numbers

    // A case's range stops at the month in which it was opened.
    opening_is_kept = cases.all_changes(before.cases, (_, old_row, new_row) => {
      file = inside(new_row else return true)
      was = inside(old_row else return file.opened_at == tx.now)
      file.number == was.number and file.opened_at == was.opened_at
    })

    kept_date =
      tx.keeps_rule("a case keeps its number, and the time it was opened", opening_is_kept)
    proved require kept_date

    rightly_deleted = cases.all_changes(before.cases, (_, old_row, new_row) => {
      (some(row), none) = (old_row, new_row) else return true
      row.owner == tx.user_id and inside(row).stage is :interviewing | :sent_back(_)
    })

    kept_deletion = tx.keeps_rule(
      "only its registrar deletes a case, and not while it's waiting",
      rightly_deleted,
    )
    proved require kept_deletion

    sent_cases_stay = cases.all_changes(before.cases, (_, old_row, new_row) => {
      was = inside(old_row else return true)
      if was.stage is :interviewing and not was.has_been_sent() { return true }
      new_row is some(now) and inside(now).has_been_sent()
    })

    kept_sent =
      tx.keeps_rule("a case that was sent is kept, and shows that it was", sent_cases_stay)
    proved require kept_sent

    evidence_is_kept = cases.all_changes(before.cases, (_, old_row, new_row) => {
      (some(was), some(now)) = (old_row, new_row) else return true
      inside(was).has_same_evidence(inside(now))
        or (was.owner == tx.user_id and inside(was).stage is not :waiting)
    })

    kept_evidence = tx.keeps_rule(
      "only its registrar changes a case's evidence, and not while it's waiting",
      evidence_is_kept,
    )
    proved require kept_evidence

    history_grows = cases.all_changes(before.cases, (_, old_row, new_row) => {
      (some(was), some(now)) = (old_row, new_row) else return true
      (earlier, later) = (inside(was).history, inside(now).history)
      earlier.size <= later.size and later[..earlier.size] == earlier
    })

    kept_history = tx.keeps_rule("a case's history is only added to", history_grows)
    proved require kept_history

    // So nobody can tidy away an awkward answer without the supervisor seeing it.
    is_recorded = cases.all_changes(before.cases, (_, old_row, new_row) => {
      (some(was), some(now)) = (old_row, new_row) else return true
      inside(now).history.size > inside(was).history.size
        or (now.owner == was.owner and inside(now).just_has_more_answers(inside(was)))
    })

    kept_record = tx.keeps_rule("each change but a further answer adds to the history", is_recorded)
    proved require kept_record

    author = names.get(tx.user_id) else ""
    account = Account { id: tx.user_id, email: tx.members.get(tx.user_id)?.name else "" }
    is_signed = cases.all_changes(before.cases, (_, old_row, new_row) => {
      file = inside(new_row else return true)
      old_lines = if old_row is some(was) { inside(was).history.size } else { 0 }
      if file.stage is :approved(approval)
          and (approval.supervisor != author
            or approval.account != account
            or approval.at != tx.now) {
        return false
      }

      file.history[min(old_lines, file.history.size)..].all(
        step => step.who == author and step.account == account and step.at == tx.now
      )
    })

    kept_signature =
      tx.keeps_rule("an approval or a line of history says who made it, and when", is_signed)
    proved require kept_signature

    answers_are_signed = all_new_answers(cases, before.cases, (_, replaced, answer) => {
      if replaced is some(was) and was.reply == answer.reply {
        answer.interviewer == was.interviewer and answer.account == was.account
      } else {
        answer.interviewer == author and answer.account == account
      }
    })

    kept_interviewer = tx.keeps_rule("an answer says who took its reply", answers_are_signed)
    proved require kept_interviewer

    signature = Signature { name: author, account }
    amendments_are_signed = all_new_answers(cases, before.cases, (_, replaced, answer) => {
      if replaced is some(was) and was.reply == answer.reply {
        answer.amended_by == was.amended_by + [signature]
      } else {
        answer.amended_by.is_empty()
      }
    })

    kept_amenders = tx.keeps_rule("an answer says who has amended it", amendments_are_signed)
    proved require kept_amenders

    interviewers_are_listed = cases.all_changes(before.cases, (_, _, new_row) => {
      file = inside(new_row else return true)
      :approved(approval) = file.stage else return true
      approval.interviewers == file.interviewers()
    })

    kept_listed =
      tx.keeps_rule("an approval lists the case's interviewers", interviewers_are_listed)
    proved require kept_listed

    wording_is_kept = all_new_answers(cases, before.cases, (file, replaced, answer) => {
      if replaced is some(was) and was.reply == answer.reply {
        answer.asked_as == was.asked_as
      } else {
        answer.asked_as == lookup.landmark_for(after, file, answer.landmark_id)?.name
      }
    })

    kept_wording = tx.keeps_rule("an answer has the name that it was asked by", wording_is_kept)
    proved require kept_wording

    shrugs_are_kept = all_new_answers(cases, before.cases, (_, replaced, answer) => {
      if replaced is some(was) and was.reply == answer.reply {
        answer.is_gap_unknown or not was.is_gap_unknown
      } else {
        not answer.is_gap_unknown
      }
    })

    kept_shrugs =
      tx.keeps_rule("a follow-up's don't know lasts as long as the reply", shrugs_are_kept)
    proved require kept_shrugs

    family_events_stay = cases.all_changes(before.cases, (_, old_row, new_row) => {
      (some(was), some(now)) = (old_row, new_row) else return true
      inside(now).family_events
        .map(it => it.id)
        .starts_with(inside(was).family_events.map(it => it.id))
    })

    kept_family = tx.keeps_rule("a family event is never deleted", family_events_stay)
    proved require kept_family

    // This only looks at cases that change, so it never blocks a change to the calendar.
    names_are_free = cases.all_changes(before.cases, (_, old_row, new_row) => {
      file = inside(new_row else return true)
      if old_row is some(was) and inside(was).family_events == file.family_events { return true }
      file.family_events.all(event => {
        event.is_withdrawn
          or (old_row is some(was) and had_its_name(inside(was), event))
          or not (naming.calendar_uses(after, event.name) or naming.has_namesake(file, event))
      })
    })

    tx.guard_rule("a family event takes no name that's in use", names_are_free)

    registrars_are_kept = cases.all_changes(before.cases, (_, old_row, new_row) => {
      now = new_row else return true
      was = old_row else return inside(now).former_registrar_ids.is_empty()
      (earlier, later) = (inside(was).former_registrar_ids, inside(now).former_registrar_ids)
      if now.owner == was.owner { later == earlier } else { later == earlier + [Text(was.owner)] }
    })

    kept_registrars = tx.keeps_rule("a case lists each registrar it has left", registrars_are_kept)
    proved require kept_registrars
  }

  // These are true of the rows themselves, and a new release tests every row before it starts.
  fn invariants(before: State, after: State, edit checks: saved_state.Checks) {
    State { calendar, cases, .. } = after

    answered_once = stays_true(cases, before.cases, file => file.has_one_answer_each())
    kept_once = checks.keeps_rule("a case has one answer for each landmark", answered_once)
    proved require kept_once

    range_is_right = cases.all_changes(before.cases, (_, old_row, new_row) => {
      file = inside(new_row else return true)
      is_untouched = old_row is some(was)
        and inside(was).details == file.details
        and inside(was).opened_at == file.opened_at
        and inside(was).range == file.range
      is_untouched or file.details.range(months.current(file.opened_at)) == file.range
    })

    kept_range = checks.keeps_rule("a case's range is the one that its years give", range_is_right)
    proved require kept_range

    has_answers = stays_true(cases, before.cases, file => {
      file.stage is :interviewing | :sent_back(_) or not file.answers.is_empty()
    })

    kept_answers = checks.keeps_rule("a case that has been sent has an answer", has_answers)
    proved require kept_answers

    // This takes two rules, since a change to the calendar could break it too.
    replies_suit = cases.all_changes(before.cases, (_, old_row, new_row) => {
      after.replies_suit(inside(new_row else return true))
        or (old_row is some(was) and not before.replies_suit(inside(was)))
    })

    kept_replies =
      checks.keeps_rule("each reply suits a question that its case can ask", replies_suit)
    proved require kept_replies

    gaps_suit = stays_true(cases, before.cases, file => {
      file.answers.all(answer => answer.gap is none or answer.reply is :before | :after)
    })

    kept_gaps = checks.keeps_rule("only before or after has a gap", gaps_suit)
    proved require kept_gaps

    kinds_stay = calendar.all_changes(before.calendar, (_, old_row, new_row) => {
      (some(was), some(now)) = (old_row, new_row) else return true
      (was.timing is :event(_)) == (now.timing is :event(_))
    })

    kept_kinds = checks.keeps_rule("an event stays an event, and a season a season", kinds_stay)
    proved require kept_kinds

    // Otherwise one landmark could be asked about, and counted, under two ids.
    has_own_id = calendar.all_changes(before.calendar, (id, _, row) => row is none or row?.id == id)
    kept_ids = checks.keeps_rule("a landmark is saved under its own id", has_own_id)
    proved require kept_ids
  }
}

// Whether each case that was added or edited passes the test. A proof starts from any rows at all,
// so this lets off one that was failing already. There's none such, since a start tests them all.
inline fn stays_true(cases: Cases, earlier: Cases, passes: fn(CaseFile) -> Bool) -> Bool {
  cases.all_changes(earlier, (_, old_row, new_row) => {
    passes(inside(new_row else return true)) or (old_row is some(was) and not passes(inside(was)))
  })
}

// Whether each answer that was added or changed passes the test, which is also given its case and
// any answer that it replaces.
inline fn all_new_answers(
  cases: Cases,
  earlier: Cases,
  passes: fn(CaseFile, Answer?, Answer) -> Bool,
) -> Bool {
  cases.all_changes(earlier, (_, old_row, new_row) => {
    file = inside(new_row else return true)
    was = inside(old_row else return file.answers.all(answer => passes(file, none, answer)))
    unchanged = if file.answers.starts_with(was.answers) { was.answers.size } else { 0 }
    file.answers[unchanged..].all(answer => {
      was.answers.has(answer) or passes(file, was.answer_about(answer.landmark_id), answer)
    })
  })
}

fn had_its_name(earlier: CaseFile, event: FamilyEvent) -> Bool {
  earlier.family_events.has(event) or earlier.family_events.any(was => {
    was.id == event.id and not was.is_withdrawn and name_key(was.name) == name_key(event.name)
  })
}

fn State.replies_suit(self, file: CaseFile) -> Bool {
  file.answers.all(answer => {
    if file.family_events.any(event => event.id == answer.landmark_id) {
      return answer.reply is not :not_during
    }

    @calendar.get(answer.landmark_id) is some(landmark)
      and (answer.reply is :dont_know or estimate.replies_to(landmark.timing).has(answer.reply))
  })
}

// Who may move a case from one status to another. access.stet has a table of its own for the
// routes, so that a mistake there doesn't change the rule too.
table may_move(from: Status, to: Status, is_owner: Bool, is_supervisor: Bool) -> Bool {
  :interviewing or :sent_back | :waiting                | true | _    => true
  :waiting                    | :interviewing           | true | _    => true
  :waiting                    | :sent_back or :approved | _    | true => true
  _                           | _                       | _    | _    => false
}

// The rules may look inside any case, since they send nothing to anyone.
fn inside(row: Private<CaseFile>) -> read CaseFile {
  from row

  row.read(private_rows.read_as(row.owner)) else never
}

// For claims about what's saved. It's never built, so it can't show a case to anyone.
pub spec fn State.file(self, id: Str) -> CaseFile? { inside(try @cases.row(id)) }

fn status_of(row: Private<CaseFile>?) -> Status? { inside(try row).status() }
