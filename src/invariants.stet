// What's true of the saved rows themselves, whoever saved them. These are tested and proved as the
// rules are, and a new release also tests every row before it starts.
part of state

// ## Cases

fn check_case_rows(before: State, after: State, edit checks: Checks) {
  var kept = checks.keeps_rule(
    "a case has one answer for each landmark",
    stays_true(before, after, file => file.has_one_answer_each()),
  )
  proved require kept

  kept = checks.keeps_rule(
    "a case's range is the one that its years give",
    after.cases.all_changes(before.cases, (_, old_row, new_row) => {
      file = inside(new_row else return true)
      is_untouched = old_row is some(was)
        and inside(was).details == file.details
        and inside(was).opened_at == file.opened_at
        and inside(was).range == file.range
      is_untouched or file.details.range(months.current(file.opened_at)) == file.range
    }),
  )
  proved require kept

  kept = checks.keeps_rule(
    "a case that has been sent has an answer",
    stays_true(before, after, file => {
      file.stage is :interviewing | :sent_back(_) or not file.answers.is_empty()
    }),
  )
  proved require kept

  // A change to the calendar could break this too, which is why an event stays an event (below).
  kept = checks.keeps_rule(
    "each reply suits a question that its case can ask",
    after.cases.all_changes(before.cases, (_, old_row, new_row) => {
      after.replies_suit(inside(new_row else return true))
        or (old_row is some(was) and not before.replies_suit(inside(was)))
    }),
  )
  proved require kept

  kept = checks.keeps_rule("only before or after has a gap", stays_true(before, after, file => {
    file.answers.all(answer => answer.gap is none or answer.reply is :before | :after)
  }))

  proved require kept
}

// Whether each case that was added or edited passes the test. A proof starts from any rows at all,
// so this lets off one that was failing already. There's none such, since a start tests them all.
inline fn stays_true(before: State, after: State, passes: fn(CaseFile) -> Bool) -> Bool {
  after.cases.all_changes(before.cases, (_, old_row, new_row) => {
    passes(inside(new_row else return true)) or (old_row is some(was) and not passes(inside(was)))
  })
}

fn State.replies_suit(self, file: CaseFile) -> Bool {
  file.answers.all(answer => {
    if file.family_events.any(event => event.id == answer.landmark_id) {
      return answer.reply is not :not_during
    }

    @calendar.get(answer.landmark_id) is some(landmark)
      and (answer.reply is :dont_know or estimate.replies_to(landmark.timing).has(answer.reply))
  })
}

// ## The calendar

fn check_calendar_rows(before: State, after: State, edit checks: Checks) {
  var kept = checks.keeps_rule(
    "an event stays an event, and a season a season",
    after.calendar.all_changes(before.calendar, (_, old_row, new_row) => {
      (some(was), some(now)) = (old_row, new_row) else return true
      (was.timing is :event(_)) == (now.timing is :event(_))
    }),
  )
  proved require kept

  // Otherwise one landmark could be asked about, and counted, under two ids.
  kept = checks.keeps_rule(
    "a landmark is saved under its own id",
    after.calendar.all_changes(before.calendar, (id, _, row) => row is none or row?.id == id),
  )
  proved require kept
}
