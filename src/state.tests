// These tests break each rule in `State.rules` on purpose. The mutations never do, so nothing else
// would notice if a rule were weakened or removed. The same works for a rule that you add.
import ../share/case_details { CaseDetails }
import ../share/estimate { season }
import ../share/months { span }
import ./case_file { Answer, Approval, Stage, Step }

const supervisor_rank = Role.supervisor.rank()

// With no answers, all of the range fits equally well.
const approval = Approval {
  supervisor: "Sue",
  at: Moment.epoch(),
  clues: [],
  months: span("1975-01", "1979-12").months(),
}

fn case_at(stage: Stage) -> CaseFile {
  CaseFile {
    number: 1,
    opened_at: Moment.epoch(),
    details: CaseDetails {
      name: "Mina",
      birthplace: "",
      informant: "",
      earliest_year: 1975,
      latest_year: 1979,
    },
    range: span("1975-01", "1979-12"),
    stage,
    history: [Step { at: Moment.epoch(), who: "Ann", what: "Opened the case" }],
  }
}

// Returns whether the rules let `user_id` make this edit, in a district where Ann has three cases.
fn is_allowed(user_id: Str, role: Int = 0, make_edit: fn(edit State)) -> Bool {
  var before = State {}
  before.calendar.put("harvest", season("harvest", 10, 0))
  before.cases.put("open", Private("ann", case_at(:interviewing)))
  before.cases.put("waiting", Private("ann", case_at(:waiting)))
  before.cases.put("approved", Private("ann", case_at(:approved(approval))))
  var after = copy before, tx = saved_state.fake_tx(user_id, Moment.epoch(), role)
  make_edit(edit after)
  saved_state.run_rules(before, after, edit tx)
  tx.broken_rule is none  // It's an Error, whose text() is the rule's message, or else its name.
}

// Sue is the supervisor.
fn may_save(user_id: Str, id: Str, file: CaseFile, owner: Str = "ann") -> Bool {
  role = if user_id == "sue" { supervisor_rank } else { 0 }
  is_allowed(user_id, role, current => current.cases.put(id, Private(owner, copy file)))
}

test "only a supervisor sets a name" {
  expect not is_allowed(each("ann", "bo"), current => current.names.put("ann", "Ann"))
  expect is_allowed("bo", supervisor_rank, current => current.names.put("ann", "Ann"))
}

test "only a supervisor changes the calendar" {
  rains = season("rains", 5, 8)
  expect is_allowed("sue", supervisor_rank, current => current.calendar.put("1", rains))
  expect not is_allowed("ann", current => current.calendar.put("1", rains))
}

test "a landmark is never deleted" {
  expect not is_allowed("sue", supervisor_rank, current => current.calendar.remove("harvest"))
}

test "an approved case never changes" {
  moved = Approval { ..approval, supervisor: "Sam" }
  expect not may_save(each("ann", "sue"), "approved", case_at(each(:waiting, :approved(moved))))
  expect not is_allowed("sue", supervisor_rank, current => current.cases.remove("approved"))
}

test "only a supervisor approves, and only a case that's waiting" {
  approved = case_at(:approved(approval))
  expect may_save("sue", "waiting", approved)
  expect not may_save("ann", "waiting", approved)
  expect not may_save("sue", each("open", "new"), approved)
}

test "an approval has just the months that fit best" {
  one_of_the_ties = Approval { ..approval, months: [1978 * 12] }
  expect not may_save("sue", "waiting", case_at(:approved(one_of_the_ties)))

  never_said = [Clue { landmark: season("harvest", 10, 0), reply: :during }]
  harvests = estimate.best_months(span("1975-01", "1979-12"), never_said)
  made_up = Approval { ..approval, clues: never_said, months: harvests }
  expect not may_save("sue", "waiting", case_at(:approved(made_up)))
}

test "a registrar touches only their own cases" {
  expect may_save("bo", "new", case_at(:interviewing), owner: "bo")
  expect may_save("sue", "open", case_at(:interviewing), owner: "bo")
  expect not may_save("bo", "new", case_at(:interviewing))
  expect not may_save(each("ann", "bo"), "open", case_at(:interviewing), owner: "bo")
  expect not is_allowed("bo", current => current.cases.remove("open"))
}

test "only its registrar changes a case's evidence, and not while it's waiting" {
  var changed = case_at(:waiting)
  match each(0..3) {
    0 => changed.details.name = "Rina"
    1 => changed.range = span("1975-01", "1975-12")
    else => changed.answers.push(Answer {
      landmark_id: "harvest",
      reply: :during,
      remark: "",
      interviewer: "Ann",
    })
  }

  expect may_save("ann", "open", changed)
  expect not may_save("sue", "open", changed)
  expect not may_save("ann", "waiting", changed)
}

test "a case's history is only added to" {
  var changed = case_at(:interviewing)
  changed.history.push(Step { at: Moment.epoch(), who: "Ann", what: "Removed an answer" })
  expect may_save("ann", "open", changed)
  _ = changed.history.remove(0)
  expect not may_save("ann", "open", changed)
}
