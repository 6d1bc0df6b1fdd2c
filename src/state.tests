// These tests break each rule and invariant on purpose. The mutations never do, so nothing else
// would notice if a rule were weakened or removed. The same works for a rule that you add.
import unicode
import ../share/case_details { CaseDetails }
import ../share/estimate { Clue, Reply }
import ../share/landmarks { LandmarkName }
import ../share/samples { event, season, span, years }
import ./case_file { Stage, Step }

const today = Moment.epoch() + 24h * 365 * 57
const harvest = season("harvest", 10, 0)
const flood = event("flood", "1978-08", "1978-09")

const wedding = FamilyEvent {
  id: "wedding",
  name: "wedding",
  dates: span("1976-02", "1976-02"),
  source: "A card",
}

// Here a person's name is the same as their id, and nobody has an address.
fn account_of(who: Str) -> Account { Account { id: who, email: "" } }

fn line_by(who: Str) -> Step {
  Step { at: today, who, what: "Did something", account: account_of(who) }
}

fn said(reply: Reply, about: Str) -> Answer {
  Answer {
    landmark_id: about,
    reply,
    remark: "",
    interviewer: "ann",
    account: account_of("ann"),
    asked_as: [harvest, flood].first_where(it => it.id == about)?.name,
  }
}

fn signed(who: Str) -> Signature { Signature { name: who, account: account_of(who) } }

// Ann signs for a change that leaves the reply alone.
fn amended(answer: Answer) -> Answer {
  Answer { ..answer, amended_by: answer.amended_by + [signed("ann")] }
}

// Each case has just one answer, "don't know", so all of its range fits equally well.
const approval = Approval {
  supervisor: "sue",
  at: today,
  clues: [Clue { landmark: harvest, reply: :dont_know }],
  months: span("1975-01", "1979-12").months(),
  account: account_of("sue"),
  interviewers: [signed("ann")],
}

fn approved_as(given: Approval) -> CaseFile {
  CaseFile { ..case_at(:approved), stage: :approved(given) }
}

fn case_at(status: Status) -> CaseFile {
  stage: Stage = match status {
    :interviewing => :interviewing
    :sent_back => :sent_back("Ask about the harvest.")
    :waiting => :waiting
    :approved => :approved(approval)
  }

  CaseFile {
    number: 1,
    opened_at: today,
    details: CaseDetails {
      name: "Mina",
      birthplace: "",
      informant: "",
      earliest_year: 1975,
      latest_year: 1979,
    },
    range: span("1975-01", "1979-12"),
    answers: [said(:dont_know, "harvest")],
    stage,
    history: [line_by("ann")],
  }
}

// Returns the name of the rule that stops `user_id` from making this edit, or none if it's allowed.
// Ann has a case at each stage, and Sue is the supervisor.
fn refusal(
  user_id: Str,
  make_edit: fn(edit State),
  calendar: [Landmark] = [harvest, flood],
  interviewing: CaseFile = case_at(:interviewing),
) -> Text? {
  var before = State { last_case_number: 1 }
  for id in ["ann", "bo", "sue"] {
    before.names.put(id, UserName.of(id) else panic("not a name"))
  }

  for landmark in calendar { before.calendar.put(landmark.id, copy landmark) }
  for status in Status.all {
    before.cases.put(status.name, Private("ann", case_at(status)))
  }

  before.cases.put("interviewing", Private("ann", copy interviewing))
  var taken_back = case_at(:interviewing)
  taken_back.history.push(Step { ..line_by("ann"), what: "Took it back" })
  before.cases.put("taken back", Private("ann", taken_back))

  role = if user_id == "sue" { Role.supervisor.rank() } else { Role.registrar.rank() }
  var after = copy before, tx = saved_state.fake_tx(user_id, today, role)
  make_edit(edit after)
  saved_state.run_rules(before, after, edit tx)
  "{(try tx.broken_rule).text()}"
}

// Saves `file` in place of Ann's case that has this status, with a new line in its history.
fn saving(user_id: Str, was: Status, take file: CaseFile, owner: Str = "ann") -> Text? {
  var line = line_by(user_id)
  if was is :waiting and file.stage is :interviewing { line.what = "Took it back" }
  file.history.push(line)
  saving_as_it_is(user_id, was, file, owner: owner)
}

fn saving_as_it_is(user_id: Str, was: Status, file: CaseFile, owner: Str = "ann") -> Text? {
  refusal(user_id, db => db.cases.put(was.name, Private(owner, copy file)))
}

// Ann edits a case that's in interview, with a new line in its history.
fn editing(was: CaseFile, make_edit: fn(edit CaseFile)) -> Text? {
  var file = copy was
  make_edit(edit file)
  file.history.push(line_by("ann"))
  refusal("ann", db => db.cases.put("interviewing", Private("ann", copy file)), interviewing: was)
}

fn opening(user_id: Str, file: CaseFile, owner: Str = "ann") -> Text? {
  refusal(user_id, db => {
    db.last_case_number = 2
    db.cases.put("new", Private(owner, CaseFile { ..file, number: 2, history: [line_by(user_id)] }))
  })
}

fn deleting(user_id: Str, status: Status) -> Text? {
  refusal(user_id, db => db.cases.remove(status.name))
}

test "only a supervisor sets a name" {
  expect refusal(each("ann", "bo"), db => db.names.put("ann", "Ann"))
    == "only a supervisor sets a name"
  expect refusal("sue", db => db.names.put("ann", "Ann")) is none
}

test "an invitation belongs to whoever last sent it" {
  expect refusal("sue", db => db.inviters.put("bo", "sue")) is none
  expect refusal(each("ann", "sue"), db => db.inviters.put("bo", "ann"))
    == "an invitation belongs to whoever last sent it"
}

test "only a supervisor changes the calendar" {
  rains = season("rains", 5, 8)
  expect refusal("sue", db => db.calendar.put("rains", rains)) is none
  expect refusal("ann", db => db.calendar.put("rains", rains))
    == "only a supervisor changes the calendar"
}

test "a landmark is never deleted" {
  expect refusal("sue", db => db.calendar.remove("harvest")) == "a landmark is never deleted"
}

test "an approved case never changes" {
  rule = "an approved case never changes"
  resigned = approved_as(Approval { ..approval, supervisor: "Sam" })
  expect saving(each("ann", "sue"), :approved, each(case_at(:waiting), resigned)) == rule
  expect deleting("sue", :approved) == rule
}

test "only a supervisor approves, and only a case that's waiting" {
  rule = "only a supervisor approves, and only a case that's waiting"
  expect saving("sue", :waiting, case_at(:approved)) is none
  expect saving("ann", :waiting, case_at(:approved)) == rule
  expect saving("sue", each(:interviewing, :sent_back), case_at(:approved)) == rule
  expect opening("sue", case_at(:approved)) == rule
}

test "an approval has just the months that fit best" {
  rule = "an approval has just the months that fit best"
  one_of_the_ties = Approval { ..approval, months: [1978 * 12] }
  expect saving("sue", :waiting, approved_as(one_of_the_ties)) == rule

  never_said = [Clue { landmark: harvest, reply: :during }]
  harvests = estimate.best_months(span("1975-01", "1979-12"), never_said)
  made_up = Approval { ..approval, clues: never_said, months: harvests }
  expect saving("sue", :waiting, approved_as(made_up)) == rule
}

test "a registrar touches only their own cases" {
  (rule, file) = ("a registrar touches only their own cases", case_at(:interviewing))
  expect opening("bo", CaseFile { ..file, answers: [] }, owner: "bo") is none
  handed_over = CaseFile { ..file, former_registrar_ids: ["ann"] }
  expect saving("sue", :interviewing, handed_over, owner: "bo") is none
  expect opening("bo", file) == rule
  expect saving(each("ann", "bo"), :interviewing, file, owner: "bo") == rule
  expect deleting("bo", :interviewing) == rule
}

test "its registrar sends a case or takes it back, and a supervisor decides it" {
  var allowed = List<Text>()
  for user_id in ["ann", "bo", "sue"] {
    for from in Status.all {
      for to in Status.all {
        if from != to and saving(user_id, from, case_at(to)) is none {
          allowed.push("{user_id}: {from.name} to {to.name}")
        }
      }
    }
  }

  expect allowed == [
    "ann: interviewing to waiting",
    "ann: sent_back to waiting",
    "ann: waiting to interviewing",
    "sue: waiting to sent_back",
    "sue: waiting to approved",
  ]
}

test "nobody rewords the reason that a case was sent back for" {
  reworded = CaseFile { ..case_at(:sent_back), stage: :sent_back("All is well.") }
  expect saving(each("ann", "sue"), :sent_back, reworded)
    == "its registrar sends a case or takes it back, and a supervisor decides it"
}

test "a new case is in interview, with whoever opened it" {
  rule = "a new case is in interview, with whoever opened it"
  expect opening("ann", case_at(:interviewing)) is none
  expect opening("ann", case_at(each(:sent_back, :waiting))) == rule
  expect opening("sue", case_at(:interviewing)) == rule
}

test "a case's number is never used again" {
  rule = "a case's number is never used again"
  file = CaseFile { ..case_at(:interviewing), number: each(1, 2) }
  expect refusal("ann", db => db.cases.put("new", Private("ann", copy file))) == rule
  expect refusal("sue", db => { db.last_case_number = 0 }) == rule
}

test "a case keeps its number, and the time it was opened" {
  rule = "a case keeps its number, and the time it was opened"
  backdated = CaseFile { ..case_at(:interviewing), opened_at: today - 24h }
  renumbered = CaseFile { ..case_at(:interviewing), number: 2 }
  expect opening("ann", backdated) == rule
  expect saving("ann", :interviewing, each(backdated, renumbered)) == rule
}

test "only its registrar deletes a case, and not while it's waiting" {
  rule = "only its registrar deletes a case, and not while it's waiting"
  expect deleting("ann", :interviewing) is none
  expect deleting("sue", each(:interviewing, :sent_back)) == rule
  expect deleting(each("ann", "sue"), :waiting) == rule
}

test "a case that was sent is kept, and shows that it was" {
  rule = "a case that was sent is kept, and shows that it was"
  expect deleting("ann", :sent_back) == rule
  expect refusal("ann", db => db.cases.remove("taken back")) == rule

  var quietly = case_at(:interviewing)
  quietly.history.push(line_by("ann"))
  expect saving_as_it_is("ann", :waiting, quietly) == rule
}

test "only its registrar changes a case's evidence, and not while it's waiting" {
  rule = "only its registrar changes a case's evidence, and not while it's waiting"
  var changed = case_at(:waiting)
  match each(0..4) {
    0 => changed.details.name = "Rina"
    1 => {
      changed.details.latest_year = 1975
      changed.range = span("1975-01", "1975-12")
    }
    2 => changed.family_events.push(wedding)
    else => changed.answers.push(said(:during, "flood"))
  }

  expect saving("ann", :waiting, changed) == rule
  changed.stage = :interviewing
  expect saving("ann", :interviewing, changed) is none
  expect saving("sue", :interviewing, changed) == rule

  just_the_range = CaseFile { ..case_at(:interviewing), range: span("1975-01", "1975-12") }
  expect saving("sue", :interviewing, just_the_range) == rule
}

test "a case's history is only added to" {
  var changed = case_at(:interviewing)
  expect saving("ann", :interviewing, changed) is none
  if each(true, false) { changed.history.clear() } else { changed.history[0].what = "Did nothing" }
  expect saving_as_it_is("ann", :interviewing, changed) == "a case's history is only added to"
}

test "each change but a further answer adds to the history" {
  rule = "each change but a further answer adds to the history"
  var changed = case_at(:interviewing)
  expect saving_as_it_is("sue", :interviewing, changed, owner: "bo") == rule
  changed.answers.push(said(:after, "flood"))
  expect saving_as_it_is("ann", :interviewing, changed) is none
  match each(0..7) {
    0 => changed.details.name = "Rina"
    1 => changed.answers[0].reply = :during
    2 => changed.answers[0] = amended(Answer { ..changed.answers[0], remark: "She was sure." })
    3 => _ = changed.answers.remove(0)
    4 => changed.family_events.push(wedding)
    5 => changed.answers[0] = amended(Answer { ..changed.answers[0], is_gap_unknown: true })
    else => changed.stage = :waiting
  }

  expect saving_as_it_is("ann", :interviewing, changed) == rule
  expect saving("ann", :interviewing, changed) is none
}

test "an approval or a line of history says who made it, and when" {
  rule = "an approval or a line of history says who made it, and when"
  forged = each(Approval { ..approval, supervisor: "bo" }, Approval { ..approval, at: today - 1h })
  expect saving("sue", :waiting, approved_as(forged)) == rule

  var changed = case_at(:interviewing)
  changed.history.push(each(line_by("sue"), Step { ..line_by("ann"), at: today - 1h }))
  expect saving("ann", :interviewing, changed) == rule
}

// No account, someone else's, and their own with someone else's address.
fn forgeries(who: Str) -> List<Account?> {
  [none, account_of("bo"), Account { id: who, email: "bo@example.com" }]
}

test "the right name isn't enough for an approval or a line of history" {
  (rule, forgery) = ("an approval or a line of history says who made it, and when", each(0..3))
  forged = Approval { ..approval, account: forgeries("sue")[forgery] }
  expect saving("sue", :waiting, approved_as(forged)) == rule

  var changed = case_at(:interviewing)
  changed.history.push(Step { ..line_by("ann"), account: forgeries("ann")[forgery] })
  expect saving("ann", :interviewing, changed) == rule
}

test "an answer says who took its reply" {
  honest = said(:during, each("flood", "harvest"))
  var forged = forgeries("ann").map(account => Answer { ..honest, account })
  forged.push(Answer { ..honest, interviewer: "bo" })
  for answer in forged {
    changed = CaseFile { ..case_at(:interviewing), answers: [answer] }
    expect saving("ann", :interviewing, changed) == "an answer says who took its reply"
  }
}

test "an answer keeps whoever took its reply until that changes" {
  rule = "an answer says who took its reply"
  anns = said(:after, "flood")
  bos = Answer { ..anns, interviewer: "bo", account: each(none, some(account_of("bo"))) }
  for taken_over in [
    Answer { ..anns, remark: "She was sure." },
    Answer { ..anns, gap: years(1) },
    Answer { ..anns, is_gap_unknown: true },
  ] {
    expect replacing(bos, taken_over) == rule
  }

  expect replacing(bos, Answer { ..bos, reply: :before }) == rule
  expect replacing(bos, said(:before, "flood")) is none
}

test "an answer says who has amended it" {
  rule = "an answer says who has amended it"
  was = Answer { ..said(:after, "flood"), amended_by: [signed("bo")] }
  now = Answer { ..was, remark: "She was sure." }
  expect replacing_as_it_is(was, amended(now)) is none
  forged: List<Signature> = each([], [signed("bo")], [signed("ann")], [signed("bo"), signed("sue")])
  expect replacing_as_it_is(was, Answer { ..now, amended_by: forged }) == rule
  expect replacing_as_it_is(was, Answer { ..was, reply: :before }) == rule
}

test "an approval lists the case's interviewers" {
  listed: List<Signature>? = each(none, [], [signed("bo")], [signed("ann"), signed("ann")])
  expect saving("sue", :waiting, approved_as(Approval { ..approval, interviewers: listed }))
    == "an approval lists the case's interviewers"
}

test "an answer has the name that it was asked by" {
  var changed = case_at(:interviewing)
  if each(true, false) {
    changed.answers.insert(0, said(:after, "flood"))
  } else {
    changed.answers[0] = amended(changed.answers[0])
  }

  changed.answers[0].asked_as = each(none, LandmarkName.of("landslide"))
  expect saving("ann", :interviewing, changed) == "an answer has the name that it was asked by"
}

test "an answer keeps that name until its reply changes" {
  renamed = Landmark { ..harvest, name: "reaping" }
  (reply, asked_as) = (each(Reply.dont_know, :during), each(harvest.name, renamed.name))
  var changed = Answer { ..said(reply, "harvest"), remark: "She was sure.", asked_as }
  if reply is :dont_know { changed = amended(changed) }
  var file = CaseFile { ..case_at(:interviewing), answers: [changed] }
  file.history.push(line_by("ann"))
  broken = refusal("ann", db => db.cases.put("interviewing", Private("ann", copy file)), calendar: [
    renamed,
  ])

  if (reply == :dont_know) == (asked_as == "harvest") {
    expect broken is none
  } else {
    expect broken == "an answer has the name that it was asked by"
  }
}

test "a follow-up's don't know lasts as long as the reply" {
  rule = "a follow-up's don't know lasts as long as the reply"
  shrugged = Answer { ..said(:after, "flood"), is_gap_unknown: true }
  expect replacing(said(:after, "flood"), shrugged) is none
  expect replacing(shrugged, each(Answer { ..shrugged, gap: years(1) }, said(:before, "flood")))
    is none
  expect replacing(shrugged, each(Answer { ..shrugged, reply: :before }, said(:after, "flood")))
    == rule
}

fn replacing(was: Answer, now: Answer) -> Text? {
  replacing_as_it_is(was, if now.reply == was.reply { amended(now) } else { copy now })
}

fn replacing_as_it_is(was: Answer, now: Answer) -> Text? {
  editing(CaseFile { ..case_at(:interviewing), answers: [was] }, file => { file.answers = [now] })
}

test "a family event is never deleted" {
  file = CaseFile { ..case_at(:interviewing), family_events: [wedding] }
  expect editing(file, it => { it.family_events[0].is_withdrawn = true }) is none
  expect editing(file, it => it.family_events.clear()) == "a family event is never deleted"
  expect editing(file, it => { it.family_events[0].id = "other" })
    == "a family event is never deleted"
}

test "a family event takes no name that's in use" {
  rule = "a family event takes no name that's in use"
  file = CaseFile { ..case_at(:interviewing), family_events: [wedding] }
  twin = FamilyEvent { ..wedding, id: "twin", name: each("Wedding", "FLOOD") }
  expect editing(file, it => it.family_events.push(copy twin)) == rule
  expect editing(file, it => { it.family_events[0].name = "harvest" }) == rule

  dormant = CaseFile {
    ..file,
    family_events: [wedding, FamilyEvent { ..twin, is_withdrawn: true }],
  }

  expect editing(dormant, it => { it.family_events[1].is_withdrawn = false }) == rule
  expect refusal(
    "sue",
    db => db.calendar.put("Wedding", season("Wedding", 1, 2)),
    interviewing: file,
  ) is none
}

test "a case lists each registrar it has left" {
  (rule, file) = ("a case lists each registrar it has left", case_at(:interviewing))
  expect saving("sue", :interviewing, file, owner: "bo") == rule
  made_up = CaseFile { ..file, former_registrar_ids: ["bo"] }
  expect saving("sue", :interviewing, made_up, owner: each("ann", "bo")) == rule
  expect opening("ann", made_up) == rule
}

// ## The invariants

fn answering(reply: Reply, about: Str) -> Text? {
  var file = case_at(:interviewing)
  file.answers.push(said(reply, about))
  saving("ann", :interviewing, file)
}

test "a case has one answer for each landmark" {
  rule = "a case has one answer for each landmark"
  expect answering(each(:dont_know, :during), "harvest") == rule

  var apart = case_at(:interviewing)
  apart.answers += [said(:after, "flood"), said(:during, "harvest")]
  expect saving("ann", :interviewing, apart) == rule
}

test "a case's range is the one that its years give" {
  rule = "a case's range is the one that its years give"
  var file = case_at(:interviewing)
  match each(0..3) {
    0 => file.details.latest_year = 1980
    1 => file.range = span("1975-01", "1979-11")
    else => {
      file.details.latest_year = 2030
      file.range = span("1975-01", "2030-12")  // This runs past the month in which it was opened.
    }
  }

  expect opening("ann", file) == rule
}

test "a case that has been sent has an answer" {
  expect saving("ann", :interviewing, CaseFile { ..case_at(:waiting), answers: [] })
    == "a case that has been sent has an answer"
}

test "each reply suits a question that its case can ask" {
  rule = "each reply suits a question that its case can ask"
  expect answering(each(:before, :during, :after, :dont_know), "flood") is none
  expect answering(:not_during, "flood") == rule
  expect answering(:dont_know, "no such id") == rule
  before_a_season = CaseFile { ..case_at(:interviewing), answers: [said(:before, "harvest")] }
  expect opening("ann", before_a_season) == rule
}

test "only before or after has a gap" {
  var file = case_at(:interviewing)
  reply = each(Reply.before, :during, :after, :dont_know)
  file.answers.push(Answer { ..said(reply, "flood"), gap: years(2) })
  broken = saving("ann", :interviewing, file)
  if reply is :before | :after {
    expect broken is none
  } else {
    expect broken == "only before or after has a gap"
  }
}

test "an event stays an event, and a season a season" {
  turned = each(season("flood", 7, 8), event("harvest", "1978-11", "1978-12"))
  expect refusal("sue", db => db.calendar.put(turned.id, turned))
    == "an event stays an event, and a season a season"
  expect refusal("sue", db => db.calendar.put("flood", event("flood", "1988-01", "1988-01")))
    is none
}

test "a landmark is saved under its own id" {
  expect refusal("sue", db => db.calendar.put("1", season("rains", 5, 8)))
    == "a landmark is saved under its own id"
}

// ## The index of names

fn clashes_with_the_flood(name: Str) -> Bool {
  var db = State {}
  db.calendar.put(flood.id, copy flood)
  twin = event(LandmarkName.of(name) else panic("not a name"), "1988-01", "1988-01")
  db.calendar.has_conflict("twin", Landmark { ..twin, id: "twin" })
}

test "nothing that's blank or can't be seen tells two names apart" {
  for code in 0..0x10_000 {
    char = Char.of(code) else continue
    if "{char}".is_blank() or unicode.is_default_ignorable(char) {
      for name in ["{char}flood", "FL{char}OOD", "flood{char}"] {
        expect clashes_with_the_flood(name)
      }
    }
  }

  expect not clashes_with_the_flood(each("floods", "flood 2", "flöod", "flo-od", "floodা"))
}
