// Calls to the server, made as the page would make them. A helper whose name ends in "ing" gives
// the call unsent, for a test to send late, twice or as someone else.
import calls { Edit, Seen }
import server/scenarios { TestClient }
import ../../share/case_details { CaseDetails, PersonName }
import ../../share/estimate { Reply }
import ../../share/family_events { FamilyDetails, Source }
import ../../share/gaps { Gap }
import ../../share/landmark_details { Details, EventDates, Listing }
import ../../share/landmarks { Landmark, LandmarkName }
import ../../share/months { Year }
import ../../share/samples { span }
import ../calendar
import ../case_view { Basis, CaseView }
import ../cases
import ../family
import ../interview { Asked, Response }
import ../review { Reason }
import ./accounts { id_of }

// ## The calendar

pub fn named(reader: TestClient, name: Str) -> Landmark {
  everything = reader.send(Server.calendar.list())
  everything.first_where(landmark => landmark.name == name) else panic("not in the calendar")
}

pub fn add_landmark(boss: TestClient, landmark: Landmark) {
  boss.send(Server.calendar.add(Details.of_landmark(landmark)))
}

// Gives new dates to the landmark that has the same name.
pub fn correct_to(boss: TestClient, wanted: Landmark) {
  saved = named(boss, wanted.name)
  change = Edit.of(Details.of_landmark(saved), Details.of_landmark(wanted))
  _ = boss.send(Server.calendar.correct(saved.id, change))
}

pub fn reword(boss: TestClient, name: Str, to: LandmarkName) {
  saved = named(boss, name)
  details = Details.of_landmark(saved)
  _ = boss.send(Server.calendar.correct(saved.id, Edit.of(details, Details {
    ..details,
    name: to,
  })))
}

pub fn withdraw(boss: TestClient, name: Str, is_withdrawn: Bool = true) {
  seen = Listing.of_landmark(named(boss, name))
  untouched = Edit.of(seen.details, seen.details)
  _ = boss.send(Server.calendar.set_withdrawn(Seen.of(seen), is_withdrawn, untouched))
}

// ## Cases

pub fn born_between(
  earliest_year: Year,
  latest_year: Year,
  name: PersonName = "Mina Das",
) -> CaseDetails {
  CaseDetails {
    name,
    birthplace: "Char Alipur",
    informant: "Her mother",
    earliest_year,
    latest_year,
  }
}

// Returns the new case's id. The usual years have 120 months.
pub fn open_case(
  owner: TestClient,
  name: PersonName = "Mina Das",
  from: Year = 1975,
  to: Year = 1984,
) -> Text {
  owner.send(Server.cases.open(born_between(from, to, name)))
}

pub fn look(reader: TestClient, id: Str) -> CaseView { reader.send(Server.cases.get(id)) }

pub fn as_seen(reader: TestClient, id: Str) -> Seen<Basis> { Seen.of(look(reader, id).basis) }

pub fn next_question(reader: TestClient, id: Str) -> Landmark? {
  some(:question(landmark)) = look(reader, id).next_prompt else return none
  landmark
}

pub fn estimate_of(reader: TestClient, id: Str) -> List<Text> {
  months.runs(look(reader, id).basis.best_months).map(run => run.label())
}

// The lines of a case's history, after the one that opened it.
pub fn changes_to(reader: TestClient, id: Str) -> List<Text> {
  look(reader, id).history[1..].map(line => line.what)
}

// ## Review

pub fn submit(owner: TestClient, id: Str) { owner.send(Server.review.submit(as_seen(owner, id))) }

pub fn take_back(owner: TestClient, id: Str) {
  owner.send(Server.review.take_back(as_seen(owner, id)))
}

pub fn send_back(boss: TestClient, id: Str, reason: Reason) {
  boss.send(Server.review.send_back(as_seen(boss, id), reason))
}

pub fn approve(boss: TestClient, id: Str) { boss.send(Server.review.approve(as_seen(boss, id))) }

pub fn send_and_approve(boss: TestClient, owner: TestClient, id: Str) {
  submit(owner, id)
  approve(boss, id)
}

pub fn hand_over(boss: TestClient, id: Str, to: Str) {
  boss.send(Server.review.hand_over(as_seen(boss, id), id_of(boss, to)))
}

// ## Answers

pub fn about(reader: TestClient, name: Str) -> Asked {
  Asked { landmark_id: named(reader, name).id, name }
}

pub fn answering(
  owner: TestClient,
  id: Str,
  name: Str,
  reply: Reply,
  gap: Gap? = none,
) -> calls.ExportCall<()> {
  Server.interview.record(id, about(owner, name), Response { reply, gap })
}

pub fn answer(owner: TestClient, id: Str, name: Str, reply: Reply, gap: Gap? = none) {
  owner.send(answering(owner, id, name, reply, gap: gap))
}

// Changes the reply and the gap of the case's first answer.
pub fn change_first(owner: TestClient, id: Str, reply: Reply, gap: Gap?) {
  clue = look(owner, id).basis.clues[0]
  was = Response { reply: clue.reply, remark: clue.remark, gap: clue.gap }
  edited = Edit.of(was, Response { ..was, reply, gap })
  asked = Asked { landmark_id: clue.landmark.id, name: clue.landmark.name }
  _ = owner.send(Server.interview.change(id, asked, edited))
}

pub fn following_up(
  owner: TestClient,
  id: Str,
  name: Str,
  reply: Reply,
  gap: Gap?,
) -> calls.ExportCall<()> {
  Server.interview.follow_up(id, about(owner, name), reply, gap)
}

// ## Family events

pub const brother: LandmarkName = "her brother's birth"
pub const certificate: Source = "Birth certificate 114/1980"

pub fn dated(name: LandmarkName, month: Str, source: Source = certificate) -> FamilyDetails {
  FamilyDetails { name, dates: EventDates.of_span(span(month, month)), source }
}

pub fn add_event(owner: TestClient, id: Str, details: FamilyDetails) {
  owner.send(Server.family.add(id, details))
}

// The next three work on the case's first family event.
pub fn correcting(
  owner: TestClient,
  id: Str,
  to: FamilyDetails,
) -> calls.ExportCall<FamilyDetails> {
  saved = look(owner, id).basis.family_events[0]
  Server.family.correct(id, saved.id, Edit.of(saved.details(), to))
}

pub fn withdrawing(
  owner: TestClient,
  id: Str,
  is_withdrawn: Bool = true,
) -> calls.ExportCall<FamilyDetails> {
  saved = look(owner, id).basis.family_events[0]
  untouched = Edit.of(saved.details(), saved.details())
  Server.family.set_withdrawn(id, Seen.of(saved), is_withdrawn, untouched)
}

pub fn answer_about_event(owner: TestClient, id: Str, reply: Reply, gap: Gap? = none) {
  saved = look(owner, id).basis.family_events[0]
  asked = Asked { landmark_id: saved.id, name: saved.name }
  owner.send(Server.interview.record(id, asked, Response { reply, gap }))
}
