// A case, as it's saved.
import ../share/case_details { CaseDetails, Status }
import ../share/estimate { Clue, Reply }
import ../share/family_events { FamilyEvent }
import ../share/gaps { Gap }
import ../share/landmarks { Landmark, LandmarkName, Note }
import ../share/months { Month, Span }

// Whose account made an answer, an approval or a line of history. A name can't show that, since a
// supervisor can take any. Records from before accounts were kept have none.
pub data Account { id: Text, email: Text }

// Who did something, by the name that they had then. An Answer, an Approval and a Step each save
// one as two loose fields, as earlier releases did. So build those with their `new`, which takes a
// Signature, and read it back with `signed_by`.
pub data Signature { name: Text, account: Account? }

// Two records with no account can only be told apart by their names.
pub fn Signature.is_same_person(self, other: Signature) -> Bool {
  claim match (@account, other.account) {
    (some(mine), some(theirs)) => result == (mine.id == theirs.id)
    (none, none) => result == (@name == other.name)
    else => not result
  }

  @account?.id == other.account?.id and (@account is not none or @name == other.name)
}

// This has no dates of its own, so it follows a correction to its event. `asked_as` is its
// landmark's name when its reply was given, or none if that was before those were kept. The
// `interviewer` took its reply, and `amended_by` has signed each later change to anything else.
pub data Answer {
  landmark_id: Text,
  reply: Reply,
  remark: Note,
  interviewer: Text,
  account: Account? = none,
  asked_as: LandmarkName? = none,
  gap: Gap? = none,
  is_gap_unknown: Bool = false,  // Its follow-up got "don't know", since its reply was given.
  amended_by: List<Signature> = [],
}

pub fn Answer.new(
  take signature: Signature,
  landmark: Landmark,
  reply: Reply,
  remark: Note,
  gap: Gap?,
) -> Answer {
  Signature { name, account } = take signature
  Answer {
    landmark_id: landmark.id,
    reply,
    remark,
    interviewer: name,
    account,
    asked_as: landmark.name,
    gap,
  }
}

// Whoever took its reply.
pub fn Answer.signed_by(self) -> Signature {
  claim result.name == @interviewer and result.account == @account

  Signature { name: @interviewer, account: @account }
}

pub fn Answer.signatures(self) -> List<Signature> { [@signed_by()] + @amended_by }

// The name that it was asked by, if the landmark now has another.
pub fn Answer.earlier_name(self, landmark: Landmark) -> LandmarkName? {
  if @asked_as == landmark.name { none } else { @asked_as }
}

// An approval has its own copy of the estimate and of the dates that it rested on. One from
// before it listed its `interviewers` has none.
pub data Approval {
  supervisor: Text,
  at: Moment,
  clues: List<Clue>,
  months: List<Month>,
  account: Account? = none,
  interviewers: List<Signature>? = none,
}

pub fn Approval.new(
  take signature: Signature,
  at: Moment,
  take clues: List<Clue>,
  take months: List<Month>,
  take interviewers: List<Signature>,
) -> Approval {
  Signature { name, account } = take signature
  Approval { supervisor: name, at, clues, months, account, interviewers }
}

pub fn Approval.signed_by(self) -> Signature {
  claim result.name == @supervisor and result.account == @account

  Signature { name: @supervisor, account: @account }
}

pub type Stage = interviewing | sent_back(reason: Text) | waiting | approved(Approval)

// A line of a case's history.
pub data Step { at: Moment, who: Text, what: Text, account: Account? = none }

pub fn Step.new(take signature: Signature, at: Moment, what: Str) -> Step {
  Signature { name, account } = take signature
  Step { at, who: name, what, account }
}

pub fn Step.signed_by(self) -> Signature {
  claim result.name == @who and result.account == @account

  Signature { name: @who, account: @account }
}

pub data CaseFile {
  number: Int,
  opened_at: Moment,
  details: CaseDetails,
  range: Span,
  answers: List<Answer> = [],
  stage: Stage = :interviewing,
  history: List<Step> = [],
  former_registrar_ids: List<Text> = [],
  family_events: List<FamilyEvent> = [],
}

pub fn CaseFile.status(self) -> Status {
  // The rules about who may move a case go by the status.
  claim (result == :approved) == (@stage is :approved(_))
  claim (result == :waiting) == (@stage is :waiting)
  claim (result == :sent_back) == (@stage is :sent_back(_))

  match @stage {
    :interviewing => :interviewing
    :sent_back(_) => :sent_back
    :waiting => :waiting
    :approved(_) => :approved
  }
}

// Saved histories are searched for these words, so they can't be changed.
pub const took_it_back = "Took it back"

// The only way back into interview is to be taken back, and every release has recorded that.
pub fn CaseFile.has_been_sent(self) -> Bool {
  @stage is not :interviewing or @history.any(step => step.what == took_it_back)
}

pub fn CaseFile.answer_about(self, landmark_id: Str) -> read Answer? {
  @answers.first_where(answer => answer.landmark_id == landmark_id)
}

// For each answer, whoever took its reply and then whoever has amended it. Nobody is listed twice.
pub fn CaseFile.interviewers(self) -> List<Signature> {
  claim every answer in @answers {
    every signature in answer.signatures() { result.any(it => it.is_same_person(signature)) }
  }

  claim every listed in result { @answers.any(answer => answer.signatures().has(listed)) }
  claim every i, listed in result {
    every j in 0..i { not result[j].is_same_person(listed) }
  }

  var people = List<Signature>()
  for signature in @answers.flat_map(answer => answer.signatures()) {
    if not people.any(it => it.is_same_person(signature)) { people.push(signature) }
  }

  people
}

pub fn CaseFile.has_same_evidence(self, other: CaseFile) -> Bool {
  @details == other.details
    and @range == other.range
    and @answers == other.answers
    and @family_events == other.family_events
}

pub fn CaseFile.just_has_more_answers(self, earlier: CaseFile) -> Bool {
  @answers.starts_with(earlier.answers) and CaseFile { ..self, answers: earlier.answers } == earlier
}

pub fn CaseFile.has_one_answer_each(self) -> Bool {
  claim result == every i, answer in @answers {
    every j in 0..i { @answers[j].landmark_id != answer.landmark_id }
  }

  var asked = Set<Text>()
  for at, answer in @answers {
    invariant every id: Text {
      asked.has(id) == any earlier in @answers[..at] { earlier.landmark_id == id }
    }

    if asked.has(answer.landmark_id) { return false }
    asked.add(answer.landmark_id)
  }

  true
}
