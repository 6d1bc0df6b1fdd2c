// Looking up a case's events and seasons, in the calendar or among its own family events.
import ../share/estimate { Clue }
import ../share/family_events
import ../share/landmarks { Landmark }
import ./case_file { Answer, CaseFile }
import ./state { State }

// All that a case can ask about: the calendar, and its own family events.
pub fn landmarks_for(db: State, file: CaseFile) -> List<Landmark> {
  db.calendar.all().values() + file.family_events.map(event => event.landmark())
}

pub fn landmark_for(db: State, file: CaseFile, id: Str) -> Landmark? {
  if family_events.with_id(file.family_events, id) is some(event) { return event.landmark() }
  db.calendar.get(id)
}

// A case's answers, with the dates that their events have today.
pub fn clues_for(db: State, file: CaseFile) -> List<Clue> {
  claim result.size == file.answers.size and every i, answer in file.answers {
    result[i].reply == answer.reply
      and result[i].remark == answer.remark
      and result[i].gap == answer.gap
      and result[i].is_gap_unknown == answer.is_gap_unknown
      and landmark_for(db, file, answer.landmark_id) == result[i].landmark
  }

  // An answer is shown under the name that it was asked by, or else with a note of that name.
  claim every i, answer in file.answers {
    if answer.asked_as is some(asked) and asked != result[i].landmark.name {
      result[i].asked_as == asked
    } else {
      result[i].asked_as is none
    }
  }

  file.answers.map(answer => {
    landmark = landmark_for(db, file, answer.landmark_id) else panic("a landmark is never deleted")
    asked_as = answer.earlier_name(landmark)
    Answer { reply, remark, gap, is_gap_unknown, .. } = answer
    Clue { landmark, reply, remark, asked_as, gap, is_gap_unknown }
  })
}
