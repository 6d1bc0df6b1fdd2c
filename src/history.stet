// The words in which a case's history tells of a correction, with its old and new values.
import ../share/case_details { CaseDetails }
import ../share/family_events { FamilyEvent }
import ../share/gaps
import ../share/landmarks { Landmark }
import ./case_file { Answer }

// ## A case's details

pub fn corrected_details(was: CaseDetails, now: CaseDetails) -> Text {
  changes = differences([
    ("name", quoted(was.name), quoted(now.name)),
    ("birthplace", quoted(was.birthplace), quoted(now.birthplace)),
    ("informant", quoted(was.informant), quoted(now.informant)),
    ("years", years(was), years(now)),
  ])

  "Corrected {changes}"
}

fn years(details: CaseDetails) -> Text { "{details.earliest_year}–{details.latest_year}" }

// ## Answers

pub fn changed_answer(landmark: Landmark, was: Answer, now: Answer) -> Text {
  "Changed the answer about {subject(was, landmark)} from {what_was_said(was)} to {what_was_said(now)}"
}

pub fn unknown_gap(landmark: Landmark, answer: Answer) -> Text {
  "Recorded “Don't know” for how long {answer.reply.name} {subject(answer, landmark)}"
}

pub fn removed_answer(landmark: Landmark, answer: Answer) -> Text {
  "Removed the answer {what_was_said(answer)} about {subject(answer, landmark)}"
}

fn subject(answer: Answer, landmark: Landmark) -> Text {
  asked_as = answer.earlier_name(landmark) else return landmark.name
  "{landmark.name} (asked as “{asked_as}”)"
}

fn what_was_said(answer: Answer) -> Text {
  aside = if answer.remark.is_blank() { "" } else { " ({answer.remark})" }
  "“{answer.reply.label}{gaps.suffix(answer.gap)}”{aside}"
}

// ## Family events

pub fn added_event(event: FamilyEvent) -> Text { "Added {in_full(event)}" }

pub fn corrected_event(was: FamilyEvent, now: FamilyEvent) -> Text {
  changes = differences([
    ("name", quoted(was.name), quoted(now.name)),
    ("dates", was.dates.label(), now.dates.label()),
    ("source", quoted(was.source), quoted(now.source)),
  ])

  "Corrected the family event {quoted(was.name)}: {changes}"
}

pub fn withdrew_or_restored(event: FamilyEvent) -> Text {
  verb = if event.is_withdrawn { "Withdrew" } else { "Restored" }
  "{verb} {in_full(event)}"
}

fn in_full(event: FamilyEvent) -> Text {
  "the family event {quoted(event.name)}, {event.dates.label()}, with the source {quoted(event.source)}"
}

// ## Any detail

// Gives the old and the new value of each detail that has changed.
fn differences(details: [(Str, Text, Text)]) -> Text {
  details
    .filter_map(((detail, before, after)) => {
      if before == after { none } else { some("the {detail} from {before} to {after}") }
    })
    .join("; ")
}

fn quoted(value: Str) -> Text {
  if value.is_empty() { "(blank)" } else { "“{value}”" }
}
