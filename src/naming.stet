// When two names count as the same, and whether one is in use.
import unicode
import ../share/family_events { FamilyEvent }
import ./case_file { CaseFile }
import ./state { State }

// Two names are the same if their keys are.
pub fn name_key(name: Str) -> Text { unicode.name_key(ink_of(name)) }

// Text that's pasted often brings spaces of other kinds, and characters that can't be seen.
fn ink_of(name: Str) -> Text {
  unicode.split_where(name, char => char.is_space() or unicode.is_default_ignorable(char)).join("")
}

pub fn calendar_uses(db: State, name: Str) -> Bool {
  db.calendar.find(it => it.name, name_key(name)) is not none
}

// Whether another of the case's family events is in use under this one's name.
pub fn has_namesake(file: CaseFile, event: FamilyEvent) -> Bool {
  wanted = name_key(event.name)
  file.family_events.any(
    other => other.id != event.id and not other.is_withdrawn and name_key(other.name) == wanted
  )
}
