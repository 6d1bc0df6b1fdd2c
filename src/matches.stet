// The other cases that may be for the same person.
import server/backend { User }
import ./access { Case }
import ./case_list { CaseRow }
import ./state { State }

const most_listed = 5

// Both leave out any case that their reader may not see. The `count` includes those not `listed`.
pub data Matches { listed: List<CaseRow>, count: Int }

pub fn Matches.new(db: State, user: User, case: Case) -> Matches {
  var found = access.visible_cases_named(db, user, case.file.details.name)
  found.retain(other => other.id != case.id and other.file.range.overlaps(case.file.range))
  found.sort_by(other => (other.file.status() != :approved, -other.file.number))

  // Only those that are listed have their estimates worked out.
  listed = found[..min(found.size, most_listed)].map(other => case_list.row(db, other))
  Matches { listed, count: found.size }
}
