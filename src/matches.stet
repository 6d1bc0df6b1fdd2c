// The other cases that may be for the same person.
import server/backend { User }
import ../share/case_details { Status }
import ../share/months { Month }
import ./access { Case }
import ./account
import ./case_list { CaseRow }
import ./state { State }

const most_listed = 5

// Both leave out any case that their reader may not see. The `count` includes those not `listed`.
pub data Matches { listed: List<CaseRow>, count: Int }

// Whether the case `id` is one that the reader should be told of.
pub spec fn is_match(db: State, user: User, case: Case, id: Str) -> Bool {
  id != case.id
    and access.is_visible_namesake(db, user, case.file.details.name, id)
    and db.file(id) is some(file)
    and any month: Month { file.range.has(month) and case.file.range.has(month) }
}

spec fn may_precede(status: Status, number: Int, later_status: Status, later_number: Int) -> Bool {
  if (status == :approved) == (later_status == :approved) {
    number >= later_number
  } else {
    status == :approved
  }
}

pub fn Matches.new(db: State, user: User, case: Case) -> Matches {
  claim result.listed.size == min(result.count, 5) and result.listed.all_distinct(row => row.id)
  claim every row in result.listed {
    is_match(db, user, case, row.id)
      and db.file(row.id) is some(file)
      and case_list.sums_up(db, file, row)
      and db.cases.row(row.id) is some(saved)
      and row.registrar == account.name_of(db, saved.owner)
  }

  claim every i, row in result.listed {
    every later in result.listed[i + 1..] {
      may_precede(row.status, row.number, later.status, later.number)
    }
  }

  // A match is only left out if five are listed that come before it.
  claim every id: Text {
    if is_match(db, user, case, id) and db.file(id) is some(file) {
      (any row in result.listed { row.id == id })
        or (result.count > 5 and every row in result.listed {
          may_precede(row.status, row.number, file.status(), file.number)
        })
    }
  }

  claim result.count == db.cases.entries().count(((id, _)) => is_match(db, user, case, id))

  var found = matching(db, user, case)
  spec unsorted = found
  found.sort_by(other => (other.file.status() != :approved, -other.file.number))
  prove unsorted.all_distinct(other => other.id)

  prove every i, other in found {
    every j in 0..i {
      may_precede(
        found[j].file.status(),
        found[j].file.number,
        other.file.status(),
        other.file.number,
      )
    }
  }

  // Only those that are listed have their estimates worked out.
  listed = found[..min(found.size, most_listed)].map(other => case_list.row(db, other))
  prove every i, row in listed {
    row.id == found[i].id
      and row.status == found[i].file.status()
      and row.number == found[i].file.number
  }

  Matches { listed, count: found.size }
}

// All of the matches, in the order of their ids.
pub fn matching(db: State, user: User, case: Case) -> List<Case> {
  claim result.strictly_sorted((a, b) => a.id < b.id)
  claim every other in result {
    is_match(db, user, case, other.id)
      and identical(db.file(other.id), some(other.file))
      and db.cases.row(other.id)?.owner == other.registrar_id
  }

  claim every id: Text {
    if is_match(db, user, case, id) {
      any other in result { other.id == id }
    }
  }

  claim result.size == db.cases.entries().count(((id, _)) => is_match(db, user, case, id))

  var found = access.visible_cases_named(db, user, case.file.details.name)
  found.retain(other => other.id != case.id and other.file.range.overlaps(case.file.range))

  // Two sorted lists of the same ids are as long as each other, which proves the count.
  spec wanted = db.cases.entries().filter(((id, _)) => is_match(db, user, case, id)).map(it => it.0)
  spec got = found.map(it => it.id)
  prove wanted.strictly_sorted((a, b) => a < b)
  prove got.strictly_sorted((a, b) => a < b)
  prove every id: Text { got.has(id) == is_match(db, user, case, id) }
  prove every id: Text { wanted.has(id) == is_match(db, user, case, id) }
  proof same_members_sorted(got, wanted, (a, b) => a < b)
  found
}
