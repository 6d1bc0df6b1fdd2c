// The list of the cases that someone may see.
import calls
import fields
import text_search
import extra/data_table { Query, ServerPage }
import server/backend { User }
import ../share/case_details { Status }
import ../share/months { Month, Span }
import ./access { Case }
import ./account
import ./case_file { CaseFile }
import ./case_view { Findings }
import ./state { State }

pub data CaseRow {
  id: Text,
  number: Int,
  name: Text,
  birthplace: Text,
  registrar: Text,
  status: Status,
  estimate: Text,
  disagreeing: Int,
}

pub CaseRow is fields.Fields

// `counts` covers all of the user's cases, whatever they've searched for.
pub data CaseList { page: ServerPage<CaseRow>, counts: List<(Status, Int)> }

// Reading a query takes time by the square of its length. This has room for the longest name,
// birthplace and registrar together, in any script.
const max_query_bytes = 4000

export query list(user: User, db: State, query: Query) -> CaseList {
  // Each row is of a case that its reader may see, and sums up that case's own estimate.
  claim if succeeds {
    every listed in result.page.rows {
      access.may_see(db, user, listed.id)
        and db.file(listed.id) is some(file)
        and sums_up(db, file, listed)
    }
  }

  // No other case is counted.
  claim if succeeds {
    every (status, count) in result.counts {
      count == access.visible_cases(db, user).count(case => case.file.status() == status)
    }
  }

  if query.search.size + query.filter.size + query.sort.size > max_query_bytes {
    fail calls.invalid("That search is too long.")
  }

  var found = access.visible_cases(db, user)
  counts =
    Status.all.map(status => (status, Int(found.count(case => case.file.status() == status))))

  (words, statuses) = (query.search_words(), query.filter_values("status"))
  found.retain(case => statuses.is_empty() or statuses.has(case.file.status().name))
  found.retain(case => words.all(word => text_search.contains(searched_text(db, user, case), word)))
  sort(edit found, query.order("-number"))

  // Only the cases on this page have their estimates worked out.
  page = query.page_of(found)
  rows = page.rows.map(case => row(db, case))
  CaseList { page: ServerPage { rows, total: page.total, query: page.query }, counts }
}

// A registrar's own name would match all of their cases.
fn searched_text(db: State, user: User, case: Case) -> Text {
  details = case.file.details
  registrar = if access.sees_every_case(user) { account.name_of(db, case.registrar_id) } else { "" }
  "{case.file.number} {details.name} {details.birthplace} {registrar}"
}

fn sort(edit found: List<Case>, order: data_table.Sort) {
  claim is_permutation(found, old found)

  match order.field {
    "name" => found.sort_by(case => text_search.fold(case.file.details.name))
    "status" => found.sort_by(case => Int(case.file.status()))
    else => found.sort_by(case => case.file.number)
  }

  if order.is_descending { found.reverse() }
}

pub spec fn sums_up(db: State, file: CaseFile, listed: CaseRow) -> Bool {
  found = case_view.findings(db, file)
  listed.number == file.number
    and listed.name == file.details.name
    and listed.status == file.status()
    and listed.estimate == summary(found.best_months)
    and listed.disagreeing == found.clues.count(clue => clue.verdict(found.best_months).disagrees())
}

pub fn row(db: State, case: Case) -> CaseRow {
  claim result.id == case.id and sums_up(db, case.file, result)

  Findings { clues, best_months: best } = case_view.findings(db, case.file)
  CaseRow {
    id: case.id,
    number: case.file.number,
    name: case.file.details.name,
    birthplace: case.file.details.birthplace,
    registrar: account.name_of(db, case.registrar_id),
    status: case.file.status(),
    estimate: summary(best),
    disagreeing: clues.count(clue => clue.verdict(best).disagrees()),
  }
}

// A row has room for three runs of months. With more, it gives just their number and bounds.
fn summary(best: [Month]) -> Text {
  runs = months.runs(best)
  if runs.size <= 3 { return runs.map(run => run.label()).join(" or ") }
  bounds = Span { first: best[0], last: best[best.size - 1] }
  "{best.size} scattered months in {bounds.label()}"
}
