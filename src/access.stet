// Who may see and do what. Every query and mutation gets its cases from here.
import calls
import server/backend { User }
import server/private_rows { Private }
import ../share/case_details { Status }
import ./case_file { Account, CaseFile }
import ./naming { name_key }
import ./roles
import ./state { State }

// To `work_on` a case is to change its details or answers, or send it for approval. To `decide` is
// to approve it or send it back.
pub type Action = look | work_on | delete | take_back | decide | hand_over

// Why someone who can see a case may not do this to it. The first row that matches wins.
table refusal(action: Action, status: Status, is_owner: Bool, is_supervisor: Bool) -> Str? {
  :look                             | _         | _     | _     => none
  _                                 | :approved | _     | _     => "This case has been approved, so it can't be changed."
  :work_on or :delete or :take_back | _         | false | _     => "Only this case's registrar can do that."
  :decide or :hand_over             | _         | _     | false => "Only a supervisor can do that."
  :work_on                          | :waiting  | _     | _     => "This case is awaiting approval. Take it back to change it."
  :work_on or :delete or :hand_over | _         | _     | _     => none
  :take_back or :decide             | :waiting  | _     | _     => none
  :take_back or :decide             | _         | _     | _     => "This case isn't awaiting approval."
}

pub data Case { id: Text, registrar_id: Text, file: CaseFile }

fn refusal_for(user: User, case: Case, action: Action) -> Text? {
  if action is :delete and case.file.has_been_sent() {
    return "This case has been sent for approval before, so it's kept."
  }

  is_owner = case.registrar_id == user.id
  Text(try refusal(action, case.file.status(), is_owner, roles.is_supervisor(user.role)))
}

// The page offers just these.
pub fn allowed(user: User, case: Case) -> List<Action> {
  Action.all.filter(action => refusal_for(user, case, action) is none)
}

// The rule on who sees a case, as the claims put it.
pub spec fn may_see(db: State, user: User, id: Str) -> Bool {
  db.cases.row(id) is some(row) and (row.owner == user.id or roles.is_supervisor(user.role))
}

pub fn unlock(user: User, row: Private<CaseFile>) -> read CaseFile? {
  from row

  claim (result is not none) == (row.owner == user.id or roles.is_supervisor(user.role))

  row.read(private_rows.read_as(if roles.is_supervisor(user.role) { row.owner } else { user.id }))
}

// Another registrar's case is refused just as one that doesn't exist is.
pub fn case_to(action: Action, db: State, user: User, id: Str) -> Case {
  missing = "This case isn't among yours. It may have been deleted or handed over."
  row = db.cases.get(id) else fail calls.not_found(missing)
  file = unlock(user, row) else fail calls.not_found(missing)
  case = Case { id, registrar_id: row.owner, file }
  if refusal_for(user, case, action) is some(reason) { fail calls.forbidden(reason) }
  case
}

pub fn sees_every_case(user: User) -> Bool { roles.is_supervisor(user.role) }

pub fn visible_email(user: User, account: Account?) -> Text? {
  if roles.is_supervisor(user.role) { account?.email } else { none }
}

pub fn visible_cases(db: State, user: User) -> List<Case> {
  claim every case in result { may_see(db, user, case.id) and db.file(case.id) == case.file }
  claim every id: Text {
    if may_see(db, user, id) {
      any case in result { case.id == id }
    }
  }

  var visible = List<Case>()
  for entry in db.cases.all() {
    row = entry.value()
    file = unlock(user, row) else continue
    visible.push(Case { id: entry.key(), registrar_id: row.owner, file })
  }

  visible
}

pub spec fn is_visible_namesake(db: State, user: User, name: Str, id: Str) -> Bool {
  may_see(db, user, id)
    and db.file(id) is some(file)
    and name_key(file.details.name) == name_key(name)
}

// Those of the visible cases whose person has this name. It reads no case with another name.
pub fn visible_cases_named(db: State, user: User, name: Str) -> List<Case> {
  claim result.strictly_sorted((a, b) => a.id < b.id)
  claim every case in result {
    is_visible_namesake(db, user, name, case.id)
      and identical(db.file(case.id), some(case.file))
      and db.cases.row(case.id)?.owner == case.registrar_id
  }

  claim every id: Text {
    if is_visible_namesake(db, user, name, id) {
      any case in result { case.id == id }
    }
  }

  ids = db.cases.all_with_key(it => it.name, name_key(name)).keys()
  prove every id: Text {
    ids.has(id) == (db.file(id) is some(file) and name_key(file.details.name) == name_key(name))
  }

  prove ids.strictly_sorted((a, b) => a < b)
  var visible = List<Case>()
  for at, id in ids {
    invariant visible.strictly_sorted((a, b) => a.id < b.id)
    invariant every case in visible {
      every later in ids[at..] { case.id < later }
    }

    row = db.cases.get(id) else never
    file = unlock(user, row) else continue
    visible.push(Case { id, registrar_id: row.owner, file })
  }

  visible
}
