// What the server saves, and the rules that it follows. Rows are held in memory, and each change is
// synced to a log on disk before the reply is sent.
import server/members
import server/private_rows { Private }
import server/saved_state { Checks, Tx }
import server/store
import ../share/case_details { Status }
import ../share/estimate
import ../share/family_events { FamilyEvent }
import ../share/landmarks { Landmark }
import ../share/months
import ./case_file { Account, Answer, Approval, CaseFile, Signature }
import ./lookup
import ./naming { name_key }
import ./roles { Role }

part rules, invariants

// A form shows the message that follows each `where`.
pub type UserName = Text
  where not it.is_blank() and it.char_count() <= 100, "Enter a name of up to 100 characters."

pub type State {
  // By user id. Show these to others, and not email addresses.
  pub names: store.Table<Text, UserName> = store.Table(),

  // The id of whoever last sent each person's invitation, by that person's id. Those that were
  // sent before this was kept have no row.
  pub inviters: store.Table<Text, Text> = store.Table(),

  // By id.
  pub calendar: store.Table<Text, Landmark, store.InMemory, CalendarIndexes> = store.Table(),

  // By id. A case's owner is its registrar, and access.stet says who else may look inside.
  pub cases: Cases = store.Table(),
  pub last_case_number: Int = 0,
}

pub State is store.Tables

pub data CalendarIndexes { name: store.Index<Text> }

// With two landmarks of one name, a single memory would count as two answers. The store refuses
// any change that would leave two in use.
pub CalendarIndexes is store.Indexes<Text, Landmark> {
  fn add_keys(edit self, _id: Text, landmark: Landmark) {
    if not landmark.is_withdrawn { @name.add_unique(name_key(landmark.name)) }
  }
}

pub type Cases = store.Table<Text, Private<CaseFile>, store.InMemory, CaseIndexes>

pub data CaseIndexes { name: store.Index<Text> }

// An index isn't private, so only access.stet should search this one.
pub CaseIndexes is store.Indexes<Text, Private<CaseFile>> {
  fn add_keys(edit self, _id: Text, row: Private<CaseFile>) {
    @name.add(name_key(row.read_for_index(@name).details.name))
  }
}

pub const database = saved_state.Database<State>.new()

// Users sign in with an email address that they've shown is theirs. Their session is in a cookie.
pub const store_options: saved_state.Options = saved_state.Options {
  members: members.Options {
    token_transport: :cookie,
    names: :confirmed_emails,
    // So that a supervisor who leaves can be disabled by another.
    top_role: Role.supervisor.rank(),
  },
}

pub State is saved_state.Stored {
  keeps_members = true
  keeps_jobs = true
  staff_role = Role.supervisor.rank()  // The lowest rank for an export that takes `Staff`.

  // The rules themselves are in rules.stet.
  fn rules(before: State, after: State, edit tx: Tx) {
    // A new table won't compile until it's listed here, as a reminder to give it rules.
    State { names: _, inviters: _, calendar: _, cases: _, last_case_number: _ } = after
    author = author_of(after, tx)

    check_people(before, after, edit tx)
    check_calendar(before, after, edit tx)
    check_approvals(before, after, edit tx)
    check_permissions(before, after, edit tx)
    check_opening_and_deleting(before, after, edit tx)
    check_record(before, after, edit tx, author)
    check_answers(before, after, edit tx, author)
    check_family_events(before, after, edit tx)

    // Stet only passes the groups' `proved require` lines on, for each mutation to prove, if their
    // caller has such a line too (stet doc SPEC.18.2).
    proved require true
  }

  // These are in invariants.stet.
  fn invariants(before: State, after: State, edit checks: Checks) {
    check_case_rows(before, after, edit checks)
    check_calendar_rows(before, after, edit checks)
    proved require true  // As in `rules`.
  }
}

// The rules may look inside any case, since they send nothing to anyone.
fn inside(row: Private<CaseFile>) -> read CaseFile {
  from row

  row.read(private_rows.read_as(row.owner)) else never
}

// For claims about what's saved. It's never built, so it can't show a case to anyone.
pub spec fn State.file(self, id: Str) -> CaseFile? { inside(try @cases.row(id)) }
