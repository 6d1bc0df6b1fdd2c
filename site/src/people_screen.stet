// The supervisors' list of accounts. For anyone else the query is refused, and they get the error
// page.
import avatar { Avatar }
import icons { Icon }
import extra/data_table
import widgets/dialog
import widgets/menus
import widgets/toasts
import ../../src/people { Person }
import ../../src/roles { Role }
import ./layout { Shell }
import ./people_forms { InviteDialog, RenameDialog }

view PeopleScreen() at "/people" in Shell {
  live everyone = await Server.people.list()
  live columns = [
    data_table.column("name", "Person", cell_class: "wrap", also_shows: ["email"]),
    data_table.column("role", "Role"),
    data_table.column("standing", "Account"),
    data_table.actions_column("Manage"),
  ]
  live table = data_table.table(@everyone, person => person.id, @columns, default_sort: "name")
  var is_inviting = false
  var renaming_id = ""

  <title>"People"</title>
  <header>
    <hgroup>
      <h1>"People"</h1>
      <p>"Registrars hold interviews. Supervisors also keep the calendar and approve estimates."</p>
    </hgroup>
    <button class="primary" on.click={@is_inviting = true}>
      <Icon name={icons.user_plus}/>"Invite someone"
    </button>
  </header>
  <data_table.Table table={@table} label="People">
    view cell(person, field) {
      match field {
        "name" => <Identity person={person}/>
        "role" => <span class="role">{person.role.name}</span>
        "standing" => <StandingBadge person={person}/>
        else => if person.may_change {
          <PersonMenu
            person={person}
            invitees={@everyone.filter(it => it.inviter_id == person.id)}
            on.rename={@renaming_id = person.id}
          />
        }
      }
    }
  </data_table.Table>
  <data_table.Footer table={@table}/>
  <p class="muted">
    "Disabling a supervisor, or making them a registrar, withdraws their unaccepted invitations."
  </p>
  if @is_inviting { <InviteDialog on.close={@is_inviting = false}/> }
  if @everyone.first_where(it => it.id == @renaming_id) is some(person) {
    <RenameDialog key={person.id} person={person} on.close={@renaming_id = ""}/>
  }
}

view Identity(person: Person) {
  <div class="identity">
    <Avatar name={person.name}/>
    <div><strong>{person.name}</strong><small class="subline">{person.email}</small></div>
  </div>
}

view StandingBadge(person: Person) {
  <span
    class="badge standing"
    class.success={person.standing is :active}
    class.warning={person.standing is :invited}
  >
    {person.standing.name}
  </span>
}

view PersonMenu(person: Person, invitees: List<Person>, on.rename) {
  fn invite_again() {
    await Server.people.invite(person.name, person.email, person.role)
    toasts.show("A new link is on its way to {person.email}.", kind: :success)
  }

  fn may_withdraw_invitations(question: Str, accept: Str) -> Bool {
    if invitees.is_empty() { return true }
    emails = invitees.map(it => it.email).sorted().join(", ")
    await dialog.confirm(
      question,
      "This withdraws their unaccepted invitations, to {emails}.",
      accept: accept,
      is_destructive: true,
    )
  }

  fn set_role(role: Role) {
    if await may_withdraw_invitations("Make {person.name} a {role.name}?", "Change their role") {
      await Server.people.set_role(person.id, role)
    }
  }

  fn disable() {
    if await may_withdraw_invitations("Disable {person.name}?", "Disable") {
      await Server.people.set_disabled(person.id, true)
    }
  }

  <menus.Menu class="ghost icon" aria-label="Manage {person.email}">
    view label() { <Icon name={icons.ellipsis}/> }
    <menus.MenuItem on.click={on.rename()}>"Correct their name"</menus.MenuItem>
    for role in Role.all.filter(it => it != person.role) key role {
      <menus.MenuItem on.click={await set_role(role)}>"Make them a {role.name}"</menus.MenuItem>
    }
    if person.standing is :invited {
      <menus.MenuItem on.click={await invite_again()}>"Send a new link"</menus.MenuItem>
      <menus.MenuItem on.click={await Server.people.withdraw(person.id)}>
        "Withdraw the invitation"
      </menus.MenuItem>
    } else if person.standing is :disabled {
      <menus.MenuItem on.click={await Server.people.set_disabled(person.id, false)}>
        "Enable their account"
      </menus.MenuItem>
    } else {
      <menus.MenuItem on.click={await disable()}>"Disable their account"</menus.MenuItem>
    }
  </menus.Menu>
}
