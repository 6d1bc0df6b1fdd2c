// The supervisors' list of accounts. For anyone else the query is refused, and they get the error
// page.
import avatar { Avatar }
import icons { Icon }
import extra/data_table
import widgets/menus
import widgets/toasts
import ../../src/people { Person }
import ../../src/roles { Role }
import ./layout { Shell }
import ./people_forms { InviteDialog, RenameDialog }

view PeopleScreen() at "/people" in Shell {
  live everyone = await Server.people.list()
  live columns = [
    data_table.column("name", "Person", cell_class: "wrap", also_shows: ["email"]),
    data_table.column("role", "Role"),
    data_table.column("standing", "Account"),
    data_table.actions_column("Manage"),
  ]
  live table = data_table.table(@everyone, person => person.id, @columns, default_sort: "name")
  var is_inviting = false
  var renaming_id = ""

  <title>"People"</title>
  <header>
    <hgroup>
      <h1>"People"</h1>
      <p>"Registrars hold interviews. Supervisors also keep the calendar and approve estimates."</p>
    </hgroup>
    <button class="primary" on.click={@is_inviting = true}>
      <Icon name={icons.user_plus}/>"Invite someone"
    </button>
  </header>
  <data_table.Table table={@table} label="People">
    view cell(person, field) {
      match field {
        "name" => <Identity person={person}/>
        "role" => <span class="role">{person.role.name}</span>
        "standing" => <StandingBadge person={person}/>
        else => if person.may_change {
          <PersonMenu person={person} on.rename={@renaming_id = person.id}/>
        }
      }
    }
  </data_table.Table>
  <data_table.Footer table={@table}/>
  if @is_inviting { <InviteDialog on.close={@is_inviting = false}/> }
  if @everyone.first_where(it => it.id == @renaming_id) is some(person) {
    <RenameDialog key={person.id} person={person} on.close={@renaming_id = ""}/>
  }
}

view Identity(person: Person) {
  <div class="identity">
    <Avatar name={person.name}/>
    <div><strong>{person.name}</strong><small class="subline">{person.email}</small></div>
  </div>
}

view StandingBadge(person: Person) {
  <span
    class="badge standing"
    class.success={person.standing is :active}
    class.warning={person.standing is :invited}
  >
    {person.standing.name}
  </span>
}

view PersonMenu(person: Person, on.rename) {
  live is_disabled = person.standing is :disabled

  fn invite_again() {
    await Server.people.invite(person.name, person.email, person.role)
    toasts.show("A new link is on its way to {person.email}.", kind: :success)
  }

  <menus.Menu class="ghost icon" aria-label="Manage {person.email}">
    view label() { <Icon name={icons.ellipsis}/> }
    <menus.MenuItem on.click={on.rename()}>"Correct their name"</menus.MenuItem>
    for role in Role.all.filter(it => it != person.role) key role {
      <menus.MenuItem on.click={await Server.people.set_role(person.id, role)}>
        "Make them a {role.name}"
      </menus.MenuItem>
    }
    if person.standing is :invited {
      <menus.MenuItem on.click={await invite_again()}>"Send a new link"</menus.MenuItem>
      <menus.MenuItem on.click={await Server.people.withdraw(person.id)}>
        "Withdraw the invitation"
      </menus.MenuItem>
    } else {
      <menus.MenuItem on.click={await Server.people.set_disabled(person.id, not @is_disabled)}>
        if @is_disabled { "Enable their account" } else { "Disable their account" }
      </menus.MenuItem>
    }
  </menus.Menu>
}
