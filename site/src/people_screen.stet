// The staff's list of accounts. For anyone else the query is refused, and they get the error page.
import avatar { Avatar }
import icons { Icon }
import extra/data_table { DataTable }
import widgets/menus { Menu, MenuItem }
import ../../src/account
import ../../src/people { Person }
import ../../src/roles { Role }
import ./layout { Shell }
import ./parts { StudentLink }
import ./people_forms { InviteDialog, RenameDialog }

view PeopleScreen() at "/people" in Shell {
  live everyone = await Server.people.list()
  live me = await Server.account.me()
  live gives_roles = @me.role is :instructor
  live columns = [
    data_table.column("name", "Name"),
    data_table.column("email", "Email"),
    data_table.column("role", "Role", filter: true),
    data_table.column("status", "Status", filter: true),
    data_table.actions_column("Actions"),
  ]
  live table =
    data_table.table(@everyone, person => person.id, @columns, default_sort: "status,name")
  var is_inviting = false
  var renamed_id: Text? = none  // A row can't hold this, since it may move to another page.

  <title>"People"</title>
  <header>
    <hgroup>
      <h1>"People"</h1>
      <p>"Invite students, or have them create an account and enroll them here."</p>
    </hgroup>
    <button class="primary" on.click={@is_inviting = true}>
      <Icon name={icons.user_plus}/>"Invite someone"
    </button>
  </header>
  <DataTable table={@table} label="People">
    view cell(person, field) {
      match field {
        "name" if person.has_notebook => <StudentLink id={person.id} name={person.name}/>
        "name" => <span class="person"><Avatar name={person.name}/>{person.name}</span>
        "status" => <StatusCell person={person}/>
        "actions" => <PersonMenu
          person={person}
          gives_roles={@gives_roles}
          on.rename={@renamed_id = person.id}
        />
        else => "{@table.cell_text(person, field)}"
      }
    }
  </DataTable>
  if @everyone.first_where(person => person.id == @renamed_id) is some(person) {
    <RenameDialog person={person} on.close={@renamed_id = none}/>
  }
  if @is_inviting {
    <InviteDialog gives_roles={@gives_roles} on.close={@is_inviting = false}/>
  }
}

view StatusCell(person: Person) {
  match person.status {
    :waiting => <button
      class="small"
      aria-label="Enroll {person.email}"
      on.click={await Server.people.enroll(person.id)}
    >
      "Enroll"
    </button>
    :invited => <span class="status warning">"Invited"</span>
    :active => <span class="status success">"Active"</span>
    :disabled => <span class="status">"Disabled"</span>
  }
}

view PersonMenu(person: Person, gives_roles: Bool, on.rename) {
  if person.may_rename {
    <Menu class="ghost icon" aria-label="Manage {person.email}">
      view label() { <Icon name={icons.ellipsis}/> }
      <MenuItem on.click={on.rename()}>"Rename"</MenuItem>
      if person.may_change {
        for role in Role.all.filter(it => gives_roles and it != person.role) key role {
          <MenuItem on.click={Server.people.set_role(person.id, role)}>"Make {role.name}"</MenuItem>
        }
        is_disabled = person.status is :disabled
        <MenuItem on.click={Server.people.set_disabled(person.id, not is_disabled)}>
          if is_disabled { "Enable" } else { "Disable" }
        </MenuItem>
        if person.status is :invited {
          <MenuItem on.click={Server.people.withdraw(person.id)}>"Withdraw invitation"</MenuItem>
        }
      }
    </Menu>
  }
}
