// The facilitators' list of accounts. For anyone else the query is refused.
import icons { Icon }
import extra/data_table
import widgets/dialog
import widgets/menus
import ../../src/people { Person }
import ./layout { Shell }
import ./people_forms { InviteForm, RenameDialog }

view PeopleScreen() at "/people" in Shell {
  live everyone = await Server.people.list()
  live columns = [
    data_table.column("name", "Name"),
    data_table.column("email", "Email"),
    data_table.column("role", "Role"),
    data_table.actions_column("Actions"),
  ]
  live table = data_table.table(@everyone, person => person.id, @columns, default_sort: "name")

  <title>"People"</title>
  <hgroup><h1>"People"</h1><p>"Nobody gets in without an invitation."</p></hgroup>
  <div class="card table-card">
    <data_table.DataTable table={@table} label="People">
      view cell(person, field) {
        match field {
          "role" => <Standing person={person}/>
          "actions" => <PersonMenu person={person}/>
          else => "{@table.cell_text(person, field)}"
        }
      }
    </data_table.DataTable>
  </div>
  <InviteForm/>
}

view Standing(person: Person) {
  <span class="row">
    {person.role.label}
    if person.is_invited { <span class="badge">"Invited"</span> }
    if person.is_disabled { <span class="badge warning">"Switched off"</span> }
  </span>
}

view PersonMenu(person: Person) {
  var is_renaming = false

  action promote() {
    skip if running

    detail = "They'll be able to read sealed notes, and to switch off your account."
    if await dialog.confirm(
      "Make {person.name} a facilitator?",
      detail: detail,
      accept: "Yes, I trust them",
    ) {
      await Server.people.set_role(person.id, :facilitator)
    }
  }

  <menus.Menu class="ghost icon" aria-label="Change {person.email}">
    view label() { <Icon name={icons.ellipsis}/> }
    <menus.MenuItem on.click={@is_renaming = true}>"Change name"</menus.MenuItem>
    if person.may_change {
      if person.role is :member {
        <menus.MenuItem on.click={promote()}>"Make a facilitator"</menus.MenuItem>
      } else {
        <menus.MenuItem on.click={await Server.people.set_role(person.id, :member)}>
          "Make a member"
        </menus.MenuItem>
      }
      <menus.MenuItem
        on.click={await Server.people.set_disabled(person.id, not person.is_disabled)}
      >
        if person.is_disabled { "Switch account on" } else { "Switch account off" }
      </menus.MenuItem>
      if person.is_invited {
        <menus.MenuItem on.click={await Server.people.withdraw(person.id)}>
          "Cancel invitation"
        </menus.MenuItem>
      }
    }
  </menus.Menu>
  if @is_renaming {
    <RenameDialog person={person} on.close={@is_renaming = false}/>
  }
}
