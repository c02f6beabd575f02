// The secretary's roll of members. For anyone else the query is refused, and they get the error
// page.
import fields
import icons { Icon }
import extra/data_table { DataTable, column }
import widgets/dialog
import widgets/menus
import ../../src/people { Person }
import ../../src/roles { Role }
import ./layout { Field, Shell }

// The table's search reads only fields, so a member's standing has one.
data RollRow { person: Person, standing: Text }

RollRow is fields.Fields

view PeopleScreen() at "/people" in Shell {
  live everyone = await Server.people.list()
  live columns = [
    column("person.name", "Name"),
    column("person.email", "Email"),
    column("person.role", "Role", filter: true),
    column("standing", "Standing", sortable: false),
    data_table.actions_column("Change"),
  ]
  live table = data_table.table(
    @everyone.map(person => RollRow { person, standing: standing_of(person).label }),
    row => row.person.id,
    @columns,
    default_sort: "person.name",
  )
  var is_inviting = false

  <title>"Members"</title>
  <header>
    <h1>"Members"</h1>
    <button class="primary" on.click={@is_inviting = true}>"Invite a member"</button>
  </header>
  <DataTable table={@table} label="Members">
    view cell(row, field) {
      match field {
        "person.name" | "person.email" => "{@table.cell_text(row, field)}"
        "person.role" => "{row.person.role.title}"
        "standing" => <span class="badge {standing_of(row.person).tone}">{row.standing}</span>
        else => if row.person.may_change { <PersonMenu person={row.person}/> }
      }
    }
  </DataTable>
  if @is_inviting { <InviteDialog on.close={@is_inviting = false}/> }
}

table Standing | label: Str | tone: Literal {
  active       | "Active"   | "success"
  invited      | "Invited"  | "warning"
  disabled     | "Disabled" | "danger"
}

fn standing_of(person: Person) -> Standing {
  if person.is_disabled { :disabled } else if person.is_invited { :invited } else { :active }
}

view PersonMenu(person: Person) {
  <menus.Menu class="ghost icon small" aria-label="Change {person.email}">
    view label() { <Icon name={icons.ellipsis}/> }
    for role in Role.all.filter(it => it != person.role) key role {
      <menus.MenuItem on.click={await Server.people.set_role(person.id, role)}>
        "Make a {role.name}"
      </menus.MenuItem>
    }
    <menus.MenuItem on.click={await Server.people.set_disabled(person.id, not person.is_disabled)}>
      if person.is_disabled { "Enable" } else { "Disable" }
    </menus.MenuItem>
    if person.is_invited {
      <menus.MenuItem on.click={await Server.people.withdraw(person.id)}>
        "Withdraw the invitation"
      </menus.MenuItem>
    }
  </menus.Menu>
}

view InviteDialog(on.close) {
  <dialog.Dialog aria-label="Invite a member" on.close={on.close()}>
    <form
      on.submit={
        await Server.people.invite(form)
        on.close()
      }
    >
      <h2>"Invite a member"</h2>
      <Field label="Their name" name="name" required autocomplete="off" autofocus/>
      <Field label="Their email" name="email" type="email" required autocomplete="off"/>
      <label>
        "Their role"
        <select name="role">
          for role in Role.all key role { <option value={role}>{role.title}</option> }
        </select>
      </label>
      <p class="muted">
        "They choose their own password, by a mailed link. A secretary can demote or disable any other, including you."
      </p>
      <footer>
        <button type="button" on.click={on.close()}>"Cancel"</button>
        <button class="primary">"Send the invitation"</button>
      </footer>
    </form>
  </dialog.Dialog>
}
