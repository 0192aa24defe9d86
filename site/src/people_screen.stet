// The stewards' list of accounts. For anyone else the query is refused, and they get the error
// page.
import icons { Icon }
import extra/data_table { DataTable }
import widgets/dialog
import widgets/menus
import ../../src/account
import ../../src/people { Person }
import ../../src/roles { Role }
import ./layout { Field, FormButtons, FormDialog, Shell }

view PeopleScreen() at "/people" in Shell {
  live everyone = await Server.people.list()
  live is_admin = await Server.account.is_admin()
  var is_inviting = false

  <title>"People"</title>
  <header>
    <h1>"People"</h1>
    <button class="primary" on.click={@is_inviting = true}>
      <Icon name={icons.plus}/>"Invite someone"
    </button>
  </header>
  <div class="card"><PeopleTable everyone={@everyone} is_admin={@is_admin}/></div>
  if @is_inviting {
    <Invitation is_admin={@is_admin} on.close={@is_inviting = false}/>
  }
}

view PeopleTable(everyone: List<Person>, is_admin: Bool) {
  live columns = [
    data_table.column("name", "Name"),
    data_table.column("email", "Email"),
    data_table.column("region", "Region", filter: true),
    data_table.column("role", "Role", filter: true),
    data_table.actions_column("Actions"),
  ]
  live table = data_table.table(everyone, person => person.id, @columns, default_sort: "name")

  <DataTable table={@table} label="Accounts">
    view cell(person, field) {
      match field {
        "name" => <Name person={person}/>
        "actions" => if person.may_change { <PersonMenu person={person} is_admin={is_admin}/> }
        else => "{@table.cell_text(person, field)}"
      }
    }
  </DataTable>
}

view Name(person: Person) {
  <span class="row">
    <strong>{person.name}</strong>
    if person.is_invited { <span class="badge">"Invited"</span> }
    if person.is_disabled { <span class="badge danger">"Disabled"</span> }
  </span>
}

view PersonMenu(person: Person, is_admin: Bool) {
  <menus.Menu class="ghost icon small" aria-label="Change {person.email}">
    view label() { <Icon name={icons.ellipsis}/> }
    for role in Role.all.filter(it => is_admin and it != person.role) key role {
      <menus.MenuItem on.click={await Server.people.set_role(person.id, role)}>
        "Make {role.name}"
      </menus.MenuItem>
    }
    if person.is_disabled {
      <menus.MenuItem on.click={await Server.people.set_disabled(person.id, false)}>
        "Enable"
      </menus.MenuItem>
    } else {
      <menus.MenuItem on.click={disable(person)}>"Disable"</menus.MenuItem>
    }
    if person.is_invited {
      <menus.MenuItem on.click={await Server.people.withdraw(person.id)}>
        "Withdraw the invitation"
      </menus.MenuItem>
    }
  </menus.Menu>
}

action disable(person: Person) {
  overlap if running

  detail =
    "Their waiting loans are canceled, and they can't report on a board that they hold or expect."
  if await dialog.confirm(
    "Disable {person.name}?",
    detail: detail,
    accept: "Disable them",
    is_destructive: true,
  ) {
    await Server.people.set_disabled(person.id, true)
  }
}

view Invitation(is_admin: Bool, on.close) {
  <FormDialog title="Invitation" on.close={on.close()}>
    <form
      on.submit={
        await Server.people.invite(form)
        on.close()
      }
    >
      <Field label="Their name" name="name" required autocomplete="off"/>
      <Field label="Their email" name="email" type="email" required autocomplete="off"/>
      <label>
        "Their role"
        <select name="role">
          for role in Role.all.filter(it => is_admin or it is :member) key role {
            <option value={role}>{role.name}</option>
          }
        </select>
      </label>
      if is_admin {
        <p class="muted">"An admin can demote or disable any other admin, including you."</p>
      }
      <FormButtons accept="Invite" on.cancel={on.close()}/>
    </form>
  </FormDialog>
}
