// The editors' list of accounts. For anyone else the query is refused, and they get the error page.
import icons { Icon }
import extra/data_table { DataTable }
import widgets/menus
import widgets/toasts
import ../../src/account
import ../../src/people { AccountRow }
import ../../src/roles { Role }
import ./layout { AddressField, Field, Shell }

view PeopleScreen() at "/people" in Shell {
  live me = await Server.account.me()
  live everyone = await Server.people.list()
  live columns = [
    data_table.column("name", "Name"),
    data_table.column("email", "Email"),
    data_table.column("role", "Role", filter: true),
    data_table.actions_column("Actions"),
  ]
  live table = data_table.table(@everyone, row => row.id, @columns, default_sort: "name")

  <title>"People"</title>
  <header>
    <hgroup>
      <h1>"People"</h1>
      <p>
        "Checkers ask for introductions. Editors keep the list and decide. Admins also give out roles."
      </p>
    </hgroup>
  </header>
  <DataTable table={@table} label="People">
    view cell(row, field) {
      match field {
        "name" => <NameCell row={row}/>
        "actions" => if row.may_change { <RowMenu row={row} is_admin={@me.is_admin}/> }
        else => "{@table.cell_text(row, field)}"
      }
    }
  </DataTable>
  <section><h2>"Invite someone"</h2><InviteForm is_admin={@me.is_admin}/></section>
}

view NameCell(row: AccountRow) {
  "{row.name} "
  if row.is_invited { <span class="badge">"Invited"</span> }
  if row.is_disabled { <span class="badge danger">"Disabled"</span> }
}

view RowMenu(row: AccountRow, is_admin: Bool) {
  <menus.Menu class="ghost icon" aria-label="Change {row.email}">
    view label() { <Icon name={icons.ellipsis}/> }
    for role in Role.all.filter(it => is_admin and it != row.role) key role {
      <menus.MenuItem on.click={await Server.people.set_role(row.id, role)}>
        "Make {role.name}"
      </menus.MenuItem>
    }
    <menus.MenuItem on.click={await Server.people.set_disabled(row.id, not row.is_disabled)}>
      if row.is_disabled { "Enable" } else { "Disable" }
    </menus.MenuItem>
    if row.is_invited {
      <menus.MenuItem on.click={await Server.people.withdraw(row.id)}>
        "Withdraw the invitation"
      </menus.MenuItem>
    }
  </menus.Menu>
}

view InviteForm(is_admin: Bool) {
  <form
    on.submit={
      await Server.people.invite(form)
      form.reset()
      toasts.show("The invitation is on its way.", kind: :success)
    }
  >
    <Field label="Their name" name="name" required autocomplete="off"/>
    <AddressField label="Their email" name="email" required/>
    <label>
      "Their role"
      <select name="role">
        for role in Role.all.filter(it => is_admin or it is :checker) key role {
          <option value={role}>{role.name}</option>
        }
      </select>
    </label>
    if is_admin {
      <p class="muted">"An admin can demote or disable any other admin, including you."</p>
    }
    <button class="primary">"Invite"</button>
  </form>
}
