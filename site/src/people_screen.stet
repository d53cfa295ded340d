// The administrators' list of accounts. For anyone else the query is refused.
import icons { Icon }
import extra/data_table { DataTable, column }
import widgets/dialog
import widgets/menus { Menu, MenuItem }
import widgets/toasts
import ../../src/people { Person }
import ../../src/roles { Role }
import ./layout { Field, Shell, Typed }

view PeopleScreen() at "/people" in Shell {
  live everyone = await Server.people.list()
  live columns = [
    column("name", "Name", also_shows: ["email"]),
    column("role", "Role", filter: true),
    column("status", "Account", has_data: false),
    data_table.actions_column("Actions"),
  ]
  live table = data_table.table(@everyone, person => person.id, @columns, default_sort: "name")
  var is_inviting = false

  <title>"People · Fair Measure"</title>
  <header>
    <hgroup>
      <h1>"People"</h1>
      <p>"You can list someone on a song as soon as you've invited them."</p>
    </hgroup>
    <button class="primary" on.click={@is_inviting = true}>
      <Icon name={icons.user_plus}/>"Invite someone"
    </button>
  </header>
  <DataTable table={@table} label="People">
    view cell(person, field) {
      match field {
        "name" => {
          <strong><Typed text={person.name}/></strong>
          <small class="byline">{person.email}</small>
        }
        "status" => <AccountStatus person={person}/>
        "actions" => if person.may_change { <PersonMenu person={person}/> }
        else => "{@table.cell_text(person, field)}"
      }
    }
  </DataTable>
  if @is_inviting { <InviteDialog on.close={@is_inviting = false}/> }
}

view AccountStatus(person: Person) {
  if person.is_disabled {
    <span class="status danger">"Disabled"</span>
  } else if person.is_invited {
    <span class="status warning">"Invited"</span>
  } else {
    <span class="status success">"Active"</span>
  }
}

view PersonMenu(person: Person) {
  live other_role = if person.role is :admin { Role.writer } else { Role.admin }

  <Menu class="ghost icon small" aria-label="Manage {person.email}">
    view label() { <Icon name={icons.ellipsis}/> }
    <MenuItem on.click={await Server.people.set_role(person.id, @other_role)}>
      "Make {@other_role.name}"
    </MenuItem>
    <MenuItem on.click={await Server.people.set_disabled(person.id, not person.is_disabled)}>
      if person.is_disabled { "Enable account" } else { "Disable account" }
    </MenuItem>
    if person.is_invited {
      <MenuItem
        on.click={
          await Server.people.invite_again(person.id)
          toasts.show("A new invitation is on its way.", kind: :success)
        }
      >
        "Invite again"
      </MenuItem>
      <MenuItem on.click={await Server.people.withdraw(person.id)}>"Withdraw invitation"</MenuItem>
    }
  </Menu>
}

view InviteDialog(on.close) {
  <dialog.Dialog aria-label="Invitation" on.close={on.close()}>
    <form
      on.submit={
        await Server.people.invite(form)
        toasts.show("The invitation is on its way.", kind: :success)
        await on.close()
      }
    >
      <h2>"Send an invitation"</h2>
      <Field label="Their name" name="name" required autocomplete="off"/>
      <Field label="Their email" name="email" type="email" required autocomplete="off"/>
      <label>
        "Their role"
        <select name="role">
          <option value="writer">"Writer"</option>
          <option value="admin">"Administrator"</option>
        </select>
      </label>
      <p class="muted">"An administrator sees every song, and can demote or disable you."</p>
      <footer>
        <button type="button" on.click={on.close()}>"Cancel"</button>
        <button class="primary">"Invite"</button>
      </footer>
    </form>
  </dialog.Dialog>
}
