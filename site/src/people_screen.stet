// The clerks' list of accounts. For anyone else the query is refused, and they get the error page.
import icons { Icon }
import extra/data_table
import widgets/dialog
import widgets/menus
import widgets/toasts
import ../../src/account
import ../../src/people { Person }
import ../../src/roles { Role }
import ./layout { Field, Shell }

const columns: List<data_table.Column> = [
  data_table.column("name", "Name"),
  data_table.column("email", "Email"),
  data_table.column("role", "Role"),
  data_table.column("account", "Account", has_data: false),
  data_table.actions_column("Change"),
]

view PeopleScreen() at "/people" in Shell {
  live everyone = await Server.people.list()
  live me = await Server.account.me()
  live table = data_table.table(@everyone, person => person.id, columns, default_sort: "name")
  var is_inviting = false

  <title>"People"</title>
  <header>
    <hgroup><h1>"People"</h1><p>"Only those whom an admin has invited can sign in."</p></hgroup>
    <div class="search"><data_table.Search table={@table}/></div>
    if @me.is_admin {
      <button class="primary" on.click={@is_inviting = true}>
        <Icon name={icons.user_plus}/>"Invite someone"
      </button>
    }
  </header>
  <data_table.Table table={@table} label="People">
    view cell(person, field) {
      match field {
        "account" => <AccountStatus person={person}/>
        "actions" => {
          if person.may_change { <PersonMenu person={person} is_admin={@me.is_admin}/> }
        }
        else => "{@table.cell_text(person, field)}"
      }
    }
  </data_table.Table>
  if @table.page_count > 1 { <data_table.Footer table={@table}/> }
  if @is_inviting {
    <InviteDialog on.close={@is_inviting = false}/>
  }
}

view AccountStatus(person: Person) {
  if person.is_disabled {
    <span class="status">"Disabled"</span>
  } else if person.is_invited {
    <span class="status warning">"Invited"</span>
  } else {
    <span class="status success">"Active"</span>
  }
}

view PersonMenu(person: Person, is_admin: Bool) {
  <menus.Menu class="icon ghost" aria-label="Change {person.email}">
    view label() { <Icon name={icons.ellipsis}/> }
    for role in Role.all if is_admin and role != person.role key role {
      <menus.MenuItem on.click={await Server.people.set_role(person.id, role)}>
        "Make {role.name}"
      </menus.MenuItem>
    }
    <menus.MenuItem on.click={await Server.people.set_disabled(person.id, not person.is_disabled)}>
      if person.is_disabled { "Enable" } else { "Disable" }
    </menus.MenuItem>
    if person.is_invited {
      <menus.MenuItem on.click={await Server.people.withdraw(person.id)}>
        "Withdraw the invitation"
      </menus.MenuItem>
    }
  </menus.Menu>
}

view InviteDialog(on.close) {
  <dialog.Dialog aria-label="Invite someone" on.close={on.close()}>
    <h2>"Invite someone"</h2>
    <form
      on.submit={
        await Server.people.invite(form)
        toasts.show(
          "The invitation is on its way. Add their charger under Chargers.",
          kind: :success,
        )
        on.close()
      }
    >
      <Field label="Their name" name="name" required autocomplete="off"/>
      <Field label="Their email" name="email" type="email" required autocomplete="off"/>
      <label>
        "Their role"
        <select name="role">
          for role in Role.all key role {
            <option value={role}>{role.name}</option>
          }
        </select>
      </label>
      <p class="muted">
        "A clerk sees everyone's claims. An admin does too, and can demote or disable any other admin, including you."
      </p>
      <footer>
        <button type="button" on.click={on.close()}>"Cancel"</button>
        <button class="primary">"Invite"</button>
      </footer>
    </form>
  </dialog.Dialog>
}
