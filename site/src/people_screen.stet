// The manager's list of accounts. For anyone else the query is refused, and they get the error
// page.
import avatar { Avatar }
import fields
import icons { Icon }
import extra/data_table { DataTable }
import widgets/dialog
import widgets/menus
import widgets/toasts
import ../../src/account { UserName }
import ../../src/people { Person }
import ../../src/roles { Role }
import ./layout { Field, Shell }
import ./wording

// The table sorts and searches by these texts.
data Row { person: Person, role: Text, status: Text }

Row is fields.Fields

fn Row.new(person: Person) -> Row {
  Row { person, role: title(person.role), status: status(person.is_disabled, person.is_invited) }
}

table title(role: Role) -> Str {
  :coworker => "Coworker"
  :manager  => "Facilities manager"
  :admin    => "Admin"
}

table status(is_disabled: Bool, is_invited: Bool) -> Str {
  true  | _     => "Closed"
  false | true  => "Invited"
  false | false => "Active"
}

view PeopleScreen() at "/people" in Shell {
  live everyone = await Server.people.list()
  live me = await Server.account.me()
  var is_inviting = false

  live columns = [
    data_table.column("person.name", "Name"),
    data_table.column("person.email", "Email"),
    data_table.column("role", "Role", filter: true),
    data_table.column("status", "Status", filter: true),
    data_table.actions_column("Actions"),
  ]
  live table = data_table.table(
    @everyone.map(Row.new),
    row => row.person.id,
    @columns,
    default_sort: "person.name",
  )

  <title>"People"</title>
  <header>
    <hgroup>
      <h1>"People"</h1><p>"You can assign someone a space as soon as they're invited."</p>
    </hgroup>
    <button class="primary" on.click={@is_inviting = true}>
      <Icon name={icons.user_plus}/>"Invite people"
    </button>
  </header>
  <DataTable table={@table} label="People">
    view cell(row, field) {
      person = row.person
      match field {
        "person.name" => <span class="person">
          <Avatar name={person.name}/><strong>{person.name}</strong>
        </span>
        "status" => <span
          class="badge"
          class.danger={person.is_disabled}
          class.warning={person.is_invited}
        >
          {row.status}
        </span>
        "actions" => if person.may_change { <PersonMenu person={person} is_admin={@me.is_admin}/> }
        else => "{@table.cell_text(row, field)}"
      }
    }
  </DataTable>
  if @is_inviting {
    <InviteDialog is_admin={@me.is_admin} on.close={@is_inviting = false}/>
  }
}

view PersonMenu(person: Person, is_admin: Bool) {
  live space_warning = person.space_label.map(label => {
    Text("Their space, {label}, will be closed until you reopen it on the Spaces page.")
  })

  action close_account() {
    skip if running

    holders_warning = @space_warning.map(it => Text("{it} {wording.lent_days_are_forgotten}"))
    detail = "This is for someone who has left. Their bookings go to others from tomorrow, and reopening the account won't bring those back. {holders_warning else ""}"
    if await dialog.confirm(
      "Close {person.name}'s account?",
      detail: detail,
      accept: "Close their account",
      is_destructive: true,
    ) {
      await Server.people.set_disabled(person.id, true)
    }
  }

  action withdraw() {
    skip if running

    if @space_warning is some(detail) {
      is_sure = await dialog.confirm(
        "Withdraw {person.name}'s invitation?",
        detail: detail,
        accept: "Withdraw their invitation",
        is_destructive: true,
      )
      if not is_sure { return }
    }

    await Server.people.withdraw(person.id)
  }

  <menus.Menu class="ghost icon small" aria-label="Change {person.email}">
    view label() { <Icon name={icons.ellipsis}/> }
    for role in Role.all.filter(it => is_admin and it != person.role) key role {
      <menus.MenuItem on.click={Server.people.set_role(person.id, role)}>
        "Make {title(role).lower_ascii()}"
      </menus.MenuItem>
    }
    if person.is_disabled {
      <menus.MenuItem on.click={Server.people.set_disabled(person.id, false)}>
        "Reopen account"
      </menus.MenuItem>
    } else if person.is_invited {
      <menus.MenuItem on.click={withdraw()}>"Withdraw invitation"</menus.MenuItem>
    } else {
      <menus.MenuItem on.click={close_account()}>"Close account"</menus.MenuItem>
    }
  </menus.Menu>
}

view InviteDialog(is_admin: Bool, on.close) {
  fn invite(take name: UserName, take email: Text, role: Role) {
    await Server.people.invite(name, email, role)
    toasts.show("An invitation is on its way to {name}.", kind: :success)
  }

  <dialog.Dialog aria-label="Invitations" on.close={on.close()}>
    <form
      on.submit={
        await invite(form)
        form.reset()
        Window.focus("invitee")
      }
    >
      <h2>"Invite people"</h2>
      <Field label="Their name" id="invitee" name="name" required autocomplete="off"/>
      <Field label="Their email" name="email" type="email" required autocomplete="off"/>
      <label>
        "Their role"
        <select name="role">
          for role in Role.all.filter(it => is_admin or it is :coworker) key role {
            <option value={role}>{title(role)}</option>
          }
        </select>
      </label>
      <p class="muted">
        "The link lasts a week. To send a new one, invite them again."
        if is_admin { " An admin can demote any other admin, including you." }
      </p>
      <footer>
        <button type="button" on.click={on.close()}>"Done"</button>
        <button class="primary">"Send invitation"</button>
      </footer>
    </form>
  </dialog.Dialog>
}
