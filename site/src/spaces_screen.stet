// The manager's register of parking spaces.
import calls
import fields
import icons { Icon }
import extra/data_table { DataTable }
import widgets/dialog
import widgets/menus
import ../../src/spaces { ListedSpace, Space }
import ./layout { Shell }
import ./space_dialog { EditSpaceDialog, NewSpaceDialog, ReopenSpaceDialog }
import ./time_zone { TimeZoneNotice }
import ./weekly_share { ShareNotice }
import ./wording { short_date }
import ../../src/office
import ../../src/history

// The table sorts and searches by these texts.
data Row { label: Text, holder: Text, directions: Text, status: Text, listed: ListedSpace }

Row is fields.Fields

fn Row.new(listed: ListedSpace) -> Row {
  details = listed.space.details
  Row {
    label: details.label,
    holder: listed.holder_name else "",
    directions: details.directions,
    status: status(listed.space.is_closed, is_held: details.holder is not none),
    listed,
  }
}

table status(is_closed: Bool, is_held: Bool) -> Str {
  true  | _     => "Closed"
  false | true  => "Assigned"
  false | false => "Open to all"
}

view SpacesScreen() at "/spaces" in Shell {
  live listed = await Server.spaces.list()
  live zone = await Server.office.time_zone()
  live share = await Server.office.share()
  live usage = await Server.history.usage()
  var is_adding = false
  var edited_id: Text? = none
  var reopened_id: Text? = none

  live columns = [
    data_table.column("label", "Space"),
    data_table.column("holder", "Holder"),
    data_table.column("directions", "Directions", cell_class: "wrap"),
    data_table.column("status", "Status", filter: true, cell_class: "wrap"),
    data_table.actions_column("Actions"),
  ]
  live table = data_table.table(@listed.map(Row.new), row => row.listed.space.id, @columns)

  <title>"Spaces"</title>
  <header>
    <hgroup>
      <h1>"Spaces"</h1><p>"Record who holds each space. They lend it out themselves."</p>
    </hgroup>
    <button class="primary" on.click={@is_adding = true}>
      <Icon name={icons.plus}/>"Add spaces"
    </button>
  </header>
  <TimeZoneNotice zone={@zone}/>
  <ShareNotice share={@share}/>
  <DataTable
    table={@table}
    label="Spaces"
    empty="There are no spaces yet. Invite their holders on the People page, and then add them here."
  >
    view cell(row, field) {
      match field {
        "label" => <strong>{row.label}</strong>
        "status" => <Status row={row}/>
        "actions" => <SpaceMenu
          space={row.listed.space}
          on.edit={@edited_id = row.listed.space.id}
          on.reopen={@reopened_id = row.listed.space.id}
        />
        else => "{@table.cell_text(row, field)}"
      }
    }
  </DataTable>
  if not @listed.is_empty() {
    <section>
      <h2>"The last 30 days"</h2>
      <dl class="stats">
        <div><dt>"Days borrowed"</dt><dd>"{@usage.borrowed}"</dd></div>
        <div><dt>"Waited and got no space"</dt><dd>"{@usage.turned_away}"</dd></div>
        <div><dt>"Lent and not booked"</dt><dd>"{@usage.lent_unused}"</dd></div>
      </dl>
    </section>
  }
  if @is_adding {
    <NewSpaceDialog spaces={@listed} on.close={@is_adding = false}/>
  }
  if @listed.first_where(it => it.space.id == @edited_id) is some(edited) {
    <EditSpaceDialog listed={edited} spaces={@listed} on.close={@edited_id = none}/>
  }
  if @listed.first_where(it => it.space.id == @reopened_id) is some(reopened) {
    <ReopenSpaceDialog space={reopened.space} spaces={@listed} on.close={@reopened_id = none}/>
  }
}

view Status(row: Row) {
  live space = row.listed.space

  <span
    class="badge"
    class.danger={@space.is_closed}
    class.success={not @space.is_closed and @space.details.holder is none}
  >
    {row.status}
  </span>
  if row.listed.needed_until is some(date) {
    <small class="muted">" In use until {short_date(date)}"</small>
  }
}

view SpaceMenu(space: Space, on.edit, on.reopen) {
  live decision = calls.deciding_on(space)

  action close() {
    skip if running

    detail = "Nobody new is sent to it, and its holder loses it from tomorrow. {wording.lent_days_are_forgotten} A borrower who can't be moved to a free space keeps it for that day."
    if await dialog.confirm(
      "Close {space.details.label}?",
      detail: detail,
      accept: "Close the space",
      is_destructive: true,
    ) {
      await Server.spaces.close(@decision.seen)
    }
  }

  <menus.Menu class="ghost icon small" aria-label="Change {space.details.label}">
    view label() { <Icon name={icons.ellipsis}/> }
    <menus.MenuItem on.click={on.edit()}>"Edit or assign"</menus.MenuItem>
    if space.is_closed {
      <menus.MenuItem on.click={on.reopen()}>"Reopen"</menus.MenuItem>
    } else {
      <menus.MenuItem on.click={close()}>"Close"</menus.MenuItem>
    }
  </menus.Menu>
}
