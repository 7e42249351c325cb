// Shows the office's time zone, and lets a manager change it.
import editing { Draft }
import locale
import text_search
import time { Date }
import widgets/combobox
import widgets/dialog
import ../../src/office
import ./wording { short_date }

pub view TimeZoneNotice(zone: Text?) {
  var is_editing = false

  if zone is some(name) {
    <p class="muted">
      "Each day begins at midnight in {spaced(name)}. "
      <button class="link" on.click={@is_editing = true}>"Change the time zone"</button>
    </p>
  } else {
    <div class="alert warning row">
      <p>"Days begin at midnight UTC until you say where the office is."</p>
      <button class="end" on.click={@is_editing = true}>"Choose the time zone"</button>
    </div>
  }
  if @is_editing {
    <TimeZoneDialog zone={zone} on.close={@is_editing = false}/>
  }
}

view TimeZoneDialog(zone: Text?, on.close) {
  var draft: Draft<Text?> = Draft.of(zone)
  var search = ""
  live names = Server.office.time_zones()
  live options = @names.map(all => matching_zones(all, @search))

  <dialog.Dialog aria-label="The office's time zone" on.close={on.close()}>
    <form
      edits={edit @draft}
      key={1}
      on.submit={
        later_date = await Server.office.later_date(form)
        if later_date is some(date) and not await confirm_end_of_today(date, @draft.text()) {
          return
        }
        await Server.office.set_time_zone(form, agreed_date: later_date)
        await on.close()
      }
    >
      <h2>"Where is the office?"</h2>
      <div>
        <label>
          "Time zone"
          <combobox.SelectField
            aria-label="Time zone"
            value={edit @draft}
            saved={zone.map(name => option(name))}
            options={@options}
            on.search={@search = value}
          />
          <small>
            "Type a large city nearby. This device is set to {spaced(locale.zone_name() else "UTC")}."
          </small>
        </label>
      </div>
      <footer>
        <button type="button" on.click={on.close()}>"Cancel"</button>
        <button class="primary">"Save"</button>
      </footer>
    </form>
  </dialog.Dialog>
}

fn confirm_end_of_today(date: Date, zone: Str) -> Bool {
  await dialog.confirm(
    "It's already {short_date(date)} in {spaced(zone)}",
    detail: "If you save this time zone, today will be over for everyone. This can't be undone.",
    accept: "Save and end today",
    is_destructive: true,
  )
}

fn matching_zones(names: [Text], search: Str) -> List<combobox.Option> {
  matching = names.filter(name => text_search.contains(spaced(name), spaced(search)))
  matching[..min(matching.size, 50)].map(name => option(name))
}

fn option(name: Str) -> combobox.Option { combobox.Option { value: name, label: spaced(name) } }

fn spaced(name: Str) -> Text { name.replace("_", " ") }
