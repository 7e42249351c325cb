// The forms that add, edit and reopen a space.
import editing { Draft }
import text_search
import widgets/combobox
import widgets/dialog
import widgets/toasts
import ../../src/losses { Loss }
import ../../src/people { Person }
import ../../src/spaces { Details, ListedSpace, Space }
import ./layout { Field }
import ./wording { day_count }

// This stays open after a save, since spaces are mostly added in one sitting.
pub view NewSpaceDialog(spaces: [ListedSpace], on.close) {
  var draft = Draft<Details>.blank()
  live losses = Server.spaces.losses_for(none, @draft.holder.value())

  <dialog.Dialog aria-label="Add spaces" on.close={on.close()}>
    <form
      edits={edit @draft}
      key={1}
      on.submit={
        label = @draft.label.text()
        _ = await Server.spaces.add(form, warned_of: some(@losses else []))
        toasts.show("{label} has been added.", kind: :success)
        form.reset()
        Window.focus("space-label")
      }
    >
      <h2>"Add spaces"</h2>
      <LabelFields details={edit @draft}/>
      <LossWarnings losses={@losses else []}/>
      <NoHolderWarning
        label={left_by_opening(@draft.label.text(), @draft.holder.value(), spaces)}
        spaces={spaces}
      />
      <HolderField holder={edit @draft.holder}/>
      <footer>
        <button type="button" on.click={on.close()}>"Done"</button>
        <button class="primary">"Add this space"</button>
      </footer>
    </form>
  </dialog.Dialog>
}

pub view EditSpaceDialog(listed: ListedSpace, spaces: [ListedSpace], on.close) {
  var draft = Draft.of(listed.space.details)
  live saved_holder = listed.space.details.holder.map(id => combobox.Option {
    value: id,
    label: listed.holder_name else "",
  })

  live losses = Server.spaces.losses_for(listed.space.id, @draft.holder.value())

  // A trade may leave another space with no holder, but only in place of this one.
  live loses_holder = @saved_holder is not none and @draft.holder.value() is none

  <dialog.Dialog aria-label="Edit the space" on.close={on.close()}>
    <form
      edits={edit @draft}
      key={listed.space.id}
      on.submit={
        await Server.spaces.update(listed.space.id, form, warned_of: some(@losses else []))
        await on.close()
      }
    >
      <h2>"Edit {listed.space.details.label}"</h2>
      <LabelFields details={edit @draft}/>
      if not listed.space.is_closed {
        <LossWarnings losses={@losses else []}/>
        <NoHolderWarning
          label={if @loses_holder { @draft.label.text() } else { none }}
          spaces={spaces}
        />
        <HolderField holder={edit @draft.holder} saved={@saved_holder}/>
        <p class="muted">"Whoever holds it, borrowers keep the days that they've been promised."</p>
      }
      <footer>
        <button type="button" on.click={on.close()}>"Cancel"</button>
        <button class="primary">"Save"</button>
      </footer>
    </form>
  </dialog.Dialog>
}

pub view ReopenSpaceDialog(space: Space, spaces: [ListedSpace], on.close) {
  var holder = Draft<Text?>.blank()
  live losses = Server.spaces.losses_for(space.id, @holder.value())

  <dialog.Dialog aria-label="Reopen {space.details.label}" on.close={on.close()}>
    <form
      edits={edit @holder}
      key={space.id}
      on.submit={
        await Server.spaces.reopen(space.id, form, warned_of: some(@losses else []))
        await on.close()
      }
    >
      <h2>"Who will hold {space.details.label}?"</h2>
      <LossWarnings losses={@losses else []}/>
      <NoHolderWarning
        label={left_by_opening(space.details.label, @holder.value(), spaces)}
        spaces={spaces.filter(it => it.space.id != space.id)}
      />
      <HolderField holder={edit @holder}/>
      <footer>
        <button type="button" on.click={on.close()}>"Cancel"</button>
        <button class="primary">"Reopen the space"</button>
      </footer>
    </form>
  </dialog.Dialog>
}

view LabelFields(edit details: Draft<Details>) {
  <Field
    label="Label"
    id="space-label"
    placeholder="B12"
    value={edit @details.label}
    required
    autofocus
  />
  <Field
    label="Directions"
    placeholder="Level 2, by the elevator"
    value={edit @details.directions}
  />
}

view HolderField(edit holder: Draft<Text?>, saved: combobox.Option? = none) {
  var search = ""
  live everyone = Server.people.list()
  live options = @everyone.map(all => holder_options(all, @search))

  // The saved holder is shown by name alone until the addresses have come.
  live saved_person = @everyone?.first_where(it => it.id == saved?.value)

  <div>
    <label>
      "Holder"
      <combobox.SelectField
        aria-label="Holder"
        placeholder="Nobody"
        value={edit @holder}
        saved={if @saved_person is some(person) { option_for(person) } else { saved }}
        options={@options}
        on.search={@search = value}
      />
      <small>
        "With no holder, it can be booked on any day. Someone who already holds a space trades it for this one."
      </small>
    </label>
  </div>
}

// The space that has no holder once this one is added or reopened for `holder`, if there's one.
fn left_by_opening(label: Str, holder: Text?, spaces: [ListedSpace]) -> Text? {
  if holder is none { return label }
  spaces.first_where(it => it.space.details.holder == holder)?.space.details.label
}

// Draw these warnings above the holder's field, whose list of people covers whatever is below it.
view LossWarnings(losses: [Loss]) {
  for loss in losses key loss.kind {
    days = day_count(loss.count)
    <p class="alert warning" role="status">
      match loss.kind {
        :lent_days => "{loss.name} will be left with no space of their own, and has lent {days}, which will be forgotten."
        :turns => "{loss.name} is in line or on standby on {days}. Giving the space back may not restore that."
      }
    </p>
  }
}

view NoHolderWarning(label: Text?, spaces: [ListedSpace]) {
  if label is some(name) and not name.is_blank() {
    <p class="alert warning" role="status">
      "{name} will have no holder, so it will be promised to whoever is in line. This can't be undone."
      if spaces.any(it => it.needed_until is not none) {
        " Until a day begins, anyone in a closed space goes before borrowers in line."
      }
    </p>
  }
}

// A short name may be part of everyone's address, so those whose names match come first.
fn holder_options(everyone: [Person], search: Str) -> List<combobox.Option> {
  matching = everyone
    .filter(it => not it.is_disabled and text_search.contains(option_for(it).label, search))
    .sorted_by(it => not text_search.contains(it.name, search))
  matching[..min(matching.size, 100)].map(person => option_for(person))
}

// Names can look alike even when they differ, so everyone is shown with their address.
fn option_for(person: Person) -> combobox.Option {
  combobox.Option { value: person.id, label: "{person.name} ({person.email})" }
}
