// The forms that add, edit and reopen a space.
import editing { Draft }
import text_search
import widgets/combobox
import widgets/dialog
import widgets/toasts
import ../../src/people { Person }
import ../../src/spaces { Details, ListedSpace, Space }
import ./layout { Field }

// This stays open after a save, since spaces are mostly added in one sitting.
pub view NewSpaceDialog(on.close) {
  var draft = Draft<Details>.blank()

  <dialog.Dialog aria-label="Add spaces" on.close={on.close()}>
    <form
      edits={edit @draft}
      key={1}
      on.submit={
        label = @draft.label.text()
        _ = await Server.spaces.add(form)
        toasts.show("{label} has been added.", kind: :success)
        form.reset()
        Window.focus("space-label")
      }
    >
      <h2>"Add spaces"</h2>
      <LabelFields details={edit @draft}/>
      <HolderField holder={edit @draft.holder}/>
      <footer>
        <button type="button" on.click={on.close()}>"Done"</button>
        <button class="primary">"Add this space"</button>
      </footer>
    </form>
  </dialog.Dialog>
}

pub view EditSpaceDialog(listed: ListedSpace, on.close) {
  var draft = Draft.of(listed.space.details)
  live saved_holder = listed.space.details.holder.map(id => combobox.Option {
    value: id,
    label: listed.holder_name else "",
  })

  <dialog.Dialog aria-label="Edit the space" on.close={on.close()}>
    <form
      edits={edit @draft}
      key={listed.space.id}
      on.submit={
        await Server.spaces.update(listed.space.id, form)
        await on.close()
      }
    >
      <h2>"Edit {listed.space.details.label}"</h2>
      <LabelFields details={edit @draft}/>
      if not listed.space.is_closed {
        <HolderField holder={edit @draft.holder} saved={@saved_holder}/>
        <p class="muted">"Whoever holds it, borrowers keep the days that they've been promised."</p>
      }
      <footer>
        <button type="button" on.click={on.close()}>"Cancel"</button>
        <button class="primary">"Save"</button>
      </footer>
    </form>
  </dialog.Dialog>
}

pub view ReopenSpaceDialog(space: Space, on.close) {
  var holder = Draft<Text?>.blank()

  <dialog.Dialog aria-label="Reopen {space.details.label}" on.close={on.close()}>
    <form
      edits={edit @holder}
      key={space.id}
      on.submit={
        await Server.spaces.reopen(space.id, form)
        await on.close()
      }
    >
      <h2>"Who will hold {space.details.label}?"</h2>
      <HolderField holder={edit @holder}/>
      <footer>
        <button type="button" on.click={on.close()}>"Cancel"</button>
        <button class="primary">"Reopen the space"</button>
      </footer>
    </form>
  </dialog.Dialog>
}

view LabelFields(edit details: Draft<Details>) {
  <Field
    label="Label"
    id="space-label"
    placeholder="B12"
    value={edit @details.label}
    required
    autofocus
  />
  <Field
    label="Directions"
    placeholder="Level 2, by the elevator"
    value={edit @details.directions}
  />
}

view HolderField(edit holder: Draft<Text?>, saved: combobox.Option? = none) {
  var search = ""
  live everyone = Server.people.list()
  live options = @everyone.map(all => holder_options(all, @search))

  <div>
    <label>
      "Holder"
      <combobox.SelectField
        aria-label="Holder"
        placeholder="Nobody"
        value={edit @holder}
        saved={saved}
        options={@options}
        on.search={@search = value}
      />
      <small>
        "With no holder, it can be booked on any day. Someone who already holds a space trades it for this one."
      </small>
    </label>
  </div>
}

// Two people who have the same name are told apart by their addresses.
fn holder_options(everyone: [Person], search: Str) -> List<combobox.Option> {
  matching = everyone.filter(it => not it.is_disabled and text_search.contains(it.name, search))
  matching[..min(matching.size, 100)].map(person => {
    has_namesake = everyone.count(other => other.name == person.name) > 1
    label = if has_namesake { "{person.name} ({person.email})" } else { person.name }
    combobox.Option { value: person.id, label }
  })
}
