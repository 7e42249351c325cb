// The forms that add, edit and reopen a space.
import editing { Draft }
import widgets/dialog
import widgets/toasts
import ../../src/spaces { Details, ListedSpace, Space }
import ./holder_field { HolderField, outlook_for }
import ./layout { Field }

// This stays open after a save, since spaces are mostly added in one sitting.
pub view NewSpaceDialog(spaces: [ListedSpace], on.close) {
  var draft = Draft<Details>.blank()
  live outlook = outlook_for(:add, @draft.label.text(), @draft.holder.value(), spaces)

  <dialog.Dialog aria-label="Add spaces" on.close={on.close()}>
    <form
      edits={edit @draft}
      key={1}
      on.submit={
        label = @draft.label.text()
        _ = await Server.spaces.add(form, warned_of: @outlook.warned_of)
        toasts.show("{label} has been added.", kind: :success)
        form.reset()
        Window.focus("space-label")
      }
    >
      <h2>"Add spaces"</h2>
      <LabelFields details={edit @draft}/>
      <HolderField holder={edit @draft.holder} outlook={@outlook}/>
      <footer>
        <button type="button" on.click={on.close()}>"Done"</button>
        <button class="primary">"Add this space"</button>
      </footer>
    </form>
  </dialog.Dialog>
}

pub view EditSpaceDialog(listed: ListedSpace, spaces: [ListedSpace], on.close) {
  var draft = Draft.of(listed.space.details)
  live outlook = outlook_for(:change(listed), @draft.label.text(), @draft.holder.value(), spaces)

  <dialog.Dialog aria-label="Edit the space" on.close={on.close()}>
    <form
      edits={edit @draft}
      key={listed.space.id}
      on.submit={
        await Server.spaces.update(listed.space.id, form, warned_of: @outlook.warned_of)
        await on.close()
      }
    >
      <h2>"Edit {listed.space.details.label}"</h2>
      <LabelFields details={edit @draft}/>
      if not listed.space.is_closed {
        <HolderField holder={edit @draft.holder} outlook={@outlook} saved={listed}/>
        <p class="muted">"Whoever holds it, borrowers keep the days that they've been promised."</p>
      }
      <footer>
        <button type="button" on.click={on.close()}>"Cancel"</button>
        <button class="primary">"Save"</button>
      </footer>
    </form>
  </dialog.Dialog>
}

pub view ReopenSpaceDialog(space: Space, spaces: [ListedSpace], on.close) {
  var holder = Draft<Text?>.blank()
  live outlook = outlook_for(:reopen(space.id), space.details.label, @holder.value(), spaces)

  <dialog.Dialog aria-label="Reopen {space.details.label}" on.close={on.close()}>
    <form
      edits={edit @holder}
      key={space.id}
      on.submit={
        await Server.spaces.reopen(space.id, form, warned_of: @outlook.warned_of)
        await on.close()
      }
    >
      <h2>"Who will hold {space.details.label}?"</h2>
      <HolderField holder={edit @holder} outlook={@outlook}/>
      <footer>
        <button type="button" on.click={on.close()}>"Cancel"</button>
        <button class="primary">"Reopen the space"</button>
      </footer>
    </form>
  </dialog.Dialog>
}

view LabelFields(edit details: Draft<Details>) {
  <Field
    label="Label"
    id="space-label"
    placeholder="B12"
    value={edit @details.label}
    required
    autofocus
  />
  <Field
    label="Directions"
    placeholder="Level 2, by the elevator"
    value={edit @details.directions}
  />
}
