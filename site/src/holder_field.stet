// Choosing a space's holder, and the warnings about that choice, for all three of its forms.
import editing { Draft }
import text_search
import widgets/combobox
import ../../src/people { Person }
import ../../src/spaces { ListedSpace }
import ./wording { day_count }

// What the form is for.
pub type Purpose = add | change(ListedSpace) | reopen(id: Text)

fn space_id(purpose: Purpose) -> Text? {
  match purpose {
    :add => none
    :change(listed) => listed.space.id
    :reopen(id) => id
  }
}

// What saving the form would do, with this label and holder.
pub helper outlook_for(purpose: Purpose, label: Str, holder: Text?, spaces: [ListedSpace]) {
  live id = space_id(purpose)
  live answer = Server.spaces.losses_for(@id, holder)
  pub live losses = @answer else []

  // The save sends this. It's empty until the answer has come, so that the server refuses a save
  // that beats its warning to the screen.
  pub live warned_of = some(@losses)

  pub live left_with_no_holder = left_with_no_holder_by(purpose, label, holder, spaces)
  pub live is_closed_space_in_use =
    spaces.any(it => it.needed_until is not none and it.space.id != @id)
}

// The label of the space, if the save would make one more open space with no holder.
fn left_with_no_holder_by(
  purpose: Purpose,
  label: Str,
  holder: Text?,
  spaces: [ListedSpace],
) -> Text? {
  match (purpose, holder) {
    // A trade may leave another space with no holder, but only in place of this one.
    (:change(_), some(_)) => none
    (:change(listed), none) if listed.space.details.holder is none => none
    (_, none) => label
    (_, some(_)) => spaces.first_where(it => it.space.details.holder == holder)?.space.details.label
  }
}

// `saved` is the space as it's saved, if it's being edited.
pub view HolderField(edit holder: Draft<Text?>, outlook: outlook_for, saved: ListedSpace? = none) {
  var search = ""
  live everyone = Server.people.list()
  live options = @everyone.map(all => holder_options(all, @search))

  // These go above the field, whose list of people covers whatever is below it.
  <Warnings outlook={outlook}/>
  <div>
    <label>
      "Holder"
      <combobox.SelectField
        aria-label="Holder"
        placeholder="Nobody"
        value={edit @holder}
        saved={saved_option(saved, @everyone else [])}
        options={@options}
        on.search={@search = value}
      />
      <small>
        "With no holder, it can be booked on any day. Someone who already holds a space trades it for this one."
      </small>
    </label>
  </div>
}

view Warnings(outlook: outlook_for) {
  for loss in outlook.losses key loss.kind {
    days = day_count(loss.count)
    <p class="alert warning" role="status">
      match loss.kind {
        :lent_days => "{loss.name} will be left with no space of their own, and has lent {days}, which will be forgotten."
        :turns => "{loss.name} is in line or on standby on {days}. Giving the space back may not restore that."
      }
    </p>
  }
  if outlook.left_with_no_holder is some(label) and not label.is_blank() {
    <p class="alert warning" role="status">
      "{label} will have no holder, so it will be promised to whoever is in line. This can't be undone."
      if outlook.is_closed_space_in_use {
        " Until a day begins, anyone in a closed space goes before borrowers in line."
      }
    </p>
  }
}

// The saved holder is shown by name alone until the addresses have come.
fn saved_option(saved: ListedSpace?, everyone: [Person]) -> combobox.Option? {
  listed = try saved
  id = try listed.space.details.holder
  if everyone.first_where(it => it.id == id) is some(person) { return option_for(person) }
  combobox.Option { value: id, label: listed.holder_name else "" }
}

// A short name may be part of everyone's address, so those whose names match come first.
fn holder_options(everyone: [Person], search: Str) -> List<combobox.Option> {
  matching = everyone
    .filter(it => not it.is_disabled and text_search.contains(option_for(it).label, search))
    .sorted_by(it => not text_search.contains(it.name, search))
  matching[..min(matching.size, 100)].map(person => option_for(person))
}

// Names can look alike even when they differ, so everyone is shown with their address.
fn option_for(person: Person) -> combobox.Option {
  combobox.Option { value: person.id, label: "{person.name} ({person.email})" }
}
