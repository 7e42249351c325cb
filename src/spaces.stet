// The manager's register of parking spaces, and of who holds each.
import calls { Edit, Seen }
import time { Date }
import unicode
import extra/text_order
import server/backend { Now, Staff, Tx }
import ./day { Status }
import ./losses { Loss }
import ./schedule
import ./state { Directions, Label, State, max_spaces }

// `holder` is an account's id.
pub data Details { label: Label, directions: Directions = "", holder: Text? = none }

pub data Space { key id: Text, details: Details, is_closed: Bool }

// `needed_until` is the last day on which someone still parks in a closed space.
pub data ListedSpace { space: Space, holder_name: Text?, needed_until: Date? }

fn shown(db: State, id: Str) -> Space {
  saved = db.spaces.get(id) else fail calls.not_found("There's no such space.")
  holder = db.usual_day.holder_of(id)
  Space {
    id,
    details: Details { label: saved.label, directions: saved.directions, holder },
    is_closed: not db.usual_day.open.has(id),
  }
}

export query list(_: Staff, db: State, now: Now) -> List<ListedSpace> {
  last_uses = last_uses_of_closed_spaces(db, db.calendar.today(now))
  var listed = db.spaces.all().keys().map(id => {
    space = shown(db, id)
    holder_name = space.details.holder.map(holder => db.name_of(holder))
    ListedSpace { space, holder_name, needed_until: last_uses.get(id) }
  })

  text_order.sort_by(edit listed, it => it.space.details.label)
  listed
}

fn last_uses_of_closed_spaces(db: State, today: Date) -> Map<Text, Date> {
  var last_uses = Map<Text, Date>()
  for row in db.days.all().from(today) {
    day = row.value()
    for _, space in day.parked {
      if not day.open.has(space) { last_uses[space] = row.key() }
    }
  }

  last_uses
}

// What a form warns of. `id` is none for a space that's being added.
export query losses_for(_: Staff, db: State, now: Now, id: Text?, holder: Text?) -> List<Loss> {
  losses.of_assigning(db, id, holder, db.calendar.today(now))
}

export mutation add(
  _: Staff,
  edit db: State,
  edit tx: Tx,
  details: Details,
  warned_of: List<Loss>? = none,
) -> Text {
  if db.spaces.size() >= max_spaces {
    fail calls.invalid(
      "An office can have at most {max_spaces.with_commas()} spaces, closed ones included."
    )
  }

  id = tx.new_id()
  save_label(edit db, id, details)
  assign(edit db, tx, id, details.holder, warned_of)
  id
}

export mutation update(
  _: Staff,
  edit db: State,
  edit tx: Tx,
  id: Text,
  change: Edit<Details>,
  warned_of: List<Loss>? = none,
) -> Details {
  saved = shown(db, id)
  details = change.over(saved.details)
  save_label(edit db, id, details)
  if details.holder != saved.details.holder {
    if saved.is_closed {
      fail calls.invalid("That space is closed. You can assign it when you reopen it.")
    }

    assign(edit db, tx, id, details.holder, warned_of)
  }

  details
}

export mutation close(_: Staff, edit db: State, now: Now, seen: Seen<Space>) {
  seen.check_unchanged(shown(db, seen.value.id))
  schedule.set_status(edit db, seen.value.id, :closed, now)
}

// This assigns it too, since a space with no holder is promised to the line at once.
export mutation reopen(
  _: Staff,
  edit db: State,
  edit tx: Tx,
  id: Text,
  holder: Text?,
  warned_of: List<Loss>? = none,
) {
  if not shown(db, id).is_closed { fail calls.invalid("That space is already open.") }
  assign(edit db, tx, id, holder, warned_of)
}

// `warned_of` is what the form showed, and is none for a caller that has no form. A save can beat
// the warning to the screen, or people may have made plans since, and then this is refused.
fn assign(edit db: State, tx: Tx, id: Str, holder: Text?, warned_of: List<Loss>?) {
  status = status_for(tx, holder)
  costs = losses.of_assigning(db, Text(id), holder, db.calendar.today(tx.now))
  if warned_of is some(known) and not costs.all(loss => known.has(loss)) {
    fail calls.invalid("There's a new warning, so nothing was saved. Read it, and try again.")
  }

  schedule.set_status(edit db, id, status, tx.now)
}

fn save_label(edit db: State, id: Str, details: Details) {
  if db.spaces.get(id)?.label != details.label and state.has_control_character(details.label) {
    fail calls.invalid(
      "A label can't have a line break, a tab or another control character.",
      field: "label",
    )
  }

  namesake = db.spaces.find(it => it.label, unicode.name_key(details.label))
  if namesake is some((other_id, other)) and other_id != id {
    fail calls.invalid("There's already a space called {other.label}.", field: "label")
  }

  db.spaces.put(id, state.Space { label: details.label, directions: details.directions })
}

fn status_for(tx: Tx, holder: Text?) -> Status {
  id = holder else return :unassigned
  if tx.members.get(id)?.disabled != false {
    fail calls.invalid("That person no longer has an account here.", field: "holder")
  }

  :held(id)
}
