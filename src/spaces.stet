// The manager's register of parking spaces.
import calls
import unicode
import extra/text_order
import server/backend { Staff, Tx }
import ./day { Status }
import ./schedule
import ./state { Directions, Label, Space, State }

pub data Details { label: Label, directions: Directions = "" }

pub data ListedSpace { key id: Text, details: Details }

export query list(_: Staff, db: State) -> List<ListedSpace> {
  var listed = db.spaces.all().to_list().map(((id, space)) => ListedSpace {
    id,
    details: Details { label: space.label, directions: space.directions },
  })

  text_order.sort_by(edit listed, space => space.details.label)
  listed
}

export mutation add(
  _: Staff,
  edit db: State,
  edit tx: Tx,
  details: Details,
  holder: Text?,
) -> Text {
  id = tx.new_id()
  check_label_is_free(db, id, details.label)
  db.spaces.insert(id, Space { label: details.label, directions: details.directions })
  schedule.set_status(edit db, id, status_for(tx, holder), tx.now)
  id
}

fn status_for(tx: Tx, holder: Text?) -> Status {
  id = holder else return :unassigned
  if tx.members.get(id)?.disabled != false {
    fail calls.invalid("That person no longer has an account here.", field: "holder")
  }

  :held(id)
}

fn check_label_is_free(db: State, id: Str, label: Str) {
  if db.spaces.find(it => it.label, unicode.name_key(label)) is some((other_id, other))
      and other_id != id {
    fail calls.invalid("There's already a space called {other.label}.", field: "label")
  }
}
