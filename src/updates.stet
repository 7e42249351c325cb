// Tells people about changes to their parking that they didn't just make themselves: someone else's
// action, or their own standby joining the line.
import server/backend { Tx, User }
import server/private_rows { Private }
import ./access
import ./events { Event }
import ./state { State, Update }
import ./update_mail

// This runs as part of every change, so no mutation can move someone without telling them.
pub fn record(before: State, edit after: State, edit tx: Tx) {
  var by_person = Map<Text, List<Event>>()
  for news in events.between(before, after, tx.now) {
    by_person.get_or_insert(news.person, []).push(news.event)
  }

  for person, theirs in by_person {
    invariant every key: (Text, Text) {
      identical(after.updates.row(key), (old after).updates.row(key))
        or after.updates.row(key)?.owner == key.0
    }

    tell(edit after, edit tx, person, theirs)
  }
}

// Gives someone one update, and its email.
pub fn tell(edit db: State, edit tx: Tx, person: Str, theirs: [Event]) {
  in_order = theirs.sorted_by(event => events.date_of(event)?.day_number() else 0)
  db.updates.insert((person, tx.new_id()), Private(person, Update { at: tx.now, events: in_order }))
  update_mail.queue(edit tx, person, in_order)
}

pub data ShownUpdate { key id: Text, at: Moment, events: List<Event>, is_new: Bool }

export query list(user: User, db: State) -> List<ShownUpdate> {
  last_read = copy access.own_profile(db, user).last_read_update
  var shown = List<ShownUpdate>()
  for ((_, id), stored) in db.updates.all().under(user.id).reversed().to_list() {
    update = access.own(user, stored) else panic("an update is filed under its owner")
    shown.push(ShownUpdate { id, at: update.at, events: update.events, is_new: id > last_read })
  }

  shown
}

export query new_count(user: User, db: State) -> Int {
  last_read = copy access.own_profile(db, user).last_read_update
  db.updates.all().under(user.id).after((user.id, last_read)).count()
}

// This takes the newest update that was shown, so one that has come since stays new.
export mutation mark_read(user: User, edit db: State, id: Text) {
  if not db.updates.has((user.id, id)) { return }
  _ = db.profiles.update(user.id, profile => {
    if id > profile.last_read_update { profile.last_read_update = id }
  })
}
