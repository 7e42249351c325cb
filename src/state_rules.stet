// The rules that every saved change has to pass. Those about profiles, spaces and settings are
// here, and the rest are in day_rules.stet, standby_rules.stet and update_rules.stet. All of them
// are checked on each change, and a `keeps_rule` is proved too.
import time { Date }
import server/saved_state { Tx }
import ./day { Day }
import ./day_rules
import ./roles { Role }
import ./standby_rules
import ./state { State, has_control_character, max_spaces }
import ./update_rules

pub fn guard(before: State, after: State, edit tx: Tx) {
  State { profiles, spaces, calendar, share, usual_day, days: _, standbys: _, updates: _ } = after
  is_manager = tx.role >= Role.manager.rank()

  only_own_profile = profiles.all_changes(before.profiles, (id, _, _) => id == tx.user_id)
  kept_profiles = tx.keeps_rule(
    "only a manager can change someone else's profile",
    only_own_profile or is_manager,
  )
  proved require kept_profiles

  same_office = spaces.all_changes(before.spaces, (_, _, _) => false)
    and usual_day == before.usual_day
    and calendar == before.calendar
  kept_office = tx.keeps_rule(
    "only a manager can change the spaces or the time zone",
    same_office or is_manager,
  )
  proved require kept_office

  kept_share =
    tx.keeps_rule("only a manager can change the share", share == before.share or is_manager)
  proved require kept_share

  spaces_stay = spaces.all_changes(before.spaces, (_, _, space) => space is not none)
  kept_spaces = tx.keeps_rule("a space is never removed", spaces_stay)
  proved require kept_spaces

  // An office that was saved with more keeps them.
  is_within_limit = spaces.size() <= max(max_spaces, before.spaces.size())
  kept_limit = tx.keeps_rule("no space is added beyond the limit", is_within_limit)
  proved require kept_limit

  labels_are_plain = spaces.all_new_values(
    before.spaces,
    space => space.label,
    label => not has_control_character(label),
  )
  kept_labels = tx.keeps_rule("a new label has no control character", labels_are_plain)
  proved require kept_labels

  day_rules.guard(before, after, edit tx)
  standby_rules.guard(before, after, edit tx)
  update_rules.guard(before, after, edit tx)
}

// ## What those files share

// Tests each plan that this change saves. A day's first plan is compared with the usual day.
pub fn all_changed_days(before: State, after: State, rule: fn(Date, Day, Day) -> Bool) -> Bool {
  after.days.all_changes(before.days, (date, saved, changed) => {
    now = changed else return true
    if saved is some(was) { rule(date, was, now) } else { rule(date, before.usual_day, now) }
  })
}

// Whether this change may give up that person's days.
pub fn may_leave(tx: Tx, person: Str) -> Bool {
  person == tx.user_id or tx.members.get(person)?.disabled == true
}
