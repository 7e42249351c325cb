// The rules that every saved change has to pass. Those about profiles, spaces and settings are
// here, and the rest are in day_rules.stet, standby_rules.stet and update_rules.stet. All of them
// are checked on each change, and a `keeps_rule` is proved too.
part of state

pub State is saved_state.Stored {
  keeps_members = true
  keeps_jobs = true
  staff_role = Role.manager.rank()  // The lowest rank for an export that takes `Staff`.

  fn add_to_change(before: State, edit after: State, edit tx: saved_state.Tx) {
    updates.record(before, edit after, edit tx)
  }

  // This runs after every change, whichever mutation or job made it. If a rule is broken, nothing
  // is saved.
  fn rules(before: State, after: State, edit tx: saved_state.Tx) {
    State { profiles, spaces, calendar, share, usual_day, days: _, standbys: _, updates: _ } = after
    is_manager = tx.role >= Role.manager.rank()

    only_own_profile = profiles.all_changes(before.profiles, (id, _, _) => id == tx.user_id)
    kept_profiles = tx.keeps_rule(
      "only a manager can change someone else's profile",
      only_own_profile or is_manager,
    )
    proved require kept_profiles

    same_office = spaces.all_changes(before.spaces, (_, _, _) => false)
      and usual_day == before.usual_day
      and calendar == before.calendar
    kept_office = tx.keeps_rule(
      "only a manager can change the spaces or the time zone",
      same_office or is_manager,
    )
    proved require kept_office

    kept_share =
      tx.keeps_rule("only a manager can change the share", share == before.share or is_manager)
    proved require kept_share

    spaces_stay = spaces.all_changes(before.spaces, (_, _, space) => space is not none)
    kept_spaces = tx.keeps_rule("a space is never removed", spaces_stay)
    proved require kept_spaces

    // An office that was saved with more keeps them.
    is_within_limit = spaces.size() <= max(max_spaces, before.spaces.size())
    kept_limit = tx.keeps_rule("no space is added beyond the limit", is_within_limit)
    proved require kept_limit

    labels_are_plain = spaces.all_new_values(
      before.spaces,
      space => space.label,
      label => not has_control_character(label),
    )
    kept_labels = tx.keeps_rule("a new label has no control character", labels_are_plain)
    proved require kept_labels

    day_rules.guard_dates(before, after, edit tx)
    day_rules.guard_days(before, after, edit tx)
    standby_rules.guard_standbys(before, after, edit tx)
    update_rules.guard_updates(before, after, edit tx)
  }
}
