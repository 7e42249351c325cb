// What a person can do with a day, given where they stand on it.
import widgets/dialog
import ../../src/plans { MyDay }
import ./day_changes { leave_line, save_days }
import ./wording { short_date }

table Choice    | label: Str {
  lend          | "Lend it"
  take_back     | "Come back"
  book          | "Book"
  cancel        | "Give it up"
  join_line     | "Join the line"
  leave_line    | "Leave the line"
  stand_by      | "Go on standby"
  leave_standby | "Leave standby"
}

fn choice_for(day: MyDay) -> Choice {
  match day.standing {
    :own(_) => :lend
    :away(_) => :take_back
    :borrowed(_, _) => :cancel
    :waiting(_) => :leave_line
    :standby(_) => :leave_standby
    :unbooked => way_to_ask(day)
  }
}

fn way_to_ask(day: MyDay) -> Choice {
  if day.is_beyond_share { :stand_by } else if day.free_count > 0 { :book } else { :join_line }
}

// Returns a warning if the choice couldn't simply be undone.
fn warning_for(day: MyDay) -> Text? {
  match day.standing {
    :waiting(_) if day.waiting_count > 1 => "You'll lose your turn."
    else => wording.handover_warning(day.standing, day.handover)
  }
}

pub view DayButtons(day: MyDay, is_holder: Bool, on.move) {
  <div class="choices">
    if day.standing is :standby(_) and not day.is_beyond_share {
      <ChoiceButton day={day} choice={way_to_ask(day)}/>
    }
    <ChoiceButton day={day} choice={choice_for(day)}/>
    if day.standing is :borrowed(_, _) and not is_holder {
      <button class="small" aria-label="Move {short_date(day.date)}" on.click={on.move()}>
        "Move"
      </button>
    }
  </div>
}

view ChoiceButton(day: MyDay, choice: Choice) {
  <button
    class="small"
    aria-label="{choice.label} on {short_date(day.date)}"
    on.click={await choose(day, choice)}
  >
    {choice.label}
  </button>
}

fn choose(take day: MyDay, choice: Choice) {
  if warning_for(day) is some(warning) {
    question = "{choice.label} on {short_date(day.date)}?"
    if not await dialog.confirm(question, detail: warning, accept: choice.label) { return }
  }

  match choice {
    :take_back | :book | :join_line | :stand_by => await save_days([day.date], needs_space: true)
    :lend | :cancel => await save_days([day.date], needs_space: false)
    :leave_line | :leave_standby => await leave_line(day.date)
  }
}
