// Sends a change to someone's days, and tells them how it turned out.
import time { Date }
import widgets/toasts
import ../../src/plans { MyDay }
import ./wording

pub fn save_days(take dates: List<Date>, needs_space: Bool) {
  days = if needs_space {
    await Server.plans.request(dates)
  } else {
    await Server.plans.release(dates)
  }

  show_outcome(days)
}

pub fn leave_line(date: Date) { show_outcome([await Server.plans.leave_line(date)]) }

fn show_outcome(days: [MyDay]) {
  is_waiting = days.any(day => day.standing is :waiting(_) | :standby(_))
  toasts.show(wording.outcome(days), kind: if is_waiting { :info } else { :success })
}
