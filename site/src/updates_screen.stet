// What has happened to this person's parking, through other people's changes or their own standby.
import icons { Icon }
import widgets/relative_time { RelativeTime }
import /share/reopening
import ../../src/events { Event }
import ../../src/updates { ShownUpdate }
import ./layout { Shell }
import ./wording { short_date }

view UpdatesScreen() at "/updates" in Shell {
  live listed = await Server.updates.list()

  <title>"Updates"</title>
  <header>
    <hgroup><h1>"Updates"</h1><p>"Changes to your parking in the last 30 days."</p></hgroup>
    if @listed.first() is some(newest) and newest.is_new {
      <button on.click={await Server.updates.mark_read(newest.id)}>
        <Icon name={icons.check}/>"Mark all as read"
      </button>
    }
  </header>
  if @listed.is_empty() {
    <p class="empty">
      "Nothing yet. You'll hear here when your turn comes, or if you're moved to another space."
    </p>
  }
  <ul class="updates">
    for update in @listed { <UpdateRow update={update}/> }
  </ul>
}

view UpdateRow(update: ShownUpdate) {
  <li class="card update">
    <div>
      for i, event in update.events key i { <p><EventIcon event={event}/>{sentence(event)}</p> }
      <small><RelativeTime at={update.at} is_past={true}/></small>
    </div>
    if update.is_new { <span class="badge primary">"New"</span> }
  </li>
}

view EventIcon(event: Event) {
  match event {
    :served(_, _) | :assigned(_) | :must_stay(_, _) => <Icon name={icons.circle_parking}/>
    :expected_daily => <Icon name={icons.calendar_range}/>
    :moved(_, _, _) => <Icon name={icons.arrow_left_right}/>
    :unassigned(_) | :account_reopened => <Icon name={icons.circle_parking_off}/>
    :must_wait(_) | :joined_line(_) => <Icon name={icons.hourglass}/>
  }
}

fn sentence(event: Event) -> Text {
  match event {
    :served(date, space) => "Your turn has come for {short_date(date)}. Park in {space}."
    :moved(date, from, to) =>
      "You've been moved on {short_date(date)}. Park in {to} instead of {from}."
    :assigned(space) => "You now hold {space}."
    :expected_daily => "You're expected every day, so you must lend any days that you'll be away. Any days that you lent before need lending again."
    :unassigned(space) => "You no longer hold {space}. Book the days that you drive. Check your days, since turns in line and standbys may be gone."
    :must_wait(date) => "Someone else has it on {short_date(date)}, so you're in line that day."
    :must_stay(date, space) => "On {short_date(date)}, you still park in {space}."
    :joined_line(date) => "Your standby for {short_date(date)} has ended, and you're now in line."
    :account_reopened => reopening.message
  }
}
