// Emails people about their updates. Mail can be late or out of order, so each one says where they
// park as things stand when it's sent, and not what has changed.
import error
import json { Json }
import smtp
import time { Date }
import zone
import server/backend { Tx }
import server/jobs
import server/mail
import /share/reopening
import ./events { Event }
import ./mail_settings
import ./plans { Standing }
import ./state { database, State }

data Notice { person: Text, dates: List<Date>, was_reopened: Bool = false }

Notice is Json { is_saved = true }

data Notices {}

Notices is jobs.Queue {
  name = "update mails"
  Value = Notice
}

pub fn queue(edit tx: Tx, person: Str, theirs: [Event]) {
  Notices {}.add(edit tx, person, Notice {
    person,
    dates: theirs.filter_map(events.date_of),
    was_reopened: theirs.has(:account_reopened),
  })
}

// By default a mail is dropped as soon as the relay refuses it, though the cause may be a sending
// limit or a full mailbox. Tries soon slow to one in five or ten minutes, so these last three days
// or more.
const max_tries = 900

// Sends what's queued until the server stops.
pub fn send_queued() {
  options = jobs.Options { give_up: :after_tries(max_tries) }
  Notices {}.run_calls(database, :one_peer, job => send(job.value), options)
}

fn send(notice: Notice) {
  member = database.members().get(notice.person) else return
  wants_mail = database.state().profiles.get(notice.person)?.wants_mail == true
  if member.disabled or not wants_mail { return }

  mailer = mail_settings.mailer()
  address =
    smtp.Address.parse_international(member.name) else fail jobs.give_up(error.other("bad address"))
  link = mail_settings.site_url()
  message = smtp.Mail {
    sender: smtp.Mailbox { name: "Borrow My Parking Space", address: mailer.sender },
    to: [smtp.Mailbox { name: "", address }],
    subject: "Your parking has changed",
    text: "{summary(database.state(), notice, Clock.now())}\n\nThe latest is always at {link}\n",
  }

  jobs.require_sent(mail.try_send_smtp(mailer.relay, "", message))
}

fn summary(db: State, notice: Notice, now: Moment) -> Text {
  today = db.calendar.today(now)
  var lines = plans.my_days(db, notice.person, notice.dates, today).map(day => {
    Text("{zone.format("%a, %b %-d", day.date.start_of_day())}: {instruction(day.standing)}")
  })

  if notice.was_reopened { lines.push(reopening.message) }
  lines.push(match db.usual_day.held.get(notice.person) {
    some(space) => "You hold {db.space(space).label}."
    none => "You don't hold a space of your own."
  })

  lines.join("\n")
}

fn instruction(standing: Standing) -> Text {
  match standing {
    :own(place) | :borrowed(place, _) => "park in {place.label}."
    :waiting(position) => "you're number {position} in line."
    :standby(_) => "you're on standby."
    :away(_) => "you're away."
    :unbooked => "you have no space."
  }
}
