// The first screen, which says where to park today and on each day ahead.
import icons { Icon }
import locale
import router
import time { Date }
import ../../src/plans { MyDay, PageNumber, Week }
import ./day_button { DayButtons }
import ./layout { Shell }
import ./move_dialog { MoveDialog }
import ./range_dialog { RangeDialog }
import ./wording { short_date }
import ../../src/account

view ParkingScreen(page: PageNumber = 0, edit weekends: Bool = false) at "/" in Shell {
  live mine = await Server.plans.mine(page)
  var is_planning = false
  var moving: Date? = none

  // A weekend that has plans is always shown.
  live has_weekend_plans =
    @mine.days.any(day => is_weekend(day.date) and day.standing is not :own(_) | :unbooked)
  live shows_weekends = @weekends or @has_weekend_plans

  <title>"My parking"</title>
  <header>
    <hgroup>
      <h1>"My parking"</h1>
      if @mine.own_space is some(space) {
        <p>
          "You hold {space.label}. Lend it when you're away, and come back if your plans change."
        </p>
      } else {
        <p>
          "Book the days that you drive. Once a day is yours, you'll always have a space on it."
        </p>
      }
    </hgroup>
    <button class="primary" on.click={@is_planning = true}>
      <Icon name={icons.calendar_range}/>
      "Plan several days"
    </button>
  </header>
  if @is_planning {
    <RangeDialog
      is_holder={@mine.own_space is not none}
      has_share={not @mine.weeks.is_empty()}
      today={@mine.today.date}
      last_day={@mine.last_day}
      on.close={@is_planning = false}
    />
  }
  if @moving is some(date) { <MoveDialog from={date} on.close={@moving = none}/> }
  if not @mine.has_spaces { <NoSpacesYet/> }
  <div class="signs">
    <Sign title="Today" day={@mine.today}/>
    <Sign title="Tomorrow" day={@mine.tomorrow} may_move={true}/>
  </div>
  <div class="row calendar-bar">
    <h2>{date_span(@mine.days)}</h2>
    <label class="end">
      <input
        type="checkbox"
        role="switch"
        checked={@shows_weekends}
        disabled={@has_weekend_plans}
        on.change={@weekends = checked}
      />
      "Weekends"
    </label>
    <Pager page={page} weekends={@weekends}/>
  </div>
  <ol class="calendar" class.with-weekends={@shows_weekends}>
    for day in @mine.days {
      is_today = day.date == @mine.today.date
      // This week's Monday may be over, and then its heading goes before today.
      if @mine.weeks.first_where(it => max(it.monday, @mine.today.date) == day.date) is some(week) {
        <WeekHeading week={week}/>
      }
      if @shows_weekends or not is_weekend(day.date) {
        <DayCard
          day={day}
          is_today={is_today}
          is_holder={@mine.own_space is not none}
          on.move={@moving = day.date}
        />
      }
    }
  </ol>
}

fn is_weekend(date: Date) -> Bool { date.weekday() >= 6 }

fn date_span(days: [MyDay]) -> Text {
  (some(first), some(last)) = (days.first(), days.last()) else return ""
  "{locale.date(first.date, :month_and_day)} – {locale.date(last.date, :month_and_day)}"
}

view NoSpacesYet() {
  live me = Server.account.me()

  <div class="alert warning row">
    <p>"There's nothing to book until facilities has added the office's spaces."</p>
    if @me?.is_manager == true { <a class="button end" href="/spaces">"Set up the spaces"</a> }
  </div>
}

view Sign(title: Str, day: MyDay, may_move: Bool = false) {
  <article class="sign {wording.tone(day)}" aria-label={title}>
    <span class="sign-symbol" aria-hidden="true">
      match day.standing {
        :own(_) | :borrowed(_, _) => "P"
        :waiting(_) => <Icon name={icons.hourglass}/>
        :standby(_) => <Icon name={icons.calendar_clock}/>
        :away(_) => <Icon name={icons.house}/>
        :unbooked => <Icon name={icons.circle_parking_off}/>
      }
    </span>
    <div>
      <h2>"{title} · {short_date(day.date)}"</h2>
      <strong>{wording.headline(day)}</strong>
      <p>
        {wording.detail(day)}
        if day.standing is :own(place) | :borrowed(place, _) and not place.directions.is_blank() {
          " · {place.directions}"
        }
      </p>
      if may_move and day.standing is :borrowed(_, _) {
        <small>"Which space you get can change until midnight."</small>
      }
    </div>
  </article>
}

view Pager(page: PageNumber, weekends: Bool) {
  fn go(step: Int) { router.push("/?page={page + step}&weekends={weekends}") }

  <div class="row">
    <button
      class="icon"
      aria-label="Earlier weeks"
      disabled={PageNumber.of(page - 1) is none}
      on.click={go(-1)}
    >
      <Icon name={icons.chevron_left}/>
    </button>
    <button
      class="icon"
      aria-label="Later weeks"
      disabled={PageNumber.of(page + 1) is none}
      on.click={go(1)}
    >
      <Icon name={icons.chevron_right}/>
    </button>
  </div>
}

view WeekHeading(week: Week) {
  <li class="week">
    <h3>"Week of {locale.date(week.monday, :month_and_day)}"</h3>
    <span class="badge">"{week.used} of {week.share} days used"</span>
  </li>
}

view DayCard(day: MyDay, is_today: Bool, is_holder: Bool, on.move) {
  <li
    class="day {wording.tone(day)}"
    style.--weekday="{day.date.weekday()}"
    aria-current={if is_today { "date" }}
  >
    <time datetime="{day.date}">{short_date(day.date)}</time>
    <strong>{wording.headline(day)}</strong>
    <small>{wording.detail(day)}</small>
    <DayButtons day={day} is_holder={is_holder} on.move={on.move()}/>
  </li>
}
