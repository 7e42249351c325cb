// Who parks where on one day, and who is waiting.
import icons { Icon }
import locale
import text_search
import time { Date }
import ../../src/board { Bay, Board, Waiter }
import ./layout { Shell }
import ./wording { ordinal }

view BoardScreen(edit date: Date? = none) at "/board" in Shell {
  live shown = await Server.board.on_day(@date)
  var search = ""
  live bays = @shown.bays.filter(
    bay => text_search.contains("{bay.label} {bay.driver else ""} {bay.holder else ""}", @search)
  )

  <title>"Who parks where"</title>
  <header>
    <hgroup>
      <h1>"Who parks where"</h1>
      <p>
        {locale.date(@shown.date, :full)}
        if @shown.date == @shown.today { " · The day has begun, so nobody will be moved." }
      </p>
    </hgroup>
    <DayPicker shown={@shown} on.pick={@date = value}/>
  </header>
  <dl class="stats">
    <div>
      <dt>"In their own space"</dt><dd>"{@shown.bays.count(bay => bay.use is :holder)}"</dd>
    </div>
    <div><dt>"Borrowing"</dt><dd>"{@shown.bays.count(bay => bay.use is :borrowed)}"</dd></div>
    <div><dt>"Free"</dt><dd>"{@shown.bays.count(bay => bay.use is :free)}"</dd></div>
    <div><dt>"Waiting"</dt><dd>"{@shown.line.size}"</dd></div>
  </dl>
  <div class="board">
    <div class="stack">
      <input
        type="search"
        aria-label="Find a person or a space"
        placeholder="Find a person or a space"
        value={edit @search}
      />
      if @shown.bays.is_empty() {
        <p class="empty">"Facilities hasn't opened any spaces yet."</p>
      } else if @bays.is_empty() {
        <p class="empty">"No space or driver matches that."</p>
      } else {
        <ul class="lot" aria-label="Spaces">
          for bay in @bays { <BayTile bay={bay}/> }
        </ul>
      }
    </div>
    <div class="stack">
      <Line waiters={@shown.line}/>
      if not @shown.on_standby.is_empty() { <OnStandby people={@shown.on_standby}/> }
    </div>
  </div>
}

view DayPicker(shown: Board, on.pick: Date?) {
  <div class="row day-picker">
    <button class="ghost" disabled={shown.date == shown.today} on.click={on.pick(none)}>
      "Today"
    </button>
    <button
      class="icon"
      aria-label="Previous day"
      disabled={shown.date == shown.today}
      on.click={on.pick(shown.date.plus_days(-1))}
    >
      <Icon name={icons.chevron_left}/>
    </button>
    <select aria-label="Day" value="{shown.date}" on.change={on.pick(Date.parse(value))}>
      for day in shown.today.through(shown.last_day) key day {
        <option value="{day}">{wording.short_date(day)}</option>
      }
    </select>
    <button
      class="icon"
      aria-label="Next day"
      disabled={shown.date == shown.last_day}
      on.click={on.pick(shown.date.plus_days(1))}
    >
      <Icon name={icons.chevron_right}/>
    </button>
  </div>
}

view BayTile(bay: Bay) {
  <li
    class="bay {bay.use.name}"
    class.mine={bay.is_mine}
    data-tip={if not bay.directions.is_blank() { bay.directions }}
    tabindex={if not bay.directions.is_blank() { 0 }}
  >
    <b>{bay.label}</b>
    <Icon name={if bay.use is :free { icons.circle_parking } else { icons.car_front }}/>
    <strong>
      if bay.is_mine { "You" } else { {bay.driver else "Free"} }
    </strong>
    <small>
      if bay.use is :holder {
        "Own space"
      } else if bay.holder is some(holder) {
        "From {holder}"
      } else {
        "No holder"
      }
    </small>
  </li>
}

view Line(waiters: [Waiter]) {
  <aside class="card stack" aria-label="The line">
    <h2>"The line"</h2>
    if waiters.is_empty() {
      <p>"Nobody is waiting."</p>
    } else {
      <ol class="list">
        for ahead, waiter in waiters key ahead {
          <li>
            <span class="badge" class.warning={waiter.is_holder}>{ordinal(ahead + 1)}</span>
            <div>
              if waiter.is_me { <strong>"You"</strong> } else { <span>{waiter.name}</span> }
              if waiter.is_holder { <small>"Holder coming back"</small> }
            </div>
          </li>
        }
      </ol>
    }
    <small class="muted">
      "Holders coming back go first, and then borrowers, each in the order they asked. Until the day begins, anyone in a closed space goes before borrowers."
    </small>
  </aside>
}

view OnStandby(people: [Waiter]) {
  <aside class="card stack" aria-label="On standby">
    <h2>"On standby"</h2>
    <ul class="list">
      for i, person in people key i {
        <li>
          if person.is_me {
            <strong>"{person.name} (you)"</strong>
          } else {
            <span>{person.name}</span>
          }
        </li>
      }
    </ul>
    <small class="muted">
      "They join the back of the line the day before, starting with whoever has had the fewest days that week."
    </small>
  </aside>
}
