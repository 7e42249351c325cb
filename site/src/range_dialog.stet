// Plans many days at once, such as a vacation or every Friday.
import locale
import time { Date }
import widgets/dialog
import ./day_changes { save_days }
import ./wording { day_count }

pub view RangeDialog(is_holder: Bool, has_share: Bool, today: Date, last_day: Date, on.close) {
  var needs_space = not is_holder
  var first: Date? = today.plus_days(1)
  var last: Date? = today.plus_days(7)
  var weekdays: List<Bool> = [true, true, true, true, true, false, false]

  live dates =
    dates_between(@first, @last, today, last_day).filter(date => @weekdays[date.weekday() - 1])
  live problem = problem_with(@first, @last, today, last_day, @dates)

  <dialog.Dialog aria-label="Plan several days" on.close={on.close()}>
    <form
      on.submit={
        await save_days(@dates, @needs_space)
        await on.close()
      }
    >
      <h2>"Plan several days"</h2>
      <div class="segmented" role="group" aria-label="What you need">
        <button type="button" aria-pressed={not @needs_space} on.click={@needs_space = false}>
          if is_holder { "I'll be away" } else { "I don't need a space" }
        </button>
        <button type="button" aria-pressed={@needs_space} on.click={@needs_space = true}>
          if is_holder { "I'm coming back" } else { "I need a space" }
        </button>
      </div>
      <div class="date-range">
        <label>
          "First day" <input type="date" min="{today}" max="{last_day}" value={edit @first}/>
        </label>
        <label>
          "Last day" <input type="date" min="{today}" max="{last_day}" value={edit @last}/>
        </label>
      </div>
      <fieldset class="weekdays">
        <legend>"On these days of the week"</legend>
        for weekday in 1..=7 {
          <label>
            <input type="checkbox" checked={edit @weekdays[weekday - 1]}/>
            {locale.weekday_name(weekday, short: true)}
          </label>
        }
      </fieldset>
      <p role="status" class={if @problem is none { "muted" } else { "danger" }}>
        {@problem else consequence(@needs_space, has_share)}
      </p>
      <footer>
        <button type="button" on.click={on.close()}>"Cancel"</button>
        <button class="primary" disabled={@problem is not none}>
          "{verb(is_holder, @needs_space)} {day_count(@dates.size)}"
        </button>
      </footer>
    </form>
  </dialog.Dialog>
}

table verb(is_holder: Bool, needs_space: Bool) -> Str {
  true  | false => "Lend"
  true  | true  => "Come back on"
  false | true  => "Book"
  false | false => "Give up"
}

table consequence(needs_space: Bool, has_share: Bool) -> Str {
  true  | false => "On a day when no space is free, you'll join the line."
  true  | true  => "On a day when no space is free, you'll join the line. After tomorrow, days beyond your weekly share go on standby."
  false | _     => "An open space goes at once to anyone who is waiting or, until the day begins, is in a closed space. If you change your mind, you may have to wait. Nobody gets a closed space, and you can't have it back."
}

// A year that's half typed can be thousands away, so this keeps to the days that can be planned.
fn dates_between(first: Date?, last: Date?, today: Date, last_day: Date) -> List<Date> {
  (some(start), some(end)) = (first, last) else return []
  today.through(last_day).filter(date => start <= date <= end)
}

fn problem_with(first: Date?, last: Date?, today: Date, last_day: Date, dates: [Date]) -> Text? {
  (some(start), some(end)) = (first, last) else return "Choose a first and a last day."
  if start < today { return "The first day is already over." }
  if end < start { return "The last day is before the first." }
  if end > last_day {
    return "You can plan as far as {wording.short_date(last_day)}."
  }

  if dates.is_empty() { "None of those dates is on a day that you've ticked." } else { none }
}
