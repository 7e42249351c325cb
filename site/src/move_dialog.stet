// Moves a booked day to another one on which a space is free.
import time { Date }
import widgets/dialog
import widgets/toasts
import ../../src/plans { FreeDay }
import ./wording { short_date }

pub view MoveDialog(from: Date, on.close) {
  live offer = Server.plans.move_offer(from)
  live warning = if @offer is some(it) {
    wording.handover_warning(it.standing, it.handover)
  } else {
    none
  }

  <dialog.Dialog aria-label="Move {short_date(from)}" on.close={on.close()}>
    <div class="stack">
      <h2>"Move {short_date(from)}"</h2>
      if @warning is some(warning) {
        <p class="alert warning" role="status">{warning}</p>
      }
      match @offer {
        none => <p class="muted" role="status">
          {@offer.failure?.message else "Looking for days…"}
        </p>
        some(offer) if offer.days.is_empty() => <p>"No other day has a free space."</p>
        some(offer) => {
          <p class="muted">"Choose a day. If it has just been taken, you keep this one."</p>
          <div class="free-days">
            for day in offer.days {
              <FreeDayButton from={from} day={day} on.moved={on.close()}/>
            }
          </div>
        }
      }
      <footer><button type="button" on.click={on.close()}>"Cancel"</button></footer>
    </div>
  </dialog.Dialog>
}

view FreeDayButton(from: Date, day: FreeDay, on.moved) {
  <button
    disabled={day.is_beyond_share}
    on.click={
      moved = await Server.plans.move(from, day.date)
      toasts.show(wording.moved(from, moved), kind: :success)
      await on.moved()
    }
  >
    <time datetime="{day.date}">{short_date(day.date)}</time>
    <small>
      if day.is_beyond_share {
        "Beyond your share"
      } else {
        {wording.availability(day.free_count, waiting_count: 0)}
      }
    </small>
  </button>
}
