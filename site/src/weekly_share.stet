// Shows the office's weekly share, and lets a manager change it.
import editing { Draft }
import widgets/dialog
import ../../src/state { Share }
import ./wording { day_count }
import ../../src/office

pub view ShareNotice(share: Share?) {
  var is_editing = false

  <p class="muted">
    if share is some(days) {
      "Each borrower's share is {day_count(days)} a week. "
    } else {
      "There's no weekly share, so a borrower can book every day. "
    }
    <button class="link" on.click={@is_editing = true}>"Change the share"</button>
  </p>
  if @is_editing {
    <ShareDialog share={share} on.close={@is_editing = false}/>
  }
}

view ShareDialog(share: Share?, on.close) {
  var draft: Draft<Share?> = Draft.of(share)

  <dialog.Dialog aria-label="The weekly share" on.close={on.close()}>
    <form
      edits={edit @draft}
      key={1}
      on.submit={
        await Server.office.set_share(form)
        await on.close()
      }
    >
      <h2>"How many days may a borrower take?"</h2>
      <div>
        <label>
          "Weekly share"
          <select aria-label="Weekly share" value={edit @draft}>
            <option value="">"None"</option>
            for days in 1..=6 { <option value="{days}">{day_count(days)}</option> }
          </select>
          <small>
            "Days beyond it go on standby, and join the line the day before. Plans that have been made stay as they are."
          </small>
        </label>
      </div>
      <footer>
        <button type="button" on.click={on.close()}>"Cancel"</button>
        <button class="primary">"Save"</button>
      </footer>
    </form>
  </dialog.Dialog>
}
