import test_tabs { css }
import server/scenarios { wait }
import ./main { play }
import ./scenes {
  add_space, borrower, close_space, holder, invited, release, request, set_share, used,
}

with scenarios

test "a borrower sees each week's use, from Monday to Sunday, if there's a share" with test_tabs {
  play(() => {
    (ann, xi) = (holder("ann", "A1"), borrower("xi"))
    release(ann, [7, 8])
    request(xi, [7, 8, 9, 14, 22])
    tab = xi.open_tab("/")
    expect tab.count(css(".week")) == 0

    set_share(2)
    wait(5s)
    expect tab.texts(css(".week h3"))
      == ["Week of Mar 1", "Week of Mar 8", "Week of Mar 15", "Week of Mar 22"]
    expect tab.texts(css(".week .badge"))
      == ["1 of 2 days used", "3 of 2 days used", "0 of 2 days used", "1 of 2 days used"]
    expect ann.open_tab("/").count(css(".week")) == 0

    tab.visit("/?page=3")
    expect tab.texts(css(".week h3")) == ["Week of May 24"]
  })
}

test "a past day is used only if they had a space, and its week is shown to the end"
    with test_tabs {
  play(() => {
    (ann, xi) = (holder("ann", "A1"), borrower("xi"))
    release(ann, [1])
    request(xi, [1, 2])
    set_share(2)
    (days_later, text) =
      each((1, "2 of 2 days used"), (2, "1 of 2 days used"), (5, "1 of 2 days used"))
    wait(24h * days_later)
    expect xi.open_tab("/").texts(css(".calendar > :first-child > *")) == ["Week of Mar 1", text]
  })
}

test "the days on which someone held a space aren't used" {
  play(() => {
    (xi, xi_id) = invited("xi")
    set_share(2)
    add_space("A1", holder_id: xi_id)
    wait(48h)
    close_space("A1")

    // Xi keeps the space for the rest of today, but no longer holds it.
    expect used(xi, 3) == "1 of 2"
  })
}
