// The pages fit every window from a small phone's to a laptop's.
import calls { Edit }
import test_tabs { BoundingBox, BrowserTab, css }
import server/scenarios { TestClient }
import ./account { UserName }
import ./main { play }
import ./roles { Role }
import ./scenes { borrower, holder, invited, release, request, set_share, signed_in }
import ./spaces { Details }

with scenarios

// A pixel's fractions are rounded.
fn is_inside(inner: BoundingBox, outer: BoundingBox) -> Bool {
  inner.x >= outer.x - 0.5
    and inner.y >= outer.y - 0.5
    and inner.x + inner.width <= outer.x + outer.width + 0.5
    and inner.y + inner.height <= outer.y + outer.height + 0.5
}

// Whether each of the parts is within one of the boxes, and no words spill out of either.
fn fits(tab: BrowserTab, boxes: Str, parts: Str) -> Bool {
  outers = tab.bounding_boxes(css(boxes))
  tab.bounding_boxes(css(parts)).all(part => outers.any(outer => is_inside(part, outer)))
    and not tab.overflows_horizontally(css("{boxes}, {parts}"))
}

fn cards_fit(tab: BrowserTab) -> Bool { fits(tab, ".day", ".day :is(time, strong, small, button)") }

// On a phone the links are in a bar of their own, at the foot of the window.
fn header_fits(tab: BrowserTab) -> Bool {
  (header, nav) = (tab.bounding_box(css(".shell > header")), tab.bounding_box(css("nav")))
  is_at_foot = nav.y > 700.0
  fits(tab, ".shell > header", ".shell > header > :not(nav), .shell > header > div > *")
    and (is_at_foot or is_inside(nav, header))
    and tab.bounding_boxes(css("nav a")).all(link => is_inside(link, nav))
}

test "a borrower's cards hold their words and buttons on a phone, a tablet and a laptop"
    with test_tabs {
  play(() => {
    (ann, xi) = (holder("ann", "A1"), borrower("xi"))
    release(ann, [3])
    set_share(1)
    request(xi, [3, 4])
    tab = xi.open_tab("/?weekends={each(false, true)}")
    for width in [320, 834, 932, 1280] {
      tab.resize(width, 800)
      expect cards_fit(tab)
    }
  })
}

test "an admin's header holds all of its parts at those widths" with test_tabs {
  play(() => {
    tab = signed_in("admin").open_tab("/")
    for width in [320, 834, 932, 1280] {
      tab.resize(width, 800)
      expect header_fits(tab)
    }
  })
}

// ## The widths between, with the longest words

fn named_at_length(name: Str, role: Role) -> (TestClient, Text) {
  (person, id) = invited(name, role)
  _ = person.send(Server.account.rename(Edit<UserName>.of(name, "W".repeat(100))))
  (person, id)
}

// Between them, a holder and a borrower have every kind of card. Both are admins with updates.
test "the cards and the header fit at widths from 320 to 1280 px" with test_tabs {
  set_time_limit(5m)
  play(() => {
    ((ann, ann_id), (xi, _)) = (named_at_length("ann", :admin), named_at_length("xi", :admin))
    _ = ann.send(Server.spaces.add(Details { label: "WWWWWWWWWWWW", holder: ann_id }))
    request(xi, [3, 4, 8])
    release(ann, [3, 5, 8, 9])
    request(ann, [8])
    set_share(1)
    request(xi, [9, 15, 16])
    release(xi, [15])

    tab = each(ann, xi).open_tab("/?weekends={each(false, true)}")

    // The layout changes at whole numbers of rem, and is at its tightest just past one.
    for step in 305..=1280 by 16 {
      width = max(step, 320)
      tab.resize(width, 800)
      expect (width, cards_fit(tab), header_fits(tab)) == (width, true, true)
      expect not tab.overflows_horizontally(css("html"))
    }
  })
}
