# Reviews

## 2027-01-08, at ef85a9c
I found one small bug, in a warning. Nothing that I tried lost a promised day, broke the line's order or showed someone what isn't theirs.

### Bug: the warning says that whoever is waiting will get a space, when they won't
- **Input.** It's March 1. Ann holds A1 and lends the 3rd. Xi books it, and Yan joins the line. Bo holds B1 and lends the 4th. The manager closes A1, so Xi keeps it for the 3rd. Xi presses "Give it up" or "Move" on the 3rd.
- **Right answer.** The screen shouldn't say that Yan will get the space. Nobody is newly sent to a closed space (rule 7), so if Xi leaves A1, nobody gets it.
- **What it did.** Both say "Someone is waiting, and will get the space at once." Xi goes ahead and loses the 3rd for good, and Yan is still first in line with no space. Nothing on Xi's card says that A1 is closed. If Bo presses "Lend it" on the 3rd instead, Bo is told the same, but B1 goes to Xi, who wasn't waiting, and Yan gets nothing. The plans follow NOTES.md, and only the words are false.

### For the owner to decide
I saw each of these. None breaks a written rule.
1. **Moving today in the evening gets round the share.** With a share of 1, Xi parks on Monday, moves Monday to Wednesday at 18:00, and moves Wednesday to Friday that evening. Xi has parked three times and is shown "1 of 1 days used", while Yan is on standby for Friday. The manager's figures count Monday and Wednesday as lent and not booked.
2. **Someone over their share can't move a day within its week.** With a share of 1, Xi books Wednesday and then today. Moving Wednesday to a free Thursday is refused, though it would use no more days. That's the ticket's meeting that slips a day, and it's part of the open question in NOTES.md.
3. **A holder can lose a day with no warning.** If a borrower is in a closed space and nobody is in line, "Lend it" asks nothing and the borrower takes the space at once. Pressing "Come back" then puts the holder in line.
4. **The warning before a move can be missed.** If Yan joins the line while Xi's move is on its way, it's made with no warning, and Yan gets the old day.
5. **A withdrawn invitation keeps today's space.** The manager invites Bo at a mistyped address and assigns B1, then withdraws it, invites Bo properly and reopens B1. For the rest of today B1 has "A former coworker", who never had an account, and Bo is in line. Nobody can free it.
6. **Setting the machine's clock back can move someone who has been told that their day has begun.** At 00:01 Xi has A1 for today. The clock goes back five minutes, Ann comes back, and Xi is moved to B1. NOTES.md names this gap.

### What I tried
- **The built server:** a stranger, a coworker calling managers' exports, a manager acting on an admin, demoted and closed accounts, odd labels, addresses, dates and time zones, and repeated dates. Ten people sent 5,772 moves at once, and the server was killed while busy. Each had exactly one day after the restart.
- **Mail:** with a relay that refused 30 addresses, by 452 or 550, other people's mail still went at once.
- **Size:** with plans on all 91 days, the slowest call that I timed took 0.13 s for 300 spaces. For 1,500 spaces it took about 1 s, and a restart 10 s.
- **255 random scenes of 150 steps,** which mixed booking, lending, moving, assigning, closing, accounts, invitations, the share, time zones and outages. None had a server error, cost anyone a promise or a standby, or moved anyone on the day.
- **The page:** a double click and a double tap on "Move" in Chromium, two days picked in a row, a day taken during a move, the dialog left open past midnight, a browser in another time zone, and a holder's name mistyped or not picked from the list.

## 2027-01-08, at ba8b265
This review looked where the one above didn't, whose bug and gaps still stand. I found three bugs. The first needs a very large office, and the other two are small. Nothing that I tried lost a promised day or showed someone what isn't theirs.

### Bug 1: with 3,000 spaces, a manager can't close a holder's account, or add or close a space
- **Input.** On the built server, add 3,000 spaces, each with a holder. One of them, Ann, lends the next 90 days. The manager then closes Ann's account.
- **Right answer.** Ann is signed out and her space is closed. Nothing limits the number of spaces, and the app accepted all 3,000.
- **What it did.** It answered 413, "this needs more than a request's memory limit of 268435456 bytes: nothing was saved, so ask for less at once", and Ann stayed signed in. Adding a space, closing one and withdrawing a holder's invitation were refused in the same way. The manager has nothing smaller to ask for. With 2,500 spaces all four worked, in 6 to 8 s each. With 4,000, adding a space was refused once 70 days were lent.

### Bug 2: two people with the same name can look alike in the list of holders
- **Input.** Invite "Sam Roy" at one address and "Sam Roy " at another, with a space at the end, as a phone's keyboard or a paste leaves. Edit a space, and type "Sam" in Holder.
- **Right answer.** Each is shown with their address, as happens when the two names match exactly.
- **What it did.** It offers "Sam Roy" twice, with nothing to tell them apart. Typing the address finds nobody.

### Bug 3: on a tablet, the calendar's cards run into each other
- **Input.** In Chromium at 834 px wide, as on an upright tablet, open My parking with weekends shown, as a borrower who has used their share.
- **Right answer.** Each day's words and buttons stay inside its card.
- **What it did.** "Go on standby" and "Leave standby" stick out by up to 26 px, and the next card cuts them off, along with the end of "Joins the line on". They still stick out at 932 px, and fit at 820 and 1024. At 834 px a manager's header is too tall as well, so the top of the app's name is cut off.

### For the owner to decide
I saw both of these. Neither breaks a written rule.
1. **Giving a space to the wrong person can't be wholly undone, and nothing warns of it.** Ann holds A1 and lends the 8th to the 12th. Xi is first in line for the 3rd, ahead of Yan. The manager gives A1 to Xi, and at once gives it back. Xi is now out of the line for the 3rd. Ann is expected on the days that she had lent, so A1 will stand empty on those that nobody had booked, and she's in line for the one that was booked. Nobody is told that a turn or the lent days are gone.
2. **"You're next for a space" can be untrue.** In the scene of the earlier review's bug, Yan's card says so, but the next space that's lent goes to Xi, who is in the closed one. It may be worth mending with that bug.

### What I tried
- **Upgrades:** ten data folders, filled by 200 random steps on the releases at aadcabf and 9c24ff7. This one showed the same boards and updates, and took 200 more steps on each with no server error.
- **Many people:** 300 borrowers asked for 90 days each in an office of 300 spaces, and then each read their calendar every two seconds. No read, and no holder's return, took more than 20 ms. All 300 joined one line from standby within 5 s.
- **The managers' forms, in Chromium:** a space reassigned or closed while it's being edited, a holder beyond the first 100 names, rows that change under a question, repeated and taken invitations, setting and clearing the share, and a manager demoted or closed with a screen open.
- **The screens:** widths from 320 to 1280 px, long and right-to-left names, bad dates and pages in the address, and "Plan several days" left open from Sunday into Monday.
- **Running it:** two admins demoting each other at once, 150 times, a server whose own time zone isn't UTC, no mail settings, an ADMIN_EMAIL that's a coworker's or new, DATA_THERE with no data, and 130 days with the server off.
- **Not tried:** the Dockerfile and out/backup, since `stet deploy docker` needs a tool that this copy of Stet lacks.
