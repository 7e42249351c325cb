# Reviews

## 2027-01-08, at ef85a9c
I found one small bug, in a warning. Nothing that I tried lost a promised day, broke the line's order or showed someone what isn't theirs.

### Bug: the warning says that whoever is waiting will get a space, when they won't
- **Input.** It's March 1. Ann holds A1 and lends the 3rd. Xi books it, and Yan joins the line. Bo holds B1 and lends the 4th. The manager closes A1, so Xi keeps it for the 3rd. Xi presses "Give it up" or "Move" on the 3rd.
- **Right answer.** The screen shouldn't say that Yan will get the space. Nobody is newly sent to a closed space (rule 7), so if Xi leaves A1, nobody gets it.
- **What it did.** Both say "Someone is waiting, and will get the space at once." Xi goes ahead and loses the 3rd for good, and Yan is still first in line with no space. Nothing on Xi's card says that A1 is closed. If Bo presses "Lend it" on the 3rd instead, Bo is told the same, but B1 goes to Xi, who wasn't waiting, and Yan gets nothing. The plans follow NOTES.md, and only the words are false.

### For the owner to decide
I saw each of these. None breaks a written rule.
1. **Moving today in the evening gets round the share.** With a share of 1, Xi parks on Monday, moves Monday to Wednesday at 18:00, and moves Wednesday to Friday that evening. Xi has parked three times and is shown "1 of 1 days used", while Yan is on standby for Friday. The manager's figures count Monday and Wednesday as lent and not booked.
2. **Someone over their share can't move a day within its week.** With a share of 1, Xi books Wednesday and then today. Moving Wednesday to a free Thursday is refused, though it would use no more days. That's the ticket's meeting that slips a day, and it's part of the open question in NOTES.md.
3. **A holder can lose a day with no warning.** If a borrower is in a closed space and nobody is in line, "Lend it" asks nothing and the borrower takes the space at once. Pressing "Come back" then puts the holder in line.
4. **The warning before a move can be missed.** If Yan joins the line while Xi's move is on its way, it's made with no warning, and Yan gets the old day.
5. **A withdrawn invitation keeps today's space.** The manager invites Bo at a mistyped address and assigns B1, then withdraws it, invites Bo properly and reopens B1. For the rest of today B1 has "A former coworker", who never had an account, and Bo is in line. Nobody can free it.
6. **Setting the machine's clock back can move someone who has been told that their day has begun.** At 00:01 Xi has A1 for today. The clock goes back five minutes, Ann comes back, and Xi is moved to B1. NOTES.md names this gap.

### What I tried
- **The built server:** a stranger, a coworker calling managers' exports, a manager acting on an admin, demoted and closed accounts, odd labels, addresses, dates and time zones, and repeated dates. Ten people sent 5,772 moves at once, and the server was killed while busy. Each had exactly one day after the restart.
- **Mail:** with a relay that refused 30 addresses, by 452 or 550, other people's mail still went at once.
- **Size:** with plans on all 91 days, the slowest call that I timed took 0.13 s for 300 spaces. For 1,500 spaces it took about 1 s, and a restart 10 s.
- **255 random scenes of 150 steps,** which mixed booking, lending, moving, assigning, closing, accounts, invitations, the share, time zones and outages. None had a server error, cost anyone a promise or a standby, or moved anyone on the day.
- **The page:** a double click and a double tap on "Move" in Chromium, two days picked in a row, a day taken during a move, the dialog left open past midnight, a browser in another time zone, and a holder's name mistyped or not picked from the list.
