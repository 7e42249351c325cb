# Notes

## Rules that must always hold
1. Once I've been promised a day, I have some space that day unless I give it up or my account is closed. The same goes for a day on which I have a space as a holder, for as long as I hold one.
2. Once a day has begun, I'm not moved. Before then, I'm moved only if my space is wanted back or closed, or into a space that I hold.
3. Nobody waits while a space is free. It goes to waiting holders, then holders in closed spaces, then borrowers in closed spaces, and then waiting borrowers, each kind in the order they asked. Once the day has begun, it goes only to those who are waiting. Until then, no borrower is served while a holder who is coming in is without their own space.
4. The position that I'm shown is my place in that order, among those who are waiting. I keep my turn unless I leave the line, my account is closed, or I was waiting as the holder of a space that's no longer mine.
5. No two people are sent to the same space or hold the same one. Nobody has two spaces on one day, or holds two.
6. Nobody is newly sent to a closed space. Closing a holder's account, or withdrawing their invitation, closes their space without promising it to anyone.
7. Reopening a space for someone who holds no other never gives it to a waiting borrower on a day that hasn't begun.
8. A day that's over can't be changed, and a day that has begun doesn't become tomorrow again.
9. Nobody else books a day for me or brings me back, except that a new holder is expected on every day, and my standby joins the line by itself.
10. If someone else's action serves or moves me, or my standby joins the line, I get an update that says where to park or that I'm in line.
11. No request or move for a day after tomorrow books me or puts me in line once I've used my share of that week. Holders are never limited.
12. Unless I end my standby, become a holder or lose my account, I join that day's line behind everyone who had already asked, and ahead of every borrower who asks once it's tomorrow.
13. A move is made whole or not at all. If it's made, I have a space on the new day and none on the old, and my other days are as they were. If it's refused, nobody's plans change because of it.
14. What I'm told about who gets a space is what would happen, as the plans then stand.
15. A manager is warned before a change of holder forgets my lent days.

Standby isn't the line. In these rules, someone on standby isn't waiting, and counts as having asked when they join the line. Moving a day counts as giving up the old one and then requesting the new one.

### Who may see and do what
- **A visitor** sees only the sign-in form. Nobody joins without an invitation.
- **A coworker** sees who parks where, who is waiting and who is on standby, by name. They lend, book, move and give up only their own days, and read only their own updates.
- **A facilities manager** also adds, assigns and closes spaces, sets the time zone and the weekly share, sees how the spaces were used, invites coworkers, closes their accounts, and sees email addresses. They can't break any of the rules above either.
- **An admin** is a manager who also gives out roles. Admins can demote or disable each other.

## Other rules that a user would notice

### Days and the line
- A day begins at midnight in the office's time zone. Plans can be made for today and the next 90 days, and a day is forgotten after 30.
- A holder is expected in their space on every day that they haven't lent it, weekends too. They can't borrow a second one.
- A space with no holder can be booked on any day. Those are handed out first, since nobody will want them back.
- Someone who is in line is given a space without being asked again. A holder whose own space comes free still waits behind a holder who asked earlier.
- A holder who comes back after the day has begun is sent to another free space, since their borrower can't be moved.
- If someone's turn comes just as they press "Leave the line" or "Leave standby", they keep the space and are told so. Giving up several days at once gives up spaces, turns and standbys alike.
- Before "Lend it", "Give it up" or "Move", someone in a closed space is always warned that it's closed, that nobody will get it and that they can't have it back. Anyone else is warned just when someone would get the space at once, from the line or from a closed space. A standby that's due counts as being in line.
- Whoever is first in line is told "You're next for a space" if they'd get the next one, and otherwise that someone in a closed space goes first.

### Spaces and their holders
- Someone who is assigned a space is treated as a holder who is coming back, on every day from today. So they wait on days when it's promised and nothing else is free. If they were already in line, they keep that turn, and so go before any holder who asked after them.
- Assigning a space to someone who holds another makes the two spaces trade holders. Each keeps their days away.
- Someone whose space is taken away or closed keeps it for the rest of today, and keeps any day that they were promised before they held it. If they're still in a line that they joined as a borrower, they keep that turn. They lose the days that they got as its holder.
- Closing a space ends its assignment. Its borrowers move to a free space if there is one, and otherwise keep the closed one for that day.
- Reopening a space asks who will hold it, which may be nobody, and does both in one step. It's refused if that person has no open account or invitation, or if the space is open already.
- A borrower who was already promised a day may be moved into a space that has been reopened for someone else, who then waits. That happens if a holder who asked earlier is waiting for the borrower's space.
- A label has up to 12 characters, and directions up to 100. A new or changed label can't have a line break, a tab or another control character, including those that change the direction of text.
- The Holder list shows everyone's address, and finds people by name or address, with matching names first. It leaves out closed accounts.
- "Days borrowed" counts whoever the board showed as borrowing, which is anyone in a space that they didn't hold.

### What a manager is warned of
- If adding, editing or reopening would make one more open space with no holder, the form names that space, and says that it will be promised to whoever is in line and that this can't be undone. It may be the old space of whoever is given an added or reopened one. While another closed space is in use, the form adds that anyone in one goes before borrowers in line.
- Those forms also warn, by name and with a count of days from today on, if someone will be left with no space of their own and has lent days, and if a new holder who holds no space is in line or on standby. A trade gives neither warning. A save is refused if the form hadn't yet shown such a warning, or its count has changed, and the next try goes through.
- Before a space or its holder's account is closed, the question says that their lent days will be forgotten, with no count. Before a holder's account is closed or their invitation is withdrawn, it says that their space will be closed.
- If it's already a later date in a newly chosen time zone, the screen names that date, says that today will be over for everyone, and asks before saving. If midnight passes there just as it's saved, it's refused, and the next try asks.
- If a new time zone would turn the date back while there are plans, the board stays on its date until the new zone catches up.

### Accounts, updates and emails
- Closing an account gives up its turns in line, and its days from tomorrow on. They don't come back if it's reopened.
- Reopening a closed account gives its owner one update. It and its email say that their coming days, their turns and any space they held were given up, and that they need to ask again.
- Someone who is assigned a space is told so once, and is given dates only for the days when they can't park in it. Unless it's a trade, the update adds that they're expected every day, and must lend any days away, even those lent before.
- The update for ceasing to be a holder says to check your days, since turns and standbys may be gone.
- An update is kept for 30 days, and names a space by the label that it had at the time. Relabeling a space sends none.
- Each update comes with an email, unless you've turned that off. It says where you park on those days and what you hold. An email that the relay refuses is tried again for some days.

### The weekly share and standby
- The office's weekly share is 1 to 6 days, or none, which limits nobody. It starts as none, and a change to it applies only to later requests.
- A week runs from Monday to Sunday. Someone's used days are those on which they hold no space, and either have one or are in line. A past day counts only if they had a space.
- Today and tomorrow can always be asked for, and count as used. A later day that's beyond the share goes on standby, even if a space is free.
- Several days asked for at once are taken in date order, and a day that's already booked or in line stays so. The screen says on how many of them they now have a space, are in line and are on standby.
- Standby has no position, uses no share and holds nobody up. Room in the share books nothing by itself, but asking again is then an ordinary new request.
- Giving up a day ends its standby, and "Leave standby" takes someone who has just joined the line out of it. Closing an account, or becoming a holder, ends all of that person's standbys.
- A standby is *due* once its day is today or tomorrow, and then joins the line whatever the share. Whoever has borrowed or been promised the fewest days in that day's week joins first, and ties go to whoever went on standby for it first. A day on which they held a space doesn't count, wherever they parked.
- They join within a minute, with nobody signed in, and before any later change to anyone's plans. After an outage or a new time zone, the days catch up in date order, today included, and someone who joins several lines at once gets one update. Standby for a day that's over ends with no update.
- When there's a share, My parking shows a borrower each week's use, which can be more than the share. A day's button says if it will put them on standby.
- A standby day says when it will join the line. If there's room in the share, it also offers "Book", or "Join the line" when no space is free.
- The board names those on standby under the line, alphabetically.

### Moving a day
- A borrower's day with a space has "Move" beside "Give it up". A place in line or a standby can't be moved. Nor can a holder's day, even one in someone else's space or one that they booked before they were a holder.
- "Move" lists the other days that can be planned on which a space is free and they have none, in date order and with weekends, or says that there are none. Any warning from "Give it up" is above the list.
- The share is counted without the old day, so someone who has used exactly their share can move within that week. A day beyond it is listed but can't be chosen.
- Choosing a day makes the move in one step. The old space goes to whoever is next, the new one is chosen as for any booking, and the mover's standby for the new day ends.
- The screen names both days and the new space. The mover gets no update or email for the move.
- A move is refused, with the reason, if either day can't be planned, they have no space on the old day, they have one on the new day, none is free, or the new day is beyond their share. It never leaves them in line or on standby.
- Standbys that are due, the mover's own included, may take the space that was offered.

### Known limits
- Giving up or moving today, even in the evening, frees it from the share and from the manager's figures.
- Someone who is over their share can move a day within its week only to today or tomorrow.
- The warning before a space is given up goes by what the screen has heard, so it can miss someone who has just joined the line.
- Someone whose invitation is withdrawn keeps today's space.
- Setting the machine's clock back past midnight can move someone, since rules 2 and 8 go by that clock.
