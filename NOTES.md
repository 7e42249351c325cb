# Notes

## Open questions
None.

## Rules that must always hold
1. Once I've been promised a day, I have some space that day unless I give it up or my account is closed.
2. Once a day has begun, I'm not moved. Before then, I'm moved only if my space is wanted back or closed, or into a space that I hold.
3. Holders waiting to come back are served before waiting borrowers, and each kind in the order they asked. The position that I'm shown is my place in that order.
4. No two people are sent to the same space, and nobody has two spaces on one day.
5. Nobody waits while a space is free, and I keep my turn unless I leave the line, my account is closed, or I was waiting as the holder of a space that's no longer mine.
6. A space has at most one holder, and a person holds at most one space.
7. Nobody is newly sent to a closed space.
8. A day that's over can't be changed, and a day that has begun doesn't become tomorrow again.
9. If I'm a holder and have a space on a day, I keep one unless I lend it, stop being a holder or my account is closed.
10. Nobody else books a day for me or brings me back, except that a new holder is expected on every day, and my standby joins the line by itself.
11. If someone else's action serves or moves me, I get an update that says where to park. When my standby joins the line, I get one that says where to park or that I'm in line.
12. Nobody is promised a day while a holder, or a borrower who asked earlier, is waiting for it. Until it begins, no borrower is served while a holder who is coming in is without their own space.
13. Closing a holder's account, or withdrawing their invitation, never newly promises their space to anyone.
14. Reopening a space for someone who holds no other never gives it to a waiting borrower on a day that hasn't begun.
15. Until a day begins, no borrower is newly served while anyone is left in a closed space.
16. No request for a day after tomorrow books me or puts me in line once I've used my share of that week. Holders are never limited.
17. Unless I end my standby, become a holder or lose my account, I join that day's line ahead of every borrower who asks once it's tomorrow.
18. Standby never costs anyone a promised day, or their place in line.
19. After I move a day, I have a space on the new day and none on the old one. My other days are as they were.
20. If my move is refused, I keep the space that I had, and nobody else's plans change because of it.
21. What I'm told about who gets a space is what would happen, as the plans then stand.
22. A manager is warned before a change of holder forgets my lent days.

Standby isn't the line. In these rules, someone on standby isn't waiting, and counts as having asked when they join the line. Moving a day counts as giving up the old one and then requesting the new one.

### Who may see and do what
- **A visitor** sees only the sign-in form. Nobody joins without an invitation.
- **A coworker** sees who parks where, who is waiting and who is on standby, by name. They lend, book, move and give up only their own days, and read only their own updates.
- **A facilities manager** also adds, assigns and closes spaces, sets the time zone and the weekly share, sees how the spaces were used, invites coworkers, closes their accounts, and sees email addresses. They can't break rules 1 to 20 either.
- **An admin** is a manager who also gives out roles.

## Other rules that a user would notice
- A day begins at midnight in the office's time zone, by the machine's clock. Rules 2 and 8 rely on that clock not being set back past midnight.
- Plans can be made for today and the next 90 days. A day is forgotten after 30 days.
- A holder is expected in their space on every day that they haven't lent it, weekends too.
- A holder can't borrow a second space. Someone who asks when nothing is free, and doesn't go on standby, joins the line, and is given the next space without being asked again.
- Waiting holders are served strictly in the order they asked, whichever space comes free. So a later holder goes on waiting even if it's their own.
- A waiting borrower who becomes a holder keeps their turn, so they go before any holder who asked after them.
- If someone's turn comes just as they press "Leave the line", they keep the space and are told so. Giving up several days at once gives up spaces, turns and standbys alike.
- A holder who comes back after the day has begun is sent to another free space, since their borrower can't be moved.
- A space with no holder can be booked on any day. Those are handed out first, since nobody will want them back.
- Someone who is assigned a space is treated as a holder who is coming back, on every day from today. So they wait on days when it's promised and nothing else is free.
- Someone who is assigned a space is told so once, and is given dates only for the days when they can't park in it.
- The update for becoming a holder adds that they're expected every day, and must lend any days away, even those lent before. A trade's doesn't. The one for ceasing to be a holder adds that they should check their days, since turns and standbys may be gone. Their emails say only where to park and what they hold.
- Someone whose space is taken away or closed keeps it for the rest of today, and keeps any day that they were promised before they held it. If they're still in a line that they joined as a borrower, they keep that turn. They lose the days that they got as its holder.
- Assigning a space to someone who holds another makes the two spaces trade holders. Each keeps their days away.
- Closing a space ends its assignment. Its borrowers move to a free space if there is one, and otherwise keep the closed one for that day.
- Until a day begins, a free space goes to waiting holders, then holders in closed spaces, then borrowers in closed spaces, and then waiting borrowers, each in the order they asked. Once it has begun, it goes only to those who are waiting. Positions in line count only those who are waiting.
- Before "Lend it", "Give it up" or "Move", someone in a closed space is always warned that it's closed, that nobody will get it and that they can't have it back. Anyone else is warned just when someone would get the space at once, from the line or from a closed space. A standby that's due counts as being in line.
- Whoever is first in line is told "You're next for a space" if they'd get the next one, and otherwise that someone in a closed space goes first.
- Reopening a space asks who will hold it, which may be nobody, and does both in one step. It's refused if that person has no open account or invitation, or if the space is open already.
- A borrower who was already promised a day may be moved into a space that has been reopened for someone else, who then waits. That happens if a holder who asked earlier is waiting for the borrower's space.
- If adding, editing or reopening would make one more open space with no holder, the form names that space, and says that it will be promised to whoever is in line and that this can't be undone. While another closed space is in use, it adds that anyone in one goes before borrowers in line. It may be the old space of whoever is given an added or reopened one. Moving a holder to an open space that had none makes no more of them, so there's no warning.
- Before adding, editing or reopening is saved, the form warns, by name and with a count of days from today on, if someone will be left with no space of their own and has lent days, and if a new holder who holds no space is in line or on standby. A trade gives neither warning. A save is refused if the form hadn't yet shown such a warning, or its count has changed, and the next try goes through.
- Closing a space or its holder's account forgets their lent days too. The question says so, with no count.
- An office can have 1,000 spaces, closed ones included, and another is refused with that reason. One that was saved with more keeps them.
- A new or changed label can't have a line break, a tab or another control character, including those that change the direction of text. A label that was saved with one can stay.
- The Holder list shows everyone's address, and finds people by name or address, with matching names first.
- Relabeling a space sends no update. The screens show the new label, and earlier updates and emails have the old one.
- Closing an account gives up its turns in line, and its days from tomorrow on. They don't come back if it's reopened.
- Reopening a closed account gives its owner one update. It and its email say that their coming days, their turns and any space they held were given up, and that they need to ask again. Reopening an open account gives none.
- Closing a holder's account, or withdrawing their invitation, closes their space. The manager is told so first.
- Each update comes with an email, unless you've turned that off. Updates are kept for 30 days. An email that the relay refuses is tried again for some days.
- "Days borrowed" counts whoever the board showed as borrowing, which is anyone in a space that they didn't hold.
- If it's already a later date in a newly chosen time zone, the screen names that date, says that today will be over for everyone, and asks before saving. Other zones are saved without a question. If midnight passes there just as it's saved, it's refused, and the next try asks.
- If a new time zone would turn the date back while there are plans, the board stays on its date until the new zone catches up.

### The weekly share and standby
- The office's weekly share is 1 to 6 days, or none, which limits nobody. It starts as none. Changing it alters no booking, turn or standby.
- A week runs from Monday to Sunday. Someone's used days are those on which they hold no space, and either have one or are in line. A past day counts only if they had a space.
- Today and tomorrow can always be asked for, and count as used. For a later day, a borrower who has used their share of that week goes on standby, even if a space is free.
- Several days asked for at once are taken in date order. Asking for a day that's booked or in line changes nothing.
- Standby has no position, uses no share and holds nobody up. Asking again is an ordinary new request if there's now room in the share, and otherwise changes nothing. Room alone books nothing.
- Giving up a day ends its standby. Closing an account, or becoming a holder, ends all of that person's standbys.
- "Leave standby" is refused if they've just been given a space. If they've just joined the line and are waiting, it takes them out of the line.
- When a day becomes tomorrow, everyone on standby for it joins the back of its line, whatever their share. Whoever has borrowed or been promised the fewest days in that day's week joins first, and ties go to whoever went on standby for it first. A day on which they held a space doesn't count, wherever they parked.
- They join within a minute, with nobody signed in, and before any later change to anyone's plans. After an outage or a new time zone, the days catch up in date order, today included, and someone who joins several lines at once gets one update. Standby for a day that's over ends with no update.
- When there's a share, My parking shows a borrower each week's use, which can be more than the share. A day's button says if it will put them on standby.
- A standby day says when it will join the line. If there's room in the share, it also offers "Book", or "Join the line" when no space is free.
- Planning several days says on how many of them they now have a space, are in line and are on standby.
- The board names those on standby under the line, alphabetically.

### Moving a day
- A borrower's day with a space has "Move" beside "Give it up". A place in line or a standby can't be moved. Nor can a holder's day, even one in someone else's space or one that they booked before they were a holder.
- "Move" lists the other days that can be planned on which a space is free and they have none, in date order and with weekends, or says that there are none. Any warning from "Give it up" is above the list.
- A move may not pass the weekly share, so a day beyond it is listed but can't be chosen.
- Choosing a day makes the move in one step. The old space goes to whoever is next, the new one is chosen as for any booking, and the mover's standby for the new day ends.
- The screen names both days and the new space. The mover gets no update or email for the move.
- A move is refused, with the reason, if either day can't be planned, they have no space on the old day, they have one on the new day, none is free, or the new day is beyond their share. It never leaves them in line or on standby.
- The share is counted without the old day. So someone who has used exactly their share can move within that week, and someone who is over it can move there only to today or tomorrow.
- Standbys that are due join the line before a move, the mover's own included, and may take the space that was offered.
