# Notes

## Open questions
None.

## Rules that always hold
Anyone who has signed in can be the *tenant* of their own rooms and a *seeker* of other people's.

### The plan and its stays
- The suggestion has the highest total of any set of offers that keeps the accepted stays and the cleaning gaps.
- Accepted stays never overlap, have the cleaning days between them, and are within the dates when the room is empty. That's so whichever side accepts, even from an old screen, and however the room is edited later.
- Every offer has a price, which its seeker set or accepted in a counter. A stay has exactly the dates, price and note that one side proposed and the other saw and accepted, and they never change. Nobody can play both parts.
- Once the day before check-in has passed, nothing that a guest does ends their stay.
- A room keeps its title and area while it has an accepted stay that isn't over, and its area while any offer is waiting, even one that's ruled out. An edit that would change them is refused whole.

### Offers and counters
- An offer that has ended stays ended, unless its tenant undoes its first decline. An undo never books a stay, and never changes the offer's dates, price or note. A withdrawn offer is never booked.
- A tenant who was last told that they could undo a decline never finds that it had no undo left.
- An offer has at most one open counter, and five in all, however they end. A counter holds no nights, counts in no total, and doesn't stop its offer from being accepted as it was made.
- A counter ends for good when it's answered, replaced or taken back, when its offer stops waiting, when the seeker changes the price or note, or when either account is disabled.

### Who does what, and who sees it
- Only its tenant can edit a room, see its suggestion and tips, accept, decline or counter its offers, or undo a decline. Only its seeker can make, change or withdraw an offer, or answer its counter, and nobody makes one for their own room. Only those two can cancel a stay. Staff are no exception, apart from what disabling an account does.
- Only an offer's seeker and the room's tenant learn its price or note, or anything of its counters, and only the tenant learns whether it's suggested. Others, including staff and admins, see only which dates are taken.
- Only the other side of an accepted stay is given someone's email address, or warned that their account is disabled. Staff have both in their list of people.
- A visitor who hasn't signed in sees no rooms, since a listing says when a home is empty.
- Nothing that its tenant does puts a taken-down room back on the board, even if they're staff.

## Other rules

### Dates and money
- A stay runs from a check-in date to a check-out date, and a cleaning day is one empty night between two guests. With 2, a guest who leaves on June 10 can be followed on June 12. None is kept before the first guest or after the last.
- A date has passed once it's over everywhere on Earth, at 12:00 UTC on the next day. An offer whose check-in has passed can't be accepted, and isn't suggested.
- Rent is monthly, in dollars. Each night costs its share of its own calendar month, and each month's part is rounded to the nearest cent. The rent that's shown as uncovered is never below $0, and a best plan that pays more shows what's left over.

### Rooms and the board
- A room is empty for up to 366 nights, starting within two years, and needs 0 to 14 cleaning days. A rent or a price is from $1 to $1,000,000. A tenant can't go past 20 rooms whose dates aren't over, counting those that are off the board.
- A room that's taken off the board gets no new offers, and only its tenant, its seekers and staff can open it. The offers that it has can still be accepted, countered and brought back. A room also leaves the board while it has no night left to offer.
- A search finds the rooms that have each of its words in their title, area or description, whatever the case or accents. Punctuation separates words as a space does, so by itself it's an empty search. That includes every mark on a US keyboard, such as $ and +, but no other symbol or emoji.

### Offers and stays
- One seeker can make 10 offers for one room, counting those that have ended, but not two that wait for the same dates. A room takes no more while 200 could be accepted now, or while 500 are waiting whose check-in hasn't passed, counting those that are ruled out.
- One seeker's offers each stand alone, so the suggestion may have several of them. Of two offers with the same dates and price, the one that was made first is suggested.
- A seeker can change a waiting offer's price and note, but not its dates. They can withdraw any offer that could still be booked, even if it has been declined or brought back since they saw it.
- A tenant can accept any waiting offer that fits, and decline any waiting offer. One that an accepted stay rules out keeps waiting, and comes back if that stay is canceled.
- If what an acceptance would do to the plan changes while the tenant is being asked, they're asked once more, with the new figures.
- While the tenant is being asked about an offer, the table's rows keep their places, and a new offer's row waits. The question closes only if its own offer or counter ends, or an offer that's being accepted is ruled out.
- A guest can cancel until the day before check-in has passed, and a tenant until the stay is over. A canceled stay counts for nothing toward the rent.

### Undoing a decline
- A tenant can undo an offer's first decline for 24 hours, and its row says until when, or that there's no undo left. Before they decline, they're told whether it will be final. If their screen was too old to know that it is, the offer keeps waiting and they're asked again.
- An undo makes the offer wait again, even if it's now ruled out. It's refused, with the reason, while the room's area isn't what it was at the decline, the seeker is disabled or has a waiting offer for the same dates in that room, or the room is at its limit of 200 or 500. A refusal doesn't use up the undo.
- Until a decline is final, its seeker has it under "Not final yet", can withdraw it, and is told until when it can come back: on screen in their own time, and by mail in UTC. That's so even while an undo would be refused. A final decline says nothing of this, and nor does mail that's held up until then.

### Counters and tips
- A tenant can counter any waiting offer that's as they saw it, even one that's ruled out. The counter has to fit when it's sent, and to differ from the offer in its dates or price. It replaces the open one even if they're alike.
- A counter never runs out. While it doesn't fit, it says why and can't be accepted, but can be turned down or taken back. One that has ended just leaves the screen.
- A stay that comes from a counter has the seeker's note, and not the tenant's. Before accepting, the seeker is told until when they can cancel, or that it's too late to.
- A tip trims up to three days from either end of a waiting offer, or from both, and shrinks its price in proportion, to the nearest cent with halves up. It's the trim that raises the best total most, then the one with more nights, then the earlier. There's none that couldn't be sent, or for an offer with an open counter. Each tip's gain is for that tip alone.

### Staff
- Staff can take down any room, and find it again in a list by title, which their account screen links to. Until they lift that, it's off the board, and its plan and its waiting offers say why. Lifting leaves it off until its tenant puts it back.
- Disabling an account takes down all its rooms, ends its counters and withdraws all its waiting offers, in one change. Staff are told so first. Enabling it brings nothing back.
- While one side of an accepted stay is disabled, the other sees a warning beside that stay, even if it's over. A guest's tells them to hold any payment, in place of telling them to settle it.

### Mail
- A tenant is emailed about each new offer and each answer to a counter. A seeker is emailed about each acceptance, decline, undo and counter. Either is emailed when the other cancels a stay.
- Disabling an account emails the other side once for each accepted stay that isn't over, and tells a guest to hold any payment. Enabling it drops any of that mail that's still waiting, even if it's then disabled again, which sends its own.
- Each of these emails has the room and the dates, which are the counter's if it's about one. None has a price or a note, or goes to someone who's disabled. One that's held up is dropped if its offer or counter has moved on, even if an undo has brought the offer back.

### Data from earlier releases
- A decline from before there were undos is final. A room that was off the board before take-downs were saved counts as taken off by its tenant. A tenant who already has over 20 rooms can still edit them. An account that was disabled before there were warnings gets the one on screen, and no mail is sent about it.
