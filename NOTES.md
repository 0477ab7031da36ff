# Notes

## Open questions
None.

## Rules that always hold
Anyone who has signed in can be the *tenant* of their own rooms and a *seeker* of other people's.

- The suggestion has the highest total of any set of offers that keeps the accepted stays and the cleaning gaps.
- Accepted stays never overlap, and always have the cleaning days between them, whichever side accepts, even when they're accepted from an old screen or the room is edited later.
- An accepted stay is always within the dates when the room is empty.
- Seekers see which dates are taken, but never another person's price. Only an offer's seeker and the room's tenant see its price and note. Staff and admins don't.
- Only the tenant and that seeker learn of a counter, or of its price or note. Others, including staff, see only the dates that it takes once it's accepted.
- Only its tenant can edit a room, see its suggestion and tips, accept, decline or counter its offers, or undo a decline. Only an offer's seeker can accept its counter or turn it down.
- Every accepted stay has exactly the dates and price that one side proposed and the other saw and accepted, even from an old screen. Nobody can play both parts.
- An offer has at most one open counter, and five in all. A counter holds no nights and counts in no total.
- A counter ends for good when it's answered, replaced or taken back, when its offer is accepted, declined or withdrawn, when the seeker changes the price or note, or when either account is disabled. Undoing the decline doesn't bring it back.
- Only its seeker can make, change or withdraw an offer, and nobody makes one for their own room. The one exception is that disabling an account withdraws its waiting offers.
- Being staff never lets anyone accept, decline, counter, cancel or reprice an offer, undo its decline, or learn its price or note.
- An undo never books a stay, and never changes an offer's dates, price or note.
- Once a seeker's withdrawal has gone through, that offer is never booked.
- A tenant never accepts a price or a note other than the one that they saw, and neither changes once it's accepted.
- A tenant who was last told that they could undo a decline never finds that it had no undo left.
- Once the day before check-in has passed, nothing that a guest does ends their stay.
- Nothing that its tenant does puts a taken-down room back on the board. So a tenant who is staff can't lift their own take-down.
- While a room has an accepted stay that isn't over, its title and area don't change. An edit that changes either is refused whole.
- While a room has a waiting offer, its area doesn't change. An edit that changes it is refused whole.
- A waiting offer that fits can be accepted as it was made, even while it has a counter.
- Every offer has a price, which its seeker set or accepted in a counter.
- Only the other side of an accepted stay is warned that an account is disabled, on screen or by mail.
- A visitor who hasn't signed in sees no rooms, since a listing says when a home is empty.

## Other rules
- Stays run from a check-in date to a check-out date, and a cleaning day is one empty night between two guests. With 2, a guest who leaves on June 10 can be followed on June 12. None is kept before the first guest or after the last.
- Rent is monthly, in dollars. Each night costs its share of its own calendar month, so June 1 to September 1 is exactly three months' rent.
- A guest can cancel until the day before check-in has passed, so not at all if they're accepted on the day. A tenant can cancel until the stay is over. A canceled stay counts for nothing toward the rent.
- A plan shows the rent that the accepted stays leave uncovered, which is never below $0. Beside it is the rent that the best plan would leave, or else what it would have left over.
- One seeker's offers each stand alone, so the suggestion may have several of them.
- A room is empty for up to 366 nights, starting within two years, and needs 0 to 14 cleaning days. A rent or a price is from $1 to $1,000,000.
- A tenant can have 20 rooms whose dates aren't over, counting those that are off the board. One who already has more can still edit them.
- The rent for part of a month is rounded to the nearest cent, separately for each month.
- A date has passed once it's over everywhere on Earth, so nobody is refused a stay that begins today where they live. An offer whose check-in has passed can't be accepted, and isn't suggested.
- An offer that an accepted stay rules out isn't declined. It comes back if that stay is canceled.
- If what an acceptance would do to the plan changes while the tenant is being asked, they're asked once more, with the new figures.
- While the tenant is being asked about an offer, the table's rows keep their places, and a new offer's row waits. So no question closes because a row has moved. One still closes if its own offer or counter ends, or an offer that's being accepted is ruled out.
- A declined offer that can still come back is listed with its seeker's waiting ones, under "Not final yet".
- Of two offers with the same dates and price, the earlier is suggested.
- A seeker isn't told whether their offer is in the suggestion, since that would give away the other prices.
- A seeker can change a waiting offer's price and note. For other dates, they make another offer. A save that changes neither leaves its counter open.
- A tenant can counter any waiting offer, even one that's ruled out or whose room is off the board or taken down. The counter has to fit when it's sent, and to differ from the offer in its dates or price. It's refused if the offer has changed since the tenant saw it.
- Every counter that's sent counts toward an offer's five, however it ends. A new one replaces the open one even if they're alike, and an old screen can then answer neither.
- An open counter that doesn't fit says why, and can't be accepted until it fits again. It can still be turned down or taken back. One that has ended isn't shown.
- A counter never runs out. One that stopped fitting comes back when a stay is canceled, however much later, unless the tenant has taken it back.
- A seeker isn't told when a counter is taken back or its tenant is disabled. It just leaves their screen.
- A stay that comes from a counter has the seeker's note, and not the tenant's. Before accepting, the seeker is told the time until which they can cancel, or that it's too late to.
- A tip trims up to three days from either end of a waiting offer, or from both, and shrinks its price in proportion, to the nearest cent with halves up. It's the trim that raises the best total most, then the one with more nights, then the earlier. There's none that couldn't be sent, so none under $1, and none for an offer that has an open counter or has had five. Each tip's gain is for that tip alone, so gains don't add up.
- Any waiting offer fixes its room's area, even one that's ruled out or whose check-in has passed, since it can still be countered. The tenant can decline it.
- An offer that's withdrawn or canceled stays that way. So does one that's declined, unless in under 24 hours the tenant undoes that or its seeker withdraws it. A decline from before there were undos is final.
- While a decline has its undo left and its 24 hours last, its seeker is told that the offer can come back, and until when: on screen in their own time, and in the mail about the decline in UTC. For that time they can withdraw it, even while something else would stop an undo. A decline that's final says nothing of this, and nor does its mail if that's held up until then.
- A withdrawal goes through even if the offer has been declined or brought back since the seeker saw it, unless that decline is final.
- An undo makes the offer wait again, in its old place in ties, even if it's now ruled out or its room is off the board or taken down. The counters that it has had still count toward its five.
- An undo is refused, with the reason, if the offer has had one, if the room's area isn't what it was at the decline, if the seeker is disabled or has a waiting offer for the same dates in that room, or if the room is at its limit of 200 or 500, even for an offer that would come back ruled out. A seeker's limit of 10 doesn't apply, since the offer already counts. A refusal doesn't use up the undo, so it works once the cause has gone, as when the seeker is enabled again.
- A declined offer has an Undo button, and the time when that runs out, for as long as its 24 hours last. One that's declined a second time has no button, and says why. The tenant is told which it will be before they decline. If their screen was too old to know that it's final, the offer keeps waiting, and they're told so and asked again.
- One seeker can make 10 offers for one room, counting those that have ended. A room takes no more while 200 could be accepted now, or while 500 are waiting whose check-in hasn't passed, counting those that are ruled out.
- A tenant and a seeker see each other's email address only while they have an accepted stay.
- A room that's taken off the board gets no new offers, but its tenant can still accept those that it has. Only they, its seekers and staff can open it.
- Staff can take down any room, even one that's already off the board, and that lasts until staff lift it. Meanwhile its plan and its waiting offers say so, and in all else it's like any room that's off the board. Staff find it in a list by title, which their account screen links to. Lifting leaves it off until its tenant puts it back. A room that was off the board before take-downs were saved counts as taken off by its tenant.
- Disabling an account, in the same change, takes down all its rooms, ends its counters and withdraws all its waiting offers, counting those that are ruled out. Staff are told so first. Accepted stays are untouched, and so are other people's offers for those rooms. Enabling it brings nothing back. A refused attempt changes nothing, and an account that's already disabled is left as it is.
- While one side of an accepted stay is disabled, the other sees a warning beside that stay, even if it's over. A guest's tells them to hold any payment, in place of telling them to settle it. The address still shows.
- Disabling an account emails the other side once for each accepted stay that isn't over, with the room and the dates, and tells a guest to hold any payment. That mail is dropped if the account is enabled or the stay canceled before it goes, even if the account is then disabled again, which sends its own. None goes to someone who's disabled too, or for an account that was disabled before there were warnings.
- A search finds the rooms that have each of its words in their title, area or description, whatever the case or accents. Punctuation separates words as a space does, so by itself it's an empty search. That includes every mark on a US keyboard, such as $ and +, but no other symbol or emoji.
- A room also leaves the board while it has no night left to offer.
- A tenant is emailed about each new offer, a seeker about each answer, and either about a stay that the other cancels. A seeker is also emailed about each counter, and the tenant about each answer to one, with the counter's dates. A seeker is emailed when an undo makes their offer wait again. No email has a price or a note in it. A change of price, a withdrawal or taking a counter back sends none. One that's been held up is dropped if its offer or its counter has moved on since, even if an undo has brought the offer back.
