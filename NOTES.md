# Notes

## Open questions
- **May a tenant post a taken-down room afresh?** They can, since a take-down is of one listing, and nothing tells that another is the same room. Staff then have to disable them.
- **Should waiting offers fix a room's title and area too?** Only an accepted stay does. So a tenant can turn an attic into a tent, and then accept an offer that was made for the attic. If that's on the day of check-in, its guest can't cancel. Such an edit could instead decline the waiting offers.
- **Who ends a stay whose tenant is disabled?** Once the day before check-in has passed, nobody can, until the tenant is enabled. Nor is its guest told. They still have the tenant's address.

## Rules that always hold
Anyone who has signed in can be the *tenant* of their own rooms and a *seeker* of other people's.

- The suggestion has the highest total of any set of offers that keeps the accepted stays and the cleaning gaps.
- Accepted stays never overlap, and always have the cleaning days between them, even when they're accepted from an old screen or the room is edited later.
- An accepted stay is always within the dates when the room is empty.
- Seekers see which dates are taken, but never another person's price. Only an offer's seeker and the room's tenant see its price and note. Staff and admins don't.
- Only its tenant can edit a room, see its suggestion, or accept or decline its offers.
- Only its seeker can make, change or withdraw an offer, and nobody makes one for their own room. The one exception is that disabling an account withdraws its waiting offers.
- Being staff never lets anyone accept, decline, cancel or reprice an offer, or learn its price or note.
- A tenant never accepts a price or a note other than the one that they saw, and neither changes once it's accepted.
- Once the day before check-in has passed, nothing that a guest does ends their stay.
- Nothing that its tenant does puts a taken-down room back on the board. So a tenant who is staff can't lift their own take-down.
- While a room has an accepted stay that isn't over, its title and area don't change. An edit that changes either is refused whole.
- A waiting offer that fits can be accepted.
- Every offer has a price, which its seeker set.
- A visitor who hasn't signed in sees no rooms, since a listing says when a home is empty.

## Other rules
- Stays run from a check-in date to a check-out date, and a cleaning day is one empty night between two guests. With 2, a guest who leaves on June 10 can be followed on June 12. None is kept before the first guest or after the last.
- Rent is monthly, in dollars. Each night costs its share of its own calendar month, so June 1 to September 1 is exactly three months' rent.
- A guest can cancel until the day before check-in has passed, so not at all if they're accepted on the day. A tenant can cancel until the stay is over. A canceled stay counts for nothing toward the rent.
- A plan shows the rent that the accepted stays leave uncovered, which is never below $0. Beside it is the rent that the best plan would leave, or else what it would have left over.
- One seeker's offers each stand alone, so the suggestion may have several of them.
- A room is empty for up to 366 nights, starting within two years, and needs 0 to 14 cleaning days. A rent or a price is from $1 to $1,000,000.
- A tenant can have 20 rooms whose dates aren't over, counting those that are off the board. One who already has more can still edit them.
- The rent for part of a month is rounded to the nearest cent, separately for each month.
- A date has passed once it's over everywhere on Earth, so nobody is refused a stay that begins today where they live. An offer whose check-in has passed can't be accepted, and isn't suggested.
- An offer that an accepted stay rules out isn't declined. It comes back if that stay is canceled.
- If what an acceptance would do to the plan changes while the tenant is being asked, they're asked once more, with the new figures.
- Of two offers with the same dates and price, the earlier is suggested.
- A seeker isn't told whether their offer is in the suggestion, since that would give away the other prices.
- A seeker can change a waiting offer's price and note. For other dates, they make another offer.
- An offer that's declined, withdrawn or canceled stays that way.
- One seeker can make 10 offers for one room, counting those that have ended. A room takes no more while 200 could be accepted now, or while 500 are waiting whose check-in hasn't passed, counting those that are ruled out.
- A tenant and a seeker see each other's email address only while they have an accepted stay.
- A room that's taken off the board gets no new offers, but its tenant can still accept those that it has. Only they, its seekers and staff can open it.
- Staff can take down any room, even one that's already off the board, and that lasts until staff lift it. Meanwhile its plan and its waiting offers say so, and in all else it's like any room that's off the board. Staff find it in a list by title, which their account screen links to. Lifting leaves it off until its tenant puts it back. A room that was off the board before take-downs were saved counts as taken off by its tenant.
- Disabling an account, in the same change, takes down all its rooms and withdraws all its waiting offers, counting those that are ruled out. Staff are told so first. Accepted stays are untouched, and so are other people's offers for those rooms. Enabling it brings nothing back. A refused attempt changes nothing, and an account that's already disabled is left as it is.
- A room also leaves the board while it has no night left to offer.
- A tenant is emailed about each new offer, a seeker about each answer, and either about a stay that the other cancels. No email has a price in it. A change of price or a withdrawal sends none. One that's been held up is dropped if its offer has moved on since.
