# Reviews

## 2027-01-08, of 9a22e6c
Two bugs, both small. Neither books a wrong stay, gives a wrong total or shows anyone's price. The examples use the ticket's room: Oakland, June 1 to September 1, 2027, with 2 cleaning days.

### Bugs, worst first
**1. A tenant is promised an undo, and the decline is final.**
- Input: Ed offers $920 for August 9 to September 1. The tenant presses Decline, which asks "Decline Ed's $920 for Aug 9 – Sep 1? You'll have 24 hours to undo this." They leave that open and switch to another tab, where they decline Ed's offer and undo that. They go back to the first tab, wait ten seconds, and confirm. The same happens if the first tab was offline meanwhile, and Decline is pressed before it catches up.
- Right answer: it's refused as out of date, or they're first told that this decline can't be undone. NOTES.md says "The tenant is told which it will be before they decline."
- What it did: the question still promised 24 hours, and the decline went through. The row then said "No undo left", and an undo was refused with "That offer has already had its one undo." The tenant has lost the offer for good. Seen in Chromium too. A tab that stays in view and online closes the question, as it should.

**2. A comma in a search hides rooms that match.**
- Input: a room in "Oakland" is described as "It has a balcony." A seeker types "Oakland, balcony", which is the example that the search box itself shows.
- Right answer: that room, since it has both words. "Oakland balcony" finds it.
- What it did: "No room matches. Try a shorter stay or fewer words." "Oakland," finds nothing either, and "Oakland, CA" misses a room in "Temescal Oakland CA".

### For the owner to decide
Each of these was tried, and may be what you want.
- **Should a seeker be able to rule out an undo?** Bo is declined at 20:00 UTC on May 31, for a stay from June 1. His screen says just "Declined", with no hint that it can come back, and he can't withdraw it. At 13:00 UTC on June 1 the tenant undoes that and accepts at once. Bo, who may have booked elsewhere, now has a $2,100 stay that it's too late for him to cancel.
- **Should an offer be refused if the area changed after its seeker saw it?** Bo's screen has lost its connection and says Oakland when he presses Send offer. The room had no waiting offers, and its tenant has just changed it to Fresno. His offer arrives, is accepted, and books him in Fresno with no warning. The rules on the area only begin once an offer is saved.
- **Should a seeker be able to change an offer that's ruled out?** NOTES.md says that they can change a waiting offer's price and note, and the server allows it. But once it's ruled out, its card has only Withdraw. If the other stay is canceled, it can be accepted at the old price.
- **The three limits in README.md are as it says,** and earlier tickets accepted them. Twenty accounts such as x+1@ filled a room with $1 offers, and a $2,000 offer was then refused. A taken-down room was posted afresh, and a search found it. With its tenant disabled, neither the guest nor an admin could end a stay that had begun.

### What was tried, and held
- On the built server, about 6,400 random offers, answers, counters, undos, changes of price and changes of area, in 60 rooms, some by strangers and an admin. Every refusal, total, tip and tie between like offers matched a separate brute-force model, with prices from $1 to $1,000,000 and 0 to 14 cleaning days.
- Five acceptances and four undos at once, a kill and restart, a visitor's calls, and a decline that's repeated after its undo.
- Data saved by the release before undos: it opens, its declines are final, and a counter stays ended after an undo.
- The two scripts for the largest input. A plan with 500 offers took 0.09 s, and disabling an account with 2,000 took 0.008 s.
- In Chromium: a double click on Undo as the rows move, the plan at phone and desktop widths, four languages and time zones, and saving an unchanged note with line breaks while it has a counter.
- In scenes: prices typed in nine ways, a counter form whose offer changes, typing left in a form for another room, offer or person, and joining with an address that has been invited.

Not tried: a real mail relay, or backups.
