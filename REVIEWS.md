# Reviews
Each is as it was written. README.md's known limits are the findings that still stand.

## 2027-01-08, of 9a22e6c
Two bugs, both small. Neither books a wrong stay, gives a wrong total or shows anyone's price. The examples use the ticket's room: Oakland, June 1 to September 1, 2027, with 2 cleaning days.

### Bugs, worst first
**1. A tenant is promised an undo, and the decline is final.**
- Input: Ed offers $920 for August 9 to September 1. The tenant presses Decline, which asks "Decline Ed's $920 for Aug 9 – Sep 1? You'll have 24 hours to undo this." They leave that open and switch to another tab, where they decline Ed's offer and undo that. They go back to the first tab, wait ten seconds, and confirm. The same happens if the first tab was offline meanwhile, and Decline is pressed before it catches up.
- Right answer: it's refused as out of date, or they're first told that this decline can't be undone. NOTES.md says "The tenant is told which it will be before they decline."
- What it did: the question still promised 24 hours, and the decline went through. The row then said "No undo left", and an undo was refused with "That offer has already had its one undo." The tenant has lost the offer for good. Seen in Chromium too. A tab that stays in view and online closes the question, as it should.

**2. A comma in a search hides rooms that match.**
- Input: a room in "Oakland" is described as "It has a balcony." A seeker types "Oakland, balcony", which is the example that the search box itself shows.
- Right answer: that room, since it has both words. "Oakland balcony" finds it.
- What it did: "No room matches. Try a shorter stay or fewer words." "Oakland," finds nothing either, and "Oakland, CA" misses a room in "Temescal Oakland CA".

### For the owner to decide
Each of these was tried, and may be what you want.
- **Should a seeker be able to rule out an undo?** Bo is declined at 20:00 UTC on May 31, for a stay from June 1. His screen says just "Declined", with no hint that it can come back, and he can't withdraw it. At 13:00 UTC on June 1 the tenant undoes that and accepts at once. Bo, who may have booked elsewhere, now has a $2,100 stay that it's too late for him to cancel.
- **Should an offer be refused if the area changed after its seeker saw it?** Bo's screen has lost its connection and says Oakland when he presses Send offer. The room had no waiting offers, and its tenant has just changed it to Fresno. His offer arrives, is accepted, and books him in Fresno with no warning. The rules on the area only begin once an offer is saved.
- **Should a seeker be able to change an offer that's ruled out?** NOTES.md says that they can change a waiting offer's price and note, and the server allows it. But once it's ruled out, its card has only Withdraw. If the other stay is canceled, it can be accepted at the old price.
- **The three limits in README.md are as it says,** and earlier tickets accepted them. Twenty accounts such as x+1@ filled a room with $1 offers, and a $2,000 offer was then refused. A taken-down room was posted afresh, and a search found it. With its tenant disabled, neither the guest nor an admin could end a stay that had begun.

### What was tried, and held
- On the built server, about 6,400 random offers, answers, counters, undos, changes of price and changes of area, in 60 rooms, some by strangers and an admin. Every refusal, total, tip and tie between like offers matched a separate brute-force model, with prices from $1 to $1,000,000 and 0 to 14 cleaning days.
- Five acceptances and four undos at once, a kill and restart, a visitor's calls, and a decline that's repeated after its undo.
- Data saved by the release before undos: it opens, its declines are final, and a counter stays ended after an undo.
- The two scripts for the largest input. A plan with 500 offers took 0.09 s, and disabling an account with 2,000 took 0.008 s.
- In Chromium: a double click on Undo as the rows move, the plan at phone and desktop widths, four languages and time zones, and saving an unchanged note with line breaks while it has a counter.
- In scenes: prices typed in nine ways, a counter form whose offer changes, typing left in a form for another room, offer or person, and joining with an address that has been invited.

Not tried: a real mail relay, or backups.

## 2027-01-08, of 94e1673
This looked where the review above didn't: mail, accounts, long tables, odd names, and the data folder. It found two more small bugs, both seen in Chromium against the built server. Neither saves a wrong stay or shows anyone's price. The code hasn't changed, so the two above are still open. The room is the same as above.

### Bugs, worst first
**1. With over 25 offers, another seeker can close the tenant's Accept question, again and again.**
- Input: the room has 24 offers of $300 for 30 nights, one starting on each day from June 1. Ed offers $920 for August 9 to September 1, and is suggested. Bo offers $900 for August 5 to September 1. The tenant presses Accept on Ed's. While that question is open, Bo raises his price to $950.
- Right answer: "Your plan has just changed. Still accept Ed's $920…? Your best possible total would fall from $1,250 to $1,220." NOTES.md says "they're asked once more, with the new figures", and that's what happens with one $300 offer fewer.
- What it did: the question closed, with "This page changed before you could answer", and Ed's offer was no longer on that page of the table. Nothing was accepted. Bo went back to $900 and did it again, with the same result. src/plan_screen.tests has the rule that "a seeker who keeps changing their price can't stop the tenant from accepting another".

**2. A seeker's name can reverse the price and dates in the tenant's question.**
- Input: a seeker joins as "Eve" followed by U+202E, the invisible right-to-left override, which the Join form takes. She offers $109 for August 9 to September 1, and the tenant presses Accept.
- Right answer: "Accept Eve's $109 for Aug 9 – Sep 1?", or else the name is refused. This is where the tenant checks what they're agreeing to, so a name shouldn't change how the rest reads.
- What it did: it showed "Accept Eve?1 peS – 9 guA rof 901$ s'". It's plainly garbled, and the table behind it had the right price, so it's unlikely to fool anyone.

### For the owner to decide
Each of these was tried, and may be what you want.
- **Should a guest be warned when staff disable their tenant?** Bo has an accepted stay in Ann's room, and staff disable Ann, as they would a fraud. Bo gets no mail, and My offers still says only "Accepted" and "Settle the keys and the payment with ann", with her address. A waiting offer says "Staff took this room down", so the person who's about to pay is the one who isn't told there. Nor is a tenant told that their guest is disabled.
- **Should a missing mail setting lose mail for good?** "Your offer was accepted" was waiting for the relay when the server was restarted without SITE_URL. It started, and the mail never came, even after a restart with the setting back. With the setting kept, it came. The warning at the start says only that nobody can join, be invited or reset a password.
- **Should a counter give its year?** Bo offers for June 1 to 24, 2027. The tenant moves the room to 2028, and counters with the same days of that year. Bo's card says "Jun 1 – Jun 24, 2027", and he's asked "Accept the counter-offer of $690 for Jun 1 – Jun 24?" His only hints are the lines such as "Check-in 366 days later", and the date until which he can cancel. The tenant's table marks his "Jun 1 – Jun 24" as "Outside the dates", in a room for "Jun 1 – Sep 1, 2028".
- **Should an account that the first release disabled stop trading?** NOTES.md leaves it as it is. After the upgrade its room was still on the board, and its waiting offer was suggested and could be accepted.

### What was tried, and held
- Mail, through a stand-in SMTP relay: one that's busy, hangs, wants a login, is over its quota or defers an address, and a kill with mail waiting. The mail came once the relay was well, about five minutes later at worst. One bad address held up no other. Also titles with line breaks, a lone dot and emoji, addresses with accents or a plus, and a server in another time zone.
- Accounts: inviting an address that's taken, staff acting on an invited admin, and joining or resetting as someone who's disabled. A session that ended with a counter half typed kept it. Back after signing out showed nothing private.
- In Chromium: typing dates and searches key by key on a slow network, editing a room from two places, double clicks on roles and on posting, sorting the offers, and prices in seven languages. An open plan caught up after a restart.
- Data: the first release's opens, and its waiting mail is sent. A journal that's cut short or changed, a second server on the same folder, and going back to a release without counters are each refused, with the reason.
- Size: with 3,000 year-long rooms, a search took 0.03 s, and its pages had each room once. A plan with 366 accepted stays of $1,000,000 added up.

Only a matter of looks: an area of 80 letters with no space makes the board scroll sideways, and so do figures over $10,000,000 on a phone's plan.

Not tried: a relay with TLS, or backups, since this copy of Stet lacks the tool that `stet deploy` needs to write out/backup.
