# Fill My Empty Summer

A sublet board. A tenant posts the dates when their room will be empty, its rent and the cleaning days between guests. Seekers pick nights on its calendar and offer a total price. The tenant sees the best-paying set of offers charted against their rent, and what choosing any other offer would cost them. They accept offers one at a time, and the suggestion rebuilds around those. They can also counter an offer with other dates or another price, which its seeker accepts or turns down, and a tip shows where trimming a few days would raise the total. If they decline an offer by mistake, they have 24 hours to undo that, unless its seeker withdraws it first. A tenant and their guest get each other's email address, and settle the payment themselves. NOTES.md has the rules and the open questions.

    stet run --watch                  # serves it at http://127.0.0.1:8081, and prints any mail
    stet prove --thorough             # proves the claims
    stet test --thorough --scripts    # needs Node 22.15 or later, and Python 3

To try it, join as two people in two browsers. Anyone can join, with a code that's mailed to them. Staff can invite and disable members, and take a room down until they lift that. Disabling someone also takes down their rooms, ends their counters, withdraws their waiting offers and warns the other side of each of their stays. Admins also give roles, and can demote or disable each other.

## Known limits
- Every limit is for one account, and ann+1@ and ann+2@ count as two. So someone with many accounts can crowd a room or the board, until staff disable them.
- A take-down is of one listing, so its tenant can post the same room afresh. Staff then disable the tenant.
- Nobody can end a stay that has begun while its tenant is disabled.
- An account that the first release disabled still has its rooms on the board, and its waiting offers can be accepted.
- An offer from an old screen goes through even if the room's area has just changed.
- A seeker's card has no Change button while their offer is ruled out, so it can come back at its old price.
- Dates within one year don't give it in a counter or in the tenant's table, so a counter for another year is easy to misread.
- A name that ends in the invisible U+202E garbles the price and dates in the tenant's questions.
- Restarting with a mail setting missing loses the mail about offers and stays that's waiting.
- An area of 80 letters with no space makes the board scroll sideways, and so do figures over $10,000,000 on a phone's plan.

## What's proved
The proofs are about what the server saves and sends. What the page shows, works out and sends back is only tested. They take Stet's store and its sign-in on trust, and they don't rule out a call that fails with a panic.

Where a rule says *always*, it's proved of every change that the server can make, whoever asks for it (src/state.stet and src/rules.stet). The others are proved of the calls in the files that they name.

### The plan
- **The suggestion brings in the most.** It keeps to the room's dates, the accepted stays and the cleaning gaps, and has no check-in that has passed. No other such set of waiting offers has a higher total. The plan lists each of the room's offers once, at its saved price (src/plans.stet and src/planner.stet).
- **The plan's figures are right:** the accepted total, the suggested total, and each "lowers total by". So is the rent, which is each calendar month's share to the nearest cent (share/money.stet). The rent still uncovered is worked out by the page.
- **Each tip is the best, and its gain is right.** It's the trim of up to three days at each end that could be sent and would raise the best total most. Every waiting offer with such a trim has a tip, unless it has an open counter or has had five (src/tips.stet).
- **The counter form's total is right for the offers that it's worked out from** (src/plans.stet). Choosing those, which leaves out the countered offer, is only tested.

### Stays
- **Accepted stays never overlap.** They always keep their cleaning days, and are within the room's dates.
- **A stay is always what one side proposed and the other accepted.** Either the tenant accepted the offer as it stood, or its seeker accepted the open counter. Nobody plays both parts.
- **A tenant accepts only the dates, price and note that they saw,** and can accept any waiting offer that fits. Declining, withdrawing and canceling work just when NOTES.md says, and change no other offer (src/decisions.stet).
- **A seeker accepts only the counter that they saw,** and can accept any open one that fits. The stay gets its dates and price, and keeps the seeker's note. Sending a counter, taking it back and turning it down work just when NOTES.md says, and change nothing else. Both sides are sent each open counter as it's saved (src/counters.stet).
- **An agreed stay always keeps its dates and price.** Only its tenant or its guest can cancel it, and from 12:00 UTC on the day of check-in, only the tenant.
- **A booked room always keeps its title and area,** until its stays are over or canceled. It also keeps its area while an offer is waiting.

"What they saw" covers only the offer or the counter, and the promise of an undo before a decline. The server doesn't check what else was on the screen: the room's area when a seeker makes an offer, or what an acceptance would do to the total. On an old screen those can be out of date.

### Counters and undos
- **Counters are always limited to five for each offer.** A change of price or note ends the open one, and one that has ended never reopens, even after an undo.
- **A withdrawn offer always stays withdrawn,** so it's never booked.
- **An offer that has ended always stays ended, unless its tenant undoes a decline.** They can do that once for each offer, in under 24 hours, while the room has the area that it had then. A decline from before there were undos is final. An undo never books a stay, or changes the offer's dates, price or note.
- **An undo works unless NOTES.md rules it out,** and changes no other offer. It's refused if the seeker is disabled or has a waiting offer for the same dates, or if the room is at a limit (src/decisions.stet). The plan has the time when each undo runs out, for as long as it lasts (src/plans.stet).
- **A seeker can withdraw any offer that could still be booked,** whether it's waiting or its decline can be undone, and no other (src/decisions.stet). Their list has the time when that decline becomes final, for as long as it isn't (src/offers.stet).
- **A decline that's sent with the promise of an undo either has one, for 24 hours, or is refused** (src/decisions.stet). That the page sends the promise that it showed, and then asks again, is only tested.

### Rooms, offers and staff
- **Each side always does its own part.** Only its tenant edits a room, or accepts, declines or counters its offers. Only its seeker makes, changes or withdraws an offer, or answers its counter. The exceptions are that staff can take a room down, lift that, and withdraw the offers of an account that they disable.
- **A valid new room or offer is taken if it's within the limits,** and saved as it was sent. An edit that goes through is saved as it was sent too. None of those changes anything else, except that a new price or note ends the offer's counter. Taking a room off the board or putting it back changes only that (src/rooms.stet and src/offers.stet).
- **A take-down always lasts until staff lift it,** and no tenant lifts their own. Lifting leaves the room off the board (src/rooms.stet). The staff's list of taken-down rooms has no others in it (src/board.stet).
- **Disabling an account takes down all its rooms, withdraws all its waiting offers, and ends every counter from it or to it.** No other room, offer, counter or price changes. None changes at all if the attempt is refused, if the account was already disabled, or when it's enabled (src/people.stet).
- **The people to warn of a disabled account are the other side of each of its accepted stays that isn't over,** and nobody else (src/people.stet). Mailing each of them once, and dropping that mail, are only tested.

### Who sees what
- **A listing's taken dates are its accepted stays,** and its free dates hold just the stays that would fit (src/board.stet and share/calendar.stet).
- **A room that's off the board is in no search,** and opens only for its tenant, its seekers and staff (src/board.stet).
- **Only the tenant and an offer's seeker learn its price or note, or of its counter.** Anyone else gets the same answer whatever the price and note are, and whether or not there's a counter. That's proved of the board, listings, plans, the counter form's total, the lists of offers and rooms, and each refusal about an offer, a counter or an undo (src/secrecy.stet). Once a counter is accepted, everyone sees its dates as taken. The code that mails people about offers can't look up a price or a note, and nor can disabling an account. That the other replies give no hint is only tested, and nothing checks how long a reply takes.
- **A tenant and a seeker can ask for each other's email address, and whether that account is disabled, only if they have an accepted stay,** which may be over (src/access.stet). Staff see everyone's address, in their list of people.

## What's checked as it runs
Every write is checked against the rules on who may change what and when, that accepted stays fit, and that every offer has its price. Those are proved too. No proof covers rows that another release saved, so when a new release starts, it checks that their stays fit and their offers have prices.

These are checked on every call, and aren't proved of every change:
- Only staff can set someone else's name.
- No tenant goes over 20 current rooms.
- An account really is disabled before its offers are withdrawn.
- A seeker who accepts a counter still has the note that the tenant saw.

## What's only tested
Everything else, including these, which the proved rules might seem to cover:
- Every screen and chart, the order of each list, and what the mail says.
- Which of two equal sets of offers is suggested, and that an undone offer keeps its place in ties.
- That a search finds every room that matches, and that the staff's list has every taken-down room.
- That a valid edit is allowed, and that each room or offer is counted once toward a limit.
- The reason that's given for a refusal, or for a counter that doesn't fit.
- Keeping visitors out, who may disable whom, and looking up the right account's email address and whether it's disabled.

The scenes cover old screens, races, lost replies, late mail, crashes and dates that have passed. src/warnings.tests compares every warning with a model, over drawn runs of disabling, enabling and canceling. src/moving_rows.tests presses each button in a row of the tenant's table, and moves that row while its question is open.

src/access.tests takes each person's offers through every step, both as a tenant and as a seeker. It then tries each route as a stranger, and sends about 96,000 generated requests in search of a broken rule, which takes several minutes even without `--thorough`. src/secrecy.tests plays the whole server twice, with a different price and note on offers that are waiting, repriced, accepted, declined, undone, withdrawn and canceled, and compares all that outsiders are sent. It does the same with and without counters. test/busiest_room.sh runs a year-long room with 500 offers through the built server, checks its tips and an undo at each of its limits, and fails if its plan takes half a second. test/busiest_account.sh disables an account that has 2,000, and test/most_stays.sh a tenant who has 7,320 stays.

## Finding your way
Start at src/state.stet for the data, src/access.stet for who may do what, src/planner.stet for the suggestion, src/decisions.stet for answers and undos, and src/counters.stet and src/tips.stet for counter-offers. The page starts in site/src/app.stet, and share/ has the sums on dates and money that both sides use. src/proofs/ and share/proofs/ have lemmas, and `stet prove` keeps its slower proofs in proofs/found/.

The page uses Stet's look, data table, pagination, dialogs, toasts, tooltips and icons. The charts and the calendar are drawn by hand, since there's no part for them. It leaves out uploads, so rooms have no photos: a photo can say where an empty home is, and this copy of Stet lacks the packages that remove that.

## Putting it online
Stet's pages are experimental, and `stet doc KNOWN.pages` lists their known bugs.

For a hosting service, run `stet release --verify --target x86_64-linux-gnu` and then `stet deploy docker`, which adds a Dockerfile and out/backup. Ship everything in out/, and give it these settings. `stet doc DEPLOY BACKUPS` has the rest.
- HOST=0.0.0.0 serves other machines, and PORT is 8080 by default. HOSTS lists the names that people call it by, separated by commas, such as notes.example.com or a router's nas.lan or nas.fritz.box. The server refuses any other, apart from an address or a local name such as localhost.
- STET_BEHIND_PROXY=https says that a proxy in front of it handles TLS. With no proxy, as on a local network, set it to `none`. Passwords and cookies then travel unencrypted.
- DATA is the folder that it saves in, which has to be on a disk that lasts. After the first start, set DATA_THERE=1, so that it won't start empty if that disk is missing. Back it up with `out/backup --from FOLDER --to NEW_FOLDER`, and never with cp.
- ADMIN_EMAIL and ADMIN_PASSWORD add an admin. Use an address that's yours, since its mail can reset the password. If no admin can sign in, a new address adds another.
- SMTP is the mail relay's HOST:PORT, and SMTP_LOGIN is user:password@HOST if it needs a login. MAIL_FROM is the sender's address, and SITE_URL is where a mail's links lead.
