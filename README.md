# Fill My Empty Summer

A sublet board. A tenant posts the dates when their room will be empty, its rent and the cleaning days between guests. Seekers pick nights on its calendar and offer a total price. The tenant sees the best-paying set of offers charted against their rent, and what choosing any other offer would cost them. They accept offers one at a time, and the suggestion rebuilds around those. They can also counter an offer with other dates or another price, which its seeker accepts or turns down, and a tip shows where trimming a few days would raise the total. If they decline an offer by mistake, they have 24 hours to undo that. A tenant and their guest get each other's email address, and settle the payment themselves. NOTES.md has the rules and the open questions.

    stet run --watch                  # serves it at http://127.0.0.1:8081, and prints any mail
    stet prove --thorough             # proves the claims
    stet test --thorough --scripts    # needs Node 22.15 or later, and Python 3

To try it, join as two people in two browsers. Anyone can join, with a code that's mailed to them. Staff can invite and disable members, and take a room down until they lift that. Disabling someone also takes down their rooms, ends their counters and withdraws their waiting offers. Admins also give roles, and can demote or disable each other.

Every limit is for one account, and ann+1@ and ann+2@ count as two. So someone with many accounts can crowd a room or the board, until staff disable them. Staff have two more limits to know of:
- A take-down is of one listing, so its tenant can post the same room afresh. Staff then disable the tenant.
- Nobody can end a stay that has begun while its tenant is disabled.

## What's proved
- **The suggestion brings in the most.** The plan that a tenant is sent has each of the room's offers once, at its saved price. Those marked as suggested keep to the room's dates, the accepted stays and the cleaning gaps, none has a check-in that has passed, and no other such set of waiting offers has a higher total (src/plans.stet and src/planner.stet). Which of two equal sets is chosen is only tested.
- **The plan's figures are right.** Its totals add up the accepted offers and the suggested ones. Each "lowers total by" is exactly how far the best set with that offer falls short. The rent is each calendar month's share, to the nearest cent, so whole months cost exactly the monthly rent (share/money.stet). The sums that the page does with these, such as the rent still uncovered, are only tested.
- **Each tip is the best, and its gain is right.** A waiting offer with no open counter, and fewer than five so far, has a tip just if some trim of up to three days at each end could be sent and would raise the best total. It's the one that raises it most, with the price and the ties that NOTES.md gives (src/tips.stet). The total that the counter form shows is right for the offers that it's worked out from. Leaving the countered offer out of those, and adding the counter's price, are only tested.
- **Accepted stays never overlap,** lose their cleaning days or fall outside the room's dates, whichever mutation is called, with whatever arguments (src/state.stet and src/rules.stet).
- **A tenant accepts only the price, note and dates that they saw, and a waiting offer that fits can be accepted** (src/decisions.stet). Declining, withdrawing and canceling also work just when they should, and each changes only that offer's status, though a first decline also saves its time and the room's area. That the page sends back what it showed is only tested. So is what it says an acceptance would do to the total, which comes from the last plan that the page was sent, and isn't checked by the server.
- **Only the tenant undoes a decline, and that never books a stay or changes the offer's dates, price or note.** An offer gets one undo, in under 24 hours from its first decline and in the same area, and its counter stays ended. No other offer that has ended comes back, including one that was declined before there were undos. Those hold for every mutation (src/state.stet and src/rules.stet). The undo itself is also refused for a disabled seeker, for one with a waiting offer for the same dates, and at the room's limits. It works otherwise, and changes no other offer (src/decisions.stet). A plan has the time when each undo runs out, for just as long as it lasts. The reason that a refusal gives, the offer's place in ties, and counting each of the room's offers once for its limits are only tested.
- **A seeker accepts only the counter that they saw, and an open one that fits can be accepted** (src/counters.stet). The stay gets its dates and price, and keeps the seeker's note. Sending, taking back and turning down also work just when they should, and each changes only that offer's counter, so a counter holds no nights and counts in no total. Both sides are sent each open counter as it's saved. The reason that they're given when it doesn't fit is only tested.
- **Every stay is what one side proposed and the other accepted.** It's either the offer as it stood, accepted by the tenant, or the open counter, accepted by a seeker who isn't the tenant. Only the tenant sends a counter, an offer gets five at most, a change of price or note ends it, and one that has ended never reopens. Those hold for every mutation (src/state.stet and src/rules.stet). That the person had seen it is claimed of the two that accept, so a third would need its own claim.
- **An agreed stay sticks.** Once the day before check-in has passed, only the tenant can end it. Until it's over or canceled, its room's title and area don't change. Nor does the area while an offer is waiting. These hold for every mutation (src/state.stet and src/rules.stet).
- **A take-down sticks.** No mutation puts a taken-down room on the board, and only staff other than its tenant can lift a take-down. Lifting changes nothing else, so the room stays off the board (src/state.stet and src/rooms.stet). The staff's list has only such rooms. That it has them all is only tested.
- **Disabling an account takes down all its rooms, withdraws all its waiting offers and ends every counter from it or to it,** and changes no other room, offer, counter or price. Enabling one, being refused, or disabling one that's already disabled changes none at all (src/people.stet). Who may disable whom is only tested.
- **A valid room or offer that's within the limits is taken, and saved just as it was sent** (src/rooms.stet and src/offers.stet). So is an edit, if it's allowed, and none of those changes anything else. Nor does taking a room off the board or putting it back. An offer is refused if canceling or editing could later give its room's plan over 500 to weigh. That a valid edit is allowed is only tested, and so is finding each earlier room or offer once when the limits are counted.
- **Only its tenant edits a room or answers its offers,** though staff can take it down. Only its seeker makes, reprices or withdraws an offer, or answers its counter, except that staff withdraw the offers of an account that's disabled. Only its tenant or its guest can cancel a stay, and its dates and price never change. That holds for every mutation.
- **A listing's taken dates are its accepted stays,** and its free dates hold just the stays that would fit (src/state.stet and share/calendar.stet). A room that's off the board opens only for its tenant, its seekers and staff, and no search shows it (src/board.stet). Which of the others a search finds is only tested.
- **Nobody else learns an offer's price or note, or anything of its counter,** from the board, a listing, a plan, a counter form's total, their lists of offers and rooms, the staff's list of taken-down rooms, or a refusal to make, change or decide an offer or a counter, or to undo a decline. Each of those is the same whatever the price and note are, and with any counter or none (src/secrecy.stet). Two functions read saved prices, and they give an offer's own terms and its counter to just its seeker and the room's tenant (src/access.stet). The job that mails people about offers can't call them, and nor can disabling an account. That the other replies give no hint is only tested, and nothing checks how long a reply takes.

The proofs are about calls that return, so they don't rule out a panic. They take Stet's store and its sign-in on trust.

## What's checked as it runs
Every write is checked against the rules on who may change what and when, that accepted stays fit, and that every offer has its price. Those are proved of each mutation too. But rows that another release saved aren't covered by a proof, and are checked against the last two when the server starts. Two more rules are checked on every write, and aren't proved of every mutation: only staff can set someone else's name, and no tenant goes over 20 current rooms. That an account really is disabled before its offers are withdrawn is checked on every call, and so is that a seeker who accepts a counter still has the note that the tenant saw.

## What's only tested
Everything else, including every screen and chart, the order of each list, keeping visitors out, and what the mail says. Whose email address a person may see is proved, but looking it up is only tested. The scenes cover old screens, races, lost replies, late mail, crashes and dates that have passed.

src/access.tests takes each person's offers through every step, both as a tenant and as a seeker. It then tries each route as a stranger, and sends about 96,000 generated requests in search of a broken rule, which takes several minutes even without `--thorough`. src/secrecy.tests plays the whole server twice, with a different price and note on offers that are waiting, repriced, accepted, declined, undone, withdrawn and canceled, and compares all that outsiders are sent. It does the same with and without counters. test/busiest_room.sh runs a year-long room with 500 offers through the built server, checks its tips and an undo at each of its limits, and fails if its plan takes half a second. test/busiest_account.sh disables an account that has 2,000.

## Finding your way
Start at src/state.stet for the data, src/access.stet for who may do what, src/planner.stet for the suggestion, src/decisions.stet for answers and undos, and src/counters.stet and src/tips.stet for counter-offers. The page starts in site/src/app.stet, and share/ has the sums on dates and money that both sides use. src/proofs/ and share/proofs/ have lemmas, and `stet prove` keeps its slower proofs in proofs/found/.

The page uses Stet's look, data table, pagination, dialogs, toasts, tooltips and icons. The charts and the calendar are drawn by hand, since there's no part for them. It leaves out uploads, so rooms have no photos: a photo can say where an empty home is, and this copy of Stet lacks the packages that remove that.

## Putting it online
Stet's pages are experimental, and `stet doc KNOWN.pages` lists their known bugs.

For a hosting service, run `stet release --verify --target x86_64-linux-gnu` and then `stet deploy docker`, which adds a Dockerfile and out/backup. Ship everything in out/, and give it these settings. `stet doc DEPLOY BACKUPS` has the rest.
- HOST=0.0.0.0 serves other machines, and PORT is 8080 by default. HOSTS lists the names that people call it by, separated by commas, such as notes.example.com or a router's nas.lan or nas.fritz.box. The server refuses any other, apart from an address or a local name such as localhost.
- STET_BEHIND_PROXY=https says that a proxy in front of it handles TLS. With no proxy, as on a local network, set it to `none`. Passwords and cookies then travel unencrypted.
- DATA is the folder that it saves in, which has to be on a disk that lasts. After the first start, set DATA_THERE=1, so that it won't start empty if that disk is missing. Back it up with `out/backup --from FOLDER --to NEW_FOLDER`, and never with cp.
- ADMIN_EMAIL and ADMIN_PASSWORD add an admin. Use an address that's yours, since its mail can reset the password. If no admin can sign in, a new address adds another.
- SMTP is the mail relay's HOST:PORT, and SMTP_LOGIN is user:password@HOST if it needs a login. MAIL_FROM is the sender's address, and SITE_URL is where a mail's links lead.
