# Fill My Empty Summer

This is a sublet board for people who will be away while their rent is still due. Several short stays often pay more than one long one, and the app finds the mix that pays the most.

A *tenant* posts the dates when their room will be empty, its rent, and the cleaning days that they need between guests. *Seekers* offer a total price for the nights that they want. The tenant sees the best-paying set of offers charted against the rent, and accepts offers one at a time while the suggestion rebuilds around them.

The tenant can also counter an offer with other dates or another price, or decline it, with 24 hours to undo that. Once a stay is accepted, its two sides get each other's email address, and settle the payment themselves.

Anyone can join. Staff can invite and disable members, and take rooms down. Admins also give roles, and can demote or disable each other. NOTES.md has the rules in full.

## Try it
1. Start the server from this folder, and open http://127.0.0.1:8081 once it prints `ready`. It saves what you enter in data/.

       stet run --watch

2. Press **Create an account**. Enter `ann@example.com`, the name `Ann` and the password `a-long-password`, and press **Join**. No real mail is sent, so look in the server's terminal for two lines like these. Type the code that yours shows, and press **Join** again.

       mail: not sent, to "ann@example.com": "Your code to join"
       mail:   jz5f-aqmj-vbxa

3. Go to **My rooms**, and press **Post a room**. Call it `Sunny attic`, in `Oakland`. Make it empty from June 1 of next year, with Ann back on September 1. Set the monthly rent to `900` and the cleaning days to `2`, and press **Post my room**.

4. Open the same address in a private window, and join as `Bo`, with `bo@example.com`. Open **Sunny attic**, and send these four offers, all for next year.

   | Check-in | Check-out | Total price |
   |-|-|-|
   | June 1 | September 1 | 2100 |
   | June 1 | June 24 | 690 |
   | June 26 | August 7 | 840 |
   | August 9 | September 1 | 920 |

5. Go back to Ann's window. The three short stays are marked "Suggested", and the $2,100 offer says "Lowers total by $350". The chart says "The best plan covers 90% of your rent", and the figures above it are those in the middle column.

   | Figure | At first | After step 6 |
   |-|-|-|
   | Rent while you're away | $2,700 | $2,700 |
   | Accepted so far | $0 | $690 |
   | Uncovered by accepted stays | $2,700 | $2,010 |
   | Best possible total | $2,450 | $2,450 |
   | Uncovered with the best plan | $250 | $250 |

6. Press **Accept** on the $690 offer, and confirm. The $2,100 offer now says "Dates taken", and the other two are still suggested.

## Work on it
    stet test src/plan_screen.tests                    # runs one file's tests, usually in under a minute
    stet test src/plan_screen.tests --only "no offers" # runs those with these words in their title
    stet prove --thorough                              # proves the claims, in a few minutes
    stet test --thorough --scripts                     # runs every test, in about ten minutes

A change has to pass the last two. Even a plain `stet test` takes minutes, because src/access.tests sends about 96,000 generated requests. The tests need Node 22.15 or later, Python 3 and Chromium.

The server is in src/, the page is in site/src/, and share/ has the sums on dates and money that both use.

| To find | Read |
|-|-|
| What's saved, and the rules on every change | src/state.stet and src/rules.stet |
| Every step that an offer can take | src/offer_life.stet |
| Who may see and do what | src/access.stet |
| The suggestion and the tips | src/planner.stet, src/plans.stet and src/tips.stet |
| Making, answering and countering offers | src/offers.stet, src/decisions.stet and src/counters.stet |
| Accounts, and what disabling one does | src/people.stet and src/disabling.stet |
| The mail about offers and stays | src/offer_mail.stet |
| The screens | site/src/app.stet |
| The people and offers that the tests use | src/summers.tests |

The page uses Stet's look, data table, pagination, dialogs, toasts, tooltips and icons. The charts and the calendar are drawn by hand, since there's no part for them. It leaves out uploads, so rooms have no photos: a photo can say where an empty home is, and this copy of Stet lacks the packages that remove that.

## What's proved
The proofs cover what the server saves and sends, for every input. They take Stet's store and its sign-in on trust, and they don't rule out a call that fails with a panic.

These are proved of every change that the server can make, whoever asks for it (src/state.stet and src/rules.stet):
- **Accepted stays never overlap.** They keep their cleaning days, and are within the room's dates.
- **A stay is what one side proposed and the other accepted,** and it keeps those dates and that price. From 12:00 UTC on the day of check-in, only the tenant can cancel it.
- **Each side does only its own part.** All that staff can do to other people's rooms and offers is take a room down, lift that, and end the waiting offers and counters of a disabled account. No tenant lifts their own take-down.
- **A room keeps its title and area while it's booked,** and its area while an offer is waiting.
- **An offer that has ended never comes back, unless its tenant undoes a decline.** That can happen once, in under 24 hours, and it books nothing and changes no dates, price or note. A withdrawn offer is never booked.
- **An offer gets at most five counters.** A new price or note ends the open one, and one that has ended never reopens.

These are proved of the calls in the files that they name:
- **The suggestion brings in the most.** No other set of waiting offers that keeps the room's dates, the accepted stays and the cleaning gaps has a higher total. The rent, the accepted and suggested totals, and each "Lowers total by" are right, and so is the counter form's total for the offers that it's worked out from (src/plans.stet and share/money.stet).
- **Each tip is the best trim that could be sent, and its gain is right** (src/tips.stet).
- **Nobody accepts an offer or a counter other than the one that they saw.** The server doesn't check the rest of their screen, such as what the acceptance would do to the total (src/decisions.stet and src/counters.stet).
- **Each step works just when NOTES.md says, and changes nothing else.** That covers posting a room, making an offer or a counter, every answer to either, undoing, withdrawing and canceling. An edit that goes through is saved as it was sent, and a decline that's sent with the promise of an undo either has one or is refused (src/rooms.stet, src/offers.stet, src/decisions.stet and src/counters.stet).
- **Disabling an active account takes down its rooms, withdraws its waiting offers and ends its counters,** and touches no others. The people whom it picks to warn are just the other side of each stay that isn't over (src/people.stet and src/disabling.stet).
- **A listing's taken dates are its accepted stays.** A room that's off the board is in no search, and opens only for its tenant, its seekers and staff (src/board.stet).
- **Only the tenant and an offer's seeker learn its price, its note or its counter.** Anyone else gets the same board, listings, plans, lists and refusals whatever those are (src/secrecy.stet). The code that mails people about offers can't look up a price or a note.
- **A tenant and a seeker can ask for each other's address only if they have an accepted stay,** which may be over (src/access.stet).

## What's only tested
Everything else is only tested, including some things that the proofs might seem to cover. No proof covers what the page shows, works out and sends back, such as the charts, the best possible total and the rent that's uncovered. Nor does one cover what a mail says, who gets it, or when it's dropped.

On the server, only tests check the order of each list, which of two equal sets is suggested, and which offers the counter form's total is worked out from. Only tests check that a search or the staff's list misses no room, that a valid edit is allowed, that each room or offer counts once toward a limit, and that a refusal gives the right reason.

It's also only tested that visitors are kept out, who may disable whom, that an address is looked up for the right account, and that the replies which aren't named above give no hint of a price. Nothing checks how long a reply takes.

Four rules aren't proved, but are checked on every call. Only staff can set someone else's name, and no tenant goes over 20 current rooms. An account really is disabled before its offers are withdrawn, and a seeker who accepts a counter still has the note that the tenant saw. No proof covers rows that another release saved, so a new release checks as it starts that their stays fit and their offers have prices.

Most tests are scenes, which run the real page against the real server, through old screens, races, lost replies, late mail and crashes. The scripts in test/ give the built server its largest inputs, such as a year-long room with 500 offers.

## Known limits
- Every limit is for one account, and ann+1@ and ann+2@ count as two. So someone with many accounts can crowd a room or the board, until staff disable them.
- A take-down is of one listing, so its tenant can post the same room afresh. Staff then disable the tenant.
- Nobody can end a stay that has begun while its tenant is disabled.
- An account that the first release disabled still has its rooms on the board, and its waiting offers can be accepted.
- An offer from an old screen goes through even if the room's area has just changed.
- A seeker's card has no Change button while their offer is ruled out, so it can come back at its old price.
- Dates within one year don't give it in a counter or in the tenant's table, so a counter for another year is easy to misread.
- A name that ends in the invisible U+202E garbles the price and dates in the tenant's questions.
- Restarting with a mail setting missing loses the mail about offers and stays that's waiting.
- An area of 80 letters with no space makes the board scroll sideways, and so do figures over $10,000,000 on a phone's plan.

## Putting it online
Stet's pages are still experimental, so try the app in the browsers that your users have.

Run `stet release --target x86_64-linux-gnu`, which proves, tests and builds the app. Copy everything in out/ to a Linux machine, and have that keep out/main running, with these environment variables.
- HOST=0.0.0.0 serves other machines, and PORT is 8080 by default. HOSTS lists the names that people call it by, separated by commas, such as notes.example.com or a router's nas.lan or nas.fritz.box. The server refuses any other, apart from an address or a local name such as localhost.
- STET_BEHIND_PROXY=https says that a proxy in front of it handles TLS. With no proxy, as on a local network, set it to `none`. Passwords and cookies then travel unencrypted.
- DATA is the folder that it saves in, which has to be on a disk that lasts. Only one server can use it at a time. After the first start, set DATA_THERE=1, so that it won't start empty if that disk is missing.
- ADMIN_EMAIL and ADMIN_PASSWORD add an admin. Use an address that's yours, since its mail can reset the password. If no admin can sign in, a new address adds another.
- SMTP is the mail relay's HOST:PORT, and SMTP_LOGIN is user:password@HOST if it needs a login. MAIL_FROM is the sender's address, and SITE_URL is where a mail's links lead.

A monitor can ask for /healthz to see that it's up.

To back it up, stop the server, copy the whole DATA folder, and start it again. Never copy the folder while the server is running. To restore, stop the server and point DATA at a copy of the backup. Take a backup before each upgrade, since an older release may refuse data that a newer one has saved.

With Stet's extra tools, which this copy lacks, `stet release --verify` also verifies the build. `stet deploy docker` then adds a Dockerfile and out/backup, which you run as `out/backup --from FOLDER --to NEW_FOLDER` in place of copying by hand.
