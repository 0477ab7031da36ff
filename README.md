# Fill My Empty Summer

A sublet board. A tenant posts the dates when their room will be empty, its rent and the cleaning days between guests. Seekers pick nights on its calendar and offer a total price. The tenant sees the best-paying set of offers charted against their rent, and what choosing any other offer would cost them. They accept offers one at a time, and the suggestion rebuilds around those. The two then get each other's email address, and settle the payment themselves. NOTES.md has the rules and the open questions.

    stet run --watch                  # serves it at http://127.0.0.1:8081, and prints any mail
    stet prove --thorough             # proves the claims
    stet test --thorough --scripts    # needs Node 22.15 or later, and Python 3

To try it, join as two people in two browsers. Anyone can join, with a code that's mailed to them. Staff can invite and disable members, and take a room off the board. Admins also give roles, and can demote or disable each other.

## What's proved
- **The planner's set brings in the most.** It keeps to the room's dates, the accepted stays and the cleaning gaps, and no other such set has a higher total (src/planner.stet). Handing it the waiting offers, and showing its answer, are only tested.
- **Accepted stays never overlap,** lose their cleaning days or fall outside the room's dates, whichever mutation is called, with whatever arguments (src/state.stet and src/rules.stet). That's checked on every write too. That an offer which fits can be accepted is only tested.
- **Only its tenant edits a room or answers its offers,** though staff can take it off the board. Only its seeker makes, reprices or withdraws an offer, and an accepted stay's dates and price never change.
- **A saved price is read by just one function,** which refuses any user but that offer's seeker and the room's tenant (src/access.stet). The board and a room's listing are the same whatever anyone's price is (src/secrecy.stet). That the other routes pass the real caller and give no hint of a price is only tested.

The proofs are about calls that return, and take Stet's store on trust.

## What's only tested
Everything else, including the rent and the other figures, every screen and chart, refusing a price that has changed since it was seen, who sees an email address, and the mail. The scenes cover old screens, races, lost replies, crashes and dates that have passed. test/busiest_room.sh runs a year-long room with 200 offers through the built server.

## Finding your way
Start at src/state.stet for the data, src/access.stet for who may do what, and src/planner.stet for the suggestion. The page starts in site/src/app.stet, and share/ has the sums on dates and money that both sides use.

The page uses Stet's look, data table, pagination, dialogs, toasts, tooltips and icons. The charts and the calendar are drawn by hand, since there's no part for them. It leaves out uploads, so rooms have no photos: a photo can say where an empty home is, and this copy of Stet lacks the packages that remove that.

## Putting it online
Stet's pages are experimental, and `stet doc KNOWN.pages` lists their known bugs.

For a hosting service, run `stet release --verify --target x86_64-linux-gnu` and then `stet deploy docker`, which adds a Dockerfile and out/backup. Ship everything in out/, and give it these settings. `stet doc DEPLOY BACKUPS` has the rest.
- HOST=0.0.0.0 serves other machines, and PORT is 8080 by default. HOSTS lists the names that people call it by, separated by commas, such as notes.example.com or a router's nas.lan or nas.fritz.box. The server refuses any other, apart from an address or a local name such as localhost.
- STET_BEHIND_PROXY=https says that a proxy in front of it handles TLS. With no proxy, as on a local network, set it to `none`. Passwords and cookies then travel unencrypted.
- DATA is the folder that it saves in, which has to be on a disk that lasts. After the first start, set DATA_THERE=1, so that it won't start empty if that disk is missing. Back it up with `out/backup --from FOLDER --to NEW_FOLDER`, and never with cp.
- ADMIN_EMAIL and ADMIN_PASSWORD add an admin. Use an address that's yours, since its mail can reset the password. If no admin can sign in, a new address adds another.
- SMTP is the mail relay's HOST:PORT, and SMTP_LOGIN is user:password@HOST if it needs a login. MAIL_FROM is the sender's address, and SITE_URL is where a mail's links lead.
