# Support After Upstream Ends

A planner for the long-term support of a server distribution. A release lead enters the editions, and the month through which each is promised. Maintainers list the package versions in them, and when upstream stops fixing each. The app charts the months that the group carries each version alone, maintainers pledge stretches of those, and the lead can preview the gaps that extending an edition would open. NOTES.md has the rules.

## Starting it
    ADMIN_EMAIL=you@example.com ADMIN_PASSWORD=a-password stet run --watch

Open http://127.0.0.1:8081, and sign in with those, as the first release lead. Invite maintainers from People. Until mail is set up, each invitation's link is printed in the terminal. The server also starts with no settings, but then nobody can sign in. Any lead can demote or disable another.

To check a change, run `stet prove --thorough` and `stet test --thorough --scripts`. The tests need Node 22.15 or later, Chromium and Python 3.

## What's proved
For every change that the server can make (src/state.stet):
- Only a maintainer can make, change or withdraw a pledge, and only their own.
- Only a release lead can change an edition. So extending one never touches a pledge.
- A pledge never gets longer or moves to another version, and its version can't be removed.
- Only a maintainer or a lead can change a package version.

For any one version, given its editions and pledges (share/):
- It's carried alone from the month after upstream stops through the last promised month, and those months are counted once, however many editions share it.
- Its gaps are exactly those of them that no standing pledge covers, with none listed twice. So every promised month to come has upstream, a pledge or a listed gap.
- The gaps that a preview opens in it are exactly the months to come that would be newly carried alone, and that nobody has pledged.
- The check on a new pledge passes exactly when all of its months are left to carry, and its maker hasn't already pledged any of them.

## What's only tested
- Reading a version's editions and pledges from the store, totals across versions, and all that the screens draw.
- That what's allowed is then saved, once, through lost replies, races and crashes.
- That a stranger sees nothing, and that only leads see email addresses. Everyone with an account may read the whole plan, so no table is private.
- Lapsed pledges, what a withdrawal keeps, the gaps that shortening closes, and the refusal of a preview that's out of date.

The store also checks, at every save, that a new pledge is for months that are left to carry, that a version is listed once, and that its editions exist. It's proved that the history is never edited, but only tested that changes are written to it.

## Reading the code
- share/ has months, spans, and the sums on them. The server and the page both use it. Start at coverage.stet.
- src/ is the server. state.stet has the data and its rules, and access.stet says who may do what.
- site/src/ is the page, with a file for each screen.

The page fetches the whole plan and works out its own charts, which suits up to a few thousand package versions.

Its tables, dialogs, menus, toasts and tooltips are Stet's. The timeline and the calendar are drawn by hand, since Stet has no chart, and extra/data_table is for rows of records. A version's editions are checkboxes and not a combobox's MultiSelect, since there are few enough to show them all. A pledge's months are picked in the calendar and not with widgets/range_slider, so that the gaps show as they're picked.

## Putting it online
Stet's pages are experimental, and `stet doc KNOWN.pages` lists their known bugs.

For a hosting service, run `stet release --verify --target x86_64-linux-gnu` and then `stet deploy docker`, which adds a Dockerfile and out/backup. Ship everything in out/, and give it these settings. `stet doc DEPLOY BACKUPS` has the rest.
- HOST=0.0.0.0 serves other machines, and PORT is 8080 by default. HOSTS lists the names that people call it by, separated by commas, such as notes.example.com or a router's nas.lan or nas.fritz.box. The server refuses any other, apart from an address or a local name such as localhost.
- STET_BEHIND_PROXY=https says that a proxy in front of it handles TLS. With no proxy, as on a local network, set it to `none`. Passwords and cookies then travel unencrypted.
- DATA is the folder that it saves in, which has to be on a disk that lasts. After the first start, set DATA_THERE=1, so that it won't start empty if that disk is missing. Back it up with `out/backup --from FOLDER --to NEW_FOLDER`, and never with cp.
- ADMIN_EMAIL and ADMIN_PASSWORD add a release lead. Use an address that's yours, since its mail can reset the password. If no lead can sign in, a new address adds another.
- SMTP is the mail relay's HOST:PORT, and SMTP_LOGIN is user:password@HOST if it needs a login. MAIL_FROM is the sender's address, and SITE_URL is where a mail's links lead.
