# Support After Upstream Ends

A planner for the long-term support of a server distribution. A release lead enters the editions, and the month through which each is promised. Maintainers list the package versions in them, and when upstream stops fixing each. The app charts the months that the group carries each version alone, maintainers pledge stretches of those, and the lead can preview the gaps that extending an edition would open, and the pledges that it would call on. To line up cover first, the lead proposes the extension, and maintainers offer months for it, which become their pledges if it goes ahead. NOTES.md has the rules.

## Starting it
    ADMIN_EMAIL=you@example.com ADMIN_PASSWORD=a-password stet run --watch

Open http://127.0.0.1:8081, and sign in with those, as the first release lead. Invite maintainers from People. Until mail is set up, each invitation's link is printed in the terminal. The server also starts with no settings, but then nobody can sign in. Any lead can demote or disable another.

To check a change, run `stet prove --thorough` and `stet test --thorough --scripts`. The tests need Node 22.15 or later, Chromium and Python 3.

## Limits
- Absences that ended before this app began to save them weren't recorded, so their months still show as pledged. One that was under way then is kept from its first month.
- An invitation that was sent before this app began to save its sender belongs to no lead, so it stays when that lead is disabled or given another role. Withdraw it on People, or send it again to make it yours. Its link lasts a week in any case.
- In names, letters that only look alike count as different. So "Ann" with a Cyrillic А is another name than "Ann". A new name is refused only for a control character, a character that sets the direction of text, a blank Braille cell, or having nothing visible. So other look-alikes get through, such as a mark that's too small to see, a symbol that a font draws as blank, or a right-to-left letter that reorders the numbers beside it.
- Names that were saved before those were refused stay as they are, so they can still read as another until someone changes them.
- The page fetches the whole plan and works out its own charts, which suits up to a few thousand package versions. A promise can't be changed if the versions that it affects, the pledges that it calls on and the offers that it takes up come to more than about 100,000, since that's too much for one request. Taking up 20,000 offers takes the server about a second.
- Removing an edition takes the server under a second for 100,000 leftovers, and about two for 300,000. With 400,000 it's refused for memory, and nothing is saved.

## What's proved
A pledge doesn't cover the time in which its maker isn't a working maintainer. That time is a *lapse*, and once they're back, its months are saved as an *absence*. A pledge's months are *spare* if we don't carry its version alone in them.

For every change that the server can make (src/state.stet):
- Only a maintainer can make, change or withdraw a pledge, and only their own. The one exception is that extending an edition can make a pledge of months that were offered for it, if their maker hasn't lapsed.
- Only a release lead can change an edition. So extending one never touches a pledge that was already made.
- Removing an edition never removes a version that another edition has, or one that was in none.
- Only a release lead can make, move or end a proposal. It's made or moved only to a month that's later than the promise and hasn't passed, and it ends if that promise is changed or removed.
- Only a maintainer can make an offer, in their own name, for months that its proposal adds and that they haven't pledged or offered for it. It's never edited, and goes only when they withdraw it or its proposal ends. None outlives its proposal, and its version can't be removed or given a different name.
- A new pledge is for months that are left to carry, and that its maker hasn't already pledged for that version.
- A pledge never gets longer or moves to another version, and its version can't be removed or given a different name.
- A pledge that's shortened or removed keeps exactly its months that have passed.
- A lapse is dated the month in which it's saved, and keeps that date until it's ended. If that person has a pledge, exactly the months that passed meanwhile are then saved as an absence, and nothing else changes an absence.
- Nobody is given a name that someone else has.
- No person, edition, package or version is given a name that the app's check for hidden characters refuses.
- Only a maintainer or a lead can change a package version.
- The history is never edited, though it shows its authors under their present names.

For particular requests (src/):
- The plan that's read has each saved edition, version and proposal once, and no others. Each version has just its own editions, pledges and offers, as they're saved. Each pledge has its maker's lapse and absences, and an offer counts unless its maker has lapsed. So the gaps in it are those in the saved rows.
- A pledge or an offer is saved only if its version still has the name that its maker's page sent. If it has, a pledge that the rules allow is accepted, as it was asked for. Its maker can withdraw it until it's over, while they're a maintainer.
- Recording that someone with a pledge has left or come back never changes which past months they were away in.
- A person's name is refused only if it's someone else's and not already theirs, or if it's changed and fails the check for hidden characters. The name that's picked for a new first lead is free.
- A promise is changed only if the preview that the lead's page sent is that of the plan as it's saved now. The new pledges are then exactly the stretches that the preview lists, with their offers' makers and notes. The gaps from the present month on are those that it foresaw, unless the clock has been put back into someone's absence. That edition's proposal and offers are gone, and nothing else in the plan changes.
- Removing an edition removes its proposal, its offers and its leftovers. Those are the versions that are in it alone, and have no pledge, and no offer for another proposal. Its other versions only leave that edition, and nothing else in the plan changes.
- A removal is accepted exactly when a lead asks, and the edition, its number of offers and its leftovers are still those that their page sent. So exactly as many versions go as were sent. A refusal changes nothing.
- The page's way of finding the leftovers gives the same ones as the server's.
- Making, moving or dropping a proposal, and making or withdrawing an offer, change no edition, version, pledge or lapse. Offers that are accepted are saved as they were asked for.

For the figures, given a plan (share/):
- A version is carried alone from the month after upstream stops through the last promised month. Its gaps are exactly those of them that no standing pledge covers, and a pledge doesn't stand in its maker's lapse or absences. So every promised month to come has upstream, a pledge or a listed gap.
- Its months alone, pledged and in gaps are each counted once, however many editions share it or people pledge it. So are the totals across versions, and each month's load. The percentage pledged is 100 only if there's no gap.
- An edition's own figures count just its own versions, through its own last month.
- The next gap is the soonest. A version's status and its calendar say "gap" exactly when there is one, and the timeline's years reach every promise that's still running.
- The calendar says "pledged by you" exactly when we carry that month alone and a pledge of yours stands in it.
- Given a maintainer's stretches, each bar of their workload has the right count, and no month is left out.
- A proposal's months are each counted once, as already pledged, or else as offered for it by someone who counts, or else as open. So are its totals.

For a preview, which counts from the present month on (share/preview.stet):
- It has each version whose gaps would change, once, with exactly the months that would open and close.
- It has each standing pledge whose spare months it would call on, once, with exactly those months, and no other pledge.
- It has each offer that it would take up, once, with exactly those months, and no other offer. They're only months that were offered, and only in an extension of that offer's edition.
- The months in gaps now, plus those that it opens, less those that it closes, are the months in gaps afterward.
- Extending closes a gap only in a month that it takes up, and shortening opens none.
- Its first new gap is the first month in which any extension would open one, allowing for offers. If it has none, no extension would.

Where the proofs stop:
- The rules on names are proved only for the app's own ways of comparing them and of finding hidden characters, which are only tested. Neither catches other look-alikes (see Limits).
- A request that's proved to be accepted can still be refused for its size (see Limits), or by the checks below.
- The proofs take the word of Stet's store and sign-in, and say nothing of a request that panics, as one does if the clock is outside 1990 to 2099.
- The rules for changes don't cover rows that an earlier release saved.
- That an extension pledges no month twice rests on nobody's offers overlapping. That's proved of every change, and checked of the saved rows at a start.

## What's checked at every save
These aren't proved. A change that breaks one is refused, and nothing is saved.
- A pledge or an offer has lapsed exactly when its maker isn't a working maintainer. The code that records a lapse is proved to leave one account right, and this check catches a change that skips it.
- An invitation that hasn't been accepted is a working lead's, if its sender was saved.
- Only a lead can record a lapse, or set someone else's name.
- A version is listed once, its editions exist, and no two editions have the same name. The proofs that a version counts once, and that the page finds the right leftovers, rest on this.

## What's only tested
- All that the screens draw, including which versions and months they pass to the proved sums, the makers and versions in a preview's lists of pledges and offers, who has offered a proposal's months, that bars don't hide each other, that a lane's label can be read, and the sentence on how far an edition could run.
- That the name which a page sends with a pledge or an offer is the one that its maker read.
- How many offers a question says will end, and that dropping or shortening is refused if that number has changed.
- That the question before removing an edition counts the same leftovers that the page then sends, how many it says will stay, and the count in the history.
- The timeline's search, the order of lists, a pledge's remark, and gathering each maintainer's stretches.
- Which characters a new name can't have, which is tried on all of Unicode, and that a refusal says why.
- Which spellings are the same name. A version that's listed under two different names, such as httpd and apache2, counts twice.
- That fair changes to editions, versions, proposals, offers and accounts are accepted, that a refused offer names its version, and reading a pasted list.
- That a new edition, version or proposal is saved as it was entered, and so is an edit of a version or a move of a proposal.
- That what's accepted is saved once, through lost replies, races and crashes, and is written to the history.
- That proposals, offers and refusing a name mail nothing, and that a store which already has two people of one name, or names with hidden characters, starts.
- That only a lead can invite someone, give a role or disable an account. That each invitation's sender is saved, that just a former lead's are withdrawn, and the count in the history.
- That a stranger sees nothing, and that only leads see email addresses. Everyone with an account may read the whole plan, so no table is private.

src/model.tests also compares the whole server with a plain model, over random changes as the months pass.

## Reading the code
- share/ has months, spans, and the sums on them. The server and the page both use it. Start at coverage.stet. Its lemmas are in share/proofs/.
- src/ is the server. state.stet has the data and its rules, and access.stet says who may do what. as_saved.stet says what reading the plan has to give, and what an extension or a removal has to save. Its lemmas are in src/proofs/.
- site/src/ is the page, with a file for each screen.

Its tables, dialogs, menus, toasts and tooltips are Stet's. The timeline and the calendar are drawn by hand, since Stet has no chart, and extra/data_table is for rows of records. A version's editions are checkboxes and not a combobox's MultiSelect, since there are few enough to show them all. A pledge's months are picked in the calendar and not with widgets/range_slider, so that the gaps show as they're picked.

## Putting it online
Stet's pages are experimental, and `stet doc KNOWN.pages` lists their known bugs.

For a hosting service, run `stet release --verify --target x86_64-linux-gnu` and then `stet deploy docker`, which adds a Dockerfile and out/backup. Ship everything in out/, and give it these settings. `stet doc DEPLOY BACKUPS` has the rest.
- HOST=0.0.0.0 serves other machines, and PORT is 8080 by default. HOSTS lists the names that people call it by, separated by commas, such as notes.example.com or a router's nas.lan or nas.fritz.box. The server refuses any other, apart from an address or a local name such as localhost.
- STET_BEHIND_PROXY=https says that a proxy in front of it handles TLS. With no proxy, as on a local network, set it to `none`. Passwords and cookies then travel unencrypted.
- DATA is the folder that it saves in, which has to be on a disk that lasts. After the first start, set DATA_THERE=1, so that it won't start empty if that disk is missing. Back it up with `out/backup --from FOLDER --to NEW_FOLDER`, and never with cp. Once an absence, a proposal, an offer or an invitation's sender has been saved, a release from before those won't start on that folder.
- ADMIN_EMAIL and ADMIN_PASSWORD add a release lead. Use an address that's yours, since its mail can reset the password. If no lead can sign in, a new address adds another.
- SMTP is the mail relay's HOST:PORT, and SMTP_LOGIN is user:password@HOST if it needs a login. MAIL_FROM is the sender's address, and SITE_URL is where a mail's links lead.
