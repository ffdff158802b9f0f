# Support After Upstream Ends

This web app is for a group that promises years of support for a server distribution. The software in it often loses its *upstream*, the original authors' fixes, before that promise ends. The group then carries it alone. The app finds those months, lets maintainers pledge to cover them, and shows the release lead what a longer promise would cost.

## A first plan
Start the server in this folder. It saves its data in data/, and the figures below are for a new one.

    ADMIN_EMAIL=you@example.com ADMIN_PASSWORD=a-password stet run

The example's months are far in the future, so that it gives the same figures whenever you try it.

1. Open http://127.0.0.1:8080, and sign in with that address and password. You're the first release lead.
2. On **Editions**, press **Add an edition**. Call it `Basalt`, promise it through `2090-12`, and press **Add**.
3. On **People**, press **Invite someone**, and invite `Ann` at `ann@example.com` as a maintainer. Mail isn't set up, so her link is printed in the terminal.
4. Open that link, set the password `anns-password`, press **Sign in with it**, and sign in as Ann.
5. On **Editions**, open Basalt and press **Add versions**. Paste `openssl 3.0 2089-12`, which says that upstream fixes that version through December 2089, and press **Add them**. Basalt now has **12** months to carry alone, and all **12** are in gaps, since nobody has pledged them.
6. Open openssl 3.0, enter the months from `2090-01` through `2090-08`, and press **Pledge these months**. The **Timeline** now has **12** months to carry alone, **8** pledged and **4** in gaps. The next gap is in **Sep 2090**.
7. On **Editions**, press **Preview an extension**, which tries one more year. Ann's pledge doesn't get longer, so that would put **12** months in new gaps, in **1** version, and make **16** in all. Nothing has changed yet, and only a lead can go ahead.

A few more things happen as a plan grows:
- To line up cover first, a lead *proposes* an extension, and maintainers *offer* months for it. If the edition is extended, the offers are *taken up*, which makes them pledges.
- If an edition is shortened, or upstream carries on for longer, some pledged months aren't needed. They're *spare*, and still pledged. A preview lists those that an extension would need again.
- If a maintainer is disabled or given another role, their pledges and offers *lapse*, and cover nothing until they're back. The months that they missed are kept as an *absence*.
- Removing an edition also removes its *leftovers*. Those are the versions that no other edition has, unless they have a pledge, or an offer for another edition.

NOTES.md has the exact rules, and who may do what.

## Limits
- Absences that ended before this app began to save them weren't recorded, so their months still show as pledged. One that was under way then is kept from its first month.
- An invitation that was sent before this app began to save its sender belongs to no lead, so it stays when that lead is disabled or given another role. Withdraw it on People, or send it again to make it yours. Its link lasts a week in any case.
- In names, letters that only look alike count as different. So "Ann" with a Cyrillic А is another name than "Ann". A new name is refused only for a control character, a character that sets the direction of text, a blank Braille cell, or having nothing visible. So other look-alikes get through, such as a mark that's too small to see, a symbol that a font draws as blank, or a right-to-left letter that reorders the numbers beside it.
- Names that were saved before those were refused stay as they are, so they can still read as another until someone changes them.
- The page fetches the whole plan and works out its own charts, which suits up to a few thousand package versions. A promise can't be changed if the versions that it affects, the spare pledges that it needs again and the offers that it takes up come to more than about 100,000, since that's too much for one request. Taking up 20,000 offers takes the server about a second.
- Removing an edition takes the server under a second for 100,000 leftovers, and about two for 300,000. With 400,000 it's refused for memory, and nothing is saved.
- A pasted list that gives one new version two different months is refused as "already listed", though it isn't.
- Semicolons don't separate pasted columns. A line that uses them is refused, or else they become part of its names, so use spaces, commas or tabs.
- Moving a word between a version's package and its number leaves a history entry that doesn't say what changed.
- In a window that's about 800 pixels wide, a lead's header runs off the side.
- A store from an early release may have two versions whose titles read the same. The server won't start on it until one is renamed or removed in the release that saved it.

## What's proved
`stet prove` shows that these hold for every input.

**No change that the server can make breaks these rules** (src/state.stet and src/rules/).
- Only a release lead can change an edition or a proposal. Only a maintainer or a lead can change a package version.
- Only a maintainer can make, change or withdraw a pledge, and only their own. The one exception is that an extension can make a pledge of months that were offered for it, if the offer hasn't lapsed.
- A new pledge is for months that are left to carry, and that its maker hasn't already pledged for that version. It never gets longer or moves to another version, and withdrawing it keeps exactly its months that have passed.
- A proposal is made or moved only to a month that's later than the promise and hasn't passed. It ends if that promise is changed or removed.
- Only a maintainer can make an offer, in their own name, for months that its proposal adds and that they haven't pledged or offered for it. It's never edited, it goes only when they withdraw it or its proposal ends, and it never outlives that proposal.
- A version that has a pledge or an offer can't be removed or renamed. Removing an edition never removes a version that another edition has, or one that was in none.
- A lapse is dated the month in which it's saved, and keeps that date. When it ends for someone with a pledge, exactly the months that passed are saved as an absence, and nothing else changes an absence.
- Nobody is given a name that someone else has, and no new name fails the app's check for hidden characters.
- The history is never edited, though it shows its authors under their present names.

**These requests do what they say** (src/specs/, and the claims on each request).
- The plan that the page reads has just the saved editions, versions, pledges, offers and proposals, once each, with their makers' lapses and absences. So the gaps in it are those in the saved rows.
- A pledge or an offer is saved as it was asked for, and only if its version still has the name that the page sent. A pledge that the rules allow is accepted, and its maker can withdraw it until it's over, while they're a maintainer.
- A promise is changed only if the preview that the lead's page sent is still true. The new pledges are then exactly the offered months that it listed. The gaps from the present month on are those that it foresaw, unless the clock has been put back into someone's absence. The edition's proposal and offers are gone, and nothing else in the plan changes.
- An edition is removed exactly when a lead asks, and the edition, its number of offers and its leftovers are still those that their page sent. The page finds the same leftovers as the server. Those go, with the proposal and its offers, and the other versions only leave that edition. Nothing else in the plan changes, and a refusal changes nothing.
- Making, moving or dropping a proposal, and making or withdrawing an offer, change no edition, version, pledge or lapse.
- Recording that someone with a pledge has left or come back never changes which past months they were away in.
- A person's name is refused only if it's someone else's, or if it's changed and fails the check for hidden characters. The name that's picked for a new first lead is free.

**The figures are right for the plan that they're given** (share/).
- A version is carried alone from the month after upstream stops through the last promised month. Its gaps are exactly those of these months that no pledge covers, and a pledge covers nothing in its maker's lapse or absences.
- Each month of a version is counted once, however many editions share it or people pledge it, in its own figures, the totals and each month's load. The percentage pledged is 100 only if there's no gap.
- An edition's own figures count just its own versions, through its own last month.
- The next gap is the soonest, and the timeline's years reach every promise that's still running. A version's status and its calendar say "gap" exactly when there is one. The calendar says "pledged by you" exactly when your pledge covers a month that's carried alone.
- Given a maintainer's stretches of months, each bar of their workload has the right count, and no month is left out.
- Each month that a proposal adds is counted once: as already pledged, or else as offered by a working maintainer, or else as open.

**A preview is exact, from the present month on** (share/preview.stet).
- It has just the gaps that would open and close, the spare months that would be needed again, and the offered months that would be taken up. It lists each version, pledge and offer once.
- The months in gaps now, plus those that it opens, less those that it closes, are the months in gaps afterward.
- Shortening opens no gap. Extending closes one only by taking up an offer, and takes up only months that were offered for that edition.
- Its first new gap is the first month in which any extension would open one, allowing for offers. If it has none, no extension would.

### Where the proofs stop
- The rules on names are proved only for the app's own ways of comparing them and of finding hidden characters, which are only tested. Neither catches other look-alikes (see Limits).
- A request that's proved to be accepted can still be refused for its size (see Limits), or by the checks below.
- The proofs take the word of Stet's store and sign-in, and say nothing of a request that panics, as one does if the clock is outside 1990 to 2099.
- The rules for changes don't cover rows that an earlier release saved.
- That an extension pledges no month twice rests on nobody's offers overlapping. That's proved of every change, and checked of the saved rows at a start.

## What's checked at every save
These aren't proved. A change that breaks one is refused, and nothing is saved.
- A pledge or an offer has lapsed exactly when its maker isn't a working maintainer. The code that records a lapse is proved to leave one account right, and this check catches a change that skips it.
- An invitation that hasn't been accepted is a working lead's, if its sender was saved.
- Only a lead can record a lapse, or set someone else's name.
- A version is listed once, its editions exist, and no two editions have the same name. The proofs that a version counts once, and that the page finds the right leftovers, rest on this.

## What's only tested
- All that the screens draw is only tested. That includes which versions and months they pass to the proved sums, the names in their lists, the order of those lists, the timeline's search, and the sentence on how far an edition could run.
- So is what the page sends back. Tests check that a pledge or an offer carries the name that its maker read, and that a question counts the right offers and leftovers.
- Tests check that dropping a proposal or shortening an edition is refused if its number of offers has changed.
- Tests check which characters a new name can't have, on all of Unicode, and which spellings are the same name. A version that's listed under two different names, such as httpd and apache2, counts twice.
- Tests check that fair changes to editions, versions, proposals, offers and accounts are accepted and saved as they were entered, that a pasted list is read rightly, and that a refusal says why.
- Tests check that what's accepted is saved once, through lost replies, races and crashes, and is written to the history.
- Tests check that only a lead can invite someone, give a role or disable an account, and that just a former lead's invitations are withdrawn.
- Tests check that a stranger sees nothing, and that only leads see email addresses. Everyone with an account may read the whole plan, so no table is private.
- Tests check that proposals, offers and a refused name mail nothing, and that the server starts on an earlier release's store that has shared names or hidden characters.

src/model.tests also compares the whole server with a plain model, over random changes as the months pass. src/readme.tests follows the example above.

## Working on it
Use `stet run --watch` in place of `stet run` to see your edits as you make them, at http://127.0.0.1:8081. To check a change, run `stet prove --thorough` and `stet test --thorough --scripts`. The tests need Node 22.15 or later, Chromium and Python 3.

- share/ has months, names, and the sums on them, which the server and the page both use. Start at coverage.stet.
- src/ is the server. state.stet has the data, rules/ has the rules that every change has to pass, and access.stet says who may do what. specs/ says what reading the plan, extending an edition and removing one have to do.
- site/src/ is the page, with a file for each screen and others for the parts that they're made of.
- Longer lemmas are in a folder called proofs/, beside the code that they're about.

The page's tables, dialogs, menus, toasts and tooltips are Stet's. The timeline and the calendar are drawn by hand, since Stet has no chart, and extra/data_table is for rows of records. A version's editions are checkboxes and not a combobox's MultiSelect, since there are few enough to show them all. A pledge's months are picked in the calendar and not with widgets/range_slider, so that the gaps show as they're picked.

## Putting it online
Stet's pages are experimental, and `stet doc KNOWN.pages` lists their known bugs.

For a hosting service, run `stet release --verify --target x86_64-linux-gnu` and then `stet deploy docker`, which adds a Dockerfile and out/backup. Ship everything in out/, and give it these settings. `stet doc DEPLOY BACKUPS` has the rest.
- HOST=0.0.0.0 serves other machines, and PORT is 8080 by default. HOSTS lists the names that people call it by, separated by commas, such as notes.example.com or a router's nas.lan or nas.fritz.box. The server refuses any other, apart from an address or a local name such as localhost.
- STET_BEHIND_PROXY=https says that a proxy in front of it handles TLS. With no proxy, as on a local network, set it to `none`. Passwords and cookies then travel unencrypted.
- DATA is the folder that it saves in, which has to be on a disk that lasts. After the first start, set DATA_THERE=1, so that it won't start empty if that disk is missing. Back it up with `out/backup --from FOLDER --to NEW_FOLDER`, and never with cp. Once an absence, a proposal, an offer or an invitation's sender has been saved, a release from before those won't start on that folder.
- ADMIN_EMAIL and ADMIN_PASSWORD add a release lead. The server starts without them, but nobody can sign in to a new one. Use an address that's yours, since its mail can reset the password. If no lead can sign in, a new address adds another.
- SMTP is the mail relay's HOST:PORT, and SMTP_LOGIN is user:password@HOST if it needs a login. MAIL_FROM is the sender's address, and SITE_URL is where a mail's links lead.
