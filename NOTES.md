# Notes

## Open questions
There are none.

## Rules that must always hold
| Who | May see | May do |
|-|-|-|
| A stranger | Nothing | Nothing. People join by a lead's invitation |
| An observer | The whole plan, its history, previews, proposals and offers | Change nothing in the plan |
| A maintainer | The same | List, edit and remove package versions. Make and withdraw their own pledges and offers |
| A release lead | The same, and people's email addresses | List, edit and remove package versions. Add, rename, extend, shorten and remove editions. Make, move and drop proposals. Invite people, give roles and disable accounts |

- We carry a version alone from the month after upstream stops through the last month promised for any edition that has it. An edition has no first month, so that may be before it came out.
- A version counts once a month, however many editions share it, and however many people pledge it.
- A package version is listed only once.
- A gap is a month that we carry alone and that no pledge covers.
- Only a maintainer can make a pledge or an offer, and only in their own name. A lead can't, so someone who does both jobs needs an account for each. An offer is a pledge given in advance, and taking it up is the only way in which a lead's act starts a pledge.
- Nobody else can change or withdraw my pledge, not even by removing an edition, or by removing or renaming its version.
- Nobody, not even a lead, can rename a version that has a pledge or an offer. To mend a typo, the right name is listed and pledged afresh.
- My pledge or offer is saved only for the version whose name I read.
- My pledge never gets longer, and never moves to another version. Extending an edition doesn't touch it.
- I can pledge only months that we carry alone, and that haven't passed.
- I can't pledge a month of a version twice, though someone else may pledge it too.
- Withdrawing my pledge keeps exactly its months that have passed.
- A pledge has lapsed exactly when its maker isn't a working maintainer, from the month in which they stopped being one. It stays on record, and counts again if they come back.
- A month that passed while I was away never shows as covered by me. My pledge covers a month that has passed only if I was a working maintainer at its end, and the present month and later ones only if I'm one now.
- Two searches that differ only in spaces at their ends, or in the length of a run of spaces, give the same timeline.
- Only a release lead can change an edition, and a preview changes nothing.
- A preview has every gap that the change would open or close from the present month on, and no others.
- Before extending, the lead is shown every spare month that the extension would call on, and no others. Those are the months of a pledge that hasn't lapsed, from the present one on, that we don't carry alone now and would afterward.
- An edition has one proposal at most. It's made or moved only to a month that's later than the promise and hasn't passed, and moving it changes no offer.
- A proposal adds the months, from the present one on, that we don't carry alone now and would afterward. Each counts once, as already pledged, or else as offered, or else as open.
- I can offer only months that the proposal adds, and that I haven't pledged, or offered for the same proposal. Someone else may have.
- Only I can withdraw my offer, and its version can't be removed. It counts only while I'm a working maintainer.
- Someone who is no longer a maintainer can't withdraw their offer. It counts again if they come back.
- My offer holds me to nothing until its own edition is extended, and then only to months that I offered.
- Until then, proposals and offers change no pledge, gap or figure of the plan.
- Any extension ends its edition's proposal, and takes up the offers that count. It takes the months that haven't passed, that come after upstream stops and within the new promise, and that their maker hasn't pledged, if the version is still in that edition. Each unbroken stretch of an offer is a new pledge, with the offer's note. The rest binds nobody.
- After an extension, the gaps and new pledges are exactly those that its preview showed.
- Dropping a proposal, or shortening or removing its edition, ends it and all its offers for good.
- Removing an edition never removes a version that another edition has.
- An edition and its leftovers go together or not at all, and exactly as many versions go as the question said. Its leftovers are the versions that are in it and no other, apart from those that the next rule keeps.
- A version that only a removed edition had stays listed, in no edition, if it has a pledge, or an offer for another edition's proposal. An offer for the removed edition's own proposal ends with it, and keeps nothing listed.
- Nobody can take a name that someone else has, even someone who's only invited or is disabled. A refusal changes and mails nothing.
- A new or changed name of a person, edition, package or version has something visible in it. It has no control character, no character that only sets the direction of text, and no blank Braille cell. The refusal says why. A name that's already saved stays, and never stops the server from starting.
- Once someone is no longer a working lead, no invitation of theirs lets anyone in, unless it's from before senders were recorded.
- The history is never edited.

## Other rules that a user would notice
- Months are those of UTC, from January 1990 to December 2099. The present month hasn't passed.
- Totals and lists of gaps count from the present month on. The timeline begins with this year's January, and charts only versions with months left to carry, so its past months leave out those that have run out. A version's own page shows its past months too, unless it's in no edition.
- The timeline's search counts a run of spaces in a name as one too. If no listed version matches it, the timeline says so in place of "Nothing is left open". One that another filter hides, or that has nothing to carry, still counts as a match.
- A link to the timeline of an edition that has been removed shows all editions, and says why. One with "Pledged by you" shows the reader's own pledges, even if they aren't a maintainer.
- An edition's own figures stop at its last month, even for a version that a later edition needs for longer.
- An edition can't be given a last month that has passed, though one that has ended can be extended. The months since it ended are then promised too, and the preview doesn't count their gaps. They show as covered by a pledge that has them, if its maker was working, though they were spare at the time.
- A promise isn't changed if the gaps that it would open or close, the spare months that it would call on, or the offered months that it would take up, differ from those that the lead was shown.
- Names that differ only in capitals, spacing or invisible characters are the same name, for people, editions and package versions. A version's name is its package and its number together, so "Java", "8 LTS" is the same as "Java 8", "LTS". A blank Braille cell in a name that was saved earlier makes it another name.
- If either a version's package or its number is changed, both have to be free of the characters that a new name can't have. Spaces and tabs at their ends are dropped first.
- A pasted line with such a character is refused even if it would share a listed version, unless its package and number are exactly those that are listed.
- A list of pledges gives each one's months as they were pledged. The calendar and the charts show which of them it covered.
- In the timeline and a preview, a version number of up to 12 characters always shows, and its package is cut short instead. With a longer one, the label is cut at its end. Pointing at any lane's label gives its whole name.
- In a chart, pledges and offers that overlap are drawn one below another, so that each one's end shows.
- A pledge that's over can't be withdrawn.
- If upstream carries on for longer, or an edition is shortened or removed, pledges stay as they were made. A pledge's remark says how many of its months are spare, and that they're still pledged and will count if they're needed again.
- Only an extension warns that it calls on spare months. An earlier upstream date, or putting a version in an edition that runs for longer, makes them count again with no preview.
- The question before extending says how many pledges it calls on and how many offers it takes up, if there are any. It doesn't count those that it ends without taking up.
- An extension closes a gap if it takes up an offer of a month that another edition has since made one. The preview says so.
- The question before dropping a proposal, or shortening or removing its edition, counts all its offers, even those that don't count. If that number changes before the lead answers, they're refused and have to look again, but not if one offer has only replaced another.
- A proposal whose month has passed adds nothing, and stays until it's moved or ended.
- One stretch can be offered for several versions, which makes an offer for each. If any is refused, none is made, and the refusal names the version. A version stays ticked across the table's pages, but not if a search hides it, as it may once the version is renamed.
- If a ticked version has been renamed since it was ticked, the whole form is refused, with both names, until it's ticked afresh. A pledge is refused if its version's name isn't the one on its maker's page. New capitals or spacing, or a change to another field, refuse neither.
- An offer is withdrawn whole, even if some of its months have passed. A withdrawal that comes after the extension is told only that the proposal has ended, and the pledge stands.
- The history records proposals, offers, and each offer that's taken up. Nothing about them is mailed.
- A version that has any pledge on record can't be removed, but it can be taken out of every edition.
- The question before removing an edition says how many versions will go, or that none will, and how many stay only for their pledges or offers. If those that would go aren't the same ones when the lead answers, they're refused and have to look again. One that has only been edited or renamed is still the same one.
- A version that goes with its edition can be listed afresh. The history has one entry for the removal, which says how many went.
- A version that's in no edition stays until it's removed by hand. Shortening an edition, its running out, and taking a version out of its last edition remove nothing.
- A pasted list is added whole or not at all. It never changes the upstream date of a version that's already listed.
- A pasted line that has tabs or commas needs exactly three columns that aren't empty, which may be in quotes. In any other line, the last word is the month, the one before it is the version, and the rest are the package. A line that begins with `#` is skipped.
- If two people change a version's editions at once, the later one keeps either their own ticks or the other's, and not both.
- Anyone can change their own name, and their pledges and changes are then shown under the new one. A name inside one of the history's sentences stays as it was written.
- A name is free as soon as its owner takes another, or their invitation is withdrawn.
- Two people who already had one name may both keep it, and change its capitals or spacing. Once one of them takes another, they can't go back while the other has it.
- When a lead is disabled or given another role, each invitation of theirs that hasn't been accepted is withdrawn, as if by hand. Coming back restores none. The history says how many, if there were any, and has nothing else about invitations.
- An invitation is that of the lead who sent it last. Changing the invited person's role, or their asking for the link again, doesn't make it anyone else's.
- A lead who's added by ADMIN_EMAIL is called "Release lead", or if that's taken, the first of "Release lead 2", "Release lead 3" and so on that's free.
