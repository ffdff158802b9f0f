# Notes

## Open questions
There are none.

## Rules that must always hold
| Who | May see | May do |
|-|-|-|
| A stranger | Nothing | Nothing. People join by a lead's invitation |
| An observer | The whole plan, its history, previews, proposals and offers | Change nothing in the plan |
| A maintainer | The same | List, edit and remove package versions. Make and withdraw their own pledges and offers |
| A release lead | The same, and people's email addresses | List, edit and remove package versions. Add, rename, extend, shorten and remove editions. Make, move and drop proposals. Invite people, give roles and disable accounts |

### Gaps and pledges
- We carry a version alone from the month after upstream stops through the last month promised for any edition that has it, even before that edition came out. A gap is such a month that no pledge covers.
- A version is listed once, and counts once a month, however many editions share it or people pledge it.
- Only a maintainer can make or withdraw a pledge or an offer, and only their own. A lead can't, so someone who does both jobs needs an account for each. Taking up an offer is the only way in which a lead's act starts a pledge.
- I can pledge only months that we carry alone, that haven't passed, and that I haven't already pledged for that version. Someone else may have.
- My pledge never gets longer or moves, and nothing that anyone else does changes it. Withdrawing it keeps exactly its months that have passed.
- My pledge or offer is only ever for the version whose name I read. It's refused if that has been renamed since, and once it's saved, nobody can rename or remove the version.
- My pledges and offers lapse exactly while I'm not a working maintainer. They stay on record, I can't withdraw them, and they count again if I come back. A month that has passed is covered by my pledge only if I was working at its end.

### Previews, proposals and offers
- A preview changes nothing. From the present month on, it has exactly the gaps that would open or close, the offered months that would be taken up, and the spare months that would be needed again, of pledges that haven't lapsed.
- A promise is changed only if the preview that the lead saw is still true, and the gaps and new pledges are then exactly those that it showed.
- An edition has one proposal at most. It's made or moved only to a month that's later than the promise and hasn't passed, and moving it changes no offer.
- A proposal adds the months, from the present one on, that we don't carry alone now and would afterward. Each counts once, as already pledged, or else as offered, or else as open.
- I can offer only months that the proposal adds, and that I haven't pledged, or offered for the same proposal. Someone else may have.
- Proposals and offers change no pledge, gap or figure until their own edition is extended, and I'm then held only to months that I offered.
- Any extension ends its edition's proposal, and takes up the offers that haven't lapsed. It takes the months that haven't passed, that come after upstream stops and within the new promise, and that their maker hasn't pledged, if the version is still in that edition. Each unbroken stretch is a new pledge, with the offer's note. The rest binds nobody.
- Dropping a proposal, or shortening or removing its edition, ends it and all its offers for good.

### Everything else
- An edition and its leftovers go together or not at all, and exactly as many versions go as the question said. Its leftovers are the versions that are in it and no other, and have no pledge, and no offer for another edition's proposal. Every other version stays listed, even in no edition.
- Nobody can take a name that someone else has, even someone who's only invited or is disabled. A refusal changes and mails nothing.
- A new or changed name of a person, edition, package or version has something visible in it. It has no control character, no character that only sets the direction of text, and no blank Braille cell, and the refusal says why. A name that's already saved with one stays, and doesn't stop the server from starting.
- Once someone is no longer a working lead, no invitation of theirs lets anyone in, even if they come back, unless it's from before senders were saved. An invitation is that of the lead who sent it last.
- Two searches that differ only in spaces at their ends, or in the length of a run of spaces, give the same timeline.
- The history is never edited.

## Other rules that a user would notice
### Months and charts
- Months are those of UTC, from January 1990 to December 2099. The present month hasn't passed.
- Totals and lists of gaps count from the present month on. The timeline begins with this year's January, and charts only versions with months left to carry. A version's own page shows its past months too, unless it's in no edition.
- The timeline's search counts a run of spaces in a name as one. If no listed version matches, it says so in place of "Nothing is left open". One that another filter hides, or that has nothing to carry, still matches.
- A link to the timeline of a removed edition shows all editions, and says why. One with "Pledged by you" shows the reader's own pledges, even if they aren't a maintainer.
- In a chart, a version number of up to 12 characters always shows, and its package is cut short instead. Pointing at a label gives its whole name. Pledges and offers that overlap are drawn one below another.

### Editions and pledges
- An edition can't be given a last month that has passed, though one that has ended can be extended. The months since it ended are then promised too. The preview doesn't count their gaps, and a pledge that has them covers them, though they were spare at the time.
- A list gives a pledge's months as they were pledged, and says how many are spare. Only an extension warns that spare months will count again, though an edit of the version can have the same effect.
- A pledge that's over can't be withdrawn. An offer is withdrawn whole. A withdrawal that comes after the extension is told only that the proposal has ended, and the pledge stands.
- The question before extending counts the pledges whose spare months it needs and the offers that it takes up, and says if it closes gaps that another edition has opened.
- The question before dropping a proposal, or shortening or removing its edition, counts all its offers, even lapsed ones. The lead is refused if that number changes before they answer.
- The question before removing an edition says how many versions go, and how many stay only for their pledges or offers. The lead is refused if other versions would go by the time they answer, but not if one has only been edited.
- A proposal whose month has passed adds nothing, and stays until it's moved or ended.
- One stretch can be offered for several versions, which makes an offer for each, or for none if one is refused. A version stays ticked across the table's pages, but not if a search hides it. One that's renamed has to be ticked afresh, and the refusal gives both names.

### Versions and names
- A version can always be taken out of every edition. It then stays listed until it's removed by hand.
- A pasted list is added whole or not at all, and never changes a listed version's upstream date. A line that has tabs or commas needs exactly three columns that aren't empty, which may be in quotes. In any other, the last two words are the version and the month. A line that begins with `#` is skipped.
- Names that differ only in capitals, spacing or invisible characters are the same name, so such a change isn't a renaming. A blank Braille cell that was saved earlier does make another name. A version's name is its package and its number together, so "Java", "8 LTS" is "Java 8", "LTS".
- A version's package and number lose the spaces at their ends. Unless both are exactly as they're listed, both are checked for hidden characters, even in a pasted line that would share a listed version.

### People and the history
- Anyone can change their own name, and their pledges and changes are then shown under it, though not inside the history's sentences. A name is free as soon as its owner takes another, or their invitation is withdrawn.
- Two people who already had one name may both keep it. One who takes another can't go back while the other has it.
- A lead who's added by ADMIN_EMAIL is called "Release lead", or the first of "Release lead 2", "Release lead 3" and so on that's free.
- The history records each change to the plan, including each offer that's taken up. It says how many versions went with an edition, and how many invitations were withdrawn with a former lead, and has nothing else about invitations.
