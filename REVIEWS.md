# Reviews
Two of the bugs below are still open: the last review's third and fourth, on a pasted list whose own lines disagree and on an edit whose history says nothing. The other five are fixed, a former lead's invitations now end, and the other questions are settled as NOTES.md has them.

## 2027-01-08, at 1c77a45
I found three bugs, all about names. I found no wrong figure, lost data or panic, and no way past a role. The cases begin with `set_up` in src/versions.tests, and Bo is a second maintainer.

### Bugs, worst first
1. **The offer form names one version, and the offer is saved for another.**
   - Input: The lead proposes Basalt through Jun 2029. Ann ticks nginx 1.26 on the proposal's page. Bo edits that version to nginx 1.28. Ten minutes later, Ann enters 2029-04 to 2029-06 and presses "Offer these months". The lead extends Basalt to Jun 2029.
   - Right: The offer is refused, or the form names nginx 1.28 before she sends it. NOTES.md says that an offer holds me only to what I offered. The form's sentence is all that shows a tick on another page of the table.
   - Seen, in a scene and in Chromium: The table changes to nginx 1.28, but the form still says "You're offering nginx 1.26." The offer is accepted for nginx 1.28. In the scene, the extension then "took up Ann's offer, which pledges nginx 1.28".
   - A pledge does the same, but only until the page hears of the edit, which took under 0.2 s in a scene. With the page headed python 3.10, "Ann pledged python 2.7" was saved.
2. **Someone else can change which version my pledge is shown for.**
   - Input: Ann pledges python 3.12. Bo edits its version to `3.\u{202e}12`, which has a right-to-left override. This has to be done on purpose.
   - Right: It's refused, or it still reads 3.12. NOTES.md says that nobody can rename a version that has a pledge.
   - Seen, on the built server and in Chromium: It's accepted, and the Pledges page shows Ann's pledge as for "python 3.21".
3. **Invisible characters get round "That name is taken", and list a version twice.**
   - Input: Bo renames himself `Ann\u{2800}`, with a blank Braille cell, or `\u{202e}nnA`. Someone pastes `python 3.10\u{2800} 2026-10` when python 3.10 is listed.
   - Right: Both names are refused or don't read as "Ann", and the version is the one that's listed. NOTES.md says that names which differ only in invisible characters are the same. The exception in README.md is only for letters that look alike.
   - Seen, on the built server and in Chromium: All are accepted. With one maintainer taking each name, the Pledges page has three people who read exactly "Ann". The version is listed a second time. An edition can also be named just `\u{200b}`, which leaves its card with no title, though a person can't.

### For the owner to decide
Each of these follows README.md or NOTES.md, but could hurt someone. I tried them all.
- **Should a pasted line with a stray column be refused?** With python 3.10 listed, `python 3.10 2021-10 2026-10` (a release date too) and `python; 3.10; 2026-10` each list it again with no warning, so it counts twice and has none of its pledges. So does a look-alike letter.
- **Should a lead be asked again if a proposal changes, but its number of offers doesn't?** If Ann withdraws an offer and Bo makes one while the question is open, dropping ends Bo's for good. If another lead makes a proposal meanwhile, removing or shortening ends it, though the question mentioned none.
- **Should a maintainer be told when spare months count again?** Ann pledges python through Jun 2028, and Basalt is shortened to Jun 2027. Pasting python into Chert holds her to 12 more months. Nobody is warned, and the history says only "added 1 version to Chert".
- **Should reviving an edition change the past?** After that shortening, extending Basalt in Jan 2028 shows Jul to Dec 2027 as covered by Ann, though they were spare at the time. Without a pledge, such months become gaps that the preview doesn't count.
- **Should removing an edition hide the months that were served?** A pledged version that's left in no edition keeps its pledges, but its calendar goes, with its past gaps and covered months.

### What I tried
- The built server: a stranger and each role, two leads disabling each other at once, two people using one repeat key, odd months and names, ADMIN_EMAIL set to a member's address, a restart, `kill -9` while saving (nothing that was answered was lost), and a journal cut short (it refuses to start).
- Scenes: lost, late and repeated calls, changes behind an open question or form, going Back from a question, a page left open into a new month, absences, Dec 2099, and odd pasted lists.
- Chromium, on a random plan with pledges, offers and a lapse: 93 readings of the timeline, calendars, proposals and previews all agreed with a separate model.
- Size, in Chromium: with 5,000 versions in four editions and 15,000 offers, each screen of the plan and the extension took about a second at most. Removing an edition with 120,000 leftovers from its page worked.

## 2027-01-08, at f83978b
A second review, of what the first didn't try. The code is the same, so its bugs and questions still stand. I found one false all-clear, one unreadable chart and two wrong messages, but no lost data, panic or way past a role. The cases begin with `set_up`, as above.

### Bugs, worst first
1. **A stray space in the timeline's search says that a version has no gaps.**
   - Input: With python 3.10 uncovered now, enter `python 3.10 ` in "Find a package", with a space at the end, as a copied name may have. Or paste `Apache  httpd`, `2.4` and `2026-01` as three columns, with two spaces in the package, and search for `Apache httpd`, which is how it's shown.
   - Right: The version is charted with its gaps. NOTES.md says that names which differ only in spacing are the same, and the search on Packages finds both.
   - Seen, in Chromium: "In gaps 0, Nothing is left open", "Next gap None" and "No version that matches has any months left for us to carry alone". A space in front, or two between the words, does the same.
2. **The chart cuts off the version of a package that has a long name.**
   - Input: Paste `libapache2-mod-security2 2.9.5 2027-05` and `libapache2-mod-security2 2.9.7 2027-11` into Basalt, and open the timeline in a window that's 1,920 pixels wide.
   - Right: The reader can tell which lane is which version, if only by pointing at it. SPEC.md says that the app charts each version, and names of this length are common in a distribution.
   - Seen, in Chromium: Both lanes read "libapache2-mod-security2…". A label that's cut off has only "In Basalt" as its tooltip, so each lane has to be opened to find out.
3. **A pasted list is refused for a version that isn't listed.**
   - Input: Paste the two lines `c 1 2027-01` and `c 1 2027-02`.
   - Right: It's refused because its own lines disagree.
   - Seen, on the built server: "Line 2: It's already listed with upstream fixes through 2027-01. To change that, edit the version." There's no such version to edit.
4. **The history can have an edit that says nothing.**
   - Input: Edit the package "Temurin" and version "JDK 8" to "Temurin JDK" and "8".
   - Right: The entry says what changed, or there's none.
   - Seen, in Chromium: The entry is "edited Temurin JDK 8: ", and stops there.

### For the owner to decide
None of these breaks a rule in README.md or NOTES.md, but each could hurt someone. I tried them all.
- **Should the question before extending count the offers that it throws away?** Ann offers nginx for Apr to Jun 2029, and the lead extends Basalt by just a month. The question says "It takes up 0 offers, and ends the proposal", and her offer ends for good. Dropping, shortening and removing all say how many end.
- **Should a lead's invitations end when they're disabled, and should roles be in the history?** Lee invites a second address as a lead, and is then disabled. The link still works, and the new account can disable the lead who did it. The history shows none of this, and People doesn't say who invited whom.
- **Should someone whose withdrawal comes too late be told that they're now pledged?** If the extension arrives just before Ann's withdrawal, her notice is "That offer has been withdrawn, or its proposal has ended". The pledge is listed, but the notice reads as if she's free.
- **Should a clash over a version's editions show the other person's change?** Ann ticks a third edition for python while the lead pastes python into Chert. Her form says only "This changed while you were editing", with Chert unticked, and offers "Keep mine" or "Use theirs". Neither keeps both. A clash over the month does show the other value.
- **Should the timeline's past months count versions that have since run out?** With openssl fully pledged, the load for Mar 2028 reads "2 alone, 1 in gaps" in June. In July, once Basalt has ended, it reads "1 alone, 0 in gaps".
- **Should a pasted line that begins with `#` be skipped without a word?** Only a test mentions it. A spreadsheet's row whose package is `#N/A` is left out, and the rest is added.
- **Should the history's sentences follow a new name?** Ann becomes Ann Lee, and Bo becomes Ann. The history then says that "Ann offered" Bo's months, and that the lead "took up Ann's offer" of Ann Lee's.
- **Should README.md warn of an upgrade that won't start?** A store from 948945c that has both "Temurin JDK", "8" and "Temurin", "JDK 8" is refused, with nothing changed, and has to be mended in that release. Only the message of 38fe39f and the log say so.

### What I tried
- Accounts, on the built server and in Chromium: two leads disabling one person while a question is open, pages left open by someone who is then disabled or demoted (they get nothing new), signing out in another tab, inviting an address that's taken or invited, a disabled invitee's link, and ADMIN_EMAIL set to a disabled or invited address.
- Screens, in Chromium: sorting Packages by each column, searches, filtering by names that have punctuation, odd addresses, abandoned edits, reloading a half-filled form or a moved slider, two people editing one version, and long names on a phone. Scrolling a timeline and a preview of 300 lanes of mixed heights showed every one, on a desktop and a phone.
- Pasted lists with a byte order mark, a header, quoted commas, empty rows and whole dates.
- Upgrading stores from 948945c and f9a20b7, with pledges and a lapse, and going back. The upgrades kept the plan, and both releases started again.
- Size: 3,000 versions through 2039, with 30,000 offers that became pledges. Each screen took two seconds at most, and the extension about three. With 20 pages left open, the server used most of one core, and a pledge was saved in under half a second.
- I didn't try backups, a real mail relay or a proxy.
