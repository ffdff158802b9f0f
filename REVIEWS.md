# Reviews

## 2027-01-08, at 1c77a45
I found three bugs, all about names. I found no wrong figure, lost data or panic, and no way past a role. The cases begin with `set_up` in src/versions.tests, and Bo is a second maintainer.

### Bugs, worst first
1. **The offer form names one version, and the offer is saved for another.**
   - Input: The lead proposes Basalt through Jun 2029. Ann ticks nginx 1.26 on the proposal's page. Bo edits that version to nginx 1.28. Ten minutes later, Ann enters 2029-04 to 2029-06 and presses "Offer these months". The lead extends Basalt to Jun 2029.
   - Right: The offer is refused, or the form names nginx 1.28 before she sends it. NOTES.md says that an offer holds me only to what I offered. The form's sentence is all that shows a tick on another page of the table.
   - Seen, in a scene and in Chromium: The table changes to nginx 1.28, but the form still says "You're offering nginx 1.26." The offer is accepted for nginx 1.28. In the scene, the extension then "took up Ann's offer, which pledges nginx 1.28".
   - A pledge does the same, but only until the page hears of the edit, which took under 0.2 s in a scene. With the page headed python 3.10, "Ann pledged python 2.7" was saved.
2. **Someone else can change which version my pledge is shown for.**
   - Input: Ann pledges python 3.12. Bo edits its version to `3.\u{202e}12`, which has a right-to-left override. This has to be done on purpose.
   - Right: It's refused, or it still reads 3.12. NOTES.md says that nobody can rename a version that has a pledge.
   - Seen, on the built server and in Chromium: It's accepted, and the Pledges page shows Ann's pledge as for "python 3.21".
3. **Invisible characters get round "That name is taken", and list a version twice.**
   - Input: Bo renames himself `Ann\u{2800}`, with a blank Braille cell, or `\u{202e}nnA`. Someone pastes `python 3.10\u{2800} 2026-10` when python 3.10 is listed.
   - Right: Both names are refused or don't read as "Ann", and the version is the one that's listed. NOTES.md says that names which differ only in invisible characters are the same. The exception in README.md is only for letters that look alike.
   - Seen, on the built server and in Chromium: All are accepted. With one maintainer taking each name, the Pledges page has three people who read exactly "Ann". The version is listed a second time. An edition can also be named just `\u{200b}`, which leaves its card with no title, though a person can't.

### For the owner to decide
Each of these follows README.md or NOTES.md, but could hurt someone. I tried them all.
- **Should a pasted line with a stray column be refused?** With python 3.10 listed, `python 3.10 2021-10 2026-10` (a release date too) and `python; 3.10; 2026-10` each list it again with no warning, so it counts twice and has none of its pledges. So does a look-alike letter.
- **Should a lead be asked again if a proposal changes, but its number of offers doesn't?** If Ann withdraws an offer and Bo makes one while the question is open, dropping ends Bo's for good. If another lead makes a proposal meanwhile, removing or shortening ends it, though the question mentioned none.
- **Should a maintainer be told when spare months count again?** Ann pledges python through Jun 2028, and Basalt is shortened to Jun 2027. Pasting python into Chert holds her to 12 more months. Nobody is warned, and the history says only "added 1 version to Chert".
- **Should reviving an edition change the past?** After that shortening, extending Basalt in Jan 2028 shows Jul to Dec 2027 as covered by Ann, though they were spare at the time. Without a pledge, such months become gaps that the preview doesn't count.
- **Should removing an edition hide the months that were served?** A pledged version that's left in no edition keeps its pledges, but its calendar goes, with its past gaps and covered months.

### What I tried
- The built server: a stranger and each role, two leads disabling each other at once, two people using one repeat key, odd months and names, ADMIN_EMAIL set to a member's address, a restart, `kill -9` while saving (nothing that was answered was lost), and a journal cut short (it refuses to start).
- Scenes: lost, late and repeated calls, changes behind an open question or form, going Back from a question, a page left open into a new month, absences, Dec 2099, and odd pasted lists.
- Chromium, on a random plan with pledges, offers and a lapse: 93 readings of the timeline, calendars, proposals and previews all agreed with a separate model.
- Size, in Chromium: with 5,000 versions in four editions and 15,000 offers, each screen of the plan and the extension took about a second at most. Removing an edition with 120,000 leftovers from its page worked.
