# Reviews

## 2027-01-09, of b1387a7
Two small bugs. I found no wrong place, bonus or score, no lost entry, and no way to see another's entry before closing.

### Bugs, worst first
1. **An unsealed drawing is lost on a shared computer, though its author never signed out.**
   - Input: Ann ticks 1–2, 2–3, 3–4 in a challenge that's open for two months, doesn't seal, and closes the tab. Her session expires, 30 days after she signed in. Bo signs in on that browser, and out again. Ann signs in and opens the challenge.
   - Right answer: her three links are there. NOTES.md says that an unsealed drawing "stays on that device", and that a session that just expires doesn't discard it. The ticket says that members share computers.
   - What happened: the workbench has 0 links, with no notice. After closing, "This drawing wasn't entered" goes in the same way, though it says "It stays on this device until you sign out". Without Bo's visit the drawing is kept, and a setter's unposed challenge is kept even with it. Seen in scenes, and in Chromium on the built server, with the cookie cleared in place of the 30 days.
2. **A new name or title can be shown as nothing, and its link then can't be pressed.**
   - Input: join, or be invited, with a name that's just U+202E, and seal an entry. Or pose a challenge with that as its title.
   - Right answer: it's refused as blank, as the same text is when a name is changed or a challenge is edited. Or else there's something to press, since NOTES.md says that each name in the standings leads to that member's screen, and each title there to its challenge.
   - What happened: it's accepted. First place in the standings had an empty Member cell, that member's screen had an empty heading, and the entry's card had an empty link for its title.

### For the owner to decide
I saw each of these. README.md or NOTES.md names the first five.
- **A setter can win their own challenge from a second address.** One joined again as "Twin", sealed one link, and closed the challenge early from their first account. Twin won alone, with the bonus.
- **An admin who competes can shut out a rival.** The disabled member's seal was refused, and the admin's was taken.
- **An unposed challenge stays on a shared computer when the session expires.** The setter is then offered no Sign out, and the device still holds the title. It's shown only to that setter.
- **The standings' year goes by UTC, but dates are shown in the reader's zone.** In New York, a challenge that closes at the form's usual 8 pm on Dec 31, 2027 has that date on a member's screen, and counts in 2028.
- **A clock that's put back reopens a challenge that's waiting to be judged,** and an entry was then accepted. NOTES.md has this as settled.
- **A browser that's killed forgets its last moments.** Links that were ticked 10 seconds before were gone. When it was killed 3 seconds after a sign-out, local storage still held the unposed challenge's title, though the form didn't offer it again.

### What I tried
- **The built server, against a brute-force model:** 35 random challenges with loops, caps and patterns, and 1,750 seals from 25 members at once, with kills and restarts between challenges. What was refused, and every place and score in the rankings and on members' screens, agreed with it. So did the standings' totals.
- **Other calls:** eight seals at once from one account, a closing while the server was down, extreme dates, years and ids, and a setter inviting or deleting accounts that are in use, disabled or above their rank.
- **Signing out, in Chromium:** with a second tab, a frozen tab, a restarted browser, and a tab that's closed at once. The next member pressed Back, and saw nothing of the first's entry.
- **Posing and editing:** offline, with a lost reply and a reload, twice in a row, and at both changes of daylight saving time. I also withdrew an entry that had just been replaced on another device.
- **Screens:** 200 entries of 158 shapes, the longest names and titles, Hebrew, Arabic, markup and namesakes, at widths of 320, 390 and 1,200.

## 2027-01-09, a second review, of 74e3904
The code is the same as above, and I looked where that review didn't. Three small bugs. I found no wrong place, bonus, score or highlight, no lost entry, and no way to see another's entry before closing.

### Bugs, worst first
1. **Resetting a password erases the member's unsealed drawings, though they never signed out.**
   - Input: Ann ticks 1–2, 2–3, 3–4 in a challenge that's open for two months, doesn't seal, and closes the tab. Her session expires after 30 days. On the same browser she presses "Forgot your password?", opens the mailed link, sets a password, and presses the only button there, "Sign in with it". She signs in and opens the challenge.
   - Right answer: her three links are there. NOTES.md says that an unsealed drawing "stays on that device", and that a session that just expires doesn't discard it. Nobody else used the browser, and nothing on the screen spoke of signing out.
   - What happened: the workbench has 0 links, with no notice. If she skips that button and goes straight to the challenge's address, the three links are there. Seen in scenes, and in Chromium on the built server, with the cookies cleared in place of the 30 days.
   - A setter who resets their password while still signed in loses an unposed challenge to the same button, with its title and patterns. If their session had already expired, it's kept.
2. **A name can still be changed to one that's shown as nothing.** This widens bug 2 above, which says that renaming refuses such a name.
   - Input: a member who has a result changes their name to just U+200E or U+200F, the left-to-right or right-to-left mark.
   - Right answer: it's refused as blank, as U+200B and U+202E are. Or else there's something to press, since NOTES.md says that each name in the standings leads to that member's screen.
   - What happened: it's accepted, and their link in the standings is 0 pixels wide.
3. **A title with a stray space in front is out of order on a member's screen.**
   - Input: a setter poses "Apple" and " Zebra" by the form on one day, leaving its closing time as it is. Ann enters both, and opens "Your entries".
   - Right answer: Apple, then Zebra. NOTES.md says that ties go by "the title as it's shown", and the space isn't shown.
   - What happened: Zebra, then Apple.

### For the owner to decide
- **Ties by title put an accented letter after Z.** A member's screen listed Apple, Fig, Round 10, Round 2 and then Éclair. Sorting a ranking by Member puts Émile between Ed and Zoë, so the two disagree.
- **Deleting a challenge takes away every unsealed drawing in it,** as NOTES.md says. A member who withdrew her entry, meaning to improve it, was left with "There's no such challenge" when the setter then deleted it.

### What I tried
- **The page in Chromium, against a brute-force model:** 1,400 ticks, key presses, undos, clears and reloads, in 20 random challenges with loops, caps and patterns. The drawing, the checkboxes, the rule that was reported and its highlight all agreed with it. So did 60 renumberings in the results. Every possible pattern is drawn with its points clear of other links.
- **Interruptions:** closing while an edit, a confirmation, a seal or a withdrawal was under way, and leaving the screen during a slow or offline save. Also Back over a confirmation, double clicks, two tabs on one drawing or one form, and full storage.
- **Accounts:** changing a password here and elsewhere, joining while invited, inviting twice, a deleted invitation's link, odd addresses, one request key from two members, a request from another site, and two admins demoting each other at once, 60 times.
- **The first screen as the server draws it:** 100 readers of a 200-entry result at once took at most 1.6 seconds. After a sign-out while the server couldn't be reached, the next visit wasn't sent the member's entry. On a slow connection, presses before the script has loaded do nothing, but Sign out is dimmed and disabled meanwhile, as it is in Stet's own starter. So I don't count that as a bug.
- **Running it:** each data file cut short or removed, a second server on one folder, and README.md's settings for admins, mail and DATA_THERE. It either had the same standings or refused to start. `stet release` passes. I couldn't try its `--verify` step, `stet deploy docker` or backups, which need tools that this copy of Stet lacks.
- **Screens:** dark mode, forced colors, sorting the ranking, odd addresses, three other browser languages, and People on a phone.
