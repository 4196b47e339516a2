# Sealed Graph Constructions

A contest for a mathematics circle. A setter poses a challenge, such as joining up to eight points with as many links as possible without a loop of four. It can also cap the links at a point, and forbid up to three patterns that the setter draws. Members tick pairs, watch their drawing, and seal one entry each. At closing, entries are ranked by their links, and a shape that nobody else found earns a bonus. The results show every shape, with the renumbering that makes two entries the same, and the standings add up the scores. Each member has a screen that lists their entries. NOTES.md has the rules.

    ADMIN_EMAIL=you@example.com ADMIN_PASSWORD=a-long-password stet run --watch

Open http://127.0.0.1:8081, sign in as that admin, and pose a challenge. Others create their own accounts, with a code that `stet run` prints in place of mailing it. An admin makes someone a setter on the People screen, where any admin can also demote or disable any other. This needs Node 22.15 or later.

Only admins can disable or enable an account. They're trusted with that power even when they compete, so an admin could shut out a rival.

Anyone who confirms an email address may join, with no cap, so one person could enter from two addresses. To allow only invited people, set `anyone_may_join` to false in share/joining.stet and rebuild. Setters and admins then invite everyone from the People screen, and existing accounts stay.

A name has up to 100 characters and a title up to 80, and neither may be blank. One is blank if it has only white space, control characters, U+2800, or characters that Unicode calls default ignorable. A blank one that an earlier release saved is shown as "(no name)" or "(no title)".

Unsealed drawings and an unposed challenge stay on a device until their author presses "Sign out" there. No other account is shown them, but someone who inspects the browser's storage could read work that's left there.

To check a change, run `stet prove --thorough` and `stet test --thorough --scripts`, which needs Python 3.9 or later. The mathematics is in share/ and src/judging.stet, the saved data and its rules are in src/state.stet, and the page is in site/.

## What's proved
Entries:
- The search for a forbidden loop finds one whenever there is one, and what it finds really is one.
- The search for a pattern finds a copy exactly when the entry contains one, however either is numbered. More links never excuse a copy.
- No entry is saved that has a forbidden loop, a point over the cap or a pattern.
- If an entry breaks several rules, the one that's reported is a loop if there is one, else the lowest-numbered point over the cap, else the first pattern by letter. The message's wording is only tested.
- A pattern's highlight has just the points and links of one copy, and a cap's has just that point and all its links. A loop's highlight is only tested.
- Only its author can change an entry, and only before closing. Nobody enters a challenge that they posed.
- Until closing, anyone else's entry is accepted if it has the challenge's points, at least one link and no broken rule, and they've seen any entry that it replaces. It's saved, and sent back to them, just as they sent it.
- Until an entry is judged, what's in it and when it was sealed make no difference to what anyone else is sent, even a setter or an admin. That covers the replies and refusals to every request about challenges, entries, results, standings or a member's screen. Those requests are listed by hand in src/privacy.stet, so a new one isn't covered until it's added there. The proof says nothing of how long a reply takes, or of who has entered.

Results:
- An entry's link count is its number of linked pairs, and renumbering its points never changes that.
- An entry's place is one more than the number of entries with more links, and its score is its links plus any bonus.
- Two entries count as one shape exactly when a renumbering turns one into the other. An entry earns the bonus exactly when no other has its shape. So neither a renumbered copy nor its original earns it, and they get the same place and score.
- A challenge's results have each of its entries once, as it was sealed, and no others. They never appear before closing, and never change. That they appear on time is only tested.
- The ranking lists those results best first, each with its member's name, place, links, shape, bonus and score.
- The standings have one line for each member who has a result, for all time or for one year. It adds up their scores, entries, wins and bonuses. The highest score is first, and equal scores share a place.
- In any time zone, the standings list each year that has results, once, and no other. A judged challenge counts in just the year in which it closed there, whoever is reading, and a member's scores in those years add up to their all-time score. That the zone is the one in TIME_ZONE is only tested.

A member's screen:
- It has all of that member's results and nobody else's, even if two members have one name. Each has the same links, place and score as in its challenge's ranking, and has the bonus exactly when it does there.
- The scores add up to the member's all-time score in the standings, or to 0 if they aren't there.
- An entry that hasn't been judged is listed only for its author. To anyone else, the screen is the same whether or not it's there. That the author always sees it is only tested.
- The entries are sorted by the closing time that's sent with each, latest first. That this time and the title are the challenge's own is only tested. So are the order of ties by title, the two totals and the size of a bonus.

Challenges:
- No challenge is saved with a cap that's under 2, or over its number of points less two. Nor is one saved with two patterns of one shape, or with a pattern that has fewer than two links, or links more points than the challenge has.
- Nobody can set a closing time that has already passed, or that's more than 366 days away.
- A setter's challenge that keeps to those limits, and whose title isn't blank, is posed, and saved as it was sent.
- Only the setter who posed a challenge can edit it or close it early, and only while they're a setter or an admin. So nobody who may enter it can change its title, its note or when it closes.
- Closing early saves that very moment as the closing time, and changes nothing else about the challenge.
- A challenge's points, loops, cap, patterns and bonus never change, and nobody can reopen it.
- Only its setter or an admin can delete a challenge, and never while it has entries.

Accounts, names and titles:
- No change saves a new name or title that's blank. Which characters count as blank is only tested, on every character there is.
- Only an admin can disable or enable an account. A setter can still delete a member's invitation that hasn't been accepted, even a disabled one.

The compiler also checks that only sealing can make an entry, and that only three functions can look inside one. One gives members their own, one unseals a closed challenge, and one checks each change before it's saved.

Where these proofs stop:
- They end at what the server sends, so what the page does with that is only tested. They don't rule out a request that crashes or is slow.
- They're about accounts, and not people. A setter with a second account could enter their own challenge, and then close it early.
- They trust Stet's store and its sign-in. That only admins give out roles is only tested.
- Until a challenge is judged, "closed" goes by the server's clock, so putting that back can reopen it.
- The rules on what's saved apply to each change. They don't re-examine what an earlier release saved.

## What's checked as it runs
- Only a setter or an admin can set someone else's name.
- The store's proved rules are checked again on each change. Each request's arguments are checked against their types, such as a challenge's 4 to 10 points, that it has at least one rule, and that it has at most three patterns, each drawn on six points.

## What's only tested
- That the whole server keeps entries hidden, by every route. Scenes are played twice, and compare what members, setters, an admin and a visitor are sent. An entry is sealed, replaced or withdrawn, or another challenge closes. Other scenes have two members share a computer. Whoever can read the server's disk can read the entries.
- That judging is quick. test/large_circle.py has 300 members seal the slowest entries that we know, on the built server, and allows three seconds. The worst takes about 0.4, and other changes wait meanwhile. No limit is proved, and the time grows with the square of the entries: by hand, 3,000 took half a second, and 12,000 took seven.
- That the search for a pattern is quick. The same script seals the slowest entry that we know, which takes about 5 ms. The page's speed was only measured by hand: with ten points and three patterns of six, no tick took over 20 ms in Chromium.
- That a member's screen is quick. The same script asks for 30 of them. By hand, with 300 members in each of 240 challenges, the server took 20 ms, and Chromium drew the 240 entries in 0.8 seconds.
- That challenges, entries, results and unsealed drawings from before caps and patterns still open. src/upgrade.tests starts on a folder that the earlier release wrote.
- That judging happens on time and after a restart, and that races and lost replies lose no entry.
- The first screen's entry counts and winners. Generated contests compare those, the ranking, the standings and each member's entries with a plain model. Another test allows that screen to grow only by the winners' names as more people enter.
- That on a slow connection the last Seal or Withdraw that the page took is what stands, that an unsealed drawing outlasts closing, and that a setter's choices, with their cap and patterns, outlast a reload. These tests draw their steps.
- That "Sign out" takes that account's unsealed drawings and unposed challenge off the device, even while offline. They outlast a reset, an expired session and another person's visit, and no other account is shown them. One of these tests draws its visits, and another starts with a drawing that an earlier release left.
- That a member's screen gives away no email address.
- That no screen shows a direction control from a name or a title, except in the field that edits it, and that a right-to-left name is set apart from its neighbors. The screens are listed by hand in src/screens.tests.
- That a name or a title that isn't blank is accepted when joining, inviting, renaming and editing, and that every screen shows "(no name)" and "(no title)" for blank ones that an earlier release saved. src/naming.tests starts on a folder that it wrote.
- That the form sends what the setter chose and says what to change, and that editing saves what they asked for.
- What a setter is told about a closing time that's refused, the order of the years, the rest of the accounts, and everything that the page shows.

The access test prints one "Not tested" line, because it can't seal a network of two `rows`. No challenge allows one, and src/entries.tests shows that it's refused.

The page uses Stet's tables, tabs, menus, dialogs, toasts, icons, drafts and undo. The triangle of pairs doesn't use extra/data_table, since it's a group of checkboxes and has no records to sort. Nor does a member's screen, which is a gallery of drawings in a fixed order.

## Putting it online
Stet's pages are experimental, and `stet doc KNOWN.pages` lists their known bugs.

Take a backup before upgrading from a release that has no caps or patterns, since that one refuses data that uses them. An unposed challenge that an earlier release left on a device stays there until that setter next presses "Sign out" on it. The page moves the drawings that an earlier release left to where it now keeps them, so that release wouldn't find them again after a rollback.

For a hosting service, run `stet release --verify --target x86_64-linux-gnu` and then `stet deploy docker`, which adds a Dockerfile and out/backup. Ship everything in out/, and give it these settings. `stet doc DEPLOY BACKUPS` has the rest.
- HOST=0.0.0.0 serves other machines, and PORT is 8080 by default. HOSTS lists the names that people call it by, separated by commas, such as notes.example.com or a router's nas.lan or nas.fritz.box. The server refuses any other, apart from an address or a local name such as localhost.
- STET_BEHIND_PROXY=https says that a proxy in front of it handles TLS. With no proxy, as on a local network, set it to `none`. Passwords and cookies then travel unencrypted.
- DATA is the folder that it saves in, which has to be on a disk that lasts. After the first start, set DATA_THERE=1, so that it won't start empty if that disk is missing. Back it up with `out/backup --from FOLDER --to NEW_FOLDER`, and never with cp.
- ADMIN_EMAIL and ADMIN_PASSWORD add an admin. Use an address that's yours, since its mail can reset the password. If no admin can sign in, a new address adds another.
- TIME_ZONE is the circle's time zone, such as America/New_York, and is UTC by default. The standings' years go by it for every reader, so changing it can move a past challenge to another year. Times are still shown in each reader's own zone. An unknown name stops the server from starting. The zones' rules are built into the program.
- SMTP is the mail relay's HOST:PORT, and SMTP_LOGIN is user:password@HOST if it needs a login. MAIL_FROM is the sender's address, and SITE_URL is where a mail's links lead.
