# Sealed Graph Constructions

This web app runs a contest for a mathematics circle. A setter poses a challenge, such as joining up to eight points with as many links as possible without a loop of four. A challenge can also cap the links at a point, or forbid patterns that the setter draws. Each member seals one entry, which nobody else can see until closing. The entries are then ranked by their links, and a shape that nobody else found earns a bonus.

## Running a contest
You need Stet, and Node 22.15 or later. Start the app from this folder:

    ADMIN_EMAIL=you@example.com ADMIN_PASSWORD=a-long-password stet run --watch

1. Open http://127.0.0.1:8081, and sign in with that address and password. You're an admin, so you can pose challenges, and make others setters on the People screen.
2. Press "Pose a challenge", enter the title "No squares", and press "Pose it". The form starts with eight points, no loop of four and a bonus of 2. Press "Sign out", since nobody can enter their own challenge.
3. Press "Create an account", and join as Ann, with the address ann@example.com. The command prints the code that it would have mailed to her.
4. Press "Build an entry", and tick 1–2, 2–3, 3–4 and 1–4. That's a loop of four, so the page highlights it and won't seal it. Untick 1–4, press "Seal my entry", and sign out. Ann could replace or withdraw her entry until closing.
5. In the same way, join as Bo and seal 5–6, 6–7 and 7–8. Then join as Cy and seal 1–2 and 2–3.
6. Sign in as the admin again, and press "Open the challenge". It would close by itself in 30 days, but press "Manage", "Close now" and "Close and judge".

The challenge then shows this ranking:

| Place | Member | Links | Bonus | Score |
|-|-|-|-|-|
| 1 | Ann | 3 | – | 3 |
| 1 | Bo | 3 | – | 3 |
| 3 | Cy | 2 | +2 | 4 |

Places go by links alone, so Ann and Bo share the first, and the second is skipped. Renumbering the points turns Ann's entry into Bo's, so neither earns the bonus, but Cy does. A score is the links plus any bonus, and the standings add up each member's scores. So "Standings" has Cy first with 4, and Ann and Bo second with 3. Each name there leads to a screen of that member's entries.

NOTES.md has the rest of the rules.

## Limits
- Anyone who confirms an email address may join, with no cap, so one person could enter from two addresses. A setter with a second account could even enter their own challenge, and then close it early. To allow only invited people, set `anyone_may_join` to false in share/joining.stet and rebuild. Setters and admins then invite everyone from the People screen, and existing accounts stay.
- Admins are trusted to disable accounts even when they compete, so one could shut out a rival. Any admin can also demote or disable any other.
- Whoever can read the server's disk can read the sealed entries.
- A name has up to 100 characters, a title 80 and a note 1,000. A name or a title can't be blank, which means having only white space, control characters, U+2800, or characters that Unicode calls default ignorable. A blank one that an earlier release saved is shown as "(no name)" or "(no title)".
- Unsealed drawings and an unposed challenge stay on a device until their author presses "Sign out" there. No other account is shown them, but someone who inspects the browser's storage could read them.
- A browser that's killed can forget its last moments. The latest ticks may be gone, or work that "Sign out" had just discarded may still be in its storage.
- On a slow connection, the first screen appears before its script has loaded, and presses do nothing until then.
- Other changes wait while a challenge is judged, and that time grows with the square of its entries. The slowest 300 that we know took 0.4 seconds. In another trial, 3,000 took half a second and 12,000 took seven.

## What's proved
- An entry is saved only if it has no forbidden loop, no point over the cap and no pattern, however it's numbered. One that's refused for a rule really breaks it, and the highlight for a cap or a pattern is right.
- Only its author can change an entry, and only before closing. Until then, a fair entry from anyone but the setter is accepted and saved as it was sent, so long as they've seen any entry that it replaces.
- Until an entry is judged, what's in it makes no difference to the replies that anyone else gets, even an admin. This covers the requests that src/privacy.stet lists by hand. It says nothing of how long a reply takes, or of who has entered.
- Results never appear before closing, and never change. They have each entry once, as it was sealed, with the right place and score. An entry earns the bonus exactly when no renumbering turns it into another entry.
- The ranking and the standings agree with those results, and in any time zone the years add up to all time. A member's screen has all of their results and nobody else's, with the same places and scores.
- A challenge is posed only with a valid cap and patterns, and a closing time in the next 366 days. Its rules and bonus never change, and nobody can reopen it. Only its setter can edit it or close it early. Only they or an admin can delete it, and never while it has entries.
- No new name or title is blank, and only an admin can disable or enable an account.

These proofs end at what the server sends, and don't rule out a request that crashes or is slow. They trust Stet's store and sign-in, and don't re-examine what an earlier release saved. Until a challenge is judged they trust the server's clock, so putting that back can reopen it.

## What's only tested
- Everything that the page shows or keeps on a device is only tested, including a loop's highlight and the wording of each message.
- Tests check that judging happens on time, and that races, restarts and lost replies lose no entry. They also check that earlier releases' data still opens.
- Tests play scenes twice, to check that no route gives away an entry or an email address. One prints a "Not tested" line, because it can't seal a network of two points, which no challenge allows.
- The first screen's counts and winners, and the order of the years, are only tested. So are the titles, dates, totals, sizes of bonuses and order of ties on a member's screen, and that its owner sees their unjudged entries there.
- Tests check which characters count as blank, that the years go by TIME_ZONE, and that an edit saves what was asked for. The rest of the accounts are tested too, such as that only admins give out roles. Who may set another's name is also checked on every change.
- Speed is only measured. test/large_circle.py has 300 members seal the slowest entries that we know, and allows three seconds for judging them.

## Working on it
The server is in src/, the page is in site/, and the mathematics that both use is in share/. To check a change, run `stet prove --thorough` and `stet test --thorough --scripts`, which needs Python 3.9 or later.

The page uses Stet's own parts, but not extra/data_table for the triangle of pairs, which is a group of checkboxes, nor for a member's screen, which is a gallery in a fixed order.

## Putting it online
Stet's pages are experimental, and `stet doc KNOWN.pages` lists their known bugs.

Take a backup before upgrading from a release that has no caps or patterns, since that one refuses data that uses them. An unposed challenge that an earlier release left on a device stays there until that setter next presses "Sign out" on it. The page moves the drawings that an earlier release left to where it now keeps them, so that release wouldn't find them again after a rollback.

For a hosting service, run `stet release --verify --target x86_64-linux-gnu` and then `stet deploy docker`, which adds a Dockerfile and out/backup. Ship everything in out/, and give it these settings. `stet doc DEPLOY BACKUPS` has the rest. We haven't been able to try `--verify`, `stet deploy docker` or backups.
- HOST=0.0.0.0 serves other machines, and PORT is 8080 by default. HOSTS lists the names that people call it by, separated by commas, such as notes.example.com or a router's nas.lan or nas.fritz.box. The server refuses any other, apart from an address or a local name such as localhost.
- STET_BEHIND_PROXY=https says that a proxy in front of it handles TLS. With no proxy, as on a local network, set it to `none`. Passwords and cookies then travel unencrypted.
- DATA is the folder that it saves in, which has to be on a disk that lasts. After the first start, set DATA_THERE=1, so that it won't start empty if that disk is missing. Back it up with `out/backup --from FOLDER --to NEW_FOLDER`, and never with cp.
- ADMIN_EMAIL and ADMIN_PASSWORD add an admin. Use an address that's yours, since its mail can reset the password. If no admin can sign in, a new address adds another.
- TIME_ZONE is the circle's time zone, such as America/New_York, and is UTC by default. The standings' years go by it for every reader, so changing it can move a past challenge to another year. Times are still shown in each reader's own zone. An unknown name stops the server from starting. The zones' rules are built into the program.
- SMTP is the mail relay's HOST:PORT, and SMTP_LOGIN is user:password@HOST if it needs a login. MAIL_FROM is the sender's address, and SITE_URL is where a mail's links lead.
