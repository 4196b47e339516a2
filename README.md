# Sealed Graph Constructions

A contest for a mathematics circle. A setter poses a challenge, such as joining up to eight points with as many links as possible without a loop of four. Members tick pairs, watch their drawing, and seal one entry each. At closing, entries are ranked by their links, and a shape that nobody else found earns a bonus. The results show every shape, with the renumbering that makes two entries the same, and the standings add up the scores. NOTES.md has the rules.

    ADMIN_EMAIL=you@example.com ADMIN_PASSWORD=a-long-password stet run --watch

Open http://127.0.0.1:8081, sign in as that admin, and pose a challenge. Others create their own accounts, with a code that `stet run` prints in place of mailing it. An admin makes someone a setter on the People screen. This needs Node 22.15 or later.

To check a change, run `stet prove --thorough` and `stet test --thorough --scripts`. The mathematics is in share/ and src/judging.stet, the saved data and its rules are in src/state.stet, and the page is in site/.

## What's proved
- The search for a forbidden loop finds one whenever there is one, and what it finds really is one. No change can save an entry that has one.
- Judging groups two entries exactly when a renumbering turns one into the other, and gives the bonus exactly when no other entry has that shape. So neither a renumbered copy nor its original earns it.
- An entry's place is one more than the number of entries with more links, and its score is its links plus any bonus. Counting the links, and collecting a challenge's entries to judge, are only tested.
- Only its author can change an entry, and only before closing. Nobody enters a challenge that they posed.
- Only its setter or an admin can edit, close early or delete a challenge. Its points, loops and bonus never change, it never reopens, and it isn't deleted while it has entries.
- Results are never saved before closing, and never change.

The compiler also checks that only three functions can look inside an entry: the one that gives members their own, the one that unseals a closed challenge, and the store's rules.

## What's only tested
- That no reply gives away someone else's sealed entry. A test plays one scene with two different entries, and compares what a member, an admin and a visitor are sent. Whoever can read the server's disk can read the entries.
- That judging happens on time and after a restart, and that races and lost replies lose no entry.
- The standings, the accounts, and everything that the page shows.

The page uses Stet's tables, tabs, menus, dialogs, toasts, icons and undo. The triangle of pairs doesn't use extra/data_table, since it's a group of checkboxes and has no records to sort.

## Putting it online
Stet's pages are experimental, and `stet doc KNOWN.pages` lists their known bugs.

For a hosting service, run `stet release --verify --target x86_64-linux-gnu` and then `stet deploy docker`, which adds a Dockerfile and out/backup. Ship everything in out/, and give it these settings. `stet doc DEPLOY BACKUPS` has the rest.
- HOST=0.0.0.0 serves other machines, and PORT is 8080 by default. HOSTS lists the names that people call it by, separated by commas, such as notes.example.com or a router's nas.lan or nas.fritz.box. The server refuses any other, apart from an address or a local name such as localhost.
- STET_BEHIND_PROXY=https says that a proxy in front of it handles TLS. With no proxy, as on a local network, set it to `none`. Passwords and cookies then travel unencrypted.
- DATA is the folder that it saves in, which has to be on a disk that lasts. After the first start, set DATA_THERE=1, so that it won't start empty if that disk is missing. Back it up with `out/backup --from FOLDER --to NEW_FOLDER`, and never with cp.
- ADMIN_EMAIL and ADMIN_PASSWORD add an admin. Use an address that's yours, since its mail can reset the password. If no admin can sign in, a new address adds another.
- SMTP is the mail relay's HOST:PORT, and SMTP_LOGIN is user:password@HOST if it needs a login. MAIL_FROM is the sender's address, and SITE_URL is where a mail's links lead.
