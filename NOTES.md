# Notes

## Rules that must always hold
Who may see and do what:
- A visitor can only join, sign in or reset a password.
- A member sees every challenge, how many entries it has, their own entry, all results, and every
  member's screen.
- A setter also poses challenges, sees the People screen, invites members, and deletes members'
  invitations that haven't been accepted, even ones that an admin has disabled.
- An admin is a setter who also gives out roles. Only an admin can disable or enable an account.
- Any of them may enter a challenge that someone else posed. Nobody enters their own.
- Only the setter who posed a challenge can change its title, its note or when it closes, so nobody
  who may enter it can. If they're demoted or disabled, they can't either, and it runs to its closing
  time.
- Only its setter or an admin can delete a challenge, and only while it's open and has no entries.
- Until an entry has been judged, nobody but its author can see it, not even a setter or an admin,
  and it makes no difference to what others see on that member's screen, in the list or the totals.
  One that was replaced or withdrawn is never shown to anyone else.

Challenges:
- A challenge's points, forbidden loops, cap, patterns and bonus never change once it's posed.
- Nobody can set a closing time that has already passed, or that's more than 366 days away.
- Nobody can edit or reopen a closed challenge, and once it's judged, nor can the clock reopen it.

Entries:
- A member has at most one entry in a challenge. Only they can seal, replace or withdraw it, and only
  before closing.
- No saved entry breaks any rule of its challenge: a forbidden loop, the cap or a pattern. An entry
  is never refused for a rule that it keeps.
- Its author is shown one broken rule, and the server refuses it for the same one. That's a
  forbidden loop if there is one, else the lowest-numbered point over the cap, else the first
  pattern by letter that it contains, however either is numbered. What's highlighted for a pattern
  really is a copy of it.

Results and standings:
- Results appear only at closing, and never change. They have every entry that stood at closing, once
  and as it was sealed, and no other.
- An entry with more links is always placed ahead of one with fewer. Equal links share a place.
- Two entries have the same shape exactly when renumbering the points turns one into the other, and
  an entry earns the bonus exactly when no other in that challenge has its shape. So a renumbered
  copy never earns it, and neither does the original.
- Each judged challenge counts in exactly one year, the same for every reader, and the years' scores
  add up to the all-time scores.

A member's screen:
- Each place, bonus and score there is the one in that challenge's results, and the scores add up to
  the member's all-time total in the standings.
- An entry is listed only under its author, even when two members have one name.
- It shows no email address.

Unsealed work, which is a member's unsealed drawings and a setter's unposed challenge:
- Pressing "Sign out" discards that account's from that device. Nothing else about accounts discards
  any: not an expired session, nor another person's signing in or out, nor a reset, though its
  "Sign in with it" signs out whoever was signed in on that browser.
- No other account is ever shown it.

Names and titles:
- Every screen shows a name or a title without its direction controls (U+202A to U+202E, and U+2066
  to U+2069), so the text around it reads as it would without them, however long ago it was saved.
- No screen shows a blank name or title. README.md says what's blank.
- Hebrew and Arabic names are accepted, and read properly.

## Other rules that a user would notice
Posing:
- A challenge has 4 to 10 points, a bonus of 1 to 5, and at least one loop, cap or pattern.
  - Its forbidden loops have lengths from 3 to 8, and none is longer than its number of points.
  - Its cap is from 2 to two fewer than its points.
  - It has up to three patterns, each drawn on six points, and lettered A, B and C in order. Each
    has at least two links, needn't be connected, and links no more points than the challenge has.
  - No two of its patterns have the same shape. Any other overlap between rules is allowed.
- Nothing holds the circle to one challenge a month.
- The form for posing says what to change. If the points are lowered, a cap or a pattern that no
  longer fits stays until the setter changes it, but a loop that's too long is left out.
- The form keeps the setter's choices until they're posed or discarded, even through a reload. On a
  later day, they come back when the setter presses "Continue here". Stet erases any that haven't
  been opened for six months.
- The question states every rule. Each pattern is drawn with it, without its unlinked points, and
  keeps the numbers that the setter gave the rest.

Entering:
- An entry needs at least one link. It needn't be connected.
- A loop of four is four different points, each linked to the next and the last to the first. Other
  links among them don't excuse it. Only the lengths that the setter ticks are forbidden.
- A point may have exactly as many links as the cap.
- An entry contains a pattern when each of the pattern's linked points can be matched with a
  different point of the entry, so that each link of the pattern is a link of the entry. Other links
  among those points don't excuse it.
- A point that's over the cap is highlighted with all its links, and a pattern by just the links of
  one copy. While any rule is broken, Seal is unavailable, and the reason is beside it.
- While a seal or a withdrawal is on its way, the page takes no other, though the drawing can change.
- A drawing that isn't sealed is never entered. After closing it's shown below the results, and it
  goes with its challenge if that's deleted.

Closing:
- An entry that arrives at the very instant of closing is late.
- If its setter closes a challenge early, that moment is then its closing time.
- A clock that's put back may reopen a challenge that has closed but hasn't been judged, until it
  catches up. Nobody has seen another's entry by then. That gap is usually an instant, but lasts
  while the disk is full.

Results and standings:
- Unlinked points don't count toward a shape, so a spare point can't make a copy look new.
- In the results' gallery, among the first screen's past winners and on a member's screen, a shape's
  linked points are centered and fill its card, and any unlinked ones are set aside below them.
- The standings are for all time, or for the year in which challenges closed, and they name the time
  zone that the years go by. A shared first place in a challenge counts as a win.

A member's screen:
- A name in a ranking leads to that member's screen, and "Your entries" leads to the reader's own.
  Its address outlasts a change of name. An unknown address says there's no such member.
- It has the member's name, how many entries they have, and how many links those have in all.
- It lists one entry for each challenge, and none that was replaced or withdrawn. With none to list,
  it says "No entries yet".
- Each has the challenge's title, which leads to it, its closing date, the drawing, and its links.
  Then comes its place, as in "2 of 5", any bonus and its score, or else "Not judged yet".
- The latest closing time is first. Ties go by the title as it's shown, with numbers by value.
  Capitals, accents, invisible characters, spaces at either end and repeated spaces make no
  difference. The order is the same for every reader, so one punctuation mark may come before another
  where a browser sorting the standings by Member would put it after.

Accounts, names and titles:
- A member who has been disabled keeps their screen, and their entry still counts. The People screen
  marks who is disabled.
- Anyone can change their own name, and past results then show the new one. Names needn't be unique.
- Changing a name or editing a challenge drops the direction controls from the saved name or title.
- A challenge whose saved title is blank can be entered, closed and judged as it is, but editing it
  takes a new title. A member whose saved name is blank has "?" in place of their initials.
