// Who may see and do what. Queries and mutations get their rows from these functions, and don't
// test the user themselves.
import calls
import server/backend { Tx, User }
import server/private_rows
import ./roles { Role }
import ./state { Challenge, Entry, State }

// Everyone who is signed in may read every challenge.
pub fn challenge(db: State, id: Str) -> Challenge {
  db.challenges.get(id)
    else fail calls.not_found("There's no such challenge. It may have been deleted.")
}

pub fn may_edit(user: User, posed: Challenge, now: Moment) -> Bool {
  posed.is_open(now) and state.is_in_charge(user.id, user.role, posed.setter_id)
}

// Returns the challenge if the caller may edit or close it just now.
pub fn challenge_to_edit(db: State, tx: Tx, id: Str) -> Challenge {
  // This doesn't call `is_in_charge`, which the code shares with `State.rules`.
  claim succeeds
    == (db.challenges.row(id) is some(posed)
      and not posed.is_judged
      and tx.now < posed.notice.closes_at
      and tx.role >= Role.setter.rank()
      and posed.setter_id == tx.user_id)

  found = challenge(db, id)
  if not state.is_in_charge(tx.user_id, tx.role, found.setter_id) {
    fail calls.forbidden("Only the setter who posed this challenge can edit or close it.")
  }

  check_still_open(found, tx.now)
  found
}

pub fn may_delete(user: User, posed: Challenge, now: Moment) -> Bool {
  posed.is_open(now) and state.is_deleter(user.id, user.role, posed.setter_id)
}

// Returns the challenge if the caller may delete it just now, so long as it has no entries.
pub fn challenge_to_delete(db: State, tx: Tx, id: Str) -> Challenge {
  // This doesn't call `is_deleter`, which the code shares with `State.rules`.
  claim succeeds
    == (db.challenges.row(id) is some(posed)
      and not posed.is_judged
      and tx.now < posed.notice.closes_at
      and (tx.role >= Role.admin.rank()
        or (tx.role >= Role.setter.rank() and posed.setter_id == tx.user_id)))

  found = challenge(db, id)
  if not state.is_deleter(tx.user_id, tx.role, found.setter_id) {
    fail calls.forbidden("Only the setter who posed this challenge, or an admin, can delete it.")
  }

  check_still_open(found, tx.now)
  found
}

fn check_still_open(posed: Challenge, now: Moment) {
  if not posed.is_open(now) {
    fail calls.forbidden("This challenge has closed, so it can't be changed.")
  }
}

pub fn may_enter(user_id: Str, posed: Challenge) -> Bool { user_id != posed.setter_id }

// Returns the challenge if the caller may seal or withdraw an entry in it just now.
pub fn challenge_to_enter(db: State, tx: Tx, id: Str) -> Challenge {
  // This doesn't call `is_open`, which the code shares with `State.rules`.
  claim succeeds
    == (db.challenges.row(id) is some(posed)
      and not posed.is_judged
      and tx.now < posed.notice.closes_at
      and posed.setter_id != tx.user_id)

  found = challenge(db, id)
  if not found.is_open(tx.now) {
    fail calls.forbidden("This challenge has closed, so its entries are final.")
  }

  if not may_enter(tx.user_id, found) {
    fail calls.forbidden("You posed this challenge, so you can't enter it.")
  }

  found
}

// This is the only way for a query to look inside an entry.
pub fn own_entry(db: State, user: User, challenge_id: Str) -> Entry? {
  claim (result is not none) == (db.entries.row((challenge_id, user.id))?.owner == user.id)

  sealed = try db.entries.get((challenge_id, user.id))
  sealed.read(private_rows.read_as(user.id))
}

// Everyone who is signed in may look up any member, even one who has been disabled.
pub fn member_name(db: State, member_id: Str) -> Text {
  db.names.get(member_id) else fail calls.not_found("There's no such member.")
}

// Until an entry has been judged, only its author learns that it's there.
pub fn unjudged_entry(db: State, user: User, member_id: Str, challenge_id: Str) -> Entry? {
  if member_id == user.id { own_entry(db, user, challenge_id) } else { none }
}
