// A member's own entry in a challenge.
import calls { Seen }
import server/backend { Tx, User }
import server/private_rows { Private }
import ../share/network { Network }
import ../share/objections
import ./access
import ./state { State }

pub data Entry { network: Network, sealed_at: Moment }

export query mine(user: User, db: State, challenge_id: Text) -> Entry? {
  // The claim of `seal` goes by this, so it would allow a blind overwrite if this hid an entry.
  spec row = db.entries.row((challenge_id, user.id))
  claim succeeds and (result is not none) == (row?.owner == user.id)
  claim if succeeds and result is some(own) {
    row?.read(private_rows.read_as(user.id))
      == state.Entry { network: own.network, sealed_at: own.sealed_at }
  }

  saved = try access.own_entry(db, user, challenge_id)
  Entry { network: saved.network, sealed_at: saved.sealed_at }
}

// `seen` is the entry that this replaces, if any. An old tab or a delayed request therefore can't
// overwrite a better entry that the member has sealed since.
export mutation seal(
  user: User,
  edit db: State,
  edit tx: Tx,
  challenge_id: Text,
  seen: Seen<Entry?>,
  network: Network,
) {
  // The rules would all hold if every entry were refused, so this says just when one isn't.
  claim succeeds
    == ((old db).challenges.row(challenge_id) is some(posed)
      and posed.is_open(tx.now)
      and posed.setter_id != tx.user_id
      and objections.find(posed.terms, network) is none
      and seen.value == mine(user, old db, challenge_id))

  // What's saved is what was sent, and no other entry is touched.
  claim if succeeds {
    db.entries.row((challenge_id, tx.user_id))
        == Private(tx.user_id, state.Entry { network, sealed_at: tx.now })
      and db.entries.differs_only_at((old db).entries, (challenge_id, tx.user_id))
  }

  challenge = access.challenge_to_enter(db, tx, challenge_id)
  if objections.find(challenge.terms, network) is some(objection) {
    fail calls.invalid(objection.message())
  }

  seen.check_unchanged(mine(user, db, challenge_id), message: changed_elsewhere)
  entry = state.Entry { network, sealed_at: tx.now }
  db.entries.put((challenge_id, tx.user_id), Private(tx.user_id, entry))
}

export mutation withdraw(
  user: User,
  edit db: State,
  edit tx: Tx,
  challenge_id: Text,
  seen: Seen<Entry?>,
) {
  claim if succeeds {
    db.entries.row((challenge_id, tx.user_id)) is none
      and db.entries.differs_only_at((old db).entries, (challenge_id, tx.user_id))
  }

  _ = access.challenge_to_enter(db, tx, challenge_id)
  seen.check_unchanged(mine(user, db, challenge_id), message: changed_elsewhere)
  db.entries.remove((challenge_id, tx.user_id))
}

const changed_elsewhere = "You've changed your entry somewhere else. Check it, and try again."
