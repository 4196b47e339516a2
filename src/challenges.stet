// The challenges that setters pose, which the whole circle can read.
import server/backend { Now, User }
import ../share/network { Network }
import ../share/terms { Terms }
import ./access
import ./account
import ./results { Placing }
import ./state { State }

pub type Notice = state.Notice

// Judging is the moment between the closing time and the results.
pub type Stage = open | judging | closed

pub data Challenge {
  key id: Text,
  setter: Text,
  terms: Terms,
  notice: Notice,
  stage: Stage,
  entry_count: Int,
  may_enter: Bool,
  may_manage: Bool,
}

pub data Listing { challenge: Challenge, my_network: Network?, winners: List<Placing> }

// Every challenge, with the one that closes last at the top.
export query list(user: User, now: Now, db: State) -> List<Listing> {
  var found = db.challenges.all().map(row => Listing {
    challenge: describe(db, user, now, row.key(), row.value()),
    my_network: access.own_entry(db, user, row.key())?.network,
    winners: results.ranked(user, db, row.key()).filter(placing => placing.place == 1),
  })

  found.sort_by(listing => listing.challenge.notice.closes_at)
  found.reversed()
}

export query one(user: User, now: Now, db: State, id: Text) -> Challenge {
  describe(db, user, now, id, access.challenge(db, id))
}

fn describe(db: State, user: User, now: Moment, id: Str, saved: state.Challenge) -> Challenge {
  Challenge {
    id,
    setter: account.name_of(db, saved.setter_id),
    terms: saved.terms,
    notice: saved.notice,
    stage: if saved.is_judged { :closed } else if saved.is_open(now) { :open } else { :judging },
    entry_count: db.entries.count_under(id),
    may_enter: access.may_enter(user.id, saved),
    may_manage: access.may_manage(user, saved, now),
  }
}
