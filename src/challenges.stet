// The challenges that setters pose, which the whole circle can read.
import server/backend { Now, User }
import ../share/network { Network }
import ../share/terms { Terms }
import ./access
import ./account
import ./state { State }

pub type Notice = state.Notice

// Judging is the moment between the closing time and the results.
pub type Stage = open | judging | closed

pub data Challenge {
  key id: Text,
  setter: Text,
  terms: Terms,
  notice: Notice,
  stage: Stage,
  entry_count: Int,
  may_enter: Bool,
  may_edit: Bool,  // or close
  may_delete: Bool,
}

pub data Listing { challenge: Challenge, my_network: Network? }

// Every challenge, with the one that closes last at the top.
export query list(user: User, now: Now, db: State) -> List<Listing> {
  last_first(listings(db, user, now))
}

fn last_first(found: [Listing]) -> List<Listing> {
  found.sorted_by(it => it.challenge.notice.closes_at).reversed()
}

// src/privacy.stet proves that these don't depend on what's in anyone else's entry.
pub fn listings(db: State, user: User, now: Moment) -> List<Listing> {
  db.challenges.all().to_list().map(((id, saved)) => Listing {
    challenge: describe(db, user, now, id, saved),
    my_network: access.own_entry(db, user, id)?.network,
  })
}

export query one(user: User, now: Now, db: State, id: Text) -> Challenge {
  describe(db, user, now, id, access.challenge(db, id))
}

fn describe(db: State, user: User, now: Moment, id: Str, saved: state.Challenge) -> Challenge {
  entry_count = db.entries.count_under(id)
  Challenge {
    id,
    setter: account.name_of(db, saved.setter_id),
    terms: saved.terms,
    notice: saved.notice,
    stage: if saved.is_judged { :closed } else if saved.is_open(now) { :open } else { :judging },
    entry_count,
    may_enter: access.may_enter(user.id, saved),
    may_edit: access.may_edit(user, saved, now),
    may_delete: entry_count == 0 and access.may_delete(user, saved, now),
  }
}
