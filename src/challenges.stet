// The challenges that setters pose, which the whole circle can read.
import server/backend { User }
import ../share/terms { Terms }
import ./access
import ./account
import ./state { State }

pub type Notice = state.Notice

pub data Challenge {
  key id: Text,
  setter: Text,
  terms: Terms,
  notice: Notice,
  entry_count: Int,
  may_enter: Bool,
}

// Every challenge, with the one that closes last at the top.
export query list(user: User, db: State) -> List<Challenge> {
  var found = db.challenges.all().map(row => describe(db, user, row.key(), row.value()))
  found.sort_by(challenge => challenge.notice.closes_at)
  found.reversed()
}

export query one(user: User, db: State, id: Text) -> Challenge {
  describe(db, user, id, access.challenge(db, id))
}

fn describe(db: State, user: User, id: Str, saved: state.Challenge) -> Challenge {
  Challenge {
    id,
    setter: account.name_of(db, saved.setter_id),
    terms: saved.terms,
    notice: saved.notice,
    entry_count: db.entries.count_under(id),
    may_enter: access.may_enter(user.id, saved),
  }
}
