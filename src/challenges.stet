// The challenges that setters pose, which the whole circle can read.
import server/backend { User }
import ../share/terms { Terms }
import ./access
import ./account
import ./state { State }

pub type Notice = state.Notice

pub data Challenge { key id: Text, setter: Text, terms: Terms, notice: Notice }

// Every challenge, with the one that closes last at the top.
export query list(_user: User, db: State) -> List<Challenge> {
  var found = db.challenges.all().map(row => describe(db, row.key(), row.value()))
  found.sort_by(challenge => challenge.notice.closes_at)
  found.reversed()
}

export query one(_user: User, db: State, id: Text) -> Challenge {
  describe(db, id, access.challenge(db, id))
}

fn describe(db: State, id: Str, saved: state.Challenge) -> Challenge {
  Challenge {
    id,
    setter: account.name_of(db, saved.setter_id),
    terms: saved.terms,
    notice: saved.notice,
  }
}
