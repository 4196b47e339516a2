// A member's entries in all the challenges, as far as the reader may see them.
import unicode
import server/backend { User }
import ../share/direction
import ../share/network { Network }
import ./access
import ./judging { Placing }
import ./state { Notice, State }

pub data Portfolio { name: Text, lines: List<Line> }

// An entry has no outcome until it has been judged.
pub data Line {
  key challenge_id: Text,
  title: Text,
  closes_at: Moment,
  network: Network,
  outcome: Outcome?,
}

pub data Outcome { place: Int, out_of: Int, bonus: Int, score: Int }

export query of_member(user: User, db: State, member_id: Text) -> Portfolio {
  name = access.member_name(db, member_id)
  Portfolio { name, lines: in_order(lines_of(user, db, member_id)) }
}

fn in_order(lines: [Line]) -> List<Line> {
  lines.sorted_by(it => (-it.closes_at.ms(), title_key(it.title)))
}

// Titles go by how they're shown, whatever their capitals.
fn title_key(title: Str) -> Text { unicode.lower(direction.without_controls(title)) }

fn lines_of(user: User, db: State, member_id: Str) -> List<Line> {
  db.challenges.all()
    .to_list()
    .flat_map(((id, challenge)) => { lines_in(user, db, member_id, id, challenge.notice) })
}

// A member has at most one entry in a challenge, so this gives one line or none.
fn lines_in(user: User, db: State, member_id: Str, id: Str, notice: Notice) -> List<Line> {
  if db.results.get(id) is some(placings) {
    own = placings.filter(it => it.entry.member_id == member_id)
    return own.map(it => line(id, notice, it.entry.network, outcome_of(it, placings.size)))
  }

  sealed = access.unjudged_entry(db, user, member_id, id) else return []
  [line(id, notice, sealed.network, none)]
}

fn line(id: Str, notice: Notice, network: Network, outcome: Outcome?) -> Line {
  Line { challenge_id: id, title: notice.title, closes_at: notice.closes_at, network, outcome }
}

fn outcome_of(placing: Placing, out_of: Int) -> Outcome {
  bonus = placing.score - placing.entry.network.link_count()
  Outcome { place: placing.place, out_of, bonus, score: placing.score }
}
