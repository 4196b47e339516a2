// The results of challenges that have closed, which the whole circle can read.
import server/backend { User }
import ../share/network { Network }
import ./account
import ./state { State }

pub data Placing {
  key member_id: Text,
  name: Text,
  is_mine: Bool,
  network: Network,
  place: Int,
  links: Int,
  shape: Int,  // Shapes are numbered from 1, in the order that they first appear in the results.
  has_bonus: Bool,
  score: Int,
}

export query of_challenge(user: User, db: State, id: Text) -> List<Placing> { ranked(user, db, id) }

// Gives the best first, and nothing until the challenge has been judged.
pub fn ranked(user: User, db: State, id: Str) -> List<Placing> {
  var judged = db.results.get(id) else []
  judged.sort_by(it => (it.place, -it.score, it.shape, account.name_of(db, it.entry.member_id)))

  var shape_numbers = Map<Int, Int>(), placings = List<Placing>()
  for saved in judged {
    next_number = shape_numbers.size + 1
    placings.push(Placing {
      member_id: saved.entry.member_id,
      name: account.name_of(db, saved.entry.member_id),
      is_mine: saved.entry.member_id == user.id,
      network: saved.entry.network,
      place: saved.place,
      links: saved.entry.network.link_count(),
      shape: shape_numbers.get_or_insert(saved.shape, next_number),
      has_bonus: saved.has_bonus,
      score: saved.score,
    })
  }

  placings
}
