// The results of challenges that have closed, which the whole circle can read.
import server/backend { User }
import ../share/network { Network }
import ./account
import ./judging
import ./state { State }

pub data Placing {
  key member_id: Text,
  name: Text,
  is_mine: Bool,
  network: Network,
  place: Int,
  links: Int,
  shape: Int,  // Shapes are numbered from 1, in the order that they first appear in the results.
  has_bonus: Bool,
  score: Int,
}

export query of_challenge(user: User, db: State, id: Text) -> List<Placing> {
  claim succeeds and result == ranked(user, db, id)

  ranked(user, db, id)
}

// Those who came first in a challenge, and the entry at the top of its ranking.
pub data Winners { key challenge_id: Text, names: List<Text>, network: Network }

// This grows with the circle's history. It reads neither the user nor the time, so the server runs
// it only after a change, and once for all the pages that are open.
export query winners(_user: User, db: State) -> List<Winners> {
  db.results.all().keys().filter_map(id => winners_of(db, id))
}

fn winners_of(db: State, id: Str) -> Winners? {
  best = in_order(db, id).filter(it => it.place == 1)
  Winners {
    challenge_id: id,
    names: best.map(it => account.name_of(db, it.entry.member_id)),
    network: (try best.first()).entry.network,
  }
}

// Gives the best first, and nothing until the challenge has been judged.
pub fn ranked(user: User, db: State, id: Str) -> List<Placing> {
  spec saved = in_order(db, id)
  claim result.size == saved.size
  claim every i in 0..saved.size { shows(user, db, saved[i], result[i]) }
  claim are_numbered_by_shape(saved.map(it => it.shape), result.map(it => it.shape))

  judged = in_order(db, id)
  shape_numbers = number_shapes(judged.map(it => it.shape))
  List.filled_by(judged.size, i => {
    entry = judged[i].entry
    Placing {
      member_id: entry.member_id,
      name: account.name_of(db, entry.member_id),
      is_mine: entry.member_id == user.id,
      network: entry.network,
      place: judged[i].place,
      links: entry.network.link_count(),
      shape: shape_numbers[i],
      has_bonus: judged[i].has_bonus,
      score: judged[i].score,
    }
  })
}

spec fn shows(user: User, db: State, saved: judging.Placing, shown: Placing) -> Bool {
  shown.member_id == saved.entry.member_id
    and shown.name == (db.names.row(shown.member_id) else "")
    and shown.is_mine == (shown.member_id == user.id)
    and shown.network == saved.entry.network
    and shown.links == shown.network.link_count()
    and (shown.place, shown.has_bonus, shown.score) == (saved.place, saved.has_bonus, saved.score)
}

fn in_order(db: State, id: Str) -> List<judging.Placing> {
  claim is_permutation(result, db.results.row(id) else [])
  claim every i in 1..result.size { result[i - 1].place <= result[i].place }

  var judged = db.results.get(id) else []
  judged.sort_by(it => (it.place, -it.score, it.shape, account.name_of(db, it.entry.member_id)))
  judged
}

fn number_shapes(shapes: [Int]) -> List<Int> {
  claim are_numbered_by_shape(shapes, result)

  var seen = List<Int>(), numbers = List<Int>()
  for at, shape in shapes {
    invariant numbers.size == at
    invariant every i in 0..at {
      1 <= numbers[i] <= seen.size and seen[numbers[i] - 1] == shapes[i]
    }

    invariant every a in 0..seen.size {
      every b in 0..a { seen[a] != seen[b] }
    }

    if not seen.has(shape) { seen.push(shape) }
    numbers.push(1 + (seen.find(shape) else panic("it has been added")))
  }

  numbers
}

// Two placings are shown with the same number exactly when judging gave them the same shape.
spec fn are_numbered_by_shape(shapes: [Int], numbers: [Int]) -> Bool {
  numbers.size == shapes.size and every i in 0..shapes.size {
    numbers[i] >= 1 and every j in 0..i { (numbers[j] == numbers[i]) == (shapes[j] == shapes[i]) }
  }
}
