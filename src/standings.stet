// Each member's total over the challenges that have been judged.
import fields
import time
import server/backend { User }
import ./results { Placing }
import ./state { State }

pub data Standing {
  member_id: Text,
  name: Text,
  is_mine: Bool,
  place: Int = 0,
  entries: Int = 0,
  wins: Int = 0,
  bonuses: Int = 0,
  score: Int = 0,
}

pub Standing is fields.Fields

// The years that have results, latest first.
export query years(_user: User, db: State) -> List<Int> {
  var found = List<Int>()
  for challenge in db.challenges.all().values() {
    if challenge.is_judged and not found.has(year_of(challenge)) { found.push(year_of(challenge)) }
  }

  found.sorted().reversed()
}

// With no year, this covers them all.
export query of_year(user: User, db: State, year: Int?) -> List<Standing> {
  var placings = List<Placing>()
  for row in db.challenges.all() {
    if year is none or year == year_of(row.value()) {
      placings.append(results.ranked(user, db, row.key()))
    }
  }

  add_up(placings)
}

fn year_of(challenge: state.Challenge) -> Int { time.date(challenge.notice.closes_at).year }

// The highest score comes first, and equal scores share a place.
fn add_up(placings: [Placing]) -> List<Standing> {
  var totals = Map<Text, Standing>()
  for placing in placings {
    Placing { member_id, name, is_mine, .. } = placing
    edit total = totals.get_or_insert(member_id, Standing { member_id, name, is_mine })
    total.entries += 1
    total.score += placing.score
    if placing.place == 1 { total.wins += 1 }
    if placing.has_bonus { total.bonuses += 1 }
  }

  ordered = totals.values().sorted_by(it => (-it.score, it.name[..]))
  ordered.map(it => Standing { ..it, place: 1 + ordered.count(other => other.score > it.score) })
}
