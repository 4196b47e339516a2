// Each member's total over the challenges that have been judged. proofs/standings.stet shows that
// the years add up to all time.
import fields
import zone { Zone }
import server/backend { User }
import ./account
import ./circle_zone
import ./judging { Placing }
import ./state { Challenge, State }

part proofs/standings

pub data Standing {
  member_id: Text,
  name: Text,
  is_mine: Bool,
  place: Int = 0,
  entries: Int = 0,
  wins: Int = 0,
  bonuses: Int = 0,
  score: Int = 0,
}

pub Standing is fields.Fields

export query zone_name(_user: User) -> Text { circle_zone.current().name }

// A proof can't read a setting, so each of these two only passes the zone on.
export query years(_user: User, db: State) -> List<Int> {
  claim succeeds and years_in(db, _) returned result

  years_in(db, circle_zone.current().zone)
}

export query of_year(user: User, db: State, year: Int?) -> List<Standing> {
  claim succeeds and of_year_in(user, db, _, year) returned result

  of_year_in(user, db, circle_zone.current().zone, year)
}

// The years that have results, latest first.
pub fn years_in(db: State, zone: Zone) -> List<Int> {
  spec posed = db.challenges.entries()
  claim every year: Int {
    result.count(it => it == year) == Int(has_results(db, zone, year, posed))
  }

  var found = List<Int>()
  listed = db.challenges.all().to_list()
  for at, (id, challenge) in listed {
    // So far, each year that has results has been found once.
    invariant every year: Int {
      found.count(it => it == year) == Int(has_results(db, zone, year, listed[..at]))
    }

    if db.results.has(id) { found.push_unique(year_of(challenge, zone)) }
  }

  found.sorted().reversed()
}

// With no year, this covers them all.
pub fn of_year_in(user: User, db: State, zone: Zone, year: Int?) -> List<Standing> {
  claim result == in_places(totals(user, db, placings_of(db, zone, year)))

  in_places(totals(user, db, placings_of(db, zone, year)))
}

// Every placing in the challenges that closed in that year.
pub fn placings_of(db: State, zone: Zone, year: Int?) -> List<Placing> {
  claim result == counted(db, zone, year, db.challenges.entries())

  db.challenges.all().to_list().flat_map(((id, challenge)) => {
    if year is none or year == year_of(challenge, zone) { db.results.get(id) else [] } else { [] }
  })
}

// One standing for each member who has a placing.
fn totals(user: User, db: State, placings: [Placing]) -> List<Standing> {
  claim every placing in placings {
    any it in result { it.member_id == placing.entry.member_id }
  }

  claim every i in 0..result.size {
    every j in 0..i { result[j].member_id != result[i].member_id }
  }

  claim every it in result {
    is_total(it, placings)
      and it.name == (db.names.row(it.member_id) else "")
      and it.is_mine == (it.member_id == user.id)
  }

  placings.group_by(it => it.entry.member_id).map((member_id, own) => Standing {
    member_id,
    name: account.name_of(db, member_id),
    is_mine: member_id == user.id,
    entries: own.size,
    wins: own.count(it => it.place == 1),
    bonuses: own.count(it => it.has_bonus),
    score: own.sum(it => it.score),
  })
}

// The highest score comes first, and equal scores share a place.
fn in_places(standings: [Standing]) -> List<Standing> {
  claim is_permutation(result.map(unplaced), standings.map(unplaced))
  claim every standing in standings {
    any it in result { it.member_id == standing.member_id }
  }

  claim every i in 1..result.size { result[i - 1].score >= result[i].score }
  claim every it in result {
    it.place == 1 + standings.count(other => other.score > it.score)
  }

  placed = standings.map(it => Standing {
    ..it,
    place: 1 + standings.count(other => other.score > it.score),
  })

  placed.sorted_by(it => (-it.score, it.name[..]))
}

fn year_of(challenge: Challenge, zone: Zone) -> Int {
  zone.to_local(challenge.notice.closes_at).date.year
}

// ## What the claims above mean

// Whether one of those challenges closed in that year, and has been judged.
spec fn has_results(db: State, zone: Zone, year: Int, posed: [(Text, Challenge)]) -> Bool {
  posed.any(
    ((id, challenge)) => db.results.row(id) is not none and year_of(challenge, zone) == year
  )
}

// The placings that count in that year, or with none, for all time. This doesn't call `year_of`, or
// a mistake there would change the claim too.
spec fn counted(db: State, zone: Zone, year: Int?, posed: [(Text, Challenge)]) -> [Placing] {
  posed.flat_map(((id, challenge)) => {
    is_counted = year is none or year == zone.to_local(challenge.notice.closes_at).date.year
    if is_counted { db.results.row(id) else [] } else { [] }
  })
}

// The standing adds up just its member's placings, and there's at least one.
spec fn is_total(standing: Standing, placings: [Placing]) -> Bool {
  own = placings.filter(it => it.entry.member_id == standing.member_id)
  standing.entries == own.size > 0
    and standing.score == own.sum(it => it.score)
    and standing.wins == own.count(it => it.place == 1)
    and standing.bonuses == own.count(it => it.has_bonus)
}

spec fn unplaced(standing: Standing) -> Standing { Standing { ..standing, place: 0 } }
