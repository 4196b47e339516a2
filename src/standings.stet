// Each member's total over the challenges that have been judged.
import fields
import zone { Zone }
import server/backend { User }
import ./account
import ./circle_zone
import ./judging { Placing }
import ./state { Challenge, State }

pub data Standing {
  member_id: Text,
  name: Text,
  is_mine: Bool,
  place: Int = 0,
  entries: Int = 0,
  wins: Int = 0,
  bonuses: Int = 0,
  score: Int = 0,
}

pub Standing is fields.Fields

export query zone_name(_user: User) -> Text { circle_zone.current().name }

// A proof can't read a setting, so each of these two only passes the zone on.
export query years(_user: User, db: State) -> List<Int> {
  claim succeeds and years_in(db, _) returned result

  years_in(db, circle_zone.current().zone)
}

export query of_year(user: User, db: State, year: Int?) -> List<Standing> {
  claim succeeds and of_year_in(user, db, _, year) returned result

  of_year_in(user, db, circle_zone.current().zone, year)
}

// The years that have results, latest first.
pub fn years_in(db: State, zone: Zone) -> List<Int> {
  spec posed = db.challenges.entries()
  claim every year: Int {
    result.count(it => it == year) == Int(has_results(db, zone, year, posed))
  }

  var found = List<Int>()
  listed = db.challenges.all().to_list()
  for at, (id, challenge) in listed {
    invariant every year: Int {
      found.count(it => it == year) == Int(has_results(db, zone, year, listed[..at]))
    }

    if db.results.has(id) { found.push_unique(year_of(challenge, zone)) }
  }

  found.sorted().reversed()
}

spec fn has_results(db: State, zone: Zone, year: Int, posed: [(Text, Challenge)]) -> Bool {
  posed.any(
    ((id, challenge)) => db.results.row(id) is not none and year_of(challenge, zone) == year
  )
}

// With no year, this covers them all.
pub fn of_year_in(user: User, db: State, zone: Zone, year: Int?) -> List<Standing> {
  claim result == in_places(totals(user, db, placings_of(db, zone, year)))

  in_places(totals(user, db, placings_of(db, zone, year)))
}

fn year_of(challenge: Challenge, zone: Zone) -> Int {
  zone.to_local(challenge.notice.closes_at).date.year
}

// Every placing in the challenges that closed in that year.
pub fn placings_of(db: State, zone: Zone, year: Int?) -> List<Placing> {
  claim result == counted(db, zone, year, db.challenges.entries())

  db.challenges.all().to_list().flat_map(((id, challenge)) => {
    if year is none or year == year_of(challenge, zone) { db.results.get(id) else [] } else { [] }
  })
}

spec fn counted(db: State, zone: Zone, year: Int?, posed: [(Text, Challenge)]) -> [Placing] {
  posed.flat_map(((id, challenge)) => {
    is_counted = year is none or year == zone.to_local(challenge.notice.closes_at).date.year
    if is_counted { db.results.row(id) else [] } else { [] }
  })
}

// One standing for each member who has a placing.
fn totals(user: User, db: State, placings: [Placing]) -> List<Standing> {
  claim every placing in placings {
    any it in result { it.member_id == placing.entry.member_id }
  }

  claim every i in 0..result.size {
    every j in 0..i { result[j].member_id != result[i].member_id }
  }

  claim every it in result {
    is_total(it, placings)
      and it.name == (db.names.row(it.member_id) else "")
      and it.is_mine == (it.member_id == user.id)
  }

  placings.group_by(it => it.entry.member_id).map((member_id, own) => Standing {
    member_id,
    name: account.name_of(db, member_id),
    is_mine: member_id == user.id,
    entries: own.size,
    wins: own.count(it => it.place == 1),
    bonuses: own.count(it => it.has_bonus),
    score: own.sum(it => it.score),
  })
}

spec fn is_total(standing: Standing, placings: [Placing]) -> Bool {
  own = placings.filter(it => it.entry.member_id == standing.member_id)
  standing.entries == own.size > 0
    and standing.score == own.sum(it => it.score)
    and standing.wins == own.count(it => it.place == 1)
    and standing.bonuses == own.count(it => it.has_bonus)
}

// The highest score comes first, and equal scores share a place.
fn in_places(standings: [Standing]) -> List<Standing> {
  claim is_permutation(result.map(unplaced), standings.map(unplaced))
  claim every standing in standings {
    any it in result { it.member_id == standing.member_id }
  }

  claim every i in 1..result.size { result[i - 1].score >= result[i].score }
  claim every it in result {
    it.place == 1 + standings.count(other => other.score > it.score)
  }

  placed = standings.map(it => Standing {
    ..it,
    place: 1 + standings.count(other => other.score > it.score),
  })

  placed.sorted_by(it => (-it.score, it.name[..]))
}

spec fn unplaced(standing: Standing) -> Standing { Standing { ..standing, place: 0 } }

// ## That no score is lost between the years, or counted in two

spec fn score_in(placings: [Placing], member_id: Str) -> Int {
  placings.filter(it => it.entry.member_id == member_id).sum(it => it.score)
}

spec fn score_over(
  db: State,
  zone: Zone,
  years: [Int],
  posed: [(Text, Challenge)],
  member_id: Str,
) -> Int {
  years.sum(year => score_in(counted(db, zone, year, posed), member_id))
}

// The last challenge adds its score to its own year, and to no other.
proof fn last_counts_once(
  db: State,
  zone: Zone,
  years: [Int],
  posed: [(Text, Challenge)],
  member_id: Str,
) {
  require posed.size > 0

  spec earlier = posed[..posed.size - 1]
  spec last = posed[posed.size - 1]
  spec times = years.count(it => it == year_of(last.1, zone))
  claim if times <= 1 {
    score_over(db, zone, years, posed, member_id)
      == score_over(db, zone, years, earlier, member_id)
        + (if times == 1 { score_in(db.results.row(last.0) else [], member_id) } else { 0 })
  }

  if years.size == 0 { return }
  last_counts_once(db, zone, years[..years.size - 1], posed, member_id)
}

proof fn counts_last(
  db: State,
  zone: Zone,
  year: Int?,
  posed: [(Text, Challenge)],
  member_id: Str,
) {
  require posed.size > 0

  spec earlier = posed[..posed.size - 1]
  spec last = posed[posed.size - 1]
  claim score_in(counted(db, zone, year, posed), member_id)
    == score_in(counted(db, zone, year, earlier), member_id)
      + (if year is none or year == year_of(last.1, zone) {
        score_in(db.results.row(last.0) else [], member_id)
      } else {
        0
      })
}

proof fn each_counts_once(
  db: State,
  zone: Zone,
  years: [Int],
  posed: [(Text, Challenge)],
  member_id: Str,
) {
  require every year: Int { years.count(it => it == year) <= 1 }
  require every (id, challenge) in posed {
    db.results.row(id) is none or years.count(it => it == year_of(challenge, zone)) == 1
  }

  claim score_over(db, zone, years, posed, member_id)
    == score_in(counted(db, zone, none, posed), member_id)

  if posed.size == 0 {
    sum_bounds(years, year => score_in(counted(db, zone, year, posed), member_id), 0, 0)
    return
  }

  (id, challenge) = posed[posed.size - 1]
  prove if db.results.row(id) is not none { years.count(it => it == year_of(challenge, zone)) == 1 }
  each_counts_once(db, zone, years, posed[..posed.size - 1], member_id)
  last_counts_once(db, zone, years, posed, member_id)
  counts_last(db, zone, none, posed, member_id)
}

// `counted` is what `placings_of` claims to give, and `totals` adds those up as `score_in` does.
pub fn the_years_add_up_to_all_time(db: State, zone: Zone, member_id: Text) -> ProofOnly<Bool>
    fails nothing {
  claim result

  years = years_in(db, zone)
  spec posed = db.challenges.entries()
  prove every (id, challenge) in posed {
    db.results.row(id) is none or has_results(db, zone, year_of(challenge, zone), posed)
  }

  proof each_counts_once(db, zone, years, posed, member_id)
  proof_only(
    score_over(db, zone, years, posed, member_id)
      == score_in(counted(db, zone, none, posed), member_id)
  )
}
