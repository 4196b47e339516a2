// Proves that no score is lost between the years, or counted in two. None of this runs.
part of standings

// A member's scores in the years that the standings offer add up to their all-time score. `counted`
// is what `placings_of` claims to give, and `totals` adds those up as `score_in` does.
pub fn the_years_add_up_to_all_time(db: State, zone: Zone, member_id: Text) -> ProofOnly<Bool>
    fails nothing {
  claim result

  years = years_in(db, zone)
  spec posed = db.challenges.entries()

  // Each judged challenge's year has results, so `years_in` has listed it exactly once.
  prove every (id, challenge) in posed {
    db.results.row(id) is none or has_results(db, zone, year_of(challenge, zone), posed)
  }

  proof a_full_list_of_years_gives_all_time(db, zone, years, posed, member_id)
  proof_only(
    score_over(db, zone, years, posed, member_id)
      == score_in(counted(db, zone, none, posed), member_id)
  )
}

// The member's score in those placings.
spec fn score_in(placings: [Placing], member_id: Str) -> Int {
  placings.filter(it => it.entry.member_id == member_id).sum(it => it.score)
}

// Their scores in each of those years, added up.
spec fn score_over(
  db: State,
  zone: Zone,
  years: [Int],
  posed: [(Text, Challenge)],
  member_id: Str,
) -> Int {
  years.sum(year => score_in(counted(db, zone, year, posed), member_id))
}

// The two sums agree for any list that has each judged challenge's year, and no year twice. This
// adds the challenges one at a time.
proof fn a_full_list_of_years_gives_all_time(
  db: State,
  zone: Zone,
  years: [Int],
  posed: [(Text, Challenge)],
  member_id: Str,
) {
  require every year: Int { years.count(it => it == year) <= 1 }
  require every (id, challenge) in posed {
    db.results.row(id) is none or years.count(it => it == year_of(challenge, zone)) == 1
  }

  claim score_over(db, zone, years, posed, member_id)
    == score_in(counted(db, zone, none, posed), member_id)

  if posed.size == 0 {
    // With no challenges, each year's score is 0, and so is their sum.
    sum_bounds(years, year => score_in(counted(db, zone, year, posed), member_id), 0, 0)
    return
  }

  // If the last challenge has a score to add, its year is on the list.
  (id, challenge) = posed[posed.size - 1]
  prove if db.results.row(id) is not none { years.count(it => it == year_of(challenge, zone)) == 1 }

  // The sums agree without that challenge.
  a_full_list_of_years_gives_all_time(db, zone, years, posed[..posed.size - 1], member_id)

  // It adds its score to the years' sum, and as much to the all-time one.
  the_years_together_gain_a_challenge_once(db, zone, years, posed, member_id)
  one_period_gains_only_its_own_challenge(db, zone, none, posed, member_id)
}

// The last challenge adds its score to the years' sum if its year is listed once, and adds nothing
// if it isn't listed.
proof fn the_years_together_gain_a_challenge_once(
  db: State,
  zone: Zone,
  years: [Int],
  posed: [(Text, Challenge)],
  member_id: Str,
) {
  require posed.size > 0

  spec earlier = posed[..posed.size - 1]
  spec last = posed[posed.size - 1]
  spec times = years.count(it => it == year_of(last.1, zone))
  claim if times <= 1 {
    score_over(db, zone, years, posed, member_id)
      == score_over(db, zone, years, earlier, member_id)
        + (if times == 1 { score_in(db.results.row(last.0) else [], member_id) } else { 0 })
  }

  // This adds the years one at a time.
  if years.size == 0 { return }
  the_years_together_gain_a_challenge_once(db, zone, years[..years.size - 1], posed, member_id)
}

// A period is one year, or with none, all time. The last challenge adds its score to a period that
// it closed in, and nothing to any other.
proof fn one_period_gains_only_its_own_challenge(
  db: State,
  zone: Zone,
  year: Int?,
  posed: [(Text, Challenge)],
  member_id: Str,
) {
  require posed.size > 0

  spec earlier = posed[..posed.size - 1]
  spec last = posed[posed.size - 1]
  claim score_in(counted(db, zone, year, posed), member_id)
    == score_in(counted(db, zone, year, earlier), member_id)
      + (if year is none or year == year_of(last.1, zone) {
        score_in(db.results.row(last.0) else [], member_id)
      } else {
        0
      })
}
