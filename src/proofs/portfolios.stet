// Proves that a member's screen agrees with the standings and the rankings, whoever reads each.
// None of this runs.
part of portfolios

// The scores on a member's screen add up to their all-time score, or to 0 if they don't have one.
pub fn the_scores_add_up_to_the_standings(
  user: User,
  other: User,
  db: State,
  zone: Zone,
  member_id: Text,
) -> ProofOnly<Bool> fails nothing {
  claim result

  entries = (of_member(user, db, member_id) catch _ { return proof_only(true) }).lines
  rows = standings.of_year_in(other, db, zone, none)
  (judged, waiting) = (judged_entries(db, member_id), waiting_entries(user, db, member_id))
  spec own = placings_by(db, member_id, db.challenges.entries())

  // An entry that's waiting has no score.
  prove waiting.sum(score_of) == 0

  // So the screen's sum is that of the judged entries, which claim to have the placings' scores.
  prove entries.sum(score_of) == judged.sum(score_of) by { sum_join(judged, waiting, score_of) }

  // If the member is in the standings, their score there is the sum of the same placings.
  prove every row in rows {
    row.member_id != member_id or row.score == own.sum(it => it.score)
  }

  // If they aren't, they have no placings, so both sides are 0.
  prove if own.size > 0 {
    any row in rows { row.member_id == member_id }
  }

  total = rows.first_where(it => it.member_id == member_id)?.score else 0
  proof_only(total == entries.sum(score_of))
}

// Any entry on a member's screen is in its challenge's ranking, with the same outcome. If it has no
// outcome, that ranking is empty.
pub fn each_outcome_is_in_the_ranking(
  user: User,
  other: User,
  db: State,
  member_id: Text,
  at: Size,
) -> ProofOnly<Bool> fails nothing {
  claim result

  entries = (of_member(user, db, member_id) catch _ { return proof_only(true) }).lines
  listed = entries.get(at) else return proof_only(true)
  ranking = results.of_challenge(other, db, listed.challenge_id) catch _ {
    return proof_only(false)
  }

  outcome = listed.outcome else return proof_only(ranking.is_empty())

  // It has an outcome, so it came from a saved placing, and the ranking shows each of those.
  prove is_placed(db, member_id, listed)
  proof_only(
    outcome.out_of == ranking.size and any it in ranking {
      it.member_id == member_id
        and it.network == listed.network
        and (outcome.place, outcome.has_bonus, outcome.score) == (it.place, it.has_bonus, it.score)
    }
  )
}

// What `judged_entries` lists for just those challenges.
spec fn listed_for(db: State, member_id: Str, posed: [(Text, Challenge)]) -> [ListedEntry] {
  posed.flat_map(((id, it)) => from_results(id, it.notice, db.results.row(id) else [], member_id))
}

// As many entries are listed as the member has placings, and their scores have the same sum. This
// adds the challenges one at a time.
proof fn each_placing_is_listed(db: State, member_id: Str, posed: [(Text, Challenge)]) {
  claim listed_for(db, member_id, posed).size == placings_by(db, member_id, posed).size
  claim listed_for(db, member_id, posed).sum(score_of)
    == placings_by(db, member_id, posed).sum(it => it.score)

  if posed.size == 0 { return }
  (earlier, (id, challenge)) = (posed[..posed.size - 1], posed[posed.size - 1])

  // That's so without the last challenge.
  each_placing_is_listed(db, member_id, earlier)

  // What's listed for that one has the same score as the member's placings in it.
  placings = db.results.row(id) else []
  own = placings.filter(it => it.entry.member_id == member_id)
  last = from_results(id, challenge.notice, placings, member_id)
  prove last.sum(score_of) == own.sum(it => it.score)

  // Those placings are all that it adds to the earlier ones.
  prove identical(placings_by(db, member_id, posed), placings_by(db, member_id, earlier) + own)
}
