// A member's screen, which has their entries in all the challenges, as far as the reader may see
// them. The request fixes two other words: its address has "portfolios", and its reply calls the
// entries `lines`.
import zone { Zone }
import extra/text_order
import server/backend { User }
import server/private_rows
import ../share/network { Network }
import ../share/wording
import ./access
import ./judging { Placing }
import ./results
import ./standings
import ./state { Challenge, Notice, State }

pub data MemberEntries { name: Text, lines: List<ListedEntry> }

// An entry has no outcome until it has been judged.
pub data ListedEntry {
  key challenge_id: Text,
  title: Text,
  closes_at: Moment,
  network: Network,
  outcome: Outcome?,
}

pub data Outcome { place: Int, out_of: Int, has_bonus: Bool, score: Int }

export query of_member(user: User, db: State, member_id: Text) -> MemberEntries {
  claim succeeds == (db.names.row(member_id) is not none)
  claim if succeeds {
    db.names.row(member_id) == result.name
      and result.lines == in_order(entries_of(user, db, member_id))
  }

  name = access.member_name(db, member_id)
  MemberEntries { name, lines: in_order(entries_of(user, db, member_id)) }
}

fn in_order(listed: [ListedEntry]) -> List<ListedEntry> {
  claim is_permutation(result, listed)
  claim every i in 1..result.size {
    (above, below) = (result[i - 1], result[i])
    above.closes_at > below.closes_at
      or (above.closes_at == below.closes_at and title_key(above.title) <= title_key(below.title))
  }

  listed.sorted_by(it => (-it.closes_at.micros(), title_key(it.title)))
}

// Titles go by how they're shown, whatever their capitals and accents, and numbers go by value.
fn title_key(title: Str) -> Text {
  text_order.sort_key(wording.tidied(wording.shown_title(title)))
}

// Each of these is by that member, and none of their placings is left out.
pub fn entries_of(user: User, db: State, member_id: Str) -> List<ListedEntry> {
  claim every it in result {
    is_placed(db, member_id, it) or is_waiting(user, db, member_id, it)
  }

  claim result.count(it => it.outcome is not none)
    == placings_by(db, member_id, db.challenges.entries()).size

  judged(db, member_id) + unjudged(user, db, member_id)
}

// An entry for each of the member's placings. These come from the results, and not from the
// entries.
pub fn judged(db: State, member_id: Str) -> List<ListedEntry> {
  claim every it in result { is_placed(db, member_id, it) }
  claim result.size == placings_by(db, member_id, db.challenges.entries()).size
  claim result.sum(score_of)
    == placings_by(db, member_id, db.challenges.entries()).sum(it => it.score)

  proof none_is_lost(db, member_id, db.challenges.entries())
  db.challenges.all().to_list().flat_map(((id, challenge)) => {
    judged_in(id, challenge.notice, db.results.get(id) else [], member_id)
  })
}

fn judged_in(id: Str, notice: Notice, placings: [Placing], member_id: Str) -> List<ListedEntry> {
  placings.filter(it => it.entry.member_id == member_id).map(it => {
    outcome = Outcome {
      place: it.place,
      out_of: placings.size,
      has_bonus: it.has_bonus,
      score: it.score,
    }

    listed_entry(id, notice, it.entry.network, outcome)
  })
}

spec fn is_placed(db: State, member_id: Str, listed: ListedEntry) -> Bool {
  (some(placings), some(outcome)) =
    (db.results.row(listed.challenge_id), listed.outcome) else return false
  outcome.out_of == placings.size and any it in placings {
    it.entry.member_id == member_id
      and it.entry.network == listed.network
      and (outcome.place, outcome.has_bonus, outcome.score) == (it.place, it.has_bonus, it.score)
  }
}

// Each entry that's waiting for its results, if the member is the reader.
fn unjudged(user: User, db: State, member_id: Str) -> List<ListedEntry> {
  claim every it in result { is_waiting(user, db, member_id, it) }

  unjudged_by_challenge(user, db, member_id).filter_map(it => it)
}

spec fn is_waiting(user: User, db: State, member_id: Str, listed: ListedEntry) -> Bool {
  sealed = db.entries.row((listed.challenge_id, member_id)) else return false
  member_id == user.id
    and sealed.read(private_rows.read_as(member_id))?.network == listed.network
    and listed.outcome is none
    and db.results.row(listed.challenge_id) is none
}

// src/privacy.stet proves that these don't depend on what's in anyone else's entry.
pub fn unjudged_by_challenge(user: User, db: State, member_id: Str) -> List<ListedEntry?> {
  db.challenges.all().to_list().map(((id, challenge)) => {
    if db.results.has(id) { return none }
    sealed = try access.unjudged_entry(db, user, member_id, id)
    some(listed_entry(id, challenge.notice, sealed.network, none))
  })
}

fn listed_entry(id: Str, notice: Notice, network: Network, outcome: Outcome?) -> ListedEntry {
  ListedEntry {
    challenge_id: id,
    title: notice.title,
    closes_at: notice.closes_at,
    network,
    outcome,
  }
}

// ## That a member's screen agrees with the others, whoever reads each

spec fn score_of(listed: ListedEntry) -> Int { listed.outcome?.score else 0 }

spec fn placings_by(db: State, member_id: Str, posed: [(Text, Challenge)]) -> [Placing] {
  posed
    .flat_map(((id, _)) => db.results.row(id) else [])
    .filter(it => it.entry.member_id == member_id)
}

spec fn listed_by(db: State, member_id: Str, posed: [(Text, Challenge)]) -> [ListedEntry] {
  posed.flat_map(((id, it)) => judged_in(id, it.notice, db.results.row(id) else [], member_id))
}

proof fn none_is_lost(db: State, member_id: Str, posed: [(Text, Challenge)]) {
  claim listed_by(db, member_id, posed).size == placings_by(db, member_id, posed).size
  claim listed_by(db, member_id, posed).sum(score_of)
    == placings_by(db, member_id, posed).sum(it => it.score)

  if posed.size == 0 { return }
  (earlier, (id, challenge)) = (posed[..posed.size - 1], posed[posed.size - 1])
  none_is_lost(db, member_id, earlier)
  placings = db.results.row(id) else []
  own = placings.filter(it => it.entry.member_id == member_id)
  last = judged_in(id, challenge.notice, placings, member_id)
  prove last.sum(score_of) == own.sum(it => it.score)
  prove identical(placings_by(db, member_id, posed), placings_by(db, member_id, earlier) + own)
}

pub fn the_scores_add_up_to_the_standings(
  user: User,
  other: User,
  db: State,
  zone: Zone,
  member_id: Text,
) -> ProofOnly<Bool> fails nothing {
  claim result

  entries = (of_member(user, db, member_id) catch _ { return proof_only(true) }).lines
  rows = standings.of_year_in(other, db, zone, none)
  (done, waiting) = (judged(db, member_id), unjudged(user, db, member_id))
  spec own = placings_by(db, member_id, db.challenges.entries())
  prove waiting.sum(score_of) == 0
  prove entries.sum(score_of) == done.sum(score_of) by { sum_join(done, waiting, score_of) }

  prove every row in rows {
    row.member_id != member_id or row.score == own.sum(it => it.score)
  }

  prove if own.size > 0 {
    any row in rows { row.member_id == member_id }
  }

  total = rows.first_where(it => it.member_id == member_id)?.score else 0
  proof_only(total == entries.sum(score_of))
}

pub fn each_outcome_is_in_the_ranking(
  user: User,
  other: User,
  db: State,
  member_id: Text,
  at: Size,
) -> ProofOnly<Bool> fails nothing {
  claim result

  entries = (of_member(user, db, member_id) catch _ { return proof_only(true) }).lines
  listed = entries.get(at) else return proof_only(true)
  ranking = results.of_challenge(other, db, listed.challenge_id) catch _ {
    return proof_only(false)
  }

  outcome = listed.outcome else return proof_only(ranking.is_empty())
  prove is_placed(db, member_id, listed)
  proof_only(
    outcome.out_of == ranking.size and any it in ranking {
      it.member_id == member_id
        and it.network == listed.network
        and (outcome.place, outcome.has_bonus, outcome.score) == (it.place, it.has_bonus, it.score)
    }
  )
}
