// A member's screen, which has their entries in all the challenges, as far as the reader may see
// them. The request fixes two other words: its address has "portfolios", and its reply calls the
// entries `lines`.
import zone { Zone }
import extra/text_order
import server/backend { User }
import server/private_rows
import ../share/network { Network }
import ../share/wording
import ./access
import ./judging { Placing }
import ./results
import ./standings
import ./state { Challenge, Notice, State }

part proofs/portfolios

pub data MemberEntries { name: Text, lines: List<ListedEntry> }

// An entry has no outcome until it has been judged.
pub data ListedEntry {
  key challenge_id: Text,
  title: Text,
  closes_at: Moment,
  network: Network,
  outcome: Outcome?,
}

pub data Outcome { place: Int, out_of: Int, has_bonus: Bool, score: Int }

export query of_member(user: User, db: State, member_id: Text) -> MemberEntries {
  claim succeeds == (db.names.row(member_id) is not none)
  claim if succeeds {
    db.names.row(member_id) == result.name
      and result.lines == in_order(entries_of(user, db, member_id))
  }

  name = access.member_name(db, member_id)
  MemberEntries { name, lines: in_order(entries_of(user, db, member_id)) }
}

// Each of these is by that member, and none of their placings is left out.
pub fn entries_of(user: User, db: State, member_id: Str) -> List<ListedEntry> {
  claim every it in result {
    is_placed(db, member_id, it) or is_waiting(user, db, member_id, it)
  }

  claim result.count(it => it.outcome is not none)
    == placings_by(db, member_id, db.challenges.entries()).size

  judged_entries(db, member_id) + waiting_entries(user, db, member_id)
}

// These come from the results, which everyone may see, and not from the sealed entries.
pub fn judged_entries(db: State, member_id: Str) -> List<ListedEntry> {
  claim every it in result { is_placed(db, member_id, it) }
  claim result.size == placings_by(db, member_id, db.challenges.entries()).size
  claim result.sum(score_of)
    == placings_by(db, member_id, db.challenges.entries()).sum(it => it.score)

  proof each_placing_is_listed(db, member_id, db.challenges.entries())
  db.challenges.all().to_list().flat_map(((id, challenge)) => {
    from_results(id, challenge.notice, db.results.get(id) else [], member_id)
  })
}

// The member's entry among one challenge's placings, if they have one.
fn from_results(id: Str, notice: Notice, placings: [Placing], member_id: Str) -> List<ListedEntry> {
  placings.filter(it => it.entry.member_id == member_id).map(it => {
    outcome = Outcome {
      place: it.place,
      out_of: placings.size,
      has_bonus: it.has_bonus,
      score: it.score,
    }

    listed_entry(id, notice, it.entry.network, outcome)
  })
}

// Those that haven't been judged, if the member is the reader, and otherwise none.
// src/privacy.stet proves that nobody else's entry makes a difference to them.
pub fn waiting_entries(user: User, db: State, member_id: Str) -> List<ListedEntry> {
  claim every it in result { is_waiting(user, db, member_id, it) }

  db.challenges.all().to_list().flat_map(((id, challenge)) => {
    if db.results.has(id) { return List<ListedEntry>() }
    sealed = access.unjudged_entry(db, user, member_id, id) else return []
    [listed_entry(id, challenge.notice, sealed.network, none)]
  })
}

fn listed_entry(id: Str, notice: Notice, network: Network, outcome: Outcome?) -> ListedEntry {
  ListedEntry {
    challenge_id: id,
    title: notice.title,
    closes_at: notice.closes_at,
    network,
    outcome,
  }
}

// The latest closing time comes first, and ties go by title.
fn in_order(listed: [ListedEntry]) -> List<ListedEntry> {
  claim is_permutation(result, listed)
  claim every i in 1..result.size {
    (above, below) = (result[i - 1], result[i])
    above.closes_at > below.closes_at
      or (above.closes_at == below.closes_at and title_key(above.title) <= title_key(below.title))
  }

  listed.sorted_by(it => (-it.closes_at.micros(), title_key(it.title)))
}

// Titles go by how they're shown, whatever their capitals and accents, and numbers go by value.
fn title_key(title: Str) -> Text {
  text_order.sort_key(wording.tidied(wording.shown_title(title)))
}

// ## What the claims above mean

// It has the network and the outcome of one of the member's placings in that challenge.
spec fn is_placed(db: State, member_id: Str, listed: ListedEntry) -> Bool {
  (some(placings), some(outcome)) =
    (db.results.row(listed.challenge_id), listed.outcome) else return false
  outcome.out_of == placings.size and any it in placings {
    it.entry.member_id == member_id
      and it.entry.network == listed.network
      and (outcome.place, outcome.has_bonus, outcome.score) == (it.place, it.has_bonus, it.score)
  }
}

// It's the reader's own sealed entry, in a challenge that has no results yet.
spec fn is_waiting(user: User, db: State, member_id: Str, listed: ListedEntry) -> Bool {
  sealed = db.entries.row((listed.challenge_id, member_id)) else return false
  member_id == user.id
    and sealed.read(private_rows.read_as(member_id))?.network == listed.network
    and listed.outcome is none
    and db.results.row(listed.challenge_id) is none
}

// All of the member's placings in those challenges.
spec fn placings_by(db: State, member_id: Str, posed: [(Text, Challenge)]) -> [Placing] {
  posed
    .flat_map(((id, _)) => db.results.row(id) else [])
    .filter(it => it.entry.member_id == member_id)
}

spec fn score_of(listed: ListedEntry) -> Int { listed.outcome?.score else 0 }
