// Proves that what's in one member's sealed entry makes no difference to what anyone else is sent.
// Nothing calls this code.
import calls { Edit, Seen }
import zone { Zone }
import server/backend { Now, Staff, Tx, User }
import server/private_rows { Private }
import ../share/network { Network }
import ../share/terms { Terms }
import ./account
import ./challenges { Challenge, Listing }
import ./entries
import ./naming { UserName }
import ./portfolios
import ./results { Placing, Winners }
import ./setting
import ./standings { Standing }
import ./state { Entry, Notice, State }

// Every query that takes the State, with its arguments. Add a case for each new one, or else a
// proof of its own, as a member's screen has below. The standings' two also take the circle's zone.
pub type Query =
  | my_name
  | challenge_list
  | challenge(id: Text)
  | my_entry(challenge_id: Text)
  | results(id: Text)
  | winners
  | years(zone: Zone)
  | standings(zone: Zone, year: Int?)

type Reply =
  | name(UserName)
  | listings(List<Listing>)
  | challenge(Challenge)
  | entry(entries.Entry?)
  | placings(List<Placing>)
  | winners(List<Winners>)
  | years(List<Int>)
  | standings(List<Standing>)

fn reply_to(user: User, now: Now, db: State, asked: Query) -> Reply {
  match asked {
    :my_name => Reply.name(account.my_name(user, db))
    :challenge_list => :listings(challenges.list(user, now, db))
    :challenge(id) => :challenge(challenges.one(user, now, db, id))
    :my_entry(id) => :entry(entries.mine(user, db, id))
    :results(id) => :placings(results.of_challenge(user, db, id))
    :winners => :winners(results.winners(user, db))
    :years(zone) => :years(standings.years_in(db, zone))
    :standings(zone, year) => :standings(standings.of_year_in(user, db, zone, year))
  }
}

// A refusal could give an entry away too, so it's compared as a reply is.
type Response<T, E> = replied(T) | refused(E)

fn response_to<T, E>(call: fn() -> T fails E) -> Response<T, E> {
  :replied(call() catch refusal { return :refused(refusal) })
}

// Puts another entry in place of someone else's, and asks again. The user may have any role.
pub fn no_query_depends_on_anothers_entry(
  user: User,
  now: Now,
  edit db: State,
  asked: Query,
  secret_key: (Text, Text),
  other: Entry,
) -> ProofOnly<Bool> fails nothing {
  claim result

  (_, author_id) = secret_key
  if author_id == user.id or not db.entries.has(secret_key) { return proof_only(true) }

  before = response_to(() => reply_to(user, now, db, asked))
  listed = challenges.listings(db, user, now)
  db.entries.put(secret_key, Private(author_id, other))
  relisted = challenges.listings(db, user, now)
  prove every i in 0..listed.size { identical(listed[i].my_network, relisted[i].my_network) }
  prove identical(listed, relisted)
  after = response_to(() => reply_to(user, now, db, asked))
  proof_only(identical(before, after))
}

// The same for a member's screen, even if it's that of the entry's author.
pub fn no_members_screen_depends_on_anothers_entry(
  user: User,
  edit db: State,
  member_id: Text,
  secret_key: (Text, Text),
  other: Entry,
) -> ProofOnly<Bool> fails nothing {
  claim result

  (_, author_id) = secret_key
  if author_id == user.id { return proof_only(true) }

  before = response_to(() => portfolios.of_member(user, db, member_id))
  listed = portfolios.entries_of(user, db, member_id)
  judged = portfolios.judged_entries(db, member_id)
  waiting = portfolios.waiting_entries(user, db, member_id)

  // What's listed is just those two parts.
  prove identical(listed, judged + waiting)

  // There needn't have been an entry there before, so this also hides whether someone has entered.
  db.entries.put(secret_key, Private(author_id, other))

  // The judged entries come from the results, which haven't changed.
  still_judged = portfolios.judged_entries(db, member_id)
  prove identical(judged, still_judged)

  // Those that are waiting can only be the reader's own.
  still_waiting = portfolios.waiting_entries(user, db, member_id)
  prove identical(waiting, still_waiting)

  // So the same entries are sorted and sent.
  relisted = portfolios.entries_of(user, db, member_id)
  prove identical(relisted, still_judged + still_waiting)
  prove identical(listed, relisted)
  after = response_to(() => portfolios.of_member(user, db, member_id))
  proof_only(identical(before, after))
}

// Every mutation of an entry or a challenge, with its arguments. Add a case for each new one.
pub type Mutation =
  | seal(challenge_id: Text, seen: Seen<entries.Entry?>, network: Network)
  | withdraw(challenge_id: Text, seen: Seen<entries.Entry?>)
  | pose(staff: Staff, terms: Terms, notice: Notice)
  | revise(staff: Staff, id: Text, change: Edit<Notice>)
  | close_now(staff: Staff, id: Text, seen: Seen<Notice>)
  | delete(staff: Staff, id: Text, seen: Seen<Notice>)

type Answer = done | posed(Text) | revised(Notice)

fn answer_to(user: User, edit db: State, edit tx: Tx, sent: Mutation) -> Answer {
  match sent {
    :seal(id, seen, network) => entries.seal(user, edit db, edit tx, id, seen, network)
    :withdraw(id, seen) => entries.withdraw(user, edit db, edit tx, id, seen)
    :pose(staff, terms, notice) =>
      return :posed(setting.pose(staff, edit db, edit tx, terms, notice))
    :revise(staff, id, change) =>
      return :revised(setting.revise(staff, edit db, edit tx, id, change))
    :close_now(staff, id, seen) => setting.close_now(staff, edit db, edit tx, id, seen)
    :delete(staff, id, seen) => setting.delete(staff, edit db, edit tx, id, seen)
  }

  :done
}

// It gets the same answer, and it copies nothing from the entry to where a query could show it.
pub fn no_mutation_depends_on_anothers_entry(
  user: User,
  edit db: State,
  edit tx: Tx,
  sent: Mutation,
  secret_key: (Text, Text),
  other: Entry,
  any_key: (Text, Text),
) -> ProofOnly<Bool> fails nothing {
  claim result

  (_, author_id) = secret_key
  if author_id == user.id or not db.entries.has(secret_key) { return proof_only(true) }

  var other_db = copy db, other_tx = copy tx

  // allow(lost-edit): The second run is only there to be compared.
  other_db.entries.put(secret_key, Private(author_id, other))
  first = response_to(() => answer_to(user, edit db, edit tx, sent))

  // allow(lost-edit): The second run is only there to be compared.
  second = response_to(() => answer_to(user, edit other_db, edit other_tx, sent))

  // A new table won't compile until it's listed here.
  State { names, challenges: posed, entries: sealed, results: published } = other_db
  proof_only(
    identical(first, second)
      and identical(db.names, names)
      and identical(db.challenges, posed)
      and identical(db.results, published)
      and (any_key == secret_key or identical(db.entries.row(any_key), sealed.row(any_key)))
  )
}
