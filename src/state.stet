// What the server saves, and the rules that it follows. Rows are held in memory, and each change is
// synced to a log on disk before the reply is sent.
import server/members
import server/private_rows { Private }
import server/saved_state
import server/store
import ../share/flaws
import ../share/network { Network }
import ../share/objections
import ../share/terms { Terms }
import ../share/wording
import ./access
import ./judging { Placing }
import ./naming { Title, UserName }
import ./roles { Role }

// A form shows the message that follows the `where`.
pub type Note = Text where it.char_count() <= 1_000, "Keep the note to 1,000 characters."

// The part of a challenge that its setter can change while it's open.
pub data Notice { title: Title, note: Note, closes_at: Moment }

pub data Challenge { setter_id: Text, terms: Terms, notice: Notice, is_judged: Bool = false }

// One that has been judged stays closed, even if the server's clock is put back.
pub fn Challenge.is_open(self, now: Moment) -> Bool { not @is_judged and now < @notice.closes_at }

pub data ChallengeIndexes { judging: store.Due }

pub ChallengeIndexes is store.Indexes<Text, Challenge> {
  fn add_keys(edit self, _id: Text, challenge: Challenge) {
    if not challenge.is_judged { @judging.add(challenge.notice.closes_at) }
  }
}

pub data Entry { network: Network, sealed_at: Moment }

pub type State {
  // By user id. Show these to others, and not email addresses.
  pub names: store.Table<Text, UserName> = store.Table(),
  pub challenges: store.Table<Text, Challenge, store.InMemory, ChallengeIndexes> = store.Table(),

  // The key is the challenge's id and the member's, so nobody can have two entries in one.
  pub entries: store.Table<(Text, Text), Private<Entry>> = store.Table(),

  // By challenge id. Judging copies the entries here, where every member may see them.
  pub results: store.Table<Text, List<Placing>> = store.Table(),
}

pub State is store.Tables

pub const database = saved_state.Database<State>.new()

// Users sign in with an email address that they've shown is theirs. Their session is in a cookie.
pub const store_options: saved_state.Options = saved_state.Options {
  members: members.Options {
    token_transport: :cookie,
    names: :confirmed_emails,
    // So that an admin who leaves can be removed by another. Any admin can then demote or disable
    // the rest, so say that in your README.
    top_role: Role.admin.rank(),
  },
}

pub State is saved_state.Stored {
  keeps_members = true
  keeps_jobs = true
  staff_role = Role.setter.rank()  // The lowest rank for an export that takes `Staff`.

  // This runs after every change, whichever mutation, job or sign-up made it. If a rule is broken,
  // nothing is saved.
  fn rules(before: State, after: State, edit tx: saved_state.Tx) {
    State { names, challenges, entries, results } = after

    only_own_name = names.all_changes(before.names, (member_id, _, _) => member_id == tx.user_id)
    tx.guard_rule(
      "only staff can set someone else's name",
      only_own_name or tx.role >= Role.setter.rank(),
    )

    // Earlier releases saved blank ones, so the types have to allow them.
    names_show =
      names.all_new_values(before.names, name => name, name => not wording.looks_blank(name))
    kept_names = tx.keeps_rule("a new name isn't blank", names_show)
    proved require kept_names

    titles_show = challenges.all_new_values(
      before.challenges,
      challenge => challenge.notice.title,
      title => not wording.looks_blank(title),
    )

    kept_titles = tx.keeps_rule("a new title isn't blank", titles_show)
    proved require kept_titles

    terms_are_fixed = challenges.all_changes(before.challenges, (_, earlier, later) => {
      (some(was), some(now)) = (earlier, later) else return true
      now.terms == was.terms and now.setter_id == was.setter_id
    })

    kept_terms = tx.keeps_rule("a challenge's terms and setter never change", terms_are_fixed)
    proved require kept_terms

    are_sound = challenges.all_new_values(
      before.challenges,
      challenge => challenge.terms,
      terms => flaws.find(terms) is none,
    )

    kept_sound = tx.keeps_rule("a challenge's cap and patterns are within the limits", are_sound)
    proved require kept_sound

    by_its_setter = challenges.all_changes(before.challenges, (_, earlier, later) => {
      now = later else return true
      earlier?.notice == now.notice or is_in_charge(tx.user_id, tx.role, now.setter_id)
    })

    kept_setter = tx.keeps_rule("only its setter poses, edits or closes a challenge", by_its_setter)
    proved require kept_setter

    by_a_deleter = challenges.all_changes(before.challenges, (_, earlier, later) => {
      (some(was), none) = (earlier, later) else return true
      is_deleter(tx.user_id, tx.role, was.setter_id)
    })

    kept_deleter = tx.keeps_rule("only its setter or an admin deletes a challenge", by_a_deleter)
    proved require kept_deleter

    // This goes by who may enter, and not by who has, since someone could edit first and then
    // enter.
    by_no_rival = challenges.all_changes(before.challenges, (_, earlier, later) => {
      now = later else return true
      earlier?.notice == now.notice or not access.may_enter(tx.user_id, now)
    })

    kept_neutral = tx.keeps_rule("nobody who may enter a challenge sets its notice", by_no_rival)
    proved require kept_neutral

    // Closing early sets it to this very moment. This doesn't use `setting.longest_run`, or a
    // mistake there would change the rule too.
    is_timely = challenges.all_new_values(
      before.challenges,
      challenge => challenge.notice.closes_at,
      closes_at => tx.now <= closes_at <= tx.now + 24h * 366,
    )

    kept_timely = tx.keeps_rule("a new closing time is in the next 366 days", is_timely)
    proved require kept_timely

    stays_closed = challenges.all_changes(before.challenges, (_, earlier, later) => {
      was = earlier else return true
      was.is_open(tx.now) or later == Challenge { ..was, is_judged: true }
    })

    kept_closed = tx.keeps_rule("a closed challenge never reopens", stays_closed)
    proved require kept_closed

    none_lost = challenges.all_changes(before.challenges, (id, _, later) => {
      later is not none or entries.count_under(id) == 0
    })

    kept_entries = tx.keeps_rule("a challenge that has entries is never deleted", none_lost)
    proved require kept_entries

    by_its_author = entries.all_changes(before.entries, ((_, member_id), _, later) => {
      member_id == tx.user_id and (later is none or later?.owner == member_id)
    })

    kept_author = tx.keeps_rule("only its author changes an entry", by_its_author)
    proved require kept_author

    while_open = entries.all_changes(before.entries, ((id, _), _, _) => {
      before.challenges.get(id) is some(challenge) and challenge.is_open(tx.now)
    })

    kept_final = tx.keeps_rule("entries are final after closing", while_open)
    proved require kept_final

    are_fair = entries.all_changes(before.entries, ((id, member_id), _, later) => {
      sealed = later else return true
      challenges.get(id) is some(challenge)
        and challenge.setter_id != member_id
        and sealed.read(private_rows.read_as(member_id)) is some(entry)
        and objections.find(challenge.terms, entry.network) is none
    })

    kept_fair = tx.keeps_rule("an entry meets the terms, and isn't the setter's", are_fair)
    proved require kept_fair

    not_early = challenges.all_changes(before.challenges, (_, _, later) => {
      challenge = later else return true
      not challenge.is_judged or challenge.notice.closes_at <= tx.now
    })

    kept_sealed = tx.keeps_rule("nothing is judged before closing", not_early)
    proved require kept_sealed

    published_once = results.all_changes(before.results, (id, earlier, _) => {
      earlier is none and challenges.get(id)?.is_judged == true
    })

    kept_results = tx.keeps_rule("results appear at judging, and never change", published_once)
    proved require kept_results

    has_results = challenges.all_changes(before.challenges, (id, _, later) => {
      later?.is_judged != true or results.has(id)
    })

    kept_published = tx.keeps_rule("a judged challenge has results", has_results)
    proved require kept_published

    // This doesn't call `closing.unseal`, or a mistake there would change the rule too.
    are_as_sealed = results.all_changes(before.results, (id, _, later) => {
      placings = later else return true
      placings.size == entries.count_under(id)
        and after.entrants(id).all(member_id => placings.any(it => it.entry.member_id == member_id))
        and placings.all(it => {
          sealed = entries.get((id, it.entry.member_id)) else return false
          sealed.read(private_rows.read_as(it.entry.member_id))?.network == it.entry.network
        })
    })

    kept_as_sealed = tx.keeps_rule("results have each entry once, as it was sealed", are_as_sealed)
    proved require kept_as_sealed

    are_judged = results.all_changes(before.results, (id, _, later) => {
      placings = later else return true
      challenges.get(id) is some(challenge)
        and placings == judging.judge(placings.map(placing => placing.entry), challenge.terms.bonus)
    })

    kept_judged = tx.keeps_rule("places and scores are those that judging gives", are_judged)
    proved require kept_judged
  }
}

// The ids of the members who have an entry in a challenge.
fn State.entrants(self, id: Str) -> List<Text> {
  claim every member_id in result { @entries.row((id, member_id)) is not none }
  claim every member_id: Text {
    if @entries.row((id, member_id)) is not none { result.has(member_id) }
  }

  @entries.all().under(id).keys().map(((_, member_id)) => member_id)
}

// Whether someone may edit or close a challenge that `setter_id` posed.
pub fn is_in_charge(user_id: Str, rank: Int, setter_id: Str) -> Bool {
  claim if rank <= Role.member.rank() or user_id != setter_id { not result }

  rank >= Role.setter.rank() and user_id == setter_id
}

// Whether someone may delete a challenge that `setter_id` posed, while it's open and has no
// entries.
pub fn is_deleter(user_id: Str, rank: Int, setter_id: Str) -> Bool {
  claim if rank <= Role.member.rank() { not result }
  claim if rank < Role.admin.rank() and user_id != setter_id { not result }

  rank >= Role.admin.rank() or is_in_charge(user_id, rank, setter_id)
}
