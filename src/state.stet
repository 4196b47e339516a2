// What the server saves. Rows are held in memory, and each change is synced to a log on disk before
// the reply is sent. The rules that each change has to pass are in state_rules.stet.
import server/members
import server/private_rows { Private }
import server/saved_state { Tx }
import server/store
import ../share/flaws
import ../share/network { Network }
import ../share/objections
import ../share/terms { Terms }
import ../share/wording
import ./access
import ./judging { Placing }
import ./naming { Title, UserName }
import ./roles { Role }

part state_rules

// A form shows the message that follows the `where`.
pub type Note = Text where it.char_count() <= 1_000, "Keep the note to 1,000 characters."

// The part of a challenge that its setter can change while it's open.
pub data Notice { title: Title, note: Note, closes_at: Moment }

pub data Challenge { setter_id: Text, terms: Terms, notice: Notice, is_judged: Bool = false }

// One that has been judged stays closed, even if the server's clock is put back.
pub fn Challenge.is_open(self, now: Moment) -> Bool { not @is_judged and now < @notice.closes_at }

pub data ChallengeIndexes { judging: store.Due }

pub ChallengeIndexes is store.Indexes<Text, Challenge> {
  fn add_keys(edit self, _id: Text, challenge: Challenge) {
    if not challenge.is_judged { @judging.add(challenge.notice.closes_at) }
  }
}

pub data Entry { network: Network, sealed_at: Moment }

pub type State {
  // By user id. Members know each other by these, and never by their email addresses.
  pub names: store.Table<Text, UserName> = store.Table(),
  pub challenges: store.Table<Text, Challenge, store.InMemory, ChallengeIndexes> = store.Table(),

  // The key is the challenge's id and the member's, so nobody can have two entries in one.
  pub entries: store.Table<(Text, Text), Private<Entry>> = store.Table(),

  // By challenge id. Judging copies the entries here, where every member may see them.
  pub results: store.Table<Text, List<Placing>> = store.Table(),
}

pub State is store.Tables

pub const database = saved_state.Database<State>.new()

// Users sign in with an email address that they've shown is theirs. Their session is in a cookie.
pub const store_options: saved_state.Options = saved_state.Options {
  members: members.Options {
    token_transport: :cookie,
    names: :confirmed_emails,
    // Any admin can demote or disable the rest, so that one who leaves can be removed.
    top_role: Role.admin.rank(),
  },
}

// Whether someone may edit or close a challenge that `setter_id` posed.
pub fn is_in_charge(user_id: Str, rank: Int, setter_id: Str) -> Bool {
  claim if rank <= Role.member.rank() or user_id != setter_id { not result }

  rank >= Role.setter.rank() and user_id == setter_id
}

// Whether someone may delete a challenge that `setter_id` posed, while it's open and has no
// entries.
pub fn is_deleter(user_id: Str, rank: Int, setter_id: Str) -> Bool {
  claim if rank <= Role.member.rank() { not result }
  claim if rank < Role.admin.rank() and user_id != setter_id { not result }

  rank >= Role.admin.rank() or is_in_charge(user_id, rank, setter_id)
}
