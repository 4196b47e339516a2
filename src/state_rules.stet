// The rules that every change has to pass: on names, and then with a function each for challenges,
// entries and results. Each is tested on every change, and a `proved require` after one also has it
// proved that no mutation or job can break it.
part of state

pub State is saved_state.Stored {
  keeps_members = true
  keeps_jobs = true
  staff_role = Role.setter.rank()  // The lowest rank for an export that takes `Staff`.

  // This runs after every change, whichever mutation, job or sign-up made it. If a rule is broken,
  // nothing is saved.
  fn rules(before: State, after: State, edit tx: Tx) {
    // A new table won't compile until it's listed here.
    State { names, challenges: _, entries: _, results: _ } = after

    // The rules on names stay here, since this needs a `proved require` of its own to pass the
    // others' on to each mutation and job.
    tx.guard_rule(
      "only staff can set someone else's name",
      names.all_changes(before.names, (member_id, _, _) => member_id == tx.user_id)
        or tx.role >= Role.setter.rank(),
    )

    kept = tx.keeps_rule(
      "a new name isn't blank",
      names.all_new_values(before.names, name => name, name => not wording.looks_blank(name)),
    )
    proved require kept

    guard_challenges(before, after, edit tx)
    guard_entries(before, after, edit tx)
    guard_results(before, after, edit tx)
  }
}

fn guard_challenges(before: State, after: State, edit tx: Tx) {
  var kept = tx.keeps_rule(
    "a new title isn't blank",
    after.challenges.all_new_values(
      before.challenges,
      challenge => challenge.notice.title,
      title => not wording.looks_blank(title),
    ),
  )
  proved require kept

  kept = tx.keeps_rule(
    "a challenge's terms and setter never change",
    after.challenges.all_changes(before.challenges, (_, earlier, later) => {
      (some(was), some(now)) = (earlier, later) else return true
      now.terms == was.terms and now.setter_id == was.setter_id
    }),
  )
  proved require kept

  kept = tx.keeps_rule(
    "a challenge's cap and patterns are within the limits",
    after.challenges.all_new_values(
      before.challenges,
      challenge => challenge.terms,
      terms => flaws.find(terms) is none,
    ),
  )
  proved require kept

  kept = tx.keeps_rule(
    "only its setter poses, edits or closes a challenge",
    after.challenges.all_changes(before.challenges, (_, earlier, later) => {
      now = later else return true
      earlier?.notice == now.notice or is_in_charge(tx.user_id, tx.role, now.setter_id)
    }),
  )
  proved require kept

  kept = tx.keeps_rule(
    "only its setter or an admin deletes a challenge",
    after.challenges.all_changes(before.challenges, (_, earlier, later) => {
      (some(was), none) = (earlier, later) else return true
      is_deleter(tx.user_id, tx.role, was.setter_id)
    }),
  )
  proved require kept

  // This goes by who may enter, and not by who has, since someone could edit first and then enter.
  kept = tx.keeps_rule(
    "nobody who may enter a challenge sets its notice",
    after.challenges.all_changes(before.challenges, (_, earlier, later) => {
      now = later else return true
      earlier?.notice == now.notice or not access.may_enter(tx.user_id, now)
    }),
  )
  proved require kept

  // Closing early sets it to this very moment. This doesn't use `setting.longest_run`, or a mistake
  // there would change the rule too.
  kept = tx.keeps_rule(
    "a new closing time is in the next 366 days",
    after.challenges.all_new_values(
      before.challenges,
      challenge => challenge.notice.closes_at,
      closes_at => tx.now <= closes_at <= tx.now + 24h * 366,
    ),
  )
  proved require kept

  kept = tx.keeps_rule(
    "a closed challenge never reopens",
    after.challenges.all_changes(before.challenges, (_, earlier, later) => {
      was = earlier else return true
      was.is_open(tx.now) or later == Challenge { ..was, is_judged: true }
    }),
  )
  proved require kept
}

// This and `guard_results` look inside entries, so main.stet lets only `State.rules` call them.
fn guard_entries(before: State, after: State, edit tx: Tx) {
  var kept = tx.keeps_rule(
    "a challenge that has entries is never deleted",
    after.challenges.all_changes(before.challenges, (id, _, later) => {
      later is not none or after.entries.count_under(id) == 0
    }),
  )
  proved require kept

  kept = tx.keeps_rule(
    "only its author changes an entry",
    after.entries.all_changes(before.entries, ((_, member_id), _, later) => {
      member_id == tx.user_id and (later is none or later?.owner == member_id)
    }),
  )
  proved require kept

  kept = tx.keeps_rule(
    "entries are final after closing",
    after.entries.all_changes(before.entries, ((id, _), _, _) => {
      before.challenges.get(id) is some(challenge) and challenge.is_open(tx.now)
    }),
  )
  proved require kept

  kept = tx.keeps_rule(
    "an entry meets the terms, and isn't the setter's",
    after.entries.all_changes(before.entries, ((id, member_id), _, later) => {
      sealed = later else return true
      after.challenges.get(id) is some(challenge)
        and challenge.setter_id != member_id
        and sealed.read(private_rows.read_as(member_id)) is some(entry)
        and objections.find(challenge.terms, entry.network) is none
    }),
  )
  proved require kept
}

fn guard_results(before: State, after: State, edit tx: Tx) {
  var kept = tx.keeps_rule(
    "nothing is judged before closing",
    after.challenges.all_changes(before.challenges, (_, _, later) => {
      challenge = later else return true
      not challenge.is_judged or challenge.notice.closes_at <= tx.now
    }),
  )
  proved require kept

  kept = tx.keeps_rule(
    "results appear at judging, and never change",
    after.results.all_changes(before.results, (id, earlier, _) => {
      earlier is none and after.challenges.get(id)?.is_judged == true
    }),
  )
  proved require kept

  kept = tx.keeps_rule(
    "a judged challenge has results",
    after.challenges.all_changes(before.challenges, (id, _, later) => {
      later?.is_judged != true or after.results.has(id)
    }),
  )
  proved require kept

  // This doesn't call `closing.unseal`, or a mistake there would change the rule too.
  kept = tx.keeps_rule(
    "results have each entry once, as it was sealed",
    after.results.all_changes(before.results, (id, _, later) => {
      placings = later else return true
      placings.size == after.entries.count_under(id)
        and after.entrants(id).all(member_id => placings.any(it => it.entry.member_id == member_id))
        and placings.all(it => {
          sealed = after.entries.get((id, it.entry.member_id)) else return false
          sealed.read(private_rows.read_as(it.entry.member_id))?.network == it.entry.network
        })
    }),
  )
  proved require kept

  kept = tx.keeps_rule(
    "places and scores are those that judging gives",
    after.results.all_changes(before.results, (id, _, later) => {
      placings = later else return true
      after.challenges.get(id) is some(challenge)
        and placings == judging.judge(placings.map(placing => placing.entry), challenge.terms.bonus)
    }),
  )
  proved require kept
}

// The ids of the members who have an entry in a challenge.
fn State.entrants(self, id: Str) -> List<Text> {
  claim every member_id in result { @entries.row((id, member_id)) is not none }
  claim every member_id: Text {
    if @entries.row((id, member_id)) is not none { result.has(member_id) }
  }

  @entries.all().under(id).keys().map(((_, member_id)) => member_id)
}
