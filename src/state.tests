// These tests break each rule in `State.rules` on purpose. The mutations never do, so nothing else
// would notice if a rule were weakened or removed.

const posed = Challenge {
  setter_id: "sam",
  terms: Terms { points: 8, forbidden: [4], bonus: 2 },
  notice: Notice { title: "No squares", note: "", closes_at: Moment.epoch() + 24h },
}

// Returns whether the rules let `user_id` make this edit, once Sam has posed challenge "1".
fn is_allowed(user_id: Str, role: Int = 0, make_edit: fn(edit State)) -> Bool {
  var before = State {}
  before.challenges.insert("1", posed)
  var after = copy before, tx = saved_state.fake_tx(user_id, Moment.epoch(), role)
  make_edit(edit after)
  saved_state.run_rules(before, after, edit tx)
  tx.broken_rule is none  // It's an Error, whose text() is the rule's message, or else its name.
}

test "only staff can set someone else's name" {
  expect is_allowed("ann", current => current.names.put("ann", "Ann"))
  expect not is_allowed("bo", current => current.names.put("ann", "Ann"))
  expect is_allowed("bo", Role.setter.rank(), current => current.names.put("ann", "Ann"))
}

test "a challenge's terms and setter never change" {
  renamed = Challenge { ..posed, notice: Notice { ..posed.notice, title: "Square-free" } }
  expect is_allowed("sam", Role.setter.rank(), db => db.challenges.put("1", renamed))

  changed = each(
    Challenge { ..posed, terms: Terms { ..posed.terms, bonus: 3 } },
    Challenge { ..posed, setter_id: "ann" },
  )
  expect not is_allowed("sam", Role.setter.rank(), db => db.challenges.put("1", changed))
}

test "only its setter or an admin changes a challenge" {
  expect is_allowed("sam", Role.setter.rank(), db => db.challenges.remove("1"))
  expect is_allowed("ann", Role.admin.rank(), db => db.challenges.remove("1"))
  expect not is_allowed("ann", Role.setter.rank(), db => db.challenges.remove("1"))
  expect not is_allowed("sam", db => db.challenges.put("2", posed))
}
