// These tests break each rule in `State.rules` on purpose. The mutations never do, so nothing else
// would notice if a rule were weakened or removed.

import ../share/network { drawn }
import ../share/terms { terms_with }

const posed = Challenge {
  setter_id: "sam",
  terms: Terms { points: 8, forbidden: [4], bonus: 2 },
  notice: Notice { title: "No squares", note: "", closes_at: Moment.epoch() + 24h },
}

fn sealed_by(owner: Str, routes: Str) -> Private<Entry> {
  Private(owner, Entry { network: drawn(8, routes), sealed_at: Moment.epoch() })
}

// Sam has posed challenge "1", and Ann has entered it.
fn under_way() -> State {
  var db = State {}
  db.challenges.insert("1", posed)
  db.entries.insert(("1", "ann"), sealed_by("ann", "1-2"))
  db
}

// Returns whether the rules let `user_id` make this edit.
fn is_allowed(
  user_id: Str,
  role: Int = 0,
  now: Moment = Moment.epoch(),
  before: State = under_way(),
  make_edit: fn(edit State),
) -> Bool {
  var after = copy before, tx = saved_state.fake_tx(user_id, now, role)
  make_edit(edit after)
  saved_state.run_rules(before, after, edit tx)
  tx.broken_rule is none
}

test "only staff can set someone else's name" {
  expect is_allowed("ann", current => current.names.put("ann", "Ann"))
  expect not is_allowed("bo", current => current.names.put("ann", "Ann"))
  expect is_allowed("bo", Role.setter.rank(), current => current.names.put("ann", "Ann"))
}

test "a new name or title isn't blank, though a saved one may stay" {
  untitled = Challenge { ..posed, notice: Notice { ..posed.notice, title: "\u{200e}" } }
  expect not is_allowed("ann", db => db.names.put("ann", "\u{200e}"))
  for id in ["1", "2"] {
    expect not is_allowed("sam", Role.setter.rank(), db => db.challenges.put(id, untitled))
  }

  var earlier = under_way()
  earlier.challenges.put("1", untitled)
  closed = Challenge { ..untitled, notice: Notice { ..untitled.notice, closes_at: Moment.epoch() } }
  expect is_allowed(
    "sam",
    Role.setter.rank(),
    before: earlier,
    db => db.challenges.put("1", closed),
  )
}

test "a challenge's terms and setter never change" {
  renamed = Challenge { ..posed, notice: Notice { ..posed.notice, title: "Square-free" } }
  expect is_allowed("sam", Role.setter.rank(), db => db.challenges.put("1", renamed))

  changed = each(
    Challenge { ..posed, terms: Terms { ..posed.terms, bonus: 3 } },
    Challenge { ..posed, terms: Terms { ..posed.terms, cap: 3 } },
    Challenge { ..posed, terms: Terms { ..posed.terms, patterns: [drawn(6, "1-2-3")] } },
    Challenge { ..posed, setter_id: "ann" },
  )
  expect not is_allowed("sam", Role.setter.rank(), db => db.challenges.put("1", changed))
}

test "a challenge's cap and patterns are within the limits" {
  (chosen, is_sound) = each(
    (terms_with(8, cap: 6, patterns: ["1-2-3"]), true),
    (terms_with(8, cap: 7), false),
    (terms_with(8, patterns: ["1-2"]), false),
  )
  another = Challenge { ..posed, terms: chosen }
  expect is_allowed("sam", Role.setter.rank(), db => db.challenges.put("2", another)) == is_sound
}

test "only its setter poses, edits or closes a challenge" {
  renamed = Challenge { ..posed, notice: Notice { ..posed.notice, title: "Square-free" } }
  expect is_allowed("sam", Role.setter.rank(), db => db.challenges.put("1", renamed))
  expect not is_allowed("ann", Role.admin.rank(), db => db.challenges.put("1", renamed))
  expect not is_allowed("ann", Role.setter.rank(), db => db.challenges.put("1", renamed))
  expect not is_allowed("sam", db => db.challenges.put("1", renamed))
  expect not is_allowed("sam", db => db.challenges.put("2", posed))
}

test "nobody who may enter a challenge sets its notice, whatever their role" {
  (user_id, role) = (each("ann", "bo"), each(Role.all).rank())  // Only Ann has entered so far.
  notice = each(
    Notice { ..posed.notice, title: "Square-free" },
    Notice { ..posed.notice, note: "Don't bother." },
    Notice { ..posed.notice, closes_at: Moment.epoch() },
  )
  expect not is_allowed(user_id, role, db => db.challenges.put("1", Challenge { ..posed, notice }))
  expect not is_allowed(user_id, role, db => db.challenges.put("2", posed))
}

test "a challenge is deleted only while it has no entries, and not by another setter" {
  var empty = under_way()
  empty.entries.remove(("1", "ann"))
  expect is_allowed("sam", Role.setter.rank(), before: empty, db => db.challenges.remove("1"))
  expect is_allowed("ann", Role.admin.rank(), before: empty, db => db.challenges.remove("1"))
  expect not is_allowed("ann", Role.setter.rank(), before: empty, db => db.challenges.remove("1"))
  expect not is_allowed("sam", before: empty, db => db.challenges.remove("1"))
  expect not is_allowed("sam", Role.admin.rank(), db => db.challenges.remove("1"))
}

test "only its author changes an entry" {
  expect is_allowed("ann", db => db.entries.remove(("1", "ann")))
  expect not is_allowed("sam", Role.admin.rank(), db => db.entries.remove(("1", "ann")))
  expect not is_allowed("bo", db => db.entries.put(("1", "cy"), sealed_by("cy", "1-2")))
}

test "entries are final from the very instant of closing" {
  closing = posed.notice.closes_at
  better = sealed_by("ann", "1-2-3")
  expect is_allowed("ann", now: closing - 1ms, db => db.entries.put(("1", "ann"), better))
  expect not is_allowed("ann", now: closing, db => db.entries.put(("1", "ann"), better))
  expect not is_allowed("ann", now: closing, db => db.entries.remove(("1", "ann")))
}

test "an entry meets the terms, and isn't the setter's" {
  expect is_allowed("bo", db => db.entries.put(("1", "bo"), sealed_by("bo", "1-2-3-1")))
  expect not is_allowed("bo", db => db.entries.put(("1", "bo"), sealed_by("bo", "1-2-3-4-1")))
  expect not is_allowed("sam", db => db.entries.put(("1", "sam"), sealed_by("sam", "1-2-3-1")))
}

test "an entry keeps to the cap, and contains no pattern" {
  var before = under_way()
  before.challenges.put("1", Challenge {
    ..posed,
    terms: terms_with(8, cap: 2, patterns: ["1-2-3-1"]),
  })

  (routes, is_fair) = each(("1-2-3-4-1", true), ("1-2-3 2-4", false), ("4-5-6-4", false))
  sealed = sealed_by("bo", routes)
  expect is_allowed("bo", before: before, db => db.entries.put(("1", "bo"), sealed)) == is_fair
}

test "a new closing time is in the next 366 days" {
  (now, setter) = (Moment.epoch() + 1h, Role.setter.rank())
  id = each("1", "2")  // an edit, and a new challenge
  (wait, is_timely) = each((-1ms, false), (0s, true), (24h * 366, true), (24h * 366 + 1ms, false))
  timed = Challenge { ..posed, notice: Notice { ..posed.notice, closes_at: now + wait } }
  expect is_allowed("sam", setter, now: now, db => db.challenges.put(id, timed)) == is_timely
}

test "a closed challenge never reopens" {
  closing = posed.notice.closes_at
  extended = Challenge { ..posed, notice: Notice { ..posed.notice, closes_at: closing + 24h } }
  admin = Role.admin.rank()
  expect is_allowed("sam", admin, now: closing - 1ms, db => db.challenges.put("1", extended))
  expect not is_allowed("sam", admin, now: closing, db => db.challenges.put("1", extended))
}

// Bo has entered too, and so has Cy, but in another challenge.
fn contested() -> State {
  var db = under_way()
  db.entries.insert(("1", "bo"), sealed_by("bo", "1-2-3"))
  db.challenges.insert("2", posed)
  db.entries.insert(("2", "cy"), sealed_by("cy", "4-5"))
  db
}

fn judged_as(entered: [(Str, Str)], bonus: terms.Bonus = 2) -> List<Placing> {
  judging.judge(
    entered.map(((member_id, routes)) => judging.Submission {
      member_id,
      network: drawn(8, routes),
    }),
    bonus,
  )
}

fn right_results() -> List<Placing> { judged_as([("ann", "1-2"), ("bo", "1-2-3")]) }

fn publish(edit db: State, placings: [Placing]) {
  db.challenges.put("1", Challenge { ..posed, is_judged: true })
  db.results.put("1", placings)
}

fn may_publish(placings: [Placing], now: Moment = posed.notice.closes_at) -> Bool {
  is_allowed("", now: now, before: contested(), db => publish(edit db, placings))
}

test "results appear only at closing, and never change" {
  closing = posed.notice.closes_at
  expect may_publish(right_results())
  expect not may_publish(right_results(), now: closing - 1ms)
  expect not is_allowed("", before: contested(), db => db.results.put("1", right_results()))

  var judged = contested()
  publish(edit judged, right_results())
  expect not is_allowed("", now: closing, before: judged, db => db.results.remove("1"))
  reordered = judged_as([("bo", "1-2-3"), ("ann", "1-2")])
  expect may_publish(reordered)
  expect not is_allowed("", now: closing, before: judged, db => db.results.put("1", reordered))
}

test "a judged challenge has results" {
  judged = Challenge { ..posed, is_judged: true }
  expect not is_allowed("", now: posed.notice.closes_at, db => db.challenges.put("1", judged))
}

test "results have each entry once, as it was sealed" {
  ann = ("ann", "1-2")
  bo = ("bo", "1-2-3")
  expect not may_publish([])
  expect not may_publish(judged_as([ann]))
  expect not may_publish(judged_as([ann, ann]))
  expect not may_publish(judged_as([ann, bo, bo]))
  expect not may_publish(judged_as([ann, bo, ("cy", "4-5")]))
  expect not may_publish(judged_as([ann, ("cy", "1-2-3")]))
  expect not may_publish(judged_as([ann, ("bo", "4-5-6")]))
  expect not may_publish(judged_as([("ann", "1-2-3"), ("bo", "1-2")]))
}

test "places and scores are those that judging gives" {
  expect not may_publish(judged_as([("ann", "1-2"), ("bo", "1-2-3")], bonus: 3))

  [ann, bo] = right_results() else panic("there are two")
  doctored = each(
    Placing { ..bo, place: 2 },
    Placing { ..bo, score: 5 },
    Placing { ..bo, has_bonus: false },
    Placing { ..bo, shape: 0 },
  )
  expect not may_publish([copy ann, doctored])
}
