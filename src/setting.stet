// What a setter does with a challenge.
import calls { Edit, Seen }
import server/backend { Staff, Tx }
import ../share/flaws
import ../share/terms { Terms }
import ../share/wording
import ./access
import ./challenges { Notice }
import ./naming { Title }
import ./state { Challenge, State }

const longest_run = 24h * 366

// Returns the new challenge's id.
export mutation pose(_: Staff, edit db: State, edit tx: Tx, terms: Terms, notice: Notice) -> Text {
  // The store's rules would hold if every challenge were refused, so this says just when one isn't.
  claim succeeds
    == (not wording.looks_blank(notice.title)
      and flaws.find(terms) is none
      and tx.now < notice.closes_at <= tx.now + 24h * 366)
  claim if succeeds {
    db.challenges.row(result) == Challenge { setter_id: tx.user_id, terms, notice }
  }

  naming.check<Title>(notice.title, field: "title")
  if flaws.find(terms) is some(flaw) { fail calls.invalid(flaw.message(terms.points)) }
  check_closing_time(notice.closes_at, tx.now)
  id = tx.new_id()
  db.challenges.insert(id, Challenge { setter_id: tx.user_id, terms, notice })
  id
}

export mutation revise(
  _: Staff,
  edit db: State,
  edit tx: Tx,
  id: Text,
  change: Edit<Notice>,
) -> Notice {
  var challenge = access.challenge_to_edit(db, tx, id)
  challenge.notice = change.over(challenge.notice)
  challenge.notice.title = naming.edited(challenge.notice.title, it => Title.of(it), field: "title")
  check_closing_time(challenge.notice.closes_at, tx.now)
  db.challenges.put(id, challenge)
  challenge.notice
}

// This only moves the closing time, so the challenge is then judged as any other is.
export mutation close_now(_: Staff, edit db: State, edit tx: Tx, id: Text, seen: Seen<Notice>) {
  claim if succeeds {
    (old db).challenges.row(id) is some(was)
      and db.challenges.row(id)
        == Challenge { ..was, notice: Notice { ..was.notice, closes_at: tx.now } }
  }

  var challenge = access.challenge_to_edit(db, tx, id)
  seen.check_unchanged(challenge.notice)
  challenge.notice.closes_at = tx.now
  db.challenges.put(id, challenge)
}

export mutation delete(_: Staff, edit db: State, edit tx: Tx, id: Text, seen: Seen<Notice>) {
  seen.check_unchanged(access.challenge_to_delete(db, tx, id).notice)
  if db.entries.count_under(id) > 0 {
    fail calls.forbidden("Someone has entered this challenge, so it can't be deleted.")
  }

  db.challenges.remove(id)
}

fn check_closing_time(closes_at: Moment, now: Moment) {
  // The store's rule would hold if every time were refused, so this says just when one isn't.
  claim succeeds == (now < closes_at <= now + 24h * 366)

  if closes_at <= now {
    fail calls.invalid("Choose a closing time that's still to come.", field: "closes_at")
  }

  if closes_at > now + longest_run {
    fail calls.invalid("Choose a closing time within a year.", field: "closes_at")
  }
}
