// What a setter does with a challenge.
import calls
import server/backend { Staff, Tx }
import ../share/terms { Terms }
import ./challenges { Notice }
import ./state { Challenge, State }

const longest_run = 24h * 366

// Returns the new challenge's id.
export mutation pose(_: Staff, edit db: State, edit tx: Tx, terms: Terms, notice: Notice) -> Text {
  check_closing_time(notice.closes_at, tx.now)
  id = tx.new_id()
  db.challenges.insert(id, Challenge { setter_id: tx.user_id, terms, notice })
  id
}

fn check_closing_time(closes_at: Moment, now: Moment) {
  if closes_at <= now {
    fail calls.invalid("Choose a closing time that's still to come.", field: "closes_at")
  }

  if closes_at > now + longest_run {
    fail calls.invalid("Choose a closing time within a year.", field: "closes_at")
  }
}
