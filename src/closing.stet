// Unseals and judges each challenge's entries when its time comes.
import server/jobs
import server/private_rows
import server/saved_state { Tx }
import ./judging { Submission }
import ./state { database, State }

// This runs until the server stops. After a restart it catches up on any that it has missed.
pub fn judge_when_due() {
  jobs.when_due(database, db => db.challenges.times(it => it.judging), publish_results)
}

fn publish_results(edit db: State, edit tx: Tx, id: Str) {
  var challenge = db.challenges.get(id) else return
  if challenge.is_open(tx.now) or db.results.has(id) { return }

  challenge.is_judged = true
  db.challenges.put(id, challenge)
  db.results.insert(id, judging.judge(unseal(db, id), challenge.terms.bonus))
}

// Gives nothing unless the challenge is marked as judged, which `State.rules` allows only after
// closing.
pub fn unseal(db: State, id: Str) -> List<Submission> {
  claim if not result.is_empty() { db.challenges.row(id)?.is_judged == true }

  if db.challenges.get(id)?.is_judged != true { return [] }

  db.entries.all().under(id).values().map(sealed => {
    entry = sealed.read(private_rows.read_as(sealed.owner)) else panic("that's its owner")
    Submission { member_id: sealed.owner, network: entry.network }
  })
}
