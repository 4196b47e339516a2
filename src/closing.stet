// Unseals and judges each challenge's entries when its time comes.
import server/jobs
import server/private_rows
import server/saved_state { Tx }
import ./judging { Submission }
import ./state { database, State }

// This runs until the server stops. After a restart it catches up on any that it has missed.
pub fn judge_when_due() {
  jobs.when_due(database, db => db.challenges.times(it => it.judging), publish_results)
}

fn publish_results(edit db: State, edit tx: Tx, id: Str) {
  // The rules say what results may be saved, and this says that some are.
  claim if (old db).challenges.row(id) is some(due) and due.notice.closes_at <= tx.now {
    db.results.row(id) is not none
  }

  var challenge = db.challenges.get(id) else return
  if challenge.is_open(tx.now) or db.results.has(id) { return }

  challenge.is_judged = true
  db.challenges.put(id, challenge)
  db.results.insert(id, judging.judge(unseal(db, id), challenge.terms.bonus))
}

// Gives nothing unless the challenge is marked as judged, which `State.rules` allows only after
// closing. Then it gives each of that challenge's entries once, just as it was sealed.
pub fn unseal(db: State, id: Str) -> List<Submission> {
  spec is_judged = db.challenges.row(id)?.is_judged == true
  claim result.size == if is_judged { db.entries.count_in(:under(id)) } else { 0 }
  claim every member_id: Text {
    if is_judged and db.entries.row((id, member_id)) is not none {
      any it in result { it.member_id == member_id }
    }
  }

  claim every it in result {
    db.entries.row((id, it.member_id)) is some(sealed)
      and sealed.read(private_rows.read_as(it.member_id))?.network == it.network
  }

  if db.challenges.get(id)?.is_judged != true { return [] }

  db.entries.all().under(id).keys().map(((_, member_id)) => {
    sealed = db.entries.get((id, member_id)) else panic("its key was just listed")
    entry = sealed.read(private_rows.read_as(member_id)) else panic("an entry is its author's")
    Submission { member_id, network: entry.network }
  })
}
