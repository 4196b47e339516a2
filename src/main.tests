// Scenes run the real main on a simulated network, disk and clock.
import calls { Seen }
import server/scenarios { TestClient, kill, start, wait }
import ../share/network { every_order, from_bits }
import ../share/terms { Terms }
import ./account { joined, signed_in }
import ./challenges
import ./entries { seal_call, withdraw_call }
import ./people { id_of }
import ./results
import ./setting { notice, posed_by }
import ./standings
import ./portfolios

// Starts the server, with an admin and a mail relay, and runs a scene.
pub fn play(scene: fn()) {
  settings: [Str] = [
    "ADMIN_EMAIL=admin@example.com",
    "ADMIN_PASSWORD=a-password",
    "SMTP={scenarios.mail_relay_address("smtp")}",
    "MAIL_FROM=app@example.com",
    "SITE_URL=https://app.example",
  ]

  scenarios.run(main, settings: settings, scene)
}

// ## The whole contest, against a plain model that shares no code with it

type Member = ann | bo | cy
type Round = first | second

// A network on four points, with a bit for each pair. A round forbids loops of four.
type Ticks = Int where 0 <= it < 64

type Step = seal(Member, Round, Ticks) | withdraw(Member, Round) | close(Round) | restart
type Steps = List<Step> where it.size <= 12

data Sealed { member: Member, round: Round, ticks: Int }

const pairs: List<(Int, Int)> = [(0, 1), (0, 2), (1, 2), (0, 3), (1, 3), (2, 3)]

fn is_ticked(ticks: Int, a: Int, b: Int) -> Bool {
  pairs.find((min(a, b), max(a, b))) is some(bit) and (ticks >> bit) % 2 == 1
}

fn links_in(ticks: Int) -> Int { pairs.count(((a, b)) => is_ticked(ticks, a, b)) }

fn has_square(ticks: Int) -> Bool {
  every_order(4).any(order => [0, 1, 2, 3].all(i => is_ticked(ticks, order[i], order[(i + 1) % 4])))
}

fn are_alike(one: Int, other: Int) -> Bool {
  every_order(4)
    .any(to => pairs.all(((a, b)) => is_ticked(one, a, b) == is_ticked(other, to[a], to[b])))
}

fn place_of(entry: Sealed, model: [Sealed]) -> Int {
  1 + model.count(it => it.round == entry.round and links_in(it.ticks) > links_in(entry.ticks))
}

fn score_of(entry: Sealed, model: [Sealed]) -> Int {
  alike = model.count(it => it.round == entry.round and are_alike(it.ticks, entry.ticks))
  links_in(entry.ticks) + (if alike == 1 { 3 } else { 0 })
}

test "the server agrees with a plain list of entries" (opening: [Ticks; 3], steps: Steps)
    with scenarios {
  set_time_limit(5m)
  play(() => {
    (admin, clients) = (signed_in("admin"), Member.all.map(member => joined(member.name)))
    terms = Terms { points: 4, forbidden: [4], bonus: 3 }
    ids = Round.all.map(_ => posed_by(admin, terms: terms))
    member_ids = Member.all.map(member => id_of(admin, member.name))
    var model = List<Sealed>(), closed = Set<Round>()

    // Everyone tries the first round, so that there's something to judge.
    entering = Member.all.map(member => Step.seal(member, :first, opening[Int(member)]))
    for step in entering + steps + [:close(:first), :close(:second)] {
      match step {
        :seal(member, round, ticks) => {
          (client, id) = (clients[Int(member)], ids[Int(round)])
          sealing = seal_call(client, id, from_bits(4, u64(ticks)))
          status = if closed.has(round) {
            403
          } else if ticks == 0 or has_square(ticks) {
            400
          } else {
            200
          }

          expect client.post_call(sealing).status() == status
          if status == 200 {
            model.retain(it => (it.member, it.round) != (member, round))
            model.push(Sealed { member, round, ticks })
          }
        }
        :withdraw(member, round) => {
          (client, id) = (clients[Int(member)], ids[Int(round)])
          reply = client.post_call(withdraw_call(client, id))
          expect reply.status() == if closed.has(round) { 403 } else { 200 }
          if not closed.has(round) { model.retain(it => (it.member, it.round) != (member, round)) }
        }
        :close(round) => {
          reply = admin.post_call(Server.setting.close_now(ids[Int(round)], Seen.of(notice())))
          expect reply.status() == if closed.has(round) { 403 } else { 200 }
          closed.add(round)
          wait(5s)
        }
        :restart => {
          kill()
          start([])
        }
      }

      judged = model.filter(it => closed.has(it.round))
      expect_as_modeled(clients[0], ids, model, judged)
      expect_members_screens_as_modeled(clients[0], member_ids, ids, model, judged)
    }
  })
}

fn expect_as_modeled(ann: TestClient, ids: [Text], model: [Sealed], judged: [Sealed]) {
  listings = ann.send(Server.challenges.list())
  for round in Round.all {
    id = ids[Int(round)]
    listing = listings.first_where(it => it.challenge.id == id) else panic("it isn't listed")
    own = model.first_where(it => it.round == round and it.member == :ann)
    expect listing.challenge.entry_count == model.count(it => it.round == round)
    expect listing.my_network == own.map(it => from_bits(4, u64(it.ticks)))

    ranking = ann.send(Server.results.of_challenge(id))
    winners = ann.send(Server.results.winners()).first_where(it => it.challenge_id == id)
    expect winners?.network == ranking.first()?.network
    expect (winners?.names else []) == ranking.filter(it => it.place == 1).map(it => it.name)
    expect ranking.map(it => (it.place, it.score, copy it.name)).sorted()
      == judged
        .filter(it => it.round == round)
        .map(it => (place_of(it, judged), score_of(it, judged), Text(it.member.name)))
        .sorted()
  }

  standings = ann.send(Server.standings.of_year(none))
  for member in Member.all {
    own = judged.filter(it => it.member == member)
    expect standings.filter(it => it.name == member.name).map(it => (it.score, it.wins))
      == if own.is_empty() {
        []
      } else {
        [(own.sum(it => score_of(it, judged)), own.count(it => place_of(it, judged) == 1))]
      }
  }
}

// Ann is sent all of her own entries, and just those of the others that have been judged.
fn expect_members_screens_as_modeled(
  ann: TestClient,
  member_ids: [Text],
  ids: [Text],
  model: [Sealed],
  judged: [Sealed],
) {
  for member in Member.all {
    sent = ann.send(Server.portfolios.of_member(member_ids[Int(member)])).lines
    listed = model.filter(it => it.member == member and (member == :ann or judged.has(it)))
    expect sent.size == listed.size
    for entry in listed {
      found = sent.first_where(it => it.challenge_id == ids[Int(entry.round)])
        else panic("it isn't listed")
      expect found.network == from_bits(4, u64(entry.ticks))
      expect (found.outcome is not none) == judged.has(entry)
      outcome = found.outcome else continue
      expect outcome.place == place_of(entry, judged) and outcome.score == score_of(entry, judged)
      expect outcome.out_of == judged.count(it => it.round == entry.round)
      expect outcome.has_bonus == (score_of(entry, judged) > links_in(entry.ticks))
    }
  }
}
