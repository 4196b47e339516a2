// Each of these plays a scene twice on the whole server, changing only something about Ann's entry,
// and fails if any route then sends someone else anything different.
import server/scenarios { TestClient, anonymous, wait }
import server/two_worlds
import ../share/network { drawn }
import ./account { joined, signed_in }
import ./closing { pass_closing }
import ./entries { enter, seal_call, take_back, withdraw_call }
import ./main { play }
import ./people { id_of, invited }
import ./reset { join_and_reset }
import ./setting { notice, posed_by }

// Sam has posed the challenge. He and Sue are setters, but not admins.
data Circle {
  id: Text,
  ann: TestClient,
  bo: TestClient,
  sam: TestClient,
  sue: TestClient,
  admin: TestClient,
}

const in_april = "2027-04-01T00:00:00Z"

fn gather() -> Circle {
  (sam, sue) = (invited("sam", :setter).0, invited("sue", :setter).0)
  id = posed_by(sam, closes_at: in_april)
  Circle { id, ann: joined("ann"), bo: joined("bo"), sam, sue, admin: signed_in("admin") }
}

fn Circle.outsiders(self) -> List<TestClient> { [@bo, @sam, @sue, @admin, anonymous()] }

fn Circle.ann_seals(self, routes: Str) -> scenarios.Reply {
  @ann.post_call(seal_call(@ann, @id, drawn(8, routes)))
}

// The outsiders make the calls whose arguments two_worlds can't make up.
fn Circle.pry(self) {
  ann_id = id_of(@admin, "ann")
  for outsider in @outsiders() { _ = outsider.post_call(Server.portfolios.of_member(ann_id)) }
  for rival in [copy @bo, copy @sue, copy @admin] {
    enter(rival, @id, "1-2-3-1")
    take_back(rival, @id)
    enter(rival, @id, "4-5")
  }

  _ = posed_by(@sam, closes_at: in_april)
  join_and_reset("cy")
}

// Closing a challenge is meant to show its entries, to everyone at once.
const closing_it: [Str] = ["POST /_calls/setting/close_now"]

test "nobody else can tell that an entry was replaced" with scenarios {
  set_time_limit(5m)
  two_worlds.run(play, except: closing_it, worlds => {
    circle = gather()
    enter(circle.ann, circle.id, "4-5")
    _ = worlds.secretly(
      owner: circle.ann,
      outsiders: circle.outsiders(),
      () => circle.ann_seals("1-2-3-1"),
    )
    circle.pry()
  })
}

test "nobody else can tell whose entry was withdrawn" with scenarios {
  set_time_limit(5m)
  two_worlds.run(play, except: closing_it, worlds => {
    (circle, di) = (gather(), joined("di"))
    enter(circle.ann, circle.id, "1-2-3-1")
    enter(di, circle.id, "4-5")
    _ = worlds.secretly_either(
      owner: circle.ann,
      outsiders: circle.outsiders(),
      () => circle.ann.post_call(withdraw_call(circle.ann, circle.id)),
      () => di.post_call(withdraw_call(di, circle.id)),
    )
    circle.pry()
  })
}

test "an entry that was replaced or withdrawn stays hidden after closing" with scenarios {
  set_time_limit(5m)
  is_replaced = each(true, false)
  two_worlds.run(play, worlds => {
    circle = gather()
    _ = worlds.secretly_either(
      owner: circle.ann,
      outsiders: circle.outsiders(),
      () => circle.ann_seals("1-2-3-1"),
      () => circle.ann_seals("4-5"),
    )
    if is_replaced {
      enter(circle.ann, circle.id, "1-2-3")
    } else {
      take_back(circle.ann, circle.id)
    }

    circle.pry()
    circle.sam.send(Server.setting.close_now(circle.id, Seen.of(notice(closes_at: in_april))))
    wait(5s)
    expect circle.bo.send(Server.results.of_challenge(circle.id)).size
      == if is_replaced { 4 } else { 3 }
  })
}

test "an entry stays hidden when other challenges close, and costs nobody a bonus there"
    with scenarios {
  set_time_limit(5m)
  two_worlds.run(play, except: closing_it, worlds => {
    circle = gather()
    other = posed_by(circle.sam)
    enter(circle.ann, other, "1-2-3")
    enter(circle.bo, other, "1-2-3-1")
    _ = worlds.secretly_either(
      owner: circle.ann,
      outsiders: circle.outsiders(),
      () => circle.ann_seals("1-2-3-1"),
      () => circle.ann_seals("4-5"),
    )
    pass_closing()
    expect circle.bo.send(Server.results.of_challenge(other)).map(it => it.score) == [5, 4]
    circle.pry()
  })
}
