// Each of these plays a scene twice on the whole server, changing only something about Ann's entry,
// and fails if any route then sends someone else anything different.
import test_tabs { BrowserTab, TabStorageArea, becomes_true, css, open_tab }
import server/scenarios { TestClient, anonymous, move_clock, wait }
import server/two_worlds
import ../share/network { drawn }
import ./account { joined, sign_in_by_form, signed_in }
import ./closing { pass_closing }
import ./entries { enter, seal_call, take_back, withdraw_call }
import ./main { play }
import ./people { id_of, invited }
import ./reset { join_and_reset }
import ./setting { notice, posed_by }
import ./workbench { tick }

// Sam has posed the challenge. He and Sue are setters, but not admins.
data Circle {
  id: Text,
  ann: TestClient,
  bo: TestClient,
  sam: TestClient,
  sue: TestClient,
  admin: TestClient,
}

const in_april = "2027-04-01T00:00:00Z"

fn gather() -> Circle {
  (sam, sue) = (invited("sam", :setter).0, invited("sue", :setter).0)
  id = posed_by(sam, closes_at: in_april)
  Circle { id, ann: joined("ann"), bo: joined("bo"), sam, sue, admin: signed_in("admin") }
}

fn Circle.outsiders(self) -> List<TestClient> { [@bo, @sam, @sue, @admin, anonymous()] }

fn Circle.ann_seals(self, routes: Str) -> scenarios.Reply {
  @ann.post_call(seal_call(@ann, @id, drawn(8, routes)))
}

// The outsiders make the calls whose arguments two_worlds can't make up.
fn Circle.pry(self) {
  ann_id = id_of(@admin, "ann")
  for outsider in @outsiders() { _ = outsider.post_call(Server.portfolios.of_member(ann_id)) }
  for rival in [copy @bo, copy @sue, copy @admin] {
    enter(rival, @id, "1-2-3-1")
    take_back(rival, @id)
    enter(rival, @id, "4-5")
  }

  _ = posed_by(@sam, closes_at: in_april)
  join_and_reset("cy")
}

// Closing a challenge is meant to show its entries, to everyone at once.
const closing_it: [Str] = ["POST /_calls/setting/close_now"]

test "nobody else can tell that an entry was replaced" with scenarios {
  set_time_limit(5m)
  two_worlds.run(play, except: closing_it, worlds => {
    circle = gather()
    enter(circle.ann, circle.id, "4-5")
    _ = worlds.secretly(
      owner: circle.ann,
      outsiders: circle.outsiders(),
      () => circle.ann_seals("1-2-3-1"),
    )
    circle.pry()
  })
}

test "nobody else can tell whose entry was withdrawn" with scenarios {
  set_time_limit(5m)
  two_worlds.run(play, except: closing_it, worlds => {
    (circle, di) = (gather(), joined("di"))
    enter(circle.ann, circle.id, "1-2-3-1")
    enter(di, circle.id, "4-5")
    _ = worlds.secretly_either(
      owner: circle.ann,
      outsiders: circle.outsiders(),
      () => circle.ann.post_call(withdraw_call(circle.ann, circle.id)),
      () => di.post_call(withdraw_call(di, circle.id)),
    )
    circle.pry()
  })
}

test "an entry that was replaced or withdrawn stays hidden after closing" with scenarios {
  set_time_limit(5m)
  is_replaced = each(true, false)
  two_worlds.run(play, worlds => {
    circle = gather()
    _ = worlds.secretly_either(
      owner: circle.ann,
      outsiders: circle.outsiders(),
      () => circle.ann_seals("1-2-3-1"),
      () => circle.ann_seals("4-5"),
    )
    if is_replaced {
      enter(circle.ann, circle.id, "1-2-3")
    } else {
      take_back(circle.ann, circle.id)
    }

    circle.pry()
    circle.sam.send(Server.setting.close_now(circle.id, Seen.of(notice(closes_at: in_april))))
    wait(5s)
    expect circle.bo.send(Server.results.of_challenge(circle.id)).size
      == if is_replaced { 4 } else { 3 }
  })
}

test "an entry stays hidden when other challenges close, and costs nobody a bonus there"
    with scenarios {
  set_time_limit(5m)
  two_worlds.run(play, except: closing_it, worlds => {
    circle = gather()
    other = posed_by(circle.sam)
    enter(circle.ann, other, "1-2-3")
    enter(circle.bo, other, "1-2-3-1")
    _ = worlds.secretly_either(
      owner: circle.ann,
      outsiders: circle.outsiders(),
      () => circle.ann_seals("1-2-3-1"),
      () => circle.ann_seals("4-5"),
    )
    pass_closing()
    expect circle.bo.send(Server.results.of_challenge(other)).map(it => it.score) == [5, 4]
    circle.pry()
  })
}

// ## On a shared computer

// Ann has sealed 1–2, and gone on to sketch 1–2–3.
fn leave_a_sketch(id: Str) -> BrowserTab {
  tab = open_tab("/challenges/{id}")
  sign_in_by_form(tab, "ann", "a-password")
  tick(tab, "1-2")
  tab.click("Seal my entry")
  tick(tab, "2-3")
  expect tab.count(css(".board .edge")) == 2
  tab
}

fn expect_a_clean_desk(tab: BrowserTab, id: Str) {
  sign_in_by_form(tab, "bo", "a-password")
  tab.visit("/challenges/{id}")
  expect tab.is_visible("Seal my entry") and tab.count(css(".edge")) == 0
}

test "whoever signs in after Ann has signed out sees neither her entry nor her sketch"
    with scenarios, test_tabs {
  play(() => {
    id = gather().id
    tab = leave_a_sketch(id)
    tab.click("Sign out")
    expect_a_clean_desk(tab, id)
  })
}

test "nor does someone who signs in after her session has ended" with scenarios, test_tabs {
  play(() => {
    id = gather().id
    tab = leave_a_sketch(id)
    admin = signed_in("admin")
    admin.send(Server.people.set_disabled(id_of(admin, "ann"), true))
    expect becomes_true(2m, () => tab.is_visible("Your session has ended."))
    expect tab.count(css(".signed-out .board")) == 1
    if each(true, false) { tab.reload() }
    expect_a_clean_desk(tab, id)
  })
}

test "Ann's sketch is still there for her after her session has expired" with scenarios, test_tabs {
  play(() => {
    id = gather().id
    leave_a_sketch(id).close()
    move_clock(24h * 30 + 1h)
    tab = open_tab("/challenges/{id}")
    sign_in_by_form(tab, "ann", "a-password")
    expect tab.count(css(".board .edge")) == 2
  })
}

fn device_holds(tab: BrowserTab, text: Str) -> Bool {
  TabStorageArea.all.any(area => {
    tab.stored_keys(area).any(key => tab.stored(area, key) is some(held) and held.contains(text))
  })
}

type FormState = open | left | offline | being_sent

test "a challenge that isn't posed outlasts a reload, but not signing out"
    with scenarios, test_tabs {
  set_time_limit(5m)
  (form_state, is_in_another_tab) = (each(FormState.all), each(false, true))
  play(() => {
    _ = invited("sam", :setter)
    form = open_tab("/pose")
    sign_in_by_form(form, "sam", "a-password")
    form.type("Title", "Next month")
    form.click("Add a pattern")
    tick(form, "1-2-6", in_pattern: "A")
    form.reload()
    expect form.value("Title") == "Next month" and device_holds(form, "Next month")
    expect form.name_of(css(".patterns svg")) == "Links 1–2, 2–6"

    tab = if is_in_another_tab { open_tab("/") } else { form }
    if form_state is :left { form.click("Standings") }
    if form_state is :offline | :being_sent { form.set_network(:offline) }
    if form_state is :being_sent { form.click("Pose it") }
    tab.click("Sign out")
    wait(1m)
    form.set_network(:ok)

    form.visit("/pose")
    sign_in_by_form(form, "sam", "a-password")
    expect form.value("Title") == "" and form.count(css(".pattern-editor")) == 0
    expect not form.is_visible("Continue here") and not form.screen().contains("Next month")
    expect not device_holds(form, "Next month")
  })
}
