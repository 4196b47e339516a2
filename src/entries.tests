import tasks
import test_tabs { BrowserTab, becomes_true, css, role, wait }
import server/scenarios { TestClient, move_clock, power_loss, start }
import ../share/network { drawn }
import ../share/terms { Terms }
import ./account { joined, signed_in }
import ./challenges
import ./closing { pass_closing }
import ./main { play }
import ./setting { posed_by }

pub fn entry_of(member: TestClient, id: Str) -> Entry? { member.send(Server.entries.mine(id)) }

// Seals a network, in place of any that the member has.
pub fn enter(member: TestClient, id: Str, routes: Str, points: Int = 8) {
  member.send(seal_call(member, id, drawn(points, routes)))
}

pub fn take_back(member: TestClient, id: Str) { member.send(withdraw_call(member, id)) }

// The calls that those two send, for a test that needs the whole reply.
pub fn seal_call(member: TestClient, id: Str, network: Network) -> calls.ExportCall<()> {
  Server.entries.seal(id, Seen.of(entry_of(member, id)), network)
}

pub fn withdraw_call(member: TestClient, id: Str) -> calls.ExportCall<()> {
  Server.entries.withdraw(id, Seen.of(entry_of(member, id)))
}

pub fn no_entry() -> Seen<Entry?> { Seen.of(none) }

test "a member has one entry in a challenge, which they can replace or withdraw" with scenarios {
  play(() => {
    (admin, ann, bo) = (signed_in("admin"), joined("ann"), joined("bo"))
    (id, other) = (posed_by(admin), posed_by(admin))
    enter(ann, id, "1-2")
    enter(ann, other, "7-8")
    enter(bo, id, "4-5")
    enter(ann, id, "1-2-3")
    expect entry_of(ann, id)?.network == drawn(8, "1-2-3") and entry_of(admin, id) is none
    expect admin.send(Server.challenges.one(id)).entry_count == 2

    take_back(ann, id)
    expect entry_of(ann, id) is none and entry_of(ann, other)?.network == drawn(8, "7-8")
    expect entry_of(bo, id)?.network == drawn(8, "4-5")
  })
}

test "a refused entry says why, and leaves the earlier one in place" with scenarios {
  play(() => {
    (admin, ann) = (signed_in("admin"), joined("ann"))
    id = posed_by(admin)
    enter(ann, id, "1-2-3-1")
    expect enter(ann, id, "1-2-3-6-8-2") fails looped
      and looped.message == "That can't be sealed, because 2–3–6–8–2 is a loop of 4."
    expect enter(ann, id, "") fails empty and empty.message == "Link at least one pair of points."
    expect enter(ann, id, "1-9", points: 9) fails large
      and large.message == "That network doesn't have this challenge's number of points."
    expect enter(ann, "no-such-id", "1-2") fails unknown and unknown.kind is :not_found
    expect enter(admin, id, "1-2") fails own
      and own.message == "You posed this challenge, so you can't enter it."
    expect entry_of(ann, id)?.network == drawn(8, "1-2-3-1")
  })
}

test "a handmade request can't smuggle in extra links" with scenarios {
  play(() => {
    (id, ann) = (posed_by(signed_in("admin")), joined("ann"))
    var call = ann.new_call(Server.entries.seal(id, no_entry(), drawn(8, "1-2")))
    call.body = call.body.replace("[true]", "[true,true,true]")
    expect call.send().status() == 400 and entry_of(ann, id) is none
  })
}

test "a network of too few points is refused, whatever it links" with scenarios {
  play(() => {
    (id, ann) = (posed_by(signed_in("admin")), joined("ann"))
    for (points, routes) in [(0, ""), (2, ""), (2, "1-2"), (7, "1-2")] {
      expect enter(ann, id, routes, points: points) fails e
        and e.message == "That network doesn't have this challenge's number of points."
    }
  })
}

test "after closing, no entry is added, replaced or withdrawn" with scenarios {
  play(() => {
    (id, ann, bo) = (posed_by(signed_in("admin")), joined("ann"), joined("bo"))
    move_clock(8h + 59m)
    enter(ann, id, "1-2")
    move_clock(1m)
    final = "This challenge has closed, so its entries are final."
    expect enter(bo, id, "1-2") fails adding and adding.message == final
    expect enter(ann, id, "1-2-3") fails replacing and replacing.message == final
    expect take_back(ann, id) fails withdrawing and withdrawing.message == final
    expect entry_of(ann, id)?.network == drawn(8, "1-2")
  })
}

test "when members each seal from two devices at once, one entry each is kept" with scenarios {
  play(() => {
    (id, members) = (posed_by(signed_in("admin")), [joined("ann"), joined("bo")])
    kept = tasks.map_index(4, i => {
      sealing = Server.entries.seal(id, no_entry(), drawn(8, "1-{i + 2}"))
      members[i % 2].post_call(sealing).status() < 300
    })

    expect kept[0] != kept[2] and kept[1] != kept[3]
    for i in 0..4 {
      expect kept[i] == (entry_of(members[i % 2], id)?.network == drawn(8, "1-{i + 2}"))
    }

    expect members[0].send(Server.entries.withdraw(id, no_entry())) fails e
      and e.message == changed_elsewhere
  })
}

test "an entry outlasts a power cut, and sending it again doesn't undo a later one" with scenarios {
  play(() => {
    (id, ann) = (posed_by(signed_in("admin")), joined("ann"))
    (same_call, first) = (ann.with_header("idempotency-key", "k1"), drawn(8, "1-2"))
    same_call.send(Server.entries.seal(id, no_entry(), first))
    enter(ann, id, "1-2-3")
    power_loss()
    start([])
    same_call.send(Server.entries.seal(id, no_entry(), first))
    expect entry_of(ann, id)?.network == drawn(8, "1-2-3")
  })
}

// ## Through the page

pub fn tick(tab: BrowserTab, routes: Str) {
  for (a, b) in drawn(10, routes).links() { tab.click("Link {a + 1} and {b + 1}") }
}

pub fn verdict(tab: BrowserTab) -> List<Text> { tab.texts(css(".verdict > *")) }

fn at_workbench(scene: fn(TestClient, Text, BrowserTab)) {
  play(() => {
    (id, ann) = (posed_by(signed_in("admin")), joined("ann"))
    scene(ann, id, ann.open_tab("/challenges/{id}"))
  })
}

test "a forbidden loop is highlighted and refused, until it's broken" with scenarios, test_tabs {
  at_workbench((ann, id, tab) => {
    expect tab.count(role(:checkbox)) == 28 and tab.is_disabled("Seal my entry")
    tick(tab, "1-2-5-8-7-2-8")
    expect verdict(tab) == ["6 links", "Forbidden loop of 4: 2–5–8–7–2"]
    expect tab.texts(css(".point.forbidden")) == ["2", "5", "7", "8"]
    expect tab.count(css(".edge.forbidden")) == 4 and tab.count(css("input.forbidden")) == 4
    for link in ["2–5", "5–8", "7–8", "2–7"] {
      expect tab.count(css(".forbidden[data-link='{link}'], .forbidden[title='{link}']")) == 2
    }

    refusal = "That can't be sealed, because 2–5–8–7–2 is a loop of 4."
    expect tab.is_disabled("Seal my entry") and tab.is_visible(refusal)
    tab.press_in("Seal my entry", "enter")
    expect entry_of(ann, id) is none and tab.count(css(".form-error")) == 0

    tick(tab, "7-8")
    expect verdict(tab) == ["5 links", "No loop of 4"] and tab.count(css(".forbidden")) == 0
    expect not tab.is_visible(refusal)
    tab.click("Seal my entry")
    expect tab.is_visible("Sealed with 5 links")
    expect entry_of(ann, id)?.network == drawn(8, "1-2-5-8-2-7")
  })
}

test "pressing two points links them, and a sketch outlasts Clear and a reload"
    with scenarios, test_tabs {
  at_workbench((_, _, tab) => {
    for point in [3, 3, 6, 1, 6] { tab.click("Point {point}") }
    tab.press_in("Point 8", "enter")
    tab.click("Clear")
    expect tab.count(css(".edge")) == 0
    tab.click("Undo")
    tab.reload()
    expect tab.is_checked("Link 1 and 6") and tab.is_checked("Link 6 and 8")
    expect tab.count(css(".edge")) == 2

    tab.visit("/challenges/{posed_by(signed_in("admin"))}")
    expect verdict(tab) == ["0 links", "Tick a pair, or press two points."]
  })
}

test "a member replaces an entry though the reply is lost, and withdraws it"
    with scenarios, test_tabs {
  at_workbench((ann, id, tab) => {
    tick(tab, "1-2")
    tab.click("Seal my entry")
    tick(tab, "3-4")
    tab.click("Go back to it")
    tick(tab, "2-3")
    tab.set_network(:lost_reply(1))
    tab.click("Seal this one instead")
    expect becomes_true(20s, () => tab.is_visible("Sealed with 2 links"))
    expect entry_of(ann, id)?.network == drawn(8, "1-2-3")

    wait(20s)
    tab.click("Withdraw")
    tab.click("Withdraw it")
    expect entry_of(ann, id) is none and verdict(tab) == ["2 links", "No loop of 4"]
  })
}

test "an entry from another device isn't replaced unnoticed" with scenarios, test_tabs {
  at_workbench((ann, id, tab) => {
    tick(tab, "1-2")
    enter(ann, id, "1-2-3-4")
    tab.click("Seal this one instead")
    expect tab.is_visible("Sealed with 3 links") and tab.has_text(css("body"), "changed since")
    tab.click("Seal this one instead")
    expect tab.is_visible("Sealed with 1 link")
  })
}

test "the workbench follows its challenge's points, and each of its forbidden loops"
    with scenarios, test_tabs {
  play(() => {
    terms = Terms { points: 5, forbidden: [3, 5], bonus: 1 }
    id = posed_by(signed_in("admin"), terms: terms)
    tab = joined("ann").open_tab("/challenges/{id}")
    expect tab.count(role(:checkbox)) == 10
    expect tab.texts(css(".pairs > .row-number")).filter(it => it != "") == ["2", "3", "4", "5"]
    expect tab.texts(css(".pairs > span:not(.row-number)")) == ["1", "2", "3", "4"]

    tick(tab, "1-2-3-4-1")
    expect verdict(tab) == ["4 links", "No loop of 3 or 5"]
    tick(tab, "1-4-5-1")
    expect verdict(tab) == ["5 links", "Forbidden loop of 5: 1–2–3–4–5–1"]
    tick(tab, "2-5")
    expect verdict(tab) == ["6 links", "Forbidden loop of 3: 1–2–5–1"]
  })
}

test "the envelope shows what's sealed, and not what's being sketched" with scenarios, test_tabs {
  at_workbench((ann, id, tab) => {
    tick(tab, "1-2")
    tab.click("Seal my entry")
    expect tab.is_visible("Your entry is sealed.") and not tab.is_visible("Seal this one instead")
    expect tab.has_text(css(".sealed"), "Mar 1, 2027, 9:00")

    // No sketch is left over to hide an entry that's sealed elsewhere.
    enter(ann, id, "4-5")
    tab.reload()
    tick(tab, "5-6")
    expect verdict(tab)[0] == "2 links" and tab.is_checked("Link 4 and 5")
    expect tab.name_of(css(".sealed svg")) == "Links 4–5"

    for button in ["Withdraw", "Cancel"] { tab.click(button) }
    expect entry_of(ann, id)?.network == drawn(8, "4-5")
  })
}

test "a link that's ticked while an entry is being sealed isn't lost" with scenarios, test_tabs {
  at_workbench((ann, id, tab) => {
    tick(tab, "1-2")
    tab.set_network(:late_request(5s))
    tab.click("Seal my entry")
    tick(tab, "2-3")
    tab.set_network(:ok)
    wait(20s)
    expect entry_of(ann, id)?.network == drawn(8, "1-2") and tab.is_visible("Sealed with 1 link")
    expect verdict(tab)[0] == "2 links"
  })
}

test "a point can be picked with the space bar, and let go with Escape" with scenarios, test_tabs {
  at_workbench((_, _, tab) => {
    expect tab.is_disabled("Undo") and tab.is_disabled("Clear")
    tab.press_in("Point 2", "space")
    expect tab.texts(css(".point[aria-pressed=true]")) == ["2"]
    tab.press("escape")
    for point in [4, 7] { tab.press_in("Point {point}", "space") }
    expect tab.count(css(".edge")) == 1 and tab.is_checked("Link 4 and 7")
  })
}

test "the drawing can be untangled, and put back on its circle" with scenarios, test_tabs {
  at_workbench((_, _, tab) => {
    tick(tab, "1-4-7-2-5")
    first_point = css(".board [aria-label='Point 1']")
    expect tab.attribute(first_point, "transform") == "translate(0 -84)"
    tab.click("Untangled")
    expect tab.texts(css(".segmented [aria-pressed=true]")) == ["Untangled"]
    expect tab.attribute(first_point, "transform") != "translate(0 -84)"
    tab.click("Circle")
    expect tab.attribute(first_point, "transform") == "translate(0 -84)"
  })
}

// Returns false if the page doesn't offer that button just now.
fn try_to_press(tab: BrowserTab, button: Str) -> Bool {
  is_offered = tab.is_visible(button) and tab.is_enabled(button)
  if is_offered { tab.click(button) }
  is_offered
}

test "sealing just after a slow withdrawal doesn't leave a member with no entry"
    with scenarios, test_tabs {
  at_workbench((ann, id, tab) => {
    tick(tab, "1-2")
    tab.click("Seal my entry")
    tick(tab, "2-3")
    tab.set_network(:late_request(1s))
    for button in ["Withdraw", "Withdraw it"] { tab.click(button) }
    was_pressed = try_to_press(tab, "Seal this one instead")
    wait(10s)
    if not was_pressed { tab.click("Seal my entry") }
    expect entry_of(ann, id)?.network == drawn(8, "1-2-3") and not tab.is_visible(changed_elsewhere)
  })
}

// The points of these links form a path, so every drawing that has one of them is fair.
type PathLink = Int where 1 <= it <= 3

type Move = toggle(PathLink) | seal | withdraw | pause
type Moves = List<Move> where it.size <= 8
type Connection = quick | slow_request | slow_reply

// Returns what's on the workbench after these moves, and what the last press asked to have sealed.
fn make_moves(tab: BrowserTab, moves: [Move], connection: Connection) -> (Network, Network?) {
  var drawing = Network.unlinked(8), wanted: Network? = none
  for move in moves {
    match connection {
      :quick => {}
      :slow_request => tab.set_network(:late_request(1500ms), optional: true)
      :slow_reply => tab.set_network(:late_reply(1500ms), optional: true)
    }

    match move {
      :toggle(point) => {
        tab.click("Link {point} and {point + 1}")
        drawing.toggle(point - 1, point)
      }
      :seal => if try_to_press(tab, "Seal my entry") or try_to_press(tab, "Seal this one instead") {
        wanted = drawing
      }
      :withdraw => if try_to_press(tab, "Withdraw") and try_to_press(tab, "Withdraw it") {
        wanted = none
      }
      :pause => wait(5s)
    }

    wait(600ms)  // A quicker press would be taken for half of a double click.
  }

  wait(20s)
  (drawing, wanted)
}

test "whatever a member last pressed is what stands" (moves: Moves, connection: Connection)
    with scenarios, test_tabs {
  set_time_limit(5m)
  at_workbench((ann, id, tab) => {
    (drawing, wanted) = make_moves(tab, [Move.toggle(1), Move.seal] + moves, connection)
    expect entry_of(ann, id)?.network == wanted
    expect tab.count(css(".board .edge")) == drawing.link_count()
    expect tab.count(css(".form-error")) == 0
    expect tab.is_visible("Withdraw") == (wanted is not none)
  })
}

test "a refusal is shown even if the drawing has changed meanwhile" with scenarios, test_tabs {
  at_workbench((ann, id, tab) => {
    tick(tab, "1-2-3-4")
    tab.set_network(:late_request(1s))
    tab.click("Seal my entry")
    tick(tab, "1-2")
    enter(ann, id, "7-8")
    wait(5s)
    expect tab.texts(css(".form-error")) == [changed_elsewhere]
    tick(tab, "1-2")
    expect tab.count(css(".form-error")) == 0
  })
}

test "the keyboard's focus stays in the envelope" with scenarios, test_tabs {
  at_workbench((_, _, tab) => {
    for (routes, button) in [
      ("1-2", "Seal my entry"),
      ("2-3-4-1", "Seal this one instead"),
      ("", "Go back to it"),
    ] {
      tick(tab, routes)
      tab.press_in(button, "enter")
      wait(1s)
      expect tab.count(css(".envelope:focus, .envelope :focus")) == 1
    }
  })
}

test "a drawing that wasn't sealed can still be seen after closing" with scenarios, test_tabs {
  at_workbench((_, _, tab) => {
    tick(tab, "1-2")
    tab.click("Seal my entry")
    tick(tab, "2-3")
    pass_closing()
    tab.reload()
    expect tab.count(css("svg[aria-label='Links 1–2, 2–3']")) == 1
  })
}

test "closing leaves a member their last drawing, and says if it wasn't entered" (moves: Moves)
    with scenarios, test_tabs {
  set_time_limit(5m)
  at_workbench((_, _, tab) => {
    (drawing, sealed) = make_moves(tab, moves, :quick)
    pass_closing()
    links = drawing.links().map(((a, b)) => "{a + 1}–{b + 1}")
    expect tab.count(css("svg[aria-label='Links {links.join(", ")}']")) == Int(not links.is_empty())
    expect tab.is_visible("This drawing wasn't entered")
      == (not links.is_empty() and sealed != drawing)
  })
}
