import tasks
import server/scenarios { TestClient, move_clock, power_loss, start }
import ../share/network { drawn }
import ../share/patterns { all_of_four, octahedron }
import ../share/terms { one_of_each, terms_with }
import ./account { joined, signed_in }
import ./challenges
import ./main { play }
import ./setting { posed_by }

pub fn entry_of(member: TestClient, id: Str) -> Entry? { member.send(Server.entries.mine(id)) }

// Seals a network, in place of any that the member has.
pub fn enter(member: TestClient, id: Str, routes: Str, points: Int = 8) {
  member.send(seal_call(member, id, drawn(points, routes)))
}

pub fn take_back(member: TestClient, id: Str) { member.send(withdraw_call(member, id)) }

// The calls that those two send, for a test that needs the whole reply.
pub fn seal_call(member: TestClient, id: Str, network: Network) -> calls.ExportCall<()> {
  Server.entries.seal(id, Seen.of(entry_of(member, id)), network)
}

pub fn withdraw_call(member: TestClient, id: Str) -> calls.ExportCall<()> {
  Server.entries.withdraw(id, Seen.of(entry_of(member, id)))
}

pub fn no_entry() -> Seen<Entry?> { Seen.of(none) }

// Sends an entry without the page. Returns why it was refused, or none if it was accepted.
pub fn refusal_of(member: TestClient, id: Str, network: Network) -> Text? {
  earlier = entry_of(member, id)
  member.send(seal_call(member, id, network)) catch error {
    expect entry_of(member, id) == earlier
    return error.message
  }

  expect entry_of(member, id)?.network == network
  none
}

test "a member has one entry in a challenge, which they can replace or withdraw" with scenarios {
  play(() => {
    (admin, ann, bo) = (signed_in("admin"), joined("ann"), joined("bo"))
    (id, other) = (posed_by(admin), posed_by(admin))
    enter(ann, id, "1-2")
    enter(ann, other, "7-8")
    enter(bo, id, "4-5")
    enter(ann, id, "1-2-3")
    expect entry_of(ann, id)?.network == drawn(8, "1-2-3") and entry_of(admin, id) is none
    expect admin.send(Server.challenges.one(id)).entry_count == 2

    take_back(ann, id)
    expect entry_of(ann, id) is none and entry_of(ann, other)?.network == drawn(8, "7-8")
    expect entry_of(bo, id)?.network == drawn(8, "4-5")
  })
}

test "a refused entry says why, and leaves the earlier one in place" with scenarios {
  play(() => {
    (admin, ann) = (signed_in("admin"), joined("ann"))
    id = posed_by(admin)
    enter(ann, id, "1-2-3-1")
    expect enter(ann, id, "1-2-3-6-8-2") fails looped
      and looped.message == "That can't be sealed, because 2–3–6–8–2 is a loop of 4."
    expect enter(ann, id, "") fails empty and empty.message == "Link at least one pair of points."
    expect enter(ann, id, "1-9", points: 9) fails large
      and large.message == "That network doesn't have this challenge's number of points."
    expect enter(ann, "no-such-id", "1-2") fails unknown and unknown.kind is :not_found
    expect enter(admin, id, "1-2") fails own
      and own.message == "You posed this challenge, so you can't enter it."
    expect entry_of(ann, id)?.network == drawn(8, "1-2-3-1")
  })
}

test "the server refuses for a loop, then for the cap, and then for a pattern" with scenarios {
  play(() => {
    (id, ann) = (posed_by(signed_in("admin"), terms: one_of_each()), joined("ann"))
    expect refusal_of(ann, id, drawn(8, "1-2-3-1-4 1-5 3-4"))
      == "That can't be sealed, because 1–2–3–4–1 is a loop of 4."
    expect refusal_of(ann, id, drawn(8, "1-2-3-1-4 1-5"))
      == "That can't be sealed, because point 1 has 4 links, and the cap is 3."
    expect refusal_of(ann, id, drawn(8, "1-2-3-1-4"))
      == "That can't be sealed, because it contains pattern A: its 1 is your 1, its 2 is your 2, its 3 is your 3."
    expect refusal_of(ann, id, drawn(8, "2-1-3 1-4")) is none
  })
}

test "an entry that contains a pattern is refused, and the earlier one stands" with scenarios {
  play(() => {
    (id, ann) =
      (posed_by(signed_in("admin"), terms: terms_with(6, patterns: [all_of_four])), joined("ann"))
    expect refusal_of(ann, id, drawn(6, octahedron)) is none
    expect refusal_of(ann, id, drawn(6, "{octahedron} 1-2"))
      == "That can't be sealed, because it contains pattern A: its 1 is your 1, its 2 is your 2, its 3 is your 3, its 4 is your 5."
    expect entry_of(ann, id)?.network.link_count() == 12
  })
}

test "a pattern needs as many different points as it links, and no more" with scenarios {
  (points, pattern, fair, unfair, matches) = each(
    (
      8,
      "1-2-3-4",
      "1-2-3-1 5-4-6 7-4-8",
      "5-6-7-8-5",
      "its 1 is your 8, its 2 is your 5, its 3 is your 6, its 4 is your 7",
    ),
    (
      5,
      "1-2 5-6",
      "2-1-3 4-1-5",
      "1-2-3-4",
      "its 1 is your 1, its 2 is your 2, its 5 is your 3, its 6 is your 4",
    ),
  )
  play(() => {
    (id, ann) =
      (posed_by(signed_in("admin"), terms: terms_with(points, patterns: [pattern])), joined("ann"))
    expect refusal_of(ann, id, drawn(points, fair)) is none
    expect refusal_of(ann, id, drawn(points, unfair))
      == "That can't be sealed, because it contains pattern A: {matches}."
  })
}

test "a handmade request can't smuggle in extra links" with scenarios {
  play(() => {
    (id, ann) = (posed_by(signed_in("admin")), joined("ann"))
    var call = ann.new_call(Server.entries.seal(id, no_entry(), drawn(8, "1-2")))
    call.body = call.body.replace("[true]", "[true,true,true]")
    expect call.send().status() == 400 and entry_of(ann, id) is none
  })
}

test "a network of too few points is refused, whatever it links" with scenarios {
  play(() => {
    (id, ann) = (posed_by(signed_in("admin")), joined("ann"))
    for (points, routes) in [(0, ""), (2, ""), (2, "1-2"), (7, "1-2")] {
      expect enter(ann, id, routes, points: points) fails e
        and e.message == "That network doesn't have this challenge's number of points."
    }
  })
}

test "after closing, no entry is added, replaced or withdrawn" with scenarios {
  play(() => {
    (id, ann, bo) = (posed_by(signed_in("admin")), joined("ann"), joined("bo"))
    move_clock(8h + 59m)
    enter(ann, id, "1-2")
    move_clock(1m)
    final = "This challenge has closed, so its entries are final."
    expect enter(bo, id, "1-2") fails adding and adding.message == final
    expect enter(ann, id, "1-2-3") fails replacing and replacing.message == final
    expect take_back(ann, id) fails withdrawing and withdrawing.message == final
    expect entry_of(ann, id)?.network == drawn(8, "1-2")
  })
}

test "when members each seal from two devices at once, one entry each is kept" with scenarios {
  play(() => {
    (id, members) = (posed_by(signed_in("admin")), [joined("ann"), joined("bo")])
    kept = tasks.map_index(4, i => {
      sealing = Server.entries.seal(id, no_entry(), drawn(8, "1-{i + 2}"))
      members[i % 2].post_call(sealing).status() < 300
    })

    expect kept[0] != kept[2] and kept[1] != kept[3]
    for i in 0..4 {
      expect kept[i] == (entry_of(members[i % 2], id)?.network == drawn(8, "1-{i + 2}"))
    }

    expect members[0].send(Server.entries.withdraw(id, no_entry())) fails e
      and e.message == changed_elsewhere
  })
}

test "an entry outlasts a power cut, and sending it again doesn't undo a later one" with scenarios {
  play(() => {
    (id, ann) = (posed_by(signed_in("admin")), joined("ann"))
    (same_call, first) = (ann.with_header("idempotency-key", "k1"), drawn(8, "1-2"))
    same_call.send(Server.entries.seal(id, no_entry(), first))
    enter(ann, id, "1-2-3")
    power_loss()
    start([])
    same_call.send(Server.entries.seal(id, no_entry(), first))
    expect entry_of(ann, id)?.network == drawn(8, "1-2-3")
  })
}
