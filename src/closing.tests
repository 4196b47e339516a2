import tasks
import test_tabs { css }
import server/scenarios { TestClient, anonymous, kill, move_clock, start, wait }
import ../share/network { drawn }
import ../share/terms { terms_with }
import ./account { joined, rename_to, signed_in }
import ./challenges
import ./entries { enter, entry_of, no_entry, refusal_of, take_back }
import ./main { play }
import ./people { invited }
import ./results
import ./setting { notice, posed_by }
import ./standings { scores_in }

// Goes past the closing time that `posed_by` sets.
pub fn pass_closing() {
  move_clock(9h)
  wait(5s)
}

pub fn scores(member: TestClient, id: Str) -> List<Text> {
  member.send(Server.results.of_challenge(id)).map(it => "{it.place} {it.name} {it.score}")
}

test "at closing, just the entries that still stand in that challenge are judged" with scenarios {
  play(() => {
    (admin, ann, bo, cy) = (signed_in("admin"), joined("ann"), joined("bo"), joined("cy"))
    (id, other) = (posed_by(admin), posed_by(admin))
    for member in [copy ann, copy bo, copy cy] { enter(member, id, "1-2-3") }
    enter(bo, id, "1-2-3-4")
    take_back(cy, id)
    enter(cy, other, "1-2-3")
    expect scores(admin, id).is_empty()

    pass_closing()
    expect scores(cy, id) == ["1 bo 5", "2 ann 4"] and scores(ann, other) == ["1 cy 4"]
    expect scores(anonymous(), id) fails e and e.kind is :signed_out
  })
}

test "a challenge with a cap is judged as any other is" with scenarios, test_tabs {
  play(() => {
    id = posed_by(signed_in("admin"), terms: terms_with(6, cap: 3))
    for (name, routes) in [
      ("ann", "1-4-2-5-3-6-1-5 2-6 3-4"),
      ("bo", "1-2-3-4-5-6-1-4 2-5 3-6"),
      ("cy", "1-2-3-1 4-5-6-4 1-4 2-5 3-6"),
      ("di", "1-2-3-4-5-6-1"),
    ] {
      expect refusal_of(joined(name), id, drawn(6, routes)) is none
    }

    pass_closing()
    di = signed_in("di")
    expect scores(di, id) == ["1 cy 11", "1 ann 9", "1 bo 9", "4 di 8"]
    tab = di.open_tab("/challenges/{id}")
    expect tab.is_visible("Ranking")
      and tab.texts(css(".question")) == [
        "Join up to 6 points with as many links as you can, with at most 3 links at any one point.",
      ]
  })
}

test "a challenge that closed while the server was down is judged when it's back" with scenarios {
  play(() => {
    (id, ann) = (posed_by(signed_in("admin")), joined("ann"))
    enter(ann, id, "1-2")
    kill()
    move_clock(48h)
    start([])
    wait(5s)
    expect scores(ann, id) == ["1 ann 3"]
  })
}

test "a clock that's put back doesn't reopen a challenge whose entries are out" with scenarios {
  play(() => {
    (id, ann) = (posed_by(signed_in("admin")), joined("ann"))
    pass_closing()
    move_clock(-1h)
    expect enter(ann, id, "1-2") fails e and e.kind is :forbidden
    expect ann.send(Server.challenges.one(id)).stage is :closed
  })
}

test "in a rush at the deadline, the entries that were accepted are the ones judged"
    with scenarios {
  play(() => {
    (id, members) = (posed_by(signed_in("admin")), List.filled_by(5, i => joined("m{i}")))
    early = joined("early")
    enter(early, id, "1-2")
    now = entry_of(early, id)?.sealed_at else panic("it was sealed")
    move_clock(notice().closes_at - now - 200ms)
    accepted = tasks.map_index(5, i => {
      wait(100ms * i)
      members[i].post_call(Server.entries.seal(id, no_entry(), drawn(8, "1-2"))).status() < 300
    })

    wait(5s)
    judged = members[0].send(Server.results.of_challenge(id)).map(it => it.name)
    expect accepted[0] and not accepted[4]
    for i in 0..5 { expect judged.has("m{i}") == accepted[i] }
  })
}

test "a disabled member's entry still counts, and results show a member's new name" with scenarios {
  play(() => {
    (admin, (ann, ann_id), bo) = (signed_in("admin"), invited("ann"), joined("bo"))
    id = posed_by(admin)
    enter(ann, id, "1-2-3")
    enter(bo, id, "4-5-6")
    admin.send(Server.people.set_disabled(ann_id, true))
    pass_closing()
    rename_to(bo, "ann")
    expect scores(bo, id) == ["1 ann 2", "1 ann 2"]
    expect scores_in(bo, none) == ["ann 2", "ann 2"]
  })
}
