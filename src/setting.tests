import json
import test_tabs { css, wait }
import time
import server/scenarios { TestClient, checkpoint, move_clock }
import ../share/network { Network, drawn }
import ../share/patterns { all_of_four }
import ../share/terms { terms_with }
import ./account { joined, signed_in }
import ./challenges
import ./closing { pass_closing, scores }
import ./entries { enter, take_back }
import ./main { play }
import ./people { invited }
import ./standings { scores_in }

pub const no_squares = Terms { points: 8, forbidden: [4], bonus: 2 }

// A scene starts on 2027-03-01, just after 09:00 UTC, so this is nine hours later.
const this_evening = "2027-03-01T18:00:00Z"

pub fn notice(
  title: Title = "No squares",
  closes_at: Str = this_evening,
  note: state.Note = "",
) -> Notice {
  Notice { title, note, closes_at: time.parse(closes_at) else panic("not a time") }
}

// Poses a challenge, and returns its id.
pub fn posed_by(
  setter: TestClient,
  title: Title = "No squares",
  closes_at: Str = this_evening,
  note: state.Note = "",
  terms: Terms = no_squares,
) -> Text {
  setter.send(Server.setting.pose(terms, notice(title, closes_at, note)))
}

// ## Posing

test "only a setter can pose a challenge" with scenarios, test_tabs {
  play(() => {
    ann = joined("ann")
    expect posed_by(ann) fails e and e.kind is :forbidden
    expect not ann.open_tab("/").is_visible("Pose a challenge")
    expect not ann.open_tab("/pose").is_visible("Pose it")
  })
}

test "the server says why it won't pose a cap or a pattern" with scenarios {
  play(() => {
    admin = signed_in("admin")
    for (terms, why) in [
      (terms_with(8, cap: 1), "With 8 points, choose a cap from 2 to 6."),
      (terms_with(8, cap: 7), "With 8 points, choose a cap from 2 to 6."),
      (terms_with(4, cap: 3), "With 4 points, the cap can only be 2."),
      (terms_with(8, patterns: ["1-2"]), "Give pattern A at least two links, or remove it."),
      (terms_with(8, patterns: ["1-2-3", ""]), "Give pattern B at least two links, or remove it."),
      (
        terms_with(8, patterns: ["1-2-3", "4-6-5"]),
        "Patterns A and B have the same shape. Change or remove one.",
      ),
      (
        terms_with(8, patterns: ["1-2-3", "1-2 3-4", "4-6-5"]),
        "Patterns A and C have the same shape. Change or remove one.",
      ),
      (
        terms_with(4, patterns: ["1-2-3 4-5"]),
        "Pattern A links more than 4 points. Link fewer, or give the challenge more.",
      ),
    ] {
      expect posed_by(admin, terms: terms) fails e and e.message == why
    }

    expect admin.send(Server.challenges.list()).is_empty()
  })
}

test "a handmade request can't pose no rule, four patterns, or a pattern of seven points"
    with scenarios {
  four = ["1-2-3", "1-2 3-4", "1-2-3-4", "1-2-3-1"].map(routes => drawn(6, routes))
  (patterns, why) = each(
    (List<Network>(), "Forbid a loop, set a cap or draw a pattern."),
    (four, "Draw at most three patterns."),
    (List.filled(1, drawn(7, "1-2-7")), "Draw a pattern on six points."),
  )
  play(() => {
    admin = signed_in("admin")
    terms = terms_with(8, patterns: ["4-5-6"])
    var call = admin.new_call(Server.setting.pose(terms, notice()))
    call.body = call.body.replace(json.encode(terms.patterns), json.encode(patterns))
    reply = call.send()
    expect reply.status() == 400 and reply.contains(why)
    expect admin.send(Server.challenges.list()).is_empty()
  })
}

test "rules at their limits, and rules that overlap, are posed as they were sent" with scenarios {
  play(() => {
    admin = signed_in("admin")
    for terms in [
      terms_with(8, cap: 6),
      terms_with(4, cap: 2),
      terms_with(8, patterns: ["1-2-3", "1-2 3-4"]),
      terms_with(4, patterns: ["1-2 5-6"]),
      terms_with(8, forbidden: [3], cap: 2, patterns: ["1-2-3-1", "2-1-3 1-4", all_of_four]),
    ] {
      id = posed_by(admin, terms: terms)
      expect admin.send(Server.challenges.one(id)).terms == terms
    }
  })
}

test "a closing time is in the coming year" with scenarios {
  play(() => {
    admin = signed_in("admin")
    expect posed_by(admin, closes_at: "2027-03-01T08:59:00Z") fails past
      and past.message == "Choose a closing time that's still to come."
    expect posed_by(admin, closes_at: "2028-03-02T00:00:00Z") fails far
      and far.message == "Choose a closing time within a year."
  })
}

// ## Editing, closing early and deleting

fn server_time() -> Moment { Moment.epoch() + Duration.from_ms(checkpoint().at) }

test "an edit can move the closing to 366 days away, and no further" with scenarios {
  play(() => {
    (sam, _) = invited("sam", :setter)
    id = posed_by(sam)
    too_far = Notice { ..notice(), closes_at: server_time() + 24h * 367 }
    expect sam.send(Server.setting.revise(id, Edit.of(notice(), too_far))) fails e
      and e.message == "Choose a closing time within a year."
    expect sam.send(Server.challenges.one(id)).notice == notice()

    furthest = Notice { ..notice(), closes_at: server_time() + 24h * 366 }
    _ = sam.send(Server.setting.revise(id, Edit.of(notice(), furthest)))
    expect sam.send(Server.challenges.one(id)).notice == furthest
  })
}

fn expect_no_changes(setter: TestClient, id: Str, why: Str, why_not_delete: Str) {
  extending = Edit.of(notice(), notice(closes_at: "2027-04-01T00:00:00Z"))
  expect setter.send(Server.setting.revise(id, extending)) fails a and a.message == why
  expect setter.send(Server.setting.close_now(id, Seen.of(notice()))) fails b and b.message == why
  expect setter.send(Server.setting.delete(id, Seen.of(notice()))) fails c
    and c.message == why_not_delete
  expect offered(setter, id) == (false, false)
}

// Whether they may edit it, and whether they may delete it.
fn offered(client: TestClient, id: Str) -> (Bool, Bool) {
  challenge = client.send(Server.challenges.one(id))
  (challenge.may_edit, challenge.may_delete)
}

test "a setter can enter another's challenge but not change it, nor their own once closed"
    with scenarios {
  play(() => {
    (sam, sue) = (invited("sam", :setter).0, invited("sue", :setter).0)
    (id, unentered) = (posed_by(sam), posed_by(sam))
    expect offered(sam, id) == (true, true) and offered(signed_in("admin"), id) == (false, true)
    expect_no_changes(
      sue,
      id,
      "Only the setter who posed this challenge can edit or close it.",
      "Only the setter who posed this challenge, or an admin, can delete it.",
    )
    enter(sue, id, "1-2")
    pass_closing()
    too_late = "This challenge has closed, so it can't be changed."
    for closed in [id, unentered] { expect_no_changes(sam, closed, too_late, too_late) }
  })
}

// They can't retitle it, change its note, move its closing or close it, and aren't offered that.
fn expect_no_edits(client: TestClient, id: Str) {
  for edited in [
    notice("Mine now"),
    notice(note: "Don't bother."),
    notice(closes_at: "2027-03-01T09:02:00Z"),
  ] {
    expect client.send(Server.setting.revise(id, Edit.of(notice(), edited))) fails e
      and e.kind is :forbidden
  }

  expect client.send(Server.setting.close_now(id, Seen.of(notice()))) fails e
    and e.kind is :forbidden
  challenge = client.send(Server.challenges.one(id))
  expect challenge.notice == notice() and challenge.stage is :open

  tab = client.open_tab("/challenges/{id}")
  if tab.is_visible("Manage") { tab.click("Manage") }
  expect tab.is_visible("No squares")
  expect not tab.is_visible("Edit") and not tab.is_visible("Close now")
}

test "an admin who has entered can't close the challenge and win alone" with scenarios, test_tabs {
  play(() => {
    ((sam, _), admin, ann) = (invited("sam", :setter), signed_in("admin"), joined("ann"))
    id = posed_by(sam)
    enter(admin, id, "1-2")
    expect_no_edits(admin, id)
    expect not admin.open_tab("/challenges/{id}").is_visible("Manage")

    enter(ann, id, "1-2-3")
    sam.send(Server.setting.close_now(id, Seen.of(notice())))
    wait(5s)
    expect scores(ann, id) == ["1 ann 4", "2 Admin 3"]
  })
}

test "an admin can delete another's challenge that nobody has entered, but not edit it"
    with scenarios, test_tabs {
  play(() => {
    ((sam, _), admin) = (invited("sam", :setter), signed_in("admin"))
    id = posed_by(sam)
    expect_no_edits(admin, id)
    tab = admin.open_tab("/challenges/{id}")
    for button in ["Manage", "Delete", "Delete it"] { tab.click(button) }
    expect tab.is_visible("No challenge is open just now.")
  })
}

test "a challenge whose setter is demoted or disabled runs to its closing time"
    with scenarios, test_tabs {
  is_demoted = each(true, false)
  play(() => {
    ((sam, sam_id), admin, ann) = (invited("sam", :setter), signed_in("admin"), joined("ann"))
    id = posed_by(sam)
    enter(ann, id, "1-2")
    if is_demoted {
      admin.send(Server.people.set_role(sam_id, :member))
      expect_no_edits(sam, id)
    } else {
      admin.send(Server.people.set_disabled(sam_id, true))
      expect sam.send(Server.setting.close_now(id, Seen.of(notice()))) fails e
        and e.kind is :signed_out
    }

    expect_no_edits(admin, id)
    pass_closing()
    expect scores(ann, id) == ["1 ann 3"]
  })
}

test "a demoted setter can neither manage nor enter their challenge, until they're a setter again"
    with scenarios, test_tabs {
  play(() => {
    ((sam, sam_id), admin) = (invited("sam", :setter), signed_in("admin"))
    id = posed_by(sam)
    admin.send(Server.people.set_role(sam_id, :member))
    tab = sam.open_tab("/challenges/{id}")
    expect tab.is_visible("You posed this challenge, so you can try it here but not enter it.")
    expect not tab.is_visible("Manage") and not tab.is_visible("Seal my entry")

    admin.send(Server.people.set_role(sam_id, :setter))
    tab.reload()
    tab.click("Manage")
    expect tab.is_visible("Edit") and tab.is_visible("Close now")
  })
}

test "a setter extends a challenge, and later closes it early" with scenarios, test_tabs {
  play(() => {
    (admin, ann) = (signed_in("admin"), joined("ann"))
    id = posed_by(admin)
    tab = admin.open_tab("/challenges/{id}")
    for button in ["Manage", "Edit"] { tab.click(button) }
    tab.type("Closing time", "2027-02-28T18:00")
    tab.click("Save")
    expect tab.is_visible("Choose a closing time that's still to come.")
    tab.type("Closing time", "2027-03-08T18:00")
    tab.click("Save")
    expect tab.has_text(css(".facts"), "Closes Mar 8, 2027, 6:00")

    pass_closing()
    expect admin.send(Server.setting.close_now(id, Seen.of(notice()))) fails stale
      and stale.message.contains("changed since you saw it")
    enter(ann, id, "1-2")
    for button in ["Manage", "Close now", "Close and judge"] { tab.click(button) }
    wait(5s)
    expect tab.is_visible("Only ann") and not tab.is_visible("Manage")
    expect enter(ann, id, "1-2-3") fails late and late.kind is :forbidden
  })
}

test "closing early records that moment, so the results count in its year"
    with scenarios, test_tabs {
  play(() => {
    (sam, _) = invited("sam", :setter)
    id = posed_by(sam, closes_at: "2028-01-31T18:00:00Z")
    enter(joined("ann"), id, "1-2")
    pressed_at = time.parse("2028-01-01T00:30:00Z") else panic("not a time")
    move_clock(pressed_at - server_time())
    tab = signed_in("sam").open_tab("/challenges/{id}")
    for button in ["Manage", "Close now", "Close and judge"] { tab.click(button) }
    done_at = server_time()
    wait(5s)

    ann = signed_in("ann")
    expect pressed_at <= ann.send(Server.challenges.one(id)).notice.closes_at <= done_at
    expect tab.has_text(css(".facts"), "Closed Jan 1, 2028, 12:30")
    expect scores_in(ann, 2028) == ["ann 3"] and scores_in(ann, 2027).is_empty()
  })
}

test "a setter deletes a challenge, but only while it has no entries" with scenarios, test_tabs {
  play(() => {
    (admin, ann) = (signed_in("admin"), joined("ann"))
    id = posed_by(admin)
    enter(ann, id, "1-2")
    expect admin.send(Server.setting.delete(id, Seen.of(notice()))) fails e
      and e.message == "Someone has entered this challenge, so it can't be deleted."

    take_back(ann, id)
    tab = admin.open_tab("/challenges/{id}")
    for button in ["Manage", "Delete", "Delete it"] { tab.click(button) }
    expect tab.is_visible("No challenge is open just now.")
  })
}

test "a setter who cancels changes nothing, and isn't offered Delete once there's an entry"
    with scenarios, test_tabs {
  play(() => {
    admin = signed_in("admin")
    id = posed_by(admin)
    tab = admin.open_tab("/challenges/{id}")
    for choice in ["Edit", "Close now", "Delete"] {
      for button in ["Manage", choice, "Cancel"] { tab.click(button) }
      expect not tab.is_visible("Cancel")
      expect admin.send(Server.challenges.one(id)).notice == notice()
    }

    enter(joined("ann"), id, "1-2")
    tab.reload()
    tab.click("Manage")
    expect tab.is_visible("Close now") and not tab.is_visible("Delete")
  })
}
