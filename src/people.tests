import test_tabs { css }
import server/scenarios { TestClient, anonymous, checkpoint }
import ../share/network { drawn }
import ./account { mailed_code, signed_in }
import ./entries { enter, entry_of }
import ./main { play }
import ./people
import ./reset
import ./roles { Role }
import ./setting { posed_by }

// Returns someone whom the admin has invited, and their account's id.
pub fn invited(name: Str, role: Role = :member, saved_as: UserName? = none) -> (TestClient, Text) {
  (admin, since) = (signed_in("admin"), checkpoint())
  admin.send(Server.people.invite(saved_as else name, "{name}@example.com", role))
  anonymous().send(Server.reset.set_password(mailed_code(name, since), "a-password"))
  (signed_in(name), id_of(admin, name))
}

pub fn id_of(staff: TestClient, name: Str) -> Text {
  everyone = staff.send(Server.people.list())
  copy (everyone.first_where(it => it.email == "{name}@example.com") else panic("not listed")).id
}

test "an admin invites someone as a setter, demotes them, and disables them"
    with scenarios, test_tabs {
  play(() => {
    (office, since) = (signed_in("admin").open_tab("/account"), checkpoint())
    office.click("People")
    office.type("Their name", "ann")
    office.type("Their email", "ann@example.com")
    office.type("Their role", "setter")
    office.click("Invite")
    anonymous().send(Server.reset.set_password(mailed_code("ann", since), "a-password"))

    ann = signed_in("ann")
    expect ann.send(Server.people.list()).size == 2
    office.click("Make ann@example.com member")
    expect ann.send(Server.people.list()) fails e and e.kind is :forbidden
    office.click("Disable ann@example.com")
    expect ann.send(Server.people.list()) fails e and e.kind is :signed_out
  })
}

test "staff can't give a role, or change their equals or an admin" with scenarios {
  play(() => {
    ((ann, _), _) = (invited("ann", :setter), invited("bo", :setter))
    inviting = Server.people.invite("cy", "cy@example.com", :setter)
    expect ann.send(inviting) fails e and e.kind is :forbidden
    for person in ann.send(Server.people.list()) {
      expect ann.send(Server.people.set_disabled(person.id, true)) fails e and e.kind is :forbidden
    }

    signed_in("admin").send(inviting)
    expect ann.send(Server.people.withdraw(id_of(ann, "cy"))) fails e and e.kind is :forbidden
  })
}

test "an admin can disable another, even the first, but not themselves" with scenarios {
  play(() => {
    ((ann, ann_id), first) = (invited("ann", :admin), signed_in("admin"))
    ann.send(Server.people.set_disabled(id_of(ann, "admin"), true))
    expect first.send(Server.people.list()) fails e and e.kind is :signed_out
    expect ann.send(Server.people.set_disabled(ann_id, true)) fails e and e.kind is :forbidden
  })
}

test "a setter is offered only what they may do to people" with scenarios, test_tabs {
  play(() => {
    ((sam, _), _) = (invited("sam", :setter), invited("ann"))
    tab = sam.open_tab("/people")
    expect tab.texts(css("select option")) == ["member"]
    expect tab.count(css(".list button")) == 0

    tab.type("Their name", "bo")
    tab.type("Their email", "bo@example.com")
    tab.click("Invite")
    expect tab.texts(css(".list button")) == ["Delete"]
    tab.click("Delete bo@example.com")
    expect sam.send(Server.people.list()).map(it => it.name).sorted() == ["Admin", "ann", "sam"]
  })
}

test "a setter can't lock out a rival, nor let back in someone whom an admin has disabled"
    with scenarios, test_tabs {
  play(() => {
    ((sam, _), (tess, _)) = (invited("sam", :setter), invited("tess", :setter))
    ((ann, ann_id), admin, id) = (invited("ann"), signed_in("admin"), posed_by(sam))
    for rival in [copy tess, copy ann] { enter(rival, id, "1-2") }
    expect tess.send(Server.people.set_disabled(ann_id, true)) fails e and e.kind is :forbidden
    tab = tess.open_tab("/people")
    expect not tab.is_visible("Disable ann@example.com")
    enter(ann, id, "1-2-3")
    expect entry_of(ann, id)?.network == drawn(8, "1-2-3")

    office = admin.open_tab("/people")
    office.click("Disable ann@example.com")
    expect tess.send(Server.people.set_disabled(ann_id, false)) fails e and e.kind is :forbidden
    expect anonymous().send(Server.account.sign_in("ann@example.com", "a-password")) fails e
      and e.kind is :forbidden
    tab.reload()
    expect tab.is_visible("member, disabled") and not tab.is_visible("Enable ann@example.com")

    office.click("Enable ann@example.com")
    expect signed_in("ann").send(Server.account.my_name()) == "ann"
  })
}
