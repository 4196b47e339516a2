// What becomes of unsealed drawings and an unposed challenge, as people come and go on one browser.
import test_tabs { BrowserTab, TabStorageArea, becomes_true, css, open_blank_tab, open_tab }
import server/scenarios { anonymous, checkpoint, move_clock, wait }
import ./account { joined, mailed_code, sign_in_by_form, signed_in }
import ./main { play }
import ./people { id_of, invited }
import ./reset
import ./setting { posed_by }
import ./upgrade { saved_drawing }
import ./workbench { tick }

// Ann and Bo join. Returns the id of a challenge that's open for longer than a session lasts.
fn set_up_circle() -> Text {
  _ = (joined("ann"), joined("bo"))
  posed_by(signed_in("admin"), closes_at: "2027-06-01T18:00:00Z")
}

fn sit_down(name: Str, address: Str) -> BrowserTab {
  tab = open_tab(address)
  sign_in_by_form(tab, name, "a-password")
  tab
}

fn let_session_expire(tab: BrowserTab) {
  tab.close()
  move_clock(24h * 31)
}

// Leaves the tab at the form for signing in.
fn reset_password(tab: BrowserTab, name: Str) {
  since = checkpoint()
  anonymous().send(Server.reset.send_link("{name}@example.com"))
  tab.visit("/reset#{mailed_code(name, since)}")
  tab.type("Password", "a-password")
  tab.click("Set password")
  tab.click("Sign in with it")
}

// The links that are on the workbench, among those from each point to the next.
fn links(tab: BrowserTab) -> List<Text> {
  found = List
    .filled_by(7, i => Text("{i + 1}–{i + 2}"))
    .filter(link => tab.count(css(".board .edge[data-link='{link}']")) == 1)
  expect tab.count(css(".board")) == 1 and tab.count(css(".board .edge")) == found.size
  found
}

// ## Unsealed drawings

// Ann seals 1–2, and goes on to draw 1–2–3.
fn leave_a_drawing(challenge: Str) -> BrowserTab {
  tab = sit_down("ann", challenge)
  tick(tab, "1-2")
  tab.click("Seal my entry")
  tick(tab, "2-3")
  expect tab.count(css(".board .edge")) == 2
  tab
}

fn expect_a_clean_desk(tab: BrowserTab, challenge: Str) {
  sign_in_by_form(tab, "bo", "a-password")
  tab.visit(challenge)
  expect tab.is_visible("Seal my entry") and tab.count(css(".edge")) == 0
}

test "whoever signs in after Ann has signed out sees neither her entry nor her drawing"
    with scenarios, test_tabs {
  play(() => {
    challenge = "/challenges/{set_up_circle()}"
    tab = leave_a_drawing(challenge)
    tab.click("Sign out")
    expect_a_clean_desk(tab, challenge)
  })
}

test "whoever signs in after Ann's session has ended sees neither her entry nor her drawing"
    with scenarios, test_tabs {
  play(() => {
    challenge = "/challenges/{set_up_circle()}"
    tab = leave_a_drawing(challenge)
    admin = signed_in("admin")
    admin.send(Server.people.set_disabled(id_of(admin, "ann"), true))
    expect becomes_true(2m, () => tab.is_visible("Your session has ended."))
    expect tab.count(css(".signed-out .board")) == 1
    if each(true, false) { tab.reload() }
    expect_a_clean_desk(tab, challenge)
  })
}

test "Ann's drawing is still there for her after her session has expired"
    with scenarios, test_tabs {
  play(() => {
    challenge = "/challenges/{set_up_circle()}"
    leave_a_drawing(challenge).close()
    move_clock(24h * 30 + 1h)
    expect sit_down("ann", challenge).count(css(".board .edge")) == 2
  })
}

test "a drawing outlasts a password reset, but not Sign out" with scenarios, test_tabs {
  play(() => {
    challenge = "/challenges/{set_up_circle()}"
    earlier = sit_down("ann", challenge)
    tick(earlier, "1-2-3-4")
    let_session_expire(earlier)

    tab = open_tab("/")
    reset_password(tab, "ann")
    sign_in_by_form(tab, "ann", "a-password")
    tab.visit(challenge)
    expect links(tab) == ["1–2", "2–3", "3–4"]
    tab.click("Sign out")
    expect links(sit_down("ann", challenge)).is_empty()
  })
}

test "Ann's drawing outlasts Bo's visit, and his goes when he signs out" with scenarios, test_tabs {
  set_time_limit(5m)
  has_closed = each(false, true)
  play(() => {
    challenge = "/challenges/{set_up_circle()}"
    earlier = sit_down("ann", challenge)
    tick(earlier, "1-2-3-4")
    let_session_expire(earlier)

    visit = sit_down("bo", challenge)
    expect links(visit).is_empty()
    tick(visit, "5-6")
    visit.click("Sign out")
    visit.close()
    if has_closed { move_clock(24h * 62) }

    tab = sit_down("ann", challenge)
    if has_closed {
      expect tab.is_visible("This drawing wasn't entered")
      expect tab.name_of(css(".leftover svg")) == "Links 1–2, 2–3, 3–4"
    } else {
      expect links(tab) == ["1–2", "2–3", "3–4"]
    }

    tab.click("Sign out")
    next_visit = sit_down("bo", challenge)
    expect next_visit.is_visible("No squares") and next_visit.count(css(".edge")) == 0
  })
}

test "Sign out discards a drawing at once, even while it waits for a seal"
    with scenarios, test_tabs {
  play(() => {
    challenge = "/challenges/{set_up_circle()}"
    other = "/challenges/{posed_by(signed_in("admin"), closes_at: "2027-07-01T18:00:00Z")}"
    tab = sit_down("ann", other)
    tick(tab, "5-6")
    tab.visit(challenge)
    tick(tab, "1-2")
    tab.set_network(:offline)
    tab.click("Seal my entry")
    tab.click("Sign out")
    tab.close()

    later = open_blank_tab()
    later.set_network(:ok)
    later.visit(challenge)
    sign_in_by_form(later, "ann", "a-password")
    expect links(later).is_empty()
    later.visit(other)
    expect links(later).is_empty()
  })
}

type Interlude = nothing | own_reset | anothers_visit

test "a drawing that an earlier release left stays until its author presses Sign out"
    with scenarios, test_tabs {
  set_time_limit(5m)
  (interlude, has_expired) = (each(Interlude.all), each(false, true))
  play(() => {
    id = set_up_circle()
    challenge = "/challenges/{id}"
    earlier = sit_down("ann", "/")
    earlier.store(:local, "sketch {id}", saved_drawing)
    if has_expired { let_session_expire(earlier) } else { earlier.close() }

    tab = open_tab(if interlude is :own_reset { "/reset" } else { copy challenge })
    match interlude {
      :nothing => {}
      :own_reset => reset_password(tab, "ann")
      :anothers_visit => {
        if not has_expired { reset_password(tab, "bo") }
        sign_in_by_form(tab, "bo", "a-password")
        tab.visit(challenge)
        expect links(tab).is_empty()
        tab.click("Sign out")
      }
    }

    if has_expired or interlude is not :nothing {
      sign_in_by_form(tab, "ann", "a-password")
      tab.visit(challenge)
    }

    expect links(tab) == ["1–2", "2–3", "3–4"]
    tick(tab, "1-2")
    tab.reload()
    expect links(tab) == ["2–3", "3–4"]
    tab.click("Sign out")
    expect links(sit_down("ann", challenge)).is_empty()
  })
}

// ## An unposed challenge

fn device_holds(tab: BrowserTab, text: Str) -> Bool {
  TabStorageArea.all.any(area => {
    tab.stored_keys(area).any(key => tab.stored(area, key) is some(held) and held.contains(text))
  })
}

type FormState = open | left | offline | being_sent

test "a challenge that isn't posed outlasts a reload, but not signing out"
    with scenarios, test_tabs {
  set_time_limit(5m)
  (form_state, is_in_another_tab) = (each(FormState.all), each(false, true))
  play(() => {
    _ = invited("sam", :setter)
    form = sit_down("sam", "/pose")
    form.type("Title", "Next month")
    form.click("Add a pattern")
    tick(form, "1-2-6", in_pattern: "A")
    form.reload()
    expect form.value("Title") == "Next month" and device_holds(form, "Next month")
    expect form.name_of(css(".patterns svg")) == "Links 1–2, 2–6"

    tab = if is_in_another_tab { open_tab("/") } else { form }
    if form_state is :left { form.click("Standings") }
    if form_state is :offline | :being_sent { form.set_network(:offline) }
    if form_state is :being_sent { form.click("Pose it") }
    tab.click("Sign out")
    wait(1m)
    form.set_network(:ok)

    form.visit("/pose")
    sign_in_by_form(form, "sam", "a-password")
    expect form.value("Title") == "" and form.count(css(".pattern-editor")) == 0
    expect not form.is_visible("Continue here") and not form.screen().contains("Next month")
    expect not device_holds(form, "Next month")
  })
}

test "an unposed challenge outlasts a reset, whoever's password it is" with scenarios, test_tabs {
  set_time_limit(5m)
  (resetter, is_in_another_tab) = (each("ann", "sam"), each(false, true))
  play(() => {
    _ = (invited("sam", :setter), invited("ann", :setter))
    move_clock(11m)  // An address is sent at most one link in ten minutes.
    form = sit_down("sam", "/pose")
    form.type("Title", "Next month")
    form.click("Add a pattern")
    tick(form, "1-2-6", in_pattern: "A")

    tab = if is_in_another_tab { open_tab("/") } else { form }
    reset_password(tab, resetter)
    if resetter == "ann" {
      sign_in_by_form(tab, "ann", "a-password")
      tab.visit("/pose")
      expect tab.texts(css(".account-link .wide-only")) == ["ann"]
      expect tab.value("Title") == "" and tab.count(css(".pattern-editor")) == 0
      expect not tab.is_visible("Continue here") and not tab.screen().contains("Next month")
      tab.click("Sign out")
    }

    sign_in_by_form(tab, "sam", "a-password")
    tab.visit("/pose")
    expect tab.value("Title") == "Next month"
    expect tab.name_of(css(".patterns svg")) == "Links 1–2, 2–6"
  })
}

// ## Any run of visits, against a plain list of what each person has left

type Person = sam | sue
type PathLink = Int where 1 <= it <= 7

type Leaving =
  | sign_out
  | expiry
  | expiry_in_an_open_tab
  | reset(by: Person)
  | expiry_and_reset(by: Person)

data Visit { person: Person, link: PathLink, leaving: Leaving }
type Visits = List<Visit> where 1 <= it.size <= 3

// What one person has left on the device. Each link goes from that point to the next.
data Work { links: List<Int> = [], title: Text = "" }

// Following links is much quicker than loading each address.
fn go_to(tab: BrowserTab, link: Str) {
  tab.click("Challenges")
  tab.click(link)
}

// Signs in, and checks that they're shown their own work and nothing else. This ends at the form.
fn come_back(tab: BrowserTab, person: Person, left: Work) {
  sign_in_by_form(tab, person.name, "a-password")
  go_to(tab, "Build an entry")
  expect links(tab) == left.links.sorted().map(point => Text("{point}–{point + 1}"))
  go_to(tab, "Pose a challenge")
  if tab.is_visible("Continue here") { tab.click("Continue here") }
  expect tab.value("Title") == left.title
  for other in Person.all {
    expect other == person or not tab.screen().contains("{other.name}'s idea")
  }
}

// Returns a tab that offers the form for signing in.
fn leave(tab: BrowserTab, leaving: Leaving) -> BrowserTab {
  match leaving {
    :sign_out => tab.click("Sign out")
    :reset(by) => reset_password(tab, by.name)
    :expiry_in_an_open_tab => {
      move_clock(24h * 31)
      expect becomes_true(2m, () => tab.is_visible("Sign in"))
    }
    :expiry | :expiry_and_reset(_) => {
      let_session_expire(tab)
      next = open_tab("/")
      if leaving is :expiry_and_reset(by) { reset_password(next, by.name) }
      return next
    }
  }

  tab
}

test "each person finds just what they've left since they last pressed Sign out" (visits: Visits)
    with scenarios, test_tabs {
  set_time_limit(5m)
  play(() => {
    _ = posed_by(signed_in("admin"), closes_at: "2028-02-01T18:00:00Z")
    for person in Person.all { _ = invited(person.name, :setter) }
    var left = Person.all.map(_ => Work {}), tab = open_tab("/")
    for number, visit in visits {
      Visit { person, link, leaving } = visit
      edit work = left[Int(person)]
      move_clock(11m)
      come_back(tab, person, work)
      work.title = "{person.name}'s idea {number}"
      tab.type("Title", work.title)
      go_to(tab, "Build an entry")
      if not work.links.has(link) {
        tab.click("Link {link} and {link + 1}")
        work.links.push(link)
      }

      tab = leave(tab, leaving)
      if leaving is :sign_out { work = Work {} }
    }

    for person in Person.all {
      come_back(tab, person, left[Int(person)])
      tab.click("Sign out")
    }
  })
}
