// Which names and titles are accepted, and how they're saved and shown. screens.tests looks for
// them on every screen.
import calls { Edit }
import test_tabs { BrowserTab, css, open_tab, wait }
import server/scenarios { TestClient, anonymous }
import ../share/joining { anyone_may_join }
import ../share/wording { Unseen }
import ./account { joined, rename_to, signed_in }
import ./closing { pass_closing }
import ./entries { enter }
import ./main { play }
import ./people { invited }
import ./results { table_rows }
import ./setting { no_squares, notice, posed_by }
import ./upgrade { play_on }
import ./challenges

const no_name = "Enter a name of up to 100 characters."
const no_title = "Enter a title of up to 80 characters."

fn refusal<T: Owned>(client: TestClient, call: calls.ExportCall<T>) -> Text? {
  _ = client.send(call) catch error { return error.message }
  none
}

// ## How long they may be

// Each "é" is two bytes, so these would fail if a limit counted those.
fn accents(count: Int) -> Text { "\u{e9}".repeat(count) }

const long_note = "Keep the note to 1,000 characters."

test "the forms take a name of 100 characters, a title of 80 and a note of 1,000, and no more"
    with scenarios, test_tabs {
  play(() => {
    admin = signed_in("admin")
    tab = admin.open_tab("/account")
    expect_marked(tab, "Your name in the circle", accents(101), "Change name", no_name)
    tab.type("Your name in the circle", accents(100))
    tab.click("Change name")
    expect admin.send(Server.account.my_name()) == accents(100)

    tab.visit("/pose")
    expect_marked(tab, "Title", accents(81), "Pose it", no_title)
    tab.type("Title", accents(80))
    expect_marked(tab, "Note to the circle (optional)", accents(1_001), "Pose it", long_note)
    tab.type("Note to the circle (optional)", accents(1_000))
    tab.click("Pose it")
    expect admin.send(Server.challenges.list()).map(it => it.challenge.notice)
      == [notice(accents(80), closes_at: "2027-03-31T20:00:00Z", note: accents(1_000))]
  })
}

test "a handmade request can't make a name, a title or a note one character longer" with scenarios {
  play(() => {
    admin = signed_in("admin")
    for (longest, why) in [
      (admin.new_call(Server.account.rename(Edit.of("Admin", accents(100)))), no_name),
      (admin.new_call(Server.setting.pose(no_squares, notice(accents(80)))), no_title),
      (admin.new_call(Server.setting.pose(no_squares, notice(note: accents(1_000)))), long_note),
    ] {
      var longer = copy longest
      longer.body = longer.body.replace("{accents(1)}\"", "{accents(2)}\"")
      reply = longer.send()
      expect reply.status() == 400 and reply.contains(why)
      expect longest.send().status() == 200
    }
  })
}

// ## Blank ones

// Gives the text in each of the five ways. It has to be refused in all of them, or in none.
fn expect_verdict(admin: TestClient, text: Str, is_refused: Bool, email: Str) {
  (name, title) = (UserName.of(text), Title.of(text))
  (some(given_name), some(given_title)) = (name, title) else {
    expect is_refused  // No request can even carry it.
    return
  }

  (for_name, for_title): (Text?, Text?) = if is_refused {
    (no_name, no_title)
  } else {
    (none, none)
  }

  joining = Server.account.join(given_name, "joined-{email}", "a-password", none)
  if anyone_may_join { expect refusal(anonymous(), joining) == for_name }
  expect refusal(admin, Server.people.invite(given_name, email, :member)) == for_name
  renaming = Edit.of(admin.send(Server.account.my_name()), given_name)
  expect refusal(admin, Server.account.rename(renaming)) == for_name
  expect refusal(admin, Server.setting.pose(no_squares, notice(given_title))) == for_title
  revising = Server.setting.revise(posed_by(admin), Edit.of(notice(), notice(given_title)))
  expect refusal(admin, revising) == for_title
}

test "a blank name or title is refused wherever it's given" with scenarios {
  text =
    each("\u{202e}", "\u{200e}", "\u{200f}", "\u{ad}", "\u{3164}", "\u{2800}", " \u{200e}\u{202e}")
  play(() => expect_verdict(signed_in("admin"), text, is_refused: true, email: "ann@example.com"))
}

test "a name or title that shows anything at all is accepted" with scenarios {
  text = each("דנה", "李", "?", "😀", "Ann\u{200e}", "علی\u{200c}رضا")
  play(() => expect_verdict(signed_in("admin"), text, is_refused: false, email: "ann@example.com"))
}

type Padding = List<Unseen> where it.size <= 3

test "a name or title of unseen characters is refused, until it has something that shows" (
  before: Padding,
  after: Padding,
) with scenarios {
  set_time_limit(5m)
  (left, right) = (before.map(it => it.text()).join(""), after.map(it => it.text()).join(""))
  play(() => {
    admin = signed_in("admin")
    expect_verdict(admin, "{left}{right}", is_refused: true, email: "ann@example.com")
    expect_verdict(admin, "{left}x{right}", is_refused: false, email: "bo@example.com")
  })
}

test "each form refuses a blank name or title as it does a space" with scenarios, test_tabs {
  text = each(" ", "\u{200e}")
  play(() => {
    admin = signed_in("admin")
    id = posed_by(admin)
    if anyone_may_join {
      visitor = open_tab("/", browser: "visitor")
      visitor.click("Create an account")
      visitor.type("Email", "ann@example.com")
      visitor.type("Password", "a-password")
      expect_marked(visitor, "Name", text, "Join", no_name)
    }

    tab = admin.open_tab("/people")
    tab.type("Their email", "bo@example.com")
    expect_marked(tab, "Their name", text, "Invite", no_name)
    tab.visit("/pose")
    expect_marked(tab, "Title", text, "Pose it", no_title)
    tab.visit("/challenges/{id}")
    for button in ["Manage", "Edit"] { tab.click(button) }
    expect_marked(tab, "Title", text, "Save", no_title)

    // This form is just one field, which has no name for the server to mark it by.
    tab.visit("/account")
    tab.type("Your name in the circle", text)
    tab.click("Change name")
    expect tab.texts(css(".field-error, .form-error")) == [no_name]
  })
}

fn expect_marked(tab: BrowserTab, field: Str, text: Str, button: Str, message: Str) {
  tab.type(field, text)
  tab.click(button)
  expect tab.texts(css(".field-error")) == [message]
  expect tab.attribute(field, "aria-invalid") == "true"
}

// ## Blank ones that an earlier release saved

test "a saved blank name leads to its member, who can change it" with scenarios, test_tabs {
  play_on(:blank_names, () => {
    tab = signed_in("ann").open_tab("/standings")
    expect table_rows(tab)[..2]
      == ["1 | (no name) (you) | 4 | 1 | 1 | 1", "2 | (no name) | 1 | 1 | 0 | 0"]
    tab.click("(no name) (you)")
    expect tab.texts(css("hgroup > *")) == ["(no name)", "1 entry, with 2 links in all"]
    tab.click("(no title)")
    expect tab.texts(css("h1")) == ["(no title)"] and tab.is_visible("Ranking")

    tab.click("Your account")
    expect tab.value("Your name in the circle") == "\u{200e}"
    tab.type("Your name in the circle", "Ann")
    tab.click("Change name")
    tab.click("Standings")
    expect table_rows(tab)[0] == "1 | Ann (you) | 4 | 1 | 1 | 1"
  })
}

test "the bar has a question mark in place of a saved blank name's initials"
    with scenarios, test_tabs {
  play_on(:blank_names, () => {
    ann = signed_in("ann")
    expect ann.send(Server.account.my_name()) == "\u{200e}"
    expect ann.open_tab("/").texts(css(".account-link > *")) == ["?", "(no name)"]
  })
}

test "a challenge with a saved blank title can be retitled, or closed and judged as it is"
    with scenarios, test_tabs {
  is_retitled = each(true, false)
  play_on(:blank_names, () => {
    tab = signed_in("sam").open_tab("/")
    tab.click("Open the challenge")
    if is_retitled {
      for button in ["Manage", "Edit"] { tab.click(button) }
      expect tab.value("Title") == "\u{200e}"
      tab.type("Title", "April")
      tab.click("Save")
    }

    for button in ["Manage", "Close now", "Close and judge"] { tab.click(button) }
    wait(5s)
    expect tab.is_visible("Nobody entered this challenge.")
    expect tab.texts(css("h1")) == [if is_retitled { "April" } else { "(no title)" }]
  })
}

// ## Direction controls

type Control = Char where is_control(it)
pub type Controls = List<Control> where 1 <= it.size <= 4

fn is_control(c: Char) -> Bool { c is '\u{202a}'..='\u{202e}' | '\u{2066}'..='\u{2069}' }

// Puts a run of controls before a word, another inside it, and the last after it.
pub fn riddled(word: Str, runs: [Controls; 3]) -> Text {
  texts = runs[..].map(run => run.map(c => "{c}").join(""))
  "{texts[0]}{word[..1]}{texts[1]}{word[1..]}{texts[2]}"
}

pub fn all_text(tab: BrowserTab) -> Text {
  ([tab.title(), tab.screen()] + tab.texts(css("select"))).join("\n")
}

// The screen has that phrase, and nothing in it can change the direction of the text around it.
pub fn expect_plain(tab: BrowserTab, phrase: Str) {
  shown = all_text(tab)
  expect shown.contains(phrase)
  for c in shown.chars { expect not is_control(c) }
}

test "a direction control in one name doesn't turn the others around" with scenarios, test_tabs {
  name = each("Ann\u{202e}", "Ann\u{2069}\u{202e}")
  play(() => {
    (id, (ann, _), bo) =
      (posed_by(signed_in("admin")), invited("ann", saved_as: name), joined("bo"))
    expect ann.send(Server.account.my_name()) == name
    for member in [ann, joined("Cyril"), copy bo] { enter(member, id, "1-2") }
    pass_closing()
    tab = bo.open_tab("/challenges/{id}")
    expect tab.texts(css(".tile > span")) == ["Ann, Cyril, and bo"]
    tab.click("Challenges")
    expect tab.texts(css(".tile > span")) == ["1 link, by Ann, Cyril, and bo"]
  })
}

test "Hebrew and Arabic names are accepted, and each is set apart from the next"
    with scenarios, test_tabs {
  play(() => {
    (id, bo) = (posed_by(signed_in("admin")), joined("bo"))
    for (account, name) in [("dana", "דנה Levi"), ("layla", "ليلى")] {
      member = joined(account)
      rename_to(member, name)
      enter(member, id, "1-2")
    }

    enter(bo, id, "1-2")
    pass_closing()
    expect bo.open_tab("/").texts(css(".tile > span"))
      == ["1 link, by bo, \u{2068}דנה Levi\u{2069}, and \u{2068}ليلى\u{2069}"]
  })
}

test "a name or a title isn't changed to nothing but direction controls" with scenarios {
  play(() => {
    admin = signed_in("admin")
    expect rename_to(admin, "\u{202e} ") fails e and e.message == no_name
    revising = Server.setting.revise(posed_by(admin), Edit.of(notice(), notice("\u{202e} ")))
    expect admin.send(revising) fails e and e.message == no_title
  })
}

test "a title is posed with its direction controls, and editing just the note drops them"
    with scenarios, test_tabs {
  play(() => {
    (sam, _) = invited("sam", :setter)
    id = posed_by(sam, "Odd\u{202e}")
    expect sam.send(Server.challenges.one(id)).notice == notice("Odd\u{202e}")

    tab = sam.open_tab("/challenges/{id}")
    for button in ["Manage", "Edit"] { tab.click(button) }
    tab.type("Note to the circle (optional)", "Try a ladder.")
    tab.click("Save")
    expect sam.send(Server.challenges.one(id)).notice == notice("Odd", note: "Try a ladder.")
  })
}

test "a form isn't turned around when it quotes a name that changed in another tab"
    with scenarios, test_tabs {
  play(() => {
    ann = joined("ann")
    tab = ann.open_tab("/account")
    tab.type("Your name in the circle", "Annie")
    rename_to(ann, "Ann\u{202e}")
    wait(5s)
    tab.click("Change name")
    expect tab.has_text(css(".field-error"), "This changed to “Ann” while you were editing.")
  })
}

test "a form quotes a changed name or title without its direction controls" (runs: [Controls; 3])
    with scenarios, test_tabs {
  set_time_limit(5m)
  play(() => {
    admin = signed_in("admin")
    id = posed_by(admin)
    tab = admin.open_tab("/account")
    tab.type("Your name in the circle", "Typed")
    rename_to(admin, riddled("Vera", runs))
    wait(5s)
    tab.click("Change name")
    expect_plain(tab, "This changed to “Vera” while you were editing.")

    tab.visit("/challenges/{id}")
    for button in ["Manage", "Edit"] { tab.click(button) }
    tab.type("Title", "Typed")
    _ = admin.send(Server.setting.revise(id, Edit.of(notice(), notice(riddled("Odd", runs)))))
    wait(5s)
    tab.click("Save")
    expect_plain(tab, "This changed to “Odd” while you were editing.")
  })
}
