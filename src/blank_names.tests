// Names and titles that would be shown as nothing.
import calls { Edit }
import test_tabs { BrowserTab, css, open_tab, wait }
import server/scenarios { TestClient, anonymous, kill, move_clock, start, write_file }
import ../share/joining { anyone_may_join }
import ../share/wording { Unseen }
import ./account { signed_in }
import ./main { play }
import ./people
import ./results { table_rows }
import ./setting { no_squares, notice, posed_by }
import ./state

const no_name = "Enter a name of up to 100 characters."
const no_title = "Enter a title of up to 80 characters."

fn refusal<T: Owned>(client: TestClient, call: calls.ExportCall<T>) -> Text? {
  _ = client.send(call) catch error { return error.message }
  none
}

// Gives the text in each of the five ways. It has to be refused in all of them, or in none.
fn expect_verdict(admin: TestClient, text: Str, is_refused: Bool, email: Str) {
  (name, title) = (state.UserName.of(text), state.Title.of(text))
  (some(given_name), some(given_title)) = (name, title) else {
    expect is_refused  // No request can even carry it.
    return
  }

  (for_name, for_title): (Text?, Text?) = if is_refused {
    (no_name, no_title)
  } else {
    (none, none)
  }

  joining = Server.account.join(given_name, "joined-{email}", "a-password", none)
  if anyone_may_join { expect refusal(anonymous(), joining) == for_name }
  expect refusal(admin, Server.people.invite(given_name, email, :member)) == for_name
  renaming = Edit.of(admin.send(Server.account.my_name()), given_name)
  expect refusal(admin, Server.account.rename(renaming)) == for_name
  expect refusal(admin, Server.setting.pose(no_squares, notice(given_title))) == for_title
  revising = Server.setting.revise(posed_by(admin), Edit.of(notice(), notice(given_title)))
  expect refusal(admin, revising) == for_title
}

test "a blank name or title is refused wherever it's given" with scenarios {
  text =
    each("\u{202e}", "\u{200e}", "\u{200f}", "\u{ad}", "\u{3164}", "\u{2800}", " \u{200e}\u{202e}")
  play(() => expect_verdict(signed_in("admin"), text, is_refused: true, email: "ann@example.com"))
}

test "one that shows anything at all is accepted" with scenarios {
  text = each("דנה", "李", "?", "😀", "Ann\u{200e}", "علی\u{200c}رضا")
  play(() => expect_verdict(signed_in("admin"), text, is_refused: false, email: "ann@example.com"))
}

type Padding = List<Unseen> where it.size <= 3

test "any run of unseen characters is refused, until it has something that shows" (
  before: Padding,
  after: Padding,
) with scenarios {
  set_time_limit(5m)
  (left, right) = (before.map(it => it.text()).join(""), after.map(it => it.text()).join(""))
  play(() => {
    admin = signed_in("admin")
    expect_verdict(admin, "{left}{right}", is_refused: true, email: "ann@example.com")
    expect_verdict(admin, "{left}x{right}", is_refused: false, email: "bo@example.com")
  })
}

test "each form refuses a blank one as it does a space" with scenarios, test_tabs {
  text = each(" ", "\u{200e}")
  play(() => {
    admin = signed_in("admin")
    id = posed_by(admin)
    if anyone_may_join {
      visitor = open_tab("/", browser: "visitor")
      visitor.click("Create an account")
      visitor.type("Email", "ann@example.com")
      visitor.type("Password", "a-password")
      expect_marked(visitor, "Name", text, "Join", no_name)
    }

    tab = admin.open_tab("/people")
    tab.type("Their email", "bo@example.com")
    expect_marked(tab, "Their name", text, "Invite", no_name)
    tab.visit("/pose")
    expect_marked(tab, "Title", text, "Pose it", no_title)
    tab.visit("/challenges/{id}")
    for button in ["Manage", "Edit"] { tab.click(button) }
    expect_marked(tab, "Title", text, "Save", no_title)

    // This form is just one field, which has no name for the server to mark it by.
    tab.visit("/account")
    tab.type("Your name in the circle", text)
    tab.click("Change name")
    expect tab.texts(css(".field-error, .form-error")) == [no_name]
  })
}

fn expect_marked(tab: BrowserTab, field: Str, text: Str, button: Str, message: Str) {
  tab.type(field, text)
  tab.click(button)
  expect tab.texts(css(".field-error")) == [message]
  expect tab.attribute(field, "aria-invalid") == "true"
}

// ## Those that are already saved

// The last release that accepted them wrote this folder in a scene. Sam, a setter named U+202E,
// posed a challenge titled U+202E. Ann, named U+200E, won it with 1–2, 2–3. Bo, Cy and Di have
// other blank names, and one link each. Sam's second challenge is titled U+200E, and is open until
// April 1. The zeros at the end of state.1 have been cut off.
const saved_files = embed "blank_names/"

pub fn play_on_saved_blanks(scene: fn()) {
  play(() => {
    kill()
    for (name, contents) in saved_files { write_file("data/{name}", contents) }
    move_clock(10h)
    start([])
    scene()
  })
}

test "a saved blank name leads to its member, who can change it" with scenarios, test_tabs {
  play_on_saved_blanks(() => {
    tab = signed_in("ann").open_tab("/standings")
    expect table_rows(tab)[..2]
      == ["1 | (no name) (you) | 4 | 1 | 1 | 1", "2 | (no name) | 1 | 1 | 0 | 0"]
    tab.click("(no name) (you)")
    expect tab.texts(css("hgroup > *")) == ["(no name)", "1 entry, with 2 links in all"]
    tab.click("(no title)")
    expect tab.texts(css("h1")) == ["(no title)"] and tab.is_visible("Ranking")

    tab.click("Your account")
    expect tab.value("Your name in the circle") == "\u{200e}"
    tab.type("Your name in the circle", "Ann")
    tab.click("Change name")
    tab.click("Standings")
    expect table_rows(tab)[0] == "1 | Ann (you) | 4 | 1 | 1 | 1"
  })
}

test "a challenge with a saved blank title can be retitled, or closed and judged as it is"
    with scenarios, test_tabs {
  is_retitled = each(true, false)
  play_on_saved_blanks(() => {
    tab = signed_in("sam").open_tab("/")
    tab.click("Open the challenge")
    if is_retitled {
      for button in ["Manage", "Edit"] { tab.click(button) }
      expect tab.value("Title") == "\u{200e}"
      tab.type("Title", "April")
      tab.click("Save")
    }

    for button in ["Manage", "Close now", "Close and judge"] { tab.click(button) }
    wait(5s)
    expect tab.is_visible("Nobody entered this challenge.")
    expect tab.texts(css("h1")) == [if is_retitled { "April" } else { "(no title)" }]
  })
}
