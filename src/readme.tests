// Follows the example in README.md, press by press, in one browser.
import test_tabs { BrowserTab, open_tab, wait }
import server/scenarios
import ./account { join_by_form, sign_in_by_form }
import ./main { play }
import ./results { table_rows }
import ./workbench { tick, verdict }

fn start_an_entry(tab: BrowserTab, name: Str, routes: Str) {
  tab.click("Sign out")
  join_by_form(tab, name)
  tab.click("Build an entry")
  tick(tab, routes)
}

test "README.md's contest gives the places and scores that it shows" with scenarios, test_tabs {
  play(() => {
    tab = open_tab("/")
    sign_in_by_form(tab, "admin", "a-password")
    tab.click("Pose a challenge")
    tab.type("Title", "No squares")
    tab.click("Pose it")

    start_an_entry(tab, "Ann", "1-2-3-4-1")
    expect verdict(tab)[1] == "Forbidden loop of 4: 1–2–3–4–1" and tab.is_disabled("Seal my entry")
    tick(tab, "1-4")
    tab.click("Seal my entry")
    for (name, routes) in [("Bo", "5-6-7-8"), ("Cy", "1-2-3")] {
      start_an_entry(tab, name, routes)
      tab.click("Seal my entry")
    }

    tab.click("Sign out")
    sign_in_by_form(tab, "admin", "a-password")
    for button in ["Open the challenge", "Manage", "Close now", "Close and judge"] {
      tab.click(button)
    }

    wait(5s)
    expect table_rows(tab) == ["1 | Ann | 3 | – | 3", "1 | Bo | 3 | – | 3", "3 | Cy | 2 | +2 | 4"]
    tab.click("Standings")
    expect table_rows(tab)
      == ["1 | Cy | 4 | 1 | 0 | 1", "2 | Ann | 3 | 1 | 1 | 0", "2 | Bo | 3 | 1 | 1 | 0"]
  })
}
