import test_tabs { css, open_tab }
import server/scenarios { anonymous }
import ./account { joined }
import ./main { play }

test "a new circle has no challenges, and a visitor can't ask" with scenarios, test_tabs {
  play(() => {
    expect joined("ann").open_tab("/").is_visible("No challenge is open just now.")
    expect anonymous().send(Server.challenges.list()) fails e and e.kind is :signed_out
  })
}

test "a visitor is shown a pentagon and a star" with scenarios, test_tabs {
  play(() => {
    tab = open_tab("/")
    expect tab.name_of(css(".pair > :first-child")) == "Links 1–2, 1–5, 2–3, 3–4, 4–5"
    expect tab.name_of(css(".pair > :last-child")) == "Links 1–3, 1–4, 2–4, 2–5, 3–5"
    expect tab.attribute(css("[data-link='1–3']"), "d") == "M 0 -84 L 49 68"
  })
}
