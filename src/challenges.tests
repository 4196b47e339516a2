import test_tabs { becomes_true, css, open_tab }
import server/scenarios { anonymous, set_disk_fault }
import ../share/terms { terms_with }
import ./account { joined, signed_in }
import ./closing { pass_closing }
import ./entries { enter }
import ./main { play }
import ./people { invited }
import ./setting { posed_by }

test "a new circle has no challenges, and a visitor can't ask" with scenarios, test_tabs {
  play(() => {
    expect joined("ann").open_tab("/").is_visible("No challenge is open just now.")
    expect anonymous().send(Server.challenges.list()) fails e and e.kind is :signed_out
  })
}

test "a visitor is shown a pentagon and a star" with scenarios, test_tabs {
  play(() => {
    tab = open_tab("/")
    expect tab.name_of(css(".pair > :first-child")) == "Links 1–2, 1–5, 2–3, 3–4, 4–5"
    expect tab.name_of(css(".pair > :last-child")) == "Links 1–3, 1–4, 2–4, 2–5, 3–5"
    expect tab.attribute(css("[data-link='1–3']"), "d") == "M 0 -84 L 49 68"
  })
}

test "the first screen has what closes next at the top, and past winners below"
    with scenarios, test_tabs {
  play(() => {
    (admin, ann, bo) = (signed_in("admin"), joined("ann"), joined("bo"))
    ids = [
      posed_by(admin, "May", closes_at: "2027-05-01T00:00:00Z"),
      posed_by(admin, "April", closes_at: "2027-04-01T00:00:00Z"),
      posed_by(admin, "Afternoon", closes_at: "2027-03-01T15:00:00Z"),
      posed_by(admin, "Morning", closes_at: "2027-03-01T11:00:00Z"),
    ]
    enter(bo, ids[0], "1-2")
    enter(ann, ids[1], "1-2-3-1")
    enter(ann, ids[2], "1-2")
    enter(bo, ids[2], "1-2-3")
    enter(joined("cy"), ids[2], "4-5-6")
    pass_closing()

    tab = ann.open_tab("/")
    expect tab.texts(css(".feature h2")) == ["April", "May"]
    expect tab.texts(css(".feature .success")) == ["You've sealed 3 links"]
    expect tab.texts(css(".feature a")) == ["Open the challenge", "Build an entry"]
    expect tab.texts(css(".tile > strong")) == ["Afternoon", "Morning"]
    expect tab.texts(css(".tile > span")) == ["2 links, by bo and cy", "Nobody entered"]
    expect tab.name_of(css(".tile:first-child svg")) == "Links 1–2, 2–3"
  })
}

test "the first screen leads to each challenge, which states its terms" with scenarios, test_tabs {
  play(() => {
    ((sam, _), ann) = (invited("sam", :setter), joined("ann"))
    terms = Terms { points: 6, forbidden: [3, 5], bonus: 4 }
    id = posed_by(sam, "Odd", note: "Try a ladder.", terms: terms)
    expect sam.open_tab("/").texts(css(".feature a")) == ["Open the challenge"]

    tab = ann.open_tab("/")
    expect tab.texts(css(".feature .badge")) == ["Closes in 8 hours"]  // It rounds down.
    expect tab.name_of(css(".feature .paper svg")) == "6 unlinked points"
    tab.click("Build an entry")
    expect tab.texts(css("hgroup > *"))
      == ["Odd", "Join up to 6 points with as many links as you can, without a loop of 3 or 5."]
    expect tab.texts(css(".note")) == ["Try a ladder."]
    expect tab.has_text(css(".facts"), "Closes Mar 1, 2027, 6:00")
    expect tab.texts(css(".facts li"))[1..]
      == ["+4 for a shape that nobody else finds", "0 entries", "Set by sam"]

    enter(ann, id, "1-2-3", points: 6)
    tab.click("Challenges")
    expect tab.name_of(css(".feature .paper svg")) == "Links 1–2, 2–3"

    pass_closing()
    expect tab.texts(css(".tile > :not(svg)")) == ["Odd", "2 links, by ann", "Mar 1, 2027"]
    tab.click(css(".tile"))
    expect tab.is_visible("Ranking") and tab.has_text(css(".facts"), "Closed Mar 1, 2027, 6:00")
  })
}

test "each pattern is drawn with the question, before and after closing" with scenarios, test_tabs {
  play(() => {
    id = posed_by(signed_in("admin"), terms: terms_with(8, cap: 3, patterns: [
      "1-2-3-4", "1-2 5-6",
    ]))
    tab = joined("ann").open_tab("/")
    for screen in ["first", "open", "closed"] {
      if screen == "open" { tab.visit("/challenges/{id}") }
      if screen == "closed" { pass_closing() }
      expect tab.is_visible("Nobody entered this challenge.") == (screen == "closed")
      expect tab.texts(css(".question")) == [
        "Join up to 8 points with as many links as you can, with at most 3 links at any one point, and without pattern A or B.",
      ]
      expect tab.texts(css(".patterns figcaption")) == ["Pattern A", "Pattern B"]
      (a, b) = (".patterns figure:nth-child(1)", ".patterns figure:nth-child(2)")
      expect tab.name_of(css("{a} svg")) == "Links 1–2, 2–3, 3–4"
        and tab.count(css("{a} .edge")) == 3
      expect tab.texts(css("{a} .point")) == ["1", "2", "3", "4"]
      expect tab.name_of(css("{b} svg")) == "Links 1–2, 5–6" and tab.count(css("{b} .edge")) == 2
      expect tab.texts(css("{b} .point")) == ["1", "2", "5", "6"]
    }
  })
}

test "a challenge that's waiting to be judged says so, and shows no entry"
    with scenarios, test_tabs {
  play(() => {
    id = posed_by(signed_in("admin"))
    enter(joined("bo"), id, "1-2")
    tab = joined("ann").open_tab("/")
    set_disk_fault(:full)
    pass_closing()
    tab.reload()
    expect tab.texts(css(".tile > span")) == ["Being judged"] and tab.count(css(".edge")) == 0
    tab.click(css(".tile"))
    expect tab.is_visible("This challenge has closed. The entries are being unsealed.")

    set_disk_fault(:ok)
    expect becomes_true(5m, () => tab.is_visible("Only bo"))
  })
}

test "a member's menu leads to the standings, and leaves out the people" with scenarios, test_tabs {
  play(() => {
    tab = joined("ann").open_tab("/")
    expect tab.texts(css("nav a")) == ["Challenges", "Standings", "Your entries"]
    tab.click("Standings")
    expect tab.texts(css("h1")) == ["Standings"]
    expect tab.texts(css("nav [aria-current]")) == ["Standings"]
  })
}

test "the first screen isn't sent the entry of every winner who tied" with scenarios, test_tabs {
  play(() => {
    admin = signed_in("admin")
    id = posed_by(admin)
    for i in 0..20 { enter(joined("m{i}"), id, "1-2") }
    pass_closing()
    networks_sent = admin.open_tab("/").received_text().split_text("\"rows").size - 1
    expect networks_sent == 1
  })
}

// How many bytes the first screen is sent, once a member has entered for each of `links`.
fn first_screen_size(links: [Int]) -> Int {
  var size = 0
  play(() => {
    admin = signed_in("admin")
    id = posed_by(admin)
    for i, count in links { enter(joined("m{i}"), id, "1-2-3-4"[..2 * count + 1]) }
    pass_closing()
    size = admin.open_tab("/", browser: "for {links.size}").received_text().size
  })

  size
}

type LinkCount = Int where 1 <= it <= 3

test "a past challenge's entrants add only its winners' names to the first screen" (
  rivals: [LinkCount; 5],
) with scenarios, test_tabs {
  set_time_limit(5m)

  // A name is sent in the markup and in the data, each time with some punctuation.
  allowance = 20 * rivals.count(links => links == 3)
  expect first_screen_size([3] + rivals[..]) <= first_screen_size([3]) + allowance
}
