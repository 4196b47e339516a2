// A member's screen, and the query behind it.
import test_tabs { BrowserTab, css, open_tab }
import unicode
import server/scenarios { TestClient, anonymous, move_clock, wait }
import ../share/network { drawn }
import ../share/terms { terms_with }
import ../share/wording { Unseen }
import ./account { joined, rename_to, sign_in_by_form, signed_in }
import ./closing { pass_closing }
import ./entries { enter, take_back }
import ./main { play }
import ./naming { Title, UserName }
import ./people { id_of }
import ./results { table_rows }
import ./setting { posed_by }
import ./workbench { tick }

fn titles(reader: TestClient, member_id: Str) -> List<Text> {
  reader.send(Server.portfolios.of_member(member_id)).lines.map(it => it.title)
}

test "only its author is sent an entry that hasn't been judged" with scenarios {
  play(() => {
    (admin, ann, bo) = (signed_in("admin"), joined("ann"), joined("bo"))
    (id, ann_id, bo_id) = (posed_by(admin), id_of(admin, "ann"), id_of(admin, "bo"))
    enter(ann, id, "1-2-3")
    expect ann.send(Server.portfolios.of_member(ann_id)).lines
        .map(it => (copy it.network, it.outcome))
      == [(drawn(8, "1-2-3"), none)]
    expect titles(bo, ann_id).is_empty() and titles(admin, ann_id).is_empty()

    // Nor is her own entry passed off to her as someone else's.
    expect titles(ann, bo_id).is_empty()

    pass_closing()
    for reader in [copy ann, copy bo, copy admin] {
      expect reader.send(Server.portfolios.of_member(ann_id)).lines.map(it => it.outcome)
        == [some(Outcome { place: 1, out_of: 1, has_bonus: true, score: 4 })]
    }
  })
}

test "a member's entries have the latest closing time first, and ties go by title" with scenarios {
  play(() => {
    (admin, ann) = (signed_in("admin"), joined("ann"))
    for (title, day) in [
      ("Cubes", 2),
      ("Zigzags", 3),
      ("\u{202a}Arcs", 2),
      ("Angles", 1),
      ("bows", 2),
    ] {
      enter(ann, posed_by(admin, title, closes_at: "2027-03-0{day}T18:00:00Z"), "1-2")
    }

    pass_closing()
    expect titles(ann, id_of(admin, "ann"))
      == ["Zigzags", "\u{202a}Arcs", "bows", "Cubes", "Angles"]
  })
}

test "titles that close together are in the order that a reader would put them"
    with scenarios, test_tabs {
  play(() => {
    (admin, ann) = (signed_in("admin"), joined("ann"))
    together: List<Title> = [
      " Zebra",
      "Round 10",
      "Éclair",
      "Big  top",
      "round 2",
      "Fig",
      "Big sur",
      "\u{200e}Apple",
    ]
    for title in together { enter(ann, posed_by(admin, title), "1-2") }
    enter(ann, posed_by(admin, "Yak", closes_at: "2027-03-02T18:00:00Z"), "1-2")

    tab = ann.open_tab("/")
    tab.click("Your entries")
    expect tab.texts(css(".entry h2")) == [
      "Yak",
      "\u{200e}Apple",
      "Big sur",
      "Big top",
      "Éclair",
      "Fig",
      "round 2",
      "Round 10",
      "Zebra",
    ]
  })
}

// These are in a reader's order.
const plain_titles: List<Text> = [
  "2 loops", "10 loops", "a cube", "a net", "acorns", "round 9", "round 10", "round 10 again",
  "rounds",
]

type Position = Int where 0 <= it < 9

// Ways to write a title that make no difference to where it goes.
data Disguise {
  has_capitals: Bool,
  has_accents: Bool,
  before: Unseen?,
  after_each_word: Unseen?,
  has_hidden_joins: Bool,
}

fn disguised(title: Str, disguise: Disguise) -> Text {
  var written = disguise.before?.text() else ""
  for word in title.words() {
    for c in word.chars {
      written.push_char(if disguise.has_capitals { unicode.upper_char(c) } else { c })
      if disguise.has_accents and unicode.is_letter(c) { written.add("\u{301}") }
      if disguise.has_hidden_joins { written.add("\u{2060}") }
    }

    written.add("{disguise.after_each_word?.text() else ""} ")
  }

  unicode.nfc(written)
}

test "capitals, accents, unseen characters and spare spaces never move a title" (
  drawn_titles: List<(Position, Disguise)>,
) {
  entries = drawn_titles.map(((position, disguise)) => ListedEntry {
    challenge_id: "{position}",
    title: disguised(plain_titles[position], disguise),
    closes_at: Moment.epoch(),
    network: drawn(8, "1-2"),
    outcome: none,
  })

  expect in_order(entries).map(it => it.challenge_id) == entries.map(it => it.challenge_id).sorted()
}

// ## The screen

pub data Circle { admin: TestClient, ann: TestClient, bo: TestClient, cy: TestClient }

fn Circle.address_of(self, account: Str) -> Text { "/members/{id_of(@admin, account)}" }

fn named(account: Str, name: UserName) -> TestClient {
  member = joined(account)
  rename_to(member, name)
  member
}

// Squares has been judged, and so has Capped, which closed a day later.
pub fn after_two_challenges() -> Circle {
  (admin, ann, bo, cy) =
    (signed_in("admin"), named("ann", "Ann"), named("bo", "Bo"), named("cy", "Cy"))
  squares = posed_by(admin, "Squares")
  enter(ann, squares, "1-2-3-4")
  enter(bo, squares, "5-6-7-8")
  enter(cy, squares, "1-2-3-1 3-4")

  capped = posed_by(admin, "Capped", "2027-03-02T18:00:00Z", terms: terms_with(6, cap: 2))
  enter(ann, capped, "1-2-3-4-5-6-1", points: 6)
  enter(bo, capped, "1-2", points: 6)
  enter(bo, capped, "1-2 3-4", points: 6)
  enter(cy, capped, "1-2", points: 6)
  take_back(cy, capped)
  move_clock(24h)
  pass_closing()
  Circle { admin, ann, bo, cy }
}

// The heading, the line under it, and then each card, with a bar between its parts.
fn shown(tab: BrowserTab) -> List<Text> {
  tab.texts(css("hgroup > *")) + List.filled_by(tab.count(css(".entry")), i => {
    tab.texts(css(".entry:nth-child({i + 1}) > :not(svg)")).join(" | ")
  })
}

const anns_cards: List<Text> = [
  "Capped | Mar 2, 2027 | 6 links | Place 1 of 2 | Bonus +2 | Score 8",
  "Squares | Mar 1, 2027 | 3 links | Place 2 of 3 | Score 3",
]

const bos_cards: List<Text> = [
  "Capped | Mar 2, 2027 | 2 links | Place 2 of 2 | Bonus +2 | Score 4",
  "Squares | Mar 1, 2027 | 3 links | Place 2 of 3 | Score 3",
]

test "a name in the standings leads to that member's entries, and a title to its results"
    with scenarios, test_tabs {
  play(() => {
    tab = after_two_challenges().cy.open_tab("/standings")
    expect table_rows(tab)[0] == "1 | Ann | 11 | 2 | 1 | 1"
    tab.click("Ann")
    expect shown(tab) == ["Ann", "2 entries, with 9 links in all"] + anns_cards
    expect tab.title() == "Ann" and tab.texts(css(".unique h2")) == ["Capped"]
    expect not tab.received_text().contains("ann@example.com")
    tab.click("Squares")
    expect tab.texts(css("h1")) == ["Squares"] and tab.is_visible("Ranking")
  })
}

test "a name in a ranking leads to that member's entries, less any replaced or withdrawn"
    with scenarios, test_tabs {
  play(() => {
    tab = after_two_challenges().ann.open_tab("/")
    tab.click(css(".tile", showing: "Squares"))
    tab.click("Bo")
    expect shown(tab) == ["Bo", "2 entries, with 5 links in all"] + bos_cards
    expect tab.name_of(css(".entry:first-child > svg")) == "Links 1–2, 3–4"
    expect tab.texts(css(".entry:first-child .spare")) == ["5", "6"]
    tab.back()
    tab.click("Cy")
    expect shown(tab) == [
      "Cy",
      "1 entry, with 4 links in all",
      "Squares | Mar 1, 2027 | 4 links | Place 1 of 3 | Bonus +2 | Score 6",
    ]
  })
}

test "a member may have no entries, and an address may have no member" with scenarios, test_tabs {
  play(() => {
    (circle, _) = (after_two_challenges(), named("di", "Di"))
    tab = circle.cy.open_tab(circle.address_of("di"))
    expect shown(tab) == ["Di", "0 entries, with 0 links in all"]
      and tab.is_visible("No entries yet")
    tab.visit("/members/made-up")
    expect tab.texts(css("h1")) == ["There's no such member."]
  })
}

test "someone who is invited has a member's screen, until the invitation is deleted"
    with scenarios, test_tabs {
  play(() => {
    admin = signed_in("admin")
    admin.send(Server.people.invite("Bo", "bo@example.com", :member))
    bo_id = id_of(admin, "bo")
    tab = admin.open_tab("/members/{bo_id}")
    expect tab.texts(css("h1")) == ["Bo"] and tab.is_visible("No entries yet")

    admin.send(Server.people.withdraw(bo_id))
    tab.reload()
    expect tab.texts(css("h1")) == ["There's no such member."]
  })
}

test "a visitor is asked to sign in, and is sent nothing about the member"
    with scenarios, test_tabs {
  play(() => {
    circle = after_two_challenges()
    for id in [id_of(circle.admin, "ann"), "made-up"] {
      expect anonymous().post_call(Server.portfolios.of_member(id)).status() == 401
    }

    tab = open_tab(circle.address_of("ann"))
    expect tab.is_visible("Sign in")
    for word in ["Ann", "ann@", "Capped", "Squares"] {
      expect not tab.received_text().contains(word) and not tab.screen().contains(word)
    }

    sign_in_by_form(tab, "cy", "a-password")
    expect shown(tab)[0] == "Ann" and tab.received_text().contains("Capped")
  })
}

test "a member's address outlasts renaming and disabling, and namesakes are kept apart"
    with scenarios, test_tabs {
  play(() => {
    circle = after_two_challenges()
    tab = circle.cy.open_tab("/standings")
    tab.click("Bo")
    saved = tab.address()
    rename_to(circle.bo, "Ann")
    circle.admin.send(Server.people.set_disabled(id_of(circle.admin, "bo"), true))
    wait(5s)
    expect shown(tab) == ["Ann", "2 entries, with 5 links in all"] + bos_cards
    expect shown(circle.cy.open_tab(saved)) == shown(tab)

    tab.click("Standings")
    tab.click(css("tr:has(.place.first) a"))
    expect shown(tab) == ["Ann", "2 entries, with 9 links in all"] + anns_cards
  })
}

test "Your entries follows a seal and its judging, and others see only the judging"
    with scenarios, test_tabs {
  play(() => {
    circle = after_two_challenges()
    terms = terms_with(5, forbidden: [3])
    id = posed_by(circle.admin, "Triangles", closes_at: "2027-03-03T03:00:00Z", terms: terms)
    (own, workbench) = (circle.ann.open_tab("/"), circle.ann.open_tab("/challenges/{id}"))
    own.click("Your entries")
    expect own.address() == circle.address_of("ann")
    expect own.texts(css("nav [aria-current]")) == ["Your entries"]
    others = [circle.bo.open_tab(own.address()), circle.admin.open_tab(own.address())]

    tick(workbench, "1-2-3")
    workbench.click("Seal my entry")
    wait(5s)
    expect shown(own)
      == [
        "Ann",
        "3 entries, with 11 links in all",
        "Triangles | Mar 3, 2027 | 2 links | Not judged yet",
      ] + anns_cards
    for tab in others {
      expect shown(tab) == ["Ann", "2 entries, with 9 links in all"] + anns_cards
      expect tab.count(css("nav [aria-current]")) == 0
    }

    pass_closing()
    judged = "Triangles | Mar 3, 2027 | 2 links | Place 1 of 1 | Bonus +2 | Score 4"
    for tab in [own, others[0], others[1]] {
      expect shown(tab) == ["Ann", "3 entries, with 11 links in all", judged] + anns_cards
    }

    own.click("Standings")
    expect table_rows(own)[0] == "1 | Ann (you) | 15 | 3 | 2 | 2"
  })
}

test "Your entries follows a replacement and a withdrawal" with scenarios, test_tabs {
  play(() => {
    (id, ann) = (posed_by(signed_in("admin"), "Squares"), joined("ann"))
    enter(ann, id, "1-2-3")
    tab = ann.open_tab("/")
    tab.click("Your entries")
    enter(ann, id, "7-8")
    wait(5s)
    expect shown(tab)
      == ["ann", "1 entry, with 1 link in all", "Squares | Mar 1, 2027 | 1 link | Not judged yet"]
    expect tab.name_of(css(".entry svg")) == "Links 7–8"
    take_back(ann, id)
    wait(5s)
    expect shown(tab) == ["ann", "0 entries, with 0 links in all"]
      and tab.is_visible("No entries yet")
  })
}
