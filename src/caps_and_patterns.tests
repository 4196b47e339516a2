// Challenges that have a cap or patterns, from posing to the results.
import json
import test_tabs { BrowserTab, css, wait }
import server/scenarios { TestClient, move_clock }
import ../share/network { Network, drawn, from_bits }
import ../share/patterns { all_of_four }
import ../share/terms { Terms, letter, terms_with }
import ./account { joined, signed_in }
import ./challenges
import ./closing { pass_closing, scores }
import ./entries { entry_of, seal_call, tick, verdict }
import ./main { play }
import ./setting { notice, posed_by }

test "the server says why it won't pose a cap or a pattern" with scenarios {
  play(() => {
    admin = signed_in("admin")
    for (terms, why) in [
      (terms_with(8, cap: 1), "With 8 points, choose a cap from 2 to 6."),
      (terms_with(8, cap: 7), "With 8 points, choose a cap from 2 to 6."),
      (terms_with(4, cap: 3), "With 4 points, the cap can only be 2."),
      (terms_with(8, patterns: ["1-2"]), "Give pattern A at least two links, or remove it."),
      (terms_with(8, patterns: ["1-2-3", ""]), "Give pattern B at least two links, or remove it."),
      (
        terms_with(8, patterns: ["1-2-3", "4-6-5"]),
        "Patterns A and B have the same shape. Change or remove one.",
      ),
      (
        terms_with(8, patterns: ["1-2-3", "1-2 3-4", "4-6-5"]),
        "Patterns A and C have the same shape. Change or remove one.",
      ),
      (
        terms_with(4, patterns: ["1-2-3 4-5"]),
        "Pattern A links more than 4 points. Link fewer, or give the challenge more.",
      ),
    ] {
      expect posed_by(admin, terms: terms) fails e and e.message == why
    }

    expect admin.send(Server.challenges.list()).is_empty()
  })
}

test "a handmade request can't pose no rule, four patterns, or a pattern of seven points"
    with scenarios {
  four = ["1-2-3", "1-2 3-4", "1-2-3-4", "1-2-3-1"].map(routes => drawn(6, routes))
  (patterns, why) = each(
    (List<Network>(), "Forbid a loop, set a cap or draw a pattern."),
    (four, "Draw at most three patterns."),
    (List.filled(1, drawn(7, "1-2-7")), "Draw a pattern on six points."),
  )
  play(() => {
    admin = signed_in("admin")
    terms = terms_with(8, patterns: ["4-5-6"])
    var call = admin.new_call(Server.setting.pose(terms, notice()))
    call.body = call.body.replace(json.encode(terms.patterns), json.encode(patterns))
    reply = call.send()
    expect reply.status() == 400 and reply.contains(why)
    expect admin.send(Server.challenges.list()).is_empty()
  })
}

test "rules at their limits, and rules that overlap, are posed as they were sent" with scenarios {
  play(() => {
    admin = signed_in("admin")
    for terms in [
      terms_with(8, cap: 6),
      terms_with(4, cap: 2),
      terms_with(8, patterns: ["1-2-3", "1-2 3-4"]),
      terms_with(4, patterns: ["1-2 5-6"]),
      terms_with(8, forbidden: [3], cap: 2, patterns: ["1-2-3-1", "2-1-3 1-4", all_of_four]),
    ] {
      id = posed_by(admin, terms: terms)
      expect admin.send(Server.challenges.one(id)).terms == terms
    }
  })
}

// Sends an entry without the page. Returns why it was refused, or none if it was accepted.
fn refusal_of(member: TestClient, id: Str, network: Network) -> Text? {
  earlier = entry_of(member, id)
  member.send(seal_call(member, id, network)) catch error {
    expect entry_of(member, id) == earlier
    return error.message
  }

  expect entry_of(member, id)?.network == network
  none
}

// Every pair of six points but 1–2, 3–4 and 5–6.
const octahedron = "1-3-2-4-1-5-2-6-1 3-5-4-6-3"

test "an entry that contains a pattern is refused, and the earlier one stands" with scenarios {
  play(() => {
    (id, ann) =
      (posed_by(signed_in("admin"), terms: terms_with(6, patterns: [all_of_four])), joined("ann"))
    expect refusal_of(ann, id, drawn(6, octahedron)) is none
    expect refusal_of(ann, id, drawn(6, "{octahedron} 1-2"))
      == "That can't be sealed, because it contains pattern A: its 1 is your 1, its 2 is your 2, its 3 is your 3, its 4 is your 5."
    expect entry_of(ann, id)?.network.link_count() == 12
  })
}

test "a pattern needs as many different points as it links, and no more" with scenarios {
  (points, pattern, fair, unfair, matches) = each(
    (
      8,
      "1-2-3-4",
      "1-2-3-1 5-4-6 7-4-8",
      "5-6-7-8-5",
      "its 1 is your 8, its 2 is your 5, its 3 is your 6, its 4 is your 7",
    ),
    (
      5,
      "1-2 5-6",
      "2-1-3 4-1-5",
      "1-2-3-4",
      "its 1 is your 1, its 2 is your 2, its 5 is your 3, its 6 is your 4",
    ),
  )
  play(() => {
    (id, ann) =
      (posed_by(signed_in("admin"), terms: terms_with(points, patterns: [pattern])), joined("ann"))
    expect refusal_of(ann, id, drawn(points, fair)) is none
    expect refusal_of(ann, id, drawn(points, unfair))
      == "That can't be sealed, because it contains pattern A: {matches}."
  })
}

fn one_of_each() -> Terms { terms_with(8, forbidden: [4], cap: 3, patterns: ["1-2-3-1"]) }

test "the server refuses for a loop, then for the cap, and then for a pattern" with scenarios {
  play(() => {
    (id, ann) = (posed_by(signed_in("admin"), terms: one_of_each()), joined("ann"))
    expect refusal_of(ann, id, drawn(8, "1-2-3-1-4 1-5 3-4"))
      == "That can't be sealed, because 1–2–3–4–1 is a loop of 4."
    expect refusal_of(ann, id, drawn(8, "1-2-3-1-4 1-5"))
      == "That can't be sealed, because point 1 has 4 links, and the cap is 3."
    expect refusal_of(ann, id, drawn(8, "1-2-3-1-4"))
      == "That can't be sealed, because it contains pattern A: its 1 is your 1, its 2 is your 2, its 3 is your 3."
    expect refusal_of(ann, id, drawn(8, "2-1-3 1-4")) is none
  })
}

test "a challenge with a cap is judged as any other is" with scenarios, test_tabs {
  play(() => {
    id = posed_by(signed_in("admin"), terms: terms_with(6, cap: 3))
    for (name, routes) in [
      ("ann", "1-4-2-5-3-6-1-5 2-6 3-4"),
      ("bo", "1-2-3-4-5-6-1-4 2-5 3-6"),
      ("cy", "1-2-3-1 4-5-6-4 1-4 2-5 3-6"),
      ("di", "1-2-3-4-5-6-1"),
    ] {
      expect refusal_of(joined(name), id, drawn(6, routes)) is none
    }

    pass_closing()
    di = signed_in("di")
    expect scores(di, id) == ["1 cy 11", "1 ann 9", "1 bo 9", "4 di 8"]
    tab = di.open_tab("/challenges/{id}")
    expect tab.is_visible("Ranking")
      and tab.texts(css(".question")) == [
        "Join up to 6 points with as many links as you can, with at most 3 links at any one point.",
      ]
  })
}

// ## The form

const cap_field = "Cap on the links at a point"

pub fn draw(tab: BrowserTab, name: Str, routes: Str) {
  for (a, b) in drawn(6, routes).links() { tab.click("Link {a + 1} and {b + 1} in Pattern {name}") }
}

fn posed_terms(member: TestClient) -> List<Terms> {
  member.send(Server.challenges.list()).map(it => it.challenge.terms)
}

fn expect_advice(tab: BrowserTab, advice: Str) {
  expect tab.texts(css(".question.warning")) == [advice] and tab.is_disabled("Pose it")
}

test "a setter draws three patterns, removes the first, and poses the rest"
    with scenarios, test_tabs {
  play(() => {
    admin = signed_in("admin")
    tab = admin.open_tab("/pose")
    tab.type("Title", "Drawn")
    tab.click("Loop of 4")
    for (name, routes) in [("A", "1-2-3-1"), ("B", "1-2 5-6"), ("C", "2-3-4-6")] {
      tab.click("Add a pattern")
      draw(tab, name, routes)
    }

    expect not tab.is_visible("Add a pattern") and tab.count(css(".pattern-editor input")) == 45
    tab.press_in("Remove Pattern A", "enter")
    expect tab.count(css(".pattern-editors:focus, .pattern-editors :focus")) == 1
    expect tab.texts(css(".pattern-editor h2")) == ["Pattern A", "Pattern B"]
    expect tab.name_of(css(".pattern-editor:nth-of-type(1) .drawing")) == "Links 1–2, 5–6"
    expect tab.name_of(css(".patterns figure:nth-child(2) svg")) == "Links 2–3, 3–4, 4–6"
    tab.type(cap_field, "3")
    tab.click("Pose it")
    expect posed_terms(admin) == [terms_with(8, cap: 3, patterns: ["1-2 5-6", "2-3-4-6"])]

    tab.visit("/pose")
    expect tab.value("Title") == ""
      and tab.value(cap_field) == ""
      and tab.count(css(".pattern-editor")) == 0
  })
}

test "the form says what to change, and keeps the setter's choices" with scenarios, test_tabs {
  play(() => {
    admin = signed_in("admin")
    tab = admin.open_tab("/pose")
    tab.type("Title", "Drawn")
    tab.click("Loop of 4")
    expect_advice(tab, "Forbid a loop, set a cap or draw a pattern.")
    expect tab.count(css(".cap option")) == 6  // No cap, and 2 to 6.
    tab.type(cap_field, "6")
    tab.click("Add a pattern")
    draw(tab, "A", "1-2")
    expect_advice(tab, "Give pattern A at least two links, or remove it.")
    draw(tab, "A", "2-3")
    tab.click("Add a pattern")
    draw(tab, "B", "4-6-5")
    expect_advice(tab, "Patterns A and B have the same shape. Change or remove one.")
    draw(tab, "B", "1-2")
    tab.type("Points", "4")
    expect_advice(tab, "With 4 points, the cap can only be 2.")
    expect tab.value(cap_field) == "6"
    tab.type(cap_field, "No cap")
    expect_advice(
      tab,
      "Pattern B links more than 4 points. Link fewer, or give the challenge more.",
    )
    tab.type("Points", "5")

    tab.type("Closing time", "2027-02-28T18:00")
    tab.click("Pose it")
    expect tab.texts(css(".field-error")) == ["Choose a closing time that's still to come."]
    tab.reload()
    tab.type("Closing time", "2027-03-08T18:00")
    tab.click("Pose it")
    expect posed_terms(admin) == [terms_with(5, patterns: ["1-2-3", "1-2 4-6-5"])]
  })
}

test "patterns that were drawn yesterday are offered again" with scenarios, test_tabs {
  play(() => {
    tab = signed_in("admin").open_tab("/pose")
    tab.click("Add a pattern")
    draw(tab, "A", "1-2-6")
    move_clock(24h)
    tab.reload()
    tab.click("Continue here")
    expect tab.name_of(css(".patterns svg")) == "Links 1–2, 2–6"
  })
}

type Position = Int where 0 <= it < 3
type Pair = Int where 0 <= it < 15
type Cap = Int where 2 <= it <= 6
type Choice = add | remove(Position) | toggle(Position, Pair) | cap(Cap) | reload | link_and_back
type Choices = List<Choice> where it.size <= 8

test "a cap and patterns outlast reloads, whenever those come" (choices: Choices)
    with scenarios, test_tabs {
  set_time_limit(5m)
  play(() => {
    admin = signed_in("admin")
    tab = admin.open_tab("/pose")
    var chosen = terms_with(8, forbidden: [4])
    opening = [Choice.add, :toggle(0, 0), :toggle(0, 14)]
    for choice in opening[..] + choices + [:reload] {
      count = chosen.patterns.size
      match choice {
        :add => if count < 3 {
          tab.click("Add a pattern")
          chosen.patterns.push(drawn(6, ""))
        }
        :remove(i) => if i < count {
          tab.click("Remove Pattern {letter(i)}")
          _ = chosen.patterns.remove(i)
        }
        :toggle(i, pair) => if i < count {
          (a, b) = from_bits(6, u64(1) << pair).links()[0]
          draw(tab, letter(i), "{a + 1}-{b + 1}")
          chosen.patterns[i].toggle(a, b)
        }
        :cap(cap) => {
          tab.type(cap_field, "{cap}")
          chosen.cap = cap
        }
        :reload => tab.reload()
        :link_and_back => {
          tab.click("Standings")
          tab.back()
        }
      }

      wait(600ms)  // A quicker press would be taken for half of a double click.
    }

    expect tab.value(cap_field) == (chosen.cap.map(cap => "{cap}") else "")
    expect tab.count(css(".pattern-editor")) == chosen.patterns.size
    for i, pattern in chosen.patterns {
      for (a, b) in from_bits(6, (1 << 15) - 1).links() {
        expect tab.is_checked("Link {a + 1} and {b + 1} in Pattern {letter(i)}")
          == pattern.has_link(a, b)
      }
    }

    // The form offers to pose just what the server would take.
    is_taken = admin.post_call(Server.setting.pose(chosen, notice())).status() == 200
    expect tab.is_enabled("Pose it") == is_taken
    if not is_taken { return }

    tab.type("Title", "Drawn")
    tab.click("Pose it")
    expect posed_terms(admin) == [copy chosen, copy chosen]
  })
}

// ## Showing the question

test "each pattern is drawn with the question, before and after closing" with scenarios, test_tabs {
  play(() => {
    id = posed_by(signed_in("admin"), terms: terms_with(8, cap: 3, patterns: [
      "1-2-3-4", "1-2 5-6",
    ]))
    tab = joined("ann").open_tab("/")
    for screen in ["first", "open", "closed"] {
      if screen == "open" { tab.visit("/challenges/{id}") }
      if screen == "closed" { pass_closing() }
      expect tab.is_visible("Nobody entered this challenge.") == (screen == "closed")
      expect tab.texts(css(".question")) == [
        "Join up to 8 points with as many links as you can, with at most 3 links at any one point, and without pattern A or B.",
      ]
      expect tab.texts(css(".patterns figcaption")) == ["Pattern A", "Pattern B"]
      (a, b) = (".patterns figure:nth-child(1)", ".patterns figure:nth-child(2)")
      expect tab.name_of(css("{a} svg")) == "Links 1–2, 2–3, 3–4"
        and tab.count(css("{a} .edge")) == 3
      expect tab.texts(css("{a} .point")) == ["1", "2", "3", "4"]
      expect tab.name_of(css("{b} svg")) == "Links 1–2, 5–6" and tab.count(css("{b} .edge")) == 2
      expect tab.texts(css("{b} .point")) == ["1", "2", "5", "6"]
    }
  })
}

// ## At the workbench

fn at_workbench(terms: Terms, scene: fn(TestClient, Text, BrowserTab)) {
  play(() => {
    (id, ann) = (posed_by(signed_in("admin"), terms: terms), joined("ann"))
    scene(ann, id, ann.open_tab("/challenges/{id}"))
  })
}

// Just these points are highlighted, and just these links, in the drawing and among the pairs.
fn expect_highlight(tab: BrowserTab, points: Str, routes: Str) {
  links = drawn(10, routes).links()
  expect tab.texts(css(".point.forbidden")).join(" ") == points
  expect tab.count(css(".edge.forbidden")) == links.size
  expect tab.count(css("input.forbidden")) == links.size
  for (a, b) in links {
    link = "{a + 1}–{b + 1}"
    expect tab.count(css(".forbidden[data-link='{link}'], .forbidden[title='{link}']")) == 2
  }
}

test "one more link makes a copy of a pattern, which is highlighted" with scenarios, test_tabs {
  at_workbench(terms_with(6, patterns: [all_of_four]), (_, _, tab) => {
    tick(tab, octahedron)
    expect verdict(tab) == ["12 links", "No rule is broken"]
    tab.click("Seal my entry")
    tick(tab, "1-2")
    expect verdict(tab) == [
      "13 links",
      "Forbidden pattern A: its 1 is your 1, its 2 is your 2, its 3 is your 3, its 4 is your 5",
    ]
    expect_highlight(tab, "1 2 3 5", "1-2-3-5-1-3 2-5")
    expect tab.is_visible("Sealed with 12 links") and tab.is_disabled("Seal this one instead")
  })
}

test "other links among a copy's points aren't highlighted" with scenarios, test_tabs {
  (points, pattern, routes, copy_points, copy_links) = each(
    (8, "1-2-3-4", "5-6-7-8-5", "5 6 7 8", "8-5-6-7"),
    (5, "1-2 5-6", "1-2-3-4", "1 2 3 4", "1-2 3-4"),
  )
  at_workbench(terms_with(points, patterns: [pattern]), (_, _, tab) => {
    tick(tab, routes)
    expect_highlight(tab, copy_points, copy_links)
  })
}

test "a member is shown a loop, then the cap, and then a pattern, and so is the setter"
    with scenarios, test_tabs {
  at_workbench(one_of_each(), (_, id, anns_tab) => {
    for tab in [anns_tab, signed_in("admin").open_tab("/challenges/{id}")] {
      expect verdict(tab) == ["0 links", "Tick a pair, or press two points."]
      tick(tab, "1-2-3-1-4 1-5 3-4")
      expect verdict(tab) == ["6 links", "Forbidden loop of 4: 1–2–3–4–1"]
      expect_highlight(tab, "1 2 3 4", "1-2-3-4-1")
      tick(tab, "3-4")
      expect verdict(tab) == ["5 links", "Point 1 has 4 links, and the cap is 3"]
      expect_highlight(tab, "1", "2-1-3 4-1-5")
      tick(tab, "1-5")
      expect verdict(tab)
        == ["4 links", "Forbidden pattern A: its 1 is your 1, its 2 is your 2, its 3 is your 3"]
      expect_highlight(tab, "1 2 3", "1-2-3-1")
      tick(tab, "2-3")
      expect verdict(tab) == ["3 links", "No rule is broken"]
      expect_highlight(tab, "", "")
    }

    anns_tab.click("Seal my entry")
    expect anns_tab.is_visible("Sealed with 3 links")
  })
}

test "while any rule is broken, Seal is unavailable, and says why" with scenarios, test_tabs {
  at_workbench(one_of_each(), (ann, id, tab) => {
    var network = drawn(8, "1-2-3-1-4 1-5 3-4")
    tick(tab, "1-2-3-1-4 1-5 3-4")
    for (a, b) in [(3, 4), (1, 5), (2, 3)] {
      expect tab.is_disabled("Seal my entry")
      expect tab.attribute("Seal my entry", "aria-describedby") == "broken-rule"
      expect tab.texts(css(".envelope .primary + #broken-rule")).first()
        == (refusal_of(ann, id, network) else "")
      tick(tab, "{a}-{b}")
      network.toggle(a - 1, b - 1)
    }

    expect tab.is_enabled("Seal my entry") and tab.count(css("#broken-rule")) == 0
  })
}

// A wheel, a link apart from four points that are all linked, and six points that are all linked.
pub fn largest_terms() -> Terms {
  terms_with(10, patterns: [
    "1-2-3-4-5-1-6-2 3-6-4 5-6",
    "1-2 3-4-5-6-3-5 4-6",
    "1-2-3-4-5-6-1-3-5-1-4-2-6-4 2-5 3-6",
  ])
}

test "with ten points and three patterns of six, the first that's there is reported"
    with scenarios, test_tabs {
  set_time_limit(2m)
  expect largest_terms().patterns.map(it => it.link_count()) == [10, 7, 15]
  at_workbench(largest_terms(), (ann, id, tab) => {
    for high in 1..=10 {
      for low in 1..high {
        if (high - low) % 3 != 0 { tick(tab, "{low}-{high}") }
      }
    }

    expect verdict(tab) == ["33 links", "No rule is broken"]
    tab.click("Seal my entry")
    expect entry_of(ann, id)?.network.link_count() == 33

    tick(tab, "1-4")
    expect verdict(tab) == [
      "34 links",
      "Forbidden pattern A: its 1 is your 2, its 2 is your 3, its 3 is your 4, its 4 is your 5, its 5 is your 6, its 6 is your 1",
    ]
    expect_highlight(tab, "1 2 3 4 5 6", "2-3-4-5-6-2-1-3 4-1-5 1-6")
  })
}

test "on a phone, the pairs stay where they are when a pattern is named" with scenarios, test_tabs {
  at_workbench(largest_terms(), (_, _, tab) => {
    tab.resize(each(360, 390), 800)
    tick(tab, "1-2-3-4-1-3 2-4")
    before = tab.bounding_box(css(".sheet")).height
    tick(tab, "9-10")
    expect tab.has_text(css(".verdict"), "Forbidden pattern B")
    expect tab.bounding_box(css(".sheet")).height == before
  })
}
