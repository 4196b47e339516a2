// Challenges that have a cap or patterns, from posing to the results.
import json
import test_tabs { BrowserTab, css, wait }
import server/scenarios { TestClient, move_clock }
import ../share/network { Network, drawn, from_bits }
import ../share/patterns { all_of_four }
import ../share/terms { Terms, letter, terms_with }
import ./account { joined, signed_in }
import ./challenges
import ./closing { pass_closing, scores }
import ./entries { refusal_of }
import ./main { play }
import ./setting { notice, posed_by }

test "the server says why it won't pose a cap or a pattern" with scenarios {
  play(() => {
    admin = signed_in("admin")
    for (terms, why) in [
      (terms_with(8, cap: 1), "With 8 points, choose a cap from 2 to 6."),
      (terms_with(8, cap: 7), "With 8 points, choose a cap from 2 to 6."),
      (terms_with(4, cap: 3), "With 4 points, the cap can only be 2."),
      (terms_with(8, patterns: ["1-2"]), "Give pattern A at least two links, or remove it."),
      (terms_with(8, patterns: ["1-2-3", ""]), "Give pattern B at least two links, or remove it."),
      (
        terms_with(8, patterns: ["1-2-3", "4-6-5"]),
        "Patterns A and B have the same shape. Change or remove one.",
      ),
      (
        terms_with(8, patterns: ["1-2-3", "1-2 3-4", "4-6-5"]),
        "Patterns A and C have the same shape. Change or remove one.",
      ),
      (
        terms_with(4, patterns: ["1-2-3 4-5"]),
        "Pattern A links more than 4 points. Link fewer, or give the challenge more.",
      ),
    ] {
      expect posed_by(admin, terms: terms) fails e and e.message == why
    }

    expect admin.send(Server.challenges.list()).is_empty()
  })
}

test "a handmade request can't pose no rule, four patterns, or a pattern of seven points"
    with scenarios {
  four = ["1-2-3", "1-2 3-4", "1-2-3-4", "1-2-3-1"].map(routes => drawn(6, routes))
  (patterns, why) = each(
    (List<Network>(), "Forbid a loop, set a cap or draw a pattern."),
    (four, "Draw at most three patterns."),
    (List.filled(1, drawn(7, "1-2-7")), "Draw a pattern on six points."),
  )
  play(() => {
    admin = signed_in("admin")
    terms = terms_with(8, patterns: ["4-5-6"])
    var call = admin.new_call(Server.setting.pose(terms, notice()))
    call.body = call.body.replace(json.encode(terms.patterns), json.encode(patterns))
    reply = call.send()
    expect reply.status() == 400 and reply.contains(why)
    expect admin.send(Server.challenges.list()).is_empty()
  })
}

test "rules at their limits, and rules that overlap, are posed as they were sent" with scenarios {
  play(() => {
    admin = signed_in("admin")
    for terms in [
      terms_with(8, cap: 6),
      terms_with(4, cap: 2),
      terms_with(8, patterns: ["1-2-3", "1-2 3-4"]),
      terms_with(4, patterns: ["1-2 5-6"]),
      terms_with(8, forbidden: [3], cap: 2, patterns: ["1-2-3-1", "2-1-3 1-4", all_of_four]),
    ] {
      id = posed_by(admin, terms: terms)
      expect admin.send(Server.challenges.one(id)).terms == terms
    }
  })
}

test "a challenge with a cap is judged as any other is" with scenarios, test_tabs {
  play(() => {
    id = posed_by(signed_in("admin"), terms: terms_with(6, cap: 3))
    for (name, routes) in [
      ("ann", "1-4-2-5-3-6-1-5 2-6 3-4"),
      ("bo", "1-2-3-4-5-6-1-4 2-5 3-6"),
      ("cy", "1-2-3-1 4-5-6-4 1-4 2-5 3-6"),
      ("di", "1-2-3-4-5-6-1"),
    ] {
      expect refusal_of(joined(name), id, drawn(6, routes)) is none
    }

    pass_closing()
    di = signed_in("di")
    expect scores(di, id) == ["1 cy 11", "1 ann 9", "1 bo 9", "4 di 8"]
    tab = di.open_tab("/challenges/{id}")
    expect tab.is_visible("Ranking")
      and tab.texts(css(".question")) == [
        "Join up to 6 points with as many links as you can, with at most 3 links at any one point.",
      ]
  })
}

// ## The form

const cap_field = "Cap on the links at a point"

pub fn draw(tab: BrowserTab, name: Str, routes: Str) {
  for (a, b) in drawn(6, routes).links() { tab.click("Link {a + 1} and {b + 1} in Pattern {name}") }
}

fn posed_terms(member: TestClient) -> List<Terms> {
  member.send(Server.challenges.list()).map(it => it.challenge.terms)
}

fn expect_advice(tab: BrowserTab, advice: Str) {
  expect tab.texts(css(".question.warning")) == [advice] and tab.is_disabled("Pose it")
}

test "a setter draws three patterns, removes the first, and poses the rest"
    with scenarios, test_tabs {
  play(() => {
    admin = signed_in("admin")
    tab = admin.open_tab("/pose")
    tab.type("Title", "Drawn")
    tab.click("Loop of 4")
    for (name, routes) in [("A", "1-2-3-1"), ("B", "1-2 5-6"), ("C", "2-3-4-6")] {
      tab.click("Add a pattern")
      draw(tab, name, routes)
    }

    expect not tab.is_visible("Add a pattern") and tab.count(css(".pattern-editor input")) == 45
    tab.press_in("Remove Pattern A", "enter")
    expect tab.count(css(".pattern-editors:focus, .pattern-editors :focus")) == 1
    expect tab.texts(css(".pattern-editor h2")) == ["Pattern A", "Pattern B"]
    expect tab.name_of(css(".pattern-editor:nth-of-type(1) .drawing")) == "Links 1–2, 5–6"
    expect tab.name_of(css(".patterns figure:nth-child(2) svg")) == "Links 2–3, 3–4, 4–6"
    tab.type(cap_field, "3")
    tab.click("Pose it")
    expect posed_terms(admin) == [terms_with(8, cap: 3, patterns: ["1-2 5-6", "2-3-4-6"])]

    tab.visit("/pose")
    expect tab.value("Title") == ""
      and tab.value(cap_field) == ""
      and tab.count(css(".pattern-editor")) == 0
  })
}

test "the form says what to change, and keeps the setter's choices" with scenarios, test_tabs {
  play(() => {
    admin = signed_in("admin")
    tab = admin.open_tab("/pose")
    tab.type("Title", "Drawn")
    tab.click("Loop of 4")
    expect_advice(tab, "Forbid a loop, set a cap or draw a pattern.")
    expect tab.count(css(".cap option")) == 6  // No cap, and 2 to 6.
    tab.type(cap_field, "6")
    tab.click("Add a pattern")
    draw(tab, "A", "1-2")
    expect_advice(tab, "Give pattern A at least two links, or remove it.")
    draw(tab, "A", "2-3")
    tab.click("Add a pattern")
    draw(tab, "B", "4-6-5")
    expect_advice(tab, "Patterns A and B have the same shape. Change or remove one.")
    draw(tab, "B", "1-2")
    tab.type("Points", "4")
    expect_advice(tab, "With 4 points, the cap can only be 2.")
    expect tab.value(cap_field) == "6"
    tab.type(cap_field, "No cap")
    expect_advice(
      tab,
      "Pattern B links more than 4 points. Link fewer, or give the challenge more.",
    )
    tab.type("Points", "5")

    tab.type("Closing time", "2027-02-28T18:00")
    tab.click("Pose it")
    expect tab.texts(css(".field-error")) == ["Choose a closing time that's still to come."]
    tab.reload()
    tab.type("Closing time", "2027-03-08T18:00")
    tab.click("Pose it")
    expect posed_terms(admin) == [terms_with(5, patterns: ["1-2-3", "1-2 4-6-5"])]
  })
}

test "patterns that were drawn yesterday are offered again" with scenarios, test_tabs {
  play(() => {
    tab = signed_in("admin").open_tab("/pose")
    tab.click("Add a pattern")
    draw(tab, "A", "1-2-6")
    move_clock(24h)
    tab.reload()
    tab.click("Continue here")
    expect tab.name_of(css(".patterns svg")) == "Links 1–2, 2–6"
  })
}

type Position = Int where 0 <= it < 3
type Pair = Int where 0 <= it < 15
type Cap = Int where 2 <= it <= 6
type Choice = add | remove(Position) | toggle(Position, Pair) | cap(Cap) | reload | link_and_back
type Choices = List<Choice> where it.size <= 8

test "a cap and patterns outlast reloads, whenever those come" (choices: Choices)
    with scenarios, test_tabs {
  set_time_limit(5m)
  play(() => {
    admin = signed_in("admin")
    tab = admin.open_tab("/pose")
    var chosen = terms_with(8, forbidden: [4])
    opening = [Choice.add, :toggle(0, 0), :toggle(0, 14)]
    for choice in opening[..] + choices + [:reload] {
      count = chosen.patterns.size
      match choice {
        :add => if count < 3 {
          tab.click("Add a pattern")
          chosen.patterns.push(drawn(6, ""))
        }
        :remove(i) => if i < count {
          tab.click("Remove Pattern {letter(i)}")
          _ = chosen.patterns.remove(i)
        }
        :toggle(i, pair) => if i < count {
          (a, b) = from_bits(6, u64(1) << pair).links()[0]
          draw(tab, letter(i), "{a + 1}-{b + 1}")
          chosen.patterns[i].toggle(a, b)
        }
        :cap(cap) => {
          tab.type(cap_field, "{cap}")
          chosen.cap = cap
        }
        :reload => tab.reload()
        :link_and_back => {
          tab.click("Standings")
          tab.back()
        }
      }

      wait(600ms)  // A quicker press would be taken for half of a double click.
    }

    expect tab.value(cap_field) == (chosen.cap.map(cap => "{cap}") else "")
    expect tab.count(css(".pattern-editor")) == chosen.patterns.size
    for i, pattern in chosen.patterns {
      for (a, b) in from_bits(6, (1 << 15) - 1).links() {
        expect tab.is_checked("Link {a + 1} and {b + 1} in Pattern {letter(i)}")
          == pattern.has_link(a, b)
      }
    }

    // The form offers to pose just what the server would take.
    is_taken = admin.post_call(Server.setting.pose(chosen, notice())).status() == 200
    expect tab.is_enabled("Pose it") == is_taken
    if not is_taken { return }

    tab.type("Title", "Drawn")
    tab.click("Pose it")
    expect posed_terms(admin) == [copy chosen, copy chosen]
  })
}

// ## Showing the question

test "each pattern is drawn with the question, before and after closing" with scenarios, test_tabs {
  play(() => {
    id = posed_by(signed_in("admin"), terms: terms_with(8, cap: 3, patterns: [
      "1-2-3-4", "1-2 5-6",
    ]))
    tab = joined("ann").open_tab("/")
    for screen in ["first", "open", "closed"] {
      if screen == "open" { tab.visit("/challenges/{id}") }
      if screen == "closed" { pass_closing() }
      expect tab.is_visible("Nobody entered this challenge.") == (screen == "closed")
      expect tab.texts(css(".question")) == [
        "Join up to 8 points with as many links as you can, with at most 3 links at any one point, and without pattern A or B.",
      ]
      expect tab.texts(css(".patterns figcaption")) == ["Pattern A", "Pattern B"]
      (a, b) = (".patterns figure:nth-child(1)", ".patterns figure:nth-child(2)")
      expect tab.name_of(css("{a} svg")) == "Links 1–2, 2–3, 3–4"
        and tab.count(css("{a} .edge")) == 3
      expect tab.texts(css("{a} .point")) == ["1", "2", "3", "4"]
      expect tab.name_of(css("{b} svg")) == "Links 1–2, 5–6" and tab.count(css("{b} .edge")) == 2
      expect tab.texts(css("{b} .point")) == ["1", "2", "5", "6"]
    }
  })
}
