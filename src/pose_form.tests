// The form for posing a challenge. What the server does with one is in setting.tests.
import test_tabs { BrowserTab, css, open_blank_tab, wait }
import server/scenarios { TestClient, move_clock }
import ../share/network { drawn, from_bits }
import ../share/terms { Terms, letter, terms_with }
import ./account { joined, sign_in_by_form, signed_in }
import ./challenges
import ./main { play }
import ./setting { notice }
import ./workbench { tick }

const cap_field = "Cap on the links at a point"

fn posed_terms(member: TestClient) -> List<Terms> {
  member.send(Server.challenges.list()).map(it => it.challenge.terms)
}

fn expect_advice(tab: BrowserTab, advice: Str) {
  expect tab.texts(css(".question.warning")) == [advice] and tab.is_disabled("Pose it")
}

test "the form offers just the terms that are allowed, and opens what it posed"
    with scenarios, test_tabs {
  play(() => {
    tab = signed_in("admin").open_tab("/pose")
    expect tab.texts(css(".question"))
      == ["Join up to 8 points with as many links as you can, without a loop of 4."]
    expect tab.value("Bonus") == "2"
    tab.type("Points", "4")
    expect tab.texts(css(".loop-choices label")) == ["Loop of 3", "Loop of 4"]

    tab.type("Title", "The largest")
    tab.type("Points", "10")
    tab.click("Loop of 8")
    tab.type("Bonus", "5")
    tab.click("Pose it")
    expect tab.texts(css("hgroup > *")) == [
      "The largest",
      "Join up to 10 points with as many links as you can, without a loop of 4 or 8.",
    ]
    expect tab.is_visible("+5 for a shape that nobody else finds")
  })
}

test "a setter poses a challenge in their own time zone, and members see it at once"
    with scenarios, test_tabs {
  play(() => {
    ann = joined("ann")
    (member, setter) = (ann.open_tab("/"), open_blank_tab())
    setter.set_time_zone("Asia/Tokyo")
    setter.visit("/")
    sign_in_by_form(setter, "admin", "a-password")
    setter.click("Pose a challenge")
    expect setter.value("Closing time") == "2027-03-31T20:00"
    setter.type("Title", "Odd one out")
    setter.click("Loop of 8")
    setter.type("Points", "7")  // That leaves too few points for the loop of 8.
    setter.click("Loop of 4")
    expect setter.is_disabled("Pose it")
      and setter.is_visible("Forbid a loop, set a cap or draw a pattern.")
    setter.click("Loop of 5")
    setter.click("Loop of 3")
    setter.type("Bonus", "3")
    setter.click("Pose it")

    expect member.texts(css(".question"))
      == ["Join up to 7 points with as many links as you can, without a loop of 3 or 5."]
    posed = copy ann.send(Server.challenges.list())[0].challenge
    expect posed.terms.bonus == 3 and posed.notice == notice("Odd one out", "2027-03-31T11:00:00Z")
  })
}

test "a setter draws three patterns, removes the first, and poses the rest"
    with scenarios, test_tabs {
  play(() => {
    admin = signed_in("admin")
    tab = admin.open_tab("/pose")
    tab.type("Title", "Drawn")
    tab.click("Loop of 4")
    for (name, routes) in [("A", "1-2-3-1"), ("B", "1-2 5-6"), ("C", "2-3-4-6")] {
      tab.click("Add a pattern")
      tick(tab, routes, in_pattern: name)
    }

    expect not tab.is_visible("Add a pattern") and tab.count(css(".pattern-editor input")) == 45
    tab.press_in("Remove Pattern A", "enter")
    expect tab.count(css(".pattern-editors:focus, .pattern-editors :focus")) == 1
    expect tab.texts(css(".pattern-editor h2")) == ["Pattern A", "Pattern B"]
    expect tab.name_of(css(".pattern-editor:nth-of-type(1) .drawing")) == "Links 1–2, 5–6"
    expect tab.name_of(css(".patterns figure:nth-child(2) svg")) == "Links 2–3, 3–4, 4–6"
    tab.type(cap_field, "3")
    tab.click("Pose it")
    expect posed_terms(admin) == [terms_with(8, cap: 3, patterns: ["1-2 5-6", "2-3-4-6"])]

    tab.visit("/pose")
    expect tab.value("Title") == ""
      and tab.value(cap_field) == ""
      and tab.count(css(".pattern-editor")) == 0
  })
}

test "the form says what to change, and keeps the setter's choices" with scenarios, test_tabs {
  play(() => {
    admin = signed_in("admin")
    tab = admin.open_tab("/pose")
    tab.type("Title", "Drawn")
    tab.click("Loop of 4")
    expect_advice(tab, "Forbid a loop, set a cap or draw a pattern.")
    expect tab.count(css(".cap option")) == 6  // No cap, and 2 to 6.
    tab.type(cap_field, "6")
    tab.click("Add a pattern")
    tick(tab, "1-2", in_pattern: "A")
    expect_advice(tab, "Give pattern A at least two links, or remove it.")
    tick(tab, "2-3", in_pattern: "A")
    tab.click("Add a pattern")
    tick(tab, "4-6-5", in_pattern: "B")
    expect_advice(tab, "Patterns A and B have the same shape. Change or remove one.")
    tick(tab, "1-2", in_pattern: "B")
    tab.type("Points", "4")
    expect_advice(tab, "With 4 points, the cap can only be 2.")
    expect tab.value(cap_field) == "6"
    tab.type(cap_field, "No cap")
    expect_advice(
      tab,
      "Pattern B links more than 4 points. Link fewer, or give the challenge more.",
    )
    tab.type("Points", "5")

    tab.type("Closing time", "2027-02-28T18:00")
    tab.click("Pose it")
    expect tab.texts(css(".field-error")) == ["Choose a closing time that's still to come."]
    tab.reload()
    tab.type("Closing time", "2027-03-08T18:00")
    tab.click("Pose it")
    expect posed_terms(admin) == [terms_with(5, patterns: ["1-2-3", "1-2 4-6-5"])]
  })
}

// ## Keeping the setter's choices

test "a setter's choices outlast a reload, even the loops" with scenarios, test_tabs {
  play(() => {
    tab = signed_in("admin").open_tab("/pose")
    tab.type("Title", "Odd one out")
    tab.type("Points", "6")
    tab.click("Loop of 5")
    tab.reload()
    expect tab.value("Title") == "Odd one out"
    expect tab.texts(css(".question"))
      == ["Join up to 6 points with as many links as you can, without a loop of 4 or 5."]
  })
}

test "patterns that were drawn yesterday are offered again" with scenarios, test_tabs {
  play(() => {
    tab = signed_in("admin").open_tab("/pose")
    tab.click("Add a pattern")
    tick(tab, "1-2-6", in_pattern: "A")
    move_clock(24h)
    tab.reload()
    tab.click("Continue here")
    expect tab.name_of(css(".patterns svg")) == "Links 1–2, 2–6"
  })
}

type Detour = reload | link_and_back
type Ticks = List<terms.LoopLength> where it.size <= 3

test "what's posed is what the setter chose, whatever detour they took first" (
  points: terms.PointCount,
  bonus: terms.Bonus,
  ticks: Ticks,
  detour: Detour,
) with scenarios, test_tabs {
  set_time_limit(5m)
  play(() => {
    admin = signed_in("admin")
    tab = admin.open_tab("/pose")
    tab.type("Title", "Chosen")
    for length in ticks { tab.click("Loop of {length}") }
    tab.type("Points", "{points}")
    tab.type("Bonus", "{bonus}")
    tab.type("Note to the circle (optional)", "Good luck.")
    tab.type("Closing time", "2027-04-02T19:30")
    match detour {
      :reload => tab.reload()
      :link_and_back => {
        tab.click("Standings")
        tab.back()
      }
    }

    // A loop of four is ticked to begin with.
    lengths: List<terms.LoopLength> = [3, 4, 5, 6, 7, 8]
    forbidden = lengths.filter(length => {
      length <= points and (ticks + [4]).count(it => it == length) % 2 == 1
    })

    expect tab.is_disabled("Pose it") == forbidden.is_empty()
    if forbidden.is_empty() { return }

    tab.click("Pose it")
    expect admin.send(Server.challenges.list()).map(it => (it.challenge.terms, it.challenge.notice))
      == [
        (
          Terms { points, forbidden, bonus },
          notice("Chosen", "2027-04-02T19:30:00Z", "Good luck."),
        ),
      ]
  })
}

type Position = Int where 0 <= it < 3
type Pair = Int where 0 <= it < 15
type Cap = Int where 2 <= it <= 6
type Choice = add | remove(Position) | toggle(Position, Pair) | cap(Cap) | reload | link_and_back
type Choices = List<Choice> where it.size <= 8

test "a cap and patterns outlast reloads, whenever those come" (choices: Choices)
    with scenarios, test_tabs {
  set_time_limit(5m)
  play(() => {
    admin = signed_in("admin")
    tab = admin.open_tab("/pose")
    var chosen = terms_with(8, forbidden: [4])
    opening = [Choice.add, :toggle(0, 0), :toggle(0, 14)]
    for choice in opening[..] + choices + [:reload] {
      count = chosen.patterns.size
      match choice {
        :add => if count < 3 {
          tab.click("Add a pattern")
          chosen.patterns.push(drawn(6, ""))
        }
        :remove(i) => if i < count {
          tab.click("Remove Pattern {letter(i)}")
          _ = chosen.patterns.remove(i)
        }
        :toggle(i, pair) => if i < count {
          (a, b) = from_bits(6, u64(1) << pair).links()[0]
          tick(tab, "{a + 1}-{b + 1}", in_pattern: letter(i))
          chosen.patterns[i].toggle(a, b)
        }
        :cap(cap) => {
          tab.type(cap_field, "{cap}")
          chosen.cap = cap
        }
        :reload => tab.reload()
        :link_and_back => {
          tab.click("Standings")
          tab.back()
        }
      }

      wait(600ms)  // A quicker press would be taken for half of a double click.
    }

    expect tab.value(cap_field) == (chosen.cap.map(cap => "{cap}") else "")
    expect tab.count(css(".pattern-editor")) == chosen.patterns.size
    for i, pattern in chosen.patterns {
      for (a, b) in from_bits(6, (1 << 15) - 1).links() {
        expect tab.is_checked("Link {a + 1} and {b + 1} in Pattern {letter(i)}")
          == pattern.has_link(a, b)
      }
    }

    // The form offers to pose just what the server would take.
    is_taken = admin.post_call(Server.setting.pose(chosen, notice())).status() == 200
    expect tab.is_enabled("Pose it") == is_taken
    if not is_taken { return }

    tab.type("Title", "Drawn")
    tab.click("Pose it")
    expect posed_terms(admin) == [copy chosen, copy chosen]
  })
}
