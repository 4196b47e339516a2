import test_tabs { BrowserTab, css }
import server/scenarios
import ../share/terms { Terms }
import ./account { joined, signed_in }
import ./closing { pass_closing }
import ./entries { enter }
import ./main { play }
import ./portfolios { after_two_challenges }
import ./setting { no_squares, posed_by }

// The rows of the screen's table, with a bar between their cells.
pub fn table_rows(tab: BrowserTab) -> List<Text> {
  cells = tab.texts(css("tbody :is(th, td)")).filter(cell => not cell.is_empty())
  cells.chunks(tab.count(css("thead th"))).map(row => row.join(" | "))
}

test "at closing, an open workbench gives way to the ranking and the shapes"
    with scenarios, test_tabs {
  play(() => {
    (id, ann) = (posed_by(signed_in("admin")), joined("ann"))
    enter(ann, id, "1-2-3-4")
    enter(joined("di"), id, "8-7-6-5-7")
    enter(joined("bo"), id, "1-2-3-1-4")
    enter(joined("cy"), id, "1-2-3-4-5")
    tab = ann.open_tab("/challenges/{id}")
    expect tab.is_visible("4 entries")
      and tab.is_visible("Withdraw")
      and not tab.is_visible("Ranking")

    pass_closing()
    expect tab.is_visible("Ranking") and not tab.is_visible("Withdraw")
    expect table_rows(tab) == [
      "1 | cy | 4 | +2 | 6",
      "1 | bo | 4 | – | 4",
      "1 | di | 4 | – | 4",
      "4 | ann (you) | 3 | +2 | 5",
    ]
    expect tab.texts(css(".stats dd")) == ["4", "3", "2", "4 of 4"]
    expect tab.texts(css(".tile > strong")) == ["4 links", "4 links", "3 links"]
    expect tab.texts(css(".tile > span")) == ["Only cy", "bo and di", "Only ann"]
    expect tab.name_of(css(".tile:last-child > svg")) == "Links 1–2, 2–3, 3–4"
  })
}

test "a shared shape shows the renumbering that turns one entry into the other"
    with scenarios, test_tabs {
  play(() => {
    (id, cy) = (posed_by(signed_in("admin")), joined("cy"))

    // A tree with branches of 1, 2 and 4 links has no symmetry, so there's only one renumbering.
    enter(joined("ann"), id, "1-2 1-3-4 1-5-6-7-8")
    enter(joined("bo"), id, "8-7 8-6-5 8-4-3-2-1")
    enter(cy, id, "2-3 2-4-5 2-6-7-8-1")
    pass_closing()
    tab = cy.open_tab("/challenges/{id}")
    tab.click(css(".tile"))
    expect tab.is_visible("Renumber ann's points like this, and you get cy's entry.")
    expect tab.texts(css(".renumbering li"))
      == ["1 → 2", "2 → 3", "3 → 4", "4 → 5", "5 → 6", "6 → 7", "7 → 8", "8 → 1"]
    tab.type("Compare ann's with", "bo")
    expect tab.texts(css(".renumbering li"))[0] == "1 → 8"
    expect tab.name_of(css(".pair > :last-child svg")) == "Links 1–2, 2–3, 3–4, 4–8, 5–6, 6–8, 7–8"
  })
}

test "a challenge that nobody entered says so" with scenarios, test_tabs {
  play(() => {
    admin = signed_in("admin")
    tab = admin.open_tab("/challenges/{posed_by(admin)}")
    expect tab.is_visible("You posed this challenge, so you can try it here but not enter it.")
    pass_closing()
    expect tab.is_visible("Nobody entered this challenge.")
  })
}

test "every score is in sight, on a phone and on a wide screen" with scenarios, test_tabs {
  play(() => {
    (id, member) = (posed_by(signed_in("admin")), joined("Maximiliana-Featherstonehaugh"))
    enter(member, id, "1-2")
    pass_closing()
    tab = member.open_tab("/")
    for width in [390, 1280] {
      tab.resize(width, 800)
      for address in ["/challenges/{id}", "/standings"] {
        tab.visit(address)
        expect not tab.overflows_horizontally(css("html"))
        (frame, last) = (tab.bounding_box(css(".scores")), tab.bounding_box(css("th:last-child")))
        expect last.x + last.width <= frame.x + frame.width
      }
    }
  })
}

// No two of the figures are equal, so none could be shown in place of another.
test "the results have the right figures, and each entry's row and shape"
    with scenarios, test_tabs {
  play(() => {
    terms = Terms { ..no_squares, bonus: 1 }
    (id, ann) = (posed_by(signed_in("admin"), terms: terms), joined("ann"))
    enter(ann, id, "2-3-4")
    for (name, routes) in [
      ("bo", "1-2-3-4-5-6-7-8"),
      ("cy", "1-2-3"),
      ("di", "1-2 3-4"),
      ("ed", "1-2-3-4"),
      ("flo", "1-2 3-4 5-6"),
      ("gus", "7-8"),
      ("hal", "2-8"),
    ] {
      enter(joined(name), id, routes)
    }

    enter(joined("ivy"), id, "2-3-4-5-6-7-8-1")
    pass_closing()
    tab = ann.open_tab("/challenges/{id}")
    expect tab.texts(css(".stats dd")) == ["7", "6", "3", "5 of 9"]
    expect tab.texts(css("thead th")) == ["Place", "Member", "Links", "Bonus", "Score"]
    expect table_rows(tab)[1..6] == [
      "1 | ivy | 7 | – | 7",
      "3 | ed | 3 | +1 | 4",
      "3 | flo | 3 | +1 | 4",
      "5 | di | 2 | +1 | 3",
      "5 | ann (you) | 2 | – | 2",
    ]
    expect tab.texts(css(".place.first")) == ["1", "1"]
    expect tab.texts(css(".tile.unique > span")) == ["Only ed", "Only flo", "Only di"]

    tab.click(css(".tile", showing: "Only di"))
    expect tab.texts(css("dialog h2")) == ["Nobody else found this shape"]
    expect tab.texts(css("dialog .point.spare")) == ["5", "6", "7", "8", "5", "6", "7", "8"]
    (as_sealed, untangled) = (
      css("dialog figure:first-child .edge[data-link='1–2']"),
      css("dialog figure:last-child .edge[data-link='1–2']"),
    )
    expect tab.attribute(as_sealed, "d") == "M 0 -84 L 59 -59"
    expect tab.attribute(untangled, "d") != tab.attribute(as_sealed, "d")
    tab.click("Close")

    tab.click(css(".tile", showing: "ann and cy"))
    expect tab.texts(css("dialog h2")) == ["2 entries have this shape"]
    expect tab.texts(css("dialog figcaption")) == ["As ann sealed it", "As cy sealed it"]
    expect tab.count(css("dialog select")) == 0
  })
}

// The card's four linked points are centered and fill it, and the spare ones are below them.
fn expect_centered(tab: BrowserTab, card: Str, spare: List<Text>) {
  frame = tab.bounding_box(css("{card} > svg"))
  points = tab.bounding_boxes(css("{card} .point:not(.spare)"))
  (left, right) =
    (points.map(it => it.x).sorted()[0], points.map(it => it.x + it.width).sorted()[3])
  (top, bottom) =
    (points.map(it => it.y).sorted()[0], points.map(it => it.y + it.height).sorted()[3])
  expect (left + right - 2.0 * frame.x - frame.width).abs() < 2.0
  expect (top + bottom - 2.0 * frame.y - frame.height).abs() < 2.0
  expect max(right - left, bottom - top) > 0.9 * frame.width
  expect tab.texts(css("{card} .spare")) == spare
  expect tab.bounding_boxes(css("{card} .spare"))
    .all(it => bottom < it.y and it.y + it.height <= frame.y + frame.height)
}

test "a shape is in the middle of its card, with its unlinked points below"
    with scenarios, test_tabs {
  play(() => {
    (id, ann) = (posed_by(signed_in("admin")), joined("ann"))
    enter(ann, id, "2-3-5-2 5-7")
    pass_closing()
    tab = ann.open_tab("/challenges/{id}")
    expect_centered(tab, ".tile", spare: ["1", "4", "6", "8"])
  })
}

test "a past winner is in the middle of its card on the first screen" with scenarios, test_tabs {
  play(() => {
    tab = after_two_challenges().cy.open_tab("/")
    expect tab.texts(css(".tile > strong")) == ["Capped", "Squares"]
    expect_centered(tab, ".tile:last-child", spare: ["5", "6", "7", "8"])
  })
}

test "a large circle's ranking and standings leave nobody out" with scenarios, test_tabs {
  set_time_limit(2m)
  play(() => {
    admin = signed_in("admin")
    id = posed_by(admin)
    for i in 0..60 { enter(joined("m{i}"), id, "1-2") }
    pass_closing()
    for address in ["/challenges/{id}", "/standings"] {
      expect admin.open_tab(address).count(css("tbody .place")) == 60
    }
  })
}
