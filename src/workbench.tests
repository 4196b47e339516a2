// Drawing at the workbench, and what it says about the rules. Sealing from there is in
// envelope.tests.
import test_tabs { BrowserTab, css, role }
import server/scenarios { TestClient }
import ../share/network { drawn }
import ../share/patterns { all_of_four, octahedron }
import ../share/terms { Terms, largest_terms, one_of_each, terms_with }
import ./account { joined, signed_in }
import ./entries { entry_of }
import ./main { play }
import ./setting { no_squares, posed_by }

// Presses the box for each of those links, on the workbench or in a pattern that's being posed.
pub fn tick(tab: BrowserTab, routes: Str, in_pattern: Str? = none) {
  suffix = in_pattern.map(name => " in Pattern {name}") else ""
  for (a, b) in drawn(10, routes).links() { tab.click("Link {a + 1} and {b + 1}{suffix}") }
}

pub fn verdict(tab: BrowserTab) -> List<Text> { tab.texts(css(".verdict > *")) }

// Plays a scene that's given Ann, the challenge's id, and her tab at its workbench.
pub fn at_workbench(terms: Terms = no_squares, scene: fn(TestClient, Text, BrowserTab)) {
  play(() => {
    (id, ann) = (posed_by(signed_in("admin"), terms: terms), joined("ann"))
    scene(ann, id, ann.open_tab("/challenges/{id}"))
  })
}

// ## Drawing

test "pressing two points links them, and a drawing outlasts Clear and a reload"
    with scenarios, test_tabs {
  at_workbench((_, _, tab) => {
    for point in [3, 3, 6, 1, 6] { tab.click("Point {point}") }
    tab.press_in("Point 8", "enter")
    tab.click("Clear")
    expect tab.count(css(".edge")) == 0
    tab.click("Undo")
    tab.reload()
    expect tab.is_checked("Link 1 and 6") and tab.is_checked("Link 6 and 8")
    expect tab.count(css(".edge")) == 2

    tab.visit("/challenges/{posed_by(signed_in("admin"))}")
    expect verdict(tab) == ["0 links", "Tick a pair, or press two points."]
  })
}

test "a point can be picked with the space bar, and let go with Escape" with scenarios, test_tabs {
  at_workbench((_, _, tab) => {
    expect tab.is_disabled("Undo") and tab.is_disabled("Clear")
    tab.press_in("Point 2", "space")
    expect tab.texts(css(".point[aria-pressed=true]")) == ["2"]
    tab.press("escape")
    for point in [4, 7] { tab.press_in("Point {point}", "space") }
    expect tab.count(css(".edge")) == 1 and tab.is_checked("Link 4 and 7")
  })
}

test "the drawing can be untangled, and put back on its circle" with scenarios, test_tabs {
  at_workbench((_, _, tab) => {
    tick(tab, "1-4-7-2-5")
    first_point = css(".board [aria-label='Point 1']")
    expect tab.attribute(first_point, "transform") == "translate(0 -84)"
    tab.click("Untangled")
    expect tab.texts(css(".segmented [aria-pressed=true]")) == ["Untangled"]
    expect tab.attribute(first_point, "transform") != "translate(0 -84)"
    tab.click("Circle")
    expect tab.attribute(first_point, "transform") == "translate(0 -84)"
  })
}

test "the workbench follows its challenge's points, and each of its forbidden loops"
    with scenarios, test_tabs {
  play(() => {
    terms = Terms { points: 5, forbidden: [3, 5], bonus: 1 }
    id = posed_by(signed_in("admin"), terms: terms)
    tab = joined("ann").open_tab("/challenges/{id}")
    expect tab.count(role(:checkbox)) == 10
    expect tab.texts(css(".pairs > .row-number")).filter(it => it != "") == ["2", "3", "4", "5"]
    expect tab.texts(css(".pairs > span:not(.row-number)")) == ["1", "2", "3", "4"]

    tick(tab, "1-2-3-4-1")
    expect verdict(tab) == ["4 links", "No loop of 3 or 5"]
    tick(tab, "1-4-5-1")
    expect verdict(tab) == ["5 links", "Forbidden loop of 5: 1–2–3–4–5–1"]
    tick(tab, "2-5")
    expect verdict(tab) == ["6 links", "Forbidden loop of 3: 1–2–5–1"]
  })
}

// ## Broken rules

// Just these points are highlighted, and just these links, in the drawing and among the pairs.
fn expect_highlight(tab: BrowserTab, points: Str, routes: Str) {
  links = drawn(10, routes).links()
  expect tab.texts(css(".point.forbidden")).join(" ") == points
  expect tab.count(css(".edge.forbidden")) == links.size
  expect tab.count(css("input.forbidden")) == links.size
  for (a, b) in links {
    link = "{a + 1}–{b + 1}"
    expect tab.count(css(".forbidden[data-link='{link}'], .forbidden[title='{link}']")) == 2
  }
}

test "a forbidden loop is highlighted and refused, until it's broken" with scenarios, test_tabs {
  at_workbench((ann, id, tab) => {
    expect tab.count(role(:checkbox)) == 28 and tab.is_disabled("Seal my entry")
    tick(tab, "1-2-5-8-7-2-8")
    expect verdict(tab) == ["6 links", "Forbidden loop of 4: 2–5–8–7–2"]
    expect_highlight(tab, "2 5 7 8", "2-5-8-7-2")

    refusal = "That can't be sealed, because 2–5–8–7–2 is a loop of 4."
    expect tab.is_disabled("Seal my entry") and tab.is_visible(refusal)
    tab.press_in("Seal my entry", "enter")
    expect entry_of(ann, id) is none and tab.count(css(".form-error")) == 0

    tick(tab, "7-8")
    expect verdict(tab) == ["5 links", "No loop of 4"] and tab.count(css(".forbidden")) == 0
    expect not tab.is_visible(refusal)
    tab.click("Seal my entry")
    expect tab.is_visible("Sealed with 5 links")
    expect entry_of(ann, id)?.network == drawn(8, "1-2-5-8-2-7")
  })
}

test "one more link makes a copy of a pattern, which is highlighted" with scenarios, test_tabs {
  at_workbench(terms_with(6, patterns: [all_of_four]), (_, _, tab) => {
    tick(tab, octahedron)
    expect verdict(tab) == ["12 links", "No rule is broken"]
    tab.click("Seal my entry")
    tick(tab, "1-2")
    expect verdict(tab) == [
      "13 links",
      "Forbidden pattern A: its 1 is your 1, its 2 is your 2, its 3 is your 3, its 4 is your 5",
    ]
    expect_highlight(tab, "1 2 3 5", "1-2-3-5-1-3 2-5")
    expect tab.is_visible("Sealed with 12 links") and tab.is_disabled("Seal this one instead")
  })
}

test "other links among a copy's points aren't highlighted" with scenarios, test_tabs {
  (points, pattern, routes, copy_points, copy_links) = each(
    (8, "1-2-3-4", "5-6-7-8-5", "5 6 7 8", "8-5-6-7"),
    (5, "1-2 5-6", "1-2-3-4", "1 2 3 4", "1-2 3-4"),
  )
  at_workbench(terms_with(points, patterns: [pattern]), (_, _, tab) => {
    tick(tab, routes)
    expect_highlight(tab, copy_points, copy_links)
  })
}

test "a member is shown a loop, then the cap, and then a pattern, and so is the setter"
    with scenarios, test_tabs {
  at_workbench(one_of_each(), (_, id, anns_tab) => {
    for tab in [anns_tab, signed_in("admin").open_tab("/challenges/{id}")] {
      expect verdict(tab) == ["0 links", "Tick a pair, or press two points."]
      tick(tab, "1-2-3-1-4 1-5 3-4")
      expect verdict(tab) == ["6 links", "Forbidden loop of 4: 1–2–3–4–1"]
      expect_highlight(tab, "1 2 3 4", "1-2-3-4-1")
      tick(tab, "3-4")
      expect verdict(tab) == ["5 links", "Point 1 has 4 links, and the cap is 3"]
      expect_highlight(tab, "1", "2-1-3 4-1-5")
      tick(tab, "1-5")
      expect verdict(tab)
        == ["4 links", "Forbidden pattern A: its 1 is your 1, its 2 is your 2, its 3 is your 3"]
      expect_highlight(tab, "1 2 3", "1-2-3-1")
      tick(tab, "2-3")
      expect verdict(tab) == ["3 links", "No rule is broken"]
      expect_highlight(tab, "", "")
    }

    anns_tab.click("Seal my entry")
    expect anns_tab.is_visible("Sealed with 3 links")
  })
}

test "with ten points and three patterns of six, the first that's there is reported"
    with scenarios, test_tabs {
  set_time_limit(2m)
  expect largest_terms().patterns.map(it => it.link_count()) == [10, 7, 15]
  at_workbench(largest_terms(), (ann, id, tab) => {
    for high in 1..=10 {
      for low in 1..high {
        if (high - low) % 3 != 0 { tick(tab, "{low}-{high}") }
      }
    }

    expect verdict(tab) == ["33 links", "No rule is broken"]
    tab.click("Seal my entry")
    expect entry_of(ann, id)?.network.link_count() == 33

    tick(tab, "1-4")
    expect verdict(tab) == [
      "34 links",
      "Forbidden pattern A: its 1 is your 2, its 2 is your 3, its 3 is your 4, its 4 is your 5, its 5 is your 6, its 6 is your 1",
    ]
    expect_highlight(tab, "1 2 3 4 5 6", "2-3-4-5-6-2-1-3 4-1-5 1-6")
  })
}

test "on a phone, the pairs stay where they are when a pattern is named" with scenarios, test_tabs {
  at_workbench(largest_terms(), (_, _, tab) => {
    tab.resize(each(360, 390), 800)
    tick(tab, "1-2-3-4-1-3 2-4")
    before = tab.bounding_box(css(".sheet")).height
    tick(tab, "9-10")
    expect tab.has_text(css(".verdict"), "Forbidden pattern B")
    expect tab.bounding_box(css(".sheet")).height == before
  })
}
