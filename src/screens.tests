// What has to be true of every screen.
import test_tabs { BrowserTab, css }
import server/scenarios
import ../share/terms { Terms, largest_terms }
import ../share/wording
import ./account { joined, rename_to, signed_in }
import ./closing { pass_closing }
import ./entries { enter }
import ./main { play }
import ./naming { Controls, all_text, expect_plain, riddled }
import ./people { id_of, invited }
import ./setting { posed_by }
import ./upgrade { play_on }
import ./workbench { tick }

fn expect_to_fit(tab: BrowserTab) {
  for width in [320, 700, 900, 1280] {
    tab.resize(width, 800)
    expect not tab.overflows_horizontally(css("html"))
    if tab.count(css("dialog[open]")) > 0 {
      expect not tab.overflows_horizontally(css("dialog[open]"))
    }
  }
}

test "every screen fits, with the longest names, title, note and rules that are allowed"
    with scenarios, test_tabs {
  set_time_limit(5m)
  filler = each("W", "Wwww ")
  longest = filler.repeat(1_000)
  play(() => {
    (admin, ann, bo, cy) = (signed_in("admin"), joined("ann"), joined("bo"), joined("cy"))
    for member in [copy admin, copy ann, copy bo, copy cy] { rename_to(member, longest[..100]) }

    terms = Terms { ..largest_terms(), forbidden: [7, 8], cap: 8 }
    id = posed_by(admin, longest[..80], note: longest[..1_000], terms: terms)
    for member in [copy ann, copy bo, copy cy] { enter(member, id, "1-2", points: 10) }

    tab = admin.open_tab("/")
    for address in ["/", "/pose", "/people", "/account", "/challenges/{id}"] {
      tab.visit(address)
      expect_to_fit(tab)
    }

    tick(tab, "1-2-3-4-1-3 2-4 9-10")
    expect tab.has_text(css(".verdict"), "Forbidden pattern B")
    expect_to_fit(tab)
    tab.visit("/pose")
    for (name, routes) in [("A", "1-2-3"), ("B", "1-2 3-4"), ("C", "1-2 3-4 5-6")] {
      tab.click("Add a pattern")
      tick(tab, routes, in_pattern: name)
    }

    expect_to_fit(tab)
    pass_closing()
    for address in ["/", "/standings", "/members/{id_of(admin, "ann")}", "/challenges/{id}"] {
      tab.visit(address)
      expect_to_fit(tab)
    }

    tab.click(css(".tile"))
    expect_to_fit(tab)
  })
}

test "a long name doesn't push Sign out off the screen" with scenarios, test_tabs {
  play(() => {
    ann = joined("ann")
    rename_to(ann, "W".repeat(100))
    tab = ann.open_tab("/")
    tab.resize(1280, 800)
    button = tab.bounding_box("Sign out")
    expect button.x + button.width <= 1280.0 and not tab.overflows_horizontally(css("html"))
  })
}

test "a setter's links are all in sight, at any width" with scenarios, test_tabs {
  play(() => {
    admin = signed_in("admin")
    rename_to(admin, "W".repeat(100))
    tab = admin.open_tab("/")
    for width in [320, 700, 767, 768, 769, 820, 992, 993, 1280] {
      tab.resize(width, 800)
      expect not tab.overflows_horizontally(css(".shell > header nav"))
      expect not tab.bounding_box("People").overlaps(tab.bounding_box("Your account"))
    }
  })
}

test "every screen shows names and titles as it would without their direction controls" (
  runs: [Controls; 3],
) with scenarios, test_tabs {
  set_time_limit(5m)
  play(() => {
    (sam, _) = invited("sam", :setter, saved_as: riddled("sam", runs))
    (tess, _) = invited("tess", :setter, saved_as: riddled("tess", runs))
    id = posed_by(sam, riddled("Squares", runs))
    enter(tess, id, "1-2-3")
    for (name, routes) in [("ann", "1-2-3"), ("bo", "1-2-3"), ("cy", "1-2")] {
      enter(invited(name, saved_as: riddled(name, runs)).0, id, routes)
    }

    tab = tess.open_tab("/")
    expect_plain(tab, "Squares")
    tab.click("Open the challenge")
    expect_plain(tab, "Set by sam")
    tab.click("People")
    expect_plain(tab, "ann (ann@example.com)")

    pass_closing()
    tab.click("Standings")
    expect_plain(tab, "tess (you)")
    tab.click("cy")
    expect_plain(tab, "cy\n1 entry")
    expect_plain(tab, "Squares")
    tab.click("Challenges")
    expect_plain(tab, "by ann, bo, and tess")
    tab.click(css(".tile"))
    expect_plain(tab, "Only cy")
    tab.click(css(".tile.unique"))
    expect_plain(tab, "As cy sealed it")
    tab.click("Close")
    tab.click(css(".tile:not(.unique)"))
    expect_plain(tab, "Renumber ann's points like this, and you get tess's entry.")
  })
}

// The screen has that phrase, and no trace of the blank names and titles that were saved.
fn expect_stand_ins(tab: BrowserTab, phrase: Str) {
  shown = all_text(tab)
  expect shown.contains(phrase) and not wording.looks_blank(tab.title())
  for c in shown.chars { expect c.is_space() or not wording.looks_blank("{c}") }
  for text in tab.texts(css("h1, h2, .avatar, td a, option")) {
    expect not wording.looks_blank(text)
  }
}

test "every screen shows something in place of a blank name or title" with scenarios, test_tabs {
  play_on(:blank_names, () => {
    tab = signed_in("sam").open_tab("/")
    expect_stand_ins(tab, "2 links, by (no name)")
    expect tab.texts(css(".feature h2, .tile > strong")) == ["(no title)", "(no title)"]
    expect tab.texts(css(".account-link .wide-only")) == ["(no name)"]
    tab.click("Open the challenge")
    expect_stand_ins(tab, "Set by (no name)")
    expect tab.title() == "(no title)"
    tab.click("People")
    expect_stand_ins(tab, "(no name) (ann@example.com)")
    tab.click("Standings")
    expect_stand_ins(tab, "(no name)")
    tab.click(css("tr:has(.place.first) a"))
    expect_stand_ins(tab, "(no name)\n1 entry")
    expect tab.title() == "(no name)"
    tab.click("(no title)")
    expect_stand_ins(tab, "(no name), (no name), and (no name)")
    tab.click(css(".tile.unique"))
    expect_stand_ins(tab, "As (no name) sealed it")
    tab.click("Close")
    tab.click(css(".tile:not(.unique)"))
    expect_stand_ins(tab, "Renumber (no name)'s points like this, and you get (no name)'s entry.")
  })
}
