// Sealing, replacing and withdrawing an entry through the page.
import test_tabs { BrowserTab, becomes_true, css, wait }
import server/scenarios
import ../share/network { Network, drawn }
import ../share/terms { one_of_each }
import ./closing { pass_closing }
import ./entries { enter, entry_of, refusal_of }
import ./workbench { at_workbench, tick, verdict }

const changed_elsewhere = "You've changed your entry somewhere else. Check it, and try again."

test "the envelope shows what's sealed, and not what's being drawn" with scenarios, test_tabs {
  at_workbench((ann, id, tab) => {
    tick(tab, "1-2")
    tab.click("Seal my entry")
    expect tab.is_visible("Your entry is sealed.") and not tab.is_visible("Seal this one instead")
    expect tab.has_text(css(".sealed"), "Mar 1, 2027, 9:00")

    // No drawing is left over to hide an entry that's sealed elsewhere.
    enter(ann, id, "4-5")
    tab.reload()
    tick(tab, "5-6")
    expect verdict(tab)[0] == "2 links" and tab.is_checked("Link 4 and 5")
    expect tab.name_of(css(".sealed svg")) == "Links 4–5"

    for button in ["Withdraw", "Cancel"] { tab.click(button) }
    expect entry_of(ann, id)?.network == drawn(8, "4-5")
  })
}

test "going back to the sealed entry can be undone" with scenarios, test_tabs {
  at_workbench((ann, id, tab) => {
    tick(tab, "1-2")
    tab.click("Seal my entry")
    tick(tab, "2-3-4")
    tab.click("Go back to it")
    expect verdict(tab)[0] == "1 link"
    tab.click("Undo")
    expect verdict(tab)[0] == "3 links"
    expect tab.is_visible("Sealed with 1 link") and tab.is_enabled("Seal this one instead")
    expect entry_of(ann, id)?.network == drawn(8, "1-2")
  })
}

test "a member replaces an entry though the reply is lost, and withdraws it"
    with scenarios, test_tabs {
  at_workbench((ann, id, tab) => {
    tick(tab, "1-2")
    tab.click("Seal my entry")
    tick(tab, "3-4")
    tab.click("Go back to it")
    tick(tab, "2-3")
    tab.set_network(:lost_reply(1))
    tab.click("Seal this one instead")
    expect becomes_true(20s, () => tab.is_visible("Sealed with 2 links"))
    expect entry_of(ann, id)?.network == drawn(8, "1-2-3")

    wait(20s)
    tab.click("Withdraw")
    tab.click("Withdraw it")
    expect entry_of(ann, id) is none and verdict(tab) == ["2 links", "No loop of 4"]
  })
}

test "an entry from another device isn't replaced unnoticed" with scenarios, test_tabs {
  at_workbench((ann, id, tab) => {
    tick(tab, "1-2")
    enter(ann, id, "1-2-3-4")
    tab.click("Seal this one instead")
    expect tab.is_visible("Sealed with 3 links") and tab.has_text(css("body"), "changed since")
    tab.click("Seal this one instead")
    expect tab.is_visible("Sealed with 1 link")
  })
}

test "while any rule is broken, Seal is unavailable, and says why" with scenarios, test_tabs {
  at_workbench(one_of_each(), (ann, id, tab) => {
    var network = drawn(8, "1-2-3-1-4 1-5 3-4")
    tick(tab, "1-2-3-1-4 1-5 3-4")
    for (a, b) in [(3, 4), (1, 5), (2, 3)] {
      expect tab.is_disabled("Seal my entry")
      expect tab.attribute("Seal my entry", "aria-describedby") == "broken-rule"
      expect tab.texts(css(".envelope .primary + #broken-rule")).first()
        == (refusal_of(ann, id, network) else "")
      tick(tab, "{a}-{b}")
      network.toggle(a - 1, b - 1)
    }

    expect tab.is_enabled("Seal my entry") and tab.count(css("#broken-rule")) == 0
  })
}

test "the keyboard's focus stays in the envelope" with scenarios, test_tabs {
  at_workbench((_, _, tab) => {
    for (routes, button) in [
      ("1-2", "Seal my entry"),
      ("2-3-4-1", "Seal this one instead"),
      ("", "Go back to it"),
    ] {
      tick(tab, routes)
      tab.press_in(button, "enter")
      wait(1s)
      expect tab.count(css(".envelope:focus, .envelope :focus")) == 1
    }
  })
}

// ## On a slow connection

test "a link that's ticked while an entry is being sealed isn't lost" with scenarios, test_tabs {
  at_workbench((ann, id, tab) => {
    tick(tab, "1-2")
    tab.set_network(:late_request(5s))
    tab.click("Seal my entry")
    tick(tab, "2-3")
    tab.set_network(:ok)
    wait(20s)
    expect entry_of(ann, id)?.network == drawn(8, "1-2") and tab.is_visible("Sealed with 1 link")
    expect verdict(tab)[0] == "2 links"
  })
}

test "a refusal is shown even if the drawing has changed meanwhile" with scenarios, test_tabs {
  at_workbench((ann, id, tab) => {
    tick(tab, "1-2-3-4")
    tab.set_network(:late_request(1s))
    tab.click("Seal my entry")
    tick(tab, "1-2")
    enter(ann, id, "7-8")
    wait(5s)
    expect tab.texts(css(".form-error")) == [changed_elsewhere]
    tick(tab, "1-2")
    expect tab.count(css(".form-error")) == 0
  })
}

// Returns false if the page doesn't offer that button just now.
fn try_to_press(tab: BrowserTab, button: Str) -> Bool {
  is_offered = tab.is_visible(button) and tab.is_enabled(button)
  if is_offered { tab.click(button) }
  is_offered
}

test "sealing just after a slow withdrawal doesn't leave a member with no entry"
    with scenarios, test_tabs {
  at_workbench((ann, id, tab) => {
    tick(tab, "1-2")
    tab.click("Seal my entry")
    tick(tab, "2-3")
    tab.set_network(:late_request(1s))
    for button in ["Withdraw", "Withdraw it"] { tab.click(button) }
    was_pressed = try_to_press(tab, "Seal this one instead")
    wait(10s)
    if not was_pressed { tab.click("Seal my entry") }
    expect entry_of(ann, id)?.network == drawn(8, "1-2-3") and not tab.is_visible(changed_elsewhere)
  })
}

// The points of these links form a path, so every drawing that has one of them is fair.
type PathLink = Int where 1 <= it <= 3

type Move = toggle(PathLink) | seal | withdraw | pause
type Moves = List<Move> where it.size <= 8
type Connection = quick | slow_request | slow_reply

// Returns what's on the workbench after these moves, and what the last press asked to have sealed.
fn make_moves(tab: BrowserTab, moves: [Move], connection: Connection) -> (Network, Network?) {
  var drawing = Network.unlinked(8), wanted: Network? = none
  for move in moves {
    match connection {
      :quick => {}
      :slow_request => tab.set_network(:late_request(1500ms), optional: true)
      :slow_reply => tab.set_network(:late_reply(1500ms), optional: true)
    }

    match move {
      :toggle(point) => {
        tab.click("Link {point} and {point + 1}")
        drawing.toggle(point - 1, point)
      }
      :seal => if try_to_press(tab, "Seal my entry") or try_to_press(tab, "Seal this one instead") {
        wanted = drawing
      }
      :withdraw => if try_to_press(tab, "Withdraw") and try_to_press(tab, "Withdraw it") {
        wanted = none
      }
      :pause => wait(5s)
    }

    wait(600ms)  // A quicker press would be taken for half of a double click.
  }

  wait(20s)
  (drawing, wanted)
}

test "the last Seal or Withdraw that the page took is what stands" (
  moves: Moves,
  connection: Connection,
) with scenarios, test_tabs {
  set_time_limit(5m)
  at_workbench((ann, id, tab) => {
    (drawing, wanted) = make_moves(tab, [Move.toggle(1), Move.seal] + moves, connection)
    expect entry_of(ann, id)?.network == wanted
    expect tab.count(css(".board .edge")) == drawing.link_count()
    expect tab.count(css(".form-error")) == 0
    expect tab.is_visible("Withdraw") == (wanted is not none)
  })
}

// ## After closing

test "a drawing that wasn't sealed can still be seen after closing" with scenarios, test_tabs {
  at_workbench((_, _, tab) => {
    tick(tab, "1-2")
    tab.click("Seal my entry")
    tick(tab, "2-3")
    pass_closing()
    tab.reload()
    expect tab.count(css("svg[aria-label='Links 1–2, 2–3']")) == 1
  })
}

test "an unsealed drawing with a forbidden loop is shown after closing, with nothing highlighted"
    with scenarios, test_tabs {
  at_workbench((_, _, tab) => {
    tick(tab, "1-2-3-4-1")
    expect verdict(tab) == ["4 links", "Forbidden loop of 4: 1–2–3–4–1"]
    pass_closing()
    expect tab.is_visible("Nobody entered this challenge.")
    expect tab.texts(css(".leftover h2")) == ["This drawing wasn't entered"]
    expect tab.name_of(css(".leftover svg")) == "Links 1–2, 1–4, 2–3, 3–4"
    expect tab.count(css(".leftover .edge")) == 4 and tab.count(css(".forbidden")) == 0
  })
}

test "closing leaves a member their last drawing, and says if it wasn't entered" (moves: Moves)
    with scenarios, test_tabs {
  set_time_limit(5m)
  at_workbench((_, _, tab) => {
    (drawing, sealed) = make_moves(tab, moves, :quick)
    pass_closing()
    links = drawing.links().map(((a, b)) => "{a + 1}–{b + 1}")
    expect tab.count(css("svg[aria-label='Links {links.join(", ")}']")) == Int(not links.is_empty())
    expect tab.is_visible("This drawing wasn't entered")
      == (not links.is_empty() and sealed != drawing)
  })
}
