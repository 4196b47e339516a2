// What has to be true of every screen.
import test_tabs { BrowserTab, css }
import server/scenarios
import ./account { joined, rename_to, signed_in }
import ./closing { pass_closing }
import ./entries { enter, tick }
import ./main { play }
import ./setting { no_squares, notice }
import ./state { Notice }

fn expect_to_fit(tab: BrowserTab) {
  for width in [320, 700, 900, 1280] {
    tab.resize(width, 800)
    expect not tab.overflows_horizontally(css("html"))
    if tab.count(css("dialog[open]")) > 0 {
      expect not tab.overflows_horizontally(css("dialog[open]"))
    }
  }
}

test "every screen fits, with the longest names, title and note that are allowed"
    with scenarios, test_tabs {
  set_time_limit(5m)
  filler = each("W", "Wwww ")
  longest = filler.repeat(1_000)
  play(() => {
    (admin, ann, bo, cy) = (signed_in("admin"), joined("ann"), joined("bo"), joined("cy"))
    for member in [copy admin, copy ann, copy bo, copy cy] { rename_to(member, longest[..100]) }

    wordy = Notice { ..notice(longest[..80]), note: longest[..1_000] }
    id = admin.send(Server.setting.pose(no_squares, wordy))
    for member in [copy ann, copy bo, copy cy] { enter(member, id, "1-2") }
    tab = admin.open_tab("/")
    for address in ["/", "/pose", "/people", "/account", "/challenges/{id}"] {
      tab.visit(address)
      expect_to_fit(tab)
    }

    tick(tab, "1-2-3")
    pass_closing()
    for address in ["/", "/standings", "/challenges/{id}"] {
      tab.visit(address)
      expect_to_fit(tab)
    }

    tab.click(css(".tile"))
    expect_to_fit(tab)
  })
}
