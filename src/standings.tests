import test_tabs { css, role }
import server/scenarios { move_clock }
import ../share/terms
import ./account { joined, signed_in }
import ./closing { pass_closing }
import ./entries { enter }
import ./main { play }
import ./results { table_rows }
import ./setting { no_squares, notice, posed_by }

test "the standings add up closed challenges, for all time or for one year"
    with scenarios, test_tabs {
  play(() => {
    (admin, ann, bo) = (signed_in("admin"), joined("ann"), joined("bo"))
    march = posed_by(admin)
    generous = terms.Terms { ..no_squares, bonus: 5 }
    january = admin.send(Server.setting.pose(generous, notice(closes_at: "2028-01-01T12:00:00Z")))
    enter(ann, march, "1-2-3-4-5")
    enter(joined("cy"), march, "4-5-6-7-8")
    enter(bo, march, "1-2")
    enter(bo, january, "1-2-3")
    tab = ann.open_tab("/standings")
    expect tab.is_visible("Scores will appear here once a challenge with entries has closed.")

    pass_closing()
    first_year: List<Text> = [
      "1 | ann (you) | 4 | 1 | 1 | 0",
      "1 | cy | 4 | 1 | 1 | 0",
      "3 | bo | 3 | 1 | 0 | 1",
    ]
    expect table_rows(tab) == first_year and tab.texts(role(:tab)) == ["All time", "2027"]

    tab.close()
    move_clock(24h * 310)
    pass_closing()
    later = signed_in("ann").open_tab("/standings", browser: "next year")
    expect table_rows(later)
      == ["1 | bo | 10 | 2 | 1 | 2", "2 | ann (you) | 4 | 1 | 1 | 0", "2 | cy | 4 | 1 | 1 | 0"]
    later.click("2028")
    expect table_rows(later) == ["1 | bo | 7 | 1 | 1 | 1"]
    expect later.texts(css("[role=tab][aria-selected=true]")) == ["2028"]
    expect later.texts(css("thead th"))
      == ["Place", "Member", "Score", "Entries", "Wins", "Bonuses"]
    later.click("2027")
    expect table_rows(later) == first_year
  })
}
