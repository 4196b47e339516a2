import test_tabs { css, open_blank_tab, role }
import time
import server/scenarios { TestClient, move_clock, start }
import ../share/terms
import ./account { joined, sign_in_by_form, signed_in }
import ./closing { pass_closing }
import ./entries { enter }
import ./main { play }
import ./results { table_rows }
import ./setting { no_squares, posed_by }

test "the standings add up closed challenges, for all time or for one year"
    with scenarios, test_tabs {
  play(() => {
    (admin, ann, bo) = (signed_in("admin"), joined("ann"), joined("bo"))
    march = posed_by(admin)
    generous = terms.Terms { ..no_squares, bonus: 5 }
    january = posed_by(admin, closes_at: "2028-01-01T12:00:00Z", terms: generous)
    enter(ann, march, "1-2-3-4-5")
    enter(joined("cy"), march, "4-5-6-7-8")
    enter(bo, march, "1-2")
    enter(bo, january, "1-2-3")
    tab = ann.open_tab("/standings")
    expect tab.is_visible("Scores will appear here once a challenge with entries has closed.")

    pass_closing()
    first_year: List<Text> = [
      "1 | ann (you) | 4 | 1 | 1 | 0",
      "1 | cy | 4 | 1 | 1 | 0",
      "3 | bo | 3 | 1 | 0 | 1",
    ]
    expect table_rows(tab) == first_year and tab.texts(role(:tab)) == ["All time", "2027"]

    tab.close()
    move_clock(24h * 310)
    pass_closing()
    later = signed_in("ann").open_tab("/standings", browser: "next year")
    expect table_rows(later)
      == ["1 | bo | 10 | 2 | 1 | 2", "2 | ann (you) | 4 | 1 | 1 | 0", "2 | cy | 4 | 1 | 1 | 0"]
    later.click("2028")
    expect table_rows(later) == ["1 | bo | 7 | 1 | 1 | 1"]
    expect later.texts(css("[role=tab][aria-selected=true]")) == ["2028"]
    expect later.texts(css("thead th"))
      == ["Place", "Member", "Score", "Entries", "Wins", "Bonuses"]
    later.click("2027")
    expect table_rows(later) == first_year
  })
}

test "a year whose only challenge had no entries is offered, and has no scores"
    with scenarios, test_tabs {
  play(() => {
    _ = posed_by(signed_in("admin"))
    pass_closing()
    tab = joined("ann").open_tab("/standings")
    expect tab.texts(role(:tab)) == ["All time", "2027"]
    for choice in ["2027", "All time"] {
      tab.click(choice)
      expect tab.texts(css("[role=tab][aria-selected=true]")) == [choice]
      expect tab.is_visible("Scores will appear here once a challenge with entries has closed.")
    }
  })
}

// ## The circle's time zone

// Ann alone enters a challenge for each closing time, and they're all judged.
fn play_to_the_new_year(entries: [(Text, Text)]) {
  (admin, ann) = (signed_in("admin"), joined("ann"))
  for (closes_at, routes) in entries { enter(ann, posed_by(admin, closes_at: closes_at), routes) }

  move_clock(24h * 310)
  pass_closing()
}

pub fn scores_in(reader: TestClient, year: Int?) -> List<Text> {
  reader.send(Server.standings.of_year(year)).map(it => "{it.name} {it.score}")
}

test "the years go by the circle's zone, whatever the reader's, or else by UTC"
    with scenarios, test_tabs {
  play(() => {
    start(["TIME_ZONE=America/New_York"])
    play_to_the_new_year([("2028-01-01T01:00:00Z", "1-2-3"), ("2028-01-01T05:00:00Z", "1-2-3-4")])
    tab = open_blank_tab()
    tab.set_time_zone("Asia/Tokyo")
    tab.visit("/standings")
    sign_in_by_form(tab, "ann", "a-password")
    expect tab.texts(role(:tab)) == ["All time", "2028", "2027"]
    expect tab.is_visible(
      "Years go by when each challenge closed, in the time zone America/New_York."
    )
    expect table_rows(tab) == ["1 | ann (you) | 9 | 2 | 2 | 2"]
    tab.click("2027")
    expect table_rows(tab) == ["1 | ann (you) | 4 | 1 | 1 | 1"]
    tab.click("2028")
    expect table_rows(tab) == ["1 | ann (you) | 5 | 1 | 1 | 1"]
    tab.click("Your entries")
    expect tab.texts(css(".entry small")) == ["Jan 1, 2028", "Jan 1, 2028"]

    start(["TIME_ZONE="])
    tab.visit("/standings")
    expect tab.texts(role(:tab)) == ["All time", "2028"]
    expect tab.is_visible("Years go by when each challenge closed, in the time zone UTC.")
    expect table_rows(tab) == ["1 | ann (you) | 9 | 2 | 2 | 2"]
    tab.click("2028")
    expect table_rows(tab) == ["1 | ann (you) | 9 | 2 | 2 | 2"]
  })
}

test "a year begins on the stroke of the circle's midnight, even for past challenges"
    with scenarios {
  play(() => {
    play_to_the_new_year([("2027-12-31T14:59:00Z", "1-2"), ("2027-12-31T15:00:00Z", "1-2-3")])
    ann = signed_in("ann")
    expect ann.send(Server.standings.years()) == [2027]
    start(["TIME_ZONE=Asia/Tokyo"])
    expect scores_in(ann, 2027) == ["ann 3"] and scores_in(ann, 2028) == ["ann 4"]
  })
}

test "an unknown zone stops the server from starting, and it says why" with scenarios {
  play(() => {
    scenarios.kill()
    result = scenarios.run_command("TIME_ZONE=Mars/Olympus")
    expect result.exit_code == 2
    expect result.stderr.contains("TIME_ZONE: there's no time zone named Mars/Olympus")
  })
}

// How many minutes each is ahead of UTC at the new year, when Sydney is on summer time.
table Place  | zone_name: Str       | minutes_ahead: Int {
  new_york   | "America/New_York"   | -300
  pago_pago  | "Pacific/Pago_Pago"  | -660
  london     | "Europe/London"      | 0
  kathmandu  | "Asia/Kathmandu"     | 345
  sydney     | "Australia/Sydney"   | 660
  kiritimati | "Pacific/Kiritimati" | 840
}

type MinutesPastMidnight = Int where -900 <= it <= 900

test "each challenge counts once, in the year on the circle's calendar" (
  place: Place,
  closings: [MinutesPastMidnight; 4],
) with scenarios {
  set_time_limit(5m)
  play(() => {
    start(["TIME_ZONE={place.zone_name}"])
    midnight =
      (time.parse("2028-01-01T00:00:00Z") else panic("not a time")) - 1m * place.minutes_ahead
    play_to_the_new_year(
      List.filled_by(4, i => ("{midnight + 1m * closings[i]}", "1-2-3-4-5"[..2 * i + 3]))
    )

    // The entries have 1 to 4 links, and each earns the bonus of 2.
    var expected = Map<Int, Int>()
    for i, minutes in closings {
      expected.get_or_insert(if minutes < 0 { 2027 } else { 2028 }, 0) += i + 3
    }

    for reader in [signed_in("ann"), signed_in("admin")] {
      expect reader.send(Server.standings.years()) == expected.keys().sorted().reversed()
      for year, score in expected { expect scores_in(reader, year) == ["ann {score}"] }
      expect scores_in(reader, none) == ["ann {expected.values().sum()}"]
    }
  })
}
