import test_tabs { css, open_tab }
import server/scenarios { anonymous }
import ./account { joined, signed_in }
import ./closing { pass_closing }
import ./entries { enter }
import ./main { play }
import ./setting { no_squares, notice }

test "a new circle has no challenges, and a visitor can't ask" with scenarios, test_tabs {
  play(() => {
    expect joined("ann").open_tab("/").is_visible("No challenge is open just now.")
    expect anonymous().send(Server.challenges.list()) fails e and e.kind is :signed_out
  })
}

test "a visitor is shown a pentagon and a star" with scenarios, test_tabs {
  play(() => {
    tab = open_tab("/")
    expect tab.name_of(css(".pair > :first-child")) == "Links 1–2, 1–5, 2–3, 3–4, 4–5"
    expect tab.name_of(css(".pair > :last-child")) == "Links 1–3, 1–4, 2–4, 2–5, 3–5"
    expect tab.attribute(css("[data-link='1–3']"), "d") == "M 0 -84 L 49 68"
  })
}

test "the first screen has what closes next at the top, and past winners below"
    with scenarios, test_tabs {
  play(() => {
    (admin, ann, bo) = (signed_in("admin"), joined("ann"), joined("bo"))
    ids = [
      notice("May", "2027-05-01T00:00:00Z"),
      notice("April", "2027-04-01T00:00:00Z"),
      notice("Afternoon", "2027-03-01T15:00:00Z"),
      notice("Morning", "2027-03-01T11:00:00Z"),
    ].map(it => admin.send(Server.setting.pose(no_squares, it)))
    enter(bo, ids[0], "1-2")
    enter(ann, ids[1], "1-2-3-1")
    enter(ann, ids[2], "1-2")
    enter(bo, ids[2], "1-2-3")
    enter(joined("cy"), ids[2], "4-5-6")
    pass_closing()

    tab = ann.open_tab("/")
    expect tab.texts(css(".feature h2")) == ["April", "May"]
    expect tab.texts(css(".feature .success")) == ["You've sealed 3 links"]
    expect tab.texts(css(".feature a")) == ["Open the challenge", "Build an entry"]
    expect tab.texts(css(".tile > strong")) == ["Afternoon", "Morning"]
    expect tab.texts(css(".tile > span")) == ["2 links, by bo and cy", "Nobody entered"]
    expect tab.name_of(css(".tile:first-child svg")) == "Links 1–2, 2–3"
  })
}
