import test_tabs { css, open_blank_tab }
import time
import server/scenarios { TestClient }
import ./account { joined, sign_in_by_form, signed_in }
import ./challenges
import ./main { play }

pub const no_squares = Terms { points: 8, forbidden: [4], bonus: 2 }

// A scene starts on 2027-03-01, just after 09:00 UTC.
pub fn notice(
  title: state.Title = "No squares",
  closes_at: Str = "2027-03-01T18:00:00Z",
) -> Notice {
  Notice { title, note: "", closes_at: time.parse(closes_at) else panic("not a time") }
}

// Poses a challenge that closes nine hours after the scene starts, and returns its id.
pub fn posed_by(setter: TestClient, title: state.Title = "No squares") -> Text {
  setter.send(Server.setting.pose(no_squares, notice(title)))
}

test "only a setter can pose a challenge" with scenarios, test_tabs {
  play(() => {
    ann = joined("ann")
    expect posed_by(ann) fails e and e.kind is :forbidden
    expect not ann.open_tab("/").is_visible("Pose a challenge")
    expect not ann.open_tab("/pose").is_visible("Pose it")
  })
}

test "a closing time is in the coming year" with scenarios {
  play(() => {
    admin = signed_in("admin")
    expect admin.send(
      Server.setting.pose(no_squares, notice(closes_at: "2027-03-01T08:59:00Z"))
    ) fails past and past.message == "Choose a closing time that's still to come."
    expect admin.send(
      Server.setting.pose(no_squares, notice(closes_at: "2028-03-02T00:00:00Z"))
    ) fails far and far.message == "Choose a closing time within a year."
  })
}

test "a setter poses a challenge in their own time zone, and members see it at once"
    with scenarios, test_tabs {
  play(() => {
    ann = joined("ann")
    (member, setter) = (ann.open_tab("/"), open_blank_tab())
    setter.set_time_zone("Asia/Tokyo")
    setter.visit("/")
    sign_in_by_form(setter, "admin", "a-password")
    setter.click("Pose a challenge")
    expect setter.value("Closing time") == "2027-03-31T20:00"
    setter.type("Title", "Odd one out")
    setter.click("Loop of 8")
    setter.type("Points", "7")  // That leaves too few points for the loop of 8.
    setter.click("Loop of 4")
    expect setter.is_disabled("Pose it") and setter.is_visible("Forbid at least one loop.")
    setter.click("Loop of 5")
    setter.click("Loop of 3")
    setter.type("Bonus", "3")
    setter.click("Pose it")

    expect member.texts(css(".question"))
      == ["Join up to 7 points with as many links as you can, without a loop of 3 or 5."]
    [posed] = ann.send(Server.challenges.list()) else panic("one was posed")
    expect posed.terms.bonus == 3 and posed.notice == notice("Odd one out", "2027-03-31T11:00:00Z")
  })
}
