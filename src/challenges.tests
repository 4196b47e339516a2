import test_tabs
import server/scenarios { anonymous }
import ./account { joined }
import ./main { play }

test "a new circle has no challenges, and a visitor can't ask" with scenarios, test_tabs {
  play(() => {
    expect joined("ann").open_tab("/").is_visible("No challenge is open just now.")
    expect anonymous().send(Server.challenges.list()) fails e and e.kind is :signed_out
  })
}
