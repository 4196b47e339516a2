import server/access_test { Customer }
import server/scenarios { anonymous }
import server/two_worlds
import ../share/network { drawn }
import ../share/terms { Terms, terms_with }
import ./account { joined, signed_in }
import ./entries { enter, no_entry, take_back }
import ./main { play }
import ./people { invited }
import ./portfolios
import ./reset { join_and_reset }
import ./setting { posed_by }

// This fails if a user can see or change what's another's, or use what's only for staff. It finds
// each export by itself. What the whole circle is meant to share is listed here.
//
// It notes that no network of two `rows` could be sealed. None may be, as entries.tests shows.
test "each route keeps users apart" with scenarios {
  set_time_limit(5m)
  access_test.run(play, set_up_users, [
    :shared("/_calls/account/join"),
    :shared("/_calls/reset/*"),
    :shared("/_calls/challenges/*"),
    :shared("/_calls/results/*"),
    :shared("/_calls/standings/*"),
    :shared_input("POST /_calls/portfolios/of_member", "member_id"),
    :shared_input("POST /_calls/entries/seal", "challenge_id"),
    :shared_input("POST /_calls/entries/withdraw", "challenge_id"),
  ])
}

// The test above lets a `:shared` route send anything. This one plays a scene twice, changing only
// a secret, and fails if any route then sends an outsider something different.
test "only staff can tell what a member's email address is" with scenarios {
  set_time_limit(5m)
  two_worlds.run(play, worlds => {
    (admin, (bo, _)) = (signed_in("admin"), invited("bo"))
    _ = worlds.secretly_either(
      owner: admin,
      outsiders: [bo, anonymous()],
      () => admin.post_call(Server.people.invite("Ann", "ann@example.com", :member)),
      () => admin.post_call(Server.people.invite("Ann", "amy@example.com", :member)),
    )
    id = posed_by(admin)
    enter(bo, id, "1-2")
    take_back(bo, id)
    ann = admin.send(Server.people.list()).first_where(it => it.name == "Ann")
      else panic("not listed")
    expect bo.send(Server.portfolios.of_member(ann.id)).name == "Ann"
  })
}

test "nobody else can tell what's in a sealed entry, even by entering its shape" with scenarios {
  set_time_limit(5m)

  // Closing is meant to show every entry, to everyone at once.
  two_worlds.run(play, except: ["POST /_calls/setting/close_now"], worlds => {
    (admin, ann, bo) = (signed_in("admin"), joined("ann"), joined("bo"))
    id = posed_by(admin)
    _ = worlds.secretly_either(
      owner: ann,
      outsiders: [copy bo, admin, anonymous()],
      () => ann.post_call(Server.entries.seal(id, no_entry(), drawn(8, "1-2-3-1"))),
      () => ann.post_call(Server.entries.seal(id, no_entry(), drawn(8, "4-5"))),
    )
    enter(bo, id, "7-8")
    take_back(bo, id)
    enter(bo, id, "1-2-3-1")
    join_and_reset("cy")
  })
}

// This names what a setter may use, so that a route that's added later has to refuse them too.
const only_for_admins = """
  /_calls/people/* except /_calls/people/list /_calls/people/invite /_calls/people/withdraw
  """

// This is called for each of two users, on one server. It makes the calls whose arguments the test
// can't make up.
fn set_up_users(name: Str) -> Customer {
  (user, signed_out, admin) = (joined(name), joined("old-{name}"), signed_in("admin"))
  expect signed_out.post("/_calls/sign_out", "").status() == 204
  ((clerk, _), (leaver, leaver_id)) =
    (invited("clerk-{name}", :setter), invited("left-{name}", :setter))
  id = posed_by(admin)
  _ = posed_by(admin, terms: Terms { points: 8, forbidden: [3, 4], bonus: 1 })
  _ = posed_by(admin, terms: terms_with(8, cap: 3, patterns: ["1-2-3-1", "1-2 3-4"]))
  enter(user, id, "2-3")
  take_back(user, id)
  enter(user, id, "1-2-3")
  Customer {
    people: [user],
    staff: [copy admin, copy clerk],  // They may see every user's data.
    staff_only: ["/_calls/people/*", "/_calls/setting/*"],
    refused: [(signed_out, "/_calls/account/my_name"), (clerk, only_for_admins)],
    leavers: [(leaver, admin.new_call(Server.people.set_disabled(leaver_id, true)))],
  }
}
