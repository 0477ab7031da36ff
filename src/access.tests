import server/access_test { Customer }
import server/request_search
import server/scenarios { TestClient, anonymous }
import server/two_worlds
import ./account { joined, signed_in }
import ./counters { agreeing, countering, proposal_to, taking_back, turning_down }
import ./decisions { accepting, canceling, declining, undoing, withdrawing }
import ./main { play }
import ./offers { ann_and_attic, newest_deal, offered, offering, repricing }
import ./people { invited }
import ./rooms { attic, RoomDetails }
import ./plans

// This fails if a user can see or change what's another's, or use what's only for staff. It finds
// each export by itself. What the app is meant to share is listed here.
test "each route keeps users apart" with scenarios {
  set_time_limit(5m)
  access_test.run(play, set_up_users, [
    :shared("/_calls/account/join"),
    :shared("/_calls/reset/*"),
    :shared("/_calls/board/*"),
    :shared_input("/_calls/offers/make", "room_id"),
  ])
}

// The test above lets a `:shared` route send anything. This one plays a scene twice, changing only
// a secret, and fails if any route then sends an outsider something different.
test "only staff can tell what a member's email address is" with scenarios {
  set_time_limit(5m)
  two_worlds.run(play, worlds => {
    (admin, (bo, _)) = (signed_in("admin"), invited("bo"))
    _ = worlds.secretly_either(
      owner: admin,
      outsiders: [bo, anonymous()],
      () => admin.post_call(Server.people.invite("Ann", "ann@example.com", :member)),
      () => admin.post_call(Server.people.invite("Ann", "amy@example.com", :member)),
    )
  })
}

// Bo's offer beats Cy's in one world and not in the other, so any hint of the suggestion would
// show.
test "nobody but the tenant can tell what a seeker has offered" with scenarios {
  set_time_limit(5m)
  two_worlds.run(play, worlds => {
    ((_, room), bo, cy) = (ann_and_attic(), joined("bo"), joined("cy"))
    _ = offered(cy, room, "06-05", "06-15", 400)
    _ = worlds.secretly_either(
      owner: bo,
      outsiders: [cy, signed_in("admin"), anonymous()],
      () => bo.post_call(offering(room, "06-01", "06-10", 300)),
      () => bo.post_call(offering(room, "06-01", "06-10", 500)),
    )
  })
}

// Each seed spends minutes finding a request for every route, and only seconds on its usual 750. So
// this sends as many as all 128 seeds would, from just eight.
test "no request breaks a rule or panics" with scenarios {
  set_time_limit(30m)
  request_search.run(play, u8(each(0..8)), set_up_users, requests: 12_000)
}

// List what a lower role may use after `except`, so that a route that's added later is refused too.
const only_for_admins = """
  /_calls/people/* except /_calls/people/list /_calls/people/invite /_calls/people/withdraw
  /_calls/people/set_disabled
  """

// This is called for each of two users, on one server. If the test can't make an export work, it
// prints a line to add here, and a release waits for that.
fn set_up_users(name: Str) -> Customer {
  (user, signed_out, admin) = (joined(name), joined("old-{name}"), signed_in("admin"))
  expect signed_out.post("/_calls/sign_out", "").status() == 204
  ((clerk, _), (leaver, leaver_id)) =
    (invited("clerk-{name}", :staff), invited("left-{name}", :staff))
  friend = joined("friend-{name}")
  post_and_offer(name, tenant: user, seeker: friend)
  post_and_offer(name, tenant: friend, seeker: user)
  shed = user.send(Server.rooms.post(RoomDetails { ..attic(), title: "{name}'s shed" }))
  clerk.send(Server.rooms.take_down(shed))
  clerk.send(Server.rooms.lift_take_down(shed))
  clerk.send(Server.rooms.take_down(shed))
  Customer {
    people: [user, friend],
    staff: [copy admin, copy clerk],
    staff_only: [
      "/_calls/people/*", "/_calls/board/taken_down", "/_calls/rooms/take_down",
      "/_calls/rooms/lift_take_down",
    ],
    refused: [(signed_out, "/_calls/account/my_name"), (clerk, only_for_admins)],
    leavers: [(leaver, admin.new_call(Server.people.set_disabled(leaver_id, true)))],
  }
}

// This takes an offer through each of its steps, so that the tests have a request to copy for each.
fn post_and_offer(name: Str, tenant: TestClient, seeker: TestClient) {
  room = tenant.send(Server.rooms.post(RoomDetails { ..attic(), title: "{name}'s attic" }))
  _ = seeker.send(offering(room, "06-01", "06-10", 300, note: "A note from {name}"))
  waiting = newest_deal(seeker)
  _ = tenant.send(Server.plans.total_around(waiting.id, waiting.stay))
  tenant.send(countering(waiting, "06-02", "06-10", 320, note: "A counter from {name}"))
  tenant.send(accepting(offered(seeker, room, "07-01", "07-10", 300)))
  canceled = offered(seeker, room, "08-01", "08-10", 300)
  tenant.send(accepting(canceled))
  seeker.send(canceling(canceled))
  tenant.send(declining(offered(seeker, room, "06-05", "06-15", 300)))
  seeker.send(withdrawing(offered(seeker, room, "06-05", "06-15", 300)))
  undone = offered(seeker, room, "08-20", "08-25", 100)
  tenant.send(declining(undone))
  tenant.send(undoing(undone))
  _ = seeker.send(repricing(undone, 150))
  counter = countering(offered(seeker, room, "08-01", "08-10", 300), "08-02", "08-10", 320)
  tenant.send(counter)
  tenant.send(taking_back(proposal_to(seeker)))
  tenant.send(counter)
  seeker.send(turning_down(proposal_to(seeker)))
  tenant.send(counter)
  seeker.send(agreeing(proposal_to(seeker)))
  seeker.send(canceling(newest_deal(seeker)))
}
