// A seeker's list of their own offers, and canceling a stay from either side.
import test_tabs { css }
import server/scenarios { wait }
import ./account { joined, signed_in }
import ./decisions { accepting, canceling }
import ./main { play, skip_to }
import ./offers { newest_deal, offered }
import ./plan_screen { open_plan }
import ./plans { plan_of }
import ./rooms { attic, attic_between }
import ./summers { BusySummer, QuietSummer, busy_summer, quiet_summer }

with scenarios, test_tabs

test "a seeker sees how each of their offers stands, and cancels a stay" {
  play(() => {
    BusySummer { ann, room, cy, cy_offer, .. } = busy_summer()
    _ = offered(cy, room, "06-20", "06-30", 280)
    _ = offered(cy, room, "08-30", "08-31", 45.50)
    ann.send(accepting(cy_offer))
    tab = cy.open_tab("/my-offers")
    expect tab.texts(css(".offer-card .price")) == ["$690", "$45.50", "$280"]
    expect tab.texts(css(".offer-card .badge")) == ["Accepted", "Waiting", "Dates taken"]
    expect tab.texts(css(".dates"))[1] == "Aug 30 – Aug 31, 2027 · 1 night"

    tab.click("Cancel stay with ann, Jun 1 – Jun 24")
    tab.click("Cancel the stay")
    expect tab.texts(css(".offer-card .badge")) == ["Waiting", "Waiting", "Canceled"]
    expect ann.open_tab("/my-offers").is_visible("You haven't made an offer yet.")
  })
}

test "a seeker raises their price on the room's screen, and then withdraws" {
  play(() => {
    BusySummer { ann, room, bo, .. } = busy_summer()
    _ = offered(bo, ann.send(Server.rooms.post(attic())), "06-01", "06-05", 99)
    tab = bo.open_tab("/rooms/{room}")
    tab.click("Change offer for Jun 1 – Sep 1")
    tab.type("New total price ($)", "2500")
    tab.click("Save")
    expect tab.texts(css(".offer-card .price")) == ["$2,500"]
    expect plan_of(ann, room).totals.suggested == 2_500

    tab.click("Withdraw offer for Jun 1 – Sep 1")
    tab.click(css("dialog button", text: "Withdraw"))
    expect tab.texts(css(".offer-card .badge")) == ["Withdrawn"]
    expect plan_of(ann, room).totals.suggested == 2_450
  })
}

test "a stay that's over still counts, and neither side is offered a way to cancel it" {
  play(() => {
    (ann, bo) = (joined("ann"), joined("bo"))
    room = ann.send(Server.rooms.post(attic_between("02-28", "04-01")))
    ann.send(accepting(offered(bo, room, "02-28", "03-01", 30)))
    wait(3h)
    (plan, stays) = (open_plan(ann, room), bo.open_tab("/my-offers"))
    expect plan.is_visible("$30 accepted") and not plan.has_text(css("main"), "Cancel stay")
    expect stays.is_visible("Accepted") and not stays.has_text(css("main"), "Cancel stay")
  })
}

test "a guest can cancel until the day before check-in has passed" {
  play(() => {
    QuietSummer { ann, bo_offer, .. } = quiet_summer()
    ann.send(accepting(bo_offer))
    skip_to("06-01", 11h + 59m)
    tab = signed_in("bo").open_tab("/my-offers")
    tab.click("Cancel stay with ann, Jun 1 – Jul 1")
    tab.click("Cancel the stay")
    expect tab.texts(css(".offer-card .badge")) == ["Canceled"]
  })
}

test "once a guest could have moved in, only the tenant can cancel" {
  play(() => {
    QuietSummer { ann, room, bo_offer, .. } = quiet_summer()
    ann.send(accepting(bo_offer))
    skip_to(each("06-01", "06-30"), 12h)
    bo = signed_in("bo")
    expect bo.send(canceling(bo_offer)) fails e and e.message.contains("Contact the tenant")
    stays = bo.open_tab("/my-offers")
    expect stays.is_visible("Accepted") and not stays.has_text(css("main"), "Cancel stay")

    plan = open_plan(signed_in("ann"), room)
    expect plan.is_visible("$800 accepted") and plan.texts(css(".contact")) == ["bo@example.com"]
    plan.click("Cancel stay with bo, Jun 1 – Jul 1")
    plan.click("Cancel the stay")
    expect newest_deal(bo).status is :canceled
  })
}

test "a guest whose screen is from the day before is told to contact the tenant" {
  play(() => {
    (ann, bo) = (joined("ann"), joined("bo"))
    room = ann.send(Server.rooms.post(attic_between("03-01", "04-01")))
    tab = bo.open_tab("/rooms/{room}")
    expect tab.has_text(css("form"), "you can cancel until the end of the day before check-in")
    ann.send(accepting(offered(bo, room, "03-01", "03-09", 300)))
    tab.reload()
    tab.click("Cancel stay with ann, Mar 1 – Mar 9")
    skip_to("03-01", 12h)
    tab.click("Cancel the stay")
    expect tab.has_text(
      css("body"),
      "It's too late for you to cancel that stay. Contact the tenant.",
    )
    expect newest_deal(bo).status is :accepted
  })
}
