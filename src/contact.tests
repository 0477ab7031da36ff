import test_tabs { css }
import server/scenarios
import ./account { joined, signed_in }
import ./decisions { accepting, canceling }
import ./disabling { set_disabled }
import ./main { play }
import ./offers { ann_and_attic, offered }
import ./plans { Summer, busy_summer }

test "a tenant and a seeker see each other's address only while they have a stay"
    with scenarios, test_tabs {
  play(() => {
    ((ann, room), bo) = (ann_and_attic(), joined("bo"))
    deal = offered(bo, room, "06-01", "06-10", 300)
    asking = Server.contact.partner(deal.id)
    expect ann.send(asking) is none and bo.send(asking) is none

    ann.send(accepting(deal))
    expect ann.open_tab("/my-rooms/{room}").texts(css(".contact")) == ["bo@example.com"]
    expect bo.open_tab("/my-offers").attribute(css(".contact"), "href") == "mailto:ann@example.com"
    expect joined("cy").send(asking) fails e and e.kind is :not_found

    bo.send(canceling(deal))
    expect bo.send(asking) is none
  })
}

test "nobody but the other side of a stay can ask whether someone is disabled" with scenarios {
  play(() => {
    Summer { ann, seekers, deals, .. } = busy_summer()
    ann.send(accepting(deals[1]))
    set_disabled("ann", true)
    asking = Server.contact.partner(deals[1].id)
    expect seekers[1].send(asking) == Partner { email: "ann@example.com", is_disabled: true }
    expect seekers[3].send(Server.contact.partner(deals[3].id)) is none
    for outsider in [copy seekers[3], signed_in("admin")] {
      expect outsider.send(asking) fails e and e.kind is :not_found
    }
  })
}
