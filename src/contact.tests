import test_tabs { css }
import server/scenarios
import ./account { joined, signed_in }
import ./decisions { accepting, canceling }
import ./disabling { set_disabled }
import ./main { play }
import ./offers { ann_and_attic, offered }
import ./plan_screen { open_plan }
import ./summers { BusySummer, busy_summer }

test "a tenant and a seeker see each other's address only while they have a stay"
    with scenarios, test_tabs {
  play(() => {
    ((ann, room), bo) = (ann_and_attic(), joined("bo"))
    deal = offered(bo, room, "06-01", "06-10", 300)
    asking = Server.contact.partner(deal.id)
    expect ann.send(asking) is none and bo.send(asking) is none

    ann.send(accepting(deal))
    expect open_plan(ann, room).texts(css(".contact")) == ["bo@example.com"]
    expect bo.open_tab("/my-offers").attribute(css(".contact"), "href") == "mailto:ann@example.com"
    expect joined("cy").send(asking) fails e and e.kind is :not_found

    bo.send(canceling(deal))
    expect bo.send(asking) is none
  })
}

test "nobody but the other side of a stay can ask whether someone is disabled" with scenarios {
  play(() => {
    BusySummer { ann, cy, ed, cy_offer, ed_offer, .. } = busy_summer()
    ann.send(accepting(cy_offer))
    set_disabled("ann", true)
    asking = Server.contact.partner(cy_offer.id)
    expect cy.send(asking) == Partner { email: "ann@example.com", is_disabled: true }
    expect ed.send(Server.contact.partner(ed_offer.id)) is none
    for outsider in [copy ed, signed_in("admin")] {
      expect outsider.send(asking) fails e and e.kind is :not_found
    }
  })
}
