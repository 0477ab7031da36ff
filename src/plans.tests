import server/scenarios { TestClient, kill, start, wait }
import ./account { joined, signed_in }
import ./decisions { accepting, canceling, declining }
import ./main { play }
import ./offers { ann_and_attic, offered }
import ./rooms { attic_between }
import ./summers { BusySummer, busy_summer }

pub fn plan_of(tenant: TestClient, room_id: Str) -> Plan {
  tenant.send(Server.plans.for_room(room_id))
}

// What its room's plan says of an offer.
pub fn planned(tenant: TestClient, room_id: Str, deal: Deal) -> PlannedOffer {
  listed = plan_of(tenant, room_id).offers
  copy (listed.first_where(it => it.deal.id == deal.id) else panic("that isn't in this plan"))
}

// Who made each offer, and how it stands, in the order that they were made.
pub fn standings_in(tenant: TestClient, room_id: Str) -> List<(Text, Standing)> {
  plan_of(tenant, room_id).offers.map(it => (it.seeker_name, it.standing))
}

test "the suggestion rebuilds around each answer, and lasts through a restart" with scenarios {
  play(() => {
    BusySummer { ann, room, di_offer, flo_offer, .. } = busy_summer()
    expect standings_in(ann, room) == [
      ("Bo", :passed_over(350)), ("Cy", :suggested), ("Di", :suggested), ("Ed", :suggested),
      ("Flo", :passed_over(450)),
    ]
    expect plan_of(ann, room).totals == Totals { rent: 2_700, accepted: 0, suggested: 2_450 }

    ann.send(accepting(flo_offer))
    kill()
    start([])
    expect standings_in(ann, room) == [
      ("Bo", :ruled_out(:taken)), ("Cy", :ruled_out(:cleaning)), ("Di", :ruled_out(:taken)),
      ("Ed", :suggested), ("Flo", :accepted),
    ]
    expect plan_of(ann, room).totals == Totals { rent: 2_700, accepted: 1_080, suggested: 920 }

    ann.send(canceling(flo_offer))
    ann.send(declining(di_offer))
    expect standings_in(ann, room) == [
      ("Bo", :suggested), ("Cy", :passed_over(490)), ("Di", :ended), ("Ed", :passed_over(490)),
      ("Flo", :ended),
    ]
    expect plan_of(ann, room).totals == Totals { rent: 2_700, accepted: 0, suggested: 2_100 }
  })
}

test "an offer drops out of the suggestion when its check-in passes" with scenarios {
  play(() => {
    (ann, bo) = (joined("ann"), joined("bo"))
    room = ann.send(Server.rooms.post(attic_between("02-28", "04-01")))
    from_today = offered(bo, room, "02-28", "03-20", 500)
    from_tomorrow = offered(bo, room, "03-01", "03-20", 400)
    expect planned(ann, room, from_today).standing is :suggested
    expect planned(ann, room, from_tomorrow).standing == :passed_over(100)
    wait(3h)
    expect planned(ann, room, from_today).standing == :ruled_out(:passed)
    expect planned(ann, room, from_tomorrow).standing is :suggested
  })
}

test "of two offers that are alike, the earlier is suggested, and the other costs nothing"
    with scenarios {
  play(() => {
    ((ann, room), cy, bo) = (ann_and_attic(), joined("cy"), joined("bo"))
    earlier = offered(cy, room, "06-01", "06-10", 300)
    later = offered(bo, room, "06-01", "06-10", 300)
    expect plan_of(ann, room).offers.map(it => (it.deal, it.standing))
      == [(earlier, Standing.suggested), (later, :passed_over(0))]
  })
}

test "only its tenant sees a room's plan" with scenarios {
  play(() => {
    BusySummer { room, bo, .. } = busy_summer()
    for outsider in [copy bo, signed_in("admin")] {
      expect plan_of(outsider, room) fails e and e.kind is :not_found
    }
  })
}
