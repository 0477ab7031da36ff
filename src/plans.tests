import server/scenarios { TestClient, kill, start, wait }
import ./account { joined, signed_in }
import ./decisions { accepting, canceling, declining }
import ./main { play }
import ./offers { ann_and_attic, offered }
import ./rooms { attic, attic_between, RoomDetails }

pub data Summer { ann: TestClient, room: Text, seekers: List<TestClient>, deals: List<Deal> }

// Ann's attic, with five offers. Bo's is the highest, but Cy, Di and Ed together pay $2,450. Flo
// pays more than Di, and comes a day too soon after Cy, so the best with her is $2,000.
pub fn busy_summer() -> Summer {
  (ann, room) = ann_and_attic()
  seekers = ["Bo", "Cy", "Di", "Ed", "Flo"].map(name => joined(name))
  deals: List<Deal> = [
    offered(seekers[0], room, "06-01", "09-01", 2_100),
    offered(seekers[1], room, "06-01", "06-24", 690),
    offered(seekers[2], room, "06-26", "08-07", 840),
    offered(seekers[3], room, "08-09", "09-01", 920),
    offered(seekers[4], room, "06-25", "08-04", 1_080),
  ]

  Summer { ann, room, seekers, deals }
}

// Ann's attic, with one cleaning day. Al offers $5,000 for all of it, and Bo $800 for June.
pub fn quiet_summer() -> Summer {
  (ann, seekers) = (joined("ann"), ["al", "bo"].map(name => joined(name)))
  room = ann.send(Server.rooms.post(RoomDetails { ..attic(), title: "Attic", cleaning_days: 1 }))
  deals: List<Deal> = [
    offered(seekers[0], room, "06-01", "09-01", 5_000),
    offered(seekers[1], room, "06-01", "07-01", 800),
  ]

  Summer { ann, room, seekers, deals }
}

pub fn plan_of(tenant: TestClient, room_id: Str) -> Plan {
  tenant.send(Server.plans.for_room(room_id))
}

// What its room's plan says of an offer.
pub fn planned(tenant: TestClient, room_id: Str, deal: Deal) -> PlannedOffer {
  listed = plan_of(tenant, room_id).offers
  copy (listed.first_where(it => it.deal.id == deal.id) else panic("that isn't in this plan"))
}

// Who made each offer, and how it stands, in the order that they were made.
pub fn standings_in(tenant: TestClient, room_id: Str) -> List<(Text, Standing)> {
  plan_of(tenant, room_id).offers.map(it => (it.seeker_name, it.standing))
}

pub fn Summer.standings(self) -> List<Standing> {
  @ann.send(Server.plans.for_room(@room)).offers.map(it => it.standing)
}

pub fn Summer.totals(self) -> Totals { @ann.send(Server.plans.for_room(@room)).totals }

test "the suggestion rebuilds around each answer, and lasts through a restart" with scenarios {
  play(() => {
    summer = busy_summer()
    expect summer.standings()
      == [:passed_over(350), :suggested, :suggested, :suggested, :passed_over(450)]
    expect summer.totals() == Totals { rent: 2_700, accepted: 0, suggested: 2_450 }

    summer.ann.send(accepting(summer.deals[4]))
    kill()
    start([])
    expect summer.standings()
      == [:ruled_out(:taken), :ruled_out(:cleaning), :ruled_out(:taken), :suggested, :accepted]
    expect summer.totals() == Totals { rent: 2_700, accepted: 1_080, suggested: 920 }

    summer.ann.send(canceling(summer.deals[4]))
    summer.ann.send(declining(summer.deals[2]))
    expect summer.standings() == [:suggested, :passed_over(490), :ended, :passed_over(490), :ended]
    expect summer.totals() == Totals { rent: 2_700, accepted: 0, suggested: 2_100 }
  })
}

test "an offer drops out of the suggestion when its check-in passes" with scenarios {
  play(() => {
    (ann, bo) = (joined("ann"), joined("bo"))
    room = ann.send(Server.rooms.post(attic_between("02-28", "04-01")))
    deals: List<Deal> = [
      offered(bo, room, "02-28", "03-20", 500),
      offered(bo, room, "03-01", "03-20", 400),
    ]
    summer = Summer { ann, room, seekers: [bo], deals }
    expect summer.standings() == [:suggested, :passed_over(100)]
    wait(3h)
    expect summer.standings() == [:ruled_out(:passed), :suggested]
  })
}

test "of two offers that are alike, the earlier is suggested, and the other costs nothing"
    with scenarios {
  play(() => {
    ((ann, room), seekers) = (ann_and_attic(), ["cy", "bo"].map(name => joined(name)))
    deals = seekers.map(seeker => offered(seeker, room, "06-01", "06-10", 300))
    expect ann.send(Server.plans.for_room(room)).offers.map(it => (it.deal, it.standing))
      == [(deals[0], Standing.suggested), (deals[1], :passed_over(0))]
  })
}

test "only its tenant sees a room's plan" with scenarios {
  play(() => {
    summer = busy_summer()
    for outsider in [copy summer.seekers[0], signed_in("admin")] {
      expect outsider.send(Server.plans.for_room(summer.room)) fails e and e.kind is :not_found
    }
  })
}
