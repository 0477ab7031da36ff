// Undoing a decline. The offers are those of `busy_summer`.
import calls { Edit }
import server/scenarios { checkpoint, kill, start, wait }
import ../share/totals { Totals }
import ./account { joined, signed_in }
import ./counters { agreeing, counter_to, countered_flo }
import ./decisions { accepting, canceling, declining, undoing, withdrawing }
import ./disabling { set_disabled }
import ./mailbox { mail_since }
import ./main { play, race, skip_to }
import ./offers { Deal, ann_and_attic, newest_deal, offered, offering }
import ./people { id_of, invited }
import ./plans { plan_of, planned, standings_in }
import ./rooms { attic, attic_between, RoomDetails }
import ./summers { BusySummer, busy_summer }

with scenarios

test "an undone offer waits as it was, counts in the best total, and can be accepted" {
  play(() => {
    BusySummer { ann, room, ed, bo_offer, ed_offer, .. } = busy_summer()
    standings = standings_in(ann, room)
    ann.send(declining(ed_offer))
    expect planned(ann, room, bo_offer).standing is :suggested
      and plan_of(ann, room).totals.suggested == 2_100

    ann.send(undoing(ed_offer))
    expect standings_in(ann, room) == standings and newest_deal(ed) == ed_offer
    expect plan_of(ann, room).totals == Totals { rent: 2_700, accepted: 0, suggested: 2_450 }
    expect ann.send(undoing(ed_offer)) fails e and e.message == "That offer is already waiting."
    ann.send(accepting(ed_offer))
    expect plan_of(ann, room).totals.accepted == 920
  })
}

test "an offer that no longer fits comes back ruled out" {
  play(() => {
    BusySummer { ann, room, di, flo, di_offer, flo_offer, .. } = busy_summer()
    for call in [declining(flo_offer), accepting(di_offer), undoing(flo_offer)] { ann.send(call) }
    expect newest_deal(flo) == flo_offer
      and planned(ann, room, flo_offer).standing == :ruled_out(:taken)
    expect plan_of(ann, room).totals == Totals { rent: 2_700, accepted: 840, suggested: 1_610 }

    di.send(canceling(di_offer))
    expect plan_of(ann, room).totals == Totals { rent: 2_700, accepted: 0, suggested: 2_100 }
    ann.send(accepting(flo_offer))
  })
}

test "an offer whose check-in has passed comes back ruled out, with its note" {
  play(() => {
    (ann, bo) = (joined("ann"), joined("bo"))
    room = ann.send(Server.rooms.post(attic_between("02-28", "04-01")))
    _ = bo.send(offering(room, "02-28", "03-20", 500, note: "With my parrot."))
    deal = newest_deal(bo)
    ann.send(declining(deal))
    skip_to("03-01", 13h)
    ann.send(undoing(deal))
    expect bo.send(Server.offers.mine()).map(it => (it.deal, it.obstacle))
      == [(deal, some(:passed))]
  })
}

test "an undo lasts for 24 hours, through a restart, and an offer gets just one" {
  play(() => {
    BusySummer { ann, cy_offer, ed_offer, .. } = busy_summer()

    // Ed's is first, so that it's saved at 10:00 to the millisecond.
    skip_to("03-01", 10h)
    for deal in [ed_offer, cy_offer] { ann.send(declining(deal)) }
    kill()
    start([])
    skip_to("03-02", 9h + 59m)
    ann.send(undoing(cy_offer))
    skip_to("03-02", 10h)
    expect ann.send(undoing(ed_offer)) fails e
      and e.message == "It's too late to undo that decline."
    ann.send(declining(cy_offer, :no_undo))
    expect ann.send(undoing(cy_offer)) fails e and e.message.contains("already had its one undo")
  })
}

test "only the tenant undoes a decline, and nobody undoes a withdrawal or a cancellation" {
  play(() => {
    BusySummer { ann, cy, di, ed, cy_offer, di_offer, ed_offer, .. } = busy_summer()
    ann.send(declining(ed_offer))
    for other in [copy ed, copy di, invited("clerk", :staff).0, signed_in("admin")] {
      expect other.send(undoing(ed_offer)) fails e and e.kind is :not_found
    }

    // An earlier decline of the same offer makes no difference.
    if each(false, true) {
      for deal in [cy_offer, di_offer] {
        for call in [declining(deal), undoing(deal)] { ann.send(call) }
      }
    }

    cy.send(withdrawing(cy_offer))
    ann.send(accepting(di_offer))
    di.send(canceling(di_offer))
    expect ann.send(undoing(cy_offer)) fails e and e.message == "That offer has been withdrawn."
    expect ann.send(undoing(di_offer)) fails e and e.message == "That stay has been canceled."
    expect ann.send(undoing(Deal { ..ed_offer, price: 2_000 })) fails e
      and e.code == "changed_elsewhere"
  })
}

test "an undo is refused while its seeker has another offer waiting for the same dates" {
  play(() => {
    BusySummer { ann, room, ed, ed_offer, .. } = busy_summer()
    ann.send(declining(ed_offer))
    higher = offered(ed, room, "08-09", "09-01", 950)
    expect ann.send(undoing(ed_offer)) fails e and e.message.contains("same dates")
    ed.send(withdrawing(higher))

    // Other dates don't stop it, and nor do the same dates in another room.
    _ = offered(ed, room, "08-10", "09-01", 950)
    _ = offered(ed, ann.send(Server.rooms.post(attic())), "08-09", "09-01", 950)
    ann.send(undoing(ed_offer))
    expect ed.send(Server.offers.mine()).last()?.deal == ed_offer
  })
}

test "an undo is refused while the area is different, but works off the board or taken down" {
  play(() => {
    BusySummer { ann, room, cy_offer, ed_offer, all_offers, .. } = busy_summer()
    for deal in all_offers { ann.send(declining(deal)) }
    moved = RoomDetails { ..attic(), area: "Fresno" }
    _ = ann.send(Server.rooms.update(room, Edit.of(attic(), moved)))
    expect ann.send(undoing(ed_offer)) fails e and e.message.contains("“{attic().area}”")

    _ = ann.send(Server.rooms.update(room, Edit.of(moved, attic())))
    ann.send(Server.rooms.set_listed(room, false))
    ann.send(undoing(ed_offer))
    expect plan_of(ann, room).totals.suggested == 920
    signed_in("admin").send(Server.rooms.take_down(room))
    ann.send(undoing(cy_offer))
    expect plan_of(ann, room).totals.suggested == 1_610
  })
}

test "an undo is refused while its seeker is disabled" {
  play(() => {
    BusySummer { ann, room, cy_offer, ed_offer, .. } = busy_summer()
    for deal in [cy_offer, ed_offer] { ann.send(declining(deal)) }
    set_disabled("Ed", true)
    expect ann.send(undoing(ed_offer)) fails e and e.message.contains("account is disabled")
    ann.send(undoing(cy_offer))
    expect plan_of(ann, room).totals.suggested == 2_100

    set_disabled("Ed", false)
    expect planned(ann, room, ed_offer).standing is :ended
    ann.send(undoing(ed_offer))
    expect plan_of(ann, room).totals.suggested == 2_450
  })
}

test "an undone offer keeps its place in ties" {
  play(() => {
    BusySummer { ann, room, ed_offer, .. } = busy_summer()
    gus_offer = offered(joined("Gus"), room, "08-09", "09-01", 920)
    ann.send(declining(ed_offer))
    expect planned(ann, room, gus_offer).standing is :suggested
    ann.send(undoing(ed_offer))
    expect planned(ann, room, ed_offer).standing is :suggested
    expect planned(ann, room, gus_offer).standing == :passed_over(0)
  })
}

test "a seeker's tenth offer can be undone, since it already counts" {
  play(() => {
    BusySummer { ann, room, ed, ed_offer, .. } = busy_summer()
    ann.send(declining(ed_offer))
    for day in 11..20 { _ = offered(ed, room, "08-{day}", "09-01", 500) }
    expect offered(ed, room, "08-20", "09-01", 500) fails e and e.message.contains("most allowed")
    ann.send(undoing(ed_offer))
  })
}

test "an undo doesn't bring back a counter, which still counts toward the five" {
  play(() => {
    BusySummer { ann, flo, flo_offer, .. } = busy_summer()
    proposal = countered_flo(ann, flo)
    for call in [declining(flo_offer), undoing(flo_offer)] { ann.send(call) }
    expect counter_to(flo) is none
    expect flo.send(agreeing(proposal)) fails e and e.message == "That counter-offer has ended."
    expect countered_flo(ann, flo).number == 2
  })
}

test "a decline that was promised an undo is refused once that's spent, and mails nobody" {
  play(() => {
    BusySummer { ann, ed, ed_offer, .. } = busy_summer()
    for call in [declining(ed_offer), undoing(ed_offer)] { ann.send(call) }
    wait(15s)
    since = checkpoint()
    expect ann.send(declining(ed_offer, :one_undo)) fails e and e.code == "no_undo_left"
    wait(15s)
    expect newest_deal(ed) == ed_offer and mail_since(since).is_empty()
  })
}

test "a first decline has its undo even if none was promised" {
  play(() => {
    BusySummer { ann, ed, ed_offer, .. } = busy_summer()
    for call in [declining(ed_offer, :no_undo), undoing(ed_offer)] { ann.send(call) }
    expect newest_deal(ed) == ed_offer
  })
}

type Rival = same_undo | same_dates | moving | disabling

test "if an undo races with something that would stop it, no offer is left waiting wrongly" {
  play(() => {
    ((ann, room), bo, admin) = (ann_and_attic(), joined("bo"), signed_in("admin"))
    (deal, rival) = (offered(bo, room, "06-01", "06-10", 300), each(Rival.all))
    ann.send(declining(deal))
    moved = RoomDetails { ..attic(), area: "Fresno" }
    other_call = match rival {
      :same_undo => ann.new_call(undoing(deal))
      :same_dates => bo.new_call(offering(room, "06-01", "06-10", 350))
      :moving => ann.new_call(Server.rooms.update(room, Edit.of(attic(), moved)))
      :disabling => admin.new_call(Server.people.set_disabled(id_of(admin, "bo"), true))
    }

    racing = [ann.new_call(undoing(deal)), other_call]
    simulate(only: [], () => {
      [is_undone, has_rival_worked] = race(racing) else never
      plan = plan_of(ann, room)
      waiting = plan.offers.count(it => it.deal.status is :waiting)
      expect if rival is :disabling { has_rival_worked } else { is_undone != has_rival_worked }
      expect waiting == if rival is :disabling or plan.listing.area == "Fresno" { 0 } else { 1 }
    })
  })
}

test "an undo is saved whole and once, even if the server crashes or its disk fails" {
  set_time_limit(5m)
  play(() => {
    ((ann, room), bo) = (ann_and_attic(), joined("bo"))
    deal = offered(bo, room, "06-01", "06-10", 300)
    ann.send(declining(deal))
    same_call = ann.with_header("idempotency-key", "k1")
    _ = simulate(() => same_call.post_call(undoing(deal)))
    same_call.send(undoing(deal))
    expect newest_deal(bo) == deal
    ann.send(declining(deal, :no_undo))
    expect ann.send(undoing(deal)) fails e and e.message.contains("already had its one undo")
  })
}
