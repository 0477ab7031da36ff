// Undoing a decline. The offers are those of `busy_summer`.
import calls { Edit }
import tasks
import server/scenarios { checkpoint, kill, start, wait }
import ./account { joined, signed_in }
import ./counters { agreeing, counter_to, countered_flo }
import ./decisions { accepting, canceling, declining, undoing, withdrawing }
import ./main { play, skip_to }
import ./offers { Deal, ann_and_attic, newest_deal, offered, offering }
import ./people { id_of, invited }
import ./plans { Summer, Totals, busy_summer }
import ./rooms { attic, attic_between, RoomDetails }

with scenarios

test "an undone offer waits as it was, counts in the best total, and can be accepted" {
  play(() => {
    summer = busy_summer()
    Summer { ann, seekers, deals, .. } = summer
    standings = summer.standings()
    ann.send(declining(deals[3]))
    expect summer.standings()[0] is :suggested and summer.totals().suggested == 2_100

    ann.send(undoing(deals[3]))
    expect summer.standings() == standings and newest_deal(seekers[3]) == deals[3]
    expect summer.totals() == Totals { rent: 2_700, accepted: 0, suggested: 2_450 }
    expect ann.send(undoing(deals[3])) fails e and e.message == "That offer is already waiting."
    ann.send(accepting(deals[3]))
    expect summer.totals().accepted == 920
  })
}

test "an offer that no longer fits comes back ruled out" {
  play(() => {
    summer = busy_summer()
    Summer { ann, seekers, deals, .. } = summer
    for call in [declining(deals[4]), accepting(deals[2]), undoing(deals[4])] { ann.send(call) }
    expect newest_deal(seekers[4]) == deals[4] and summer.standings()[4] == :ruled_out(:taken)
    expect summer.totals() == Totals { rent: 2_700, accepted: 840, suggested: 1_610 }

    seekers[2].send(canceling(deals[2]))
    expect summer.totals() == Totals { rent: 2_700, accepted: 0, suggested: 2_100 }
    ann.send(accepting(deals[4]))
  })
}

test "an offer whose check-in has passed comes back ruled out, with its note" {
  play(() => {
    (ann, bo) = (joined("ann"), joined("bo"))
    room = ann.send(Server.rooms.post(attic_between("02-28", "04-01")))
    _ = bo.send(offering(room, "02-28", "03-20", 500, note: "With my parrot."))
    deal = newest_deal(bo)
    ann.send(declining(deal))
    skip_to("03-01", 13h)
    ann.send(undoing(deal))
    expect bo.send(Server.offers.mine()).map(it => (it.deal, it.obstacle))
      == [(deal, some(:passed))]
  })
}

test "an undo lasts for 24 hours, through a restart, and an offer gets just one" {
  play(() => {
    Summer { ann, deals, .. } = busy_summer()

    // Ed's is first, so that it's saved at 10:00 to the millisecond.
    skip_to("03-01", 10h)
    for i in [3, 1] { ann.send(declining(deals[i])) }
    kill()
    start([])
    skip_to("03-02", 9h + 59m)
    ann.send(undoing(deals[1]))
    skip_to("03-02", 10h)
    expect ann.send(undoing(deals[3])) fails e
      and e.message == "It's too late to undo that decline."
    ann.send(declining(deals[1]))
    expect ann.send(undoing(deals[1])) fails e and e.message.contains("already had its one undo")
  })
}

test "only the tenant undoes a decline, and nobody undoes a withdrawal or a cancellation" {
  play(() => {
    Summer { ann, seekers, deals, .. } = busy_summer()
    ann.send(declining(deals[3]))
    for other in [
      copy seekers[3],
      copy seekers[2],
      invited("clerk", :staff).0,
      signed_in("admin"),
    ] {
      expect other.send(undoing(deals[3])) fails e and e.kind is :not_found
    }

    // An earlier decline of the same offer makes no difference.
    if each(false, true) {
      for i in [1, 2] {
        for call in [declining(deals[i]), undoing(deals[i])] { ann.send(call) }
      }
    }

    seekers[1].send(withdrawing(deals[1]))
    ann.send(accepting(deals[2]))
    seekers[2].send(canceling(deals[2]))
    expect ann.send(undoing(deals[1])) fails e and e.message == "That offer has been withdrawn."
    expect ann.send(undoing(deals[2])) fails e and e.message == "That stay has been canceled."
    expect ann.send(undoing(Deal { ..deals[3], price: 2_000 })) fails e
      and e.code == "changed_elsewhere"
  })
}

test "an undo is refused while its seeker has another offer waiting for the same dates" {
  play(() => {
    Summer { ann, room, seekers, deals } = busy_summer()
    ann.send(declining(deals[3]))
    higher = offered(seekers[3], room, "08-09", "09-01", 950)
    expect ann.send(undoing(deals[3])) fails e and e.message.contains("same dates")
    seekers[3].send(withdrawing(higher))

    // Other dates don't stop it, and nor do the same dates in another room.
    _ = offered(seekers[3], room, "08-10", "09-01", 950)
    _ = offered(seekers[3], ann.send(Server.rooms.post(attic())), "08-09", "09-01", 950)
    ann.send(undoing(deals[3]))
    expect seekers[3].send(Server.offers.mine()).last()?.deal == deals[3]
  })
}

test "an undo is refused while the area is different, but works off the board or taken down" {
  play(() => {
    summer = busy_summer()
    Summer { ann, room, deals, .. } = summer
    for deal in deals { ann.send(declining(deal)) }
    moved = RoomDetails { ..attic(), area: "Fresno" }
    _ = ann.send(Server.rooms.update(room, Edit.of(attic(), moved)))
    expect ann.send(undoing(deals[3])) fails e and e.message.contains("“{attic().area}”")

    _ = ann.send(Server.rooms.update(room, Edit.of(moved, attic())))
    ann.send(Server.rooms.set_listed(room, false))
    ann.send(undoing(deals[3]))
    expect summer.totals().suggested == 920
    signed_in("admin").send(Server.rooms.take_down(room))
    ann.send(undoing(deals[1]))
    expect summer.totals().suggested == 1_610
  })
}

test "an undo is refused while its seeker is disabled" {
  play(() => {
    (summer, admin) = (busy_summer(), signed_in("admin"))
    Summer { ann, deals, .. } = summer
    for i in [1, 3] { ann.send(declining(deals[i])) }
    admin.send(Server.people.set_disabled(id_of(admin, "Ed"), true))
    expect ann.send(undoing(deals[3])) fails e and e.message.contains("account is disabled")
    ann.send(undoing(deals[1]))
    expect summer.totals().suggested == 2_100

    admin.send(Server.people.set_disabled(id_of(admin, "Ed"), false))
    expect summer.standings()[3] is :ended
    ann.send(undoing(deals[3]))
    expect summer.totals().suggested == 2_450
  })
}

test "an undone offer keeps its place in ties" {
  play(() => {
    summer = busy_summer()
    _ = offered(joined("Gus"), summer.room, "08-09", "09-01", 920)
    summer.ann.send(declining(summer.deals[3]))
    expect summer.standings()[5] is :suggested
    summer.ann.send(undoing(summer.deals[3]))
    expect summer.standings()[3] is :suggested and summer.standings()[5] == :passed_over(0)
  })
}

test "a seeker's tenth offer can be undone, since it already counts" {
  play(() => {
    Summer { ann, room, seekers, deals } = busy_summer()
    ann.send(declining(deals[3]))
    for day in 11..20 { _ = offered(seekers[3], room, "08-{day}", "09-01", 500) }
    expect offered(seekers[3], room, "08-20", "09-01", 500) fails e
      and e.message.contains("most allowed")
    ann.send(undoing(deals[3]))
  })
}

test "an undo doesn't bring back a counter, which still counts toward the five" {
  play(() => {
    summer = busy_summer()
    (proposal, flo) = (countered_flo(summer), summer.seekers[4])
    for call in [declining(summer.deals[4]), undoing(summer.deals[4])] { summer.ann.send(call) }
    expect counter_to(flo) is none
    expect flo.send(agreeing(proposal)) fails e and e.message == "That counter-offer has ended."
    expect countered_flo(summer).number == 2
  })
}

test "a decline that was promised an undo is refused once that's spent, and mails nobody" {
  play(() => {
    Summer { ann, seekers, deals, .. } = busy_summer()
    for call in [declining(deals[3], :one_undo), undoing(deals[3])] { ann.send(call) }
    wait(15s)
    since = checkpoint()
    expect ann.send(declining(deals[3], :one_undo)) fails e and e.code == "no_undo_left"
    wait(15s)
    expect newest_deal(seekers[3]) == deals[3] and since.outgoing_calls("MAIL").is_empty()
  })
}

type Rival = same_undo | same_dates | moving | disabling

test "if an undo races with something that would stop it, no offer is left waiting wrongly" {
  play(() => {
    ((ann, room), bo, admin) = (ann_and_attic(), joined("bo"), signed_in("admin"))
    (deal, rival) = (offered(bo, room, "06-01", "06-10", 300), each(Rival.all))
    ann.send(declining(deal))
    moved = RoomDetails { ..attic(), area: "Fresno" }
    other_call = match rival {
      :same_undo => ann.new_call(undoing(deal))
      :same_dates => bo.new_call(offering(room, "06-01", "06-10", 350))
      :moving => ann.new_call(Server.rooms.update(room, Edit.of(attic(), moved)))
      :disabling => admin.new_call(Server.people.set_disabled(id_of(admin, "bo"), true))
    }

    racing = [ann.new_call(undoing(deal)), other_call]
    simulate(only: [], () => {
      has_worked = tasks.map_index(2, i => racing[i].send().status() == 200)
      plan = ann.send(Server.plans.for_room(room))
      waiting = plan.offers.count(it => it.deal.status is :waiting)
      expect if rival is :disabling { has_worked[1] } else { has_worked[0] != has_worked[1] }
      expect waiting == if rival is :disabling or plan.listing.area == "Fresno" { 0 } else { 1 }
    })
  })
}

test "an undo is saved whole and once, even if the server crashes or its disk fails" {
  set_time_limit(5m)
  play(() => {
    ((ann, room), bo) = (ann_and_attic(), joined("bo"))
    deal = offered(bo, room, "06-01", "06-10", 300)
    ann.send(declining(deal))
    same_call = ann.with_header("idempotency-key", "k1")
    _ = simulate(() => same_call.post_call(undoing(deal)))
    same_call.send(undoing(deal))
    expect newest_deal(bo) == deal
    ann.send(declining(deal))
    expect ann.send(undoing(deal)) fails e and e.message.contains("already had its one undo")
  })
}
