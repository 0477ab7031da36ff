import calls { ExportCall }
import server/scenarios { wait }
import ../share/span { dates }
import ./account { joined, signed_in }
import ./main { play, race }
import ./offers { ann_and_attic, newest_deal, offered, offering, repricing }
import ./rooms { attic_between }

with scenarios

pub fn accepting(deal: Deal) -> ExportCall<()> { Server.decisions.accept(Seen.of(deal)) }

pub fn withdrawing(deal: Deal) -> ExportCall<()> {
  Deal { id, stay, price, note, .. } = deal
  Server.decisions.withdraw(Seen.of(Withdrawal { id, stay, price, note }))
}

// The page promises an undo for an offer's first decline, and none for its second.
pub fn declining(deal: Deal, promised: Promise = :one_undo) -> ExportCall<()> {
  Server.decisions.decline(Seen.of(deal), promised)
}

pub fn undoing(deal: Deal) -> ExportCall<()> {
  Server.decisions.undo_decline(Seen.of(Deal { ..deal, status: :declined }))
}

pub fn canceling(deal: Deal) -> ExportCall<()> {
  Server.decisions.cancel(Seen.of(Deal { ..deal, status: :accepted }))
}

test "an accepted stay rules out those that clash with it, until it's canceled" {
  play(() => {
    ((ann, room), bo, cy) = (ann_and_attic(), joined("bo"), joined("cy"))
    first = offered(bo, room, "06-01", "06-10", 300)
    [overlapping, too_close, next] =
      ["06-09", "06-11", "06-12"].map(from => offered(cy, room, from, "06-20", 300)) else never
    ann.send(accepting(first))
    expect ann.send(accepting(overlapping)) fails e and e.message.contains("already taken")
    expect ann.send(accepting(too_close)) fails e and e.message.contains("time for cleaning")
    expect cy.send(offering(room, "06-02", "06-03", 50)) fails e and e.message.contains("taken")
    ann.send(accepting(next))

    bo.send(canceling(first))
    ann.send(canceling(next))
    ann.send(accepting(overlapping))
  })
}

test "a stay in one room doesn't block another room" {
  play(() => {
    ((ann, attic), bo) = (ann_and_attic(), joined("bo"))
    for room in [attic, ann.send(Server.rooms.post(attic_between("06-01", "07-01")))] {
      ann.send(accepting(offered(bo, room, "06-01", "06-10", 300)))
    }
  })
}

test "of four clashing offers that are accepted at once, just one gets the room" {
  play(() => {
    ((ann, room), bo) = (ann_and_attic(), joined("bo"))
    deals = ["06-10", "06-11", "06-12", "06-13"].map(to => offered(bo, room, "06-01", to, 300))
    racing = deals.map(deal => ann.new_call(accepting(deal)))
    simulate(only: [], () => { expect race(racing).count(has_worked => has_worked) == 1 })

    expect bo.send(Server.offers.mine()).count(it => it.deal.status is :accepted) == 1
  })
}

test "if an offer is accepted and withdrawn at once, whoever is second is refused" {
  play(() => {
    ((ann, room), bo) = (ann_and_attic(), joined("bo"))
    deal = offered(bo, room, "06-01", "06-10", 300)
    racing = [ann.new_call(accepting(deal)), bo.new_call(withdrawing(deal))]
    simulate(only: [], () => {
      [is_accepted, is_withdrawn] = race(racing) else never
      expect is_accepted != is_withdrawn
      expect newest_deal(bo).status == if is_accepted { :accepted } else { :withdrawn }
    })
  })
}

test "if an offer is accepted and repriced at once, the tenant never gets the new price" {
  play(() => {
    ((ann, room), bo) = (ann_and_attic(), joined("bo"))
    deal = offered(bo, room, "06-01", "06-10", 300)
    racing = [ann.new_call(accepting(deal)), bo.new_call(repricing(deal, 5))]
    simulate(only: [], () => {
      [is_accepted, is_repriced] = race(racing) else never
      expect is_accepted != is_repriced
      expect newest_deal(bo)
        == if is_accepted { Deal { ..deal, status: :accepted } } else { Deal { ..deal, price: 5 } }
    })
  })
}

test "an acceptance is saved once, even if the server crashes or its disk fails" {
  set_time_limit(5m)
  play(() => {
    ((ann, room), bo) = (ann_and_attic(), joined("bo"))
    rival = offered(bo, room, "06-05", "06-15", 300)
    deal = offered(bo, room, "06-01", "06-10", 300)
    same_call = ann.with_header("idempotency-key", "k1")
    _ = simulate(() => same_call.post_call(accepting(deal)))
    same_call.send(accepting(deal))
    expect newest_deal(bo).status is :accepted
    expect ann.send(accepting(rival)) fails e and e.message.contains("already taken")
  })
}

test "a decision from an old screen is told what has happened since" {
  play(() => {
    ((ann, room), bo) = (ann_and_attic(), joined("bo"))
    withdrawn = offered(bo, room, "06-01", "06-10", 300)
    bo.send(withdrawing(withdrawn))
    expect ann.send(accepting(withdrawn)) fails e and e.message == "That offer has been withdrawn."

    declined = offered(bo, room, "06-01", "06-10", 300)
    ann.send(declining(declined))
    expect ann.send(accepting(declined)) fails e and e.message == "That offer has been declined."

    accepted = offered(bo, room, "06-01", "06-10", 300)
    ann.send(accepting(accepted))
    expect bo.send(withdrawing(accepted)) fails e and e.message.contains("already been accepted")
    expect ann.send(declining(accepted)) fails e and e.message.contains("already been accepted")
  })
}

test "a withdrawal is refused if the price has changed, and may still come with a status" {
  play(() => {
    ((_, room), bo) = (ann_and_attic(), joined("bo"))
    deal = offered(bo, room, "06-01", "06-10", 300)
    expect bo.send(withdrawing(Deal { ..deal, price: 301 })) fails e
      and e.code == "changed_elsewhere"

    // This is how the page used to send it.
    whole_deal = bo.post_call(Server.offers.mine()).json_at("0.deal")
    expect whole_deal.contains(`"status":"waiting"`)
    expect bo.post("/_calls/decisions/withdraw", "\{\"seen\":{whole_deal}}").status() == 200
    expect newest_deal(bo).status is :withdrawn
  })
}

test "nobody decides for someone else, or on dates or a price that they've made up" {
  play(() => {
    ((ann, room), bo, admin) = (ann_and_attic(), joined("bo"), signed_in("admin"))
    deal = offered(bo, room, "06-01", "06-10", 300)
    for (user, call) in [
      (copy bo, accepting(deal)),
      (copy bo, declining(deal)),
      (copy ann, withdrawing(deal)),
      (copy admin, accepting(deal)),
    ] {
      expect user.send(call) fails e and e.kind is :not_found
    }

    for forged in [Deal { ..deal, price: 900 }, Deal { ..deal, stay: dates("07-01", "07-02") }] {
      expect ann.send(accepting(forged)) fails e and e.code == "changed_elsewhere"
    }

    expect bo.send(canceling(deal)) fails e and e.message == "That offer hasn't been accepted."
    ann.send(accepting(deal))
    expect admin.send(canceling(deal)) fails e and e.kind is :not_found
  })
}

test "once its day has passed, a stay can't be offered, accepted or canceled" {
  play(() => {
    (ann, bo) = (joined("ann"), joined("bo"))
    room = ann.send(Server.rooms.post(attic_between("02-28", "04-01")))
    (short, long) =
      (offered(bo, room, "02-28", "03-01", 30), offered(bo, room, "02-28", "03-09", 300))
    ann.send(accepting(short))
    wait(3h)
    expect ann.send(accepting(long)) fails e and e.message.contains("already passed")
    expect bo.send(offering(room, "02-28", "03-05", 90)) fails e and e.message.contains("passed")
    expect ann.send(canceling(short)) fails e and e.message.contains("That stay is over")
    expect bo.send(canceling(short)) fails e and e.message.contains("Contact the tenant")
  })
}
