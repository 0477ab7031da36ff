// This plays the whole server in two worlds, so it also covers what the proofs leave out: the
// routes that they don't name, who each route takes the caller to be, and what a new offer is
// answered.
import server/scenarios { Reply, TestClient, anonymous }
import server/two_worlds
import ../share/money { Price }
import ../share/span { dates }
import ./account { joined, signed_in }
import ./counters { agreeing, countering, proposal_to, taking_back, turning_down }
import ./decisions { accepting, canceling, declining, undoing, withdrawing }
import ./main { play }
import ./offers { ann_and_attic, newest_deal, offered, offering, repricing }
import ./people { invited }
import ./rooms { attic }

// Leaves Bo with an offer at each stage, all with this price and note. The oldest is accepted, and
// the newest is waiting.
fn offer_at_each_stage(
  ann: TestClient,
  bo: TestClient,
  room: Str,
  price: Price,
  note: Str,
) -> Reply {
  _ = bo.send(offering(room, "07-01", "07-10", price, note: note))
  ann.send(accepting(newest_deal(bo)))

  _ = bo.send(offering(room, "08-01", "08-10", price, note: note))
  ann.send(accepting(newest_deal(bo)))
  bo.send(canceling(newest_deal(bo)))

  _ = bo.send(offering(room, "08-01", "08-09", price, note: note))
  ann.send(declining(newest_deal(bo)))

  _ = bo.send(offering(room, "08-02", "08-09", price, note: note))
  ann.send(declining(newest_deal(bo)))
  ann.send(undoing(newest_deal(bo)))

  _ = bo.send(offering(room, "08-01", "08-08", price, note: note))
  bo.send(withdrawing(newest_deal(bo)))

  _ = bo.send(offering(room, "08-03", "08-08", price, note: note))
  ann.send(declining(newest_deal(bo)))
  bo.send(withdrawing(newest_deal(bo)))

  _ = bo.send(offering(room, "08-01", "08-07", price, note: note))
  ann.send(countering(newest_deal(bo), "06-20", "06-25", price, note: note))
  bo.send(agreeing(proposal_to(bo)))

  _ = bo.send(repricing(offered(bo, room, "08-20", "08-30", 350), price, note: note))
  bo.post_call(offering(room, "06-01", "06-10", price, note: note))
}

// Cy has a rival to each of Bo's offers, which is higher in one world and lower in the other. She's
// also a tenant whom Bo has made an offer to, and has a stay of her own with Ann.
test "no stage of an offer gives away its price or its note, even to a right guess" with scenarios {
  set_time_limit(10m)
  two_worlds.run(play, worlds => {
    ((ann, room), bo, cy, admin) = (ann_and_attic(), joined("bo"), joined("cy"), signed_in("admin"))
    for (from, to) in [
      ("06-05", "06-15"), ("07-05", "07-15"), ("08-05", "08-15"), ("08-25", "09-01"),
    ] {
      _ = offered(cy, room, from, to, 400)
    }

    _ = worlds.secretly_either(
      owner: bo,
      outsiders: [copy cy, copy admin, anonymous()],
      () => offer_at_each_stage(ann, bo, room, 300, ""),
      () => offer_at_each_stage(ann, bo, room, 500, "A skylight would suit my parrot."),
    )

    for secret in bo.send(Server.offers.mine()) {
      guess = Deal { ..secret.deal, price: 300, note: "" }
      for outsider in [copy cy, copy admin] {
        _ = outsider.post_call(repricing(guess, 1))
        for call in [
          accepting(guess),
          declining(guess, :one_undo),
          declining(guess, :no_undo),
          undoing(guess),
          withdrawing(guess),
          canceling(guess),
        ] {
          _ = outsider.post_call(call)
        }
      }
    }

    _ = invited("di")  // This has a visitor set a password, with a code that works.
    _ = cy.post_call(offering(room, "07-01", "07-10", 400))
    _ = cy.send(repricing(offered(cy, room, "06-01", "06-10", 400), 450))
    ann.send(accepting(offered(cy, room, "07-20", "07-25", 400)))
    ann.send(countering(offered(cy, room, "06-02", "06-09", 400), "06-01", "06-10", 400))
    cy.send(turning_down(proposal_to(cy)))
    to_cy = offered(bo, cy.send(Server.rooms.post(attic())), "06-01", "06-10", 200)
    for outsider in [copy cy, copy admin, anonymous()] {
      _ = outsider.post_call(Server.board.search(Wanted { words: "parrot" }, 1))
      _ = outsider.post_call(Server.plans.total_around(to_cy.id, dates("08-15", "08-16")))
    }
  })
}

// Leaves Bo's newest offer with its third counter open, on the dates that Cy wants.
fn counter_thrice(ann: TestClient, bo: TestClient) -> Reply {
  counter = countering(newest_deal(bo), "07-01", "07-10", 500, note: "How about July?")
  ann.send(counter)
  ann.send(taking_back(proposal_to(bo)))
  ann.send(counter)
  bo.send(turning_down(proposal_to(bo)))
  ann.post_call(counter)
}

test "nobody else can tell that an offer has been countered, even by a right guess" with scenarios {
  set_time_limit(10m)
  two_worlds.run(play, worlds => {
    ((ann, room), bo, cy, admin) = (ann_and_attic(), joined("bo"), joined("cy"), signed_in("admin"))
    (rival, deal) =
      (offered(cy, room, "07-01", "07-10", 400), offered(bo, room, "06-01", "06-10", 300))
    _ = worlds.secretly(
      owner: ann,
      outsiders: [copy cy, copy admin, anonymous()],
      () => counter_thrice(ann, bo),
    )

    stay = dates("07-01", "07-10")
    guess = counters.CounterProposal {
      offer_id: deal.id,
      number: 3,
      stay,
      price: 500,
      note: "How about July?",
    }

    for outsider in [copy cy, copy admin, anonymous()] {
      for id in [rival.id, deal.id] { _ = outsider.post_call(Server.plans.total_around(id, stay)) }
      _ = outsider.post_call(countering(deal, "07-01", "07-10", 1))
      for call in [agreeing(guess), turning_down(guess), taking_back(guess)] {
        _ = outsider.post_call(call)
      }
    }

    _ = invited("di")
    _ = cy.post_call(offering(room, "07-02", "07-10", 400))
    ann.send(countering(newest_deal(cy), "07-01", "07-10", 450))
    cy.send(agreeing(proposal_to(cy)))
  })
}
