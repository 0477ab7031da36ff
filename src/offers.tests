import calls { ExportCall }
import server/scenarios { TestClient }
import ../share/span { dates, day }
import ./account { joined }
import ./decisions { accepting, withdrawing }
import ./main { play }
import ./rooms { attic }

pub fn offering(
  room_id: Str,
  check_in: Str,
  check_out: Str,
  price: Price,
  note: Str = "",
) -> ExportCall<Text> {
  Server.offers.make(room_id, NewOffer {
    check_in: day(check_in),
    check_out: day(check_out),
    price,
    note,
  })
}

// Makes an offer, and returns it as both sides then see it.
pub fn offered(
  seeker: TestClient,
  room_id: Str,
  check_in: Str,
  check_out: Str,
  price: Price,
) -> Deal {
  _ = seeker.send(offering(room_id, check_in, check_out, price))
  newest_deal(seeker)
}

pub fn repricing(deal: Deal, price: Price, note: Str = "") -> ExportCall<PriceAndNote> {
  was = PriceAndNote { price: deal.price, note: "" }
  Server.offers.revise(deal.id, Edit.of(was, PriceAndNote { price, note }))
}

pub fn newest_deal(seeker: TestClient) -> Deal { copy seeker.send(Server.offers.mine())[0].deal }

// Returns Ann, and the id of the room that she has posted.
pub fn ann_and_attic() -> (TestClient, Text) {
  ann = joined("ann")
  (copy ann, ann.send(Server.rooms.post(attic())))
}

test "a seeker's list has just their own offers, newest first" with scenarios {
  play(() => {
    ((ann, room), bo, cy) = (ann_and_attic(), joined("bo"), joined("cy"))
    _ = offered(bo, room, "06-01", "06-10", 300)
    _ = offered(cy, room, "06-01", "06-10", 350)
    _ = offered(bo, room, "06-05", "09-01", 2_000.50)
    expect bo.send(Server.offers.mine()).map(it => "{it.deal.price}") == ["2000.50", "300.00"]
    expect ann.send(Server.offers.mine()).is_empty()
  })
}

test "an offer that makes no sense is refused, with the reason" with scenarios {
  play(() => {
    ((ann, room), bo) = (ann_and_attic(), joined("bo"))
    _ = offered(bo, room, "06-01", "06-10", 300)
    for (check_in, check_out, reason) in [
      ("06-10", "06-10", "after the check-in"),
      ("05-31", "06-10", "isn't empty"),
      ("08-20", "09-02", "isn't empty"),
      ("06-01", "06-10", "already have an offer"),
    ] {
      expect bo.send(offering(room, check_in, check_out, 300)) fails e
        and e.message.contains(reason)
    }

    expect ann.send(offering(room, "06-01", "06-10", 300)) fails e and e.kind is :forbidden
    expect bo.send(offering("nowhere", "06-01", "06-10", 300)) fails e and e.kind is :not_found
  })
}

test "a seeker gets ten offers for a room, and a room two hundred that are open" {
  (stay, other) = (dates("06-01", "06-10"), dates("07-01", "07-10"))
  calendar = Calendar { empty: dates("06-01", "09-01"), cleaning_days: 0, taken: [], today: 0 }
  withdrawn = Offer { room_id: "attic", seeker_id: "bo", stay, status: :withdrawn }
  check_limits(List.filled(9, withdrawn), calendar, "bo", stay)
  expect check_limits(List.filled(10, withdrawn), calendar, "bo", stay) fails _

  waiting = Offer { room_id: "attic", seeker_id: "cy", stay: other }
  check_limits(List.filled(199, waiting), calendar, "bo", stay)
  expect check_limits(List.filled(200, waiting), calendar, "bo", stay) fails _
  check_limits(List.filled(200, waiting), Calendar { ..calendar, taken: [other] }, "bo", stay)
}

test "a room stops at five hundred waiting offers, since those that are ruled out can come back" {
  (stay, other) = (dates("08-01", "08-10"), dates("07-01", "07-10"))
  summer = Calendar { empty: dates("06-01", "09-01"), cleaning_days: 0, taken: [], today: 0 }
  calendar = each(Calendar { ..summer, taken: [other] }, Calendar { ..summer, empty: stay })
  waiting = Offer { room_id: "attic", seeker_id: "cy", stay: other }
  check_limits(List.filled(499, waiting), calendar, "bo", stay)
  expect check_limits(List.filled(500, waiting), calendar, "bo", stay) fails _

  // These can't come back.
  check_limits(List.filled(500, Offer { ..waiting, status: :declined }), calendar, "bo", stay)
  check_limits(List.filled(500, waiting), Calendar { ..summer, today: other.start + 1 }, "bo", stay)
}

test "offers that have ended count toward a seeker's ten, but only for that room" with scenarios {
  play(() => {
    ((ann, room), bo) = (ann_and_attic(), joined("bo"))
    for _ in 0..10 {
      bo.send(withdrawing(offered(bo, room, "06-01", "06-10", 300)))
    }

    expect bo.send(offering(room, "06-01", "06-10", 300)) fails e
      and e.message.contains("the most allowed")
    expect bo.send(offering(ann.send(Server.rooms.post(attic())), "06-01", "06-10", 300)) succeeds
  })
}

test "only its seeker can change a price, and not once it's accepted" with scenarios {
  play(() => {
    ((ann, room), bo) = (ann_and_attic(), joined("bo"))
    deal = offered(bo, room, "06-01", "06-10", 300)
    expect ann.send(repricing(deal, 900)) fails e and e.kind is :not_found
    ann.send(accepting(deal))
    expect bo.send(repricing(deal, 1)) fails e and e.message.contains("already been accepted")
  })
}
