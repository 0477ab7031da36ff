import server/scenarios { TestClient, wait }
import ../share/calendar { CleaningDays }
import ../share/span { dates }
import ./account { joined }
import ./counters { countered_flo, taking_back }
import ./decisions { accepting, declining }
import ./main { play }
import ./offers { offered }
import ./planner { Bid }
import ./plans { plan_of, planned }
import ./rooms { RoomDetails, attic, attic_between }
import ./summers { BusySummer, QuietSummer, busy_summer }

// Each tip in a room's plan, and whose offer it's for.
fn tips_in(tenant: TestClient, room_id: Str) -> List<(Text, Tip)> {
  plan_of(tenant, room_id).offers.filter_map(it => (it.seeker_name, try it.tip))
}

fn tip_of(check_in: Str, check_out: Str, price: Price, gain: Dollars) -> Tip {
  Tip { stay: dates(check_in, check_out), price, gain }
}

// Al offers for June and Bo for July, which leaves no time to clean.
fn back_to_back(cleaning_days: CleaningDays, june: Price, july: Price) -> QuietSummer {
  (ann, al, bo) = (joined("ann"), joined("al"), joined("bo"))
  room = ann.send(Server.rooms.post(RoomDetails { ..attic(), cleaning_days }))
  al_offer = offered(al, room, "06-01", "07-01", june)
  bo_offer = offered(bo, room, "07-01", "08-01", july)
  QuietSummer { ann, room, al, bo, al_offer, bo_offer }
}

test "an offer has a tip only while it has no open counter, and has one left" with scenarios {
  play(() => {
    BusySummer { ann, room, flo, .. } = busy_summer()
    (for_cy, for_flo) = (tip_of("06-01", "06-23", 660, 210), tip_of("06-26", "08-04", 1_053, 213))
    for _ in 0..5 {
      expect tips_in(ann, room) == [("Cy", for_cy), ("Flo", for_flo)]
      proposal = countered_flo(ann, flo)
      expect tips_in(ann, room) == [("Cy", for_cy)]
      ann.send(taking_back(proposal))
    }

    expect tips_in(ann, room) == [("Cy", for_cy)]
  })
}

test "a tip rescues an offer that's ruled out, and then adds all of its price" with scenarios {
  play(() => {
    QuietSummer { ann, room, al_offer, bo_offer, .. } = back_to_back(2, 900, 1_000)
    expect tips_in(ann, room) == [
      ("al", tip_of("06-01", "06-29", 840, 840)),
      ("bo", tip_of("07-03", "08-01", 935.48, 835.48)),
    ]
    ann.send(accepting(al_offer))
    expect planned(ann, room, bo_offer).standing == :ruled_out(:cleaning)
    expect tips_in(ann, room) == [("bo", tip_of("07-03", "08-01", 935.48, 935.48))]
    ann.send(declining(bo_offer))
    expect tips_in(ann, room).is_empty()
  })
}

test "a tip trims three days from an end, but not four" with scenarios {
  cleaning_days: CleaningDays = each(3, 4)
  play(() => {
    QuietSummer { ann, room, .. } = back_to_back(cleaning_days, 900, 1_000)
    expect tips_in(ann, room).size == if cleaning_days == 3 { 2 } else { 0 }
  })
}

test "there's no tip whose price would be under a dollar" with scenarios {
  play(() => {
    QuietSummer { ann, room, .. } = back_to_back(2, 1.06, 1.07)
    expect tips_in(ann, room) == [("bo", tip_of("07-03", "08-01", 1, 0.99))]
  })
}

test "a tip rescues an offer whose check-in has just passed, and half a cent rounds up"
    with scenarios {
  play(() => {
    (ann, bo) = (joined("ann"), joined("bo"))
    room = ann.send(Server.rooms.post(attic_between("02-28", "04-01")))
    deal = offered(bo, room, "02-28", "03-02", 100.01)
    expect planned(ann, room, deal).tip is none
    wait(3h)
    expect planned(ann, room, deal).tip == tip_of("03-01", "03-02", 50.01, 50.01)
  })
}

fn bid_of(check_in: Str, check_out: Str, cents: u32) -> Bid {
  Bid { id: "", stay: dates(check_in, check_out), cents }
}

// The tip for the first of the bids.
fn first_tip(calendar: Calendar, bids: [Bid]) -> Tip? {
  price = Price.of(Dollars.units(bids[0].cents)) else panic("that isn't a price")
  deal = Deal { id: "", stay: bids[0].stay, price, note: "", status: :waiting }
  best_for(deal, calendar, Outlook(calendar, bids), Dollars.units(best_cents(calendar, bids)))
}

fn best_cents(calendar: Calendar, bids: [Bid]) -> Int {
  planner.suggest(calendar, bids).sum(bid => Int(bid.cents))
}

// Only one of the neighbors can be had beside any part of the offer.
test "ties go to more nights, and then to the earlier check-in" {
  calendar = Calendar { empty: dates("06-01", "07-01"), cleaning_days: 0, taken: [], today: 0 }
  offer = bid_of("06-10", "06-14", 400)
  expect first_tip(calendar, [offer, bid_of("06-01", "06-12", 250), bid_of("06-11", "06-20", 350)])
    == tip_of("06-12", "06-14", 2, 0.50)
  expect first_tip(calendar, [offer, bid_of("06-01", "06-13", 350), bid_of("06-11", "06-20", 350)])
    == tip_of("06-10", "06-11", 1, 0.50)
}

data DrawnBid { start: u8, nights: u8, cents: u8 }

// This plans again for each trim, as if it had been accepted and its offer were gone. It tries the
// longest and earliest first, so a tie keeps what it has.
fn tip_by_planning_again(calendar: Calendar, bids: [Bid]) -> Tip? {
  (was, cents) = (bids[0].stay, bids[0].cents)
  var best: Tip? = none
  for nights in reverse 1..was.nights() {
    for start in was.start..=was.start + 3 {
      stay = Span { start, end: start + nights }
      if not (was.end - 3 <= stay.end <= was.end and calendar.has_room_for(stay)) { continue }
      shrunk = (Int(cents) * nights * 10 / was.nights() + 5) / 10
      price = Price.of(Dollars.units(shrunk)) else continue
      accepted = Calendar { ..calendar, taken: calendar.taken + [stay] }
      gain = Dollars.units(shrunk + best_cents(accepted, bids[1..]) - best_cents(calendar, bids))
      if gain > (best?.gain else 0) { best = Tip { stay, price, gain } }
    }
  }

  best
}

test "a tip is the one that planning again for each trim finds" (drawn: [DrawnBid; 7], gap: u8) {
  empty = dates("06-01", "07-01")
  calendar = Calendar {
    empty,
    cleaning_days: gap % 4,
    taken: [dates("06-24", "06-25")],
    today: empty.start + 1,
  }

  var bids = drawn.map(it => {
    start = empty.start - 1 + it.start % 32
    Bid {
      id: "",
      stay: Span { start, end: start + 1 + it.nights % 10 },
      cents: 100 + u32(it.cents) % 12 * 25,
    }
  })

  for i in 0..bids.size {
    bids.swap(0, i)
    expect first_tip(calendar, bids) == tip_by_planning_again(calendar, bids)
  }
}
