import server/scenarios { wait }
import ../share/calendar { CleaningDays }
import ../share/span { dates }
import ./account { joined }
import ./counters { countered_flo, taking_back }
import ./decisions { accepting, declining }
import ./main { play }
import ./offers { offered }
import ./planner { Bid }
import ./plans { Summer, busy_summer }
import ./rooms { RoomDetails, attic, attic_between }

fn tips_in(summer: Summer) -> List<Tip?> {
  summer.ann.send(Server.plans.for_room(summer.room)).offers.map(it => it.tip)
}

fn tip_of(check_in: Str, check_out: Str, price: Price, gain: Dollars) -> Tip? {
  Tip { stay: dates(check_in, check_out), price, gain }
}

// Al offers for June and Bo for July, which leaves no time to clean.
fn back_to_back(cleaning_days: CleaningDays, june: Price, july: Price) -> Summer {
  (ann, seekers) = (joined("ann"), ["al", "bo"].map(name => joined(name)))
  room = ann.send(Server.rooms.post(RoomDetails { ..attic(), cleaning_days }))
  deals: List<Deal> = [
    offered(seekers[0], room, "06-01", "07-01", june),
    offered(seekers[1], room, "07-01", "08-01", july),
  ]

  Summer { ann, room, seekers, deals }
}

test "an offer has a tip only while it has no open counter, and has one left" with scenarios {
  play(() => {
    summer = busy_summer()
    (for_cy, for_flo) = (tip_of("06-01", "06-23", 660, 210), tip_of("06-26", "08-04", 1_053, 213))
    for _ in 0..5 {
      expect tips_in(summer) == [none, for_cy, none, none, for_flo]
      proposal = countered_flo(summer)
      expect tips_in(summer) == [none, for_cy, none, none, none]
      summer.ann.send(taking_back(proposal))
    }

    expect tips_in(summer) == [none, for_cy, none, none, none]
  })
}

test "a tip rescues an offer that's ruled out, and then adds all of its price" with scenarios {
  play(() => {
    summer = back_to_back(2, 900, 1_000)
    expect tips_in(summer)
      == [tip_of("06-01", "06-29", 840, 840), tip_of("07-03", "08-01", 935.48, 835.48)]
    summer.ann.send(accepting(summer.deals[0]))
    expect summer.standings()[1] == :ruled_out(:cleaning)
    expect tips_in(summer) == [none, tip_of("07-03", "08-01", 935.48, 935.48)]
    summer.ann.send(declining(summer.deals[1]))
    expect tips_in(summer) == [none, none]
  })
}

test "a tip trims three days from an end, but not four" with scenarios {
  cleaning_days: CleaningDays = each(3, 4)
  play(() => {
    found = tips_in(back_to_back(cleaning_days, 900, 1_000))
    expect found.count(it => it is not none) == if cleaning_days == 3 { 2 } else { 0 }
  })
}

test "there's no tip whose price would be under a dollar" with scenarios {
  play(() => {
    expect tips_in(back_to_back(2, 1.06, 1.07)) == [none, tip_of("07-03", "08-01", 1, 0.99)]
  })
}

test "a tip rescues an offer whose check-in has just passed, and half a cent rounds up"
    with scenarios {
  play(() => {
    (ann, bo) = (joined("ann"), joined("bo"))
    room = ann.send(Server.rooms.post(attic_between("02-28", "04-01")))
    summer = Summer { ann, room, seekers: [], deals: [offered(bo, room, "02-28", "03-02", 100.01)] }
    expect tips_in(summer) == [none]
    wait(3h)
    expect tips_in(summer) == [tip_of("03-01", "03-02", 50.01, 50.01)]
  })
}

fn bid_of(check_in: Str, check_out: Str, cents: u32) -> Bid {
  Bid { id: "", stay: dates(check_in, check_out), cents }
}

// The tip for the first of the bids.
fn first_tip(calendar: Calendar, bids: [Bid]) -> Tip? {
  price = Price.of(Dollars.units(bids[0].cents)) else panic("that isn't a price")
  deal = Deal { id: "", stay: bids[0].stay, price, note: "", status: :waiting }
  best_for(deal, calendar, Outlook(calendar, bids), Dollars.units(best_cents(calendar, bids)))
}

fn best_cents(calendar: Calendar, bids: [Bid]) -> Int {
  planner.suggest(calendar, bids).sum(bid => Int(bid.cents))
}

// Only one of the neighbors can be had beside any part of the offer.
test "ties go to more nights, and then to the earlier check-in" {
  calendar = Calendar { empty: dates("06-01", "07-01"), cleaning_days: 0, taken: [], today: 0 }
  offer = bid_of("06-10", "06-14", 400)
  expect first_tip(calendar, [offer, bid_of("06-01", "06-12", 250), bid_of("06-11", "06-20", 350)])
    == tip_of("06-12", "06-14", 2, 0.50)
  expect first_tip(calendar, [offer, bid_of("06-01", "06-13", 350), bid_of("06-11", "06-20", 350)])
    == tip_of("06-10", "06-11", 1, 0.50)
}

data DrawnBid { start: u8, nights: u8, cents: u8 }

// This plans again for each trim, as if it had been accepted and its offer were gone. It tries the
// longest and earliest first, so a tie keeps what it has.
fn tip_by_planning_again(calendar: Calendar, bids: [Bid]) -> Tip? {
  (was, cents) = (bids[0].stay, bids[0].cents)
  var best: Tip? = none
  for nights in reverse 1..was.nights() {
    for start in was.start..=was.start + 3 {
      stay = Span { start, end: start + nights }
      if not (was.end - 3 <= stay.end <= was.end and calendar.has_room_for(stay)) { continue }
      shrunk = (Int(cents) * nights * 10 / was.nights() + 5) / 10
      price = Price.of(Dollars.units(shrunk)) else continue
      accepted = Calendar { ..calendar, taken: calendar.taken + [stay] }
      gain = Dollars.units(shrunk + best_cents(accepted, bids[1..]) - best_cents(calendar, bids))
      if gain > (best?.gain else 0) { best = Tip { stay, price, gain } }
    }
  }

  best
}

test "a tip is the one that planning again for each trim finds" (drawn: [DrawnBid; 7], gap: u8) {
  empty = dates("06-01", "07-01")
  calendar = Calendar {
    empty,
    cleaning_days: gap % 4,
    taken: [dates("06-24", "06-25")],
    today: empty.start + 1,
  }

  var bids = drawn.map(it => {
    start = empty.start - 1 + it.start % 32
    Bid {
      id: "",
      stay: Span { start, end: start + 1 + it.nights % 10 },
      cents: 100 + u32(it.cents) % 12 * 25,
    }
  })

  for i in 0..bids.size {
    bids.swap(0, i)
    expect first_tip(calendar, bids) == tip_by_planning_again(calendar, bids)
  }
}
