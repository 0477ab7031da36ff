import ../share/calendar { CleaningDays }
import ../share/span { dates, day }

fn june(cleaning_days: CleaningDays, taken: List<Span> = []) -> Calendar {
  Calendar {
    empty: dates("06-01", "07-01"),
    cleaning_days,
    taken,
    today: day("03-01").day_number(),
  }
}

fn bid_of(id: Str, check_in: Str, check_out: Str, cents: u32) -> Bid {
  Bid { id, stay: dates(check_in, check_out), cents }
}

fn suggested(calendar: Calendar, bids: [Bid]) -> Text {
  suggest(calendar, bids).map(bid => bid.id).sorted().join(" ")
}

fn month_or_halves() -> List<Bid> {
  [
    bid_of("month", "06-01", "07-01", 900), bid_of("early", "06-01", "06-14", 500),
    bid_of("late", "06-16", "07-01", 450),
  ]
}

expect suggested(june(1), []) == ""

test "two short stays beat the highest offer, unless there's no time to clean between them" {
  expect suggested(june(2), month_or_halves()) == "early late"
  expect suggested(june(3), month_or_halves()) == "month"
}

test "the suggestion goes around accepted stays and days that have passed" {
  expect suggested(june(2, taken: [dates("06-29", "07-01")]), month_or_halves()) == "early"
  expect suggested(Calendar { ..june(2), today: day("06-02").day_number() }, month_or_halves())
    == "late"
}

test "of two offers that are alike, the earlier is suggested" {
  expect suggested(june(0), ["first", "second"].map(id => bid_of(id, "06-05", "06-09", 100)))
    == "first"
}

data DrawnBid { start: u8, nights: u8, cents: u8 }

fn DrawnBid.bid(self, calendar: Calendar) -> Bid {
  start = calendar.empty.start - 1 + @start % 32
  Bid { id: "", stay: Span { start, end: start + 1 + @nights % 8 }, cents: @cents }
}

// This tries every subset, and marks nights off one at a time, so it shares no logic with the code.
fn best_by_trying_all(bids: [Bid], blocked: Set<Int>, calendar: Calendar) -> Int {
  bid = bids.first() else return 0
  without = best_by_trying_all(bids[1..], blocked, calendar)
  if bid.stay.start < calendar.empty.start or bid.stay.end > calendar.empty.end { return without }
  var also_blocked = copy blocked
  for night in bid.stay.start..bid.stay.end + calendar.cleaning_days {
    if blocked.has(night) { return without }
    also_blocked.add(night)
  }

  max(without, best_by_trying_all(bids[1..], also_blocked, calendar) + bid.cents)
}

test "the suggestion brings in as much as trying every set does" (drawn: [DrawnBid; 12], gap: u8) {
  accepted = dates("06-19", "06-21")
  calendar = june(gap % 4, taken: [accepted])
  bids = drawn.map(it => it.bid(calendar))

  var blocked = Set<Int>()
  for night in accepted.start..accepted.end + calendar.cleaning_days { blocked.add(night) }
  expect suggest(calendar, bids).sum(bid => Int(bid.cents))
    == best_by_trying_all(bids, blocked, calendar)
}

test "an outlook agrees with planning again around each stay" (drawn: [DrawnBid; 12], gap: u8) {
  calendar = june(gap % 4, taken: [dates("06-19", "06-21")])
  bids = drawn.map(it => it.bid(calendar))
  outlook = Outlook(calendar, bids)
  for start in calendar.empty.start..calendar.empty.end {
    for nights in [1, 5] {
      stay = Span { start, end: start + nights }
      if not calendar.has_room_for(stay) { continue }
      around_it = suggest(Calendar { ..calendar, taken: calendar.taken + [stay] }, bids)
      expect outlook.cents_around(calendar, stay) == around_it.sum(bid => Int(bid.cents))
    }
  }
}
