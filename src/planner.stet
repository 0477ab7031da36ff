// Finds the set of offers that brings in the most.
//
// This is weighted interval scheduling. It first works out, for each day in turn, the most that
// guests who have left by then could bring in. Then it walks back from the last day, and picks the
// offers that made that total.
part proofs/planner

import ../share/calendar { Calendar }
import ../share/span { Span }

// What the planner needs to know of an offer.
pub data Bid { id: Text, stay: Span, cents: u32 }

// Whether a tenant could accept all of `set`: each is one of the bids and fits around the accepted
// stays, and any two leave the cleaning days between them.
pub spec fn can_accept_all(calendar: Calendar, bids: [Bid], set: [Bid]) -> Bool {
  (every bid in set { bids.has(bid) and calendar.has_room_for(bid.stay) })
    and are_apart(set, calendar.cleaning_days)
}

pub spec fn are_apart(set: [Bid], gap: u8) -> Bool {
  every i, a in set {
    every j, b in set { i == j or a.stay.is_apart_from(b.stay, gap) }
  }
}

pub spec fn income(set: [Bid]) -> Int { set.sum(bid => Int(bid.cents)) }

// Returns the best bids to add to the calendar's accepted stays, from the last guest to the first.
// Of two bids that are alike, it takes the earlier in the list.
pub fn suggest(calendar: Calendar, bids: [Bid]) -> List<Bid> {
  claim can_accept_all(calendar, bids, result)
  claim every rival: List<Bid> {
    if can_accept_all(calendar, bids, rival) { income(rival) <= income(result) }
  }

  fitting = bids.filter(bid => calendar.has_room_for(bid.stay))
  totals = best_totals(calendar, fitting)
  prove every rival: List<Bid> {
    if can_accept_all(calendar, bids, rival) { income(rival) <= totals[calendar.empty.nights()] }
  } by {
    no_set_beats_totals(calendar, totals, rival, calendar.empty.nights())
  }

  pick_bids(calendar, fitting, totals)
}

// Returns the best bids that include `chosen`.
pub fn suggest_with(chosen: Bid, calendar: Calendar, bids: [Bid]) -> List<Bid> {
  proved require bids.has(chosen) and calendar.has_room_for(chosen.stay)
  claim result.has(chosen) and can_accept_all(calendar, bids, result)
  claim every rival: List<Bid> {
    if rival.has(chosen) and can_accept_all(calendar, bids, rival) {
      income(rival) <= income(result)
    }
  }

  around_it = Calendar { ..calendar, taken: calendar.taken + [chosen.stay] }
  others = suggest(around_it, bids)

  // The rest of a rival fits around `chosen` too, so it can't beat `others`.
  prove every rival: List<Bid> {
    if rival.has(chosen) and can_accept_all(calendar, bids, rival) {
      income(rival) <= income(others) + chosen.cents
    }
  } by {
    if rival.find(chosen) is some(at) { prove can_accept_all(around_it, bids, rival.without(at)) }
  }

  others + [chosen]
}

// The most that the bids could bring in around any one stay, for weighing thousands of stays
// without planning again for each. `from_end` has the totals for the summer run backward.
pub type Outlook { from_start: List<Int>, from_end: List<Int> }

pub fn Outlook.new(calendar: Calendar, bids: [Bid]) -> Outlook {
  claim result.is_true_of(calendar, bids)

  fitting = bids.filter(bid => calendar.has_room_for(bid.stay))
  backward = fitting.map(bid => bid.mirrored(calendar))
  outlook = Outlook {
    from_start: best_totals(calendar, fitting),
    from_end: best_totals(calendar, backward),
  }

  prove every bid in backward {
    calendar.empty.covers(bid.stay) and fitting.has(bid.mirrored(calendar))
  }

  // Some set brings in that much, and none brings in more.
  prove every stay: Span {
    if calendar.has_room_for(stay) {
      can_earn_around(stay, calendar, bids, outlook.both_sides(calendar, stay))
    }
  } by {
    (first, last) = (handover_day(calendar, stay), days_after(calendar, stay))
    earners_make_the_total(calendar, fitting, outlook.from_start, first)
    earners_make_the_total(calendar, backward, outlook.from_end, last)
    before = earners(calendar, fitting, outlook.from_start, first)
    after = earners(calendar, backward, outlook.from_end, last)
    both_sides_can_be_earned(calendar, bids, stay, before, after)
  }

  prove every stay: Span {
    every set: List<Bid> {
      if calendar.has_room_for(stay) and fits_around(stay, calendar, bids, set) {
        income(set) <= outlook.both_sides(calendar, stay)
      }
    }
  } by {
    prove every bid in set { fitting.has(bid) and backward.has(bid.mirrored(calendar)) }
    no_set_beats_both_sides(calendar, outlook, stay, set)
  }

  outlook
}

// The stay keeps the guests before it apart from those after it, so each side is planned alone.
pub fn Outlook.cents_around(self, calendar: Calendar, stay: Span) -> Int {
  claim result == @both_sides(calendar, stay)

  @from_start[handover_day(calendar, stay)]
    + @from_end[handover_day(calendar, mirror(calendar, stay))]
}

// `cents_around` for claims, which go over every outlook, even one that's too short.
pub spec fn Outlook.both_sides(self, calendar: Calendar, stay: Span) -> Int {
  (@from_start.get(handover_day(calendar, stay)) else 0)
    + (@from_end.get(days_after(calendar, stay)) else 0)
}

// How many nights are left for other guests after this one and the cleaning.
spec fn days_after(calendar: Calendar, stay: Span) -> Int {
  max(0, calendar.empty.end - calendar.cleaning_days - stay.end)
}

pub spec fn Outlook.is_true_of(self, calendar: Calendar, bids: [Bid]) -> Bool {
  opaque
  every stay: Span {
    if calendar.has_room_for(stay) {
      is_most_around(stay, calendar, bids, @both_sides(calendar, stay))
    }
  }
}

// Some set that could be accepted as well as `stay` brings in `cents`, and none brings in more.
pub spec fn is_most_around(stay: Span, calendar: Calendar, bids: [Bid], cents: Int) -> Bool {
  can_earn_around(stay, calendar, bids, cents) and every set: List<Bid> {
    if fits_around(stay, calendar, bids, set) { income(set) <= cents }
  }
}

// An `any` over this covers sets of every size, so a proof needn't bound the one that it builds.
spec data AnySet { set: [Bid] }

spec fn can_earn_around(stay: Span, calendar: Calendar, bids: [Bid], cents: Int) -> Bool {
  any it: AnySet {
    fits_around(stay, calendar, bids, it.set) and income(it.set) == cents
  }
}

spec fn fits_around(stay: Span, calendar: Calendar, bids: [Bid], set: [Bid]) -> Bool {
  can_accept_all(calendar, bids, set)
    and every bid in set { bid.stay.is_apart_from(stay, calendar.cleaning_days) }
}

// The stay that's as far from the end of the empty dates as this one is from their start.
fn mirror(calendar: Calendar, stay: Span) -> Span {
  ends = calendar.empty.start + calendar.empty.end
  Span { start: ends - stay.end, end: ends - stay.start }
}

fn Bid.mirrored(self, calendar: Calendar) -> Bid { Bid { ..self, stay: mirror(calendar, @stay) } }

// From here on, days are counted from the one on which the tenant leaves.
fn check_out_day(calendar: Calendar, bid: Bid) -> Int { bid.stay.end - calendar.empty.start }

// The day by which the guest before this one has to have left.
fn handover_day(calendar: Calendar, stay: Span) -> Int {
  max(0, stay.start - calendar.cleaning_days - calendar.empty.start)
}

// The most that this bid and the guests before it could bring in.
fn total_through(calendar: Calendar, totals: [Int], bid: Bid) -> Int {
  totals[handover_day(calendar, bid.stay)] + bid.cents
}

// Whether `bid` is the last guest in a best plan up to `day`.
fn earns_total(calendar: Calendar, totals: [Int], bid: Bid, day: Int) -> Bool {
  check_out_day(calendar, bid) == day and total_through(calendar, totals, bid) == totals[day]
}

// Returns, for each day, the most that guests who have left by then could bring in.
fn best_totals(calendar: Calendar, bids: [Bid]) -> List<Int> {
  proved require every bid in bids { calendar.empty.covers(bid.stay) }
  claim result.size == calendar.empty.nights() + 1
  claim is_ceiling(calendar, result, bids) and is_earned(calendar, result, bids)

  var totals: List<Int> = [0]
  for day in 1..=calendar.empty.nights() {
    invariant totals.size == day
    invariant is_ceiling(calendar, totals, bids) and is_earned(calendar, totals, bids)

    totals.push(best_total_on(day, calendar, bids, totals))
  }

  totals
}

fn best_total_on(day: Int, calendar: Calendar, bids: [Bid], totals: [Int]) -> Int {
  var best = totals[day - 1]
  for bid in bids {
    if check_out_day(calendar, bid) == day {
      best = max(best, total_through(calendar, totals, bid))
    }
  }

  best
}

fn pick_bids(calendar: Calendar, bids: [Bid], totals: [Int]) -> List<Bid> {
  proved require every bid in bids { calendar.empty.covers(bid.stay) }
  proved require totals.size == calendar.empty.nights() + 1 and is_earned(calendar, totals, bids)
  claim every bid in result { bids.has(bid) }
  claim are_apart(result, calendar.cleaning_days)
  claim income(result) == totals[calendar.empty.nights()]

  var picked = List<Bid>(), day = calendar.empty.nights()
  while day > 0 {
    invariant income(picked) + totals[day] == totals[calendar.empty.nights()]
    invariant every bid in picked { bids.has(bid) and day <= handover_day(calendar, bid.stay) }

    // The next pick leaves by `day`, so the line above keeps it apart from all of these.
    invariant are_apart(picked, calendar.cleaning_days)

    if bids.first_where(bid => earns_total(calendar, totals, bid, day)) is some(last) {
      picked.push(last)
      day = handover_day(calendar, last.stay)
    } else {
      day -= 1
    }
  }

  picked
}

// ## Why no other set brings in more

// The totals never fall, and no bid could raise one.
spec fn is_ceiling(calendar: Calendar, totals: [Int], bids: [Bid]) -> Bool {
  totals.first() == 0
    and (every day in 1..totals.size { totals[day - 1] <= totals[day] })
    and every bid in bids {
      (from, to) = (handover_day(calendar, bid.stay), check_out_day(calendar, bid))
      from < to and if to < totals.size { totals[from] + bid.cents <= totals[to] }
    }
}

// Whenever the totals rise, some bid accounts for it.
spec fn is_earned(calendar: Calendar, totals: [Int], bids: [Bid]) -> Bool {
  totals.first() == 0 and every day in 1..totals.size {
    totals[day] == totals[day - 1] or any bid in bids {
      from = handover_day(calendar, bid.stay)
      from < check_out_day(calendar, bid) == day and totals[from] + bid.cents == totals[day]
    }
  }
}

spec fn paid_by(day: Int, calendar: Calendar, bid: Bid) -> Int {
  if check_out_day(calendar, bid) <= day { bid.cents } else { 0 }
}

// This is an induction on the day. If one of the set's guests leaves on it, then all the others who
// have left did so by that guest's handover day.
proof fn no_set_beats_totals(calendar: Calendar, totals: [Int], set: [Bid], day: Int) {
  require 0 <= day < totals.size
  require is_ceiling(calendar, totals, set) and are_apart(set, calendar.cleaning_days)
  claim set.sum(bid => paid_by(day, calendar, bid)) <= totals[day]
  decreases day

  if set.find_where(bid => check_out_day(calendar, bid) == day) is some(last) {
    handover = handover_day(calendar, set[last].stay)
    no_set_beats_totals(calendar, totals, set, handover)
  } else if day > 0 {
    no_set_beats_totals(calendar, totals, set, day - 1)
  }
}
