// Why an outlook's two totals add up to the most that could be had around a stay.
part of planner

// The bids that made the total for `day`.
spec fn earners(calendar: Calendar, bids: [Bid], totals: [Int], day: Int) -> [Bid] {
  decreases day

  if day <= 0 or day >= totals.size { return [] }
  last =
    last_earner(calendar, bids, totals, day) else return earners(calendar, bids, totals, day - 1)
  earners(calendar, bids, totals, handover_day(calendar, last.stay)) + [last]
}

spec fn last_earner(calendar: Calendar, bids: [Bid], totals: [Int], day: Int) -> Bid? {
  require 0 <= day < totals.size

  bids.first_where(bid => {
    from = handover_day(calendar, bid.stay)
    from < check_out_day(calendar, bid) == day and totals[from] + bid.cents == totals[day]
  })
}

proof fn earners_make_the_total(calendar: Calendar, bids: [Bid], totals: [Int], day: Int) {
  require 0 <= day < totals.size and is_earned(calendar, totals, bids)

  spec set = earners(calendar, bids, totals, day)
  claim every bid in set { bids.has(bid) and check_out_day(calendar, bid) <= day }
  claim are_apart(set, calendar.cleaning_days) and income(set) == totals[day]

  decreases day

  if day > 0 {
    match last_earner(calendar, bids, totals, day) {
      some(last) =>
        earners_make_the_total(calendar, bids, totals, handover_day(calendar, last.stay))
      none => earners_make_the_total(calendar, bids, totals, day - 1)
    }
  }
}

// The bids that made each side's total can all be accepted together.
proof fn both_sides_can_be_earned(
  calendar: Calendar,
  bids: [Bid],
  stay: Span,
  before: [Bid],
  after: [Bid],
) {
  require calendar.has_room_for(stay)
  require are_apart(before, calendar.cleaning_days) and are_apart(after, calendar.cleaning_days)
  require every bid in before {
    bids.has(bid)
      and calendar.has_room_for(bid.stay)
      and check_out_day(calendar, bid) <= handover_day(calendar, stay)
  }

  require every bid in after {
    calendar.empty.covers(bid.stay)
      and bids.has(bid.mirrored(calendar))
      and calendar.has_room_for(mirror(calendar, bid.stay))
      and check_out_day(calendar, bid) <= days_after(calendar, stay)
  }

  claim can_earn_around(stay, calendar, bids, income(before) + income(after))

  later = after.map(bid => bid.mirrored(calendar))
  prove income(later) == income(after)
  prove are_apart(later, calendar.cleaning_days)
  prove every bid in before { bid.stay.end + calendar.cleaning_days <= stay.start }
  prove every bid in later { stay.end + calendar.cleaning_days <= bid.stay.start }
  prove are_apart(before + later, calendar.cleaning_days)
  prove fits_around(stay, calendar, bids, before + later)
  prove income(before + later) == income(before) + income(after)
  earns_around(stay, calendar, bids, AnySet { set: before + later })
}

proof fn earns_around(stay: Span, calendar: Calendar, bids: [Bid], found: AnySet) {
  require fits_around(stay, calendar, bids, found.set)
  claim can_earn_around(stay, calendar, bids, income(found.set))
}

// Each of a set's guests comes before the stay or after it, and neither side beats its total.
proof fn no_set_beats_both_sides(calendar: Calendar, outlook: Outlook, stay: Span, set: List<Bid>) {
  require calendar.empty.covers(stay) and are_apart(set, calendar.cleaning_days)
  require every bid in set {
    calendar.empty.covers(bid.stay) and bid.stay.is_apart_from(stay, calendar.cleaning_days)
  }

  require outlook.from_start.size == calendar.empty.nights() + 1 == outlook.from_end.size
  require is_ceiling(calendar, outlook.from_start, set)
  require is_ceiling(calendar, outlook.from_end, set.map(bid => bid.mirrored(calendar)))
  claim income(set) <= outlook.both_sides(calendar, stay)

  backward = set.map(bid => bid.mirrored(calendar))
  (first, last) = (handover_day(calendar, stay), days_after(calendar, stay))
  no_set_beats_totals(calendar, outlook.from_start, set, first)
  no_set_beats_totals(calendar, outlook.from_end, backward, last)
  prove every bid in set {
    bid.cents <= paid_by(first, calendar, bid) + paid_by(last, calendar, bid.mirrored(calendar))
  }

  prove income(set)
    <= set.sum(bid => paid_by(first, calendar, bid))
      + backward.sum(bid => paid_by(last, calendar, bid))
}
