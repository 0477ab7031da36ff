// What a tenant is shown about a room: its offers, the suggestion, and how far that pays the rent.
part proofs/plans

import server/backend { Now, User }
import ../share/calendar { Calendar, Obstacle }
import ../share/money { Dollars }
import ../share/span { Span }
import ../share/totals { Totals }
import ./access { ReceivedOffer }
import ./account
import ./board { Listing }
import ./counters { CounterWithFit }
import ./offers { Deal }
import ./planner { Bid, Outlook }
import ./state { State, Status }
import ./tips { Tip }

// Where an offer stands. One that's passed over has how much the best total would fall if it were
// accepted anyway.
pub type Standing = accepted | suggested | passed_over(cost: Dollars) | ruled_out(Obstacle) | ended

// `undo_until` is when the time to undo its decline runs out, for as long as there's any left.
pub data PlannedOffer {
  deal: Deal,
  seeker_name: Text,
  standing: Standing,
  counter: CounterWithFit?,
  counters_left: Int,
  tip: Tip?,
  undo_until: Moment?,
  has_had_undo: Bool,
}

// The offers are in the order that they were made.
pub data Plan { listing: Listing, offers: List<PlannedOffer>, totals: Totals }

export query for_room(user: User, db: State, now: Now, id: Text) -> Plan {
  claim succeeds == (db.rooms.row(id)?.tenant_id == user.id)
  claim if succeeds { lists_each_offer_once(result.offers, db, id) }
  claim if succeeds {
    db.rooms.row(id) is some(saved) and result.listing.calendar == db.calendar_of(id, saved, now)
  }

  claim if succeeds { has_true_standings(result.offers, result.listing.calendar) }
  claim if succeeds {
    db.rooms.row(id) is some(saved)
      and result.totals.rent == money.rent_for(saved.empty, saved.monthly_rent)
      and result.totals.accepted.units == planner.income(with_status(result.offers, :accepted))
      and result.totals.suggested.units == planner.income(marked_suggested(result.offers))
  }

  claim if succeeds {
    every it in result.offers {
      it.counter?.proposal == counters.saved_proposal(db, it.deal.id)
        and it.counters_left == 5 - db.counters_sent(it.deal.id)
    }
  }

  claim if succeeds { has_true_tips(result.offers, result.listing.calendar) }
  claim if succeeds {
    every it in result.offers { has_true_undo(it, db, now) }
  }

  // A tenant is never told that leaving the suggestion would pay more.
  claim if succeeds {
    every it in result.offers {
      if it.standing is :passed_over(cost) { cost >= 0 }
    }
  }

  room = access.own_room(db, user, id)
  listing = board.listing_of(db, user, id, room, now)
  planned = plan_offers(db, access.offers_for(db, user, id), listing.calendar, now)
  prove every it in planned { (it.standing is :accepted) == (it.deal.status is :accepted) }
  proof accepted_total(planned)
  totals = Totals {
    rent: money.rent_for(room.empty, room.monthly_rent),
    accepted: planned.filter(it => it.standing is :accepted).sum(it => it.deal.price),
    suggested: planned.filter(it => it.standing is :suggested).sum(it => it.deal.price),
  }

  Plan { listing, offers: planned, totals }
}

// What the best total would be if a counter for `stay` were accepted, apart from that counter's own
// price. It's none if the stay doesn't fit.
export query total_around(user: User, db: State, now: Now, offer_id: Text, stay: Span) -> Dollars? {
  claim succeeds == (counters.tenant_of(db, offer_id) == user.id)

  (countered, room) = access.offer(db, user, offer_id, :tenant)
  received = access.offers_for(db, user, countered.room_id)
  others = received.map(it => it.deal).filter(deal => deal.id != offer_id)
  best_total_around(stay, db.calendar_of(countered.room_id, room, now), others)
}

fn best_total_around(stay: Span, calendar: Calendar, deals: [Deal]) -> Dollars? {
  spec waiting = deals.filter(it => it.status is :waiting).map(as_bid)
  spec accepted = deals.filter(it => it.status is :accepted).sum(it => it.price.units)
  claim (result is not none) == calendar.has_room_for(stay)
  claim if result is some(best) {
    planner.is_most_around(stay, calendar, waiting, best.units - accepted)
  }

  if not calendar.has_room_for(stay) { return none }
  outlook = Outlook(calendar, deals.filter(deal => deal.status is :waiting).map(bid_of))
  deals.filter(deal => deal.status is :accepted).sum(deal => deal.price)
    + Dollars.units(outlook.cents_around(calendar, stay))
}

fn plan_offers(
  db: State,
  received: [ReceivedOffer],
  calendar: Calendar,
  now: Moment,
) -> List<PlannedOffer> {
  proved require received.all_distinct(it => it.deal.id)
  claim result.size == received.size
  claim every i, it in received { result[i].deal == it.deal }
  claim every i, it in received {
    result[i].counter?.proposal == it.counter and result[i].counters_left == 5 - it.counters_sent
  }

  claim has_true_standings(result, calendar)
  claim has_true_tips(result, calendar)
  claim every it in result { has_true_undo(it, db, now) }

  deals = received.map(it => it.deal)
  bids = deals.filter(deal => deal.status is :waiting).map(bid_of)
  best = planner.suggest(calendar, bids)
  (outlook, suggested) = (Outlook(calendar, bids), total(best))
  planned = received.map(offer => {
    deal = offer.deal
    standing = standing_of(deal, calendar, bids, best)
    counter = offer.counter.map(proposal => CounterWithFit(proposal, calendar))
    counters_left = state.max_counters - offer.counters_sent
    may_have_tip = deal.status is :waiting and counter is none and counters_left > 0
    tip = if may_have_tip { tips.best_for(deal, calendar, outlook, suggested) } else { none }
    PlannedOffer {
      deal,
      seeker_name: account.name_of(db, offer.seeker_id),
      standing,
      counter,
      counters_left,
      tip,
      undo_until: db.undo_until(deal.id, now),
      has_had_undo: db.has_had_undo(deal.id),
    }
  })

  // The planner was given just the waiting offers, and just the ones that it picked are marked.
  prove planned.map(it => it.deal) == deals
  prove with_status(planned, :waiting) == bids
  prove every it in planned {
    is_true_standing(it.standing, it.deal, calendar, bids, planner.income(best))
  }

  prove every it in planned { (it.standing is :suggested) == best.has(as_bid(it.deal)) }
  prove every bid in best {
    any it in planned { as_bid(it.deal) == bid }
  }

  prove planned.all_distinct(it => it.deal.id)
  proof marks_are_the_best_set(planned, best, calendar.cleaning_days)
  prove every it in planned { has_true_tip(it, calendar, outlook, planner.income(best)) }
  proof tips_are_true(planned, calendar, outlook)
  planned
}

fn bid_of(deal: Deal) -> Bid {
  Bid { id: deal.id, stay: deal.stay, cents: u32(deal.price.units) }
}

fn standing_of(deal: Deal, calendar: Calendar, bids: [Bid], best: [Bid]) -> Standing {
  proved require if deal.status is :waiting { bids.has(as_bid(deal)) }
  claim is_true_standing(result, deal, calendar, bids, planner.income(best))
  claim (result is :suggested)
    == (deal.status is :waiting
      and calendar.has_room_for(deal.stay)
      and any bid in best { bid.id == deal.id })

  if deal.status is :accepted { return :accepted }
  if deal.status is not :waiting { return :ended }
  if calendar.obstacle_to(deal.stay) is some(obstacle) { return :ruled_out(obstacle) }
  if best.any(bid => bid.id == deal.id) { return :suggested }
  :passed_over(total(best) - total(planner.suggest_with(bid_of(deal), calendar, bids)))
}

fn total(bids: [Bid]) -> Dollars { Dollars.units(bids.sum(bid => Int(bid.cents))) }

// ## What the claims mean

spec fn lists_each_offer_once(planned: [PlannedOffer], db: State, room_id: Str) -> Bool {
  planned.all_distinct(it => it.deal.id)
    and (every id: Text {
      (db.offers.row(id)?.room_id == room_id) == any it in planned { it.deal.id == id }
    })
    and every it in planned { offers.saved_deal(db, it.deal.id) == it.deal }
}

// The offers that are marked as suggested can all be accepted, and no other set brings in more.
spec fn has_true_standings(planned: [PlannedOffer], calendar: Calendar) -> Bool {
  (waiting, marked) = (with_status(planned, :waiting), marked_suggested(planned))
  planner.can_accept_all(calendar, waiting, marked)
    and (every rival: List<Bid> {
      if planner.can_accept_all(calendar, waiting, rival) {
        planner.income(rival) <= planner.income(marked)
      }
    })
    and every it in planned {
      is_true_standing(it.standing, it.deal, calendar, waiting, planner.income(marked))
    }
}

spec fn is_true_standing(
  standing: Standing,
  deal: Deal,
  calendar: Calendar,
  waiting: [Bid],
  best_cents: Int,
) -> Bool {
  match standing {
    :accepted => deal.status is :accepted
    :ended => deal.status is :declined | :withdrawn | :canceled
    :ruled_out(obstacle) => deal.status is :waiting and calendar.obstacle_to(deal.stay) == obstacle
    :suggested => deal.status is :waiting
    :passed_over(cost) => deal.status is :waiting
      and is_most_with(as_bid(deal), calendar, waiting, best_cents - cost.units)
  }
}

// Some set that includes `chosen` brings in `cents`, and none brings in more.
spec fn is_most_with(chosen: Bid, calendar: Calendar, waiting: [Bid], cents: Int) -> Bool {
  (any set: List<Bid> {
    set.has(chosen)
      and planner.can_accept_all(calendar, waiting, set)
      and planner.income(set) == cents
  })
    and every set: List<Bid> {
      if set.has(chosen) and planner.can_accept_all(calendar, waiting, set) {
        planner.income(set) <= cents
      }
    }
}

// Each offer that could be countered afresh has its best tip, by an outlook that's true.
spec fn has_true_tips(planned: [PlannedOffer], calendar: Calendar) -> Bool {
  opaque
  suggested = planner.income(marked_suggested(planned))
  any outlook: Outlook {
    outlook.is_true_of(calendar, with_status(planned, :waiting))
      and every it in planned { has_true_tip(it, calendar, outlook, suggested) }
  }
}

spec fn has_true_tip(
  it: PlannedOffer,
  calendar: Calendar,
  outlook: Outlook,
  suggested: Int,
) -> Bool {
  if it.deal.status is :waiting and it.counter is none and it.counters_left > 0 {
    tips.is_best(it.tip, it.deal, calendar, outlook, suggested)
  } else {
    it.tip is none
  }
}

spec fn has_true_undo(it: PlannedOffer, db: State, now: Moment) -> Bool {
  it.undo_until == db.can_come_back_until(it.deal.id, now)
    and it.has_had_undo == (db.declines.row(it.deal.id)?.is_undone == true)
}

spec fn with_status(planned: [PlannedOffer], status: Status) -> [Bid] {
  planned.map(it => it.deal).filter(deal => deal.status == status).map(as_bid)
}

spec fn marked_suggested(planned: [PlannedOffer]) -> [Bid] {
  planned.filter(it => it.standing is :suggested).map(it => as_bid(it.deal))
}

// This is kept apart from `bid_of`, which it checks.
spec fn as_bid(deal: Deal) -> Bid {
  Bid { id: deal.id, stay: deal.stay, cents: u32(deal.price.units) }
}
