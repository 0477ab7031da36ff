// What a tenant is shown about a room: its offers, the suggestion, and how far that pays the rent.
import server/backend { Now, User }
import ../share/calendar { Calendar, Obstacle }
import ../share/money { Dollars }
import ./access
import ./account
import ./board { Listing }
import ./offers { Deal }
import ./planner { Bid }
import ./state { State }

// Where an offer stands. One that's passed over has how much the best total would fall if it were
// accepted anyway.
pub type Standing = accepted | suggested | passed_over(cost: Dollars) | ruled_out(Obstacle) | ended

pub data PlannedOffer { deal: Deal, seeker_name: Text, note: Text, standing: Standing }

// `rent` is for all of the empty dates. `accepted` and `suggested` are what those offers bring in.
pub data Totals { rent: Dollars, accepted: Dollars, suggested: Dollars }

// The offers are in the order that they were made.
pub data Plan { listing: Listing, offers: List<PlannedOffer>, totals: Totals }

export query for_room(user: User, db: State, now: Now, id: Text) -> Plan {
  room = access.own_room(db, user, id)
  listing = board.listing_of(db, user, id, room, now)
  received = access.offers_for(db, user, id)
  deals = received.map(((offer_id, offer, terms)) => Deal(offer_id, offer, terms))
  standings = standings_of(deals, listing.calendar)

  var planned = List<PlannedOffer>()
  for i, (_, offer, terms) in received {
    seeker_name = account.name_of(db, offer.seeker_id)
    planned.push(PlannedOffer {
      deal: deals[i],
      seeker_name,
      note: terms.note,
      standing: standings[i],
    })
  }

  totals = Totals {
    rent: money.rent_for(room.empty, room.monthly_rent),
    accepted: planned.filter(it => it.standing is :accepted).sum(it => it.deal.price),
    suggested: planned.filter(it => it.standing is :suggested).sum(it => it.deal.price),
  }

  Plan { listing, offers: planned, totals }
}

fn standings_of(deals: [Deal], calendar: Calendar) -> List<Standing> {
  bids = deals
    .filter(deal => deal.status is :waiting)
    .map(deal => Bid { id: deal.id, stay: deal.stay, cents: u32(deal.price.units) })
  best = planner.suggest(calendar, bids)
  deals.map(deal => standing_of(deal, calendar, bids, best))
}

fn standing_of(deal: Deal, calendar: Calendar, bids: [Bid], best: [Bid]) -> Standing {
  if deal.status is :accepted { return :accepted }
  if deal.status is not :waiting { return :ended }
  if calendar.obstacle_to(deal.stay) is some(obstacle) { return :ruled_out(obstacle) }
  if best.any(bid => bid.id == deal.id) { return :suggested }

  around_it = planner.suggest(Calendar { ..calendar, taken: calendar.taken + [deal.stay] }, bids)
  :passed_over(total(best) - total(around_it) - deal.price)
}

fn total(bids: [Bid]) -> Dollars { Dollars.units(bids.sum(bid => Int(bid.cents))) }
