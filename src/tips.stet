// Finds the counter that's most worth making to an offer, of those that trim a few days from it.
import ../share/calendar { Calendar }
import ../share/money { Dollars, Price }
import ../share/span { Span }
import ./offers { Deal }
import ./planner { Outlook }

const max_days_trimmed = 3

// `gain` is how much the best total would rise, if just this were accepted.
pub data Tip { stay: Span, price: Price, gain: Dollars }

// `suggested` is what the suggestion brings in now. The outlook can include the offer itself, which
// overlaps each of its trims and so never counts beside one.
pub fn best_for(deal: Deal, calendar: Calendar, outlook: Outlook, suggested: Dollars) -> Tip? {
  claim is_best(result, deal, calendar, outlook, suggested.units)

  var best: Tip? = none
  stays = trims(deal.stay)
  for done, stay in stays {
    invariant if best is some(it) {
      is_worth_sending(it, deal, calendar, outlook, suggested.units)
    }

    invariant every other in stays[..done] {
      not is_better(other, best, deal, calendar, outlook, suggested.units)
    }

    if not calendar.has_room_for(stay) { continue }
    price = Price.of(shrunk_price(deal, stay)) else continue
    gain = price + Dollars.units(outlook.cents_around(calendar, stay)) - suggested
    tip = Tip { stay, price, gain }
    if gain > 0 and not (best is some(rival) and rival.beats(tip)) { best = tip }
  }

  best
}

fn trims(offered: Span) -> List<Span> {
  claim every stay: Span { result.has(stay) == is_trim(stay, offered) }

  var stays = List<Span>()
  for later in 0..=max_days_trimmed {
    for earlier in 0..=max_days_trimmed {
      if 0 < later + earlier < offered.nights() {
        stays.push(Span { start: offered.start + later, end: offered.end - earlier })
      }
    }
  }

  stays
}

fn shrunk_price(deal: Deal, stay: Span) -> Dollars {
  claim result.units == shrunk_cents(deal, stay)

  (deal.price * stay.nights()).div(deal.stay.nights(), :half_up)
}

fn Tip.beats(self, other: Tip) -> Bool {
  if @gain != other.gain { return @gain > other.gain }
  if @stay.nights() != other.stay.nights() { return @stay.nights() > other.stay.nights() }
  @stay.start < other.stay.start
}

// ## What the claims mean

// There's a tip just if some trim is worth sending, and then no other comes ahead of it.
pub spec fn is_best(
  found: Tip?,
  deal: Deal,
  calendar: Calendar,
  outlook: Outlook,
  suggested: Int,
) -> Bool {
  opaque
  (if found is some(tip) { is_worth_sending(tip, deal, calendar, outlook, suggested) })
    and every other: Span {
      not is_better(other, found, deal, calendar, outlook, suggested)
    }
}

spec fn is_worth_sending(
  tip: Tip,
  deal: Deal,
  calendar: Calendar,
  outlook: Outlook,
  suggested: Int,
) -> Bool {
  could_send(tip.stay, deal, calendar)
    and tip.price.units == shrunk_cents(deal, tip.stay)
    and tip.gain.units == total_with(tip.stay, deal, calendar, outlook) - suggested > 0
}

spec fn is_better(
  stay: Span,
  found: Tip?,
  deal: Deal,
  calendar: Calendar,
  outlook: Outlook,
  suggested: Int,
) -> Bool {
  if not could_send(stay, deal, calendar) { return false }
  gain = total_with(stay, deal, calendar, outlook) - suggested
  tip = found else return gain > 0
  (gain, stay.nights(), -stay.start) > (tip.gain.units, tip.stay.nights(), -tip.stay.start)
}

// The three is from NOTES.md, and not from the constant that it checks.
spec fn is_trim(stay: Span, offered: Span) -> Bool {
  stay != offered and 0 <= stay.start - offered.start <= 3 and 0 <= offered.end - stay.end <= 3
}

spec fn shrunk_cents(deal: Deal, stay: Span) -> Int {
  (2 * deal.price.units * stay.nights() + deal.stay.nights()) / (2 * deal.stay.nights())
}

spec fn could_send(stay: Span, deal: Deal, calendar: Calendar) -> Bool {
  is_trim(stay, deal.stay)
    and calendar.has_room_for(stay)
    and 100 <= shrunk_cents(deal, stay) <= 100_000_000
}

spec fn total_with(stay: Span, deal: Deal, calendar: Calendar, outlook: Outlook) -> Int {
  shrunk_cents(deal, stay) + outlook.both_sides(calendar, stay)
}
