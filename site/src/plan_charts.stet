// The drawings of a tenant's plan.
import ../../share/money { Dollars, per_night, rent_for }
import ../../share/span { Span }
import ../../share/totals { Totals }
import ../../src/plans { Plan, PlannedOffer }
import ./timeline { MonthAxis, Stretch, percent }
import ./wording { dates, dollars }

// One bar that sets what the stays bring in against the rent.
pub view RentBar(totals: Totals) {
  live best = totals.best()
  live whole = max(totals.rent, @best)

  <figure class="stack">
    // This rounds down, so that 100% is never a few dollars short.
    <h2>"The best plan covers {@best.units * 100 / totals.rent.units}% of your rent"</h2>
    <div class="rent-bar" aria-hidden="true">
      <div class="accepted" style.width="{share(totals.accepted, @whole)}%"></div>
      <div class="suggested" style.width="{share(totals.suggested, @whole)}%"></div>
      <div class="uncovered" style.width="{share(@whole - @best, @whole)}%"></div>
      if @best > totals.rent {
        <span
          class="rent-mark"
          style.left="{share(totals.rent, @whole)}%"
          data-tip="Your rent"
        ></span>
      }
    </div>
    <ul class="legend">
      <li><i class="accepted"></i>"{dollars(totals.accepted)} accepted"</li>
      <li><i class="suggested"></i>"{dollars(totals.suggested)} suggested"</li>
      <li><i class="uncovered"></i>"{dollars(@whole - @best)} uncovered with the best plan"</li>
    </ul>
  </figure>
}

fn share(part: Dollars, whole: Dollars) -> F64 { percent(part.units, whole.units) }

// Each stay is as wide as its nights and as tall as its nightly price, so its area is what it pays.
// The rent is drawn behind them in the same way.
pub view NightlyChart(plan: Plan) {
  live axis = plan.listing.calendar.empty
  live stays = plan.offers
    .filter(it => it.standing is :accepted | :suggested)
    .sorted_by(it => it.deal.stay.start)
  live rents = @axis.months()
    .map(month => (month, per_night(rent_for(month, plan.listing.monthly_rent), month)))
  live top =
    (@stays.map(nightly_price) + @rents.map(it => it.1)).max() else panic("a span has a month")

  <figure class="stack">
    <hgroup>
      <h2>"Night by night"</h2>
      <p>
        "A taller stay pays more per night. The dashed line is your rent, about {dollars(per_night(plan.totals.rent, @axis))} a night, and whatever is above it makes up for the gaps."
      </p>
    </hgroup>
    <div>
      <div class="track nightly">
        for (month, rent) in @rents key month.start {
          <Stretch class="uncovered" span={month} axis={@axis} style.height="{share(rent, @top)}%"/>
          <Stretch class="rent-line" span={month} axis={@axis} style.height="{share(rent, @top)}%"/>
        }
        for offer in @stays key offer.deal.id {
          <OfferBlock
            offer={offer}
            axis={@axis}
            style.height="{share(nightly_price(offer), @top)}%"
            class.too-low-to-label={nightly_price(offer) * 4 < @top}
          />
        }
      </div>
      <MonthAxis axis={@axis}/>
    </div>
    <OtherOffers offers={plan.offers.filter(it => it.standing is :passed_over(_))} axis={@axis}/>
  </figure>
}

fn nightly_price(offer: PlannedOffer) -> Dollars { per_night(offer.deal.price, offer.deal.stay) }

const max_lanes = 6

view OtherOffers(offers: List<PlannedOffer>, axis: Span) {
  live lanes = in_lanes(offers)

  if offers.is_empty() { return }
  <div class="lanes">
    <small class="muted">
      "Offers that the suggestion leaves out"
      if @lanes.size > max_lanes { " (the table has more)" }
    </small>
    for i, lane in @lanes key i {
      if i >= max_lanes { continue }
      <div class="track lane">
        for offer in lane key offer.deal.id { <OfferBlock offer={offer} axis={axis}/> }
      </div>
    }
  </div>
}

// Puts each offer, from the highest down, in the first lane where it covers no other.
fn in_lanes(offers: [PlannedOffer]) -> List<List<PlannedOffer>> {
  var lanes = List<List<PlannedOffer>>()
  for offer in offers.sorted_by(it => -it.deal.price.units) {
    match lanes.find_where(lane => lane.all(it => it.deal.stay.is_apart_from(offer.deal.stay, 0))) {
      some(free) => lanes[free].push(offer)
      none => lanes.push([offer])
    }
  }

  lanes
}

view OfferBlock(offer: PlannedOffer, axis: Span, ...Stretch) {
  live price = dollars(offer.deal.price)
  live summary = "{offer.seeker_name}, {dates(offer.deal.stay)}, {@price}"

  <Stretch
    span={offer.deal.stay}
    axis={axis}
    class="offer-block"
    class.accepted={offer.standing is :accepted}
    class.suggested={offer.standing is :suggested}
    role="img"
    aria-label={@summary}
    data-tip={@summary}
    ...
  >
    <span>{offer.seeker_name}</span>
    <strong>{@price}</strong>
  </Stretch>
}
