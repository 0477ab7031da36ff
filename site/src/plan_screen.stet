// A tenant's screen for one room: the suggestion, how far it pays the rent, and the offers.
import icons { Icon }
import ../../share/money { Dollars }
import ../../share/totals { Totals }
import ../../src/plans
import ../../src/rooms
import ./layout { WidePage }
import ./offer_table { OfferTable }
import ./plan_charts { NightlyChart, RentBar }
import ./wording { dollars }

view PlanScreen(id: Text) at "/my-rooms/{id}" in WidePage {
  live plan = await Server.plans.for_room(id)
  live listing = @plan.listing

  <title>{@listing.title}</title>
  <header>
    <hgroup>
      <h1>{@listing.title}</h1>
      calendar = @listing.calendar
      <p>
        "{wording.dates_with_year(calendar.empty)} · {wording.cleaning(calendar.cleaning_days)}"
      </p>
    </hgroup>
    <div class="row">
      <a class="button ghost" href="/rooms/{id}"><Icon name={icons.eye}/>"Listing"</a>
      <a class="button ghost" href="/my-rooms/{id}/edit"><Icon name={icons.pencil}/>"Edit"</a>
      if not @listing.is_taken_down {
        <button class="ghost" on.click={await Server.rooms.set_listed(id, not @listing.is_listed)}>
          <Icon name={if @listing.is_listed { icons.pin_off } else { icons.pin }}/>
          if @listing.is_listed { "Take off the board" } else { "Put back on the board" }
        </button>
      }
    </div>
  </header>
  if @listing.is_taken_down {
    <p class="alert warning">
      "Staff took this room down, so you can't put it back until they lift that. You can still accept the offers that it has."
    </p>
  } else if not @listing.is_listed {
    <p class="alert">"This room is off the board. You can still accept the offers that it has."</p>
  }
  <Figures totals={@plan.totals}/>
  if @plan.offers.is_empty() {
    <p class="empty">"No offers yet. They'll show up here as they come."</p>
  } else {
    <div class="card charts"><RentBar totals={@plan.totals}/><NightlyChart plan={@plan}/></div>
    <hgroup>
      <h2>"Offers"</h2>
      <p>"Accept them one at a time. The suggestion rebuilds around whatever you've accepted."</p>
    </hgroup>
    <OfferTable plan={@plan}/>
  }
}

view Figures(totals: Totals) {
  live best = totals.best()

  <dl class="stats">
    <div><dt>"Rent while you're away"</dt><dd>{dollars(totals.rent)}</dd></div>
    <div><dt>"Accepted so far"</dt><dd>{dollars(totals.accepted)}</dd></div>
    <Uncovered label="Uncovered by accepted stays" rent={totals.rent} paid={totals.accepted}/>
    <div><dt>"Best possible total"</dt><dd>{dollars(@best)}</dd></div>
    if @best > totals.rent {
      <div>
        <dt>"Left over with the best plan"</dt>
        <dd class="success">{dollars(@best - totals.rent)}</dd>
      </div>
    } else {
      <Uncovered label="Uncovered with the best plan" rent={totals.rent} paid={@best}/>
    }
  </dl>
}

view Uncovered(label: Str, rent: Dollars, paid: Dollars) {
  <div>
    <dt>{label}</dt><dd class.shortfall={paid < rent}>{dollars(rent - min(paid, rent))}</dd>
  </div>
}
