// The form in which a seeker makes an offer.
import time { Date }
import widgets/toasts
import ../../share/money { Price, per_night, rent_for }
import ../../share/span { Span }
import ../../src/board { Listing }
import ../../src/offers
import ./stay_fields { StayFields, typed_stay }
import ./wording { dollars }

pub view OfferForm(listing: Listing, edit check_in: Date?, edit check_out: Date?) {
  var price: Price? = none
  live stay = typed_stay(@check_in, @check_out)

  <form
    class="card"
    on.submit={
      _ = await Server.offers.make(listing.id, form)
      form.reset()
      (@check_in, @check_out, @price) = (none, none, none)
      toasts.show("Your offer has gone to {listing.tenant_name}.", kind: :success)
    }
  >
    <h2>"Make an offer"</h2>
    <StayFields check_in={edit @check_in} check_out={edit @check_out} price={edit @price}/>
    <div role="status" class="quote">
      if @stay is some(stay) {
        <Quote listing={listing} stay={stay} price={@price}/>
      } else {
        <p>"Pick a check-in and a check-out day on the calendar."</p>
      }
    </div>
    <div>
      <label>
        "Note"
        <textarea
          name="note"
          rows="2"
          placeholder="Who are you, and what brings you here?"
        ></textarea>
      </label>
    </div>
    <small>
      "If it's accepted, you can cancel until the end of the day before check-in. After that, only {listing.tenant_name} can."
    </small>
    <button class="primary">"Send offer"</button>
    <small class="muted">
      "Only {listing.tenant_name} sees your price. If you make several offers, more than one may be accepted."
    </small>
  </form>
}

// Helps a seeker to judge their price, by what the same nights cost the tenant.
view Quote(listing: Listing, stay: Span, price: Price?) {
  if listing.calendar.obstacle_to(stay) is some(obstacle) {
    <p class="danger">{obstacle.explanation}</p>
  } else {
    <p>
      "The rent for {wording.nights(stay.nights())} is {dollars(rent_for(stay, listing.monthly_rent))}."
    </p>
    if price is some(total) {
      <p>"You're offering {dollars(per_night(total, stay))} a night."</p>
    }
  }
}
