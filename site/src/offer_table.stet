// The offers for a tenant's room.
import fields
import time { Date }
import extra/data_table { column }
import ../../share/money { Dollars, Price }
import ../../share/span { Span }
import ../../src/offers { Deal }
import ../../src/plans { Plan, PlannedOffer, Standing }
import ./answer_buttons { AnswerButtons }
import ./contact_details { GuestContact }
import ./counter_buttons { TakeBackButton }
import ./counter_form { CounterDraft, CounterForm }
import ./counter_notice { CounterNotice }
import ./decision_buttons { CancelButton, UndoButton }
import ./row_hold { Placement, held_rows }
import ./wording { dollars }

// The cells show `offer`, and the columns sort by the other fields.
data Row {
  offer: PlannedOffer,
  guest: Text,
  check_in: Date,
  price: Price,
  per_night: Dollars,
  standing: Standing,
  tip_gain: Dollars,
}

Row is fields.Fields

fn Row.new(placement: Placement) -> Row {
  Placement { offer, placed_as } = placement
  Deal { stay, price, .. } = placed_as.deal
  Row {
    offer,
    guest: placed_as.seeker_name,
    check_in: stay.check_in(),
    price,
    per_night: money.per_night(price, stay),
    standing: placed_as.standing,
    tip_gain: placed_as.tip?.gain else 0,
  }
}

pub view OfferTable(plan: Plan) {
  // The form is drawn outside the table, so that it stays if its row moves to another page.
  var countering: CounterDraft? = none
  live columns = [
    column("guest", "Guest", cell_class: "wrap"),
    column("check_in", "Dates"),
    column("price", "Price"),
    column("per_night", "Per night"),
    column("standing", "Standing"),
    column("answer", "Answer", has_data: false),
    column("tip_gain", "Counter-offer", cell_class: "countering"),
  ]

  live held = held_rows(plan.offers)
  live rows = @held.placements.map(placement => Row(placement))
  live table =
    data_table.table(@rows, row => row.offer.deal.id, @columns, default_sort: "standing,check_in")

  <data_table.Table table={@table} label="Offers" class="offers in-pane">
    view cell(row, field) {
      <Cell offer={row.offer} field={field} plan={plan} on.counter={@countering = value}/>
    }
  </data_table.Table>
  if @rows.size > 25 { <data_table.Footer table={@table}/> }
  if @countering is some(draft)
      and plan.offers.first_where(it => it.deal.id == draft.offer_id) is some(offer) {
    <CounterForm offer={offer} plan={plan} draft={draft} on.close={@countering = none}/>
  }
}

view Cell(offer: PlannedOffer, field: Str, plan: Plan, on.counter: CounterDraft) {
  live deal = offer.deal

  match field {
    "guest" => <div>
      <strong class="guest">{offer.seeker_name}</strong>
      if @deal.status is :accepted {
        <GuestContact offer_id={@deal.id} name={offer.seeker_name}/>
      }
      if not @deal.note.is_blank() { <small class="note">{@deal.note}</small> }
    </div>
    "check_in" => <div>
      <span class="dates">{wording.dates(@deal.stay)}</span>
      <small>{wording.nights(@deal.stay.nights())}</small>
    </div>
    "price" => <strong class="price">{dollars(@deal.price)}</strong>
    "per_night" => <span class="per-night">
      {wording.dollars_and_cents(money.per_night(@deal.price, @deal.stay))}
    </span>
    "standing" => <StandingBadge offer={offer}/>
    "tip_gain" => if @deal.status is :waiting {
      <Countering offer={offer} on.counter={on.counter(value)}/>
    } else {
      <span class="muted">"–"</span>
    }
    else => match @deal.status {
      :waiting => <AnswerButtons offer={offer} plan={plan}/>
      :accepted if not @deal.stay.is_over(plan.listing.calendar.today) => <CancelButton
        deal={@deal}
        other_name={offer.seeker_name}
      />
      :declined if offer.undo_until is some(until) => <UndoButton offer={offer} until={until}/>
      :declined if offer.has_had_undo => <small>"No undo left"</small>
      else => <span class="muted">"–"</span>
    }
  }
}

view Countering(offer: PlannedOffer, on.counter: CounterDraft) {
  live deal = offer.deal
  live subject = wording.whose_offer(offer)

  fn open_form(stay: Span, price: Price) {
    on.counter(CounterDraft { offer_id: @deal.id, stay, price })
  }

  if offer.counter is some(counter) {
    <CounterNotice heading="Your counter-offer" counter={counter} deal={@deal}>
      if offer.counters_left > 0 {
        <button
          class="small"
          aria-label="Replace counter-offer to {@subject}"
          on.click={open_form(counter.proposal.stay, counter.proposal.price)}
        >
          "Replace"
        </button>
      }
      <TakeBackButton proposal={counter.proposal} seeker_name={offer.seeker_name}/>
    </CounterNotice>
  } else if offer.counters_left == 0 {
    <small>"No counter-offers left"</small>
  } else {
    if offer.tip is some(tip) {
      asked = wording.price_and_dates(tip.price, tip.stay)
      <div class="tip">
        <small>"Tip"</small>
        <strong>{asked}</strong>
        <p>"Would add {dollars(tip.gain)} to your best total"</p>
        <div class="answers">
          <button
            class="small"
            aria-label="Use tip to ask {offer.seeker_name} {asked}"
            on.click={open_form(tip.stay, tip.price)}
          >
            "Use tip"
          </button>
        </div>
      </div>
    }
    <button
      class="small"
      aria-label="Counter {@subject}"
      on.click={open_form(@deal.stay, @deal.price)}
    >
      "Counter"
    </button>
  }
}

view StandingBadge(offer: PlannedOffer) {
  match offer.standing {
    :accepted => <span class="badge accepted">"Accepted"</span>
    :suggested => <span class="badge suggested">"Suggested"</span>
    :passed_over(cost) if cost == 0 => <span class="badge primary">"Just as good"</span>
    :passed_over(cost) => <span class="badge">"Lowers total by {dollars(cost)}"</span>
    :ruled_out(obstacle) => <span class="badge danger">{obstacle.label}</span>
    :ended => <span class="badge">{wording.status(offer.deal.status)}</span>
  }
}
