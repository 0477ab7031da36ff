// A seeker's own offers, as a screen and as a list for a room's screen.
import editing { Draft }
import locale
import widgets/dialog
import ../../src/offers { OwnOffer, PriceAndNote }
import ./contact_details { TenantContact }
import ./counter_buttons { CounterAnswerButtons }
import ./counter_notice { CounterNotice }
import ./decision_buttons { CancelButton, WithdrawButton }
import ./layout { Field, WidePage }
import ./wording { dates, dollars }

view MyOffers() at "/my-offers" in WidePage {
  live mine = await Server.offers.mine()

  // These share a list, so that a decline or its undo moves no card from under an open question.
  live open = @mine.filter(may_be_booked)

  <title>"My offers"</title>
  <h1>"My offers"</h1>
  if @mine.is_empty() {
    <div class="empty">
      <p>"You haven't made an offer yet."</p>
      <a class="button primary" href="/">"Browse the board"</a>
    </div>
  }
  <OfferList heading="Your stays" list={@mine.filter(it => it.deal.status is :accepted)}/>
  <OfferList
    heading={
      if @open.all(it => it.deal.status is :waiting) { "Not answered yet" } else { "Not final yet" }
    }
    list={@open}
  />
  <OfferList
    heading="Ended"
    list={@mine.filter(it => it.deal.status is not :accepted and not may_be_booked(it))}
  />
}

pub view OfferList(heading: Str, list: List<OwnOffer>) {
  if list.is_empty() { return }
  <section>
    <h2>{heading}</h2>
    <ul class="cards">
      for offer in list key offer.deal.id { <OfferCard offer={offer}/> }
    </ul>
  </section>
}

fn may_be_booked(offer: OwnOffer) -> Bool {
  offer.deal.status is :waiting or offer.undo_until is not none
}

view OfferCard(offer: OwnOffer) {
  live deal = offer.deal
  var is_editing = false

  <li class="card stack offer-card">
    <div class="row">
      <strong class="price">{dollars(@deal.price)}</strong>
      <span
        class="badge end"
        class.accepted={@deal.status is :accepted}
        class.danger={offer.obstacle is not none}
      >
        {offer.obstacle?.label else wording.status(@deal.status)}
      </span>
    </div>
    <div>
      <a href="/rooms/{offer.room_id}">{offer.room_title}</a>
      <p class="dates">
        "{wording.dates_with_year(@deal.stay)} · {wording.nights(@deal.stay.nights())}"
      </p>
      if not @deal.note.is_blank() { <p class="note muted">{@deal.note}</p> }
    </div>
    if @deal.status is :accepted {
      <TenantContact offer_id={@deal.id} name={offer.tenant_name}/>
    }
    if @deal.status is :waiting {
      if offer.is_room_taken_down { <p class="alert warning">"Staff took this room down."</p> }
      if offer.counter is some(counter) {
        <CounterNotice
          heading="Counter-offer from {offer.tenant_name}"
          counter={counter}
          deal={@deal}
        >
          <CounterAnswerButtons counter={counter} tenant_name={offer.tenant_name}/>
        </CounterNotice>
      }
    }
    if offer.undo_until is some(until) {
      <p class="alert warning">
        "{offer.tenant_name} can undo this until {locale.date_time(until)}, your time, so your offer can come back and be accepted. Withdraw it if you no longer want it."
      </p>
    }
    if may_be_booked(offer) {
      <div class="answers">
        if @deal.status is :waiting and offer.obstacle is none {
          <button
            class="small"
            aria-label="Change offer for {dates(@deal.stay)}"
            on.click={@is_editing = true}
          >
            "Change offer"
          </button>
        }
        <WithdrawButton deal={@deal}/>
      </div>
    } else if offer.may_cancel {
      <div class="answers"><CancelButton deal={@deal} other_name={offer.tenant_name}/></div>
    }
    if @is_editing {
      <OfferEditor offer={offer} on.close={@is_editing = false}/>
    }
  </li>
}

view OfferEditor(offer: OwnOffer, on.close) {
  var draft = Draft.of(PriceAndNote { price: offer.deal.price, note: offer.deal.note })

  <dialog.Dialog aria-label="Change your offer" on.close={on.close()}>
    <form
      edits={edit @draft}
      key={offer.deal.id}
      on.submit={
        await Server.offers.revise(offer.deal.id, form)
        on.close()
      }
    >
      <h2>"Your offer for {dates(offer.deal.stay)}"</h2>
      <Field label="New total price ($)" inputmode="decimal" value={edit @draft.price} required/>
      <div><label>"Your note" <textarea rows="3" value={edit @draft.note}></textarea></label></div>
      if offer.counter is not none {
        <p class="alert">
          "Changing the price or the note ends {offer.tenant_name}'s counter-offer."
        </p>
      }
      <footer>
        <button type="button" on.click={on.close()}>"Leave it"</button>
        <button class="primary">"Save"</button>
      </footer>
    </form>
  </dialog.Dialog>
}
