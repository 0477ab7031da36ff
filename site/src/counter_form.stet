// The form in which a tenant counters an offer.
import calls
import time { Date }
import widgets/dialog
import widgets/toasts
import ../../share/money { Dollars, Price }
import ../../share/span { Span }
import ../../src/counters
import ../../src/plans { Plan, PlannedOffer }
import ./stay_fields { StayFields, typed_stay }
import ./wording { dollars }

// Which offer the form is for, and what it's filled in with.
pub data CounterDraft { offer_id: Text, stay: Span, price: Price }

pub view CounterForm(offer: PlannedOffer, plan: Plan, draft: CounterDraft, on.close) {
  var check_in: Date? = draft.stay.check_in()
  var check_out: Date? = draft.stay.check_out()
  var price: Price? = draft.price
  live decision = calls.deciding_on(offer.deal)
  live stay = typed_stay(@check_in, @check_out)

  // This is none until the server has answered for these dates. While they aren't a stay, it's
  // unused, and pressing Send says what's wrong with them.
  live others = Server.plans.total_around(offer.deal.id, @stay else draft.stay)

  <dialog.Dialog aria-label="Make a counter-offer" on.close={on.close()}>
    <form
      on.submit={
        await Server.counters.send(@decision.seen, form)
        toasts.show("Your counter-offer has gone to {offer.seeker_name}.", kind: :success)
        on.close()
      }
    >
      <hgroup>
        <h2>"Counter {offer.seeker_name}'s offer"</h2>
        <p>"They offer {wording.price_and_dates(offer.deal.price, offer.deal.stay)}."</p>
        if not offer.deal.note.is_blank() { <p class="note">{offer.deal.note}</p> }
      </hgroup>
      <StayFields check_in={edit @check_in} check_out={edit @check_out} price={edit @price}/>
      <div><label>"Note (optional)" <textarea name="note" rows="2"></textarea></label></div>
      <div role="status" class="quote">
        <Preview plan={plan} stay={@stay} price={@price} others={@others else none}/>
      </div>
      <small>
        "{offer.seeker_name} can book this without asking you again. Until then it holds no nights, and you can take it back."
      </small>
      <small class="muted">
        if offer.counter is not none { "This replaces your open counter-offer. " }
        "You can counter this offer {offer.counters_left.with_noun("more time", "more times")}."
      </small>
      <footer>
        <button type="button" on.click={on.close()}>"Leave it"</button>
        <button class="primary" disabled={@others is none}>"Send counter-offer"</button>
      </footer>
    </form>
  </dialog.Dialog>
}

// `others` is the most that the room's other offers and stays could bring in around this one.
view Preview(plan: Plan, stay: Span?, price: Price?, others: Dollars?) {
  if stay is some(nights) and plan.listing.calendar.obstacle_to(nights) is some(obstacle) {
    <p class="danger">{obstacle.explanation}</p>
  } else if stay is none or price is none {
    <p>"Enter the dates and a price, to see what your best possible total would be."</p>
  } else if price is some(asked) and others is some(rest) {
    <p>
      "If it's accepted, your best possible total would be "
      <strong>{dollars(rest + asked)}</strong>
      ". It's now {dollars(plan.totals.best())}."
    </p>
  } else {
    <p>"Working out your best possible total…"</p>
  }
}
