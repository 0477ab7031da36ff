// The buttons with which a tenant answers a waiting offer. Each asks first, and asks once more if
// what the tenant was told has stopped being true.
import calls { deciding_on }
import widgets/dialog
import widgets/toasts
import ../../src/decisions { Promise }
import ../../src/offers { Deal }
import ../../src/plans { Plan, PlannedOffer }
import ./row_hold { AskingButton }
import ./tracking { tracked }
import ./wording { dollars }

pub view AnswerButtons(offer: PlannedOffer, plan: Plan) {
  // They share this, so a change to the offer stops just the next answer, whichever that is.
  live decision = deciding_on(offer.deal)

  <div class="answers">
    if is_open(offer) {
      <AcceptButton offer={offer} plan={plan} decision={@decision}/>
    }
    <DeclineButton offer={offer} decision={@decision}/>
  </div>
}

fn is_open(offer: PlannedOffer) -> Bool { offer.standing is :suggested | :passed_over(_) }

// ## Accepting
// Other offers can change the cost of accepting this one, and the page hears of that.

view AcceptButton(offer: PlannedOffer, plan: Plan, decision: deciding_on<Deal>) {
  live subject = wording.whose_offer(offer)
  live outcome = consequences(offer, plan)
  live current = tracked((offer.deal, @outcome))

  // This asks again only once, or a seeker who kept changing their price could stop the tenant from
  // accepting anyone.
  fn accept() {
    if not await agrees_to_accept("Accept {@subject}?", @outcome) { return }

    // A change to this offer itself gets it refused, so there's nothing to ask then.
    (deal_now, outcome_now) = @current.latest
    if outcome_now != @outcome and deal_now == offer.deal {
      question = "Your plan has just changed. Still accept {@subject}?"
      if not await agrees_to_accept(question, outcome_now) { return }
    }

    await Server.decisions.accept(decision.seen)
    toasts.show("{offer.seeker_name}'s stay is booked.", kind: :success)
  }

  <AskingButton
    class="small"
    class.primary={offer.standing is :suggested}
    aria-label="Accept {@subject}"
    on.ask={await accept()}
  >
    "Accept"
  </AskingButton>
}

fn agrees_to_accept(question: Str, outcome: Str) -> Bool {
  await dialog.confirm(question, detail: outcome, accept: "Accept")
}

// Says what accepting the offer would do to the plan.
fn consequences(offer: PlannedOffer, plan: Plan) -> Text {
  best = plan.totals.best()
  effect = if offer.standing is :passed_over(cost) and cost > 0 {
    "Your best possible total would fall from {dollars(best)} to {dollars(best - cost)}."
  } else {
    "Your best possible total stays at {dollars(best)}."
  }

  (deal, gap) = (offer.deal, plan.listing.calendar.cleaning_days)
  clashes = plan.offers.count(other => {
    other.deal.id != deal.id
      and is_open(other)
      and not other.deal.stay.is_apart_from(deal.stay, gap)
  })

  if clashes == 0 { return effect }
  "{effect} This rules out {clashes.with_noun("other offer", "other offers")}."
}

// ## Declining
// A screen can miss a decline and its undo, which leave the offer looking as it did. So only the
// server can tell that the undo which was promised is gone.

view DeclineButton(offer: PlannedOffer, decision: deciding_on<Deal>) {
  live subject = wording.whose_offer(offer)

  fn decline() {
    promised: Promise = if offer.has_had_undo { :no_undo } else { :one_undo }
    if not await agrees_to_decline("Decline {@subject}?", promised) { return }
    await Server.decisions.decline(decision.seen, promised) catch refusal {
      if refusal.code != "no_undo_left" { fail refusal }
      if await agrees_to_decline("There's no undo left. Still decline {@subject}?", :no_undo) {
        await Server.decisions.decline(decision.seen, :no_undo)
      }
    }
  }

  <AskingButton class="small ghost" aria-label="Decline {@subject}" on.ask={await decline()}>
    "Decline"
  </AskingButton>
}

fn agrees_to_decline(question: Str, promised: Promise) -> Bool {
  await dialog.confirm(
    question,
    detail: undo_terms(promised),
    accept: "Decline",
    is_destructive: true,
  )
}

table undo_terms(promised: Promise) -> Str {
  :one_undo => "You'll have 24 hours to undo this. An offer gets only one undo."
  :no_undo  => "This can't be undone, since the offer has had its one undo."
}
