// The buttons that decide an offer. Each sends the offer as it was shown, and all but Undo ask
// first.
import calls
import locale
import widgets/dialog
import widgets/toasts
import ../../src/decisions { Promise, Withdrawal }
import ../../src/offers { Deal }
import ../../src/plans { Plan, PlannedOffer }
import ./row_hold { AskingButton }
import ./wording { dates, dollars }

pub view AnswerButtons(offer: PlannedOffer, plan: Plan) {
  live decision = calls.deciding_on(offer.deal)
  live subject = wording.whose_offer(offer)
  live outcome = consequences(offer, plan)

  // A handler keeps the parameters that it began with, so only a var can tell it of a newer plan.
  var latest_deal = offer.deal
  var latest_outcome = @outcome

  task follow_plan {
    restart on offer.deal, @outcome

    (@latest_deal, @latest_outcome) = (offer.deal, @outcome)
  }

  // Other offers can change while the question is open. It's asked again only once, or a seeker who
  // kept changing their price could stop the tenant from accepting anyone.
  fn agrees_to_accept() -> Bool {
    if not await dialog.confirm("Accept {@subject}?", detail: @outcome, accept: "Accept") {
      return false
    }

    // A change to this offer itself gets it refused, so there's nothing to ask then.
    if @latest_outcome == @outcome or @latest_deal != offer.deal { return true }
    await dialog.confirm(
      "Your plan has just changed. Still accept {@subject}?",
      detail: @latest_outcome,
      accept: "Accept",
    )
  }

  // This screen may have missed a decline and its undo, which leave the offer looking as it did.
  fn decline() {
    promised: Promise = if offer.has_had_undo { :no_undo } else { :one_undo }
    if not await agrees_to_decline("Decline {@subject}?", promised) { return }
    await Server.decisions.decline(@decision.seen, promised) catch refusal {
      if refusal.code != "no_undo_left" { fail refusal }
      if await agrees_to_decline("There's no undo left. Still decline {@subject}?", :no_undo) {
        await Server.decisions.decline(@decision.seen, :no_undo)
      }
    }
  }

  <div class="answers">
    if is_open(offer) {
      <AskingButton
        class="small"
        class.primary={offer.standing is :suggested}
        aria-label="Accept {@subject}"
        on.ask={
          if await agrees_to_accept() {
            await Server.decisions.accept(@decision.seen)
            toasts.show("{offer.seeker_name}'s stay is booked.", kind: :success)
          }
        }
      >
        "Accept"
      </AskingButton>
    }
    <AskingButton class="small ghost" aria-label="Decline {@subject}" on.ask={await decline()}>
      "Decline"
    </AskingButton>
  </div>
}

fn agrees_to_decline(question: Str, promised: Promise) -> Bool {
  await dialog.confirm(
    question,
    detail: undo_terms(promised),
    accept: "Decline",
    is_destructive: true,
  )
}

table undo_terms(promised: Promise) -> Str {
  :one_undo => "You'll have 24 hours to undo this. An offer gets only one undo."
  :no_undo  => "This can't be undone, since the offer has had its one undo."
}

pub view UndoButton(offer: PlannedOffer, until: Moment) {
  live decision = calls.deciding_on(offer.deal)

  <div class="undo">
    <button
      class="small"
      aria-label="Undo declining {wording.whose_offer(offer)}"
      on.click={
        await Server.decisions.undo_decline(@decision.seen)
        toasts.show("{offer.seeker_name}'s offer is waiting again.", kind: :success)
      }
    >
      "Undo"
    </button>
    <small>"Until {locale.date_time(until)}"</small>
  </div>
}

fn is_open(offer: PlannedOffer) -> Bool { offer.standing is :suggested | :passed_over(_) }

// Says what accepting the offer would do to the plan.
fn consequences(offer: PlannedOffer, plan: Plan) -> Text {
  best = plan.totals.best()
  effect = if offer.standing is :passed_over(cost) and cost > 0 {
    "Your best possible total would fall from {dollars(best)} to {dollars(best - cost)}."
  } else {
    "Your best possible total stays at {dollars(best)}."
  }

  (deal, gap) = (offer.deal, plan.listing.calendar.cleaning_days)
  clashes = plan.offers.count(other => {
    other.deal.id != deal.id
      and is_open(other)
      and not other.deal.stay.is_apart_from(deal.stay, gap)
  })

  if clashes == 0 { return effect }
  "{effect} This rules out {clashes.with_noun("other offer", "other offers")}."
}

pub view WithdrawButton(deal: Deal) {
  live decision = calls.deciding_on(Withdrawal {
    id: deal.id,
    stay: deal.stay,
    price: deal.price,
    note: deal.note,
  })

  live subject = "offer for {dates(deal.stay)}"

  <button
    class="small ghost"
    aria-label="Withdraw {@subject}"
    on.click={
      if await dialog.confirm(
        "Withdraw your {@subject}?",
        accept: "Withdraw",
        decline: "Keep it",
        is_destructive: true,
      ) {
        await Server.decisions.withdraw(@decision.seen)
      }
    }
  >
    "Withdraw"
  </button>
}

// Either side of an accepted stay can use this.
pub view CancelButton(deal: Deal, other_name: Str) {
  live decision = calls.deciding_on(deal)
  live subject = "stay with {other_name}, {dates(deal.stay)}"

  <AskingButton
    class="small ghost"
    aria-label="Cancel {@subject}"
    on.ask={
      detail = "{other_name} is counting on it, and this can't be undone."
      if await dialog.confirm(
        "Cancel the {@subject}?",
        detail: detail,
        accept: "Cancel the stay",
        decline: "Keep it",
        is_destructive: true,
      ) {
        await Server.decisions.cancel(@decision.seen)
      }
    }
  >
    "Cancel stay"
  </AskingButton>
}
