// The buttons that undo a decline, withdraw an offer or cancel a stay. Each sends the offer as it
// was shown, and all but Undo ask first.
import calls
import locale
import widgets/dialog
import widgets/toasts
import ../../src/decisions { Withdrawal }
import ../../src/offers { Deal }
import ../../src/plans { PlannedOffer }
import ./row_hold { AskingButton }
import ./wording { dates }

pub view UndoButton(offer: PlannedOffer, until: Moment) {
  live decision = calls.deciding_on(offer.deal)

  <div class="undo">
    <button
      class="small"
      aria-label="Undo declining {wording.whose_offer(offer)}"
      on.click={
        await Server.decisions.undo_decline(@decision.seen)
        toasts.show("{offer.seeker_name}'s offer is waiting again.", kind: :success)
      }
    >
      "Undo"
    </button>
    <small>"Until {locale.date_time(until)}"</small>
  </div>
}

pub view WithdrawButton(deal: Deal) {
  live decision = calls.deciding_on(Withdrawal {
    id: deal.id,
    stay: deal.stay,
    price: deal.price,
    note: deal.note,
  })

  live subject = "offer for {dates(deal.stay)}"

  <button
    class="small ghost"
    aria-label="Withdraw {@subject}"
    on.click={
      if await dialog.confirm(
        "Withdraw your {@subject}?",
        accept: "Withdraw",
        decline: "Keep it",
        is_destructive: true,
      ) {
        await Server.decisions.withdraw(@decision.seen)
      }
    }
  >
    "Withdraw"
  </button>
}

// Either side of an accepted stay can use this.
pub view CancelButton(deal: Deal, other_name: Str) {
  live decision = calls.deciding_on(deal)
  live subject = "stay with {other_name}, {dates(deal.stay)}"

  <AskingButton
    class="small ghost"
    aria-label="Cancel {@subject}"
    on.ask={
      detail = "{other_name} is counting on it, and this can't be undone."
      if await dialog.confirm(
        "Cancel the {@subject}?",
        detail: detail,
        accept: "Cancel the stay",
        decline: "Keep it",
        is_destructive: true,
      ) {
        await Server.decisions.cancel(@decision.seen)
      }
    }
  >
    "Cancel stay"
  </AskingButton>
}
