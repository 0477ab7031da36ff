// The buttons that decide a counter. Each asks first, and sends the counter as it was shown.
import calls
import locale
import widgets/dialog
import widgets/toasts
import ../../share/span { Span }
import ../../src/counters { CounterProposal, CounterWithFit }
import ./row_hold { AskingButton }
import ./wording

pub view CounterAnswerButtons(counter: CounterWithFit, tenant_name: Str) {
  live decision = calls.deciding_on(counter.proposal)
  live subject =
    "counter-offer of {wording.price_and_dates(counter.proposal.price, counter.proposal.stay)}"

  if counter.obstacle is none {
    <button
      class="small primary"
      aria-label="Accept {@subject}"
      on.click={
        detail = cancel_terms(counter.proposal.stay, tenant_name, Clock.now())
        if await dialog.confirm(
          "Accept the {@subject}?",
          detail: detail,
          accept: "Accept and book",
        ) {
          await Server.counters.accept(@decision.seen)
          toasts.show("Your stay is booked.", kind: :success)
        }
      }
    >
      "Accept"
    </button>
  }
  <button
    class="small"
    aria-label="Turn down {@subject}"
    on.click={
      if await dialog.confirm(
        "Turn down the {@subject}?",
        detail: "Your own offer keeps waiting.",
        accept: "Turn it down",
        decline: "Keep it",
      ) {
        await Server.counters.turn_down(@decision.seen)
      }
    }
  >
    "Turn down"
  </button>
}

fn cancel_terms(stay: Span, tenant_name: Str, now: Moment) -> Text {
  deadline = "{locale.date_time(stay.begins_at())}, your time"
  if now < stay.begins_at() {
    "You can cancel until {deadline}. After that, only {tenant_name} can."
  } else {
    "You won't be able to cancel, since the time for that ended on {deadline}. Only {tenant_name} can."
  }
}

pub view TakeBackButton(proposal: CounterProposal, seeker_name: Str) {
  live decision = calls.deciding_on(proposal)
  live subject =
    "counter-offer to {seeker_name} of {wording.price_and_dates(proposal.price, proposal.stay)}"

  <AskingButton
    class="small"
    aria-label="Take back {@subject}"
    on.ask={
      if await dialog.confirm(
        "Take back your {@subject}?",
        detail: "Their own offer keeps waiting.",
        accept: "Take it back",
        decline: "Keep it",
      ) {
        await Server.counters.take_back(@decision.seen)
      }
    }
  >
    "Take back"
  </AskingButton>
}
