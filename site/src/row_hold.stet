// Holds the rows of the tenant's table in place while a question about one is open. A question
// closes if the button that asked it leaves the screen, as it would if its row moved to another
// page.
import ../../src/plans { PlannedOffer }
import ./tracking { tracked }

var holds = 0

// Use this for any button in a row that asks a question. The rows hold until `on.ask` has finished.
pub view AskingButton(on.ask, children: view(), ...button) {
  <button
    ...
    on.click={
      @holds += 1
      _release = on_exit(() => { @holds -= 1 })
      await on.ask()
    }
  >
    children()
  </button>
}

// A row shows `offer`, and is sorted by `placed_as`. During a hold, that's the offer as it was when
// the hold began.
pub data Placement { offer: PlannedOffer, placed_as: PlannedOffer }

// An offer that's made during a hold gets its row afterward.
pub helper held_rows(offers: List<PlannedOffer>) {
  live before_hold = tracked(offers, is_paused: @holds > 0)
  pub live placements = if @holds > 0 {
    placed(offers, @before_hold.latest)
  } else {
    offers.map(offer => Placement { offer, placed_as: offer })
  }
}

fn placed(offers: [PlannedOffer], as_they_were: [PlannedOffer]) -> List<Placement> {
  by_id = Map.of(offers, offer => (offer.deal.id, offer))
  as_they_were.map(placed_as => Placement {
    offer: by_id.get(placed_as.deal.id) else panic("offers are never removed"),
    placed_as,
  })
}
