// The offers are those of `busy_summer`.
import calls { ExportCall }
import server/scenarios { TestClient }
import ../share/span { dates, day }
import ./account { signed_in }
import ./decisions { accepting, canceling, declining, withdrawing }
import ./disabling { set_disabled }
import ./main { play }
import ./offers { newest_deal, repricing }
import ./plans { plan_of, planned, standings_in }
import ./rooms
import ./summers { BusySummer, busy_summer }

with scenarios

pub fn countering(
  deal: Deal,
  check_in: Str,
  check_out: Str,
  price: Price,
  note: Str = "",
) -> ExportCall<()> {
  counter = NewCounter { check_in: day(check_in), check_out: day(check_out), price, note }
  Server.counters.send(Seen.of(deal), counter)
}

pub fn taking_back(proposal: CounterProposal) -> ExportCall<()> {
  Server.counters.take_back(Seen.of(proposal))
}

pub fn agreeing(proposal: CounterProposal) -> ExportCall<()> {
  Server.counters.accept(Seen.of(proposal))
}

pub fn turning_down(proposal: CounterProposal) -> ExportCall<()> {
  Server.counters.turn_down(Seen.of(proposal))
}

// The counter to the seeker's newest offer.
pub fn counter_to(seeker: TestClient) -> CounterWithFit? {
  copy seeker.send(Server.offers.mine())[0].counter
}

pub fn proposal_to(seeker: TestClient) -> CounterProposal {
  counter_to(seeker)?.proposal else panic("their offer has no open counter")
}

// Counters the seeker's newest offer, and returns the counter as both sides then see it.
pub fn countered(
  tenant: TestClient,
  seeker: TestClient,
  check_in: Str,
  check_out: Str,
  price: Price,
) -> CounterProposal {
  tenant.send(countering(newest_deal(seeker), check_in, check_out, price))
  proposal_to(seeker)
}

// Asks Flo to come a day later, which leaves time to clean after Cy.
pub fn countered_flo(ann: TestClient, flo: TestClient) -> CounterProposal {
  countered(ann, flo, "06-26", "08-04", 1_053)
}

test "both sides see a counter until it's taken back, and it changes nothing else" {
  play(() => {
    BusySummer { ann, room, flo, flo_offer, .. } = busy_summer()
    (standings, totals) = (standings_in(ann, room), plan_of(ann, room).totals)
    ann.send(countering(flo_offer, "06-26", "08-04", 1_053, note: "A day later?"))
    proposal = CounterProposal {
      offer_id: flo_offer.id,
      number: 1,
      stay: dates("06-26", "08-04"),
      price: 1_053,
      note: "A day later?",
    }

    expect counter_to(flo) == CounterWithFit { proposal, obstacle: none }
    expect planned(ann, room, flo_offer).counter == counter_to(flo)
    expect standings_in(ann, room) == standings and plan_of(ann, room).totals == totals

    ann.send(taking_back(proposal))
    expect counter_to(flo) is none and newest_deal(flo) == flo_offer
    expect ann.send(taking_back(proposal)) fails e and e.message == "That counter-offer has ended."
  })
}

test "a new counter replaces the last, and an offer gets five however they end" {
  play(() => {
    BusySummer { ann, bo, flo, .. } = busy_summer()
    first = countered(ann, bo, "06-01", "09-01", 2_700)
    expect countered(ann, bo, "06-01", "09-01", 2_700) == CounterProposal { ..first, number: 2 }
    expect ann.send(taking_back(first)) fails e and e.message.contains("replaced")
    for _ in 0..3 {
      ann.send(taking_back(countered(ann, bo, "06-01", "09-01", 2_600)))
    }

    expect countered(ann, bo, "06-01", "09-01", 2_500) fails e and e.message.contains("5 times")
    expect countered_flo(ann, flo).number == 1
  })
}

test "a counter that makes no sense is refused, with the reason, and isn't counted" {
  play(() => {
    BusySummer { ann, cy, di_offer, .. } = busy_summer()
    ann.send(accepting(di_offer))
    for (check_in, check_out, reason) in [
      ("06-01", "06-24", "just what was offered"),
      ("06-10", "06-10", "after the check-in"),
      ("08-20", "09-02", "isn't empty"),
      ("06-01", "06-25", "time for cleaning"),
      ("06-01", "06-27", "already taken"),
    ] {
      expect countered(ann, cy, check_in, check_out, 690) fails e and e.message.contains(reason)
    }

    expect countered(ann, cy, "06-01", "06-24", 690.01).number == 1
  })
}

test "an offer can be countered while it's ruled out, and while its room is off the board" {
  play(() => {
    BusySummer { ann, room, flo, cy_offer, flo_offer, .. } = busy_summer()
    ann.send(accepting(cy_offer))
    ann.send(Server.rooms.set_listed(room, false))
    expect planned(ann, room, flo_offer).standing == :ruled_out(:cleaning)
      and countered_flo(ann, flo).number == 1
    signed_in("admin").send(Server.rooms.take_down(room))
    expect countered_flo(ann, flo).number == 2
  })
}

test "an old screen can't counter an offer that has changed or ended" {
  play(() => {
    BusySummer { ann, flo, flo_offer, .. } = busy_summer()
    stale = countering(flo_offer, "06-26", "08-04", 1_053)
    _ = flo.send(repricing(flo_offer, 1_080, note: "With my parrot."))
    expect ann.send(stale) fails e and e.code == "changed_elsewhere"
    ann.send(declining(newest_deal(flo)))
    expect ann.send(stale) fails e and e.message == "That offer has been declined."
  })
}

test "only the tenant sends a counter or takes it back" {
  play(() => {
    BusySummer { ann, di, flo, flo_offer, .. } = busy_summer()
    proposal = countered_flo(ann, flo)
    for other in [copy flo, copy di, signed_in("admin")] {
      for call in [countering(flo_offer, "06-25", "08-04", 1), taking_back(proposal)] {
        expect other.send(call) fails e and e.kind is :not_found
      }
    }
  })
}

pub type Ending =
  | taken_back
  | accepted
  | canceled
  | declined
  | withdrawn
  | repriced
  | note_restored
  | tenant_disabled
  | seeker_disabled

// Ends the counter to Flo's offer without her answering it.
pub fn end_counter(ann: TestClient, flo: TestClient, ending: Ending) {
  deal = newest_deal(flo)
  match ending {
    :taken_back => ann.send(taking_back(proposal_to(flo)))
    :accepted => ann.send(accepting(deal))
    :canceled => {
      ann.send(accepting(deal))
      ann.send(canceling(deal))
    }
    :declined => ann.send(declining(deal))
    :withdrawn => flo.send(withdrawing(deal))
    :repriced => _ = flo.send(repricing(deal, 1_081))
    :note_restored => {
      noted = flo.send(repricing(deal, 1_080, note: "With my parrot."))
      _ = flo.send(Server.offers.revise(deal.id, calls.Edit.of(noted, offers.PriceAndNote {
        price: 1_080,
        note: "",
      })))
    }
    :tenant_disabled => for is_disabled in [true, false] { set_disabled("ann", is_disabled) }
    :seeker_disabled => for is_disabled in [true, false] { set_disabled("Flo", is_disabled) }
  }
}

test "a counter ends with its offer, with a change to that, or with either account" {
  play(() => {
    BusySummer { ann, room, bo, flo, flo_offer, .. } = busy_summer()
    ending = each(Ending.all)
    (to_bo, _) = (countered(ann, bo, "06-01", "09-01", 2_700), countered_flo(ann, flo))
    end_counter(ann, flo, ending)
    expect counter_to(signed_in("Flo")) is none
    expect planned(signed_in("ann"), room, flo_offer).counter is none
    expect (counter_to(bo)?.proposal == to_bo) == (ending is not :tenant_disabled)
  })
}

test "saving an offer just as it was leaves its counter open" {
  play(() => {
    BusySummer { ann, flo, flo_offer, .. } = busy_summer()
    proposal = countered_flo(ann, flo)
    _ = flo.send(repricing(flo_offer, 1_080))
    expect proposal_to(flo) == proposal
  })
}
