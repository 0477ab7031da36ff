// The offers are those of `busy_summer`.
import calls { ExportCall }
import server/scenarios { TestClient }
import ../share/span { dates, day }
import ./account { signed_in }
import ./decisions { accepting, canceling, declining, withdrawing }
import ./main { play }
import ./offers { newest_deal, repricing }
import ./people { id_of }
import ./plans { Summer, busy_summer }
import ./rooms

with scenarios

pub fn countering(
  deal: Deal,
  check_in: Str,
  check_out: Str,
  price: Price,
  note: Str = "",
) -> ExportCall<()> {
  counter = NewOffer { check_in: day(check_in), check_out: day(check_out), price, note }
  Server.counters.send(Seen.of(deal), counter)
}

pub fn taking_back(proposal: Proposal) -> ExportCall<()> {
  Server.counters.take_back(Seen.of(proposal))
}

pub fn agreeing(proposal: Proposal) -> ExportCall<()> { Server.counters.accept(Seen.of(proposal)) }

pub fn turning_down(proposal: Proposal) -> ExportCall<()> {
  Server.counters.turn_down(Seen.of(proposal))
}

// The counter to the seeker's newest offer.
pub fn counter_to(seeker: TestClient) -> OpenCounter? {
  copy seeker.send(Server.offers.mine())[0].counter
}

pub fn proposal_to(seeker: TestClient) -> Proposal {
  counter_to(seeker)?.proposal else panic("their offer has no open counter")
}

// Counters one of the offers, and returns the counter as both sides then see it.
pub fn countered(summer: Summer, i: Int, check_in: Str, check_out: Str, price: Price) -> Proposal {
  summer.ann.send(countering(summer.deals[i], check_in, check_out, price))
  proposal_to(summer.seekers[i])
}

// Asks Flo to come a day later, which leaves time to clean after Cy.
pub fn countered_flo(summer: Summer) -> Proposal { countered(summer, 4, "06-26", "08-04", 1_053) }

test "both sides see a counter until it's taken back, and it changes nothing else" {
  play(() => {
    summer = busy_summer()
    Summer { ann, room, seekers, deals } = summer
    (standings, totals) = (summer.standings(), summer.totals())
    ann.send(countering(deals[4], "06-26", "08-04", 1_053, note: "A day later?"))
    proposal = Proposal {
      offer_id: deals[4].id,
      number: 1,
      stay: dates("06-26", "08-04"),
      price: 1_053,
      note: "A day later?",
    }

    expect counter_to(seekers[4]) == OpenCounter { proposal, obstacle: none }
    expect ann.send(Server.plans.for_room(room)).offers[4].counter == counter_to(seekers[4])
    expect summer.standings() == standings and summer.totals() == totals

    ann.send(taking_back(proposal))
    expect counter_to(seekers[4]) is none and newest_deal(seekers[4]) == deals[4]
    expect ann.send(taking_back(proposal)) fails e and e.message == "That counter-offer has ended."
  })
}

test "a new counter replaces the last, and an offer gets five however they end" {
  play(() => {
    summer = busy_summer()
    first = countered(summer, 0, "06-01", "09-01", 2_700)
    expect countered(summer, 0, "06-01", "09-01", 2_700) == Proposal { ..first, number: 2 }
    expect summer.ann.send(taking_back(first)) fails e and e.message.contains("replaced")
    for _ in 0..3 {
      summer.ann.send(taking_back(countered(summer, 0, "06-01", "09-01", 2_600)))
    }

    expect countered(summer, 0, "06-01", "09-01", 2_500) fails e and e.message.contains("5 times")
    expect countered_flo(summer).number == 1
  })
}

test "a counter that makes no sense is refused, with the reason, and isn't counted" {
  play(() => {
    summer = busy_summer()
    summer.ann.send(accepting(summer.deals[2]))
    for (check_in, check_out, reason) in [
      ("06-01", "06-24", "just what was offered"),
      ("06-10", "06-10", "after the check-in"),
      ("08-20", "09-02", "isn't empty"),
      ("06-01", "06-25", "time for cleaning"),
      ("06-01", "06-27", "already taken"),
    ] {
      expect countered(summer, 1, check_in, check_out, 690) fails e and e.message.contains(reason)
    }

    expect countered(summer, 1, "06-01", "06-24", 690.01).number == 1
  })
}

test "an offer can be countered while it's ruled out, and while its room is off the board" {
  play(() => {
    summer = busy_summer()
    summer.ann.send(accepting(summer.deals[1]))
    summer.ann.send(Server.rooms.set_listed(summer.room, false))
    expect summer.standings()[4] == :ruled_out(:cleaning) and countered_flo(summer).number == 1
    signed_in("admin").send(Server.rooms.take_down(summer.room))
    expect countered_flo(summer).number == 2
  })
}

test "an old screen can't counter an offer that has changed or ended" {
  play(() => {
    summer = busy_summer()
    _ = summer.seekers[4].send(repricing(summer.deals[4], 1_080, note: "With my parrot."))
    expect countered_flo(summer) fails e and e.code == "changed_elsewhere"
    summer.ann.send(declining(newest_deal(summer.seekers[4])))
    expect countered_flo(summer) fails e and e.message == "That offer has been declined."
  })
}

test "only the tenant sends a counter or takes it back" {
  play(() => {
    summer = busy_summer()
    proposal = countered_flo(summer)
    for other in [copy summer.seekers[4], copy summer.seekers[2], signed_in("admin")] {
      for call in [countering(summer.deals[4], "06-25", "08-04", 1), taking_back(proposal)] {
        expect other.send(call) fails e and e.kind is :not_found
      }
    }
  })
}

fn disable_and_enable(name: Str) {
  admin = signed_in("admin")
  for is_disabled in [true, false] {
    admin.send(Server.people.set_disabled(id_of(admin, name), is_disabled))
  }
}

pub type Ending =
  | taken_back
  | accepted
  | canceled
  | declined
  | withdrawn
  | repriced
  | note_restored
  | tenant_disabled
  | seeker_disabled

// Ends the counter to Flo's offer without her answering it.
pub fn end_counter(summer: Summer, ending: Ending) {
  (ann, flo, deal) = (summer.ann, summer.seekers[4], summer.deals[4])
  match ending {
    :taken_back => ann.send(taking_back(proposal_to(flo)))
    :accepted => ann.send(accepting(deal))
    :canceled => {
      ann.send(accepting(deal))
      ann.send(canceling(deal))
    }
    :declined => ann.send(declining(deal))
    :withdrawn => flo.send(withdrawing(deal))
    :repriced => _ = flo.send(repricing(deal, 1_081))
    :note_restored => {
      noted = flo.send(repricing(deal, 1_080, note: "With my parrot."))
      _ = flo.send(Server.offers.revise(deal.id, calls.Edit.of(noted, offers.PriceAndNote {
        price: 1_080,
        note: "",
      })))
    }
    :tenant_disabled => disable_and_enable("ann")
    :seeker_disabled => disable_and_enable("Flo")
  }
}

test "a counter ends with its offer, with a change to that, or with either account" {
  play(() => {
    (summer, ending) = (busy_summer(), each(Ending.all))
    (to_bo, _) = (countered(summer, 0, "06-01", "09-01", 2_700), countered_flo(summer))
    end_counter(summer, ending)
    expect counter_to(signed_in("Flo")) is none
    expect signed_in("ann").send(Server.plans.for_room(summer.room)).offers[4].counter is none
    expect (counter_to(summer.seekers[0])?.proposal == to_bo) == (ending is not :tenant_disabled)
  })
}

test "saving an offer just as it was leaves its counter open" {
  play(() => {
    summer = busy_summer()
    proposal = countered_flo(summer)
    _ = summer.seekers[4].send(repricing(summer.deals[4], 1_080))
    expect proposal_to(summer.seekers[4]) == proposal
  })
}
