// A seeker's answer to a counter. The offers are those of `busy_summer`.
import calls { Edit }
import server/scenarios { kill, start }
import ../share/span { dates }
import ../share/totals { Totals }
import ./account { signed_in }
import ./counters {
  CounterProposal, Ending, agreeing, counter_to, countered, countered_flo, countering, end_counter,
  proposal_to, taking_back, turning_down,
}
import ./decisions { accepting, canceling }
import ./main { play, race, skip_to }
import ./offers { Deal, newest_deal, repricing }
import ./plans { plan_of, standings_in }
import ./rooms { attic, attic_between }
import ./board
import ./summers { BusySummer, busy_summer }

with scenarios

test "an accepted counter is a stay with its dates and price, and the seeker's own note" {
  play(() => {
    BusySummer { ann, flo, flo_offer, .. } = busy_summer()
    _ = flo.send(repricing(flo_offer, 1_080, note: "With my parrot."))
    deal = newest_deal(flo)
    ann.send(countering(deal, "06-26", "08-04", 1_053, note: "A day later?"))
    flo.send(agreeing(proposal_to(flo)))
    expect newest_deal(flo)
      == Deal { ..deal, stay: dates("06-26", "08-04"), price: 1_053, status: :accepted }
    expect ann.send(accepting(deal)) fails e and e.message.contains("already been accepted")
  })
}

test "a stay that a counter moved frees its old dates, and can be canceled until its new ones" {
  play(() => {
    BusySummer { ann, room, ed, .. } = busy_summer()
    ed.send(agreeing(countered(ann, ed, "06-01", "06-24", 1_000)))
    expect plan_of(ann, room).totals == Totals { rent: 2_700, accepted: 1_000, suggested: 840 }
    expect standings_in(ann, room) == [
      ("Bo", :ruled_out(:taken)), ("Cy", :ruled_out(:taken)), ("Di", :suggested), ("Ed", :accepted),
      ("Flo", :ruled_out(:cleaning)),
    ]
    expect ed.send(Server.board.listing(room)).calendar.has_room_for(dates("08-09", "09-01"))

    (stay, is_late) = (newest_deal(ed), each(false, true))
    skip_to("06-01", if is_late { 12h } else { 11h + 59m })
    if is_late {
      expect signed_in("Ed").send(canceling(stay)) fails e and e.message.contains("too late")
    } else {
      signed_in("Ed").send(canceling(stay))
    }
  })
}

test "a counter whose dates are taken can be accepted once they're free again" {
  play(() => {
    BusySummer { ann, room, bo, flo, .. } = busy_summer()
    to_bo = countered(ann, bo, "06-01", "09-01", 2_700)
    flo.send(agreeing(countered_flo(ann, flo)))
    expect bo.send(agreeing(to_bo)) fails e and e.message.contains("already taken")
    flo.send(canceling(newest_deal(flo)))
    bo.send(agreeing(to_bo))
    expect plan_of(ann, room).totals.accepted == 2_700
  })
}

test "a counter comes back when its room is edited back, even after a restart" {
  play(() => {
    BusySummer { ann, room, flo, .. } = busy_summer()
    (proposal, shorter) = (countered_flo(ann, flo), attic_between("06-01", "08-01"))
    _ = ann.send(Server.rooms.update(room, Edit.of(attic(), shorter)))
    expect counter_to(flo)?.obstacle == some(:outside)
    expect flo.send(agreeing(proposal)) fails e and e.message.contains("isn't empty")
    _ = ann.send(Server.rooms.update(room, Edit.of(shorter, attic())))
    kill()
    start([])
    flo.send(agreeing(proposal))
    expect plan_of(ann, room).totals.accepted == 1_053
  })
}

test "a counter that was replaced or turned down can't be accepted, and the offer still waits" {
  play(() => {
    BusySummer { ann, bo, bo_offer, .. } = busy_summer()
    first = countered(ann, bo, "06-01", "09-01", 2_700)
    second = countered(ann, bo, "06-01", "09-01", 2_600)
    for call in [agreeing(first), turning_down(first)] {
      expect bo.send(call) fails e and e.message.contains("replaced")
    }

    bo.send(turning_down(second))
    expect bo.send(agreeing(second)) fails e and e.message == "That counter-offer has ended."
    expect newest_deal(bo) == bo_offer and counter_to(bo) is none

    for _ in 0..3 { _ = countered(ann, bo, "06-01", "09-01", 2_700) }
    expect countered(ann, bo, "06-01", "09-01", 2_500) fails e and e.message.contains("5 times")
    expect bo.send(agreeing(first)) fails e and e.message.contains("replaced")
  })
}

test "a counter can't be accepted once it has ended, however it did" {
  play(() => {
    BusySummer { ann, flo, flo_offer, .. } = busy_summer()
    ending = each(Ending.all)
    proposal = countered_flo(ann, flo)
    end_counter(ann, flo, ending)
    flo_again = signed_in("Flo")  // Disabling signs her out.
    expect flo_again.send(agreeing(proposal)) fails e and e.kind is :invalid
    if ending is :accepted {
      expect newest_deal(flo_again) == Deal { ..flo_offer, status: :accepted }
    }
  })
}

test "only its seeker answers a counter, and not on dates or a price that they've made up" {
  play(() => {
    BusySummer { ann, di, flo, .. } = busy_summer()
    proposal = countered_flo(ann, flo)
    for other in [copy ann, copy di, signed_in("admin")] {
      for call in [agreeing(proposal), turning_down(proposal)] {
        expect other.send(call) fails e and e.kind is :not_found
      }
    }

    for forged in [
      CounterProposal { ..proposal, price: 1 },
      CounterProposal { ..proposal, stay: dates("06-01", "09-01") },
    ] {
      expect flo.send(agreeing(forged)) fails e and e.code == "changed_elsewhere"
    }
  })
}

test "if two seekers and the tenant accept clashing stays at once, just one is booked" {
  play(() => {
    BusySummer { ann, room, bo, flo, di_offer, .. } = busy_summer()
    racing = [
      bo.new_call(agreeing(countered(ann, bo, "06-01", "09-01", 2_700))),
      flo.new_call(agreeing(countered_flo(ann, flo))),
      ann.new_call(accepting(di_offer)),
    ]
    simulate(only: [], () => { expect race(racing).count(has_worked => has_worked) == 1 })

    expect plan_of(ann, room).offers.count(it => it.standing is :accepted) == 1
  })
}

test "if a seeker accepts just as the tenant changes their mind, whoever is second is refused" {
  play(() => {
    BusySummer { ann, flo, flo_offer, .. } = busy_summer()
    proposal = countered_flo(ann, flo)
    instead = each(
      accepting(flo_offer),
      taking_back(proposal),
      countering(flo_offer, "06-26", "08-04", 2_000),
    )
    racing = [flo.new_call(agreeing(proposal)), ann.new_call(instead)]
    simulate(only: [], () => {
      [is_agreed, has_changed_mind] = race(racing) else never
      expect is_agreed != has_changed_mind
      saved = newest_deal(flo)
      expect (saved.stay, saved.price)
        == if is_agreed {
          (proposal.stay, proposal.price)
        } else {
          (flo_offer.stay, flo_offer.price)
        }
    })
  })
}
