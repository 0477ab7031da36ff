// A seeker's answer to a counter. The offers are those of `busy_summer`.
import calls { Edit }
import tasks
import server/scenarios { kill, start }
import ../share/span { dates }
import ./account { signed_in }
import ./counters {
  Ending, Proposal, agreeing, counter_to, countered, countered_flo, countering, end_counter,
  taking_back, turning_down,
}
import ./decisions { accepting, canceling }
import ./main { play, skip_to }
import ./offers { Deal, newest_deal, repricing }
import ./plans { Summer, Totals, busy_summer }
import ./rooms { attic, attic_between }
import ./board

with scenarios

test "an accepted counter is a stay with its dates and price, and the seeker's own note" {
  play(() => {
    summer = busy_summer()
    (ann, flo) = (summer.ann, summer.seekers[4])
    _ = flo.send(repricing(summer.deals[4], 1_080, note: "With my parrot."))
    deal = newest_deal(flo)
    ann.send(countering(deal, "06-26", "08-04", 1_053, note: "A day later?"))
    flo.send(agreeing(counters.proposal_to(flo)))
    expect newest_deal(flo)
      == Deal { ..deal, stay: dates("06-26", "08-04"), price: 1_053, status: :accepted }
    expect ann.send(accepting(deal)) fails e and e.message.contains("already been accepted")
  })
}

test "a stay that a counter moved frees its old dates, and can be canceled until its new ones" {
  play(() => {
    summer = busy_summer()
    ed = summer.seekers[3]
    ed.send(agreeing(countered(summer, 3, "06-01", "06-24", 1_000)))
    expect summer.totals() == Totals { rent: 2_700, accepted: 1_000, suggested: 840 }
    expect summer.standings()
      == [:ruled_out(:taken), :ruled_out(:taken), :suggested, :accepted, :ruled_out(:cleaning)]
    expect ed.send(Server.board.listing(summer.room)).calendar.has_room_for(dates("08-09", "09-01"))

    (stay, is_late) = (newest_deal(ed), each(false, true))
    skip_to("06-01", if is_late { 12h } else { 11h + 59m })
    if is_late {
      expect signed_in("Ed").send(canceling(stay)) fails e and e.message.contains("too late")
    } else {
      signed_in("Ed").send(canceling(stay))
    }
  })
}

test "a counter whose dates are taken can be accepted once they're free again" {
  play(() => {
    summer = busy_summer()
    (bo, flo) = (summer.seekers[0], summer.seekers[4])
    to_bo = countered(summer, 0, "06-01", "09-01", 2_700)
    flo.send(agreeing(countered_flo(summer)))
    expect bo.send(agreeing(to_bo)) fails e and e.message.contains("already taken")
    flo.send(canceling(newest_deal(flo)))
    bo.send(agreeing(to_bo))
    expect summer.totals().accepted == 2_700
  })
}

test "a counter comes back when its room is edited back, even after a restart" {
  play(() => {
    summer = busy_summer()
    (flo, proposal, shorter) =
      (summer.seekers[4], countered_flo(summer), attic_between("06-01", "08-01"))
    _ = summer.ann.send(Server.rooms.update(summer.room, Edit.of(attic(), shorter)))
    expect counter_to(flo)?.obstacle == some(:outside)
    expect flo.send(agreeing(proposal)) fails e and e.message.contains("isn't empty")
    _ = summer.ann.send(Server.rooms.update(summer.room, Edit.of(shorter, attic())))
    kill()
    start([])
    flo.send(agreeing(proposal))
    expect summer.totals().accepted == 1_053
  })
}

test "a counter that was replaced or turned down can't be accepted, and the offer still waits" {
  play(() => {
    summer = busy_summer()
    bo = summer.seekers[0]
    first = countered(summer, 0, "06-01", "09-01", 2_700)
    second = countered(summer, 0, "06-01", "09-01", 2_600)
    for call in [agreeing(first), turning_down(first)] {
      expect bo.send(call) fails e and e.message.contains("replaced")
    }

    bo.send(turning_down(second))
    expect bo.send(agreeing(second)) fails e and e.message == "That counter-offer has ended."
    expect newest_deal(bo) == summer.deals[0] and counter_to(bo) is none

    for _ in 0..3 { _ = countered(summer, 0, "06-01", "09-01", 2_700) }
    expect countered(summer, 0, "06-01", "09-01", 2_500) fails e and e.message.contains("5 times")
    expect bo.send(agreeing(first)) fails e and e.message.contains("replaced")
  })
}

test "a counter can't be accepted once it has ended, however it did" {
  play(() => {
    (summer, ending) = (busy_summer(), each(Ending.all))
    proposal = countered_flo(summer)
    end_counter(summer, ending)
    flo = signed_in("Flo")
    expect flo.send(agreeing(proposal)) fails e and e.kind is :invalid
    if ending is :accepted {
      expect newest_deal(flo) == Deal { ..summer.deals[4], status: :accepted }
    }
  })
}

test "only its seeker answers a counter, and not on dates or a price that they've made up" {
  play(() => {
    summer = busy_summer()
    proposal = countered_flo(summer)
    for other in [copy summer.ann, copy summer.seekers[2], signed_in("admin")] {
      for call in [agreeing(proposal), turning_down(proposal)] {
        expect other.send(call) fails e and e.kind is :not_found
      }
    }

    for forged in [
      Proposal { ..proposal, price: 1 },
      Proposal { ..proposal, stay: dates("06-01", "09-01") },
    ] {
      expect summer.seekers[4].send(agreeing(forged)) fails e and e.code == "changed_elsewhere"
    }
  })
}

test "if two seekers and the tenant accept clashing stays at once, just one is booked" {
  play(() => {
    summer = busy_summer()
    attempts = [
      (summer.seekers[0], agreeing(countered(summer, 0, "06-01", "09-01", 2_700))),
      (summer.seekers[4], agreeing(countered_flo(summer))),
      (summer.ann, accepting(summer.deals[2])),
    ]
    simulate(only: [], () => {
      replies = tasks.map_index(attempts.size, i => attempts[i].0.post_call(attempts[i].1))
      expect replies.count(reply => reply.status() == 200) == 1
    })

    expect summer.standings().count(it => it is :accepted) == 1
  })
}

test "if a seeker accepts just as the tenant changes their mind, whoever is second is refused" {
  play(() => {
    summer = busy_summer()
    (flo, deal, proposal) = (summer.seekers[4], summer.deals[4], countered_flo(summer))
    instead = [accepting(deal), taking_back(proposal), countering(deal, "06-26", "08-04", 2_000)]
    attempts = [(flo, agreeing(proposal)), (summer.ann, instead[each(0..3)])]
    simulate(only: [], () => {
      has_worked = tasks.map_index(2, i => attempts[i].0.post_call(attempts[i].1).status() == 200)
      expect has_worked[0] != has_worked[1]
      saved = newest_deal(flo)
      expect (saved.stay, saved.price)
        == if has_worked[0] { (proposal.stay, proposal.price) } else { (deal.stay, deal.price) }
    })
  })
}
