// What disabling an account does to its rooms and offers. The offers are those of `quiet_summer`.
import test_tabs { css }
import server/scenarios
import ../share/totals { Totals }
import ./account { joined, signed_in }
import ./board { Wanted }
import ./counters { agreeing, counter_to, countered, countering }
import ./decisions { accepting, canceling }
import ./main { play, race }
import ./offers { newest_deal, offered, offering }
import ./people { id_of, invited }
import ./plans { plan_of, planned, standings_in }
import ./rooms { attic }
import ./summers { QuietSummer, quiet_summer }

with scenarios, test_tabs

pub fn set_disabled(name: Str, is_disabled: Bool) {
  admin = signed_in("admin")
  admin.send(Server.people.set_disabled(id_of(admin, name), is_disabled))
}

test "a disabled seeker's offer is withdrawn, and enabling them doesn't bring it back" {
  play(() => {
    QuietSummer { ann, room, al_offer, .. } = quiet_summer()
    set_disabled("al", true)
    expect standings_in(ann, room) == [("al", :ended), ("bo", :suggested)]
    expect plan_of(ann, room).totals == Totals { rent: 2_700, accepted: 0, suggested: 800 }
    expect ann.send(accepting(al_offer)) fails e and e.message == "That offer has been withdrawn."

    set_disabled("al", false)
    al = signed_in("al")
    expect newest_deal(al).status is :withdrawn
    expect offered(al, room, "06-01", "09-01", 5_000).status is :waiting
  })
}

test "disabling keeps an accepted stay, and withdraws an offer that it had ruled out" {
  play(() => {
    QuietSummer { ann, room, bo_offer, .. } = quiet_summer()
    ann.send(accepting(bo_offer))
    for name in ["al", "bo"] { set_disabled(name, true) }
    expect standings_in(ann, room) == [("al", :ended), ("bo", :accepted)]
    ann.send(canceling(bo_offer))
    expect standings_in(ann, room) == [("al", :ended), ("bo", :ended)]
    expect plan_of(ann, room).totals == Totals { rent: 2_700, accepted: 0, suggested: 0 }
  })
}

test "a disabled tenant's room is taken down, and other people's offers for it still wait" {
  play(() => {
    QuietSummer { room, bo, .. } = quiet_summer()
    set_disabled("ann", true)
    expect bo.send(Server.board.search(Wanted {}, 1)).total == 0
    expect bo.send(offering(room, "07-05", "07-09", 99)) fails e and e.message.contains("no longer")
    expect joined("cy").send(offering(room, "07-05", "07-09", 99)) fails e and e.kind is :not_found

    tab = bo.open_tab("/my-offers")
    expect tab.is_visible("Waiting") and tab.is_visible("Staff took this room down.")
    tab.click("Withdraw offer for Jun 1 – Jul 1")
    tab.click(css("dialog button", text: "Withdraw"))
    expect newest_deal(bo).status is :withdrawn

    set_disabled("ann", false)
    expect signed_in("ann").send(Server.rooms.set_listed(room, true)) fails e
      and e.message.contains("Staff took this room down")
  })
}

test "staff are told what disabling does before they confirm, and are sent no price or note" {
  play(() => {
    QuietSummer { room, al, .. } = quiet_summer()
    _ = al.send(offering(room, "07-05", "07-09", 99, note: "I have a parrot."))
    office = signed_in("admin").open_tab("/people")
    office.click("Disable al@example.com")
    expect office.has_text(
      css("dialog"),
      "takes down all their rooms and withdraws all their waiting offers",
    )
    office.click("Cancel")
    expect newest_deal(al).status is :waiting

    office.click("Disable al@example.com")
    office.click("Disable the account")
    office.click("Enable al@example.com")
    expect signed_in("al").send(Server.offers.mine()).map(it => it.deal.status)
      == [:withdrawn, :withdrawn]
    expect not ["5000.00", "parrot"].any(secret => office.received_text().contains(secret))
  })
}

test "a refused attempt to disable changes nothing" {
  play(() => {
    QuietSummer { ann, room, .. } = quiet_summer()
    (clerk, clerk_id) = invited("clerk", :staff)
    own_room = clerk.send(Server.rooms.post(attic()))
    deal = offered(clerk, room, "07-05", "07-09", 99)
    for caller in [copy ann, copy clerk, invited("equal", :staff).0] {
      expect caller.send(Server.people.set_disabled(clerk_id, true)) fails e
        and e.kind is :forbidden
    }

    expect newest_deal(clerk) == deal and clerk.send(Server.board.listing(own_room)).is_listed
  })
}

test "an account that's already disabled is left as it is" {
  play(() => {
    (room, admin) = (quiet_summer().room, signed_in("admin"))
    set_disabled("ann", true)
    admin.send(Server.rooms.lift_take_down(room))
    set_disabled("ann", true)
    expect not admin.send(Server.board.listing(room)).is_taken_down
  })
}

test "nothing that's sent just as its account is disabled is left trading" {
  play(() => {
    QuietSummer { ann, room, al, al_offer, .. } = quiet_summer()
    admin = signed_in("admin")
    al_id = id_of(admin, "al")

    // A slow body comes long after its sender was found to be signed in.
    sender = each(copy al, al.with_slow_body(3s))
    racing = [
      admin.new_call(Server.people.set_disabled(al_id, true)),
      sender.new_call(offering(room, "07-05", "07-09", 99)),
      sender.new_call(Server.rooms.post(attic())),
      ann.new_call(accepting(al_offer)),
    ]
    simulate(only: [], () => {
      [is_disabled, _, _, is_accepted] = race(racing) else never
      plan = plan_of(ann, room)
      statuses = plan.offers.filter(it => it.seeker_name == "al").map(it => it.deal.status)
      expect is_disabled and not statuses.has(:waiting)
      expect is_accepted == (planned(ann, room, al_offer).deal.status is :accepted)
      expect admin.send(Server.board.search(Wanted { words: "sunny" }, 1)).total == 0
    })
  })
}

test "no counter that's sent or accepted just as its tenant is disabled is left open" {
  play(() => {
    QuietSummer { ann, al, bo, al_offer, .. } = quiet_summer()
    admin = signed_in("admin")
    sender = each(copy ann, ann.with_slow_body(3s))
    racing = [
      admin.new_call(Server.people.set_disabled(id_of(admin, "ann"), true)),
      sender.new_call(countering(al_offer, "07-05", "09-01", 3_000)),
      bo.new_call(agreeing(countered(ann, bo, "06-01", "07-01", 900))),
    ]
    simulate(only: [], () => {
      [is_disabled, _, is_accepted] = race(racing) else never
      expect is_disabled and counter_to(al) is none and counter_to(bo) is none
      expect is_accepted == (newest_deal(bo).status is :accepted)
    })
  })
}
