// What disabling an account does to its rooms and offers. The offers are those of `quiet_summer`.
import test_tabs { css }
import server/scenarios
import ./account { joined, signed_in }
import ./board { Wanted }
import ./decisions { accepting, canceling }
import ./main { play }
import ./offers { newest_deal, offered, offering }
import ./people { id_of }
import ./plans { Summer, Totals, quiet_summer }
import ./rooms

with scenarios, test_tabs

fn set_disabled(name: Str, is_disabled: Bool) {
  admin = signed_in("admin")
  admin.send(Server.people.set_disabled(id_of(admin, name), is_disabled))
}

test "a disabled seeker's offer is withdrawn, and enabling them doesn't bring it back" {
  play(() => {
    summer = quiet_summer()
    set_disabled("al", true)
    expect summer.standings() == [:ended, :suggested]
    expect summer.totals() == Totals { rent: 2_700, accepted: 0, suggested: 800 }
    expect summer.ann.send(accepting(summer.deals[0])) fails e
      and e.message == "That offer has been withdrawn."

    set_disabled("al", false)
    al = signed_in("al")
    expect newest_deal(al).status is :withdrawn
    expect offered(al, summer.room, "06-01", "09-01", 5_000).status is :waiting
  })
}

test "disabling keeps an accepted stay, and withdraws an offer that it had ruled out" {
  play(() => {
    summer = quiet_summer()
    summer.ann.send(accepting(summer.deals[1]))
    for name in ["al", "bo"] { set_disabled(name, true) }
    expect summer.standings() == [:ended, :accepted]
    summer.ann.send(canceling(summer.deals[1]))
    expect summer.standings() == [:ended, :ended]
    expect summer.totals() == Totals { rent: 2_700, accepted: 0, suggested: 0 }
  })
}

test "a disabled tenant's room is taken down, and other people's offers for it still wait" {
  play(() => {
    Summer { room, seekers, .. } = quiet_summer()
    bo = seekers[1]
    set_disabled("ann", true)
    expect bo.send(Server.board.search(Wanted {}, 1)).total == 0
    expect bo.send(offering(room, "07-05", "07-09", 99)) fails e and e.message.contains("no longer")
    expect joined("cy").send(offering(room, "07-05", "07-09", 99)) fails e and e.kind is :not_found

    tab = bo.open_tab("/my-offers")
    expect tab.is_visible("Waiting") and tab.is_visible("Staff took this room down.")
    tab.click("Withdraw offer for Jun 1 – Jul 1")
    tab.click(css("dialog button", text: "Withdraw"))
    expect newest_deal(bo).status is :withdrawn

    set_disabled("ann", false)
    expect signed_in("ann").send(Server.rooms.set_listed(room, true)) fails e
      and e.message.contains("Staff took this room down")
  })
}
