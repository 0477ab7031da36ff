// Counters on a seeker's screens. The offers are those of `busy_summer`.
import calls { Edit }
import test_tabs { css }
import server/scenarios { becomes_true, wait }
import ./account { joined }
import ./counters { countered, countered_flo, countering, taking_back }
import ./main { play }
import ./offers { newest_deal, offered }
import ./rooms { attic, attic_between }
import ./summers { BusySummer, busy_summer }

with scenarios, test_tabs

test "a seeker sees a counter beside their offer, is told until when they can cancel, and accepts" {
  play(() => {
    BusySummer { ann, room, ed, ed_offer, .. } = busy_summer()
    tab = ed.open_tab(each("/my-offers", "/rooms/{room}"))
    ann.send(countering(ed_offer, "06-01", "06-24", 1_000, note: "How about June?"))
    expect becomes_true(15s, () => tab.is_visible("Counter-offer from ann"))
    expect tab.texts(css(".offer-card strong")) == ["$920", "$1,000 for Jun 1 – Jun 24"]
    expect tab.is_visible("How about June?")

    tab.click("Accept counter-offer of $1,000 for Jun 1 – Jun 24")
    expect tab.is_visible(
      "You can cancel until Jun 1, 2027, 12:00 PM, your time. After that, only ann can."
    )
    tab.set_network(each(:ok, :lost_reply(1)))
    tab.click("Accept and book")
    expect becomes_true(45s, () => tab.is_visible("Your stay is booked."))
    expect tab.texts(css(".offer-card strong")) == ["$1,000"]
    expect tab.texts(css(".offer-card .dates")) == ["Jun 1 – Jun 24, 2027 · 23 nights"]
    expect becomes_true(15s, () => tab.is_visible("ann@example.com"))
  })
}

test "a counter lists just how it differs from its offer" {
  play(() => {
    BusySummer { ann, flo, flo_offer, .. } = busy_summer()
    for (call, differences) in [
      (
        countering(flo_offer, "06-26", "08-04", 1_053),
        "Check-in 1 day later; 39 nights instead of 40; $27 less",
      ),
      (countering(flo_offer, "06-25", "08-04", 1_080.50), "Same dates; $0.50 more"),
      (
        countering(flo_offer, "06-23", "08-02", 1_080),
        "Check-in 2 days earlier; Check-out 2 days earlier; Same price",
      ),
    ] {
      ann.send(call)
      expect flo.open_tab("/my-offers").texts(css(".counter li")).join("; ") == differences
    }
  })
}

test "a seeker is warned if a counter begins too soon for them to cancel" {
  play(() => {
    (ann, bo) = (joined("ann"), joined("bo"))
    room = ann.send(Server.rooms.post(attic_between("02-28", "04-01")))
    ann.send(countering(offered(bo, room, "03-10", "03-20", 300), "03-01", "03-11", 300))
    tab = bo.open_tab("/my-offers")
    wait(3h)
    tab.click("Accept counter-offer of $300 for Mar 1 – Mar 11")
    expect tab.has_text(css("dialog"), "You won't be able to cancel")
  })
}

test "a seeker turns a counter down, or is warned that a change ends it, and their offer waits" {
  play(() => {
    BusySummer { ann, bo, .. } = busy_summer()
    _ = countered(ann, bo, "06-01", "09-01", 2_600)
    tab = bo.open_tab("/my-offers")
    if each(true, false) {
      tab.click("Turn down counter-offer of $2,600 for Jun 1 – Sep 1")
      tab.click("Turn it down")
    } else {
      tab.click("Change offer for Jun 1 – Sep 1")
      expect tab.is_visible("Changing the price or the note ends ann's counter-offer.")
      tab.type("Your note", "That's all I have.")
      tab.click("Save")
    }

    expect tab.texts(css(".offer-card strong")) == ["$2,100"]
    expect tab.texts(css(".offer-card .badge")) == ["Waiting"]
  })
}

test "a counter that's replaced or taken back while the seeker is deciding isn't accepted" {
  play(() => {
    BusySummer { ann, bo, bo_offer, .. } = busy_summer()
    is_replaced = each(true, false)
    proposal = countered(ann, bo, "06-01", "09-01", 2_700)
    tab = bo.open_tab("/my-offers")
    tab.click("Accept counter-offer of $2,700 for Jun 1 – Sep 1")
    ann.send(
      if is_replaced {
        countering(bo_offer, "06-01", "09-01", 9_000)
      } else {
        taking_back(proposal)
      }
    )
    has_heard = each(false, true)
    if has_heard { wait(15s) }
    if is_replaced or not has_heard { tab.click("Accept and book") }
    why = match (is_replaced, has_heard) {
      (true, false) => "That counter-offer has been replaced."
      (true, true) => "That wasn't saved, because this has changed since you opened it."
      (false, false) => "That counter-offer has ended."
      (false, true) => "This page changed before you could answer"
    }

    expect tab.has_text(css("body"), why)
    expect newest_deal(bo) == bo_offer
  })
}

test "a counter says why it doesn't fit, and can be accepted only once it does" {
  play(() => {
    BusySummer { ann, room, flo, .. } = busy_summer()
    shorter = attic_between("06-01", "08-01")
    _ = countered_flo(ann, flo)
    _ = ann.send(Server.rooms.update(room, Edit.of(attic(), shorter)))
    tab = flo.open_tab("/my-offers")
    why = "This doesn't fit now. The room isn't empty for all of those dates."
    accept = "Accept counter-offer of $1,053 for Jun 26 – Aug 4"
    expect tab.is_visible(why) and not tab.is_visible(accept)
    _ = ann.send(Server.rooms.update(room, Edit.of(shorter, attic())))
    expect becomes_true(15s, () => tab.is_visible(accept) and not tab.is_visible(why))
  })
}
