// The Undo button. The offers are those of `busy_summer`.
import test_tabs { BrowserTab, css }
import server/scenarios { becomes_true, wait }
import ./decisions { declining, undoing, withdrawing }
import ./main { play, skip_to }
import ./offers { offered, repricing }
import ./plan_screen { Figures, figures, open_plan, standings }
import ./plans { plan_of, planned }
import ./summers { BusySummer, busy_summer }

with scenarios, test_tabs

const decline_ed = "Decline Ed's $920 for Aug 9 – Sep 1"
const undo_ed = "Undo declining Ed's $920 for Aug 9 – Sep 1"

fn undo_count(tab: BrowserTab) -> Int { tab.count(css("td button", text: "Undo")) }

test "a tenant declines an offer, undoes that and accepts it, and its seeker sees it waiting" {
  play(() => {
    BusySummer { ann, room, ed, .. } = busy_summer()
    skip_to("03-01", 10h)
    tab = open_plan(ann, room)
    expect undo_count(tab) == 0
    tab.click(decline_ed)
    expect tab.has_text(css("dialog"), "You'll have 24 hours to undo this.")
    tab.click(css("dialog button", text: "Decline"))
    expect figures(tab) == Figures {
      rent: "$2,700",
      accepted: "$0",
      uncovered: "$2,700",
      best_total: "$2,100",
      at_best: :uncovered("$600"),
    }

    expect tab.texts(css(".undo small")) == ["Until Mar 2, 2027, 10:00 AM"]

    tab.click(undo_ed)
    expect figures(tab) == Figures {
      rent: "$2,700",
      accepted: "$0",
      uncovered: "$2,700",
      best_total: "$2,450",
      at_best: :uncovered("$250"),
    }

    expect standings(tab).has("Ed: Suggested") and undo_count(tab) == 0
    eds = ed.open_tab("/my-offers")
    expect eds.texts(css(".offer-card :is(.price, .badge)")) == ["$920", "Waiting"]

    tab.click("Accept Ed's $920 for Aug 9 – Sep 1")
    tab.click(css("dialog button", text: "Accept"))
    expect figures(tab).accepted == "$920"
  })
}

test "the button leaves an open screen when its time runs out, and a withdrawal has none" {
  play(() => {
    BusySummer { ann, room, cy, cy_offer, ed_offer, .. } = busy_summer()
    skip_to("03-01", 10h)
    ann.send(declining(ed_offer))
    cy.send(withdrawing(cy_offer))
    skip_to("03-02", 9h + 59m)
    tab = open_plan(ann, room)
    expect tab.is_visible(undo_ed) and undo_count(tab) == 1
    wait(65s)
    expect standings(tab).has("Ed: Declined") and undo_count(tab) == 0
  })
}

test "a tenant is warned that a second decline is final, and then gets no button" {
  play(() => {
    BusySummer { ann, room, ed_offer, .. } = busy_summer()
    for call in [declining(ed_offer), undoing(ed_offer)] { ann.send(call) }
    tab = open_plan(ann, room)
    tab.click(decline_ed)
    expect tab.has_text(
      css("dialog"),
      "This can't be undone, since the offer has had its one undo.",
    )
    tab.click(css("dialog button", text: "Decline"))
    expect tab.is_visible("No undo left") and undo_count(tab) == 0
  })
}

test "a tenant whose old screen promised an undo is asked again before a final decline" {
  play(() => {
    BusySummer { ann, room, .. } = busy_summer()
    is_offline = each(false, true)
    tab = open_plan(ann, room)
    tab.click(decline_ed)
    if is_offline { tab.set_network(:offline) } else { tab.hide() }
    other = open_plan(ann, room, browser: "phone")
    other.click(decline_ed)
    other.click(css("dialog button", text: "Decline"))
    wait(1s)
    other.click(undo_ed)

    if is_offline { tab.set_network(:ok) } else { tab.show() }
    wait(10s)
    expect tab.has_text(css("dialog"), "You'll have 24 hours to undo this.")
    tab.click(css("dialog button", text: "Decline"))
    expect standings(tab).has("Ed: Suggested") and plan_of(ann, room).totals.suggested == 2_450
    expect tab.has_text(css("dialog"), "This can't be undone")
    tab.click(css("dialog button", text: "Decline"))
    expect standings(tab).has("Ed: Declined") and figures(tab).best_total == "$2,100"
  })
}

test "a double click doesn't agree to a final decline, and nor does a yes to an older price" {
  play(() => {
    BusySummer { ann, room, ed, ed_offer, .. } = busy_summer()
    tab = open_plan(ann, room)
    tab.click(decline_ed)
    tab.hide()
    for call in [declining(ed_offer), undoing(ed_offer)] { ann.send(call) }
    tab.show()
    tab.double_click(css("dialog button", text: "Decline"))
    wait(1s)
    expect tab.has_text(css("dialog"), "There's no undo left. Still decline Ed's $920")

    _ = ed.send(repricing(ed_offer, 2_000))
    wait(each(0s, 15s))
    tab.click(css("dialog button", text: "Decline"))
    expect tab.has_text(css("body"), "changed since") and standings(tab).has("Ed: Suggested")
  })
}

type Lag = up_to_date | hidden | offline | late_request

test "however old their screen is, a tenant has an undo just if they were last told so" {
  play(() => {
    BusySummer { ann, room, ed_offer, .. } = busy_summer()
    (lag, is_spent_first, agrees) = (each(Lag.all), each(false, true), each(false, true))
    spending = [declining(ed_offer), undoing(ed_offer)]
    tab = open_plan(ann, room)
    if lag is :offline { tab.set_network(:offline) }
    if not is_spent_first { tab.click(decline_ed) }
    if lag is :hidden { tab.hide() }
    if lag is not :late_request {
      for call in spending { ann.send(call) }
    }

    if lag is :hidden { tab.show() }
    wait(5s)
    if tab.count(css("dialog")) == 0 { tab.click(decline_ed) }
    tab.set_network(:ok)
    if lag is :late_request {
      tab.set_network(:late_request(2s), only: "/_calls/decisions/decline")
    }

    // She'll always decline what she can undo, and a final decline only if she agrees.
    var told = ""
    while tab.count(css("dialog")) > 0 {
      told = copy tab.texts(css("dialog"))[0]
      answer = if agrees or told.contains("24 hours") { "Decline" } else { "Cancel" }
      tab.click(css("dialog button", text: answer))
      if lag is :late_request and told.contains("24 hours") {
        for call in spending { ann.send(call) }
      }

      wait(5s)
    }

    offer = planned(ann, room, ed_offer)
    expect told.contains("24 hours to undo") == (offer.undo_until is not none)
    expect offer.deal.status == if agrees { :declined } else { :waiting }
  })
}

test "a refused undo says why, and the button works once the cause has gone" {
  play(() => {
    BusySummer { ann, room, ed, ed_offer, .. } = busy_summer()
    ann.send(declining(ed_offer))
    higher = offered(ed, room, "08-09", "09-01", 950)
    tab = open_plan(ann, room)
    tab.click(undo_ed)
    expect tab.has_text(css("body"), "That seeker has another offer waiting for the same dates.")

    ed.send(withdrawing(higher))
    expect becomes_true(15s, () => standings(tab).has("Ed: Withdrawn"))
    tab.click(undo_ed)
    expect figures(tab).best_total == "$2,450"
  })
}

test "a decline is undone without a fuss, whatever the network does" {
  play(() => {
    BusySummer { ann, room, ed_offer, .. } = busy_summer()
    ann.send(declining(ed_offer))
    tab = open_plan(ann, room)
    tab.set_network(each(:lost_request(1), :lost_reply(1), :repeat(5s)))
    tab.click(undo_ed)
    wait(45s)
    expect figures(tab).best_total == "$2,450" and not tab.has_text(css("body"), "already waiting")
  })
}
