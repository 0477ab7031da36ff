// Questions about an offer whose row moves while they're open.
import test_tabs { BrowserTab, css }
import time { Date }
import server/scenarios { wait }
import ../share/money { Price }
import ../share/span { day }
import ./account { joined }
import ./counters { countering }
import ./decisions { accepting, declining, undoing }
import ./main { play }
import ./offers { NewOffer, ann_and_attic, newest_deal, offered, repricing }
import ./plan_screen { figures, open_plan }
import ./plans { Summer, busy_summer }

with scenarios, test_tabs

// Ann's attic, with one more offer than a page of her table holds. Ed's is $920 and Bo's $900, and
// the other 24 are $300.
fn crowded_summer() -> Summer {
  ((ann, room), crowd) = (ann_and_attic(), ["Gus", "Hal", "Ida"].map(name => joined(name)))
  for i in 0..24 {
    start = day("06-01").day_number() + i
    (check_in, check_out) = (Date.from_day_number(start), Date.from_day_number(start + 30))
    _ = crowd[i / 8].send(Server.offers.make(room, NewOffer { check_in, check_out, price: 300 }))
  }

  (ed, bo) = (joined("Ed"), joined("Bo"))
  deals = [offered(ed, room, "08-09", "09-01", 920), offered(bo, room, "08-05", "09-01", 900)]
  Summer { ann, room, seekers: [ed, bo], deals }
}

fn set_bos_price(summer: Summer, price: Price) {
  _ = summer.seekers[1].send(repricing(newest_deal(summer.seekers[1]), price))
  wait(15s)
}

fn shows_ed(tab: BrowserTab) -> Bool { tab.texts(css("td .guest")).has("Ed") }

test "a tenant is asked once more if another seeker's price moves the offer to the next page" {
  play(() => {
    summer = crowded_summer()
    tab = open_plan(summer)
    expect figures(tab)[3] == "$1,220"
    tab.click("Accept Ed's $920 for Aug 9 – Sep 1")
    set_bos_price(summer, 950)
    expect not shows_ed(tab) and tab.count(css("dialog")) == 1

    tab.click(css("dialog button", text: "Accept"))
    expect tab.has_text(css("dialog"), "Your plan has just changed.")
    expect tab.has_text(css("dialog"), "would fall from $1,250 to $1,220.")
    set_bos_price(summer, 900)
    tab.click(css("dialog button", text: "Accept"))
    expect figures(tab)[1] == "$920" and tab.is_visible("Ed's stay is booked.")
  })
}

type Stage = waiting | countered | undone | accepted

// Ed's offer is then the last on the first page, by price, and Bo's is the first on the next.
fn open_at(stage: Stage, summer: Summer) -> BrowserTab {
  (ann, deal) = (summer.ann, summer.deals[0])
  if stage is :countered { ann.send(countering(deal, "08-10", "09-01", 930)) }
  if stage is :undone {
    for call in [declining(deal), undoing(deal)] { ann.send(call) }
  }

  if stage is :accepted { ann.send(accepting(deal)) }
  set_bos_price(summer, 921)
  tab = open_plan(summer)
  tab.fire_event(css("th button", text: "Price"), "click")
  tab
}

// This finds the buttons by itself, so it covers any that's added later.
test "whatever a row's button asks, the question stays open off the page, and its answer counts" {
  set_time_limit(10m)
  play(() => {
    (summer, stage, index) = (crowded_summer(), each(Stage.all), each(0..5))
    tab = open_at(stage, summer)
    labels = tab.texts(css("tbody tr:last-child button"))
    expect shows_ed(tab) and 1 <= labels.size <= 5
    label = labels.get(index) else return
    tab.click(css("tbody tr:last-child button", text: label))
    (question, as_it_was) =
      (tab.texts(css("dialog h2")), summer.seekers[0].send(Server.offers.mine()))
    expect question.size == 1
    if tab.count(css("dialog form input")) > 0 { tab.type("Total price ($)", "940") }

    set_bos_price(summer, 919)
    expect not shows_ed(tab) and tab.texts(css("dialog h2")) == question
    while tab.count(css("dialog")) > 0 { tab.click(css("dialog button:last-child")) }
    expect summer.seekers[0].send(Server.offers.mine()) != as_it_was
  })
}

test "a seeker's question stays open whatever a decline or its undo does to their list" {
  play(() => {
    (Summer { ann, room, seekers, deals }, was_declined) = (busy_summer(), each(true, false))
    if was_declined { ann.send(declining(deals[0])) }
    tab = seekers[0].open_tab(each("/my-offers", "/rooms/{room}"))
    tab.click("Withdraw offer for Jun 1 – Sep 1")
    ann.send(if was_declined { undoing(deals[0]) } else { declining(deals[0]) })
    wait(15s)
    expect tab.texts(css("dialog h2")) == ["Withdraw your offer for Jun 1 – Sep 1?"]
    tab.click(css("dialog button", text: "Withdraw"))
    expect newest_deal(seekers[0]).status is :withdrawn
  })
}
