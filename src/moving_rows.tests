// A tenant's questions about an offer whose row moves while they're open.
import test_tabs { BrowserTab, css }
import time { Date }
import server/scenarios { wait }
import ../share/span { day }
import ./account { joined }
import ./counters { countering }
import ./decisions { accepting, declining, undoing, withdrawing }
import ./main { play }
import ./offers { Deal, NewOffer, ann_and_attic, newest_deal, offered, repricing }
import ./plan_screen { figures, open_plan, standings }
import ./summers { BusySummer, busy_summer }

with scenarios, test_tabs

// Makes 24 offers of $300, whose check-ins are `days_apart`, from June 1.
fn crowd_of_offers(room: Str, days_apart: Int, nights: Int) -> List<Deal> {
  crowd = ["Gus", "Hal", "Ida"].map(name => joined(name))
  List.filled_by(24, i => {
    start = day("06-01").day_number() + i * days_apart
    (check_in, check_out) = (Date.from_day_number(start), Date.from_day_number(start + nights))
    seeker = crowd[i / 8]
    _ = seeker.send(Server.offers.make(room, NewOffer { check_in, check_out, price: 300 }))
    newest_deal(seeker)
  })
}

fn guests(tab: BrowserTab) -> List<Text> { tab.texts(css("td .guest")) }

test "a tenant is asked once more if another seeker's price moves the offer to the next page" {
  play(() => {
    ((ann, room), bo) = (ann_and_attic(), joined("Bo"))
    _ = crowd_of_offers(room, days_apart: 1, nights: 30)
    _ = offered(joined("Ed"), room, "08-09", "09-01", 920)
    _ = offered(bo, room, "08-05", "09-01", 900)
    tab = open_plan(ann, room)
    expect figures(tab).best_total == "$1,220"
    tab.click("Accept Ed's $920 for Aug 9 – Sep 1")
    _ = bo.send(repricing(newest_deal(bo), 950))
    wait(15s)
    expect not guests(open_plan(ann, room)).has("Ed") and tab.count(css("dialog")) == 1

    tab.click(css("dialog button", text: "Accept"))
    expect tab.has_text(css("dialog"), "Your plan has just changed.")
    expect tab.has_text(css("dialog"), "would fall from $1,250 to $1,220.")
    _ = bo.send(repricing(newest_deal(bo), 900))
    wait(15s)
    tab.click(css("dialog button", text: "Accept"))
    expect figures(tab).accepted == "$920" and tab.is_visible("Ed's stay is booked.")
  })
}

type Stage = waiting | countered | undone | accepted

// This finds the buttons by itself, so it covers any that's added later. No offers clash, so
// they're in the order of their dates, and Ed's is the last on the first page until Bo's comes.
test "whatever a row's button asks, the question stays open as the row moves, and its answer counts" {
  set_time_limit(10m)
  play(() => {
    ((ann, room), ed) = (ann_and_attic(), joined("Ed"))
    crowd = crowd_of_offers(room, days_apart: 3, nights: 1)
    (stage, index) = (each(Stage.all), each(0..4))
    deal = offered(ed, room, "08-20", "09-01", 480)
    match stage {
      :waiting => {}
      :countered => ann.send(countering(deal, "08-21", "09-01", 480))
      :undone => for call in [declining(deal), undoing(deal)] { ann.send(call) }
      :accepted => for it in crowd + [deal] { ann.send(accepting(it)) }
    }

    (tab, as_it_was) = (open_plan(ann, room), ed.send(Server.offers.mine()))
    labels = tab.texts(css("tbody tr:last-child button"))
    expect guests(tab).last() == "Ed" and 1 <= labels.size <= 4
    tab.click(css("tbody tr:last-child button", text: labels.get(index) else return))
    question = tab.texts(css("dialog h2"))
    if tab.count(css("dialog input")) > 0 { tab.type("Total price ($)", "500") }

    earlier = offered(joined("Bo"), room, "08-15", "08-16", 40)
    if stage is :accepted { ann.send(accepting(earlier)) }
    wait(15s)
    expect not guests(open_plan(ann, room)).has("Ed")
    expect question.size == 1 and tab.texts(css("dialog h2")) == question
    while tab.count(css("dialog")) > 0 { tab.click(css("dialog button:last-child")) }
    expect ed.send(Server.offers.mine()) != as_it_was
    expect standings(tab) == standings(open_plan(ann, room))
  })
}

type Ending = left | withdrawn | refused

test "a question that ends unanswered or refused books nothing, and the rows then move again" {
  play(() => {
    BusySummer { ann, room, cy, cy_offer, .. } = busy_summer()
    ending = each(Ending.all)
    tab = open_plan(ann, room)
    tab.click("Accept Cy's $690 for Jun 1 – Jun 24")
    _ = offered(joined("Gus"), room, "06-01", "09-01", 5_000)
    if ending is :withdrawn { cy.send(withdrawing(cy_offer)) }
    if ending is :refused { _ = cy.send(repricing(cy_offer, 5)) }
    wait(15s)
    if ending is :left { tab.press("escape") }
    if ending is :refused { tab.click(css("dialog button", text: "Accept")) }
    expect tab.count(css("dialog")) == 0 and figures(tab).accepted == "$0"
    expect standings(tab)[0] == "Gus: Suggested"
  })
}

test "rows that the tenant has sorted hold still too, while their cells follow the plan" {
  play(() => {
    BusySummer { ann, room, di, di_offer, .. } = busy_summer()
    tab = open_plan(ann, room)
    tab.click(css("th button", text: "Per night"))
    expect guests(tab) == ["Di", "Bo", "Flo", "Cy", "Ed"]
    tab.click("Decline Flo's $1,080 for Jun 25 – Aug 4")
    _ = di.send(repricing(di_offer, 2_100))
    wait(15s)
    expect guests(tab) == ["Di", "Bo", "Flo", "Cy", "Ed"]
    expect tab.texts(css("tbody tr:first-child .per-night")) == ["$50.00"]

    tab.click(css("dialog button", text: "Cancel"))
    expect guests(tab) == ["Bo", "Flo", "Cy", "Ed", "Di"] and figures(tab).best_total == "$3,710"
  })
}
