// Questions about an offer whose row moves while they're open.
import test_tabs { BrowserTab, css }
import time { Date }
import server/scenarios { wait }
import ../share/money { Price }
import ../share/span { day }
import ./account { joined }
import ./main { play }
import ./offers { NewOffer, ann_and_attic, newest_deal, offered, repricing }
import ./plan_screen { figures, open_plan }
import ./plans { Summer }

with scenarios, test_tabs

// Ann's attic, with one more offer than a page of her table holds. Ed's is $920 and Bo's $900, and
// the other 24 are $300.
fn crowded_summer() -> Summer {
  ((ann, room), crowd) = (ann_and_attic(), ["Gus", "Hal", "Ida"].map(name => joined(name)))
  for i in 0..24 {
    start = day("06-01").day_number() + i
    (check_in, check_out) = (Date.from_day_number(start), Date.from_day_number(start + 30))
    _ = crowd[i / 8].send(Server.offers.make(room, NewOffer { check_in, check_out, price: 300 }))
  }

  (ed, bo) = (joined("Ed"), joined("Bo"))
  deals = [offered(ed, room, "08-09", "09-01", 920), offered(bo, room, "08-05", "09-01", 900)]
  Summer { ann, room, seekers: [ed, bo], deals }
}

fn set_bos_price(summer: Summer, price: Price) {
  _ = summer.seekers[1].send(repricing(newest_deal(summer.seekers[1]), price))
  wait(15s)
}

fn shows_ed(tab: BrowserTab) -> Bool { tab.texts(css("td .guest")).has("Ed") }

test "a tenant is asked once more if another seeker's price moves the offer to the next page" {
  play(() => {
    summer = crowded_summer()
    tab = open_plan(summer)
    expect figures(tab)[3] == "$1,220"
    tab.click("Accept Ed's $920 for Aug 9 – Sep 1")
    set_bos_price(summer, 950)
    expect not shows_ed(tab) and tab.count(css("dialog")) == 1

    tab.click(css("dialog button", text: "Accept"))
    expect tab.has_text(css("dialog"), "Your plan has just changed.")
    expect tab.has_text(css("dialog"), "would fall from $1,250 to $1,220.")
    set_bos_price(summer, 900)
    tab.click(css("dialog button", text: "Accept"))
    expect figures(tab)[1] == "$920" and tab.is_visible("Ed's stay is booked.")
  })
}
