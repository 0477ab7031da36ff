// A tenant's screen for a room. The offers are those of `busy_summer`.
import calls { Edit }
import test_tabs { BrowserTab, css }
import server/scenarios { TestClient, becomes_true, wait }
import ../share/money { Price }
import ./account { joined }
import ./decisions { accepting, withdrawing }
import ./main { play }
import ./offers { ann_and_attic, newest_deal, offered, repricing }
import ./rooms { attic, attic_between, RoomDetails }
import ./summers { BusySummer, QuietSummer, busy_summer, quiet_summer }

with scenarios, test_tabs

pub fn open_plan(tenant: TestClient, room_id: Str, browser: Str = "") -> BrowserTab {
  tenant.open_tab("/my-rooms/{room_id}", browser: browser)
}

// `uncovered` is what the accepted stays leave of the rent, and `at_best` what the best plan would.
pub data Figures { rent: Text, accepted: Text, uncovered: Text, best_total: Text, at_best: Balance }
pub type Balance = uncovered(Text) | left_over(Text)

pub fn figures(tab: BrowserTab) -> Figures {
  labels = tab.texts(css(".stats dt"))
  [rent, accepted, uncovered, best_total, balance] =
    tab.texts(css(".stats dd")) else panic("a plan has five figures")
  expect labels[..4] == [
    "Rent while you're away",
    "Accepted so far",
    "Uncovered by accepted stays",
    "Best possible total",
  ]
  at_best: Balance = match labels[4] {
    "Uncovered with the best plan" => :uncovered(balance)
    "Left over with the best plan" => :left_over(balance)
    else => panic("the last figure has another label")
  }

  Figures { rent, accepted, uncovered, best_total, at_best }
}

pub fn standings(tab: BrowserTab) -> List<Text> {
  (guests, badges) = (tab.texts(css("td .guest")), tab.texts(css("td .badge")))
  List.filled_by(guests.size, i => "{guests[i]}: {badges[i]}")
}

test "a room with no offers has all of its rent uncovered" {
  play(() => {
    (ann, room) = ann_and_attic()
    tab = ann.open_tab("/my-rooms")
    tab.click("Sunny attic")
    expect tab.address() == "/my-rooms/{room}" and tab.has_text(css("main"), "No offers yet.")
    expect figures(tab) == Figures {
      rent: "$2,700",
      accepted: "$0",
      uncovered: "$2,700",
      best_total: "$0",
      at_best: :uncovered("$2,700"),
    }
  })
}

test "the offers are listed with the suggested ones first" {
  play(() => {
    BusySummer { ann, room, .. } = busy_summer()
    tab = open_plan(ann, room)
    expect figures(tab) == Figures {
      rent: "$2,700",
      accepted: "$0",
      uncovered: "$2,700",
      best_total: "$2,450",
      at_best: :uncovered("$250"),
    }

    expect standings(tab) == [
      "Cy: Suggested",
      "Di: Suggested",
      "Ed: Suggested",
      "Bo: Lowers total by $350",
      "Flo: Lowers total by $450",
    ]
    expect tab.texts(css("td .price")) == ["$690", "$840", "$920", "$2,100", "$1,080"]
    expect tab.texts(css("td .per-night")) == ["$30.00", "$20.00", "$40.00", "$22.83", "$27.00"]
    expect tab.texts(css("td .dates"))[..2] == ["Jun 1 – Jun 24", "Jun 26 – Aug 7"]
  })
}

test "a tenant is told what an offer will cost them, and the suggestion rebuilds around it" {
  play(() => {
    BusySummer { ann, room, .. } = busy_summer()
    tab = open_plan(ann, room)
    tab.click("Accept Flo's $1,080 for Jun 25 – Aug 4")
    expect tab.is_visible(
      "Your best possible total would fall from $2,450 to $2,000. This rules out 3 other offers."
    )
    tab.click(css("dialog button", text: "Accept"))
    expect figures(tab) == Figures {
      rent: "$2,700",
      accepted: "$1,080",
      uncovered: "$1,620",
      best_total: "$2,000",
      at_best: :uncovered("$700"),
    }

    expect standings(tab) == [
      "Flo: Accepted",
      "Ed: Suggested",
      "Bo: Dates taken",
      "Cy: No time to clean",
      "Di: Dates taken",
    ]
    expect tab.count(css("td button", text: "Accept")) == 1

    tab.click("Cancel stay with Flo, Jun 25 – Aug 4")
    tab.click("Cancel the stay")
    tab.click("Decline Di's $840 for Jun 26 – Aug 7")
    tab.click(css("dialog button", text: "Decline"))
    expect figures(tab) == Figures {
      rent: "$2,700",
      accepted: "$0",
      uncovered: "$2,700",
      best_total: "$2,100",
      at_best: :uncovered("$600"),
    }
  })
}

test "new offers show by themselves, and can tie or more than pay the rent" {
  play(() => {
    BusySummer { ann, room, bo, .. } = busy_summer()
    tab = open_plan(ann, room)
    _ = offered(bo, room, "08-09", "09-01", 920)
    expect becomes_true(15s, () => standings(tab).has("Bo: Just as good"))
    _ = offered(bo, room, "08-10", "09-01", 1_200.50)
    expect becomes_true(15s, () => tab.is_visible("Left over with the best plan"))
    expect figures(tab) == Figures {
      rent: "$2,700",
      accepted: "$0",
      uncovered: "$2,700",
      best_total: "$2,730.50",
      at_best: :left_over("$30.50"),
    }
  })
}

test "an old screen can't accept an offer that clashes with one accepted since" {
  play(() => {
    BusySummer { ann, room, cy_offer, .. } = busy_summer()
    tab = open_plan(ann, room)
    tab.click("Accept Bo's $2,100 for Jun 1 – Sep 1")
    tab.set_network(:late_request(2s))
    tab.click(css("dialog button", text: "Accept"))
    ann.send(accepting(cy_offer))
    expect becomes_true(
      15s,
      () => tab.has_text(css("body"), "That offer wasn't accepted. Some of those nights"),
    )
    expect becomes_true(15s, () => figures(tab).accepted == "$690")
  })
}

test "an offer is accepted without a fuss, whatever the network does" {
  play(() => {
    BusySummer { ann, room, .. } = busy_summer()
    tab = open_plan(ann, room)
    tab.click("Accept Cy's $690 for Jun 1 – Jun 24")
    expect tab.has_text(css("dialog"), "stays at $2,450. This rules out 2 other offers.")
    tab.set_network(each(:lost_request(1), :lost_reply(1), :repeat(5s)))
    tab.click(css("dialog button", text: "Accept"))
    wait(45s)
    expect figures(tab) == Figures {
      rent: "$2,700",
      accepted: "$690",
      uncovered: "$2,010",
      best_total: "$2,450",
      at_best: :uncovered("$250"),
    }

    expect not tab.has_text(css("body"), "already been accepted")
  })
}

test "a price that drops while the tenant is deciding isn't accepted" {
  play(() => {
    BusySummer { ann, room, cy, cy_offer, .. } = busy_summer()
    tab = open_plan(ann, room)
    tab.click("Accept Cy's $690 for Jun 1 – Jun 24")
    _ = cy.send(repricing(cy_offer, 5))

    // The page may or may not have heard of the change by the time that she confirms.
    wait(each(0s, 15s))
    tab.click(css("dialog button", text: "Accept"))
    expect tab.has_text(css("body"), "changed since")
    expect newest_deal(cy).status is :waiting
  })
}

test "a note that changes while the tenant is deciding isn't accepted unread" {
  play(() => {
    BusySummer { ann, room, cy, cy_offer, .. } = busy_summer()
    tab = open_plan(ann, room)
    tab.click("Accept Cy's $690 for Jun 1 – Jun 24")
    _ = cy.send(repricing(cy_offer, 690, note: "Six of us, and a dog."))
    wait(each(0s, 15s))
    tab.click(css("dialog button", text: "Accept"))
    expect newest_deal(cy).status is :waiting
    expect tab.has_text(css("body"), "changed since")

    wait(15s)
    expect tab.is_visible("Six of us, and a dog.")
    tab.click("Accept Cy's $690 for Jun 1 – Jun 24")
    tab.click(css("dialog button", text: "Accept"))
    expect newest_deal(cy).status is :accepted
  })
}

test "a tenant is asked again if a better offer comes while they're deciding" {
  play(() => {
    BusySummer { ann, room, bo, bo_offer, .. } = busy_summer()
    tab = open_plan(ann, room)
    tab.click("Accept Cy's $690 for Jun 1 – Jun 24")
    _ = bo.send(repricing(bo_offer, 5_000))
    wait(15s)
    tab.click(css("dialog button", text: "Accept"))
    expect figures(tab).accepted == "$0"
    expect tab.has_text(css("dialog"), "would fall from $5,000 to $2,450.")
    tab.click(css("dialog button", text: "Cancel"))
    expect figures(tab) == Figures {
      rent: "$2,700",
      accepted: "$0",
      uncovered: "$2,700",
      best_total: "$5,000",
      at_best: :left_over("$2,300"),
    }
  })
}

type Meanwhile = raised | offered | withdrawn | accepted | edited

test "whatever happens while a tenant decides, they get the total that they last agreed to" {
  play(() => {
    BusySummer { ann, room, bo, cy, di, cy_offer, di_offer, flo_offer, .. } = busy_summer()
    tab = open_plan(ann, room)
    tab.click("Accept Ed's $920 for Aug 9 – Sep 1")
    match each(Meanwhile.all) {
      :raised => _ = cy.send(repricing(cy_offer, 700))
      :offered => _ = offered(bo, room, "06-01", "08-01", 2_000)
      :withdrawn => di.send(withdrawing(di_offer))
      :accepted => ann.send(accepting(flo_offer))
      :edited => {
        slower = RoomDetails { ..attic(), cleaning_days: 3 }
        _ = ann.send(Server.rooms.update(room, Edit.of(attic(), slower)))
      }
    }

    wait(15s)
    var agreed = ""
    while tab.count(css("dialog")) > 0 {
      agreed = copy tab.texts(css("dialog"))[0]
      tab.click(css("dialog button", text: "Accept"))
    }

    expect standings(tab).has("Ed: Accepted") and agreed.contains(" {figures(tab).best_total}.")
  })
}

test "a seeker who keeps changing their price can't stop the tenant from accepting another" {
  play(() => {
    BusySummer { ann, room, bo, .. } = busy_summer()
    tab = open_plan(ann, room)
    tab.click("Accept Cy's $690 for Jun 1 – Jun 24")
    prices: List<Price> = [5_000, 5_001]
    for price in prices {
      _ = bo.send(repricing(newest_deal(bo), price))
      wait(15s)
      tab.click(css("dialog button", text: "Accept"))
    }

    expect standings(tab).has("Cy: Accepted")
  })
}

test "an offer for a whole year doesn't read as one night" {
  play(() => {
    (ann, bo) = (joined("ann"), joined("Bo"))
    room = ann.send(Server.rooms.post(attic_between("2028-06-01", "2029-06-02")))
    _ = offered(bo, room, "2028-06-01", "2029-06-02", 60)
    tab = open_plan(ann, room)
    tab.click(css("td button", text: "Accept"))
    expect tab.has_text(css("dialog"), "Accept Bo's $60 for Jun 1, 2028 – Jun 2, 2029?")
  })
}

test "an offer that's only suggested doesn't count as paying the rent" {
  play(() => {
    QuietSummer { ann, room, bo_offer, .. } = quiet_summer()
    tab = open_plan(ann, room)
    expect figures(tab).uncovered == "$2,700"
    expect figures(tab).at_best == :left_over("$2,300")

    ann.send(accepting(bo_offer))
    _ = offered(joined("cy"), room, "07-02", "08-01", 1_000)
    tab.reload()
    expect figures(tab).uncovered == "$1,900"
    expect figures(tab).at_best == :uncovered("$900")
  })
}

test "each figure is right, whichever side of the rent the two totals fall" {
  // The accepted and the waiting price, and then the two figures that follow from them.
  rows: List<(Price, Price, Text, Balance)> = [
    (1_000, 1_699.99, "$1,700", :uncovered("$0.01")),
    (1_000, 1_700, "$1,700", :uncovered("$0")),
    (1_000, 1_700.01, "$1,700", :left_over("$0.01")),
    (2_699.99, 1, "$0.01", :left_over("$0.99")),
    (2_700, 1, "$0", :left_over("$1")),
    (2_700.01, 1, "$0", :left_over("$1.01")),
  ]
  (accepted, waiting, uncovered, at_best) = each(rows)
  play(() => {
    ((ann, room), bo) = (ann_and_attic(), joined("bo"))
    ann.send(accepting(offered(bo, room, "06-01", "07-01", accepted)))
    _ = offered(bo, room, "08-01", "09-01", waiting)
    tab = open_plan(ann, room)
    expect figures(tab).uncovered == uncovered and figures(tab).at_best == at_best
  })
}
