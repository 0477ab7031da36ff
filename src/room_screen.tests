// A seeker's screen for a room.
import test_tabs { css }
import server/scenarios { becomes_true, wait }
import ../share/span { dates }
import ./account { joined }
import ./decisions { accepting, canceling }
import ./main { play }
import ./offers { ann_and_attic, newest_deal }
import ./summers { BusySummer, busy_summer }

with scenarios, test_tabs

test "a seeker sees the taken nights, but is sent nobody's price or name" {
  play(() => {
    BusySummer { ann, flo_offer, .. } = busy_summer()
    ann.send(accepting(flo_offer))
    tab = joined("Gus").open_tab("/")
    expect tab.is_visible("48 nights free")
    expect tab.attribute(css(".free-nights > :last-child"), "style")
      == "left: 71.74%; width: 28.26%;"

    tab.click("Sunny attic")
    expect tab.texts(css(".free-dates")) == ["Jun 1 – Jun 23 and Aug 6 – Sep 1"]
    expect tab.count(css(".days .night-taken")) == 40 and tab.is_disabled("June 25, 2027, taken")
    expect tab.texts(css(".days .night-cleaning")) == ["23", "24", "4", "5"]
    for secret in ["1080.00", "2100.00", `"Flo"`] {
      expect not tab.received_text().contains(secret)
    }

    expect tab.received_text().contains("900.00")

    // June 1 is a Tuesday, so it comes after two blanks.
    expect tab.texts(css(".days small"))[2] == "Tue"
    expect tab.name_of(css(".months > :first-child .days > :nth-child(10)")) == "June 1, 2027, free"
  })
}

test "a seeker picks dates on the calendar, right up to the cleaning days" {
  play(() => {
    BusySummer { ann, room, flo_offer, .. } = busy_summer()
    gus = joined("Gus")
    ann.send(accepting(flo_offer))
    tab = gus.open_tab("/rooms/{room}")
    tab.click("June 2, 2027, free")
    tab.click("August 9, 2027, free")
    expect tab.value("Check-in") == "2027-08-09" and tab.value("Check-out") == ""

    tab.click("June 13, 2027, free")
    tab.click("June 23, 2027, check-out only")
    tab.type("Total price ($)", "275")
    expect tab.texts(css(".quote p"))
      == ["The rent for 10 nights is $300.", "You're offering $27.50 a night."]
    tab.click("Send offer")
    deal = newest_deal(gus)
    expect deal.stay == dates("06-13", "06-23") and deal.price == 275
    expect tab.value("Check-in") == "" and tab.value("Total price ($)") == ""
  })
}

test "the dates of a search are filled in, and the offer is made once if its reply is lost" {
  play(() => {
    (_, bo) = (ann_and_attic(), joined("bo"))
    tab = bo.open_tab("/?check_in=2027-07-01&check_out=2027-08-01")
    tab.click("Sunny attic")
    expect tab.is_visible("The rent for 31 nights is $900.")
    tab.type("Total price ($)", "1,200")
    expect tab.is_visible("You're offering $38.71 a night.")
    tab.set_network(:lost_reply(1))
    tab.click("Send offer")
    wait(45s)
    expect bo.send(Server.offers.mine()).size == 1 and newest_deal(bo).price == 1_200
  })
}

test "a seeker is told if their nights are taken while the offer is on its way" {
  play(() => {
    BusySummer { ann, room, flo_offer, .. } = busy_summer()
    gus = joined("Gus")
    tab = gus.open_tab("/rooms/{room}?check_in=2027-07-01&check_out=2027-07-05")
    tab.type("Total price ($)", "150")
    tab.set_network(:late_request(2s))
    tab.click("Send offer")
    ann.send(accepting(flo_offer))
    expect becomes_true(15s, () => tab.count(css(".form-error")) == 1)
    expect tab.has_text(css(".form-error"), "already taken")
    expect gus.send(Server.offers.mine()).is_empty()
  })
}

test "a seeker can check out on the day that the tenant is back, even in a new month" {
  play(() => {
    tab = joined("bo").open_tab("/rooms/{ann_and_attic().1}")
    expect tab.is_disabled("September 1, 2027, not available")
    tab.click("August 1, 2027, free")
    tab.click("September 1, 2027, check-out only")
    expect tab.is_visible("The rent for 31 nights is $900.")
  })
}

test "a full room leaves the board and takes no offers, until a stay is canceled" {
  play(() => {
    BusySummer { ann, room, di, cy_offer, di_offer, ed_offer, .. } = busy_summer()
    for deal in [cy_offer, di_offer, ed_offer] { ann.send(accepting(deal)) }
    tab = joined("Gus").open_tab("/")
    expect tab.count(css(".room-card")) == 0
    tab.visit("/rooms/{room}")
    expect tab.texts(css(".free-dates")) == ["None left"]
    expect tab.is_visible("This room has no nights left.") and tab.count(css("form")) == 0

    di.send(canceling(di_offer))
    tab.visit("/")
    expect tab.texts(css(".room-card .badge")) == ["42 nights free"]
    tab.click("Sunny attic")
    expect tab.texts(css(".free-dates")) == ["Jun 26 – Aug 7"]
  })
}
