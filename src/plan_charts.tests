// The drawings on a tenant's screen. The summer has 92 nights, and its rent is $2,700.
import test_tabs { BrowserTab, css }
import server/scenarios
import ./account { joined }
import ./decisions { accepting }
import ./main { play }
import ./offers { offered }
import ./plan_screen { figures, open_plan }
import ./summers { BusySummer, busy_summer }

with scenarios, test_tabs

fn style(tab: BrowserTab, selector: Str) -> Text { tab.attribute(css(selector), "style") else "" }

// The guests who have a block that matches the selector.
fn drawn(tab: BrowserTab, selector: Str) -> Text {
  guests = ["Bo", "Cy", "Di", "Ed", "Flo"]
  guests.filter(name => tab.count(css("{selector}[aria-label^='{name},']")) == 1).join(" ")
}

fn rent_bar(tab: BrowserTab) -> List<Text> {
  ["accepted", "suggested", "uncovered"].map(part => style(tab, ".rent-bar .{part}"))
}

test "the bar splits the rent into accepted, suggested and uncovered" {
  play(() => {
    BusySummer { ann, room, bo, cy_offer, .. } = busy_summer()
    ann.send(accepting(cy_offer))
    tab = open_plan(ann, room)
    expect tab.is_visible("The best plan covers 90% of your rent")
    expect tab.texts(css(".legend li"))
      == ["$690 accepted", "$1,760 suggested", "$250 uncovered with the best plan"]
    expect rent_bar(tab) == ["width: 25.56%;", "width: 65.19%;", "width: 9.26%;"]

    // This takes the best total to $3,000.
    _ = offered(bo, room, "08-09", "09-01", 1_470)
    tab.reload()
    expect tab.is_visible("The best plan covers 111% of your rent")
    expect rent_bar(tab) == ["width: 23%;", "width: 77%;", "width: 0%;"]
    expect style(tab, ".rent-mark") == "left: 90%;"
  })
}

test "each stay is drawn at its dates and its nightly price, against the rent" {
  play(() => {
    BusySummer { ann, room, flo_offer, .. } = busy_summer()
    tab = open_plan(ann, room)
    expect drawn(tab, ".nightly .suggested") == "Cy Di Ed"
    expect drawn(tab, ".lane div") == "Bo Flo" and tab.count(css(".lane")) == 2

    // Ed's $40 a night is the top. Di pays $20, and June's rent is $30.
    expect style(tab, `[aria-label^="Ed,"]`) == "height: 100%; left: 75%; width: 25%;"
    expect style(tab, `[aria-label^="Di,"]`) == "height: 50%; left: 27.17%; width: 45.65%;"
    expect style(tab, ".rent-line:nth-child(2)") == "height: 75%; left: 0%; width: 32.61%;"

    ann.send(accepting(flo_offer))
    tab.reload()
    expect tab.name_of(css(".nightly .accepted")) == "Flo, Jun 25 – Aug 4, $1,080"
    expect drawn(tab, ".nightly .suggested") == "Ed" and tab.count(css(".lane")) == 0
  })
}

test "the offers that are left out get six lanes at most, and the table has the rest" {
  play(() => {
    BusySummer { ann, room, .. } = busy_summer()
    gus = joined("Gus")
    for day in 1..=4 { _ = offered(gus, room, "07-0{day}", "07-20", 100) }
    (tab, more) = (open_plan(ann, room), "(the table has more)")
    expect tab.count(css(".lane")) == 6 and not tab.has_text(css(".lanes"), more)

    _ = offered(gus, room, "07-05", "07-20", 100)
    tab.reload()
    expect tab.count(css(".lane")) == 6 and tab.has_text(css(".lanes"), more)
    expect tab.count(css("td .guest")) == 10 and figures(tab).best_total == "$2,450"
  })
}
