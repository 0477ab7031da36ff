// A tenant's counters, on their screen for a room. The offers are those of `busy_summer`.
import test_tabs { BrowserTab, css }
import server/scenarios { becomes_true, wait }
import ../share/span { dates }
import ./counters { agreeing, counter_to, countered, proposal_to }
import ./decisions { accepting }
import ./main { play }
import ./offers { repricing }
import ./plan_screen { figures, open_plan }
import ./board
import ./plans { planned, standings_in }
import ./summers { BusySummer, busy_summer }

with scenarios, test_tabs

fn previewed(tab: BrowserTab) -> List<Text> { tab.texts(css("dialog .quote strong")) }

test "a tenant is shown what a counter would bring in without its offer's own dates" {
  play(() => {
    BusySummer { ann, room, ed, .. } = busy_summer()
    tab = open_plan(ann, room)
    tab.click("Counter Ed's $920 for Aug 9 – Sep 1")
    expect previewed(tab) == ["$2,450"]
    tab.type("Check-in", "2027-06-01")
    tab.type("Check-out", "2027-06-24")
    tab.type("Total price ($)", "1000")
    tab.type("Note (optional)", "How about June?")
    expect becomes_true(5s, () => previewed(tab) == ["$1,840"])
    expect tab.has_text(css("dialog"), "Ed can book this without asking you again.")
    tab.click("Send counter-offer")
    expect tab.texts(css(".counter strong")) == ["$1,000 for Jun 1 – Jun 24"]
    expect tab.is_visible("How about June?")
    expect figures(tab).accepted == "$0" and figures(tab).best_total == "$2,450"

    ed.send(agreeing(proposal_to(ed)))
    expect becomes_true(15s, () => figures(tab).accepted == "$1,000")
    expect figures(tab).best_total == "$1,840"
    expect tab.count(css(".counter")) == 0
  })
}

test "the form's total counts accepted stays, and follows the other offers" {
  play(() => {
    BusySummer { ann, room, ed, cy_offer, ed_offer, .. } = busy_summer()
    ann.send(accepting(cy_offer))
    tab = open_plan(ann, room)
    tab.click("Counter Bo's $2,100 for Jun 1 – Sep 1")
    expect tab.has_text(css("dialog .quote"), "already taken")
    tab.type("Check-in", "2027-06-26")
    tab.type("Check-out", "2027-08-07")
    expect becomes_true(5s, () => previewed(tab) == ["$3,710"])
    _ = ed.send(repricing(ed_offer, 1_000))
    expect becomes_true(15s, () => previewed(tab) == ["$3,790"])
  })
}

test "a counter can't be sent before its total is shown" {
  play(() => {
    BusySummer { ann, room, .. } = busy_summer()
    tab = open_plan(ann, room)
    tab.click("Counter Ed's $920 for Aug 9 – Sep 1")
    tab.set_network(:offline)
    tab.type("Check-in", "2027-06-01")
    expect previewed(tab).is_empty() and tab.is_disabled("Send counter-offer")
    tab.set_network(:ok)
    expect becomes_true(15s, () => previewed(tab) == ["$920"])
  })
}

test "a tenant is told of their mistakes in a counter" {
  play(() => {
    BusySummer { ann, room, cy, .. } = busy_summer()
    tab = open_plan(ann, room)
    tab.click("Counter Cy's $690 for Jun 1 – Jun 24")
    tab.click("Send counter-offer")
    expect tab.has_text(css("dialog"), "That's just what was offered.")
    for (field, wrong, right, reason) in [
      ("Total price ($)", "0.99", "700", "Enter an amount from $1 to $1,000,000."),
      ("Check-out", "2027-09-02", "2027-06-24", "The room isn't empty for all of those dates."),
      ("Note (optional)", "n".repeat(501), "", "Keep the note to 500 characters."),
    ] {
      tab.type(field, wrong)
      wait(1s)
      tab.click("Send counter-offer")
      expect tab.has_text(css("dialog"), reason) and counter_to(cy) is none
      tab.type(field, right)
    }
  })
}

test "a counter with no nights has no total, is refused, and isn't counted" {
  play(() => {
    BusySummer { ann, room, ed, ed_offer, .. } = busy_summer()
    tab = open_plan(ann, room)
    tab.click("Counter Ed's $920 for Aug 9 – Sep 1")
    tab.type("Check-out", "2027-08-09")
    expect tab.texts(css("dialog .quote"))
      == ["Enter the dates and a price, to see what your best possible total would be."]
    tab.click("Send counter-offer")
    expect tab.has_text(css("dialog"), "Choose a day after the check-in.")
    expect counter_to(ed) is none and planned(ann, room, ed_offer).counters_left == 5
    expect tab.has_text(css("dialog"), "You can counter this offer 5 more times.")
  })
}

test "a counter isn't sent on a note that changed while the form was open, until that's shown" {
  play(() => {
    BusySummer { ann, room, bo, bo_offer, .. } = busy_summer()
    tab = open_plan(ann, room)
    tab.click("Counter Bo's $2,100 for Jun 1 – Sep 1")
    tab.type("Total price ($)", "2700")
    _ = bo.send(repricing(bo_offer, 2_100, note: "With my parrot."))
    wait(each(0s, 15s))
    tab.click("Send counter-offer")
    expect counter_to(bo) is none
    expect becomes_true(15s, () => tab.has_text(css("dialog"), "With my parrot."))
    tab.click("Send counter-offer")
    expect proposal_to(bo).price == 2_700
  })
}

test "a tenant replaces a counter with their last, and takes that back" {
  play(() => {
    BusySummer { ann, room, bo, .. } = busy_summer()
    for _ in 0..4 { _ = countered(ann, bo, "06-01", "09-01", 2_700) }
    (tab, replace) =
      (open_plan(ann, room), "Replace counter-offer to Bo's $2,100 for Jun 1 – Sep 1")
    tab.click(replace)
    expect tab.has_text(css("dialog"), "You can counter this offer 1 more time.")
    tab.type("Total price ($)", "2600")
    tab.click("Send counter-offer")
    expect tab.texts(css(".counter li")) == ["Same dates", "$500 more"]
      and not tab.is_visible(replace)

    tab.click("Take back counter-offer to Bo of $2,600 for Jun 1 – Sep 1")
    tab.click("Take it back")
    expect tab.is_visible("No counter-offers left") and counter_to(bo) is none
  })
}

test "a tenant sends a tip, which no other seeker notices until it's accepted" {
  play(() => {
    BusySummer { ann, room, di, flo, .. } = busy_summer()
    tab = open_plan(ann, room)
    expect tab.texts(css(".tip strong")) == ["$660 for Jun 1 – Jun 23", "$1,053 for Jun 26 – Aug 4"]
    expect tab.texts(css(".tip p"))
      == ["Would add $210 to your best total", "Would add $213 to your best total"]

    seen_by_di = di.open_tab("/rooms/{room}").screen()
    tab.click("Use tip to ask Flo $1,053 for Jun 26 – Aug 4")
    expect previewed(tab) == ["$2,663"]
    tab.click("Send counter-offer")
    expect figures(tab).accepted == "$0" and figures(tab).best_total == "$2,450"
    expect tab.count(css(".tip")) == 1
    expect di.open_tab("/rooms/{room}").screen() == seen_by_di

    flo_tab = flo.open_tab("/my-offers")
    flo_tab.click("Accept counter-offer of $1,053 for Jun 26 – Aug 4")
    flo_tab.click("Accept and book")
    expect becomes_true(15s, () => figures(tab).accepted == "$1,053")
    expect figures(tab).best_total == "$2,663"
    expect standings_in(ann, room) == [
      ("Bo", :ruled_out(:taken)), ("Cy", :suggested), ("Di", :ruled_out(:taken)),
      ("Ed", :suggested), ("Flo", :accepted),
    ]
    expect tab.count(css(".tip")) == 0
    expect becomes_true(
      15s,
      () => tab.is_visible("Flo@example.com") and flo_tab.is_visible("ann@example.com"),
    )
    expect di.send(Server.board.listing(room)).calendar.taken == [dates("06-26", "08-04")]
  })
}

test "a tip fills in the form, whatever was typed there and left before" {
  play(() => {
    BusySummer { ann, room, .. } = busy_summer()
    tab = open_plan(ann, room)
    tab.click(
      each("Counter Flo's $1,080 for Jun 25 – Aug 4", "Counter Bo's $2,100 for Jun 1 – Sep 1")
    )
    tab.type("Total price ($)", "5000")
    tab.type("Note (optional)", "Pay more.")
    match each(0..3) {
      0 => tab.click("Leave it")
      1 => tab.press("escape")
      else => tab.reload()
    }

    tab.click("Use tip to ask Flo $1,053 for Jun 26 – Aug 4")
    expect previewed(tab) == ["$2,663"] and tab.value("Note (optional)") == ""
  })
}
