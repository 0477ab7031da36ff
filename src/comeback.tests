// A declined offer that can still come back, as its seeker sees it. The offers are those of
// `busy_summer`.
import test_tabs { BrowserTab, css, open_blank_tab }
import server/scenarios { checkpoint, kill, move_clock, set_peer, start, wait }
import ./account { joined, signed_in }
import ./decisions { accepting, declining, undoing, withdrawing }
import ./disabling { set_disabled }
import ./mailbox { held_up_mail, mail_since, only_mail_to }
import ./main { play, race, skip_to }
import ./offers { ann_and_attic, newest_deal, offered }
import ./plan_screen { figures, open_plan, standings }
import ./summers { BusySummer, busy_summer }

with scenarios, test_tabs

// How the offer stands, what its card says of that, and its buttons.
fn card(tab: BrowserTab) -> List<Text> { tab.texts(css(".offer-card :is(.badge, .alert, button)")) }

fn comeback_until(time: Str) -> Text {
  "ann can undo this until {time}, your time, so your offer can come back and be accepted. Withdraw it if you no longer want it."
}

test "a declined seeker is told that their offer can come back, and withdraws it for good" {
  play(() => {
    BusySummer { room, bo_offer, .. } = busy_summer()
    wait(15s)
    skip_to("05-31", 19h)
    signed_in("Bo").open_tab("/").close()
    (ann, tab) = (signed_in("ann"), open_blank_tab(browser: "Bo"))
    tab.set_time_zone("America/Los_Angeles")
    skip_to("05-31", 20h)
    since = checkpoint()
    ann.send(declining(bo_offer))
    tab.visit("/my-offers")
    expect card(tab) == ["Declined", comeback_until("Jun 1, 2027, 1:00 PM"), "Withdraw"]

    wait(15s)
    tab.click("Withdraw offer for Jun 1 – Sep 1")
    tab.click(css("dialog button", text: "Withdraw"))
    wait(15s)
    expect card(tab) == ["Withdrawn"]
    expect only_mail_to("Bo", mail_since(since)) == [
      "Your offer was declined.",
      "Sunny attic",
      "June 1, 2027 to September 1, 2027",
      "The tenant can undo this until 20:00 UTC on June 1, 2027, so your offer can come back and be accepted. Withdraw it if you no longer want it.",
      "https://app.example/my-offers",
    ]

    skip_to("06-01", 13h)
    plan = open_plan(ann, room)
    expect standings(plan).has("Bo: Withdrawn") and plan.count(css("button", text: "Undo")) == 0
    for call in [undoing(bo_offer), accepting(bo_offer)] {
      expect ann.send(call) fails e and e.message == "That offer has been withdrawn."
    }
  })
}

test "a declined offer can be withdrawn for 24 hours, through a restart" {
  play(() => {
    BusySummer { ann, cy, ed, cy_offer, ed_offer, .. } = busy_summer()

    // Ed's is first, so that it's saved at 10:00 to the millisecond.
    skip_to("03-01", 10h)
    for deal in [ed_offer, cy_offer] { ann.send(declining(deal)) }
    kill()
    start([])
    skip_to("03-02", 9h + 59m)
    cy.send(withdrawing(newest_deal(cy)))
    expect newest_deal(cy).status is :withdrawn
    (tab, declined) = (ed.open_tab("/my-offers"), newest_deal(ed))
    expect card(tab) == ["Declined", comeback_until("Mar 2, 2027, 10:00 AM"), "Withdraw"]

    skip_to("03-02", 10h)
    expect ed.send(withdrawing(declined)) fails e and e.message == "That offer has been declined."
    wait(5s)
    expect card(tab) == ["Declined"]
  })
}

test "a second decline says nothing of coming back, and can't be withdrawn" {
  play(() => {
    BusySummer { ann, di, di_offer, .. } = busy_summer()
    since = checkpoint()
    for call in [declining(di_offer), undoing(di_offer), declining(di_offer, :no_undo)] {
      ann.send(call)
    }

    wait(15s)
    expect card(di.open_tab("/my-offers")) == ["Declined"]
    expect mail_since(since).last_where(mail => mail.to == "Di")?.lines == [
      "Your offer was declined.",
      "Sunny attic",
      "June 26, 2027 to August 7, 2027",
      "https://app.example/my-offers",
    ]
    expect di.send(withdrawing(newest_deal(di))) fails e
      and e.message == "That offer has been declined."
  })
}

test "an offer that can come back isn't listed as ended, or as not answered" {
  play(() => {
    BusySummer { ann, bo, bo_offer, .. } = busy_summer()
    tab = bo.open_tab("/my-offers")
    for (call, heading) in [
      (declining(bo_offer), "Not final yet"),
      (undoing(bo_offer), "Not answered yet"),
      (declining(bo_offer, :no_undo), "Ended"),
    ] {
      ann.send(call)
      wait(15s)
      expect tab.texts(css("main h2")) == [heading]
    }
  })
}

test "a declined offer can still be withdrawn once its seeker is disabled and enabled again" {
  play(() => {
    BusySummer { ann, room, ed_offer, .. } = busy_summer()
    ann.send(declining(ed_offer))
    for is_disabled in [true, false] { set_disabled("Ed", is_disabled) }
    tab = signed_in("Ed").open_tab("/my-offers")
    expect tab.texts(css("main h2")) == ["Not final yet"]
    tab.click("Withdraw offer for Aug 9 – Sep 1")
    tab.click(css("dialog button", text: "Withdraw"))
    expect tab.texts(css("main h2")) == ["Ended"]
    expect ann.send(undoing(ed_offer)) fails e and e.message == "That offer has been withdrawn."
    expect figures(open_plan(ann, room)).best_total == "$2,100"
  })
}

test "a seeker's question stays open through a decline or its undo, and their withdrawal counts" {
  play(() => {
    BusySummer { ann, room, bo, bo_offer, .. } = busy_summer()
    was_declined = each(true, false)
    if was_declined { ann.send(declining(bo_offer)) }
    tab = bo.open_tab(each("/my-offers", "/rooms/{room}"))
    tab.click("Withdraw offer for Jun 1 – Sep 1")
    ann.send(if was_declined { undoing(bo_offer) } else { declining(bo_offer) })
    wait(each(0s, 15s))  // The screen may or may not have heard of that.
    expect tab.texts(css("dialog h2")) == ["Withdraw your offer for Jun 1 – Sep 1?"]
    tab.click(css("dialog button", text: "Withdraw"))
    expect card(tab) == ["Withdrawn"] and newest_deal(bo).status is :withdrawn
  })
}

test "if a withdrawal races with an undo and an acceptance, just one side gets its way" {
  play(() => {
    ((ann, room), bo) = (ann_and_attic(), joined("bo"))
    deal = offered(bo, room, "06-01", "06-10", 300)
    ann.send(declining(deal))
    racing = [
      ann.new_call(undoing(deal)),
      ann.new_call(accepting(deal)),
      bo.new_call(withdrawing(newest_deal(bo))),
    ]
    simulate(only: [], () => {
      [_, is_accepted, is_withdrawn] = race(racing) else never
      expect is_accepted != is_withdrawn
      expect newest_deal(bo).status == if is_withdrawn { :withdrawn } else { :accepted }
    })
  })
}

test "the mail about a decline that's held up until it's final says nothing of coming back" {
  play(() => {
    BusySummer { ann, cy_offer, .. } = busy_summer()
    set_peer("smtp", :down)
    ann.send(declining(cy_offer))
    wait(1m)
    move_clock(24h)
    to_cy = held_up_mail(within: 15m).filter(mail => mail.to == "Cy")
    expect only_mail_to("Cy", to_cy) == [
      "Your offer was declined.",
      "Sunny attic",
      "June 1, 2027 to June 24, 2027",
      "https://app.example/my-offers",
    ]
  })
}

type Step = decline | undo | half_a_day

test "a seeker's screen and mail say that an offer can come back just when it can" (
  steps: [Step; 4],
) {
  set_time_limit(10m)
  play(() => {
    ((ann, room), bo) = (ann_and_attic(), joined("bo"))
    deal = offered(bo, room, "06-01", "06-10", 300)
    set_peer("smtp", :down, optional: true)
    ann.send(declining(deal))
    for step in steps {
      match step {
        :decline => _ = ann.post_call(declining(deal, :no_undo))
        :undo => _ = ann.post_call(undoing(deal))
        :half_a_day => move_clock(12h)
      }
    }

    declines = held_up_mail(within: 15m).filter(mail => mail.to == "bo" and mail.says("declined"))
    shown = card(bo.open_tab("/my-offers"))
    is_declined = newest_deal(bo).status is :declined

    // The tenant does all that they can to book it.
    can_come_back = ann.post_call(undoing(deal)).status() == 200
    can_be_booked = ann.post_call(accepting(deal)).status() == 200
    expect shown.has("Withdraw") == can_be_booked
    expect shown.any(text => text.contains("can come back")) == can_come_back
    expect declines.map(mail => mail.says("come back"))
      == if is_declined { [can_come_back] } else { [] }
  })
}
