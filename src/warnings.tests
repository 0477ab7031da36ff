// What one side of a stay is told when staff disable the other. The offers are those of
// `busy_summer`.
import test_tabs { css }
import server/scenarios { Checkpoint, becomes_true, checkpoint, last_as_reply, wait }
import ./decisions { accepting, canceling }
import ./disabling { set_disabled }
import ./main { play }
import ./plan_screen { figures, open_plan }
import ./plans { Summer, busy_summer }

with scenarios, test_tabs

const hold_payment = "Staff have disabled ann's account. Hold any payment for this stay."

// The text of each mail that `name` has been sent, with its lines joined.
fn mail_since(since: Checkpoint, name: Str) -> List<Text> {
  since.outgoing_calls("MAIL {name}@example.com").map(call => {
    last_as_reply([call]).body.lines().filter(line => not line.is_empty()).join(" | ")
  })
}

test "a guest is told to hold their payment for as long as their tenant is disabled" {
  play(() => {
    Summer { ann, room, seekers, deals } = busy_summer()
    ann.send(accepting(deals[1]))
    tab = seekers[1].open_tab(each("/my-offers", "/rooms/{room}"))
    wait(15s)
    (as_it_was, since) = (tab.texts(css(".offer-card")), checkpoint())
    expect as_it_was[0].contains("Settle the keys and the payment with ann: ann@example.com")

    set_disabled("ann", true)
    wait(15s)
    expect not tab.has_text(css("main"), "Settle")
    expect tab.texts(css(".offer-card :is(.badge, .warning, .contact)"))
      == ["Accepted", hold_payment, "ann@example.com"]
    expect mail_since(since, "cy") == [
      "Your tenant's account was disabled. | Sunny attic | June 1, 2027 to June 24, 2027 | Hold any payment for this stay. | https://app.example/my-offers",
    ]
    expect since.outgoing_calls("MAIL").size == 1

    set_disabled("ann", false)
    expect becomes_true(15s, () => tab.texts(css(".offer-card")) == as_it_was)
  })
}

test "a tenant is warned once of a disabled guest, and not of one who had canceled" {
  play(() => {
    summer = busy_summer()
    Summer { ann, room, seekers, deals } = summer
    for i in [1, 3] { ann.send(accepting(deals[i])) }
    seekers[3].send(canceling(deals[3]))
    wait(15s)
    since = checkpoint()
    for name in ["Cy", "Ed", "Cy"] {
      set_disabled(name, true)
      wait(15s)
    }

    expect mail_since(since, "ann") == [
      "Your guest's account was disabled. | Sunny attic | June 1, 2027 to June 24, 2027 | https://app.example/my-rooms/{room}",
    ]
    expect since.outgoing_calls("MAIL").size == 1
    tab = open_plan(summer)
    expect tab.texts(css("td .warning")) == ["Staff have disabled Cy's account."]
    expect tab.texts(css("tr:has(.warning) :is(.guest, .contact, .badge)"))
      == ["Cy", "cy@example.com", "Accepted"]
    expect figures(tab)[1] == "$690"
  })
}
