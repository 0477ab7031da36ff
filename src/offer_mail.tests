import server/scenarios { checkpoint, last_as_reply, set_peer, wait }
import ./account { joined }
import ./counters { agreeing, countering, proposal_to, taking_back, turning_down }
import ./decisions { accepting, canceling, declining, undoing, withdrawing }
import ./main { play }
import ./offers { ann_and_attic, newest_deal, offered, offering }
import ./state

with scenarios

// Takes the step, and returns the text of its one email, which has to go to `name`.
fn mail_to(name: Str, step: fn()) -> Text {
  wait(10s)
  since = checkpoint()
  step()
  wait(10s)
  expect since.outgoing_calls("MAIL ann@example.com").size
      + since.outgoing_calls("MAIL bo@example.com").size
    == 1
  copy last_as_reply(since.outgoing_calls("MAIL {name}@example.com")).body
}

test "a tenant is mailed an offer's dates but not its price, and the seeker the answer" {
  play(() => {
    ((ann, room), bo) = (ann_and_attic(), joined("bo"))
    text = mail_to("ann", () => { _ = offered(bo, room, "06-01", "06-10", 300) })
    expect text.lines().filter(line => not line.is_empty()) == [
      "You have a new offer.",
      "Sunny attic",
      "June 1, 2027 to June 10, 2027",
      "https://app.example/my-rooms/{room}",
    ]
    expect mail_to("bo", () => ann.send(declining(newest_deal(bo)))).contains("was declined")
  })
}

test "whoever cancels a stay, the other is mailed" {
  play(() => {
    ((ann, room), bo) = (ann_and_attic(), joined("bo"))
    for (canceler, other) in [(copy ann, "bo"), (copy bo, "ann")] {
      deal = offered(bo, room, "06-01", "06-10", 300)
      expect mail_to("bo", () => ann.send(accepting(deal))).contains("was accepted")
      expect mail_to(other, () => canceler.send(canceling(deal))).contains("was canceled")
    }
  })
}

test "the mail about an answer has the room and the dates, and nothing else" {
  play(() => {
    ((ann, room), bo) = (ann_and_attic(), joined("bo"))
    [kept, refused] =
      ["06-01", "06-02"].map(from => offered(bo, room, from, "06-10", 300)) else never

    // A decline that can still be undone says so too, as comeback.tests shows.
    for call in [declining(refused), undoing(refused)] { ann.send(call) }
    for (call, opening, dates) in [
      (declining(refused, :no_undo), "Your offer was declined.", "June 2, 2027 to June 10, 2027"),
      (accepting(kept), "Your offer was accepted.", "June 1, 2027 to June 10, 2027"),
      (canceling(kept), "A stay was canceled.", "June 1, 2027 to June 10, 2027"),
    ] {
      expect mail_to("bo", () => ann.send(call)).lines().filter(line => not line.is_empty())
        == [opening, "Sunny attic", dates, "https://app.example/my-offers"]
    }
  })
}

test "a guest isn't told of an acceptance after they've been told that it's canceled" {
  play(() => {
    ((ann, room), bo) = (ann_and_attic(), joined("bo"))
    deal = offered(bo, room, "06-01", "06-10", 300)
    wait(10s)
    set_peer("smtp", :down)
    ann.send(accepting(deal))
    wait(10m)

    since = checkpoint()
    set_peer("smtp", :ok)
    ann.send(canceling(deal))
    wait(30m)
    expect last_as_reply(since.outgoing_calls("MAIL bo@example.com")).header("subject")
      == "A stay was canceled"
  })
}

test "however far an offer gets while mail is down, only how it now stands is sent" {
  play(() => {
    ((ann, room), bo) = (ann_and_attic(), joined("bo"))
    set_peer("smtp", :down)
    (deal, status) = (offered(bo, room, "06-01", "06-10", 300), each(state.Status.all))
    if status is :accepted | :canceled { ann.send(accepting(deal)) }
    if status is :canceled { ann.send(canceling(deal)) }
    if status is :declined { ann.send(declining(deal)) }
    if status is :withdrawn { bo.send(withdrawing(deal)) }
    wait(1m)

    since = checkpoint()
    set_peer("smtp", :ok)
    wait(15m)
    sent = since.outgoing_calls("MAIL").map(call => Text(last_as_reply([call]).header("subject")))
    expect sent.join(", ") == match status {
      :waiting => "You have a new offer"
      :accepted => "Your offer was accepted"
      :declined => "Your offer was declined"
      :withdrawn => ""
      :canceled => "A stay was canceled"
    }
  })
}

test "the mail about a counter or its answer has the counter's dates, and no price or note" {
  play(() => {
    ((ann, room), bo) = (ann_and_attic(), joined("bo"))
    deal = offered(bo, room, "06-01", "06-10", 300)
    dates = "June 3, 2027 to June 12, 2027"
    for answer in ["turned down", "accepted"] {
      to_bo = mail_to("bo", () => ann.send(countering(deal, "06-03", "06-12", 450, note: "Later?")))
      expect to_bo.lines().filter(line => not line.is_empty())
        == ["You have a counter-offer.", "Sunny attic", dates, "https://app.example/my-offers"]

      proposal = proposal_to(bo)
      call = if answer == "accepted" { agreeing(proposal) } else { turning_down(proposal) }
      expect mail_to("ann", () => bo.send(call)).lines().filter(line => not line.is_empty()) == [
        "Your counter-offer was {answer}.",
        "Sunny attic",
        dates,
        "https://app.example/my-rooms/{room}",
      ]
    }
  })
}

table Outcome | subjects: Str {
  replaced    | "You have a counter-offer"
  taken_back  | ""
  withdrawn   | ""
  turned_down | "Your counter-offer was turned down"
  sent_again  | "You have a counter-offer"
  accepted    | "Your counter-offer was accepted"
  canceled    | "A stay was canceled"
}

test "however far a counter gets while mail is down, only how it now stands is sent" {
  play(() => {
    ((ann, room), bo, outcome) = (ann_and_attic(), joined("bo"), each(Outcome.all))
    deal = offered(bo, room, "06-01", "06-10", 300)
    wait(10s)
    set_peer("smtp", :down)
    counter = countering(deal, "06-03", "06-12", 450)
    ann.send(counter)
    if outcome is :taken_back { ann.send(taking_back(proposal_to(bo))) }
    if outcome is :withdrawn { bo.send(withdrawing(deal)) }
    if outcome is :turned_down | :sent_again { bo.send(turning_down(proposal_to(bo))) }
    if outcome is :replaced | :sent_again { ann.send(counter) }
    if outcome is :accepted | :canceled { bo.send(agreeing(proposal_to(bo))) }
    if outcome is :canceled { bo.send(canceling(newest_deal(bo))) }
    wait(1m)

    since = checkpoint()
    set_peer("smtp", :ok)
    wait(15m)
    sent = since.outgoing_calls("MAIL").map(call => Text(last_as_reply([call]).header("subject")))
    expect sent.join(", ") == outcome.subjects
  })
}

test "the mail about an undo has the room and the dates, and no price or note" {
  play(() => {
    ((ann, room), bo) = (ann_and_attic(), joined("bo"))
    _ = bo.send(offering(room, "08-09", "09-01", 920, note: "With my parrot."))
    deal = newest_deal(bo)
    ann.send(declining(deal))
    expect mail_to("bo", () => ann.send(undoing(deal))).lines().filter(line => not line.is_empty())
      == [
        "Your offer is waiting again.",
        "Sunny attic",
        "August 9, 2027 to September 1, 2027",
        "https://app.example/my-offers",
      ]
  })
}

table AfterUndo | subjects: Str {
  waiting       | "Your offer is waiting again"
  declined      | "Your offer was declined"
  accepted      | "Your offer was accepted"
  withdrawn     | ""
  countered     | "You have a counter-offer, Your offer is waiting again"
}

test "mail that's held up from before an undo is dropped, even if the offer stands as it did" {
  play(() => {
    ((ann, room), bo, outcome) = (ann_and_attic(), joined("bo"), each(AfterUndo.all))
    set_peer("smtp", :down)
    deal = offered(bo, room, "06-01", "06-10", 300)
    counter = countering(deal, "06-03", "06-12", 450)
    ann.send(counter)
    if each(false, true) { bo.send(turning_down(proposal_to(bo))) }

    // Retries are far apart by now, so none comes while the offer is declined.
    wait(10m)
    for call in [declining(deal), undoing(deal)] { ann.send(call) }
    if outcome is :declined { ann.send(declining(deal, :no_undo)) }
    if outcome is :accepted { ann.send(accepting(deal)) }
    if outcome is :withdrawn { bo.send(withdrawing(deal)) }
    if outcome is :countered { ann.send(counter) }
    wait(1m)

    since = checkpoint()
    set_peer("smtp", :ok)
    wait(30m)
    sent = since.outgoing_calls("MAIL").map(call => Text(last_as_reply([call]).header("subject")))
    expect sent.sorted().join(", ") == outcome.subjects
  })
}
