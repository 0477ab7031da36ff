import server/scenarios { checkpoint, set_peer, wait }
import ./account { joined }
import ./counters { agreeing, countering, proposal_to, taking_back, turning_down }
import ./decisions { accepting, canceling, declining, undoing, withdrawing }
import ./mailbox { held_up_mail, mail_from, mail_since, only_mail_to }
import ./main { play }
import ./offers { ann_and_attic, newest_deal, offered, offering }
import ./state

with scenarios

test "a tenant is mailed an offer's dates but not its price, and the seeker the answer" {
  play(() => {
    ((ann, room), bo) = (ann_and_attic(), joined("bo"))
    sent = mail_from(() => { _ = offered(bo, room, "06-01", "06-10", 300) })
    expect only_mail_to("ann", sent) == [
      "You have a new offer.",
      "Sunny attic",
      "June 1, 2027 to June 10, 2027",
      "https://app.example/my-rooms/{room}",
    ]
    answer = mail_from(() => ann.send(declining(newest_deal(bo))))
    expect only_mail_to("bo", answer).has("Your offer was declined.")
  })
}

test "whoever cancels a stay, the other is mailed" {
  play(() => {
    ((ann, room), bo) = (ann_and_attic(), joined("bo"))
    for (canceler, other) in [(copy ann, "bo"), (copy bo, "ann")] {
      deal = offered(bo, room, "06-01", "06-10", 300)
      on_accepting = mail_from(() => ann.send(accepting(deal)))
      expect only_mail_to("bo", on_accepting).has("Your offer was accepted.")
      on_canceling = mail_from(() => canceler.send(canceling(deal)))
      expect only_mail_to(other, on_canceling).has("A stay was canceled.")
    }
  })
}

test "the mail about an answer has the room and the dates, and nothing else" {
  play(() => {
    ((ann, room), bo) = (ann_and_attic(), joined("bo"))
    [kept, refused] =
      ["06-01", "06-02"].map(from => offered(bo, room, from, "06-10", 300)) else never

    // A decline that can still be undone says so too, as comeback.tests shows.
    for call in [declining(refused), undoing(refused)] { ann.send(call) }
    for (call, opening, dates) in [
      (declining(refused, :no_undo), "Your offer was declined.", "June 2, 2027 to June 10, 2027"),
      (accepting(kept), "Your offer was accepted.", "June 1, 2027 to June 10, 2027"),
      (canceling(kept), "A stay was canceled.", "June 1, 2027 to June 10, 2027"),
    ] {
      expect only_mail_to("bo", mail_from(() => ann.send(call)))
        == [opening, "Sunny attic", dates, "https://app.example/my-offers"]
    }
  })
}

test "a guest isn't told of an acceptance after they've been told that it's canceled" {
  play(() => {
    ((ann, room), bo) = (ann_and_attic(), joined("bo"))
    deal = offered(bo, room, "06-01", "06-10", 300)
    wait(10s)
    set_peer("smtp", :down)
    ann.send(accepting(deal))
    wait(10m)

    since = checkpoint()
    set_peer("smtp", :ok)
    ann.send(canceling(deal))
    wait(30m)
    expect mail_since(since).last_where(mail => mail.to == "bo")?.subject == "A stay was canceled"
  })
}

test "however far an offer gets while mail is down, only how it now stands is sent" {
  play(() => {
    ((ann, room), bo) = (ann_and_attic(), joined("bo"))
    set_peer("smtp", :down)
    (deal, status) = (offered(bo, room, "06-01", "06-10", 300), each(state.Status.all))
    if status is :accepted | :canceled { ann.send(accepting(deal)) }
    if status is :canceled { ann.send(canceling(deal)) }
    if status is :declined { ann.send(declining(deal)) }
    if status is :withdrawn { bo.send(withdrawing(deal)) }
    wait(1m)

    subjects = held_up_mail(within: 15m).map(mail => mail.subject)
    expect subjects.join(", ") == match status {
      :waiting => "You have a new offer"
      :accepted => "Your offer was accepted"
      :declined => "Your offer was declined"
      :withdrawn => ""
      :canceled => "A stay was canceled"
    }
  })
}

test "the mail about a counter or its answer has the counter's dates, and no price or note" {
  play(() => {
    ((ann, room), bo) = (ann_and_attic(), joined("bo"))
    deal = offered(bo, room, "06-01", "06-10", 300)
    dates = "June 3, 2027 to June 12, 2027"
    for answer in ["turned down", "accepted"] {
      sent = mail_from(() => ann.send(countering(deal, "06-03", "06-12", 450, note: "Later?")))
      expect only_mail_to("bo", sent)
        == ["You have a counter-offer.", "Sunny attic", dates, "https://app.example/my-offers"]

      proposal = proposal_to(bo)
      call = if answer == "accepted" { agreeing(proposal) } else { turning_down(proposal) }
      expect only_mail_to("ann", mail_from(() => bo.send(call))) == [
        "Your counter-offer was {answer}.",
        "Sunny attic",
        dates,
        "https://app.example/my-rooms/{room}",
      ]
    }
  })
}

table Outcome | subjects: Str {
  replaced    | "You have a counter-offer"
  taken_back  | ""
  withdrawn   | ""
  turned_down | "Your counter-offer was turned down"
  sent_again  | "You have a counter-offer"
  accepted    | "Your counter-offer was accepted"
  canceled    | "A stay was canceled"
}

test "however far a counter gets while mail is down, only how it now stands is sent" {
  play(() => {
    ((ann, room), bo, outcome) = (ann_and_attic(), joined("bo"), each(Outcome.all))
    deal = offered(bo, room, "06-01", "06-10", 300)
    wait(10s)
    set_peer("smtp", :down)
    counter = countering(deal, "06-03", "06-12", 450)
    ann.send(counter)
    if outcome is :taken_back { ann.send(taking_back(proposal_to(bo))) }
    if outcome is :withdrawn { bo.send(withdrawing(deal)) }
    if outcome is :turned_down | :sent_again { bo.send(turning_down(proposal_to(bo))) }
    if outcome is :replaced | :sent_again { ann.send(counter) }
    if outcome is :accepted | :canceled { bo.send(agreeing(proposal_to(bo))) }
    if outcome is :canceled { bo.send(canceling(newest_deal(bo))) }
    wait(1m)

    subjects = held_up_mail(within: 15m).map(mail => mail.subject)
    expect subjects.join(", ") == outcome.subjects
  })
}

test "the mail about an undo has the room and the dates, and no price or note" {
  play(() => {
    ((ann, room), bo) = (ann_and_attic(), joined("bo"))
    _ = bo.send(offering(room, "08-09", "09-01", 920, note: "With my parrot."))
    deal = newest_deal(bo)
    ann.send(declining(deal))
    expect only_mail_to("bo", mail_from(() => ann.send(undoing(deal)))) == [
      "Your offer is waiting again.",
      "Sunny attic",
      "August 9, 2027 to September 1, 2027",
      "https://app.example/my-offers",
    ]
  })
}

table AfterUndo | subjects: Str {
  waiting       | "Your offer is waiting again"
  declined      | "Your offer was declined"
  accepted      | "Your offer was accepted"
  withdrawn     | ""
  countered     | "You have a counter-offer, Your offer is waiting again"
}

test "mail that's held up from before an undo is dropped, even if the offer stands as it did" {
  play(() => {
    ((ann, room), bo, outcome) = (ann_and_attic(), joined("bo"), each(AfterUndo.all))
    set_peer("smtp", :down)
    deal = offered(bo, room, "06-01", "06-10", 300)
    counter = countering(deal, "06-03", "06-12", 450)
    ann.send(counter)
    if each(false, true) { bo.send(turning_down(proposal_to(bo))) }

    // Retries are far apart by now, so none comes while the offer is declined.
    wait(10m)
    for call in [declining(deal), undoing(deal)] { ann.send(call) }
    if outcome is :declined { ann.send(declining(deal, :no_undo)) }
    if outcome is :accepted { ann.send(accepting(deal)) }
    if outcome is :withdrawn { bo.send(withdrawing(deal)) }
    if outcome is :countered { ann.send(counter) }
    wait(1m)

    subjects = held_up_mail(within: 30m).map(mail => mail.subject)
    expect subjects.sorted().join(", ") == outcome.subjects
  })
}
