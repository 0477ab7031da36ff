import server/scenarios { checkpoint, last_as_reply, set_peer, wait }
import ./account { joined }
import ./decisions { accepting, canceling, declining, withdrawing }
import ./main { play }
import ./offers { ann_and_attic, newest_deal, offered }
import ./state

with scenarios

// Takes the step, and returns the text of its one email, which has to go to `name`.
fn mail_to(name: Str, step: fn()) -> Text {
  wait(10s)
  since = checkpoint()
  step()
  wait(10s)
  expect since.outgoing_calls("MAIL ann@example.com").size
      + since.outgoing_calls("MAIL bo@example.com").size
    == 1
  copy last_as_reply(since.outgoing_calls("MAIL {name}@example.com")).body
}

test "a tenant is mailed an offer's dates but not its price, and the seeker the answer" {
  play(() => {
    ((ann, room), bo) = (ann_and_attic(), joined("bo"))
    text = mail_to("ann", () => { _ = offered(bo, room, "06-01", "06-10", 300) })
    expect text.lines().filter(line => not line.is_empty()) == [
      "You have a new offer.",
      "Sunny attic",
      "June 1, 2027 to June 10, 2027",
      "https://app.example/my-rooms/{room}",
    ]
    expect mail_to("bo", () => ann.send(declining(newest_deal(bo)))).contains("was declined")
  })
}

test "whoever cancels a stay, the other is mailed" {
  play(() => {
    ((ann, room), bo) = (ann_and_attic(), joined("bo"))
    for (canceler, other) in [(copy ann, "bo"), (copy bo, "ann")] {
      deal = offered(bo, room, "06-01", "06-10", 300)
      expect mail_to("bo", () => ann.send(accepting(deal))).contains("was accepted")
      expect mail_to(other, () => canceler.send(canceling(deal))).contains("was canceled")
    }
  })
}

test "the mail about an answer has the room and the dates, and nothing else" {
  play(() => {
    ((ann, room), bo) = (ann_and_attic(), joined("bo"))
    [kept, refused] =
      ["06-01", "06-02"].map(from => offered(bo, room, from, "06-10", 300)) else never
    for (call, opening, dates) in [
      (declining(refused), "Your offer was declined.", "June 2, 2027 to June 10, 2027"),
      (accepting(kept), "Your offer was accepted.", "June 1, 2027 to June 10, 2027"),
      (canceling(kept), "A stay was canceled.", "June 1, 2027 to June 10, 2027"),
    ] {
      expect mail_to("bo", () => ann.send(call)).lines().filter(line => not line.is_empty())
        == [opening, "Sunny attic", dates, "https://app.example/my-offers"]
    }
  })
}

test "a guest isn't told of an acceptance after they've been told that it's canceled" {
  play(() => {
    ((ann, room), bo) = (ann_and_attic(), joined("bo"))
    deal = offered(bo, room, "06-01", "06-10", 300)
    wait(10s)
    set_peer("smtp", :down)
    ann.send(accepting(deal))
    wait(10m)

    since = checkpoint()
    set_peer("smtp", :ok)
    ann.send(canceling(deal))
    wait(30m)
    expect last_as_reply(since.outgoing_calls("MAIL bo@example.com")).header("subject")
      == "A stay was canceled"
  })
}

test "however far an offer gets while mail is down, only how it now stands is sent" {
  play(() => {
    ((ann, room), bo) = (ann_and_attic(), joined("bo"))
    set_peer("smtp", :down)
    (deal, status) = (offered(bo, room, "06-01", "06-10", 300), each(state.Status.all))
    if status is :accepted | :canceled { ann.send(accepting(deal)) }
    if status is :canceled { ann.send(canceling(deal)) }
    if status is :declined { ann.send(declining(deal)) }
    if status is :withdrawn { bo.send(withdrawing(deal)) }
    wait(1m)

    since = checkpoint()
    set_peer("smtp", :ok)
    wait(15m)
    sent = since.outgoing_calls("MAIL").map(call => Text(last_as_reply([call]).header("subject")))
    expect sent.join(", ") == match status {
      :waiting => "You have a new offer"
      :accepted => "Your offer was accepted"
      :declined => "Your offer was declined"
      :withdrawn => ""
      :canceled => "A stay was canceled"
    }
  })
}
