// Scenes read the server's mail through these.
import server/scenarios { Checkpoint, checkpoint, last_as_reply, set_peer, wait }

// `to` is the name before "@example.com". `lines` are the text's, without the blank ones.
pub data Mail { to: Text, subject: Text, lines: List<Text> }

// Everyone's mail, in the order that it was sent.
pub fn mail_since(since: Checkpoint) -> List<Mail> {
  since.outgoing_calls("MAIL").map(call => {
    address = call.text.words().list()[1]  // The text begins "MAIL ann@example.com".
    message = last_as_reply([call])
    Mail {
      to: address.strip_suffix("@example.com") else panic("that's nobody's address"),
      subject: message.header("subject"),
      lines: message.body.lines().filter(line => not line.is_empty()).map(line => Text(line)),
    }
  })
}

// The mail that a step causes, and none from before it.
pub fn mail_from(step: fn()) -> List<Mail> {
  wait(10s)
  since = checkpoint()
  step()
  wait(10s)
  mail_since(since)
}

// Brings back a relay that was down, and returns the mail that goes in that time.
pub fn held_up_mail(within: Duration) -> List<Mail> {
  since = checkpoint()
  set_peer("smtp", :ok)
  wait(within)
  mail_since(since)
}

// The lines of the one mail that was sent, which has to be to that person.
pub fn only_mail_to(name: Str, sent: [Mail]) -> List<Text> {
  expect sent.map(mail => mail.to) == [name]
  copy sent[0].lines
}

pub fn Mail.says(self, words: Str) -> Bool { @lines.any(line => line.contains(words)) }
