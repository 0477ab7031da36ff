// Tells people by email when they get an offer or an answer. No email has a price in it.
import error
import json { Json }
import smtp
import zone
import server/jobs { Queue }
import server/mail
import server/private_rows
import server/saved_state { Tx }
import ./mail_settings { Mailer }
import ./state { database, Offer, State, Status }

pub table News | subject: Str {
  offered      | "You have a new offer"
  accepted     | "Your offer was accepted"
  declined     | "Your offer was declined"
  canceled     | "A stay was canceled"
}

// News is true for as long as its offer has this status.
table News.status(self) -> Status {
  :offered  => :waiting
  :accepted => :accepted
  :declined => :declined
  :canceled => :canceled
}

data Notice { news: News, offer_id: Text, recipient_id: Text }

Notice is Json { is_saved = true }

data Notices {}

Notices is jobs.Queue {
  name = "offer_mail"
  Value = Notice
}

// The email goes only if this change is saved.
pub fn tell(edit tx: Tx, recipient_id: Str, news: News, offer_id: Str) {
  Notices {}.add(edit tx, recipient_id, Notice { news, offer_id, recipient_id })
}

// Runs until the server stops. Without the settings for mail, the notices are dropped, and
// account_mail.stet logs why.
pub fn send_notices() {
  claim never uses private_rows.read_as  // so it can't look up a price or a note

  settings = some((mail_settings.mailer(), mail_settings.site_url())) catch _ { none }
  Notices {}.run_calls(database, :one_peer, job => {
    if settings is some((mailer, site_url)) { send(mailer, site_url, job.value) }
  })
}

// If this fails, it's called again later.
fn send(mailer: Mailer, site_url: Href, notice: Notice) {
  // Retries come in any order, so old news could arrive last and be believed.
  offer = database.state().offers.get(notice.offer_id) else panic("offers are never removed")
  if offer.status != notice.news.status() { return }

  recipient = database.members().get(notice.recipient_id) else return
  if recipient.disabled { return }
  address = smtp.Address.parse_international(recipient.name)
    else fail jobs.give_up(error.other("bad address"))
  message = smtp.Mail {
    sender: smtp.Mailbox { name: "Fill My Empty Summer", address: mailer.sender },
    to: [smtp.Mailbox { name: "", address }],
    subject: notice.news.subject,
    text: text_of(database.state(), site_url, notice, offer),
  }

  with mail.Transport = mailer.relay { jobs.require_sent(mail.try_send("", message)) }
}

fn text_of(db: State, site_url: Href, notice: Notice, offer: Offer) -> Text {
  room = db.rooms.get(offer.room_id) else panic("rooms are never removed")
  link: Href = if notice.recipient_id == room.tenant_id {
    "{site_url}/my-rooms/{offer.room_id}"
  } else {
    "{site_url}/my-offers"
  }

  days = [offer.stay.check_in(), offer.stay.check_out()]
  dates = days.map(day => zone.format("%B %-d, %Y", day.start_of_day())).join(" to ")
  "{notice.news.subject}.\n\n{room.title}\n{dates}\n\n{link}\n"
}
