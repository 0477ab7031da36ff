// Tells people by email when they get an offer, a counter or an answer, a decline is undone, or the
// other side of their stay is disabled. No email has a price or a note in it.
import error
import json { Json }
import smtp
import zone
import server/jobs { Queue }
import server/mail
import server/private_rows
import server/saved_state { Tx }
import ../share/span { Span }
import ./mail_settings { Mailer }
import ./state { database, CounterStatus, Offer, State, Status }

pub table News        | subject: Str {
  offered             | "You have a new offer"
  accepted            | "Your offer was accepted"
  declined            | "Your offer was declined"
  waiting_again       | "Your offer is waiting again"
  canceled            | "A stay was canceled"
  countered           | "You have a counter-offer"
  counter_accepted    | "Your counter-offer was accepted"
  counter_turned_down | "Your counter-offer was turned down"
  tenant_disabled     | "Your tenant's account was disabled"
  guest_disabled      | "Your guest's account was disabled"
}

// News is true for as long as its offer has this status.
table News.status(self) -> Status {
  :offered or :waiting_again or :countered or :counter_turned_down => :waiting
  :accepted or :counter_accepted or :tenant_disabled or :guest_disabled => :accepted
  :declined => :declined
  :canceled => :canceled
}

// Some also needs its counter to be the offer's latest, with this status.
table News.counter_status(self) -> CounterStatus? {
  :countered           => :sent
  :counter_turned_down => :turned_down
  else                 => none
}

// An offer can have the same status more than once, so a notice also has how far it had got then:
// its latest counter, if any, and whether it had had its undo. Notices wait in the store, so the
// defaults are for those that an earlier release queued.
data Notice {
  news: News,
  offer_id: Text,
  recipient_id: Text,
  counter_number: Int? = none,
  is_after_undo: Bool = false,
}

Notice is Json { is_saved = true }

fn Notice.new(db: State, news: News, offer_id: Str, recipient_id: Str) -> Notice {
  Notice {
    news,
    offer_id,
    recipient_id,
    counter_number: db.counters.get(offer_id)?.number,
    is_after_undo: db.has_had_undo(offer_id),
  }
}

data Notices {}

Notices is jobs.Queue {
  name = "offer_mail"
  Value = Notice
}

// Call this once `db` has the change. The email goes only if that's saved.
pub fn tell(db: State, edit tx: Tx, recipient_id: Str, news: News, offer_id: Str) {
  notice = Notice(db, news, offer_id, recipient_id)
  Notices {}.add(edit tx, notice.owner(db), notice)
}

// Each job in the queue has an owner. A warning's is the account that it warns of, so that enabling
// that can drop them all.
fn Notice.owner(self, db: State) -> Text {
  warned_of = match @news {
    :tenant_disabled => db.tenant_of(@offer_id)
    :guest_disabled => db.offers.get(@offer_id)?.seeker_id
    else => return @recipient_id
  }

  warnings_of(warned_of else panic("offers and rooms are never removed"))
}

fn warnings_of(account_id: Str) -> Text { "warnings of {account_id}" }

// Checking the account as each warning is sent wouldn't do, since it may have been disabled again.
pub fn drop_warnings(edit tx: Tx, enabled_id: Str) {
  Notices {}.remove_for(edit tx, warnings_of(enabled_id))
}

// Runs until the server stops. Without the settings for mail, the notices are dropped, and
// account_mail.stet logs why.
pub fn send_notices() {
  claim never uses private_rows.read_as  // so it can't look up a price or a note

  settings = some((mail_settings.mailer(), mail_settings.site_url())) catch _ { none }
  Notices {}.run_calls(database, :one_peer, job => {
    if settings is some((mailer, site_url)) { send(mailer, site_url, job.value) }
  })
}

// If this fails, it's called again later.
fn send(mailer: Mailer, site_url: Href, notice: Notice) {
  // Retries come in any order, so old news could arrive last and be believed.
  offer = database.state().offers.get(notice.offer_id) else panic("offers are never removed")
  stay = current_stay(database.state(), notice, offer) else return

  recipient = database.members().get(notice.recipient_id) else return
  if recipient.disabled { return }
  address = smtp.Address.parse_international(recipient.name)
    else fail jobs.give_up(error.other("bad address"))
  message = smtp.Mail {
    sender: smtp.Mailbox { name: "Fill My Empty Summer", address: mailer.sender },
    to: [smtp.Mailbox { name: "", address }],
    subject: notice.news.subject,
    text: text_of(database.state(), site_url, notice, offer, stay),
  }

  with mail.Transport = mailer.relay { jobs.require_sent(mail.try_send("", message)) }
}

// The dates that the notice is about, or none if it's no longer true.
fn current_stay(db: State, notice: Notice, offer: Offer) -> Span? {
  if offer.status != notice.news.status() { return none }
  if db.has_had_undo(notice.offer_id) != notice.is_after_undo { return none }
  status = notice.news.counter_status() else return offer.stay
  counter = db.counters.get(notice.offer_id) else panic("counters are never removed")
  if counter.number == notice.counter_number and counter.status == status {
    counter.stay
  } else {
    none
  }
}

fn text_of(db: State, site_url: Href, notice: Notice, offer: Offer, stay: Span) -> Text {
  room = db.rooms.get(offer.room_id) else panic("rooms are never removed")
  link: Href = if notice.recipient_id == room.tenant_id {
    "{site_url}/my-rooms/{offer.room_id}"
  } else {
    "{site_url}/my-offers"
  }

  days = [stay.check_in(), stay.check_out()]
  dates = days.map(day => zone.format("%B %-d, %Y", day.start_of_day())).join(" to ")
  advice = advice_on(db, notice, Clock.now()).map(it => "{it}\n\n") else ""
  "{notice.news.subject}.\n\n{room.title}\n{dates}\n\n{advice}{link}\n"
}

// This is worked out as the mail goes, since a decline may have become final while it was held up.
fn advice_on(db: State, notice: Notice, now: Moment) -> Text? {
  match notice.news {
    :tenant_disabled => "Hold any payment for this stay."
    :declined => {
      until = zone.format("%H:%M UTC on %B %-d, %Y", try db.undo_until(notice.offer_id, now))
      "The tenant can undo this until {until}, so your offer can come back and be accepted. Withdraw it if you no longer want it."
    }
    else => none
  }
}
