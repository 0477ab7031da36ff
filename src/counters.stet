// Counter-offers. A tenant proposes other dates or another price for a waiting offer, and its
// seeker answers. Each step takes what the person saw, since their screen may be out of date.
import calls { Seen }
import time { Date }
import server/backend { Tx, User }
import server/private_rows { Private }
import ../share/calendar { Calendar, Obstacle }
import ../share/money { Price }
import ../share/span { Span }
import ./access
import ./decisions
import ./offer_mail
import ./offers { Deal }
import ./state { CounterStatus, Note, Offer, SavedCounter, State, Terms, max_counters }

// What the tenant fills in. It's stored as a SavedCounter, which keeps its price and note private.
pub data NewCounter { check_in: Date, check_out: Date, price: Price, note: Note = "" }

// What an open counter proposes, as both sides read it. It's to a counter what a Deal is to an
// offer: all that an answer rests on. `number` tells it from an earlier one that was alike.
pub data CounterProposal { offer_id: Text, number: Int, stay: Span, price: Price, note: Note }

// What a screen is sent. `obstacle` is what would stop the proposal from being accepted now, which
// can come and go while the proposal stays the same.
pub data CounterWithFit { proposal: CounterProposal, obstacle: Obstacle? }

pub fn CounterWithFit.new(proposal: CounterProposal, calendar: Calendar) -> CounterWithFit {
  CounterWithFit { proposal, obstacle: calendar.obstacle_to(proposal.stay) }
}

// This replaces any counter that the offer has.
export mutation send(
  user: User,
  edit db: State,
  edit tx: Tx,
  seen: Seen<Deal>,
  counter: NewCounter,
) {
  claim succeeds == may_counter(old db, user, old tx.now, seen.value, counter)
  claim if succeeds {
    saved_proposal(db, seen.value.id) is some(it)
      and it.number == (old db).counters_sent(seen.value.id) + 1
      and Span.between(counter.check_in, counter.check_out) == it.stay
      and it.price == counter.price
      and it.note == counter.note
  }

  // So it holds no nights, counts in no total, and leaves the offer as it was made.
  claim if succeeds { only_changes_counter(old db, db, seen.value.id) }

  id = seen.value.id
  (offer, room) = decisions.offer_as_seen(db, user, :tenant, seen, needs: :waiting)
  offered = access.terms(db, user, id)
  sent = db.counters_sent(id)
  if sent >= max_counters {
    fail calls.invalid(
      "You've countered this offer {max_counters} times, which is the most allowed."
    )
  }

  stay = offers.stay_between(counter.check_in, counter.check_out)
  if db.calendar_of(offer.room_id, room, tx.now).obstacle_to(stay) is some(obstacle) {
    fail calls.invalid(obstacle.explanation)
  }

  if stay == offer.stay and counter.price == offered.price {
    fail calls.invalid("That's just what was offered. Change the dates or the price, or accept it.")
  }

  db.counters.put(id, SavedCounter {
    number: sent + 1,
    stay,
    terms: Private(offer.seeker_id, Terms { price: counter.price, note: offered.note }),
    tenant_note: Private(offer.seeker_id, counter.note),
  })

  offer_mail.tell(db, edit tx, offer.seeker_id, :countered, id)
}

export mutation take_back(user: User, edit db: State, seen: Seen<CounterProposal>) {
  claim succeeds
    == (tenant_of(old db, seen.value.offer_id) == user.id and is_open(old db, seen.value))
  claim if succeeds {
    only_ends_counter(old db, db, seen.value.offer_id, :called_off)
  }

  id = seen.value.offer_id
  (offer, _) = access.offer(db, user, id, :tenant)
  db.counters.put(id, SavedCounter { ..still_open(db, user, offer, seen), status: :called_off })
}

export mutation accept(user: User, edit db: State, edit tx: Tx, seen: Seen<CounterProposal>) {
  // A counter is accepted just when it's open, is as its seeker saw it, and fits.
  claim succeeds
    == (may_answer(old db, user, seen.value)
      and (old db).offers.row(seen.value.offer_id) is some(was)
      and (old db).is_free(was.room_id, seen.value.stay, span.today(old tx.now)))

  // So a seeker is never left with dates or a price that they didn't see, or with another's note.
  claim if succeeds {
    offers.saved_deal(old db, seen.value.offer_id) is some(was)
      and offers.saved_deal(db, seen.value.offer_id)
        == Deal { ..was, stay: seen.value.stay, price: seen.value.price, status: :accepted }
  }

  claim if succeeds {
    db.offers.differs_only_at(old db.offers, seen.value.offer_id)
      and db.terms.differs_only_at(old db.terms, seen.value.offer_id)
      and identical(db, State { ..old db, offers: db.offers, terms: db.terms })
  }

  id = seen.value.offer_id
  (offer, room) = access.countered_offer(db, user, id)
  counter = still_open(db, user, offer, seen)
  if db.calendar_of(offer.room_id, room, tx.now).obstacle_to(counter.stay) is some(obstacle) {
    fail calls.invalid("That counter-offer wasn't accepted. {obstacle.explanation}")
  }

  agreed = Private(user.id, Terms { ..access.terms(db, user, id), price: seen.value.price })
  if agreed != counter.terms { panic("a counter ends when its offer's note changes") }
  db.offers.put(id, Offer { ..offer, stay: counter.stay, status: :accepted })
  db.terms.put(id, agreed)
  offer_mail.tell(db, edit tx, room.tenant_id, :counter_accepted, id)
}

// This leaves the offer waiting.
export mutation turn_down(user: User, edit db: State, edit tx: Tx, seen: Seen<CounterProposal>) {
  claim succeeds == may_answer(old db, user, seen.value)
  claim if succeeds {
    only_ends_counter(old db, db, seen.value.offer_id, :turned_down)
  }

  id = seen.value.offer_id
  (offer, room) = access.countered_offer(db, user, id)
  db.counters.put(id, SavedCounter { ..still_open(db, user, offer, seen), status: :turned_down })
  offer_mail.tell(db, edit tx, room.tenant_id, :counter_turned_down, id)
}

// Ends an offer's open counter, if it has one.
pub fn call_off(edit db: State, offer_id: Str) {
  if db.open_counter(offer_id) is some(counter) {
    db.counters.put(offer_id, SavedCounter { ..counter, status: :called_off })
  }
}

// Returns the saved counter, if it's open and is the one that was seen.
fn still_open(db: State, user: User, offer: Offer, seen: Seen<CounterProposal>) -> SavedCounter {
  id = seen.value.offer_id
  offers.check_status(offer, :waiting)
  proposal = access.proposal(db, user, id) else fail calls.invalid("That counter-offer has ended.")
  seen.check_unchanged(
    proposal,
    message: "That counter-offer has been replaced. Take another look.",
  )
  db.counters.get(id) else panic("it was just read")
}

// ## What the claims mean

// An offer's open counter, in terms of the saved rows alone.
pub spec fn saved_proposal(db: State, offer_id: Str) -> CounterProposal? {
  (offer, counter) = (try db.offers.row(offer_id), try db.counters.row(offer_id))
  if offer.status is not :waiting or counter.status is not :sent { return none }
  terms = try counter.terms.read(private_rows.read_as(counter.terms.owner))
  note = try counter.tenant_note.read(private_rows.read_as(counter.tenant_note.owner))
  CounterProposal { offer_id, number: counter.number, stay: counter.stay, price: terms.price, note }
}

spec fn is_open(db: State, proposal: CounterProposal) -> Bool {
  saved_proposal(db, proposal.offer_id) == proposal
}

pub spec fn tenant_of(db: State, offer_id: Str) -> Text? {
  offer = try db.offers.row(offer_id)
  db.rooms.row(offer.room_id)?.tenant_id
}

spec fn may_answer(db: State, user: User, proposal: CounterProposal) -> Bool {
  db.offers.row(proposal.offer_id)?.seeker_id == user.id
    and tenant_of(db, proposal.offer_id) is some(tenant_id)
    and tenant_id != user.id
    and is_open(db, proposal)
}

// The five is from NOTES.md, and not from the constant that it checks.
spec fn may_counter(db: State, user: User, now: Moment, deal: Deal, counter: NewCounter) -> Bool {
  offer = db.offers.row(deal.id) else return false
  stay = Span.between(counter.check_in, counter.check_out) else return false
  tenant_of(db, deal.id) == user.id
    and decisions.is_still(:waiting, db, deal)
    and db.counters_sent(deal.id) < 5
    and db.is_free(offer.room_id, stay, span.today(now))
    and (stay != deal.stay or counter.price != deal.price)
}

spec fn only_changes_counter(before: State, after: State, id: Str) -> Bool {
  after.counters.differs_only_at(before.counters, id)
    and identical(after, State { ..before, counters: after.counters })
}

spec fn only_ends_counter(before: State, after: State, id: Str, status: CounterStatus) -> Bool {
  counter = before.counters.row(id) else return false
  after.counters.row(id) == SavedCounter { ..counter, status }
    and only_changes_counter(before, after, id)
}
