// What a seeker does with their own offers. No answer or refusal here depends on anyone else's
// price.
import calls { Edit }
import time { Date }
import server/backend { Now, Tx, User }
import server/private_rows { Private }
import ../share/calendar { Calendar, Obstacle }
import ../share/money { Price }
import ../share/span { Span }
import ./access { MadeOffer }
import ./account
import ./counters { CounterWithFit }
import ./offer_mail
import ./state { Note, Offer, SavedCounter, State, Status, Terms }

const max_offers_per_seeker = 10
const max_open_offers = 200
const max_waiting_offers = 500

// All that a decision about an offer rests on. The page sends it back as the person saw it.
pub data Deal { key id: Text, stay: Span, price: Price, note: Note, status: Status }

// `obstacle` is what would stop the offer from being accepted now, if it's waiting. `undo_until`
// is when a decline becomes final, for as long as the offer can come back.
pub data OwnOffer {
  deal: Deal,
  room_id: Text,
  room_title: Text,
  is_room_taken_down: Bool,
  tenant_name: Text,
  obstacle: Obstacle?,
  may_cancel: Bool,
  counter: CounterWithFit?,
  undo_until: Moment?,
}

pub data NewOffer { check_in: Date, check_out: Date, price: Price, note: Note = "" }
pub data PriceAndNote { price: Price, note: Note }

pub fn Deal.new(id: Str, offer: Offer, terms: Terms) -> Deal {
  Deal { id, stay: offer.stay, price: terms.price, note: terms.note, status: offer.status }
}

// Whatever a seeker can change is in the Deal, so a decision that missed the change is refused.
pub proof fn a_deal_has_all_the_terms(id: Str, offer: Offer, seen: Terms, saved: Terms) {
  claim if Deal(id, offer, seen) == Deal(id, offer, saved) { seen == saved }
}

// What's saved under an offer's id, for claims to compare a Deal with.
pub spec fn saved_deal(db: State, id: Str) -> Deal? {
  (offer, terms) = (try db.offers.row(id), try db.saved_terms(id))
  Deal { id, stay: offer.stay, price: terms.price, note: terms.note, status: offer.status }
}

pub fn check_status(offer: Offer, needed: Status) {
  if offer.status != needed { fail calls.invalid(explain(offer.status, needed)) }
}

table explain(status: Status, needed: Status) -> Str {
  :waiting   | :declined => "That offer is already waiting."
  :waiting   | _         => "That offer hasn't been accepted."
  :accepted  | _         => "That offer has already been accepted."
  :declined  | _         => "That offer has been declined."
  :withdrawn | _         => "That offer has been withdrawn."
  :canceled  | _         => "That stay has been canceled."
}

// Gives the newest first.
export query mine(user: User, db: State, now: Now) -> List<OwnOffer> {
  claim succeeds and every id: Text {
    (db.offers.row(id)?.seeker_id == user.id) == any it in result { it.deal.id == id }
  }

  claim succeeds and every it in result { saved_deal(db, it.deal.id) == it.deal }
  claim succeeds and every it in result {
    it.counter?.proposal == counters.saved_proposal(db, it.deal.id)
  }

  claim succeeds and every it in result { it.undo_until == db.can_come_back_until(it.deal.id, now) }

  access.own_offers(db, user).map(made => own_offer(db, now, made))
}

fn own_offer(db: State, now: Moment, made: MadeOffer) -> OwnOffer {
  MadeOffer { deal, room_id, room, counter } = made
  calendar = db.calendar_of(room_id, room, now)
  OwnOffer {
    deal,
    room_id,
    room_title: room.title,
    is_room_taken_down: room.is_taken_down,
    tenant_name: account.name_of(db, room.tenant_id),
    obstacle: if deal.status is :waiting { calendar.obstacle_to(deal.stay) } else { none },
    may_cancel: deal.status is :accepted and not deal.stay.has_begun(calendar.today),
    counter: counter.map(proposal => CounterWithFit(proposal, calendar)),
    undo_until: db.undo_until(deal.id, now),
  }
}

// Returns the new offer's id.
export mutation make(
  user: User,
  edit db: State,
  edit tx: Tx,
  room_id: Text,
  offer: NewOffer,
) -> Text {
  claim succeeds == may_offer(old db, user, old tx.now, room_id, offer)
  claim if succeeds {
    (old db).offers.row(result) is none
      and Span.between(offer.check_in, offer.check_out) is some(wanted)
      and db.offers.row(result)
        == Offer { room_id, seeker_id: user.id, stay: wanted, status: :waiting }
      and db.saved_terms(result) == Terms { price: offer.price, note: offer.note }
  }

  claim if succeeds {
    db.offers.differs_only_at(old db.offers, result)
      and db.terms.differs_only_at(old db.terms, result)
      and identical(db, State { ..old db, offers: db.offers, terms: db.terms })
  }

  room = access.room_to_offer_for(db, user, room_id)
  stay = stay_between(offer.check_in, offer.check_out)
  calendar = db.calendar_of(room_id, room, tx.now)
  if calendar.obstacle_to(stay) is some(obstacle) { fail calls.invalid(obstacle.explanation) }
  check_limits(db.offers_in(room_id), calendar, user.id, stay)

  id = tx.new_id()
  db.offers.insert(id, Offer { room_id, seeker_id: user.id, stay })
  db.terms.insert(id, Private(user.id, Terms { price: offer.price, note: offer.note }))
  offer_mail.tell(db, edit tx, room.tenant_id, :offered, id)
  id
}

export mutation revise(
  user: User,
  edit db: State,
  id: Text,
  change: Edit<PriceAndNote>,
) -> PriceAndNote {
  claim if succeeds {
    (old db).saved_terms(id) is some(was)
      and result == change.over(PriceAndNote { price: was.price, note: was.note })
      and db.saved_terms(id) == Terms { price: result.price, note: result.note }
  }

  claim if succeeds {
    db.terms.differs_only_at(old db.terms, id)
      and db.counters.differs_only_at(old db.counters, id)
      and identical(db, State { ..old db, terms: db.terms, counters: db.counters })
  }

  // Its counter ends just if something changed.
  claim if succeeds {
    if db.saved_terms(id) != (old db).saved_terms(id) and (old db).open_counter(id) is some(was) {
      db.counters.row(id) == SavedCounter { ..was, status: :called_off }
    } else {
      db.counters.row(id) == (old db).counters.row(id)
    }
  }

  (offer, _) = access.offer(db, user, id, :seeker)
  check_status(offer, :waiting)
  saved = access.terms(db, user, id)
  revised = change.over(PriceAndNote { price: saved.price, note: saved.note })
  db.terms.put(id, Private(user.id, Terms { price: revised.price, note: revised.note }))
  if revised.price != saved.price or revised.note != saved.note { counters.call_off(edit db, id) }
  revised
}

pub fn stay_between(check_in: Date, check_out: Date) -> Span {
  Span.between(check_in, check_out)
    else fail calls.invalid("Choose a day after the check-in.", field: "check_out")
}

// The limits keep one person from flooding a tenant, and a room's plan quick to work out.
fn check_limits(earlier: [Offer], calendar: Calendar, seeker_id: Str, stay: Span) {
  claim succeeds == is_within_limits(earlier, calendar, seeker_id, stay)

  if has_offer_waiting(earlier, seeker_id, stay) {
    fail calls.invalid("You already have an offer for those dates. Change its price instead.")
  }

  if earlier.count(offer => offer.seeker_id == seeker_id) >= max_offers_per_seeker {
    fail calls.invalid(
      "You've made {max_offers_per_seeker} offers for this room, which is the most allowed."
    )
  }

  check_room_takes_more(earlier, calendar)
}

pub fn has_offer_waiting(earlier: [Offer], seeker_id: Str, stay: Span) -> Bool {
  earlier.any(
    offer => offer.seeker_id == seeker_id and offer.status is :waiting and offer.stay == stay
  )
}

pub fn check_room_takes_more(earlier: [Offer], calendar: Calendar) {
  claim succeeds == takes_more(earlier, calendar)

  // Whatever is canceled or edited later, a plan has at most 500 offers to weigh, with one more.
  claim every later: Calendar {
    if succeeds and later.today >= calendar.today { earlier.count(it => it.is_open(later)) < 500 }
  }

  open = earlier.count(offer => offer.is_open(calendar))
  waiting = earlier.count(offer => offer.status is :waiting and offer.stay.start >= calendar.today)
  if open >= max_open_offers or waiting >= max_waiting_offers {
    fail calls.invalid(
      "This room has all the offers it can take. Try again once some are answered."
    )
  }
}

// ## What the claims mean

spec fn may_offer(db: State, user: User, now: Moment, room_id: Str, offer: NewOffer) -> Bool {
  room = db.rooms.row(room_id) else return false
  stay = Span.between(offer.check_in, offer.check_out) else return false
  room.is_listed
    and room.tenant_id != user.id
    and db.is_free(room_id, stay, span.today(now))
    and is_within_limits(db.offers_in(room_id), db.calendar_of(room_id, room, now), user.id, stay)
}

// The numbers are from NOTES.md, and not from the constants that they check.
spec fn is_within_limits(earlier: [Offer], calendar: Calendar, seeker_id: Str, stay: Span) -> Bool {
  earlier.count(it => it.seeker_id == seeker_id) < 10
    and takes_more(earlier, calendar)
    and not any it in earlier {
      it.seeker_id == seeker_id and it.status is :waiting and it.stay == stay
    }
}

pub spec fn takes_more(earlier: [Offer], calendar: Calendar) -> Bool {
  earlier.count(it => it.status is :waiting and calendar.has_room_for(it.stay)) < 200
    and earlier.count(it => it.status is :waiting and calendar.today <= it.stay.start) < 500
}
