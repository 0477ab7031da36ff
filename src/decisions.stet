// Accepting, declining, undoing a decline, withdrawing and canceling. Each takes the offer as the
// person saw it, since their screen may be out of date.
import calls { Seen }
import json { Json }
import server/backend { Tx, User }
import ../share/money { Price }
import ../share/span { Span }
import ./access { Side }
import ./counters
import ./offer_mail
import ./offers { Deal }
import ./state { Decline, Note, Offer, Room, SavedCounter, State, Status, Terms }

export mutation accept(user: User, edit db: State, edit tx: Tx, seen: Seen<Deal>) {
  // An offer is accepted just when it's as its tenant saw it, and fits.
  claim succeeds
    == (is_tenant_in(old db, user, seen.value.id)
      and is_still(:waiting, old db, seen.value)
      and fits(old db, seen.value, span.today(old tx.now)))
  claim if succeeds { only_sets_status(old db, db, seen.value.id, :accepted) }

  // So a tenant is never left with a price or a note that they didn't see.
  claim if succeeds {
    db.saved_terms(seen.value.id) == Terms { price: seen.value.price, note: seen.value.note }
  }

  id = seen.value.id
  (offer, room) = offer_as_seen(db, user, :tenant, seen, needs: :waiting)
  if db.calendar_of(offer.room_id, room, tx.now).obstacle_to(offer.stay) is some(obstacle) {
    fail calls.invalid("That offer wasn't accepted. {obstacle.explanation}")
  }

  db.offers.put(id, Offer { ..offer, status: :accepted })
  offer_mail.tell(db, edit tx, offer.seeker_id, :accepted, id)
}

pub type Promise = one_undo | no_undo

// `promised` is what the tenant was last told of undoing this decline.
export mutation decline(
  user: User,
  edit db: State,
  edit tx: Tx,
  seen: Seen<Deal>,
  promised: Promise,
) {
  claim succeeds
    == (is_tenant_in(old db, user, seen.value.id)
      and is_still(:waiting, old db, seen.value)
      and (promised is :no_undo or (old db).declines.row(seen.value.id) is none))
  claim if succeeds { only_declines(old db, db, seen.value.id, old tx.now) }

  // A tenant who was promised an undo has one, for the whole 24 hours.
  claim if succeeds and promised is :one_undo {
    db.can_come_back_until(seen.value.id, old tx.now) == old tx.now + 24h
  }

  id = seen.value.id
  (offer, room) = offer_as_seen(db, user, :tenant, seen, needs: :waiting)
  is_first = not db.declines.has(id)
  if promised is :one_undo and not is_first {
    fail calls.invalid("That offer has had its one undo, so this decline would be final.")
      .with_code("no_undo_left")
  }

  db.offers.put(id, Offer { ..offer, status: :declined })
  if is_first {
    db.declines.insert(id, Decline { at: tx.now, area: room.area })
  }

  offer_mail.tell(db, edit tx, offer.seeker_id, :declined, id)
}

// The offer needn't fit, since one that doesn't is just ruled out.
export mutation undo_decline(user: User, edit db: State, edit tx: Tx, seen: Seen<Deal>) {
  claim succeeds
    == (is_tenant_in(old db, user, seen.value.id)
      and is_still(:declined, old db, seen.value)
      and may_wait_again(old db, old tx, seen.value.id))
  claim if succeeds { only_undoes(old db, db, seen.value.id) }

  // So it books nothing, and the offer has the dates, price and note that it had.
  claim if succeeds {
    offers.saved_deal(db, seen.value.id) == Deal { ..seen.value, status: :waiting }
  }

  id = seen.value.id
  (offer, room) = offer_as_seen(db, user, :tenant, seen, needs: :declined)
  declined = db.declines.get(id) else fail calls.invalid(too_late)
  if declined.is_undone {
    fail calls.invalid("That offer has already had its one undo.")
  }

  if tx.now >= declined.undo_ends() { fail calls.invalid(too_late) }
  if room.area != declined.area {
    fail calls.invalid(
      "That offer was for a room in “{declined.area}”. You can't undo the decline while the area is different."
    )
  }

  if tx.members.get(offer.seeker_id)?.disabled == true {
    fail calls.invalid("That seeker's account is disabled, so their offer can't come back.")
  }

  received = db.offers_in(offer.room_id)
  if offers.has_offer_waiting(received, offer.seeker_id, offer.stay) {
    fail calls.invalid("That seeker has another offer waiting for the same dates.")
  }

  offers.check_room_takes_more(received, db.calendar_of(offer.room_id, room, tx.now))
  db.offers.put(id, Offer { ..offer, status: :waiting })
  db.declines.put(id, Decline { ..declined, is_undone: true })

  // A counter that the decline ended would otherwise be open again.
  counters.call_off(edit db, id)
  offer_mail.tell(db, edit tx, offer.seeker_id, :waiting_again, id)
}

const too_late = "It's too late to undo that decline."

// All that a withdrawal rests on. Unlike a Deal it has no status, so neither a decline nor its undo
// gets in the seeker's way.
pub data Withdrawal { key id: Text, stay: Span, price: Price, note: Note }

// A page from an earlier release sends the whole Deal.
pub Withdrawal is Json { removed = ["status"] }

export mutation withdraw(user: User, edit db: State, edit tx: Tx, seen: Seen<Withdrawal>) {
  claim succeeds
    == (is_seeker_in(old db, user, seen.value.id)
      and (is_to_withdraw(:waiting, old db, seen.value)
        or (is_to_withdraw(:declined, old db, seen.value)
          and (old db).can_come_back_until(seen.value.id, old tx.now) is not none)))
  claim if succeeds { only_sets_status(old db, db, seen.value.id, :withdrawn) }

  // A seeker can get out of any offer that its tenant could still book.
  claim if is_seeker_in(old db, user, seen.value.id) {
    is_waiting = is_to_withdraw(:waiting, old db, seen.value)
    is_declined = is_to_withdraw(:declined, old db, seen.value)
    if is_waiting or (is_declined and may_wait_again(old db, old tx, seen.value.id)) { succeeds }
  }

  id = seen.value.id
  (offer, _) = access.offer(db, user, id, :seeker)
  if db.undo_until(id, tx.now) is none { offers.check_status(offer, :waiting) }
  Terms { price, note } = access.terms(db, user, id)
  seen.check_unchanged(Withdrawal { id, stay: offer.stay, price, note }, message: has_changed)
  db.offers.put(id, Offer { ..offer, status: :withdrawn })
}

export mutation cancel(user: User, edit db: State, edit tx: Tx, seen: Seen<Deal>) {
  spec day = span.today(old tx.now)
  claim succeeds
    == (is_still(:accepted, old db, seen.value)
      and ((is_tenant_in(old db, user, seen.value.id) and day < seen.value.stay.end)
        or (is_seeker_in(old db, user, seen.value.id) and day < seen.value.stay.start)))
  claim if succeeds { only_sets_status(old db, db, seen.value.id, :canceled) }

  id = seen.value.id
  (offer, room) = offer_as_seen(db, user, :either, seen, needs: :accepted)
  today = span.today(tx.now)
  if offer.stay.has_begun(today) and not access.is_tenant(user, room) {
    fail calls.invalid("It's too late for you to cancel that stay. Contact the tenant.")
  }

  if offer.stay.is_over(today) {
    fail calls.invalid("That stay is over, so it can't be canceled.")
  }

  db.offers.put(id, Offer { ..offer, status: :canceled })
  offer_mail.tell(db, edit tx, access.other_side(user, offer, room), :canceled, id)
}

// Returns the offer and its room, if the user is on that side of it, it has the status that the
// step needs, and it's still just as they saw it.
pub fn offer_as_seen(
  db: State,
  user: User,
  side: Side,
  seen: Seen<Deal>,
  needs: Status,
) -> (Offer, Room) {
  id = seen.value.id
  (offer, room) = access.offer(db, user, id, side)
  offers.check_status(offer, needs)
  seen.check_unchanged(Deal(id, offer, access.terms(db, user, id)), message: has_changed)
  (offer, room)
}

const has_changed = "That offer has changed since you saw it. Take another look."

// ## What the claims mean
// These read the saved rows themselves, so that a slip in access.stet or a calendar can't hide.

spec fn is_tenant_in(db: State, user: User, id: Str) -> Bool {
  db.offers.row(id) is some(offer) and db.rooms.row(offer.room_id)?.tenant_id == user.id
}

spec fn is_seeker_in(db: State, user: User, id: Str) -> Bool {
  db.offers.row(id) is some(offer)
    and offer.seeker_id == user.id
    and db.rooms.row(offer.room_id) is not none
}

pub spec fn is_still(status: Status, db: State, deal: Deal) -> Bool {
  offers.saved_deal(db, deal.id) == deal and deal.status == status
}

spec fn is_to_withdraw(status: Status, db: State, seen: Withdrawal) -> Bool {
  Withdrawal { id, stay, price, note } = seen
  offers.saved_deal(db, id) == Deal { id, stay, price, note, status }
}

spec fn fits(db: State, deal: Deal, today: Int) -> Bool {
  offer = db.offers.row(deal.id) else return false
  db.is_free(offer.room_id, deal.stay, today)
}

spec fn only_sets_status(before: State, after: State, id: Str, status: Status) -> Bool {
  offer = before.offers.row(id) else return false
  after.offers.row(id) == Offer { ..offer, status }
    and after.offers.differs_only_at(before.offers, id)
    and identical(after, State { ..before, offers: after.offers })
}

// Only an offer's first decline is recorded, so a second can't earn it another undo.
spec fn only_declines(before: State, after: State, id: Str, now: Moment) -> Bool {
  offer = before.offers.row(id) else return false
  room = before.rooms.row(offer.room_id) else return false
  first = before.declines.row(id) else Decline { at: now, area: room.area, is_undone: false }
  after.declines.row(id) == first
    and after.declines.differs_only_at(before.declines, id)
    and only_sets_status(State { ..before, declines: after.declines }, after, id, :declined)
}

// The 24 hours are from NOTES.md, and not from the constant that they check.
spec fn may_wait_again(db: State, tx: Tx, id: Str) -> Bool {
  (some(offer), some(declined)) = (db.offers.row(id), db.declines.row(id)) else return false
  room = db.rooms.row(offer.room_id) else return false
  tx.now < declined.at + 24h
    and not declined.is_undone
    and room.area == declined.area
    and tx.members.get(offer.seeker_id)?.disabled != true
    and not (any other_id: Text {
      db.offers.row(other_id) == Offer { ..offer, status: :waiting }
    })
    and offers.takes_more(db.offers_in(offer.room_id), db.calendar_of(offer.room_id, room, tx.now))
}

// The offer waits, its undo is spent, and a counter that it had is over but still counts.
spec fn only_undoes(before: State, after: State, id: Str) -> Bool {
  declined = before.declines.row(id) else return false
  is_counter_over = if before.counters.row(id) is some(was) and was.status is :sent {
    after.counters.row(id) == SavedCounter { ..was, status: :called_off }
  } else {
    after.counters.row(id) == before.counters.row(id)
  }

  rest = State { ..before, declines: after.declines, counters: after.counters }
  after.declines.row(id) == Decline { ..declined, is_undone: true }
    and after.declines.differs_only_at(before.declines, id)
    and is_counter_over
    and after.counters.differs_only_at(before.counters, id)
    and only_sets_status(rest, after, id, :waiting)
}
