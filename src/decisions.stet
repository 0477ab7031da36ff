// Accepting, declining, withdrawing and canceling. Each takes the offer as the person saw it, since
// their screen may be out of date.
import calls { Seen }
import server/backend { Tx, User }
import ../share/span
import ./access
import ./offer_mail
import ./offers { Deal }
import ./state { Offer, State, Status, Terms }

export mutation accept(user: User, edit db: State, edit tx: Tx, seen: Seen<Deal>) {
  // An offer is accepted just when it's as its tenant saw it, and fits.
  claim succeeds
    == (is_tenant_in(old db, user, seen.value)
      and is_still(:waiting, old db, seen.value)
      and fits(old db, seen.value, span.today(old tx.now)))
  claim if succeeds { only_sets_status(old db, db, seen.value.id, :accepted) }

  // So a tenant is never left with a price or a note that they didn't see.
  claim if succeeds {
    db.saved_terms(seen.value.id) == Terms { price: seen.value.price, note: seen.value.note }
  }

  id = seen.value.id
  (offer, room) = access.offer(db, user, id, :tenant)
  check_still(:waiting, seen, Deal(id, offer, access.terms(db, user, id)))
  if db.calendar_of(offer.room_id, room, tx.now).obstacle_to(offer.stay) is some(obstacle) {
    fail calls.invalid("That offer wasn't accepted. {obstacle.explanation}")
  }

  db.offers.put(id, Offer { ..offer, status: :accepted })
  offer_mail.tell(edit tx, offer.seeker_id, :accepted, id)
}

export mutation decline(user: User, edit db: State, edit tx: Tx, seen: Seen<Deal>) {
  claim succeeds
    == (is_tenant_in(old db, user, seen.value) and is_still(:waiting, old db, seen.value))
  claim if succeeds { only_sets_status(old db, db, seen.value.id, :declined) }

  id = seen.value.id
  (offer, _) = access.offer(db, user, id, :tenant)
  check_still(:waiting, seen, Deal(id, offer, access.terms(db, user, id)))
  db.offers.put(id, Offer { ..offer, status: :declined })
  offer_mail.tell(edit tx, offer.seeker_id, :declined, id)
}

export mutation withdraw(user: User, edit db: State, seen: Seen<Deal>) {
  claim succeeds
    == (is_seeker_in(old db, user, seen.value) and is_still(:waiting, old db, seen.value))
  claim if succeeds { only_sets_status(old db, db, seen.value.id, :withdrawn) }

  id = seen.value.id
  (offer, _) = access.offer(db, user, id, :seeker)
  check_still(:waiting, seen, Deal(id, offer, access.terms(db, user, id)))
  db.offers.put(id, Offer { ..offer, status: :withdrawn })
}

export mutation cancel(user: User, edit db: State, edit tx: Tx, seen: Seen<Deal>) {
  spec day = span.today(old tx.now)
  claim succeeds
    == (is_still(:accepted, old db, seen.value)
      and ((is_tenant_in(old db, user, seen.value) and day < seen.value.stay.end)
        or (is_seeker_in(old db, user, seen.value) and day < seen.value.stay.start)))
  claim if succeeds { only_sets_status(old db, db, seen.value.id, :canceled) }

  id = seen.value.id
  (offer, room) = access.offer(db, user, id, :either)
  check_still(:accepted, seen, Deal(id, offer, access.terms(db, user, id)))
  today = span.today(tx.now)
  if offer.stay.has_begun(today) and not access.is_tenant(user, room) {
    fail calls.invalid("It's too late for you to cancel that stay. Contact the tenant.")
  }

  if offer.stay.is_over(today) {
    fail calls.invalid("That stay is over, so it can't be canceled.")
  }

  db.offers.put(id, Offer { ..offer, status: :canceled })
  offer_mail.tell(edit tx, access.other_side(user, offer, room), :canceled, id)
}

pub fn check_still(needed: Status, seen: Seen<Deal>, saved: Deal) {
  saved.check_status(needed)
  seen.check_unchanged(
    saved,
    message: "That offer has changed since you saw it. Take another look.",
  )
}

// ## What the claims mean
// These read the saved rows themselves, so that a slip in access.stet or a calendar can't hide.

spec fn is_tenant_in(db: State, user: User, deal: Deal) -> Bool {
  db.offers.row(deal.id) is some(offer) and db.rooms.row(offer.room_id)?.tenant_id == user.id
}

spec fn is_seeker_in(db: State, user: User, deal: Deal) -> Bool {
  db.offers.row(deal.id) is some(offer)
    and offer.seeker_id == user.id
    and db.rooms.row(offer.room_id) is not none
}

pub spec fn is_still(status: Status, db: State, deal: Deal) -> Bool {
  offers.saved_deal(db, deal.id) == deal and deal.status == status
}

spec fn fits(db: State, deal: Deal, today: Int) -> Bool {
  offer = db.offers.row(deal.id) else return false
  db.is_free(offer.room_id, deal.stay, today)
}

spec fn only_sets_status(before: State, after: State, id: Str, status: Status) -> Bool {
  offer = before.offers.row(id) else return false
  after.offers.row(id) == Offer { ..offer, status }
    and after.offers.differs_only_at(before.offers, id)
    and identical(after, State { ..before, offers: after.offers })
}
