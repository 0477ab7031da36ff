// Accepting, declining, withdrawing and canceling. Each takes the offer as the person saw it, since
// their screen may be out of date.
import calls { Seen }
import server/backend { Tx, User }
import ../share/span
import ./access
import ./offer_mail
import ./offers { Deal }
import ./state { Offer, State, Status }

export mutation accept(user: User, edit db: State, edit tx: Tx, seen: Seen<Deal>) {
  id = seen.value.id
  (offer, room) = access.offer(db, user, id, :tenant)
  check_still(:waiting, seen, Deal(id, offer, access.terms(db, user, id)))
  if db.calendar_of(offer.room_id, room, tx.now).obstacle_to(offer.stay) is some(obstacle) {
    fail calls.invalid("That offer wasn't accepted. {obstacle.explanation}")
  }

  db.offers.put(id, Offer { ..offer, status: :accepted })
  offer_mail.tell(edit tx, offer.seeker_id, :accepted, id)
}

export mutation decline(user: User, edit db: State, edit tx: Tx, seen: Seen<Deal>) {
  id = seen.value.id
  (offer, _) = access.offer(db, user, id, :tenant)
  check_still(:waiting, seen, Deal(id, offer, access.terms(db, user, id)))
  db.offers.put(id, Offer { ..offer, status: :declined })
  offer_mail.tell(edit tx, offer.seeker_id, :declined, id)
}

export mutation withdraw(user: User, edit db: State, seen: Seen<Deal>) {
  id = seen.value.id
  (offer, _) = access.offer(db, user, id, :seeker)
  check_still(:waiting, seen, Deal(id, offer, access.terms(db, user, id)))
  db.offers.put(id, Offer { ..offer, status: :withdrawn })
}

export mutation cancel(user: User, edit db: State, edit tx: Tx, seen: Seen<Deal>) {
  id = seen.value.id
  (offer, room) = access.offer(db, user, id, :either)
  check_still(:accepted, seen, Deal(id, offer, access.terms(db, user, id)))
  if offer.stay.is_over(span.today(tx.now)) {
    fail calls.invalid("That stay is over, so it can't be canceled.")
  }

  db.offers.put(id, Offer { ..offer, status: :canceled })
  offer_mail.tell(edit tx, access.other_side(user, offer, room), :canceled, id)
}

fn check_still(needed: Status, seen: Seen<Deal>, saved: Deal) {
  saved.check_status(needed)
  seen.check_unchanged(
    saved,
    message: "That offer has changed since you saw it. Take another look.",
  )
}
