// An offer's life. `State.rules` refuses any change to an offer that isn't one of these steps.
import ../share/span
import ./state { Decline, Offer, State, Status }

type Step =
  | make
  | accept
  | accept_counter
  | decline
  | undo_decline
  | withdraw
  | withdraw_declined
  | withdraw_on_disabling
  | cancel

// The last column says that the user is staff, and that the seeker's account is now disabled.
table step_between(
  from: Status?,
  to: Status,
  is_seeker: Bool,
  is_tenant: Bool,
  is_disabling_seeker: Bool,
) -> Step? {
  none            | :waiting   | true | false | _    => :make
  some(:waiting)  | :accepted  | _    | true  | _    => :accept
  some(:waiting)  | :accepted  | true | false | _    => :accept_counter
  some(:waiting)  | :declined  | _    | true  | _    => :decline
  some(:waiting)  | :withdrawn | _    | _     | true => :withdraw_on_disabling
  some(:waiting)  | :withdrawn | true | _     | _    => :withdraw
  some(:declined) | :waiting   | _    | true  | _    => :undo_decline
  some(:declined) | :withdrawn | true | _     | _    => :withdraw_declined
  some(:accepted) | :canceled  | true | _     | _    => :cancel  // but see `is_in_time`
  some(:accepted) | :canceled  | _    | true  | _    => :cancel
  _               | _          | _    | _     | _    => none
}

// Whether the change to this offer is a step in the table, with all else that the step needs.
pub fn allows(
  before: State,
  after: State,
  user_id: Str,
  now: Moment,
  is_disabling_seeker: Bool,
  id: Str,
) -> Bool {
  spec from = before.offers.row(id)?.status

  // Whatever the table says, an offer is accepted only while it's waiting, and only by its tenant
  // unless its seeker takes a counter.
  claim if result and after.offers.row(id) is some(it) and it.status is :accepted {
    from == some(:waiting)
      and (after.rooms.row(it.room_id)?.tenant_id == user_id
        or takes_counter(before, after, user_id, id))
  }

  // Only a decline goes back to waiting, so an accepted stay never gets to where its price could
  // change.
  claim if result and from is not none and after.offers.row(id)?.status == some(:waiting) {
    from == some(:declined) and undoes_decline(before, after, user_id, now, id)
  }

  // Being staff never lets anyone make, accept, decline or cancel an offer, or bring one back.
  claim if result and after.offers.row(id) is some(it) and it.status is not :withdrawn {
    it.seeker_id == user_id or after.rooms.row(it.room_id)?.tenant_id == user_id
  }

  (was, some(offer)) = (before.offers.get(id), after.offers.get(id)) else return false
  tenant_id = after.rooms.get(offer.room_id)?.tenant_id
  step = step_between(
    was?.status,
    offer.status,
    is_seeker: offer.seeker_id == user_id,
    is_tenant: tenant_id == user_id,
    is_disabling_seeker,
  ) else return false

  has_room = tenant_id is not none
  only_status_changes =
    was is some(earlier) and offer == (Offer { ..earlier, status: offer.status })
  match step {
    :make => has_room
    :accept | :decline | :withdraw | :cancel => has_room and only_status_changes
    :withdraw_on_disabling => only_status_changes
    :withdraw_declined => only_status_changes and before.undo_until(id, now) is not none
    :accept_counter => takes_counter(before, after, user_id, id)
    :undo_decline => undoes_decline(before, after, user_id, now, id)
  }
}

// Whether the user is an offer's seeker, and has made it a stay with just the dates and terms of
// its open counter.
pub fn takes_counter(before: State, after: State, user_id: Str, offer_id: Str) -> Bool {
  counter = before.open_counter(offer_id) else return false
  was = before.offers.get(offer_id) else return false
  was.seeker_id == user_id
    and before.tenant_of(offer_id) != user_id
    and after.offers.get(offer_id) == (Offer { ..was, stay: counter.stay, status: :accepted })
    and after.terms.get(offer_id) == counter.terms
}

// Whether an offer has just been declined for the first time, and that's saved with the true time
// and area.
pub fn records_decline(before: State, after: State, now: Moment, offer_id: Str) -> Bool {
  was = before.offers.get(offer_id) else return false
  room = before.rooms.get(was.room_id) else return false
  was.status is :waiting
    and after.offers.get(offer_id)?.status == some(:declined)
    and not before.declines.has(offer_id)
    and after.declines.get(offer_id) == (Decline { at: now, area: room.area })
}

// Whether the user is the tenant, and has used a declined offer's one undo, in time and in the same
// area, to have it wait again just as it was.
pub fn undoes_decline(
  before: State,
  after: State,
  user_id: Str,
  now: Moment,
  offer_id: Str,
) -> Bool {
  was = before.offers.get(offer_id) else return false
  decline = before.declines.get(offer_id) else return false
  was.status is :declined
    and before.tenant_of(offer_id) == user_id
    and not decline.is_undone
    and now < decline.undo_ends()
    and after.rooms.get(was.room_id)?.area == decline.area
    and after.offers.get(offer_id) == (Offer { ..was, status: :waiting })
    and after.terms.get(offer_id) == before.terms.get(offer_id)
    and after.declines.get(offer_id) == (Decline { ..decline, is_undone: true })
    and after.open_counter(offer_id) is none
}

// Whether the user may still touch this offer at all. Once its guest could have moved in, a stay is
// in the tenant's hands.
pub fn is_in_time(db: State, user_id: Str, now: Moment, offer: Offer) -> Bool {
  has_begun = offer.status is :accepted and offer.stay.start <= span.today(now)
  not has_begun or db.rooms.get(offer.room_id)?.tenant_id == user_id
}
