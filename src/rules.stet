// The tests that `State.rules` and `State.invariants` put every change through.
import ../share/span
import ./counters
import ./state { Decline, Offer, Room, SavedCounter, State }

// Whether the user may turn the room `was` into `now`. Either is none if the row isn't there. All
// that staff can do to someone else's room is take it down, or lift that.
pub fn may_change_room(user_id: Str, is_staff: Bool, was: Room?, now: Room?) -> Bool {
  room = now else return false
  earlier = was else return room.tenant_id == user_id
  (earlier.tenant_id == user_id and room.tenant_id == user_id)
    or (is_staff and room == (Room { ..earlier, is_listed: false, is_taken_down: true }))
    or (is_staff and room == (Room { ..earlier, is_taken_down: false }))
}

// A guest gets the room that they booked: its title and area change only once every stay is over.
pub fn keeps_booked_room(db: State, time: Moment, id: Str, was: Room?, now: Room?) -> Bool {
  is_same = was?.title == now?.title and was?.area == now?.area
  if was is none or is_same { return true }
  accepted = db.offers.all_with_key(it => it.accepted_in, id).values()
  accepted.all(offer => offer.stay.end <= span.today(time))
}

// Every search reads all the rooms on the board, so one account mustn't be able to add many.
pub const max_current_rooms = 20

// A tenant who was over the limit before it was set can still edit the rooms that they have.
pub fn keeps_room_limit(after: State, time: Moment, was: Room?, now: Room?) -> Bool {
  room = now else return true
  is_added = room.is_current(time) and was?.is_current(time) != true
  not is_added or after.current_room_count(room.tenant_id, time) <= max_current_rooms
}

// Whether the user may make `now` an offer's latest counter. One that has been sent can only end,
// and the next has to have the next number, so a number always stands for the same proposal.
// `is_disabling` says that the user is staff, and that the tenant's account is now disabled.
pub fn may_change_counter(
  before: State,
  user_id: Str,
  is_disabling: Bool,
  offer_id: Str,
  now: SavedCounter?,
) -> Bool {
  counter = now else return false
  offer = before.offers.get(offer_id) else return false
  is_seeker = offer.seeker_id == user_id
  is_tenant = before.tenant_of(offer_id) == user_id
  was_sent = before.counters.get(offer_id) == (SavedCounter { ..counter, status: :sent })
  was_open = was_sent and offer.status is :waiting
  match counter.status {
    :sent => is_tenant
      and offer.status is :waiting
      and counter.number == before.counters_sent(offer_id) + 1
      and counter.terms.owner == offer.seeker_id
      and counter.tenant_note.owner == offer.seeker_id
    :turned_down => was_open and is_seeker
    :called_off => (was_open and (is_tenant or is_seeker or is_disabling))
      or (was_sent and offer.status is :declined and is_tenant)  // so that an undo can't reopen it
  }
}

// An accepted offer has to be within its room's dates, and apart from the other accepted ones.
pub fn stay_fits(db: State, offer_id: Str) -> Bool {
  claim result == is_clear(db, offer_id)

  offer = db.offers.get(offer_id) else return true
  if offer.status is not :accepted { return true }
  room = db.rooms.get(offer.room_id) else return false
  accepted = db.offers.all_with_key(it => it.accepted_in, offer.room_id).to_list()
  room.empty.covers(offer.stay)
    and accepted.all(
      ((id, other)) => id == offer_id or offer.stay.is_apart_from(other.stay, room.cleaning_days)
    )
}

pub fn stays_fit_in(db: State, room_id: Str) -> Bool {
  claim result == every id: Text {
    if accepted_offer(db, id) is some(offer) and offer.room_id == room_id { is_clear(db, id) }
  }

  db.offers.all_with_key(it => it.accepted_in, room_id).keys().all(id => stay_fits(db, id))
}

// What those tests add up to, for every room and every pair of stays.
pub spec fn has_no_clashes(db: State) -> Bool {
  every id: Text { is_clear(db, id) }
}

spec fn is_clear(db: State, id: Str) -> Bool {
  offer = accepted_offer(db, id) else return true
  room = db.rooms.row(offer.room_id) else return false
  room.empty.covers(offer.stay) and every other_id: Text {
    if other_id != id and accepted_offer(db, other_id) is some(other) {
      other.room_id != offer.room_id or offer.stay.is_apart_from(other.stay, room.cleaning_days)
    }
  }
}

spec fn accepted_offer(db: State, id: Str) -> Offer? {
  if db.offers.row(id) is some(offer) and offer.status is :accepted { offer } else { none }
}

pub proof fn a_new_server_has_no_clashes() { claim has_no_clashes(State {}) }

pub fn has_terms(db: State, offer_id: Str) -> Bool {
  db.terms.get(offer_id)?.owner == db.offers.get(offer_id)?.seeker_id
}

pub spec fn has_all_terms(db: State) -> Bool {
  every id: Text {
    if db.offers.row(id) is some(offer) { db.terms.row(id)?.owner == offer.seeker_id }
  }
}

pub proof fn a_new_server_has_all_terms() { claim has_all_terms(State {}) }

pub spec fn has_readable_counters(db: State) -> Bool {
  every id: Text {
    if db.counters.row(id) is some(counter) {
      db.offers.row(id)?.seeker_id == counter.terms.owner
        and counter.terms.owner == counter.tenant_note.owner
    }
  }
}

pub proof fn a_new_server_has_readable_counters() { claim has_readable_counters(State {}) }

// A stay is either the seeker's offer as it stood, which the tenant took, or the tenant's open
// counter, which the seeker took. From then on its dates and terms are fixed.
pub spec fn books_only_what_was_agreed(before: State, after: State, user_id: Str) -> Bool {
  every id: Text {
    if accepted_offer(after, id) is some(booked) { was_agreed(before, after, user_id, id, booked) }
  }
}

spec fn was_agreed(before: State, after: State, user_id: Str, id: Str, booked: Offer) -> Bool {
  was = before.offers.row(id) else return false
  is_as_it_was = booked.stay == was.stay and after.saved_terms(id) == before.saved_terms(id)
  if was.status is :accepted { return is_as_it_was }
  if counters.tenant_of(before, id) == user_id { return was.status is :waiting and is_as_it_was }
  was.seeker_id == user_id
    and counters.saved_proposal(before, id) is some(proposal)
    and booked.stay == proposal.stay
    and after.saved_terms(id)?.price == proposal.price
}

// A counter that's open either was already, just as it is, or has only now been sent.
pub spec fn reopens_no_counter(before: State, after: State) -> Bool {
  every id: Text {
    if before.offers.row(id) is not none and counters.saved_proposal(after, id) is some(open) {
      counters.saved_proposal(before, id) == open or open.number > before.counters_sent(id)
    }
  }
}

// Once it's withdrawn, an offer never changes again, and so is never booked.
pub spec fn keeps_withdrawals(before: State, after: State) -> Bool {
  every id: Text {
    if before.offers.row(id) is some(was) and was.status is :withdrawn {
      after.offers.row(id) == was
    }
  }
}

// An offer that has ended keeps its dates, price and note, and is never booked in that change. Only
// its tenant brings one back, only from a decline, and only once. Until then its seeker can
// withdraw it.
pub spec fn revives_only_by_undo(before: State, after: State, user_id: Str, time: Moment) -> Bool {
  every id: Text {
    if before.offers.row(id) is some(was) and was.status is :declined | :withdrawn | :canceled {
      after.saved_terms(id) == before.saved_terms(id)
        and (after.offers.row(id) == was
          or was_undone(before, after, user_id, time, id, was)
          or (was.seeker_id == user_id
            and before.can_come_back_until(id, time) is not none
            and after.offers.row(id) == Offer { ..was, status: :withdrawn }))
    }
  }
    and every id: Text {
      if before.declines.row(id) is some(first) {
        after.declines.row(id) == first
          or after.declines.row(id) == Decline { ..first, is_undone: true }
      }
    }
}

// The 24 hours are from NOTES.md, and not from the constant that they check.
spec fn was_undone(
  before: State,
  after: State,
  user_id: Str,
  time: Moment,
  id: Str,
  was: Offer,
) -> Bool {
  first = before.declines.row(id) else return false
  was.status is :declined
    and counters.tenant_of(before, id) == user_id
    and after.offers.row(id) == Offer { ..was, status: :waiting }
    and time < first.at + 24h
    and after.rooms.row(was.room_id)?.area == first.area
    and not first.is_undone
    and after.declines.row(id)?.is_undone == true
}
