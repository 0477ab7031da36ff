// What `State.rules` and `State.invariants` put every change through. In each rule, `was` is a row
// before the change, and is none if it's new.
import server/saved_state { Tx }
import ../share/span
import ./counters
import ./offer_life
import ./roles { Role }
import ./state { Decline, Offer, Room, SavedCounter, State }

fn is_staff(tx: Tx) -> Bool { tx.role >= Role.staff.rank() }

// Whether the user is staff, and that account is disabled once their change is made.
fn is_disabling(tx: Tx, account_id: Text?) -> Bool {
  is_staff(tx) and account_id is some(id) and tx.members.get(id)?.disabled == true
}

// ## Names

pub fn check_names(before: State, after: State, edit tx: Tx) {
  only_own_name = after.names.all_changes(before.names, (id, _, _) => id == tx.user_id)
  tx.guard_rule("only staff can set someone else's name", only_own_name or is_staff(tx))
}

// ## Rooms

pub fn check_rooms(before: State, after: State, edit tx: Tx) {
  only_own = after.rooms.all_changes(before.rooms, (_, was, room) => may_change_room(tx, was, room))
  kept_own = tx.keeps_rule("only its tenant can post or edit a room", only_own)
  proved require kept_own

  still_down =
    after.rooms.all_changes(before.rooms, (_, was, room) => keeps_take_down(tx, was, room))
  kept_down = tx.keeps_rule("only staff lift a take-down, and never on their own room", still_down)
  proved require kept_down

  as_booked = after.rooms.all_changes(before.rooms, (id, was, room) => {
    keeps_booked_room(after, tx.now, id, was, room)
  })

  kept_booked = tx.keeps_rule("a booked room keeps its title and area", as_booked)
  proved require kept_booked

  as_offered = after.rooms.all_changes(before.rooms, (id, was, room) => {
    keeps_offered_area(after, id, was, room)
  })

  kept_area = tx.keeps_rule("a room with a waiting offer keeps its area", as_offered)
  proved require kept_area

  few_rooms = after.rooms.all_changes(before.rooms, (_, was, room) => {
    keeps_room_limit(after, tx.now, was, room)
  })

  tx.guard_rule("no tenant goes over the limit on current rooms", few_rooms)
}

// All that staff can do to someone else's room is take it down, or lift that.
fn may_change_room(tx: Tx, was: Room?, saved: Room?) -> Bool {
  room = saved else return false
  earlier = was else return room.tenant_id == tx.user_id
  (earlier.tenant_id == tx.user_id and room.tenant_id == tx.user_id)
    or (is_staff(tx) and room == (Room { ..earlier, is_listed: false, is_taken_down: true }))
    or (is_staff(tx) and room == (Room { ..earlier, is_taken_down: false }))
}

fn keeps_take_down(tx: Tx, was: Room?, saved: Room?) -> Bool {
  is_lifted = was?.is_taken_down == true and saved?.is_taken_down != true
  not is_lifted or (is_staff(tx) and was?.tenant_id != tx.user_id)
}

// A guest gets the room that they booked: its title and area change only once every stay is over.
fn keeps_booked_room(after: State, now: Moment, id: Str, was: Room?, saved: Room?) -> Bool {
  is_same = was?.title == saved?.title and was?.area == saved?.area
  if was is none or is_same { return true }
  accepted = after.offers.all_with_key(it => it.accepted_in, id).values()
  accepted.all(offer => offer.stay.end <= span.today(now))
}

fn keeps_offered_area(after: State, id: Str, was: Room?, saved: Room?) -> Bool {
  was is none or was?.area == saved?.area or not after.has_waiting_offer(id)
}

// Every search reads all the rooms on the board, so one account mustn't be able to add many.
pub const max_current_rooms = 20

// A tenant who was over the limit before it was set can still edit the rooms that they have.
pub fn keeps_room_limit(after: State, now: Moment, was: Room?, saved: Room?) -> Bool {
  room = saved else return true
  is_added = room.is_current(now) and was?.is_current(now) != true
  not is_added or after.current_room_count(room.tenant_id, now) <= max_current_rooms
}

// ## Offers and declines
// offer_life.stet has the steps that an offer can take.

pub fn check_offers_and_declines(before: State, after: State, edit tx: Tx) {
  only_steps = after.offers.all_changes(before.offers, (id, _, offer) => {
    is_disabling_seeker = is_disabling(tx, offer?.seeker_id)
    offer_life.allows(before, after, tx.user_id, tx.now, is_disabling_seeker, id)
  })

  kept_steps = tx.keeps_rule(
    "only a seeker makes an offer, and each side accepts only what the other proposed",
    only_steps,
  )
  proved require kept_steps

  true_declines = after.declines.all_changes(before.declines, (id, _, _) => {
    offer_life.records_decline(before, after, tx.now, id)
      or offer_life.undoes_decline(before, after, tx.user_id, tx.now, id)
  })

  kept_declines =
    tx.keeps_rule("a decline is saved as it happens, and only its undo changes it", true_declines)
  proved require kept_declines

  in_time = after.offers.all_old_rows(before.offers, was => {
    offer_life.is_in_time(before, tx.user_id, tx.now, was)
  })

  kept_stays = tx.keeps_rule("only the tenant ends a stay that has begun", in_time)
  proved require kept_stays
}

// ## Terms and counters

pub fn check_terms_and_counters(before: State, after: State, edit tx: Tx) {
  only_own_terms = after.terms.all_changes(before.terms, (id, _, _) => {
    may_change_terms(before, after, tx.user_id, id)
  })

  kept_terms =
    tx.keeps_rule("only its seeker changes a price, and only while it's waiting", only_own_terms)
  proved require kept_terms

  only_own_counters = after.counters.all_changes(before.counters, (id, _, counter) => {
    may_change_counter(before, tx, id, counter)
  })

  kept_counters =
    tx.keeps_rule("only the tenant counters, and only the seeker answers", only_own_counters)
  proved require kept_counters

  none_stale = after.terms.all_changes(before.terms, (id, was, _) => {
    was is none or after.open_counter(id) is none
  })

  kept_fresh = tx.keeps_rule("a counter ends when its offer's price or note changes", none_stale)
  proved require kept_fresh
}

fn may_change_terms(before: State, after: State, user_id: Str, offer_id: Str) -> Bool {
  if offer_life.takes_counter(before, after, user_id, offer_id) { return true }
  after.terms.get(offer_id)?.owner == user_id
    and after.offers.get(offer_id) is some(offer)
    and offer.seeker_id == user_id
    and offer.status is :waiting
}

// Whether the user may make `saved` an offer's latest counter. One that has been sent can only end,
// and the next has to have the next number, so a number always stands for the same proposal.
fn may_change_counter(before: State, tx: Tx, offer_id: Str, saved: SavedCounter?) -> Bool {
  counter = saved else return false
  offer = before.offers.get(offer_id) else return false
  tenant_id = before.tenant_of(offer_id)
  (is_seeker, is_tenant) = (offer.seeker_id == tx.user_id, tenant_id == tx.user_id)
  was_sent = before.counters.get(offer_id) == (SavedCounter { ..counter, status: :sent })
  was_open = was_sent and offer.status is :waiting
  match counter.status {
    :sent => is_tenant
      and offer.status is :waiting
      and counter.number == before.counters_sent(offer_id) + 1
      and counter.terms.owner == offer.seeker_id
      and counter.tenant_note.owner == offer.seeker_id
    :turned_down => was_open and is_seeker
    :called_off => (was_open and (is_tenant or is_seeker or is_disabling(tx, tenant_id)))
      or (was_sent and offer.status is :declined and is_tenant)  // so that an undo can't reopen it
  }
}

// ## How the rows agree

// An accepted offer has to be within its room's dates, and apart from the other accepted ones.
pub fn stay_fits(db: State, offer_id: Str) -> Bool {
  claim result == is_clear(db, offer_id)

  offer = db.offers.get(offer_id) else return true
  if offer.status is not :accepted { return true }
  room = db.rooms.get(offer.room_id) else return false
  accepted = db.offers.all_with_key(it => it.accepted_in, offer.room_id).to_list()
  room.empty.covers(offer.stay)
    and accepted.all(
      ((id, other)) => id == offer_id or offer.stay.is_apart_from(other.stay, room.cleaning_days)
    )
}

pub fn stays_fit_in(db: State, room_id: Str) -> Bool {
  claim result == every id: Text {
    if accepted_offer(db, id) is some(offer) and offer.room_id == room_id { is_clear(db, id) }
  }

  db.offers.all_with_key(it => it.accepted_in, room_id).keys().all(id => stay_fits(db, id))
}

// What those tests add up to, for every room and every pair of stays.
pub spec fn has_no_clashes(db: State) -> Bool {
  every id: Text { is_clear(db, id) }
}

spec fn is_clear(db: State, id: Str) -> Bool {
  offer = accepted_offer(db, id) else return true
  room = db.rooms.row(offer.room_id) else return false
  room.empty.covers(offer.stay) and every other_id: Text {
    if other_id != id and accepted_offer(db, other_id) is some(other) {
      other.room_id != offer.room_id or offer.stay.is_apart_from(other.stay, room.cleaning_days)
    }
  }
}

spec fn accepted_offer(db: State, id: Str) -> Offer? {
  if db.offers.row(id) is some(offer) and offer.status is :accepted { offer } else { none }
}

pub proof fn a_new_server_has_no_clashes() { claim has_no_clashes(State {}) }

pub fn has_terms(db: State, offer_id: Str) -> Bool {
  db.terms.get(offer_id)?.owner == db.offers.get(offer_id)?.seeker_id
}

pub spec fn has_all_terms(db: State) -> Bool {
  every id: Text {
    if db.offers.row(id) is some(offer) { db.terms.row(id)?.owner == offer.seeker_id }
  }
}

pub proof fn a_new_server_has_all_terms() { claim has_all_terms(State {}) }

pub spec fn has_readable_counters(db: State) -> Bool {
  every id: Text {
    if db.counters.row(id) is some(counter) {
      db.offers.row(id)?.seeker_id == counter.terms.owner
        and counter.terms.owner == counter.tenant_note.owner
    }
  }
}

pub proof fn a_new_server_has_readable_counters() { claim has_readable_counters(State {}) }

// ## What the rules add up to

// A stay is either the seeker's offer as it stood, which the tenant took, or the tenant's open
// counter, which the seeker took. From then on its dates and terms are fixed.
pub spec fn books_only_what_was_agreed(before: State, after: State, user_id: Str) -> Bool {
  every id: Text {
    if accepted_offer(after, id) is some(booked) { was_agreed(before, after, user_id, id, booked) }
  }
}

spec fn was_agreed(before: State, after: State, user_id: Str, id: Str, booked: Offer) -> Bool {
  was = before.offers.row(id) else return false
  is_as_it_was = booked.stay == was.stay and after.saved_terms(id) == before.saved_terms(id)
  if was.status is :accepted { return is_as_it_was }
  if counters.tenant_of(before, id) == user_id { return was.status is :waiting and is_as_it_was }
  was.seeker_id == user_id
    and counters.saved_proposal(before, id) is some(proposal)
    and booked.stay == proposal.stay
    and after.saved_terms(id)?.price == proposal.price
}

// A counter that's open either was already, just as it is, or has only now been sent.
pub spec fn reopens_no_counter(before: State, after: State) -> Bool {
  every id: Text {
    if before.offers.row(id) is not none and counters.saved_proposal(after, id) is some(open) {
      counters.saved_proposal(before, id) == open or open.number > before.counters_sent(id)
    }
  }
}

// Once it's withdrawn, an offer never changes again, and so is never booked.
pub spec fn keeps_withdrawals(before: State, after: State) -> Bool {
  every id: Text {
    if before.offers.row(id) is some(was) and was.status is :withdrawn {
      after.offers.row(id) == was
    }
  }
}

// An offer that has ended keeps its dates, price and note, and is never booked in that change. It
// stays as it is, unless its tenant undoes its decline or its seeker withdraws it first.
pub spec fn keeps_ended_offers(before: State, after: State, user_id: Str, now: Moment) -> Bool {
  every id: Text {
    if before.offers.row(id) is some(was) and was.status is :declined | :withdrawn | :canceled {
      after.saved_terms(id) == before.saved_terms(id)
        and (after.offers.row(id) == was
          or was_undone(before, after, user_id, now, id, was)
          or was_withdrawn_in_time(before, after, user_id, now, id, was))
    }
  }
}

// The 24 hours are from NOTES.md, and not from the constant that they check.
spec fn was_undone(
  before: State,
  after: State,
  user_id: Str,
  now: Moment,
  id: Str,
  was: Offer,
) -> Bool {
  first = before.declines.row(id) else return false
  was.status is :declined
    and counters.tenant_of(before, id) == user_id
    and after.offers.row(id) == Offer { ..was, status: :waiting }
    and now < first.at + 24h
    and after.rooms.row(was.room_id)?.area == first.area
    and not first.is_undone
    and after.declines.row(id)?.is_undone == true
}

spec fn was_withdrawn_in_time(
  before: State,
  after: State,
  user_id: Str,
  now: Moment,
  id: Str,
  was: Offer,
) -> Bool {
  was.seeker_id == user_id
    and before.can_come_back_until(id, now) is not none
    and after.offers.row(id) == Offer { ..was, status: :withdrawn }
}

// The record of a first decline is never renewed or removed, so no offer gets a second undo.
pub spec fn keeps_first_declines(before: State, after: State) -> Bool {
  every id: Text {
    if before.declines.row(id) is some(first) {
      after.declines.row(id) == first
        or after.declines.row(id) == Decline { ..first, is_undone: true }
    }
  }
}
