// What disabling an account does to its rooms, offers, counters and stays. people.stet disables the
// account itself, in the same change.
import time { DayNumber }
import server/backend { Tx }
import ../share/span
import ./counters
import ./offer_mail { News }
import ./state { Offer, Room, SavedCounter, State }

// ## Rooms, offers and counters

// Enabling the account brings none of these back.
pub fn stop_trading(edit db: State, id: Str) {
  claim only_stops_trading(id, old db, db)

  call_off_counters(edit db, id)
  take_down_rooms(edit db, id)
  withdraw_offers(edit db, id)
}

// Those that were sent to them end with their offers.
fn call_off_counters(edit db: State, tenant_id: Str) {
  claim calls_off_just(tenant_id, old db, db)
  claim identical(db, State { ..old db, counters: db.counters })

  ids = offers_received(db, tenant_id)
  for done, id in ids {
    invariant every key: Text {
      if ids[..done].has(key) and (old db).open_counter(key) is some(was) {
        db.counters.row(key) == SavedCounter { ..was, status: :called_off }
      } else {
        db.counters.row(key) == (old db).counters.row(key)
      }
    }

    counters.call_off(edit db, id)
  }
}

fn offers_received(db: State, tenant_id: Str) -> List<Text> {
  claim every id: Text { result.has(id) == (counters.tenant_of(db, id) == tenant_id) }

  room_ids = db.rooms.all_with_key(it => it.tenant, tenant_id).keys()
  var ids = List<Text>()
  for done, room_id in room_ids {
    invariant every id: Text {
      ids.has(id) == (db.offers.row(id) is some(offer) and room_ids[..done].has(offer.room_id))
    }

    ids.append(db.offers.all_with_key(it => it.room, room_id).keys())
  }

  ids
}

fn take_down_rooms(edit db: State, tenant_id: Str) {
  claim takes_down_just(tenant_id, old db, db)
  claim identical(db, State { ..old db, rooms: db.rooms })

  ids = db.rooms.all_with_key(it => it.tenant, tenant_id).keys()
  for done, id in ids {
    invariant every key: Text {
      if ids[..done].has(key) and (old db).rooms.row(key) is some(was) {
        db.rooms.row(key) == Room { ..was, is_listed: false, is_taken_down: true }
      } else {
        db.rooms.row(key) == (old db).rooms.row(key)
      }
    }

    room = db.rooms.get(id) else panic("it was just listed")
    db.rooms.put(id, Room { ..room, is_listed: false, is_taken_down: true })
  }
}

fn withdraw_offers(edit db: State, seeker_id: Str) {
  claim withdraws_just(seeker_id, old db, db)
  claim identical(db, State { ..old db, offers: db.offers })

  ids = db.offers.all_with_key(it => it.seeker, seeker_id).keys()
  for done, id in ids {
    invariant every key: Text {
      if ids[..done].has(key) and (old db).offers.row(key) is some(was) and was.status is :waiting {
        db.offers.row(key) == Offer { ..was, status: :withdrawn }
      } else {
        db.offers.row(key) == (old db).offers.row(key)
      }
    }

    offer = db.offers.get(id) else panic("it was just listed")
    if offer.status is :waiting { db.offers.put(id, Offer { ..offer, status: :withdrawn }) }
  }
}

// ## Stays

// Their stays are kept, and the other side of each is mailed.
pub fn warn_partners(db: State, edit tx: Tx, id: Str) {
  for (offer_id, partner_id) in partners_of(db, id, span.today(tx.now)) {
    news: News = if db.tenant_of(offer_id) == id { :tenant_disabled } else { :guest_disabled }
    offer_mail.tell(db, edit tx, partner_id, news, offer_id)
  }
}

// Each of their accepted stays that isn't over, as its offer's id and the other side's.
fn partners_of(db: State, id: Str, today: DayNumber) -> List<(Text, Text)> {
  claim every offer_id: Text {
    every other_id: Text {
      result.has((offer_id, other_id))
        == (db.offers.row(offer_id) is some(offer)
          and offer.status is :accepted
          and today < offer.stay.end
          and db.rooms.row(offer.room_id) is some(room)
          and ((room.tenant_id == id and offer.seeker_id == other_id)
            or (offer.seeker_id == id and room.tenant_id == other_id)))
    }
  }

  made = db.offers.all_with_key(it => it.seeker, id).keys()
  (offers_received(db, id) + made).filter_map(offer_id => {
    (offer, tenant_id) = (try db.offers.get(offer_id), try db.tenant_of(offer_id))
    if offer.status is not :accepted or offer.stay.is_over(today) { return none }
    (offer_id, if tenant_id == id { offer.seeker_id } else { tenant_id })
  })
}

// ## What the claims mean

pub spec fn only_stops_trading(id: Str, before: State, after: State) -> Bool {
  takes_down_just(id, before, after)
    and withdraws_just(id, before, after)
    and calls_off_just(id, before, after)
    and identical(after, State {
      ..before,
      rooms: after.rooms,
      offers: after.offers,
      counters: after.counters,
    })
}

// No counter is left that they could accept, or that could book a guest into a room of theirs.
pub spec fn has_no_counter_left(id: Str, db: State) -> Bool {
  every key: Text {
    if db.offers.row(key)?.seeker_id == id or counters.tenant_of(db, key) == id {
      counters.saved_proposal(db, key) is none
    }
  }
}

// All of the tenant's open counters are called off, and every other counter is as it was.
spec fn calls_off_just(tenant_id: Str, before: State, after: State) -> Bool {
  every id: Text {
    if counters.tenant_of(before, id) == tenant_id and before.open_counter(id) is some(was) {
      after.counters.row(id) == SavedCounter { ..was, status: :called_off }
    } else {
      after.counters.row(id) == before.counters.row(id)
    }
  }
}

// All of the tenant's rooms are taken down, and every other room is as it was.
spec fn takes_down_just(tenant_id: Str, before: State, after: State) -> Bool {
  every id: Text {
    if before.rooms.row(id) is some(was) and was.tenant_id == tenant_id {
      after.rooms.row(id) == Room { ..was, is_listed: false, is_taken_down: true }
    } else {
      after.rooms.row(id) == before.rooms.row(id)
    }
  }
}

// All of the seeker's waiting offers are withdrawn, and every other offer is as it was.
spec fn withdraws_just(seeker_id: Str, before: State, after: State) -> Bool {
  every id: Text {
    if before.offers.row(id) is some(was)
        and was.seeker_id == seeker_id
        and was.status is :waiting {
      after.offers.row(id) == Offer { ..was, status: :withdrawn }
    } else {
      after.offers.row(id) == before.offers.row(id)
    }
  }
}
