// Who may see and do what. Queries and mutations get their rows from these functions, and don't
// test the user themselves.
import calls
import server/backend { Staff, User }
import server/private_rows
import ./counters { CounterProposal }
import ./offers { Deal }
import ./roles { Role }
import ./rules
import ./state { Offer, Room, State, Terms }

// ## Rooms

pub fn is_tenant(user: User, room: Room) -> Bool { room.tenant_id == user.id }

pub fn may_take_down(user: User, room: Room) -> Bool {
  is_staff(user) and not room.is_taken_down and not is_tenant(user, room)
}

pub fn may_lift(user: User, room: Room) -> Bool {
  is_staff(user) and room.is_taken_down and not is_tenant(user, room)
}

fn is_staff(user: User) -> Bool { user.role >= Role.staff.rank() }

// The rooms that any user may find, with their ids.
pub fn board_rooms(db: State, today: Int) -> List<(Text, Room)> {
  claim every (id, room) in result { db.rooms.row(id) == room and room.is_listed }

  db.rooms.all_by(it => it.end).after(today).to_list()
}

// The ids of the rooms that are taken down, in the order of their titles.
pub fn taken_down_rooms(db: State, _staff: Staff) -> List<Text> {
  db.rooms.all_by(it => it.taken_down).keys()
}

// The user's own rooms and their ids, newest first.
pub fn own_rooms(db: State, user: User) -> List<(Text, Room)> {
  db.rooms.all_with_key(it => it.tenant, user.id).reversed().to_list()
}

pub fn own_room(db: State, user: User, id: Str) -> Room {
  if db.rooms.get(id) is some(room) and is_tenant(user, room) { return room }
  fail calls.not_found("That isn't one of your rooms.")
}

const off_the_board = "That room isn't on the board."

// A room that's off the board stays open to the people who have had to do with it.
pub spec fn may_read_room(db: State, user: User, id: Str) -> Bool {
  room = db.rooms.row(id) else return false
  has_offered = any offer_id: Text {
    db.offers.row(offer_id) is some(it) and it.seeker_id == user.id and it.room_id == id
  }

  room.is_listed or room.tenant_id == user.id or user.role >= Role.staff.rank() or has_offered
}

pub fn room_to_read(db: State, user: User, id: Str) -> Room {
  claim succeeds == may_read_room(db, user, id)
  claim if succeeds { db.rooms.row(id) == result }

  room = db.rooms.get(id) else fail calls.not_found(off_the_board)
  if room.is_listed or is_tenant(user, room) or is_staff(user) { return room }
  made = db.offers.all_with_key(it => it.seeker, user.id).values()
  if not made.any(it => it.room_id == id) { fail calls.not_found(off_the_board) }
  room
}

pub fn room_to_take_down(db: State, _staff: Staff, id: Str) -> Room {
  db.rooms.get(id) else fail calls.not_found(off_the_board)
}

pub fn room_to_lift(db: State, staff: Staff, user_id: Str, id: Str) -> Room {
  room = room_to_take_down(db, staff, id)
  if room.tenant_id == user_id {
    fail calls.forbidden("Only other staff can lift a take-down of your own room.")
  }

  room
}

pub fn room_to_offer_for(db: State, user: User, id: Str) -> Room {
  room = room_to_read(db, user, id)
  if is_tenant(user, room) {
    fail calls.forbidden("You can't make an offer for your own room.")
  }

  if not room.is_listed { fail calls.invalid("This room is no longer taking offers.") }
  room
}

// ## Offers

// Which side of an offer the user has to be on.
pub type Side = seeker | tenant | either

// An offer, with all else that its seeker may know of it. `counter` is its open one.
pub data MadeOffer { deal: Deal, room_id: Text, room: Room, counter: CounterProposal? }

// The same for the room's tenant. `counters_sent` includes those that have ended.
pub data ReceivedOffer {
  deal: Deal,
  seeker_id: Text,
  counter: CounterProposal?,
  counters_sent: Int,
}

// The offers that the user has made, newest first.
pub fn own_offers(db: State, user: User) -> List<MadeOffer> {
  spec rows = db.offers.all_with_key(it => it.seeker, user.id).reversed().to_list()
  claim succeeds
  claim succeeds and result.size == rows.size and every i, (id, row) in rows {
    result[i].deal.id == id
      and result[i].room_id == row.room_id
      and db.rooms.row(row.room_id) == result[i].room
  }

  claim succeeds and every it in result {
    offers.saved_deal(db, it.deal.id) == it.deal
      and counters.saved_proposal(db, it.deal.id) == it.counter
  }

  made = db.offers.all_with_key(it => it.seeker, user.id).reversed().to_list()
  made.map(((id, found)) => {
    room = db.rooms.get(found.room_id) else panic("rooms are never removed")
    deal = Deal(id, found, terms(db, user, id))
    MadeOffer { deal, room_id: found.room_id, room, counter: proposal(db, user, id) }
  })
}

// The offers for one of the user's own rooms, oldest first.
pub fn offers_for(db: State, user: User, room_id: Str) -> List<ReceivedOffer> {
  claim succeeds == (db.rooms.row(room_id)?.tenant_id == user.id)
  claim if succeeds {
    every it in result {
      db.offers.row(it.deal.id) is some(row)
        and row.room_id == room_id
        and row.seeker_id == it.seeker_id
        and offers.saved_deal(db, it.deal.id) == it.deal
    }
  }

  claim if succeeds {
    every id: Text {
      if db.offers.row(id)?.room_id == room_id {
        any it in result { it.deal.id == id }
      }
    }
  }

  claim if succeeds {
    every it in result {
      it.counter == counters.saved_proposal(db, it.deal.id)
        and it.counters_sent == db.counters_sent(it.deal.id)
    }
  }

  claim if succeeds { result.all_distinct(it => it.deal.id) }

  _ = own_room(db, user, room_id)
  received = db.offers.all_with_key(it => it.room, room_id).to_list()
  received.map(((id, found)) => ReceivedOffer {
    deal: Deal(id, found, terms(db, user, id)),
    seeker_id: found.seeker_id,
    counter: proposal(db, user, id),
    counters_sent: db.counters_sent(id),
  })
}

// Returns an offer and its room. Anyone who isn't on that side can't tell that it exists.
pub fn offer(db: State, user: User, id: Str, side: Side) -> (Offer, Room) {
  if db.offers.get(id) is some(found) and db.rooms.get(found.room_id) is some(room) {
    if side is not :tenant and found.seeker_id == user.id { return (found, room) }
    if side is not :seeker and is_tenant(user, room) { return (found, room) }
  }

  fail calls.not_found("That offer can't be found.")
}

// The other person in an offer, whom the user may contact only if it's accepted.
pub fn partner_in_stay(db: State, user: User, offer_id: Str) -> Text? {
  claim every other_id: Text {
    (succeeds and result == other_id)
      == (db.offers.row(offer_id) is some(stay)
        and stay.status is :accepted
        and db.rooms.row(stay.room_id) is some(host)
        and ((stay.seeker_id == user.id and host.tenant_id == other_id)
          or (host.tenant_id == user.id and stay.seeker_id == other_id)))
  }

  (found, room) = offer(db, user, offer_id, :either)
  if found.status is not :accepted { return none }
  other_side(user, found, room)
}

pub fn other_side(user: User, of: Offer, room: Room) -> Text {
  if is_tenant(user, room) { of.seeker_id } else { room.tenant_id }
}

// This and `proposal` are the only ways to a saved price, as main.stet claims.
pub fn terms(db: State, user: User, offer_id: Str) -> Terms {
  claim if succeeds {
    db.offers.row(offer_id) is some(found)
      and (found.seeker_id == user.id or db.rooms.row(found.room_id)?.tenant_id == user.id)
  }

  claim if succeeds { db.saved_terms(offer_id) == result }

  (found, _) = offer(db, user, offer_id, :either)
  stored = db.terms.get(offer_id) else panic("an offer is saved with its terms")
  stored.read(private_rows.read_as(found.seeker_id)) else panic("terms belong to their seeker")
}

// Neither of those panics is reached, since every mutation keeps `has_all_terms` true.
pub fn reading_terms_is_safe(db: State, user: User, offer_id: Str) {
  proved require rules.has_all_terms(db)
  claim never panics

  _ = terms(db, user, offer_id)
}

// ## Counters

// An offer's open counter. To anyone but its seeker and the room's tenant, there never is one.
pub fn proposal(db: State, user: User, offer_id: Str) -> CounterProposal? {
  spec is_party = db.offers.row(offer_id) is some(it)
    and db.rooms.row(it.room_id) is some(room)
    and (it.seeker_id == user.id or room.tenant_id == user.id)
  claim result == if is_party { counters.saved_proposal(db, offer_id) } else { none }

  counter = try db.open_counter(offer_id)
  (found, _) = offer(db, user, offer_id, :either) catch _ { return none }
  reader = private_rows.read_as(found.seeker_id)
  (some(asked), some(note)) = (counter.terms.read(reader), counter.tenant_note.read(reader))
    else panic("a counter belongs to its offer's seeker")
  CounterProposal { offer_id, number: counter.number, stay: counter.stay, price: asked.price, note }
}

// That panic isn't reached, since every mutation keeps `has_readable_counters` true.
pub fn reading_a_counter_is_safe(db: State, user: User, offer_id: Str) {
  proved require rules.has_readable_counters(db)
  claim never panics

  _ = proposal(db, user, offer_id)
}

// Nobody can make an offer for their own room, but this holds even if a saved row says they did.
pub fn countered_offer(db: State, user: User, id: Str) -> (Offer, Room) {
  (found, room) = offer(db, user, id, :seeker)
  if is_tenant(user, room) {
    fail calls.forbidden("You can't answer your own counter-offer.")
  }

  (found, room)
}
