// Posting rooms, editing them, and taking them off the board.
import calls { Edit }
import time { Date, DayNumber }
import server/backend { Now, Staff, Tx, User }
import ../share/calendar { CleaningDays }
import ../share/money { Price }
import ../share/span { Span }
import ./access
import ./board { Listing }
import ./rules
import ./state { Area, Description, Room, State, Title }

const max_nights = 366
const max_days_ahead = 731

// What a tenant fills in.
pub data RoomDetails {
  title: Title,
  area: Area,
  description: Description,
  leaving: Date,
  returning: Date,
  monthly_rent: Price,
  cleaning_days: CleaningDays = 1,
}

// `open_offers` counts those that the tenant could accept now.
pub data OwnRoom { listing: Listing, open_offers: Int }

export query mine(user: User, db: State, now: Now) -> List<OwnRoom> {
  claim succeeds and every it in result { db.rooms.row(it.listing.id)?.tenant_id == user.id }

  access.own_rooms(db, user).map(((id, room)) => {
    listing = board.listing_of(db, user, id, room, now)
    open_offers = db.offers_in(id).count(offer => offer.is_open(listing.calendar))
    OwnRoom { listing, open_offers }
  })
}

export query details(user: User, db: State, id: Text) -> RoomDetails {
  claim succeeds == (db.rooms.row(id)?.tenant_id == user.id)

  details_of(access.own_room(db, user, id))
}

// Returns the new room's id.
export mutation post(edit db: State, edit tx: Tx, room: RoomDetails) -> Text {
  spec days_ahead = room.leaving.day_number() - span.today(old tx.now)
  spec nights = room.returning.day_number() - room.leaving.day_number()
  spec current = (old db).current_room_count(old tx.user_id, old tx.now)
  claim succeeds == (0 <= days_ahead <= 731 and 1 <= nights <= 366 and current < 20)
  claim if succeeds {
    db.rooms.row(result) is some(posted) and is_as_typed(posted, room) and posted.is_listed
  }

  claim if succeeds {
    (old db).rooms.row(result) is none and only_changes_room(old db, db, result)
  }

  RoomDetails { title, area, description, monthly_rent, cleaning_days, .. } = room
  empty = empty_dates(room, span.today(tx.now), saved: none)
  check_room_limit(db, tx.user_id, tx.now)
  id = tx.new_id()
  db.rooms.insert(id, Room {
    tenant_id: tx.user_id,
    title,
    area,
    description,
    empty,
    monthly_rent,
    cleaning_days,
  })

  id
}

export mutation update(
  user: User,
  edit db: State,
  edit tx: Tx,
  id: Text,
  change: Edit<RoomDetails>,
) -> RoomDetails {
  claim if succeeds { db.rooms.row(id) is some(room) and is_as_typed(room, result) }
  claim if succeeds {
    (old db).rooms.row(id) is some(was) and result == change.over(details_of(was))
  }

  claim if succeeds {
    db.rooms.row(id)?.is_listed == (old db).rooms.row(id)?.is_listed
      and db.rooms.row(id)?.is_taken_down == (old db).rooms.row(id)?.is_taken_down
  }

  claim if succeeds { only_changes_room(old db, db, id) }

  saved = access.own_room(db, user, id)
  edited = change.over(details_of(saved))
  RoomDetails { title, area, description, monthly_rent, cleaning_days, .. } = edited
  empty = empty_dates(edited, span.today(tx.now), saved: saved.empty)
  if not saved.is_current(tx.now) and not empty.is_over(span.today(tx.now)) {
    check_room_limit(db, user.id, tx.now)
  }

  calendar = db.calendar_of(id, saved, tx.now)
  if calendar.is_booked() {
    if title != saved.title { fail calls.invalid(must_stay(saved.title), field: "title") }
    if area != saved.area { fail calls.invalid(must_stay(saved.area), field: "area") }
  }

  if area != saved.area and db.has_waiting_offer(id) {
    fail calls.invalid(
      "This has to stay “{saved.area}” while the room has an offer waiting.",
      field: "area",
    )
  }

  if not calendar.taken.all(stay => empty.covers(stay)) {
    fail calls.invalid("You've accepted a stay that's outside those dates.")
  }

  db.rooms.put(id, Room { ..saved, title, area, description, empty, monthly_rent, cleaning_days })
  if not rules.stays_fit_in(db, id) {
    fail calls.invalid(
      "You've accepted stays that are closer together than that.",
      field: "cleaning_days",
    )
  }

  edited
}

export mutation set_listed(user: User, edit db: State, id: Text, is_listed: Bool) {
  spec is_taken_down = (old db).rooms.row(id)?.is_taken_down == true
  claim succeeds
    == ((old db).rooms.row(id)?.tenant_id == user.id and not (is_listed and is_taken_down))
  claim if succeeds { only_places(old db, db, id, is_listed, is_taken_down) }

  room = access.own_room(db, user, id)
  if is_listed and room.is_taken_down {
    fail calls.forbidden(
      "Staff took this room down, so you can't put it back until they lift that."
    )
  }

  db.rooms.put(id, Room { ..room, is_listed })
}

// This is for spam. It lasts until staff lift it.
export mutation take_down(staff: Staff, edit db: State, id: Text) {
  claim succeeds == ((old db).rooms.row(id) is not none)
  claim if succeeds {
    only_places(old db, db, id, is_listed: false, is_taken_down: true)
  }

  room = access.room_to_take_down(db, staff, id)
  db.rooms.put(id, Room { ..room, is_listed: false, is_taken_down: true })
}

// The room stays off the board until its tenant puts it back.
export mutation lift_take_down(staff: Staff, edit db: State, edit tx: Tx, id: Text) {
  spec was_listed = (old db).rooms.row(id)?.is_listed == true
  claim succeeds == ((old db).rooms.row(id) is some(was) and was.tenant_id != old tx.user_id)
  claim if succeeds {
    only_places(old db, db, id, was_listed, is_taken_down: false)
  }

  room = access.room_to_lift(db, staff, tx.user_id, id)
  db.rooms.put(id, Room { ..room, is_taken_down: false })
}

fn details_of(room: Room) -> RoomDetails {
  Room { title, area, description, empty, monthly_rent, cleaning_days, .. } = room
  (leaving, returning) = (empty.check_in(), empty.check_out())
  RoomDetails { title, area, description, leaving, returning, monthly_rent, cleaning_days }
}

fn must_stay(saved: Str) -> Text {
  "A guest has booked this room, so this has to stay “{saved}”."
}

fn check_room_limit(db: State, tenant_id: Str, now: Moment) {
  if db.current_room_count(tenant_id, now) >= rules.max_current_rooms {
    fail calls.invalid(
      "You can have {rules.max_current_rooms} rooms at a time. Edit one, or wait until its dates are over."
    )
  }
}

// A tenant who has already left may keep the day that's saved.
fn empty_dates(room: RoomDetails, today: DayNumber, saved: Span?) -> Span {
  empty = Span.between(room.leaving, room.returning)
    else fail calls.invalid("Choose a day after you leave.", field: "returning")
  if empty.start < today and saved?.start != empty.start {
    fail calls.invalid("That day has already passed.", field: "leaving")
  }

  if empty.start > today + max_days_ahead {
    fail calls.invalid("Choose a day within the next two years.", field: "leaving")
  }

  if empty.nights() > max_nights {
    fail calls.invalid("A room can be posted for up to a year at a time.", field: "returning")
  }

  empty
}

// ## What the claims mean
// A tenant's calls may read prices, so these leave no field that one could be copied to.

spec fn only_changes_room(before: State, after: State, id: Str) -> Bool {
  after.rooms.differs_only_at(before.rooms, id)
    and identical(after, State { ..before, rooms: after.rooms })
}

spec fn only_places(
  before: State,
  after: State,
  id: Str,
  is_listed: Bool,
  is_taken_down: Bool,
) -> Bool {
  room = before.rooms.row(id) else return false
  after.rooms.row(id) == Room { ..room, is_listed, is_taken_down }
    and only_changes_room(before, after, id)
}

spec fn is_as_typed(room: Room, typed: RoomDetails) -> Bool {
  room.title == typed.title
    and room.area == typed.area
    and room.description == typed.description
    and room.empty.check_in() == typed.leaving
    and room.empty.check_out() == typed.returning
    and room.cleaning_days == typed.cleaning_days
    and room.monthly_rent == typed.monthly_rent
}
