// Rooms as every user sees them. Nothing here reads a price.
import text_search
import time { Date, DayNumber }
import server/backend { Now, Staff, User }
import ../share/calendar { Calendar }
import ../share/money { Price }
import ../share/search { words_in }
import ../share/span { Span }
import ./access
import ./account
import ./state { Room, State }

const page_size = 12

pub data Listing {
  key id: Text,
  title: Text,
  area: Text,
  description: Text,
  tenant_name: Text,
  monthly_rent: Price,
  calendar: Calendar,
  is_listed: Bool,
  is_taken_down: Bool,
  is_mine: Bool,
  may_take_down: Bool,
  may_lift: Bool,
}

pub data Wanted { words: Text = "", check_in: Date? = none, check_out: Date? = none }
pub data Found { listings: List<Listing>, total: Int, page: Size, page_count: Size }

pub fn listing_of(db: State, user: User, id: Str, room: Room, now: Moment) -> Listing {
  Listing {
    id,
    title: room.title,
    area: room.area,
    description: room.description,
    tenant_name: account.name_of(db, room.tenant_id),
    monthly_rent: room.monthly_rent,
    calendar: db.calendar_of(id, room, now),
    is_listed: room.is_listed,
    is_taken_down: room.is_taken_down,
    is_mine: access.is_tenant(user, room),
    may_take_down: access.may_take_down(user, room),
    may_lift: access.may_lift(user, room),
  }
}

export query listing(user: User, db: State, now: Now, id: Text) -> Listing {
  claim succeeds == access.may_read_room(db, user, id)
  claim if succeeds {
    db.rooms.row(id) is some(room) and result.calendar == db.calendar_of(id, room, now)
  }

  listing_of(db, user, id, access.room_to_read(db, user, id), now)
}

// Gives the rooms that match, with the soonest to be empty first. Pages count from 1.
export query search(user: User, db: State, now: Now, wanted: Wanted, page: Int) -> Found {
  claim succeeds and every it in result.listings {
    db.rooms.row(it.id) is some(saved)
      and saved.is_listed
      and it.calendar == db.calendar_of(it.id, saved, now)
  }

  var matching = access.board_rooms(db, span.today(now))
  matching.retain(
    ((id, room)) => has_words(room, wanted.words)
      and has_nights(db.calendar_of(id, room, now), wanted)
  )
  matching.sort_by(((_, room)) => room.empty.start)

  page_of(matching, page, ((id, room)) => listing_of(db, user, id, room, now))
}

export query taken_down(staff: Staff, db: State, now: Now, page: Int) -> Found {
  claim succeeds and every it in result.listings { db.rooms.row(it.id)?.is_taken_down == true }

  user = User.of_staff(staff)
  page_of(access.taken_down_rooms(db, staff), page, id => {
    listing_of(db, user, id, db.rooms.get(id) else panic("it was just listed"), now)
  })
}

fn page_of<T>(matching: [T], page: Int, to_listing: fn(T) -> Listing) -> Found {
  page_count = max(1, matching.size.ceil_div(page_size))
  shown_page = page.clamp(1, page_count)
  shown = matching[(shown_page - 1) * page_size..min(shown_page * page_size, matching.size)]
  Found { listings: shown.map(to_listing), total: matching.size, page: shown_page, page_count }
}

fn has_words(room: Room, typed: Str) -> Bool {
  words = words_in(typed)
  if words.is_empty() { return true }
  text = text_search.fold("{room.title} {room.area} {room.description}")
  words.all(word => text.contains(text_search.fold(word)))
}

// With only one of the dates, any stay that begins or ends on it will do.
fn has_nights(calendar: Calendar, wanted: Wanted) -> Bool {
  match (wanted.check_in, wanted.check_out) {
    (some(from), some(to)) => Span.between(from, to) is some(stay) and calendar.has_room_for(stay)
    (some(from), none) =>
      calendar.free_stretches().any(it => it.start <= from.day_number() < it.end)
    (none, some(to)) => calendar.free_stretches().any(it => it.start < to.day_number() <= it.end)
    (none, none) => not calendar.free_stretches().is_empty()
  }
}
