// What a tenant does with their own rooms.
import calls
import time { Date, DayNumber }
import server/backend { Now, Tx, User }
import ../share/calendar { CleaningDays }
import ../share/money { Price }
import ../share/span { Span }
import ./access
import ./board { Listing }
import ./state { Area, Description, Room, State, Title }

const max_nights = 366
const max_days_ahead = 731

// What a tenant fills in.
pub data RoomDetails {
  title: Title,
  area: Area,
  description: Description,
  leaving: Date,
  returning: Date,
  monthly_rent: Price,
  cleaning_days: CleaningDays = 1,
}

export query mine(user: User, db: State, now: Now) -> List<Listing> {
  access.own_rooms(db, user).map(((id, room)) => board.listing_of(db, user, id, room, now))
}

// Returns the new room's id.
export mutation post(edit db: State, edit tx: Tx, details: RoomDetails) -> Text {
  RoomDetails { title, area, description, monthly_rent, cleaning_days, .. } = details
  empty = empty_dates(details, span.today(tx.now))
  id = tx.new_id()
  db.rooms.insert(id, Room {
    tenant_id: tx.user_id,
    title,
    area,
    description,
    empty,
    monthly_rent,
    cleaning_days,
  })

  id
}

fn empty_dates(details: RoomDetails, today: DayNumber) -> Span {
  empty = Span.between(details.leaving, details.returning)
    else fail calls.invalid("Choose a day after you leave.", field: "returning")
  if empty.start < today {
    fail calls.invalid("That day has already passed.", field: "leaving")
  }

  if empty.start > today + max_days_ahead {
    fail calls.invalid("Choose a day within the next two years.", field: "leaving")
  }

  if empty.nights() > max_nights {
    fail calls.invalid("A room can be posted for up to a year at a time.", field: "returning")
  }

  empty
}
