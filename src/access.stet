// Who may see and do what. Queries and mutations get their rows from these functions, and don't
// test the user themselves.
import server/backend { User }
import ./state { Room, State }

// ## Rooms

pub fn is_tenant(user: User, room: Room) -> Bool { room.tenant_id == user.id }

// The rooms that any user may find, with their ids.
pub fn board_rooms(db: State, today: Int) -> List<(Text, Room)> {
  db.rooms.all_by(it => it.end).after(today).to_list()
}

// The user's own rooms and their ids, newest first.
pub fn own_rooms(db: State, user: User) -> List<(Text, Room)> {
  db.rooms.all_with_key(it => it.tenant, user.id).reversed().to_list()
}
