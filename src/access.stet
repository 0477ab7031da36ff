// Who may see and do what. Queries and mutations get their rows from these functions, and don't
// test the user themselves.
import server/backend { User }
import ./state { Room, State }

// The user's own rooms and their ids, newest first.
pub fn own_rooms(db: State, user: User) -> List<(Text, Room)> {
  db.rooms.all_with_key(it => it.tenant, user.id).reversed().to_list()
}
