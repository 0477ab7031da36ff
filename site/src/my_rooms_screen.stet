// The rooms that a tenant has posted.
import ../../src/rooms
import ./layout { WidePage }
import ./room_card { RoomCard }

view MyRooms() at "/my-rooms" in WidePage {
  live mine = await Server.rooms.mine()

  <title>"My rooms"</title>
  <header>
    <h1>"My rooms"</h1>
    <a class="button primary" href="/my-rooms/new">"Post a room"</a>
  </header>
  if @mine.is_empty() {
    <p class="empty">"Going away? Post your room, and let short stays pay the rent."</p>
  }
  <ul class="cards">
    for room in @mine key room.listing.id {
      <RoomCard listing={room.listing} href="/my-rooms/{room.listing.id}">
        if room.open_offers > 0 {
          <span class="badge suggested">
            {room.open_offers.with_noun("open offer", "open offers")}
          </span>
        }
        if room.listing.is_taken_down {
          <span class="badge warning">"Taken down by staff"</span>
        } else if not room.listing.is_listed {
          <span class="badge">"Off the board"</span>
        }
      </RoomCard>
    }
  </ul>
}
