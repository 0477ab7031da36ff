// The rooms that a tenant has posted.
import ../../src/rooms
import ./layout { WidePage }
import ./room_card { RoomCard }

view MyRooms() at "/my-rooms" in WidePage {
  live listings = await Server.rooms.mine()

  <title>"My rooms"</title>
  <header>
    <h1>"My rooms"</h1>
    <a class="button primary" href="/my-rooms/new">"Post a room"</a>
  </header>
  if @listings.is_empty() {
    <p class="empty">"Going away? Post your room, and let short stays pay the rent."</p>
  }
  <ul class="cards">
    for listing in @listings {
      <RoomCard listing={listing} href="/my-rooms/{listing.id}"/>
    }
  </ul>
}
