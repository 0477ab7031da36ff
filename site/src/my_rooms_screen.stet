// The rooms that a tenant has posted.
import ../../src/rooms
import ./layout { WidePage }

view MyRooms() at "/" in WidePage {
  live titles = await Server.rooms.mine()

  <title>"My rooms"</title>
  <header>
    <h1>"My rooms"</h1>
    <a class="button primary" href="/my-rooms/new">"Post a room"</a>
  </header>
  <ul class="list">
    for i, title in @titles key i { <li>{title}</li> }
  </ul>
}
