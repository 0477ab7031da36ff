// The forms in which a tenant posts a room and edits it.
import editing { Draft }
import router
import ../../src/board
import ../../src/rooms { RoomDetails }
import ./layout { Field, NarrowPage }

view NewRoom() at "/my-rooms/new" in NarrowPage {
  var draft = Draft<RoomDetails>.blank()

  <title>"Post a room"</title>
  <hgroup>
    <h1>"Post a room"</h1>
    <p>"Say when you'll be away. As offers come in, we'll find the mix that pays the most."</p>
  </hgroup>
  <form
    class="card"
    edits={edit @draft}
    key={1}
    on.submit={
      id = await Server.rooms.post(form)
      router.push("/my-rooms/{id}")
    }
  >
    <RoomFields room={edit @draft}/>
    <footer><button class="primary">"Post my room"</button></footer>
  </form>
}

view EditRoom(id: Text) at "/my-rooms/{id}/edit" in NarrowPage {
  live details = await Server.rooms.details(id)
  live listing = await Server.board.listing(id)
  var draft = Draft.of(@details)

  <title>"Edit your room"</title>
  <h1>"Edit your room"</h1>
  <form
    class="card"
    edits={edit @draft}
    key={id}
    on.submit={
      await Server.rooms.update(id, form)
      router.push("/my-rooms/{id}")
    }
  >
    if @listing.calendar.is_booked() {
      <p class="alert">
        "Your guests booked this room by its title and neighborhood, so those can't change until every accepted stay is over."
      </p>
    }
    <RoomFields room={edit @draft}/>
    <footer>
      <button type="button" on.click={router.push("/my-rooms/{id}")}>"Cancel"</button>
      <button class="primary">"Save"</button>
    </footer>
  </form>
}

view RoomFields(edit room: Draft<RoomDetails>) {
  <Field label="Title" value={edit @room.title} placeholder="Sunny room near campus" required/>
  <Field label="Neighborhood and city" value={edit @room.area} required/>
  <div>
    <label>
      "About the room"
      <textarea
        rows="3"
        value={edit @room.description}
        placeholder="Furniture, housemates, pets… Keep the street address for the guests you accept."
      ></textarea>
    </label>
  </div>
  <div class="pair">
    <Field label="Empty from" type="date" value={edit @room.leaving} required/>
    <Field label="Back on" type="date" value={edit @room.returning} required/>
  </div>
  <div class="pair">
    <Field label="Monthly rent ($)" inputmode="decimal" value={edit @room.monthly_rent} required/>
    <Field label="Cleaning days" type="number" value={edit @room.cleaning_days} required/>
  </div>
  <small class="muted">
    "Seekers can see the rent. Cleaning days are kept free between guests: with 2, someone who leaves on Monday can be followed on Wednesday."
  </small>
}
