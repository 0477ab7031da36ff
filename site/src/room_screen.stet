// A room as seekers see it.
import time { Date }
import widgets/dialog
import ../../src/board
import ../../src/rooms
import ./layout { WidePage }
import ./offer_form { OfferForm }
import ./own_offers { OfferList }
import ./stay_picker { StayPicker }
import ./wording
import ../../src/offers

// The dates are in the address, so that a search on the board can pass them on.
view RoomScreen(
  id: Text,
  edit check_in: Date? = none,
  edit check_out: Date? = none,
) at "/rooms/{id}" in WidePage {
  live listing = await Server.board.listing(id)
  live my_offers = await Server.offers.mine()
  live calendar = @listing.calendar

  <title>{@listing.title}</title>
  <div class="sunrise stack">
    <hgroup>
      <h1>{@listing.title}</h1>
      <p>"{@listing.area} · Posted by {@listing.tenant_name}"</p>
    </hgroup>
    if not @listing.description.is_blank() { <p class="note">{@listing.description}</p> }
    <div class="row facts">
      <span>"Empty {wording.dates_with_year(@calendar.empty)}"</span>
      <span>"{wording.dollars(@listing.monthly_rent)} a month"</span>
      <span>{wording.cleaning(@calendar.cleaning_days)}</span>
      if @listing.may_take_down { <TakeDownButton room_id={id}/> }
      if @listing.may_lift { <LiftButton room_id={id}/> }
    </div>
  </div>
  <div class="room-columns">
    <div class="card stack">
      <hgroup>
        <h2>"Free dates"</h2>
        <p class="free-dates">{wording.free_dates(@calendar)}</p>
      </hgroup>
      <StayPicker calendar={@calendar} check_in={edit @check_in} check_out={edit @check_out}/>
    </div>
    if @listing.is_mine {
      <div class="card stack">
        <p>"This is how seekers see your room."</p>
        <a class="button primary" href="/my-rooms/{id}">"See your offers"</a>
      </div>
    } else if @listing.is_taken_down {
      <p class="alert warning">"Staff took this room down, so it isn't taking offers."</p>
    } else if not @listing.is_listed {
      <p class="alert">"This room is off the board, and isn't taking offers."</p>
    } else if @calendar.free_stretches().is_empty() {
      <p class="alert">"This room has no nights left."</p>
    } else {
      <OfferForm listing={@listing} check_in={edit @check_in} check_out={edit @check_out}/>
    }
  </div>
  <OfferList heading="Your offers for this room" list={@my_offers.filter(it => it.room_id == id)}/>
}

view TakeDownButton(room_id: Text) {
  <button
    class="small danger end"
    on.click={
      if await dialog.confirm(
        "Take this room down?",
        detail: "Its tenant can't put it back on the board until staff lift the take-down.",
        accept: "Take it down",
        is_destructive: true,
      ) {
        await Server.rooms.take_down(room_id)
      }
    }
  >
    "Take down"
  </button>
}

view LiftButton(room_id: Text) {
  <button
    class="small end"
    on.click={
      if await dialog.confirm(
        "Lift the take-down?",
        detail: "The room stays off the board until its tenant puts it back.",
        accept: "Lift it",
      ) {
        await Server.rooms.lift_take_down(room_id)
      }
    }
  >
    "Lift take-down"
  </button>
}
