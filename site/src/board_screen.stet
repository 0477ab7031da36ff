// The board, where seekers look for a room.
import router
import time { Date }
import extra/data_table/pagination { Pagination }
import ../../share/search
import ../../src/board { Wanted }
import ./layout { Field, WidePage }
import ./room_card { RoomCard }

view Board(
  edit words: Text = "",
  edit check_in: Date? = none,
  edit check_out: Date? = none,
  edit page: Int = 1,
) at "/" in WidePage {
  live found = await Server.board.search(
    Wanted { words: @words, check_in: @check_in, check_out: @check_out },
    @page,
  )
  live is_searching =
    not search.words_in(@words).is_empty() or @check_in is not none or @check_out is not none

  <title>"Find a room"</title>
  <div class="sunrise stack">
    <hgroup>
      <h1>"Borrow a room while someone's away"</h1>
      <p>"Pick just the nights you need, and name your own price."</p>
    </hgroup>
    <div class="search" role="search" on.input={@page = 1}>
      <Field
        label="Where or what"
        type="search"
        placeholder="Oakland, balcony…"
        value={edit @words}
      />
      <Field label="Check-in" type="date" value={edit @check_in}/>
      <Field label="Check-out" type="date" value={edit @check_out}/>
    </div>
  </div>
  if @check_in is some(from) and @check_out is some(to) and to <= from {
    <p class="empty" role="status">"Choose a check-out day that's after the check-in."</p>
  } else if @found.total > 0 {
    <p class="muted" role="status">{@found.total.with_noun("room", "rooms")}</p>
  } else if @is_searching {
    <p class="empty" role="status">"No room matches. Try a shorter stay or fewer words."</p>
  } else {
    <div class="empty">
      <p role="status">"There are no rooms on the board yet. Going away yourself?"</p>
      <a class="button primary" href="/my-rooms/new">"Post a room"</a>
    </div>
  }
  <ul class="cards">
    for listing in @found.listings {
      <RoomCard listing={listing} href={router.with_current_query("/rooms/{listing.id}")}>
        if listing.is_mine { <span class="badge">"Yours"</span> }
      </RoomCard>
    }
  </ul>
  if @found.page_count > 1 {
    <Pagination page={@found.page} page_count={@found.page_count} on.change={@page = value}/>
  }
}
