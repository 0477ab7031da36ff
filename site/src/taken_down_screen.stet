// The staff's list of the rooms that are taken down. Anyone else gets the error page.
import extra/data_table/pagination { Pagination }
import ../../src/board
import ./layout { NarrowPage }
import ./wording

view TakenDownScreen(edit page: Int = 1) at "/taken-down" in NarrowPage {
  live found = await Server.board.taken_down(@page)

  <title>"Taken-down rooms"</title>
  <nav><a href="/account">"Back"</a></nav>
  <hgroup>
    <h1>"Taken-down rooms"</h1>
    <p>"To lift a take-down, open the room."</p>
  </hgroup>
  if @found.total == 0 { <p class="empty">"No room is taken down."</p> }
  <ul class="list">
    for listing in @found.listings {
      <li>
        <div>
          <a href="/rooms/{listing.id}">{listing.title}</a>
          <small>
            "{listing.area} · {wording.dates_with_year(listing.calendar.empty)} · Posted by {listing.tenant_name}"
          </small>
        </div>
      </li>
    }
  </ul>
  if @found.page_count > 1 {
    <Pagination page={@found.page} page_count={@found.page_count} on.change={@page = value}/>
  }
}
