// A room in a list.
import icons { Icon }
import ../../src/board { Listing }
import ./timeline { FreeNights }
import ./wording

// Its children are any more badges.
pub view RoomCard(listing: Listing, href: Href, children: view()) {
  live free_nights = listing.calendar.free_stretches().sum(free => free.nights())

  <li class="card room-card">
    <div>
      <h2><a href={href}>{listing.title}</a></h2>
      <p class="muted"><Icon name={icons.map_pin}/>{listing.area}</p>
      <p class="muted">
        <Icon name={icons.calendar}/>{wording.dates_with_year(listing.calendar.empty)}
      </p>
    </div>
    <FreeNights calendar={listing.calendar}/>
    <div class="row">
      <span class="badge primary">"{wording.nights(@free_nights)} free"</span>
      children()
      <span class="end rent">
        <strong>{wording.dollars(listing.monthly_rent)}</strong>" a month"
      </span>
    </div>
  </li>
}
