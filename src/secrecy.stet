// A proof that what the board shows doesn't depend on anyone's price. Nothing calls this.
import server/backend { Now, User }
import server/private_rows { Private }
import ./board { Wanted }
import ./state { State, Terms }

// A refusal could give a price away too, so those are compared as well.
type Answer<T, E> = replied(T) | refused(E)

fn answer_of<T, E>(ask: fn() -> T fails E) -> Answer<T, E> {
  :replied(ask() catch refusal { return :refused(refusal) })
}

// Giving any offer another price and note changes neither the board nor a room's listing.
pub fn board_hides_prices(
  edit db: State,
  user: User,
  now: Now,
  room_id: Text,
  wanted: Wanted,
  page: Int,
  offer_id: Str,
  other: Private<Terms>,
) -> ProofOnly<Bool> fails nothing {
  claim result

  found = answer_of(() => board.search(user, db, now, wanted, page))
  listing = answer_of(() => board.listing(user, db, now, room_id))
  db.terms.put(offer_id, other)
  found_after = answer_of(() => board.search(user, db, now, wanted, page))
  listing_after = answer_of(() => board.listing(user, db, now, room_id))
  proof_only(identical(found, found_after) and identical(listing, listing_after))
}
