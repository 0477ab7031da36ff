// Proofs that what a user is told doesn't depend on anyone else's price, note or counter. Each asks
// once, changes an offer's terms and its counter, and asks again. Nothing calls them.
import calls { Edit, Seen }
import server/backend { Now, Staff, Tx, User }
import server/private_rows { Private }
import ../share/span { Span }
import ./access
import ./board { Wanted }
import ./counters { CounterProposal, NewCounter }
import ./decisions { Promise, Withdrawal }
import ./offers { Deal, NewOffer, PriceAndNote }
import ./plans
import ./rooms
import ./state { SavedCounter, State, Terms }

// A refusal could give a price away too, so those are compared as well.
type Answer<T, E> = replied(T) | refused(E)

fn answer_of<T, E>(ask: fn() -> T fails E) -> Answer<T, E> {
  :replied(ask() catch refusal { return :refused(refusal) })
}

// Other terms that an offer might have had, and another counter or none.
pub data Secret { offer_id: Text, other: Private<Terms>, counter: SavedCounter? }

fn Secret.put_in(self, edit db: State) {
  db.terms.put(@offer_id, @other)
  if @counter is some(counter) {
    db.counters.put(@offer_id, counter)
  } else {
    db.counters.remove(@offer_id)
  }
}

// Giving any offer another price, note or counter changes neither the board nor a room's listing.
pub fn board_hides_prices(
  edit db: State,
  user: User,
  now: Now,
  room_id: Text,
  wanted: Wanted,
  page: Int,
  secret: Secret,
) -> ProofOnly<Bool> fails nothing {
  claim result

  found = answer_of(() => board.search(user, db, now, wanted, page))
  listing = answer_of(() => board.listing(user, db, now, room_id))
  secret.put_in(edit db)
  found_after = answer_of(() => board.search(user, db, now, wanted, page))
  listing_after = answer_of(() => board.listing(user, db, now, room_id))
  proof_only(identical(found, found_after) and identical(listing, listing_after))
}

// This doesn't ask access.stet, or a mistake there would change the rule along with the code.
fn may_know(db: State, user: User, secret: Secret) -> Bool {
  offer = db.offers.get(secret.offer_id) else return true
  offer.seeker_id == user.id or db.rooms.get(offer.room_id)?.tenant_id == user.id
}

pub fn own_offers_hide_prices(
  edit db: State,
  user: User,
  now: Now,
  secret: Secret,
) -> ProofOnly<Bool> fails nothing {
  claim result

  if may_know(db, user, secret) { return proof_only(true) }
  rows = answer_of(() => access.own_offers(db, user))
  listed = answer_of(() => offers.mine(user, db, now))
  secret.put_in(edit db)
  rows_after = answer_of(() => access.own_offers(db, user))
  prove identical(rows, rows_after)  // The reply is built from these.
  listed_after = answer_of(() => offers.mine(user, db, now))
  proof if listed is :replied(was) and listed_after is :replied(same) and rows is :replied(made) {
    prove was.size == made.size and same.size == made.size
    prove every i in 0..made.size { was[i].obstacle == same[i].obstacle }
    prove every i in 0..made.size { identical(was[i], same[i]) }
  }

  proof_only(identical(listed, listed_after))
}

pub fn own_rooms_hide_prices(
  edit db: State,
  user: User,
  now: Now,
  secret: Secret,
) -> ProofOnly<Bool> fails nothing {
  claim result

  listed = answer_of(() => rooms.mine(user, db, now))
  secret.put_in(edit db)
  listed_after = answer_of(() => rooms.mine(user, db, now))
  proof_only(identical(listed, listed_after))
}

pub fn taken_down_rooms_hide_prices(
  edit db: State,
  staff: Staff,
  now: Now,
  page: Int,
  secret: Secret,
) -> ProofOnly<Bool> fails nothing {
  claim result

  listed = answer_of(() => board.taken_down(staff, db, now, page))
  secret.put_in(edit db)
  listed_after = answer_of(() => board.taken_down(staff, db, now, page))
  proof_only(identical(listed, listed_after))
}

pub fn plans_hide_prices(
  edit db: State,
  user: User,
  now: Now,
  room_id: Text,
  secret: Secret,
) -> ProofOnly<Bool> fails nothing {
  claim result

  if may_know(db, user, secret) { return proof_only(true) }
  rows = answer_of(() => access.offers_for(db, user, room_id))
  plan = answer_of(() => plans.for_room(user, db, now, room_id))
  secret.put_in(edit db)
  rows_after = answer_of(() => access.offers_for(db, user, room_id))
  prove identical(rows, rows_after)  // The reply is built from these.
  plan_after = answer_of(() => plans.for_room(user, db, now, room_id))
  proof_only(identical(plan, plan_after))
}

pub fn previews_hide_prices(
  edit db: State,
  user: User,
  now: Now,
  offer_id: Text,
  stay: Span,
  secret: Secret,
) -> ProofOnly<Bool> fails nothing {
  claim result

  if may_know(db, user, secret) { return proof_only(true) }
  room_id = db.offers.get(offer_id)?.room_id else ""
  rows = answer_of(() => access.offers_for(db, user, room_id))
  total = answer_of(() => plans.total_around(user, db, now, offer_id, stay))
  secret.put_in(edit db)
  rows_after = answer_of(() => access.offers_for(db, user, room_id))
  prove identical(rows, rows_after)  // The reply is built from these.
  total_after = answer_of(() => plans.total_around(user, db, now, offer_id, stay))
  proof_only(identical(total, total_after))
}

// ## Refusals
// Nobody can find a price by guessing at it, or by seeing which of their offers are refused. That
// these mutations copy no price elsewhere is among their own claims.

pub fn offering_hides_prices(
  edit db: State,
  edit tx: Tx,
  user: User,
  room_id: Text,
  offer: NewOffer,
  secret: Secret,
) -> ProofOnly<Bool> fails nothing {
  claim result

  var db_copy = copy db, tx_copy = copy tx

  // allow(lost-edit): both runs have to start from the same rows.
  answer = answer_of(() => {
    _ = offers.make(user, edit db_copy, edit tx_copy, room_id, offer)
  })

  secret.put_in(edit db)
  answer_after = answer_of(() => { _ = offers.make(user, edit db, edit tx, room_id, offer) })
  proof_only(identical(answer, answer_after))
}

pub fn revising_hides_prices(
  edit db: State,
  user: User,
  id: Text,
  change: Edit<PriceAndNote>,
  secret: Secret,
) -> ProofOnly<Bool> fails nothing {
  claim result

  if may_know(db, user, secret) { return proof_only(true) }
  var db_copy = copy db

  // allow(lost-edit): both runs have to start from the same rows.
  answer = answer_of(() => offers.revise(user, edit db_copy, id, change))
  secret.put_in(edit db)
  answer_after = answer_of(() => offers.revise(user, edit db, id, change))
  proof_only(identical(answer, answer_after))
}

pub type Decision = accept | decline(Promise) | withdraw(Seen<Withdrawal>) | cancel

fn decide(user: User, edit db: State, edit tx: Tx, decision: Decision, seen: Seen<Deal>) {
  match decision {
    :accept => decisions.accept(user, edit db, edit tx, seen)
    :decline(promised) => decisions.decline(user, edit db, edit tx, seen, promised)
    :withdraw(withdrawal) => decisions.withdraw(user, edit db, edit tx, withdrawal)
    :cancel => decisions.cancel(user, edit db, edit tx, seen)
  }
}

pub fn deciding_hides_prices(
  edit db: State,
  edit tx: Tx,
  user: User,
  decision: Decision,
  seen: Seen<Deal>,
  secret: Secret,
) -> ProofOnly<Bool> fails nothing {
  claim result

  if may_know(db, user, secret) { return proof_only(true) }
  var db_copy = copy db, tx_copy = copy tx

  // allow(lost-edit): both runs have to start from the same rows.
  answer = answer_of(() => decide(user, edit db_copy, edit tx_copy, decision, seen))
  secret.put_in(edit db)
  answer_after = answer_of(() => decide(user, edit db, edit tx, decision, seen))
  proof_only(identical(answer, answer_after))
}

pub fn undoing_hides_prices(
  edit db: State,
  edit tx: Tx,
  user: User,
  seen: Seen<Deal>,
  secret: Secret,
) -> ProofOnly<Bool> fails nothing {
  claim result

  if may_know(db, user, secret) { return proof_only(true) }
  var db_copy = copy db, tx_copy = copy tx

  // allow(lost-edit): both runs have to start from the same rows.
  answer = answer_of(() => decisions.undo_decline(user, edit db_copy, edit tx_copy, seen))
  secret.put_in(edit db)
  answer_after = answer_of(() => decisions.undo_decline(user, edit db, edit tx, seen))
  proof_only(identical(answer, answer_after))
}

pub fn countering_hides_prices(
  edit db: State,
  edit tx: Tx,
  user: User,
  seen: Seen<Deal>,
  counter: NewCounter,
  secret: Secret,
) -> ProofOnly<Bool> fails nothing {
  claim result

  if may_know(db, user, secret) { return proof_only(true) }
  var db_copy = copy db, tx_copy = copy tx

  // allow(lost-edit): both runs have to start from the same rows.
  answer = answer_of(() => counters.send(user, edit db_copy, edit tx_copy, seen, counter))
  secret.put_in(edit db)
  answer_after = answer_of(() => counters.send(user, edit db, edit tx, seen, counter))
  proof_only(identical(answer, answer_after))
}

pub type Settlement = take_back | accept | turn_down

fn settle(user: User, edit db: State, edit tx: Tx, how: Settlement, seen: Seen<CounterProposal>) {
  match how {
    :take_back => counters.take_back(user, edit db, seen)
    :accept => counters.accept(user, edit db, edit tx, seen)
    :turn_down => counters.turn_down(user, edit db, edit tx, seen)
  }
}

pub fn settling_hides_prices(
  edit db: State,
  edit tx: Tx,
  user: User,
  how: Settlement,
  seen: Seen<CounterProposal>,
  secret: Secret,
) -> ProofOnly<Bool> fails nothing {
  claim result

  if may_know(db, user, secret) { return proof_only(true) }
  var db_copy = copy db, tx_copy = copy tx

  // allow(lost-edit): both runs have to start from the same rows.
  answer = answer_of(() => settle(user, edit db_copy, edit tx_copy, how, seen))
  secret.put_in(edit db)
  answer_after = answer_of(() => settle(user, edit db, edit tx, how, seen))
  prove identical(answer, answer_after) by { cases how }
  proof_only(identical(answer, answer_after))
}
