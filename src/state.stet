// What the server saves, and the rules that it follows. Rows are held in memory, and each change is
// synced to a log on disk before the reply is sent.
import server/members
import server/private_rows { Private }
import server/saved_state
import server/store
import ../share/calendar { Calendar, CleaningDays }
import ../share/money { Price }
import ../share/span { Span }
import ./roles { Role }
import ./rules

// A form shows the message that follows each `where`.
pub type UserName = Text
  where not it.is_blank() and it.char_count() <= 100, "Enter a name of up to 100 characters."

pub type Title = Text
  where not it.is_blank() and it.char_count() <= 80, "Enter a title of up to 80 characters."

pub type Area = Text
  where not it.is_blank() and it.char_count() <= 80, "Say where it is, in up to 80 characters."

pub type Description = Text where it.char_count() <= 2_000, "Keep this to 2,000 characters."

pub data Room {
  tenant_id: Text,
  title: Title,
  area: Area,
  description: Description,
  empty: Span,
  monthly_rent: Price,
  cleaning_days: CleaningDays,
  is_listed: Bool = true,
  is_taken_down: Bool = false,  // by staff
} where not (is_listed and is_taken_down)

pub fn Room.is_current(self, now: Moment) -> Bool { not @empty.is_over(span.today(now)) }

pub data RoomIndexes {
  tenant: store.Index<Text>,
  end: store.Index<Int>,          // of those on the board
  taken_down: store.Index<Text>,  // by title
}

pub RoomIndexes is store.Indexes<Text, Room> {
  fn add_keys(edit self, _id: Text, room: Room) {
    @tenant.add(room.tenant_id)
    if room.is_listed { @end.add(room.empty.end) }
    if room.is_taken_down { @taken_down.add(room.title.lower_ascii()) }
  }
}

pub type Status = waiting | accepted | declined | withdrawn | canceled

// An offer's price is in its Terms, so code that works out taken dates never holds one.
pub data Offer { room_id: Text, seeker_id: Text, stay: Span, status: Status = :waiting }

// Whether the tenant could accept it now.
pub fn Offer.is_open(self, calendar: Calendar) -> Bool {
  @status is :waiting and calendar.has_room_for(@stay)
}

pub data OfferIndexes {
  room: store.Index<Text>,
  seeker: store.Index<Text>,
  accepted_in: store.Index<Text>,  // by room
}

pub OfferIndexes is store.Indexes<Text, Offer> {
  fn add_keys(edit self, _id: Text, offer: Offer) {
    @room.add(offer.room_id)
    @seeker.add(offer.seeker_id)
    if offer.status is :accepted { @accepted_in.add(offer.room_id) }
  }
}

pub type Note = Text where it.char_count() <= 500, "Keep the note to 500 characters."

// The part of an offer that only its seeker and the room's tenant may see.
pub data Terms { price: Price, note: Note }

pub const max_counters = 5

pub type CounterNumber = Int where 1 <= it <= max_counters

// A counter also ends when its offer stops waiting, so ask `State.open_counter` whether it's open.
pub type CounterStatus = sent | turned_down | called_off

// What a tenant would take in place of an offer. `terms` are those that the stay would have, so
// their note is the seeker's. That lets a rule compare them with the stay's without reading either.
pub data SavedCounter {
  number: CounterNumber,
  stay: Span,
  terms: Private<Terms>,
  tenant_note: Private<Note>,
  status: CounterStatus = :sent,
}

pub const undo_window = 24h

// An offer's first decline, which is the only one that can be undone. `area` is what its room's was
// then.
pub data Decline { at: Moment, area: Area, is_undone: Bool = false }

pub fn Decline.undo_ends(self) -> Moment { @at + undo_window }

pub type State {
  // By user id. Show these to others, and not email addresses.
  pub names: store.Table<Text, UserName> = store.Table(),
  pub rooms: store.Table<Text, Room, store.InMemory, RoomIndexes> = store.Table(),     // by id
  pub offers: store.Table<Text, Offer, store.InMemory, OfferIndexes> = store.Table(),  // by id

  // By offer id. Each belongs to that offer's seeker.
  pub terms: store.Table<Text, Private<Terms>> = store.Table(),

  // Each offer's latest counter, by offer id. Its private parts belong to the seeker too.
  pub counters: store.Table<Text, SavedCounter> = store.Table(),

  // By offer id. An offer that was declined before there were undos has none.
  pub declines: store.Table<Text, Decline> = store.Table(),
}

pub State is store.Tables

// How many of a tenant's rooms have dates that aren't over, whether or not they're on the board.
pub fn State.current_room_count(self, tenant_id: Str, now: Moment) -> Int {
  own = @rooms.all_with_key(it => it.tenant, tenant_id).values()
  own.count(room => room.is_current(now))
}

pub fn State.offers_in(self, room_id: Str) -> List<Offer> {
  claim every offer: Offer {
    result.has(offer) == (offer.room_id == room_id and any id: Text { @offers.row(id) == offer })
  }

  @offers.all_with_key(it => it.room, room_id).values()
}

// This counts those that are ruled out, since they can come back or be countered.
pub fn State.has_waiting_offer(self, room_id: Str) -> Bool {
  claim result == any id: Text {
    @offers.row(id) is some(offer) and offer.room_id == room_id and offer.status is :waiting
  }

  @offers_in(room_id).any(offer => offer.status is :waiting)
}

// The tenant of the room that an offer is for.
pub fn State.tenant_of(self, offer_id: Str) -> Text? {
  offer = try @offers.get(offer_id)
  @rooms.get(offer.room_id)?.tenant_id
}

// The counter that an offer's seeker could answer now, whether or not it fits.
pub fn State.open_counter(self, offer_id: Str) -> SavedCounter? {
  counter = try @counters.get(offer_id)
  if counter.status is not :sent or @offers.get(offer_id)?.status != some(:waiting) { return none }
  counter
}

pub fn State.counters_sent(self, offer_id: Str) -> Int { @counters.get(offer_id)?.number else 0 }

pub fn State.has_had_undo(self, offer_id: Str) -> Bool {
  @declines.get(offer_id)?.is_undone == true
}

// When the time to undo an offer's decline runs out, for as long as there's any left. An undo may
// still be refused, for a reason that can go away in that time.
pub fn State.undo_until(self, offer_id: Str, now: Moment) -> Moment? {
  if @offers.get(offer_id)?.status != some(:declined) { return none }
  declined = try @declines.get(offer_id)
  if declined.is_undone or now >= declined.undo_ends() { none } else { declined.undo_ends() }
}

pub fn State.calendar_of(self, room_id: Str, room: Room, now: Moment) -> Calendar {
  claim result.empty == room.empty and result.cleaning_days == room.cleaning_days
  claim result.today == span.today(now)

  // The taken dates are those of this room's accepted stays, and no others.
  claim every stay: Span {
    result.taken.has(stay) == any id: Text {
      @offers.row(id) is some(offer)
        and offer.room_id == room_id
        and offer.status is :accepted
        and offer.stay == stay
    }
  }

  accepted = @offers.all_with_key(it => it.accepted_in, room_id).values()
  Calendar {
    empty: room.empty,
    cleaning_days: room.cleaning_days,
    taken: accepted.map(offer => offer.stay),
    today: span.today(now),
  }
}

// Whether a stay fits in a room, in terms of the saved rows alone.
pub spec fn State.is_free(self, room_id: Str, stay: Span, today: Int) -> Bool {
  room = @rooms.row(room_id) else return false
  room.empty.covers(stay) and today <= stay.start and every id: Text {
    if @offers.row(id) is some(other) and other.room_id == room_id and other.status is :accepted {
      stay.is_apart_from(other.stay, room.cleaning_days)
    }
  }
}

// This is kept apart from `undo_until`, which it checks. The 24 hours are from NOTES.md.
pub spec fn State.can_come_back_until(self, offer_id: Str, now: Moment) -> Moment? {
  (offer, first) = (try @offers.row(offer_id), try @declines.row(offer_id))
  ends = first.at + 24h
  if offer.status is :declined and not first.is_undone and now < ends { ends } else { none }
}

// An offer's price and note, for claims to speak of. Code has to ask `access.terms`.
pub spec fn State.saved_terms(self, offer_id: Str) -> Terms? {
  stored = try @terms.row(offer_id)
  stored.read(private_rows.read_as(stored.owner))
}

pub const database = saved_state.Database<State>.new()

// Users sign in with an email address that they've shown is theirs. Their session is in a cookie.
pub const store_options: saved_state.Options = saved_state.Options {
  members: members.Options {
    token_transport: :cookie,
    names: :confirmed_emails,
    // So that an admin who leaves can be removed by another. Any admin can then demote or disable
    // the rest, so say that in your README.
    top_role: Role.admin.rank(),
  },
}

pub State is saved_state.Stored {
  keeps_members = true
  keeps_jobs = true
  staff_role = Role.staff.rank()  // The lowest rank for an export that takes `Staff`.

  // This runs after every change, whichever mutation, job or sign-up made it. If a rule is broken,
  // nothing is saved.
  fn rules(before: State, after: State, edit tx: saved_state.Tx) {
    // A new table won't compile until it's listed here, so that it isn't left without rules.
    State { names: _, rooms: _, offers: _, declines: _, terms: _, counters: _ } = after
    rules.check_names(before, after, edit tx)
    rules.check_rooms(before, after, edit tx)
    rules.check_offers_and_declines(before, after, edit tx)
    rules.check_terms_and_counters(before, after, edit tx)

    // No mutation makes stays clash or leaves out a price, even without the guards in `invariants`.
    if not tx.skips_proof {
      proved require if rules.has_no_clashes(before) { rules.has_no_clashes(after) }
      proved require if rules.has_all_terms(before) { rules.has_all_terms(after) }
      proved require if rules.has_readable_counters(before) { rules.has_readable_counters(after) }
    }

    // Whatever the rules above allow, nobody is held to something that they didn't agree to.
    if not tx.skips_proof {
      proved require rules.books_only_what_was_agreed(before, after, tx.user_id)
      proved require rules.keeps_withdrawals(before, after)
      proved require rules.reopens_no_counter(before, after)
      proved require rules.keeps_ended_offers(before, after, tx.user_id, tx.now)
      proved require rules.keeps_first_declines(before, after)
    }
  }

  // These run after every change too, and on all the rows when a new release starts.
  fn invariants(before: State, after: State, edit checks: saved_state.Checks) {
    // Stays could be made to clash either by accepting one or by editing their room.
    stays_fit = after.offers.all_changes(before.offers, (id, _, _) => rules.stay_fits(after, id))
      and after.rooms.all_changes(before.rooms, (id, _, _) => rules.stays_fit_in(after, id))
    checks.guard_rule("accepted stays keep to the room's dates and cleaning days", stays_fit)

    // Without its terms, an offer would break its room's plan and its seeker's list for good.
    have_terms = after.offers.all_changes(before.offers, (id, _, _) => rules.has_terms(after, id))
      and after.terms.all_changes(before.terms, (id, _, _) => rules.has_terms(after, id))
    checks.guard_rule("every offer has terms, which belong to its seeker", have_terms)
  }
}
