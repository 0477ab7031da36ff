// These tests break each rule in `State.rules` on purpose. The mutations never do, so nothing else
// would notice if a rule were weakened or removed.
import ../share/span { dates, day }
import ./offer_life

// Returns the rule that stops `user_id` from making this edit, starting from a State in which Ann
// has one room. She has accepted Bo's offer for it, Cy's would fit, and none of Di's would.
// One of Di's has an open counter, and one had a counter. Staff have taken down Ed's room.
// Ann has declined three of Flo's: one just now, one twice, and one before there were undos.
fn rule_against(
  user_id: Str,
  role: Int = 0,
  now: Moment = Moment.epoch(),
  make_edit: fn(edit State),
) -> Text? {
  var before = State {}
  before.rooms.insert("attic", room_of("ann"))
  before.rooms.insert("tent", taken_down("ed"))
  before.offers.insert("bo", offer_by("bo", :accepted, dates("06-01", "06-10")))
  before.offers.insert("cy", offer_by("cy", :waiting))
  before.offers.insert("overlaps", offer_by("di", :waiting, dates("06-09", "06-20")))
  before.offers.insert("too close", offer_by("di", :waiting, dates("06-11", "06-20")))
  before.offers.insert("too long", offer_by("di", :waiting, dates("08-20", "09-02")))
  for id in ["declined", "twice", "long ago"] {
    before.offers.insert(id, offer_by("flo", :declined))
  }

  before.declines.insert("declined", first_decline())
  before.declines.insert("twice", Decline { ..first_decline(), is_undone: true })
  for (id, offer) in before.offers.all().to_list() {
    before.terms.insert(id, terms_of(offer.seeker_id, 300))
  }

  before.counters.insert("overlaps", counter_to("di", 1))
  before.counters.insert("too close", SavedCounter { ..counter_to("di", 1), status: :called_off })
  before.counters.insert("declined", counter_to("flo", 1))
  var after = copy before, tx = saved_state.fake_tx(user_id, now, role)
  make_edit(edit after)
  saved_state.run_rules(before, after, edit tx)
  tx.broken_rule.map(rule => "{rule}")
}

fn is_allowed(user_id: Str, role: Int = 0, make_edit: fn(edit State)) -> Bool {
  rule_against(user_id, role, make_edit) is none
}

fn room_of(tenant_id: Str) -> Room {
  Room {
    tenant_id,
    title: "Attic",
    area: "Oakland",
    description: "",
    empty: dates("06-01", "09-01"),
    monthly_rent: 900,
    cleaning_days: 2,
  }
}

fn taken_down(tenant_id: Str) -> Room {
  Room { ..room_of(tenant_id), is_listed: false, is_taken_down: true }
}

fn offer_by(seeker_id: Str, status: Status, stay: Span = dates("06-12", "06-20")) -> Offer {
  Offer { room_id: "attic", seeker_id, stay, status }
}

fn terms_of(seeker_id: Str, price: Price) -> Private<Terms> {
  Private(seeker_id, Terms { price, note: "" })
}

fn counter_to(seeker_id: Str, number: CounterNumber) -> SavedCounter {
  SavedCounter {
    number,
    stay: dates("07-01", "07-10"),
    terms: terms_of(seeker_id, 400),
    tenant_note: Private(seeker_id, ""),
  }
}

fn first_decline() -> Decline { Decline { at: Moment.epoch(), area: "Oakland" } }

fn add_offer(edit db: State, offer: Offer) {
  db.offers.put("new", offer)
  db.terms.put("new", terms_of(offer.seeker_id, 300))
}

fn force_status(edit db: State, id: Str, status: Status) {
  _ = db.offers.update(id, offer => { offer.status = status })
}

fn decline_all_and_put(edit db: State, attic: Room) {
  for id in ["cy", "overlaps", "too close", "too long"] { force_status(edit db, id, :declined) }
  db.rooms.put("attic", attic)
}

test "only staff can set someone else's name" {
  expect is_allowed("ann", current => current.names.put("ann", "Ann"))
  expect not is_allowed("bo", current => current.names.put("ann", "Ann"))
  expect is_allowed("bo", Role.staff.rank(), current => current.names.put("ann", "Ann"))
}

test "only its tenant can post or edit a room" {
  cheaper = Room { ..room_of("ann"), monthly_rent: 1 }
  expect is_allowed("ann", db => db.rooms.put(each("attic", "new"), cheaper))
  expect not is_allowed("bo", db => db.rooms.put(each("attic", "new"), cheaper))
  expect not is_allowed("bo", db => db.rooms.put("attic", room_of("bo")))
  expect not is_allowed("bo", db => db.rooms.remove("attic"))
}

test "staff can take a room down, but not edit it" {
  staff = Role.staff.rank()
  expect is_allowed("bo", staff, db => db.rooms.put("attic", taken_down("ann")))
  expect not is_allowed("bo", db => db.rooms.put("attic", taken_down("ann")))
  expect not is_allowed("bo", staff, db => db.rooms.put("attic", taken_down("bo")))
}

test "staff can lift a take-down, but not put the room back" {
  (staff, lifted) = (Role.staff.rank(), Room { ..room_of("ed"), is_listed: false })
  expect is_allowed("bo", staff, db => db.rooms.put("tent", lifted))
  expect not is_allowed("bo", db => db.rooms.put("tent", lifted))
  expect not is_allowed("bo", staff, db => db.rooms.put("tent", room_of("ed")))
}

test "a tenant can't end a take-down, even if they're staff" {
  lifted = Room { ..room_of("ed"), is_listed: each(true, false) }
  expect rule_against("ed", each(Role.all).rank(), db => db.rooms.put("tent", lifted))
    == "only staff lift a take-down, and never on their own room"
  expect is_allowed("ed", db => db.rooms.put("tent", Room { ..taken_down("ed"), monthly_rent: 1 }))
}

test "a room's title and area are fixed until its accepted stays are over or canceled" {
  other = each(Room { ..room_of("ann"), title: "Tent" }, Room { ..room_of("ann"), area: "Fresno" })
  noon = day("06-10").start_of_day() + 12h
  expect rule_against("ann", 0, noon - 1ms, db => decline_all_and_put(edit db, other))
    == "a booked room keeps its title and area"
  expect rule_against("ann", 0, noon, db => decline_all_and_put(edit db, other)) is none
  expect is_allowed("ann", db => {
    force_status(edit db, "bo", :canceled)
    decline_all_and_put(edit db, other)
  })
}

test "a waiting offer fixes a room's area, but not its title" {
  later = day("07-01").start_of_day()
  (moved, renamed) =
    (Room { ..room_of("ann"), area: "Fresno" }, Room { ..room_of("ann"), title: "Tent" })
  expect rule_against("ann", 0, later, db => db.rooms.put("attic", moved))
    == "a room with a waiting offer keeps its area"
  expect rule_against("ann", 0, later, db => db.rooms.put("attic", renamed)) is none
}

test "the index that a search walks has no room that's off the board" {
  var db = State {}
  db.rooms.insert("listed", room_of("ann"))
  db.rooms.insert("unlisted", Room { ..room_of("ann"), is_listed: false })
  db.rooms.insert("taken down", taken_down("ann"))
  expect db.rooms.all_by(it => it.end).keys() == ["listed"]
}

test "no change takes a tenant past twenty current rooms" {
  (user, added, is_listed) = (each("ann", "bo"), each(19..=21), each(true, false))
  total = added + if user == "ann" { 1 } else { 0 }
  expect (total <= 20) == is_allowed(user, db => {
    for i in 0..added { db.rooms.put("new {i}", Room { ..room_of(user), is_listed }) }
  })
}

test "a tenant who already has too many rooms can still edit them" {
  var db = State {}
  for i in 0..25 { db.rooms.put("{i}", room_of("ann")) }
  unlisted = Room { ..room_of("ann"), is_listed: false }
  expect rules.keeps_room_limit(db, Moment.epoch(), room_of("ann"), unlisted)
}

test "only its seeker makes an offer, and never for their own room" {
  rule = "only a seeker makes an offer, and each side accepts only what the other proposed"
  expect is_allowed("cy", db => add_offer(edit db, offer_by("cy", :waiting)))
  expect rule_against("cy", db => add_offer(edit db, offer_by("cy", :accepted))) == rule
  expect rule_against("ann", db => add_offer(edit db, offer_by(each("ann", "cy"), :waiting)))
    == rule
}

test "an offer can't be saved without its terms, or lose them" {
  expect rule_against("cy", db => db.offers.put("new", offer_by("cy", :waiting)))
    == "every offer has terms, which belong to its seeker"
  expect not is_allowed("cy", db => db.terms.remove("cy"))
}

// Whether the user may change just the status of an offer of Cy's, which has no counter or undo.
fn may_step(user_id: Str, is_disabling_cy: Bool, from: Status, to: Status) -> Bool {
  var before = State {}
  before.rooms.insert("attic", room_of("ann"))
  before.offers.insert("cy", offer_by("cy", from))
  var after = copy before
  force_status(edit after, "cy", to)
  offer_life.allows(before, after, user_id, Moment.epoch(), is_disabling_cy, "cy")
}

test "an offer that has ended stays that way, apart from an undo or a withdrawal in its place" {
  (ended, status) = (each(Status.declined, :withdrawn, :canceled), each(Status.all))
  expect not may_step(each("ann", "cy"), is_disabling_cy: each(true, false), ended, status)
}

test "only the tenant answers an offer, and only its seeker withdraws it" {
  user = each("ann", "bo", "cy")
  expect is_allowed(user, db => force_status(edit db, "cy", each(:accepted, :declined)))
    == (user == "ann")
  expect is_allowed(user, db => force_status(edit db, "cy", :withdrawn)) == (user == "cy")
  expect is_allowed(user, db => force_status(edit db, "bo", :canceled)) == (user != "cy")
}

test "staff can't touch an offer or its price while its seeker's account is enabled" {
  (role, id) = (each(Role.staff, :admin).rank(), each("bo", "cy"))
  status = each(Status.all.filter(it => it != if id == "bo" { :accepted } else { :waiting }))
  expect not is_allowed("clerk", role, db => force_status(edit db, id, status))
  expect not is_allowed("clerk", role, db => db.terms.put(id, terms_of(id, 1)))
}

test "all that disabling may do to an offer is withdraw it while it's waiting" {
  (from, to) = (each(Status.all), each(Status.all))
  expect may_step("clerk", is_disabling_cy: true, from, to)
    == (from is :waiting and to is :withdrawn)
}

test "once the day before check-in has passed, only the tenant ends a stay" {
  (noon, role) = (day("06-01").start_of_day() + 12h, each(Role.all).rank())
  expect rule_against("bo", role, noon - 1ms, db => force_status(edit db, "bo", :canceled)) is none
  expect rule_against("ann", role, noon, db => force_status(edit db, "bo", :canceled)) is none
  expect rule_against("bo", role, noon, db => force_status(edit db, "bo", :canceled))
    == "only the tenant ends a stay that has begun"
}

test "an accepted stay can't be moved, reopened or removed" {
  user = each("ann", "bo")
  expect not is_allowed(user, db => db.offers.put("bo", offer_by("bo", :accepted)))
  expect not is_allowed(
    user,
    db => force_status(edit db, "bo", each(:waiting, :withdrawn, :declined)),
  )
  expect not is_allowed(user, db => db.offers.remove("bo"))
}

test "only its seeker changes a price, and only while it's waiting" {
  expect is_allowed("cy", db => db.terms.put("cy", terms_of("cy", 1)))
  expect not is_allowed("ann", db => db.terms.put("cy", terms_of(each("ann", "cy"), 1)))
  expect not is_allowed("bo", db => db.terms.put("bo", terms_of("bo", 1)))
}

test "a stay that doesn't fit can't be accepted" {
  id = each("overlaps", "too close", "too long")
  expect not is_allowed("ann", db => force_status(edit db, id, :accepted))
}

test "a room can't be changed so that its accepted stays no longer fit" {
  later = Room { ..room_of("ann"), empty: dates("06-02", "09-01") }
  expect not is_allowed("ann", db => db.rooms.put("attic", later))
  expect not is_allowed("ann", db => db.rooms.remove("attic"))

  cleaning_days: CleaningDays = each(2, 3)
  expect (cleaning_days == 2) == is_allowed("ann", db => {
    force_status(edit db, "cy", :accepted)
    db.rooms.put("attic", Room { ..room_of("ann"), cleaning_days })
  })
}

test "only the tenant sends a counter, to a waiting offer, and with the next number" {
  (user, role) = (each("ann", "cy", "di"), each(Role.all).rank())
  number: CounterNumber = each(1, 2, 3)
  expect is_allowed(user, role, db => db.counters.put("cy", counter_to("cy", number)))
    == (user == "ann" and number == 1)
  expect is_allowed(user, role, db => db.counters.put("too close", counter_to("di", number)))
    == (user == "ann" and number == 2)
  expect not is_allowed(user, role, db => db.counters.put("bo", counter_to("bo", number)))
  expect not is_allowed(user, role, db => db.counters.put("cy", counter_to("ann", number)))
}

test "a counter that has been sent can't be edited or removed" {
  (user, status) = (each("ann", "di"), each(CounterStatus.all))
  cheaper = SavedCounter { ..counter_to("di", 1), terms: terms_of("di", 1), status }
  expect not is_allowed(user, db => db.counters.put("overlaps", cheaper))
  expect not is_allowed(user, db => db.counters.remove("overlaps"))
}

test "either side can call a counter off, but staff can't while its tenant is enabled" {
  (user, role) = (each("ann", "di", "clerk"), each(Role.all).rank())
  called_off = SavedCounter { ..counter_to("di", 1), status: :called_off }
  expect is_allowed(user, role, db => db.counters.put("overlaps", called_off)) == (user != "clerk")
}

test "a price can't change under an open counter" {
  expect rule_against("di", db => db.terms.put("overlaps", terms_of("di", 1)))
    == "a counter ends when its offer's price or note changes"
}

fn book(edit db: State, id: Str, stay: Span = dates("07-01", "07-10"), price: Price = 400) {
  db.offers.put(id, offer_by("di", :accepted, stay))
  db.terms.put(id, terms_of("di", price))
}

test "only its seeker answers a counter, and only while it's open" {
  (user, role, id) =
    (each("ann", "di", "clerk"), each(Role.all).rank(), each("overlaps", "too close"))
  may_answer = user == "di" and id == "overlaps"
  turned_down = SavedCounter { ..counter_to("di", 1), status: :turned_down }
  expect is_allowed(user, role, db => db.counters.put(id, turned_down)) == may_answer
  expect is_allowed(user, role, db => book(edit db, id)) == may_answer
}

test "a seeker can't take a counter's dates without its price, or its price without its dates" {
  expect not is_allowed("di", db => book(edit db, "overlaps", price: each(300, 399.99)))
  expect not is_allowed("di", db => book(edit db, "overlaps", stay: dates("07-01", "07-11")))
}

fn undo(edit db: State, id: Str = "declined") {
  force_status(edit db, id, :waiting)
  db.declines.put(id, Decline { ..first_decline(), is_undone: true })
  _ = db.counters.update(id, counter => { counter.status = :called_off })
}

test "only the tenant undoes a decline, and only a first one that was recorded" {
  (user, role) = (each("ann", "flo", "clerk"), each(Role.all).rank())
  id = each("declined", "twice", "long ago", "bo")
  expect is_allowed(user, role, db => undo(edit db, id)) == (user == "ann" and id == "declined")
}

test "a decline can be undone for less than 24 hours, and not in another area" {
  expect rule_against("ann", 0, Moment.epoch() + 24h - 1ms, db => undo(edit db)) is none
  expect rule_against("ann", 0, Moment.epoch() + 24h, db => undo(edit db)) is not none

  area: Area = each("Oakland", "Fresno")
  var before = State {}
  before.rooms.insert("attic", Room { ..room_of("ann"), area })
  before.offers.insert("declined", offer_by("flo", :declined))
  before.declines.insert("declined", first_decline())
  var after = copy before
  undo(edit after)
  expect offer_life.undoes_decline(before, after, "ann", Moment.epoch(), "declined")
    == (area == "Oakland")
}

type Slip = booked | moved | repriced | unspent | counter_reopened

test "an undo can't book or change the offer, go unspent or reopen a counter" {
  slip = each(Slip.all)
  expect not is_allowed("ann", db => {
    undo(edit db)
    match slip {
      :booked => force_status(edit db, "declined", :accepted)
      :moved => db.offers.put("declined", offer_by("flo", :waiting, dates("06-12", "06-21")))
      :repriced => db.terms.put("declined", terms_of("flo", 301))
      :unspent => db.declines.put("declined", first_decline())
      :counter_reopened => db.counters.put("declined", counter_to("flo", 1))
    }
  })
}

test "a decline is recorded only as it happens, and that can't be renewed or removed" {
  rule = "a decline is saved as it happens, and only its undo changes it"
  later = Decline { ..first_decline(), at: Moment.epoch() + 1h }
  record = each(first_decline(), later, Decline { ..first_decline(), area: "Fresno" })
  expect (record == first_decline()) == is_allowed("ann", db => {
    force_status(edit db, "cy", :declined)
    db.declines.put("cy", record)
  })

  id = each("cy", "declined", "twice", "long ago")
  expect rule_against("ann", 0, later.at, db => db.declines.put(id, later)) == rule
  expect rule_against("ann", db => db.declines.remove("twice")) == rule
}

test "only its seeker withdraws a declined offer, and only while it can come back" {
  (user, role) = (each("ann", "flo", "clerk"), each(Role.all).rank())
  (id, age) = (each("declined", "twice", "long ago"), each(24h - 1ms, 24h))
  broken =
    rule_against(user, role, Moment.epoch() + age, db => force_status(edit db, id, :withdrawn))
  expect (broken is none) == (user == "flo" and id == "declined" and age < 24h)
}
