// These tests break each rule in `State.rules` on purpose. The mutations never do, so nothing else
// would notice if a rule were weakened or removed.
import ../share/span { dates }

// Returns whether the rules let `user_id` make this edit, starting from a State in which Ann has
// one room.
fn is_allowed(user_id: Str, role: Int = 0, make_edit: fn(edit State)) -> Bool {
  var before = State {}
  before.rooms.insert("attic", room_of("ann"))
  var after = copy before, tx = saved_state.fake_tx(user_id, Moment.epoch(), role)
  make_edit(edit after)
  saved_state.run_rules(before, after, edit tx)
  tx.broken_rule is none  // It's an Error, whose text() is the rule's message, or else its name.
}

fn room_of(tenant_id: Str) -> Room {
  Room {
    tenant_id,
    title: "Attic",
    area: "Oakland",
    description: "",
    empty: dates("06-01", "09-01"),
    monthly_rent: 900,
    cleaning_days: 2,
  }
}

test "only staff can set someone else's name" {
  expect is_allowed("ann", current => current.names.put("ann", "Ann"))
  expect not is_allowed("bo", current => current.names.put("ann", "Ann"))
  expect is_allowed("bo", Role.staff.rank(), current => current.names.put("ann", "Ann"))
}

test "only its tenant can post or edit a room" {
  cheaper = Room { ..room_of("ann"), monthly_rent: 1 }
  expect is_allowed("ann", db => db.rooms.put(each("attic", "new"), cheaper))
  expect not is_allowed("bo", db => db.rooms.put(each("attic", "new"), cheaper))
  expect not is_allowed("bo", db => db.rooms.put("attic", room_of("bo")))
  expect not is_allowed("bo", db => db.rooms.remove("attic"))
}
