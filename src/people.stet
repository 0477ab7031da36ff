// What staff and admins do to other people's accounts. Each can change those of a lower rank, and
// admins can also demote or disable each other. Nobody can change their own, so an admin is always
// left.
//
// Nothing here sets a password or an address, since whoever can do that can sign in as anyone, and
// read what's private to them. People choose their own passwords, by a link that's mailed to them.
import time { DayNumber }
import server/backend { After, Staff, Tx }
import server/members
import server/password_reset
import server/private_rows
import ../share/span
import ./account
import ./account { UserName }
import ./account_mail
import ./counters
import ./offer_mail
import ./roles
import ./roles { Role }
import ./state { database, Counter, Offer, Room, State }

// If the role went to whoever joined first, a stranger could take over a new server. If no admin
// can sign in, a new ADMIN_EMAIL adds another, who can then disable the old ones.
pub fn add_first_admin() {
  members.add_admin_from_env_with(
    "ADMIN_EMAIL",
    "ADMIN_PASSWORD",
    database,
    Role.admin.rank(),
    (draft, admin) => { draft.state.names.insert(admin.id, "Admin") },
  )
}

pub data Person {
  key id: Text,
  name: Text,
  email: Text,
  role: Role,
  is_invited: Bool,
  is_disabled: Bool,
  may_change: Bool,
}

export query list(staff: Staff) -> List<Person> {
  database.members().list().items.map(member => Person {
    id: member.id,
    name: account.name_of(database.state(), member.id),
    email: member.name,
    role: roles.with_rank(member.role),
    is_invited: member.invited,
    is_disabled: member.disabled,
    may_change: member.role < staff.role
      or (member.role == staff.role and staff.role >= Role.admin.rank() and member.id != staff.id),
  })
}

// Adds a member, and mails them a link. Until they've used it, inviting them again sends a new one.
// Checking the mail settings needs a port, which a transaction can't use. So this returns `After`,
// and Invitation's `save` is the transaction.
export mutation invite(_: Staff, name: UserName, email: Text, role: Role) -> After<Invitation, ()> {
  account_mail.check_can_send()
  After(Invitation { name, email, role })
}

data Invitation { name: UserName, email: Text, role: Role }

Invitation is backend.Change {
  fn save(self, staff: Staff, edit db: State, edit tx: Tx) {
    if @role is not :member { roles.check_at_least(staff.role, :admin) }
    member = password_reset.invite(edit tx, @email, members.as_staff(staff), database)
    members.set_role(edit tx, member.id, @role.rank(), members.as_staff(staff), database)
    db.names.put(member.id, @name)
  }
}

// Removes someone who hasn't accepted, which ends their link and frees their address.
export mutation withdraw(staff: Staff, edit db: State, edit tx: Tx, id: Text) {
  members.withdraw_invitation(edit tx, id, members.as_staff(staff), database)
  db.names.remove(id)
}

export mutation set_role(staff: Staff, edit _db: State, edit tx: Tx, id: Text, role: Role) {
  roles.check_at_least(staff.role, :admin)
  members.set_role(edit tx, id, role.rank(), members.as_staff(staff), database)
}

// A disabled member is signed out and can't sign in. Their rooms are taken down, their counters
// ended and their waiting offers withdrawn, and enabling them brings none of those back. Their
// stays are kept, and the other side of each is warned.
export mutation set_disabled(
  staff: Staff,
  edit db: State,
  edit tx: Tx,
  id: Text,
  is_disabled: Bool,
) {
  claim if succeeds and is_disabled and (old tx).members.get(id)?.disabled != true {
    takes_down_just(id, old db, db)
      and withdraws_just(id, old db, db)
      and calls_off_just(id, old db, db)
      and identical(db, State {
        ..old db,
        rooms: db.rooms,
        offers: db.offers,
        counters: db.counters,
      })
  } else {
    identical(db, old db)
  }

  // No counter is left that they could accept, or that could book a guest into a room of theirs.
  claim if succeeds and is_disabled and (old tx).members.get(id)?.disabled != true {
    every key: Text {
      if db.offers.row(key)?.seeker_id == id or counters.tenant_of(db, key) == id {
        counters.saved_proposal(db, key) is none
      }
    }
  }

  claim never uses private_rows.read_as  // so it can't look up a price or a note

  if is_disabled {
    was_disabled = tx.members.get(id)?.disabled == true
    members.disable(edit tx, id, members.as_staff(staff), database)
    if was_disabled { return }
    for (offer_id, partner_id) in partners_of(db, id, span.today(tx.now)) {
      news: offer_mail.News = if db.tenant_of(offer_id) == id {
        :tenant_disabled
      } else {
        :guest_disabled
      }

      offer_mail.tell(db, edit tx, partner_id, news, offer_id)
    }

    // The rule on withdrawing rests on this, and a proof can't see what `disable` does.
    if tx.members.get(id)?.disabled != true { panic("they've just been disabled") }
    call_off_counters(edit db, id)
    take_down_rooms(edit db, id)
    withdraw_offers(edit db, id)
  } else {
    members.enable(edit tx, id, members.as_staff(staff), database)
    offer_mail.drop_warnings(edit tx, id)
  }
}

// Each of their accepted stays that isn't over, as its offer's id and the other side's.
fn partners_of(db: State, id: Str, today: DayNumber) -> List<(Text, Text)> {
  claim every offer_id: Text {
    every other_id: Text {
      result.has((offer_id, other_id))
        == (db.offers.row(offer_id) is some(offer)
          and offer.status is :accepted
          and today < offer.stay.end
          and db.rooms.row(offer.room_id) is some(room)
          and ((room.tenant_id == id and offer.seeker_id == other_id)
            or (offer.seeker_id == id and room.tenant_id == other_id)))
    }
  }

  made = db.offers.all_with_key(it => it.seeker, id).keys()
  (offers_received(db, id) + made).filter_map(offer_id => {
    (offer, tenant_id) = (try db.offers.get(offer_id), try db.tenant_of(offer_id))
    if offer.status is not :accepted or offer.stay.is_over(today) { return none }
    (offer_id, if tenant_id == id { offer.seeker_id } else { tenant_id })
  })
}

// Those that were sent to them end with their offers.
fn call_off_counters(edit db: State, tenant_id: Str) {
  claim calls_off_just(tenant_id, old db, db)
  claim identical(db, State { ..old db, counters: db.counters })

  ids = offers_received(db, tenant_id)
  for done, id in ids {
    invariant every key: Text {
      if ids[..done].has(key) and (old db).open_counter(key) is some(was) {
        db.counters.row(key) == Counter { ..was, status: :called_off }
      } else {
        db.counters.row(key) == (old db).counters.row(key)
      }
    }

    counters.call_off(edit db, id)
  }
}

fn offers_received(db: State, tenant_id: Str) -> List<Text> {
  claim every id: Text { result.has(id) == (counters.tenant_of(db, id) == tenant_id) }

  room_ids = db.rooms.all_with_key(it => it.tenant, tenant_id).keys()
  var ids = List<Text>()
  for done, room_id in room_ids {
    invariant every id: Text {
      ids.has(id) == (db.offers.row(id) is some(offer) and room_ids[..done].has(offer.room_id))
    }

    ids.append(db.offers.all_with_key(it => it.room, room_id).keys())
  }

  ids
}

fn take_down_rooms(edit db: State, tenant_id: Str) {
  claim takes_down_just(tenant_id, old db, db)
  claim identical(db, State { ..old db, rooms: db.rooms })

  ids = db.rooms.all_with_key(it => it.tenant, tenant_id).keys()
  for done, id in ids {
    invariant every key: Text {
      if ids[..done].has(key) and (old db).rooms.row(key) is some(was) {
        db.rooms.row(key) == Room { ..was, is_listed: false, is_taken_down: true }
      } else {
        db.rooms.row(key) == (old db).rooms.row(key)
      }
    }

    room = db.rooms.get(id) else panic("it was just listed")
    db.rooms.put(id, Room { ..room, is_listed: false, is_taken_down: true })
  }
}

fn withdraw_offers(edit db: State, seeker_id: Str) {
  claim withdraws_just(seeker_id, old db, db)
  claim identical(db, State { ..old db, offers: db.offers })

  ids = db.offers.all_with_key(it => it.seeker, seeker_id).keys()
  for done, id in ids {
    invariant every key: Text {
      if ids[..done].has(key) and (old db).offers.row(key) is some(was) and was.status is :waiting {
        db.offers.row(key) == Offer { ..was, status: :withdrawn }
      } else {
        db.offers.row(key) == (old db).offers.row(key)
      }
    }

    offer = db.offers.get(id) else panic("it was just listed")
    if offer.status is :waiting { db.offers.put(id, Offer { ..offer, status: :withdrawn }) }
  }
}

// ## What the claims mean

// All of the tenant's open counters are called off, and every other counter is as it was.
spec fn calls_off_just(tenant_id: Str, before: State, after: State) -> Bool {
  every id: Text {
    if counters.tenant_of(before, id) == tenant_id and before.open_counter(id) is some(was) {
      after.counters.row(id) == Counter { ..was, status: :called_off }
    } else {
      after.counters.row(id) == before.counters.row(id)
    }
  }
}

// All of the tenant's rooms are taken down, and every other room is as it was.
spec fn takes_down_just(tenant_id: Str, before: State, after: State) -> Bool {
  every id: Text {
    if before.rooms.row(id) is some(was) and was.tenant_id == tenant_id {
      after.rooms.row(id) == Room { ..was, is_listed: false, is_taken_down: true }
    } else {
      after.rooms.row(id) == before.rooms.row(id)
    }
  }
}

// All of the seeker's waiting offers are withdrawn, and every other offer is as it was.
spec fn withdraws_just(seeker_id: Str, before: State, after: State) -> Bool {
  every id: Text {
    if before.offers.row(id) is some(was)
        and was.seeker_id == seeker_id
        and was.status is :waiting {
      after.offers.row(id) == Offer { ..was, status: :withdrawn }
    } else {
      after.offers.row(id) == before.offers.row(id)
    }
  }
}
