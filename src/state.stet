// What the server saves, and the rules that it follows. Rows are held in memory, and each change is
// synced to a log on disk before the reply is sent.
import server/members
import server/saved_state
import server/store
import ../share/calendar { CleaningDays }
import ../share/money { Price }
import ../share/span { Span }
import ./roles { Role }

// A form shows the message that follows each `where`.
pub type UserName = Text
  where not it.is_blank() and it.char_count() <= 100, "Enter a name of up to 100 characters."

pub type Title = Text
  where not it.is_blank() and it.char_count() <= 80, "Enter a title of up to 80 characters."

pub type Area = Text
  where not it.is_blank() and it.char_count() <= 80, "Say where it is, in up to 80 characters."

pub type Description = Text where it.char_count() <= 2_000, "Keep this to 2,000 characters."

pub data Room {
  tenant_id: Text,
  title: Title,
  area: Area,
  description: Description,
  empty: Span,
  monthly_rent: Price,
  cleaning_days: CleaningDays,
}

pub data RoomIndexes { tenant: store.Index<Text> }

pub RoomIndexes is store.Indexes<Text, Room> {
  fn add_keys(edit self, _id: Text, room: Room) { @tenant.add(room.tenant_id) }
}

pub type State {
  // By user id. Show these to others, and not email addresses.
  pub names: store.Table<Text, UserName> = store.Table(),
  pub rooms: store.Table<Text, Room, store.InMemory, RoomIndexes> = store.Table(),  // by id
}

pub State is store.Tables

pub const database = saved_state.Database<State>.new()

// Users sign in with an email address that they've shown is theirs. Their session is in a cookie.
pub const store_options: saved_state.Options = saved_state.Options {
  members: members.Options {
    token_transport: :cookie,
    names: :confirmed_emails,
    // So that an admin who leaves can be removed by another. Any admin can then demote or disable
    // the rest, so say that in your README.
    top_role: Role.admin.rank(),
  },
}

pub State is saved_state.Stored {
  keeps_members = true
  keeps_jobs = true
  staff_role = Role.staff.rank()  // The lowest rank for an export that takes `Staff`.

  // This runs after every change, whichever mutation, job or sign-up made it. If a rule is broken,
  // nothing is saved.
  fn rules(before: State, after: State, edit tx: saved_state.Tx) {
    State { names, rooms } = after

    only_own_name = names.all_changes(before.names, (member_id, _, _) => member_id == tx.user_id)
    tx.guard_rule(
      "only staff can set someone else's name",
      only_own_name or tx.role >= Role.staff.rank(),
    )

    only_own_rooms = rooms.all_old_rows(before.rooms, room => room.tenant_id == tx.user_id)
      and rooms.all_new_values(before.rooms, room => room.tenant_id, id => id == tx.user_id)
    kept_rooms = tx.keeps_rule("only its tenant can post or edit a room", only_own_rooms)
    proved require kept_rooms
  }
}
