// Puts a tenant and their guest in touch, to settle the keys and the payment.
import server/backend { Request, User }
import ./access
import ./state { database }

// The address comes with whether its account is disabled, so no screen has one without the other.
pub data Partner { email: Text, is_disabled: Bool }

// The other person in an offer, or none unless it's accepted.
export query partner(user: User, request: Request, offer_id: Text) -> Partner? {
  other_id = try database.read(request, db => access.partner_in_stay(db, user, offer_id))
  other = database.members().get(other_id) else panic("an account that has been used is kept")
  Partner { email: other.name, is_disabled: other.disabled }
}
