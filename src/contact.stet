// Puts a tenant and their guest in touch, to settle the keys and the payment.
import server/backend { Request, User }
import ./access
import ./state { database }

// The address of the other person in an offer, or none unless it's accepted.
export query email(user: User, request: Request, offer_id: Text) -> Text? {
  other_id = try database.read(request, db => access.partner_in_stay(db, user, offer_id))
  database.members().get(other_id)?.name else panic("an account that has been used is kept")
}
